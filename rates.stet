// Puts the fractions 1 / room over their least common denominator, so that sums of them can be
// compared exactly. A few large rooms take that past any fixed width.
import big { Integer, Nat }
import ./rooms { Room }

part proofs/rates

// Only the denominator is kept, since each numerator is about as wide.
pub type Rates { pub readonly rooms: List<Room>, pub readonly scale: Integer }
  claim @scale.value() >= 1 and every room in @rooms { divides(room, @scale.value()) }

pub fn Rates.new(take rooms: List<Room>) -> Rates {
  claim result.rooms == rooms

  scale = common_multiple(rooms)
  Rates { rooms, scale }
}

// Returns the piece's numerator, which is what a unit of squared weight costs there.
pub fn Rates.of(self, piece: Size) -> Integer {
  proved require piece < @rooms.size
  claim result.value() == @value(piece)

  divide(@scale, @rooms[piece]).0
}

fn common_multiple(rooms: [Room]) -> Integer {
  claim result.value() >= 1 and every room in rooms { divides(room, result.value()) }

  var multiple = Integer.from_int(1)
  for at, room in rooms {
    invariant multiple.value() >= 1 and every i in 0..at { divides(rooms[i], multiple.value()) }

    (_, remainder) = divide(multiple, room)
    shared = remainder.gcd(room)
    multiple = multiple.mul_int(room / shared)
  }

  multiple
}

// Returns the quotient and the remainder. Integer's own division recurses, so it can't be proved
// never to panic.
fn divide(number: Integer, room: Room) -> (Integer, Int) {
  proved require number.value() >= 0
  claim result.0.value() == number.value() / room and result.1 == number.value() % room
  claim result.1 >= 0

  division = number.magnitude.long_div_rem(Nat.from_u64(u64(room))) else never
  (division.quotient.to_integer(), Int(division.remainder.to_u64() else never))
}

// Whether rate / scale is 1 / room.
pub spec fn is_rate(rate: Int, room: Int, scale: Int) -> Bool { rate >= 1 and rate * room == scale }

pub spec fn Rates.value(self, piece: Int) -> Int {
  claim result >= 0

  if 0 <= piece < @rooms.size { @scale.value() / @rooms[piece] } else { 0 }
}

pub spec fn divides(room: Int, number: Int) -> Bool {
  room >= 1 and number >= 1 and number % room == 0
}
