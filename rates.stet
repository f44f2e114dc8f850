// Puts the fractions 1 / room over their least common denominator, so that sums of them can be
// compared exactly. A few large rooms take that past any fixed width.
import big { Integer, Nat }
import ./rooms { Room }

// Returns each room's numerator, which is what a unit of squared weight costs there.
pub fn rates_of(rooms: [Room]) -> List<Integer> {
  scale = common_multiple(rooms)
  rooms.map(room => divide(scale, room).0)
}

fn common_multiple(rooms: [Room]) -> Integer {
  var multiple = Integer.from_int(1)
  for room in rooms {
    (_, remainder) = divide(multiple, room)
    multiple = multiple.mul_int(room / remainder.gcd(room))
  }

  multiple
}

// Returns the quotient and the remainder. Integer's own division recurses, so it can't be proved
// never to panic.
fn divide(number: Integer, room: Room) -> (Integer, Int) {
  division = number.magnitude.long_div_rem(Nat.from_u64(u64(room))) else never
  (division.quotient.to_integer(), Int(division.remainder.to_u64() else never))
}
