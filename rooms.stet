// A caller's rooms, checked, and the loads that are measured against them.
import ./problem { Problem }
import ./terms { are_valid_rooms, is_at_most, names_bad_room, room_of }

pub type Room = Int where it >= 1

// The pieces take these rooms in turn, starting again when they run out.
pub type Rooms { pub readonly cycle: List<Room> } where cycle.size >= 1

pub fn Rooms.new(rooms: [Int]) -> Rooms fails Problem {
  claim succeeds == are_valid_rooms(rooms)
  claim if succeeds { result.describes(rooms) }
  claim if fails problem { names_bad_room(problem, rooms) }

  var cycle = List<Room>()
  for index, room in rooms {
    if room < 1 { fail :room_below_one(index, room) }
    cycle.push(room)
  }

  if cycle.is_empty() { cycle.push(1) }
  Rooms { cycle }
}

pub spec fn Rooms.describes(self, rooms: [Int]) -> Bool {
  if rooms.is_empty() { @cycle == [1] } else { @cycle == rooms }
}

pub fn Rooms.of(self, piece: Size) -> Room {
  claim result == room_of(@cycle, piece)

  @cycle[piece % @cycle.size]
}

// The rooms of that many pieces.
pub spec fn Rooms.first(self, count: Int) -> [Room] {
  claim result.size == max(count, 0) and every i, room in result { room == room_of(@cycle, i) }
  decreases count

  if count <= 0 { [] } else { @first(count - 1) + [@cycle[(count - 1) % @cycle.size]] }
}

// Whether that many pieces would all have the same room.
pub fn Rooms.are_equal_for(self, count: Int) -> Bool {
  every i in 0..min(count, @cycle.size) { @cycle[i] == @cycle[0] }
}

// The fraction weight / room.
pub data Load { weight: Int, room: Room }

// The most that a piece with this room may weigh, without going over the load. No piece weighs less
// than 0 or more than an Int holds, so -1 allows none, and the largest Int allows them all.
pub fn Load.limit_for(self, room: Room) -> Int {
  claim @is_limit(result, room)

  if @weight < 0 { return -1 }
  Int(min(i128(@weight) * room / @room, i128(Int.max_value())))
}

pub fn Load.limits_for(self, rooms: [Room]) -> List<Int> {
  claim result.size == rooms.size
  claim @are_limits(result, rooms)

  rooms.map(room => @limit_for(room))
}

pub fn Load.is_below(self, other: Load) -> Bool {
  claim result == not other.is_within(self)

  i128(@weight) * other.room < i128(other.weight) * @room
}

pub spec fn Load.is_within(self, other: Load) -> Bool {
  is_at_most(@weight, @room, other.weight, other.room)
}

// In this room, a piece keeps the limit on its weight exactly when it keeps the load.
pub spec fn Load.is_limit(self, limit: Int, room: Int) -> Bool {
  every weight: Int {
    if weight >= 0 {
      (weight <= limit) == is_at_most(weight, room, @weight, @room)
    }
  }
}

pub spec fn Load.are_limits(self, limits: [Int], rooms: [Int]) -> Bool {
  limits.size == rooms.size and every i, room in rooms { @is_limit(limits[i], room) }
}
