part of lowering

spec fn is_too_low(ruler: Ruler, rooms: [Room], limit: Int, per: Int) -> Bool {
  every other: List<Int> { not keeps(ruler, rooms, other, limit, per) }
}

// No weight over this room makes a load that's lower than `best`, and can be kept.
spec fn is_settled(ruler: Ruler, rooms: [Room], best: Load, room: Int) -> Bool {
  every weight in 0..ruler.total() + 1 {
    is_at_most(best.weight, best.room, weight, room) or is_too_low(ruler, rooms, weight, room)
  }
}

pub proof fn limits_agree(ruler: Ruler, rooms: [Room], load: Load, limits: [Int]) {
  require load.are_limits(limits, rooms)
  claim every bounds: List<Int> {
    keeps_limits(ruler, limits, bounds) == keeps(ruler, rooms, bounds, load.weight, load.room)
  }
}

pub proof fn cutting_keeps_higher(
  ruler: Ruler,
  rooms: [Room],
  bounds: [Int],
  low: Load,
  high: Load,
) {
  require low.is_within(high), keeps(ruler, rooms, bounds, low.weight, low.room)
  claim keeps(ruler, rooms, bounds, high.weight, high.room)
}

proof fn total_is_kept(ruler: Ruler, rooms: [Room]) {
  require ruler.has_cutting(rooms.size)
  claim not is_too_low(ruler, rooms, ruler.total(), 1)
}

proof fn negative_is_too_low(ruler: Ruler, rooms: [Room], room: Room) {
  require rooms.size >= 1
  claim is_too_low(ruler, rooms, -1, room)
}

proof fn lower_is_too_low(ruler: Ruler, rooms: [Room], low: Load, high: Load) {
  require low.is_within(high), is_too_low(ruler, rooms, high.weight, high.room)
  claim is_too_low(ruler, rooms, low.weight, low.room)
}

// The index of the bound that ends the piece with the highest load, among the first `count`.
spec fn highest_to(ruler: Ruler, rooms: [Room], bounds: [Int], count: Int) -> Int {
  require 1 <= count <= rooms.size
  claim 1 <= result <= count
  decreases count

  if count == 1 { return 1 }
  top = highest_to(ruler, rooms, bounds, count - 1)
  (last, most) = (piece_weight(ruler, bounds, count), piece_weight(ruler, bounds, top))
  if is_at_most(last, rooms[count - 1], most, rooms[top - 1]) { top } else { count }
}

proof fn none_is_higher(ruler: Ruler, rooms: [Room], bounds: [Int], count: Int, i: Int) {
  spec top = highest_to(ruler, rooms, bounds, count)

  require 1 <= i <= count <= rooms.size

  claim is_at_most(
    piece_weight(ruler, bounds, i),
    rooms[i - 1],
    piece_weight(ruler, bounds, top),
    rooms[top - 1],
  )

  decreases count

  if i < count { none_is_higher(ruler, rooms, bounds, count - 1, i) }
}

// A cutting keeps its own highest load, which is some weight over one of the rooms.
proof fn settled_is_lowest(ruler: Ruler, rooms: [Room], best: Load, other: [Int], load: Load) {
  require rooms.size >= 1, every i in 0..rooms.size { is_settled(ruler, rooms, best, rooms[i]) }
  require keeps(ruler, rooms, other, load.weight, load.room), other.size <= Size.max_items()
  claim best.is_within(load)

  top = highest_to(ruler, rooms, other, rooms.size)
  (weight, room) = (piece_weight(ruler, other, top), rooms[top - 1])
  prove every i in 1..other.size {
    is_at_most(piece_weight(ruler, other, i), rooms[i - 1], weight, room)
  } by {
    none_is_higher(ruler, rooms, other, rooms.size, i)
  }

  prove keeps(ruler, rooms, other, weight, room)
  prove not is_too_low(ruler, rooms, weight, room)
}
