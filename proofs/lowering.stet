part of lowering

spec fn is_too_low(ruler: Ruler, rooms: [Room], limit: Int, per: Int) -> Bool {
  every other: List<Int> { not keeps(ruler, rooms, other, limit, per) }
}

// No weight over this room makes a load that's lower than `best`, and can be kept.
spec fn is_settled(ruler: Ruler, rooms: [Room], best: Load, room: Int) -> Bool {
  every weight in 0..ruler.total() + 1 {
    is_at_most(best.weight, best.room, weight, room) or is_too_low(ruler, rooms, weight, room)
  }
}

proof fn loads_are_ordered(a: Int, a_room: Int, b: Int, b_room: Int, c: Int, c_room: Int) {
  require a_room >= 1, b_room >= 1, c_room >= 1
  require is_at_most(a, a_room, b, b_room), is_at_most(b, b_room, c, c_room)
  claim is_at_most(a, a_room, c, c_room)

  mul_monotonic(a * b_room, b * a_room, c_room)
  mul_monotonic(b * c_room, c * b_room, a_room)
  scaling_keeps_order(a * c_room, c * a_room, b_room)
}

pub proof fn limits_agree(ruler: Ruler, rooms: [Room], load: Load, limits: [Int]) {
  require load.are_limits(limits, rooms)
  claim every bounds: List<Int> {
    fits(ruler, limits, bounds) == keeps(ruler, rooms, bounds, load.weight, load.room)
  } by {
    prove every i in 1..min(bounds.size, rooms.size + 1) {
      ruler.is_piece(bounds[i - 1], bounds[i], limits[i - 1])
        == (ruler.is_piece(bounds[i - 1], bounds[i], ruler.total())
          and is_at_most(weight_before(ruler, bounds, i), rooms[i - 1], load.weight, load.room))
    } by {
      prove load.is_limit(limits[i - 1], rooms[i - 1])
    }
  }
}

pub proof fn cutting_keeps_higher(
  ruler: Ruler,
  rooms: [Room],
  bounds: [Int],
  low: Load,
  high: Load,
) {
  require low.is_within(high), keeps(ruler, rooms, bounds, low.weight, low.room)
  claim keeps(ruler, rooms, bounds, high.weight, high.room)

  prove every i in 1..bounds.size {
    is_at_most(weight_before(ruler, bounds, i), rooms[i - 1], high.weight, high.room)
  } by {
    weight = weight_before(ruler, bounds, i)
    loads_are_ordered(weight, rooms[i - 1], low.weight, low.room, high.weight, high.room)
  }
}

proof fn higher_is_kept(ruler: Ruler, rooms: [Room], low: Load, high: Load) {
  require low.is_within(high)
  claim every bounds: List<Int> {
    if keeps(ruler, rooms, bounds, low.weight, low.room) {
      keeps(ruler, rooms, bounds, high.weight, high.room)
    }
  } by {
    cutting_keeps_higher(ruler, rooms, bounds, low, high)
  }
}

proof fn total_is_kept(ruler: Ruler, rooms: [Room]) {
  require ruler.has_cutting(rooms.size)
  claim not is_too_low(ruler, rooms, ruler.total(), 1)

  prove every bounds: List<Int> {
    if ruler.is_cutting(bounds, ruler.total()) and bounds.size - 1 == rooms.size {
      keeps(ruler, rooms, bounds, ruler.total(), 1)
    }
  }
}

proof fn negative_is_too_low(ruler: Ruler, rooms: [Room], room: Room) {
  require rooms.size >= 1
  claim is_too_low(ruler, rooms, -1, room)

  prove every other: List<Int> { not keeps(ruler, rooms, other, -1, room) } by {
    if keeps(ruler, rooms, other, -1, room) {
      prove weight_before(ruler, other, 1) >= 0
      prove is_at_most(weight_before(ruler, other, 1), rooms[0], -1, room)
    }
  }
}

proof fn lower_is_too_low(ruler: Ruler, rooms: [Room], low: Load, high: Load) {
  require low.is_within(high), is_too_low(ruler, rooms, high.weight, high.room)
  claim is_too_low(ruler, rooms, low.weight, low.room)

  higher_is_kept(ruler, rooms, low, high)
}

proof fn lower_stays_settled(ruler: Ruler, rooms: [Room], low: Load, high: Load, done: Int) {
  require low.is_within(high), done <= rooms.size
  require every i in 0..done { is_settled(ruler, rooms, high, rooms[i]) }
  claim every i in 0..done { is_settled(ruler, rooms, low, rooms[i]) } by {
    prove every weight in 0..ruler.total() + 1 {
      if is_at_most(high.weight, high.room, weight, rooms[i]) {
        is_at_most(low.weight, low.room, weight, rooms[i])
      }
    } by {
      loads_are_ordered(low.weight, low.room, high.weight, high.room, weight, rooms[i])
    }
  }
}

// A search ends with the highest weight that's too low for its room.
proof fn search_settles(ruler: Ruler, rooms: [Room], best: Load, last: Load) {
  require is_too_low(ruler, rooms, last.weight, last.room)
  require last.weight == ruler.total()
    or is_at_most(best.weight, best.room, last.weight + 1, last.room)
  claim is_settled(ruler, rooms, best, last.room)

  prove every weight in 0..ruler.total() + 1 {
    is_at_most(best.weight, best.room, weight, last.room)
      or is_too_low(ruler, rooms, weight, last.room)
  } by {
    if weight <= last.weight {
      lower_is_too_low(ruler, rooms, Load { weight, room: last.room }, last)
    } else {
      loads_are_ordered(best.weight, best.room, last.weight + 1, last.room, weight, last.room)
    }
  }
}

// The index of the bound that ends the piece with the highest load, among the first `count`.
spec fn highest_to(ruler: Ruler, rooms: [Room], bounds: [Int], count: Int) -> Int {
  require 1 <= count <= rooms.size
  claim 1 <= result <= count
  decreases count

  if count == 1 { return 1 }
  top = highest_to(ruler, rooms, bounds, count - 1)
  (last, most) = (weight_before(ruler, bounds, count), weight_before(ruler, bounds, top))
  if is_at_most(last, rooms[count - 1], most, rooms[top - 1]) { top } else { count }
}

proof fn none_is_higher(ruler: Ruler, rooms: [Room], bounds: [Int], count: Int, i: Int) {
  spec top = highest_to(ruler, rooms, bounds, count)

  require 1 <= i <= count <= rooms.size

  claim is_at_most(
    weight_before(ruler, bounds, i),
    rooms[i - 1],
    weight_before(ruler, bounds, top),
    rooms[top - 1],
  )

  decreases count

  if i < count {
    none_is_higher(ruler, rooms, bounds, count - 1, i)
    was = highest_to(ruler, rooms, bounds, count - 1)
    loads_are_ordered(
      weight_before(ruler, bounds, i),
      rooms[i - 1],
      weight_before(ruler, bounds, was),
      rooms[was - 1],
      weight_before(ruler, bounds, top),
      rooms[top - 1],
    )
  }
}

// A cutting keeps its own highest load, which is some weight over one of the rooms.
proof fn settled_is_lowest(ruler: Ruler, rooms: [Room], best: Load, other: [Int], load: Load) {
  require rooms.size >= 1, every i in 0..rooms.size { is_settled(ruler, rooms, best, rooms[i]) }
  require keeps(ruler, rooms, other, load.weight, load.room), other.size <= Size.max_items()
  claim best.is_within(load)

  top = highest_to(ruler, rooms, other, rooms.size)
  (weight, room) = (weight_before(ruler, other, top), rooms[top - 1])
  prove every i in 1..other.size {
    is_at_most(weight_before(ruler, other, i), rooms[i - 1], weight, room)
  } by {
    none_is_higher(ruler, rooms, other, rooms.size, i)
  }

  prove keeps(ruler, rooms, other, weight, room)
  prove not is_too_low(ruler, rooms, weight, room)
  prove is_settled(ruler, rooms, best, room)
  loads_are_ordered(best.weight, best.room, weight, room, load.weight, load.room)
}
