part of spreading

// `every scale: Int` would only cover 64 bits, and a common multiple of the rooms can be wider. An
// Int in a `spec data` has no limit.
spec data WideInt { value: Int }

spec fn is_common_multiple(rooms: [Room], scale: Int) -> Bool {
  scale >= 1 and every room in rooms { divides(room, scale) }
}

// Any common multiple of the rooms serves to compare cuttings.
spec fn is_evenest_if_common_multiple(
  ruler: Ruler,
  rooms: [Room],
  scale: WideInt,
  bounds: [Int],
) -> Bool {
  not is_common_multiple(rooms, scale.value)
    or is_evenest_in_rooms(ruler, rooms, scale.value, bounds)
}

proof fn rooms_divide_product(rooms: Rooms, count: Int) {
  claim is_common_multiple(rooms.first(count), room_product(rooms.cycle, count))
  decreases count

  if count > 0 { rooms_divide_product(rooms, count - 1) }
}

proof fn lightest_is_lowest(ruler: Ruler, rooms: [Room], room: Room, bounds: [Int]) {
  require every own in rooms { own == room }
  require bounds.size == rooms.size + 1, is_lightest(ruler, bounds)
  claim is_lowest_in(ruler, rooms, bounds)

  prove every other: List<Int> {
    every limit: Int {
      every per: Int {
        if per >= 1 and keeps(ruler, rooms, other, limit, per) {
          keeps(ruler, rooms, bounds, limit, per)
        }
      }
    }
  } by {
    most = weight_limit(ruler, room, limit, per)
    load_is_weight(ruler, rooms, room, other, limit, per)
    prove ruler.is_cutting(other, most) and ruler.is_cutting(bounds, most)
  }
}

spec fn weight_limit(ruler: Ruler, room: Room, limit: Int, per: Int) -> Int {
  require per >= 1
  claim -1 <= result <= ruler.total()
  claim every weight in 0..ruler.total() + 1 {
    (weight <= result) == is_at_most(weight, room, limit, per)
  }

  if limit < 0 { -1 } else { min(limit * room / per, ruler.total()) }
}

// In equal rooms, a limit on the load is one limit on every piece's weight.
proof fn load_is_weight(
  ruler: Ruler,
  rooms: [Room],
  room: Room,
  bounds: [Int],
  limit: Int,
  per: Int,
) {
  require per >= 1, bounds.size == rooms.size + 1, every own in rooms { own == room }
  claim keeps(ruler, rooms, bounds, limit, per)
    == ruler.is_cutting(bounds, weight_limit(ruler, room, limit, per))
}

proof fn equal_rooms_scale_squares(
  ruler: Ruler,
  rooms: [Room],
  room: Room,
  scale: Int,
  bounds: [Int],
  count: Int,
) {
  require bounds.size == rooms.size + 1,
    0 <= count <= rooms.size,
    every own in rooms { own == room }
  claim scaled_to(ruler, rooms, scale, bounds, count)
    == squares_to(ruler, bounds, count) * (scale / room)
  decreases count

  if count > 0 {
    equal_rooms_scale_squares(ruler, rooms, room, scale, bounds, count - 1)
  }
}

proof fn equal_rooms_keep_evenness(
  ruler: Ruler,
  rooms: [Room],
  room: Room,
  scale: Int,
  bounds: [Int],
) {
  require scale >= 1, bounds.size == rooms.size + 1, every own in rooms { own == room }
  require is_evenest_without_rooms(ruler, bounds)
  claim is_evenest_in_rooms(ruler, rooms, scale, bounds)

  count = rooms.size
  prove every other: List<Int> {
    every i in 1..count + 1 {
      if keeps(ruler, rooms, other, piece_weight(ruler, bounds, i), rooms[i - 1]) {
        scaled_to(ruler, rooms, scale, bounds, count)
          <= scaled_to(ruler, rooms, scale, other, count)
      }
    }
  } by {
    prove every j in 1..other.size {
      piece_weight(ruler, other, j) <= piece_weight(ruler, bounds, i)
    }

    prove ruler.is_cutting(other, piece_weight(ruler, bounds, i))
    equal_rooms_scale_squares(ruler, rooms, room, scale, bounds, count)
    equal_rooms_scale_squares(ruler, rooms, room, scale, other, count)
  }
}

proof fn rates_scale_alike(weight: Int, room: Int, rate: Int, multiple: Int, scale: Int) {
  require is_rate(rate, room, multiple), divides(room, scale)
  claim scaled_square(weight, room, scale) * multiple == rate * squared(weight) * scale
}

// Each piece has its own room's rate, or else weighs the same in both cuttings.
spec fn is_rated(ruler: Ruler, rooms: [Room], rates: Rates, a: [Int], b: [Int]) -> Bool {
  rates.rooms.size == rooms.size and every i in 0..rooms.size {
    rates.rooms[i] == rooms[i] or piece_weight(ruler, a, i + 1) == piece_weight(ruler, b, i + 1)
  }
}

spec fn are_all_rated(ruler: Ruler, rooms: [Room], load: Load, rates: Rates) -> Bool {
  every a: List<Int> {
    every b: List<Int> {
      if keeps(ruler, rooms, a, load.weight, load.room)
          and keeps(ruler, rooms, b, load.weight, load.room) {
        is_rated(ruler, rooms, rates, a, b)
      }
    }
  }
}

proof fn moving_pieces_are_rated(
  ruler: Ruler,
  rooms: [Room],
  load: Load,
  rates: Rates,
  earliest: [Int],
  latest: [Int],
) {
  require rates.rooms.size == rooms.size, earliest.size == latest.size == rooms.size + 1
  require every i in 0..rooms.size {
    rates.rooms[i] == rooms[i] or (earliest[i] == latest[i] and earliest[i + 1] == latest[i + 1])
  }

  require every other: List<Int> {
    if keeps(ruler, rooms, other, load.weight, load.room) {
      is_no_later(earliest, other) and is_no_later(other, latest)
    }
  }

  claim are_all_rated(ruler, rooms, load, rates)
}

// Two cuttings' costs in the code and in the claims differ by the same, times different scales.
proof fn costs_scale_alike(
  ruler: Ruler,
  rooms: [Room],
  rates: Rates,
  scale: Int,
  a: [Int],
  b: [Int],
  count: Int,
) {
  spec multiple = rates.scale.value()

  require 0 <= count <= rooms.size, is_common_multiple(rooms, scale)
  require is_rated(ruler, rooms, rates, a, b)

  claim (scaled_to(ruler, rooms, scale, a, count) - scaled_to(ruler, rooms, scale, b, count))
      * multiple
    == (cost_to(ruler, rates, a, count) - cost_to(ruler, rates, b, count)) * scale

  decreases count

  if count > 0 {
    costs_scale_alike(ruler, rooms, rates, scale, a, b, count - 1)
    (room, rate) = (rooms[count - 1], rates.value(count - 1))
    if rates.rooms[count - 1] == room {
      quotient_is_rate(multiple, room)
      rates_scale_alike(piece_weight(ruler, a, count), room, rate, multiple, scale)
      rates_scale_alike(piece_weight(ruler, b, count), room, rate, multiple, scale)
    }
  }
}

proof fn cheapest_is_evenest(ruler: Ruler, rooms: [Room], load: Load, rates: Rates, bounds: [Int]) {
  spec count = rooms.size

  require count >= 1, are_all_rated(ruler, rooms, load, rates)
  require keeps(ruler, rooms, bounds, load.weight, load.room), bounds.size <= Size.max_items()
  require every other: List<Int> {
    if keeps(ruler, rooms, other, load.weight, load.room) {
      cost_to(ruler, rates, bounds, count) <= cost_to(ruler, rates, other, count)
    }
  }

  claim every scale: WideInt { is_evenest_if_common_multiple(ruler, rooms, scale, bounds) } by {
    prove every other: List<Int> {
      every i in 1..count + 1 {
        if is_common_multiple(rooms, scale.value)
            and keeps(ruler, rooms, other, piece_weight(ruler, bounds, i), rooms[i - 1]) {
          scaled_to(ruler, rooms, scale.value, bounds, count)
            <= scaled_to(ruler, rooms, scale.value, other, count)
        }
      }
    } by {
      prove keeps(ruler, rooms, other, load.weight, load.room)
      costs_scale_alike(ruler, rooms, rates, scale.value, bounds, other, count)
    }
  }
}
