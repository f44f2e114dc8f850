// Why what reaching.stet finds on the ruler is true of the caller's own lists.
part of balanced

proof fn route_agrees(
  ruler: Ruler,
  checked_rooms: Rooms,
  load: Load,
  limits: [Int],
  weights: [Int],
  required: [Int],
  banned: [Int],
  rooms: [Int],
  bounds: [Int],
  end: Int,
) {
  require ruler.describes(weights, required, banned)
  require checked_rooms.describes(rooms), load.are_limits(limits, checked_rooms.cycle)
  claim is_route(ruler, limits, bounds, end)
    == (is_allowed_so_far(bounds, weights.size, required, banned)
      and keeps_load(bounds, weights, rooms, load.weight, load.room)
      and bounds[bounds.size - 1] == end)

  prove every i in 1..bounds.size {
    if 0 <= bounds[i - 1] <= bounds[i] <= weights.size {
      (ruler.totals[bounds[i]] - ruler.totals[bounds[i - 1]] <= limit_of(limits, i - 1))
        == is_at_most(
          weights[bounds[i - 1]..bounds[i]].sum(),
          room_of(rooms, i - 1),
          load.weight,
          load.room,
        )
    }
  }
}

proof fn routes_agree(
  ruler: Ruler,
  checked_rooms: Rooms,
  load: Load,
  limits: [Int],
  weights: [Int],
  required: [Int],
  banned: [Int],
  rooms: [Int],
) {
  require ruler.describes(weights, required, banned)
  require checked_rooms.describes(rooms), load.are_limits(limits, checked_rooms.cycle)
  claim every bounds: List<Int> {
    every end: Int {
      if is_route(ruler, limits, bounds, end) {
        is_allowed_so_far(bounds, weights.size, required, banned)
          and keeps_load(bounds, weights, rooms, load.weight, load.room)
      }
    }
  } by {
    route_agrees(ruler, checked_rooms, load, limits, weights, required, banned, rooms, bounds, end)
  }

  claim every bounds: List<Int> {
    if is_allowed_so_far(bounds, weights.size, required, banned)
        and keeps_load(bounds, weights, rooms, load.weight, load.room) {
      is_route(ruler, limits, bounds, bounds[bounds.size - 1])
    }
  } by {
    route_agrees(
      ruler,
      checked_rooms,
      load,
      limits,
      weights,
      required,
      banned,
      rooms,
      bounds,
      bounds[bounds.size - 1],
    )
  }
}

proof fn stretches_agree(
  ruler: Ruler,
  checked_rooms: Rooms,
  load: Load,
  limits: [Int],
  weights: [Int],
  required: [Int],
  banned: [Int],
  rooms: [Int],
) {
  require ruler.describes(weights, required, banned)
  require checked_rooms.describes(rooms),
    load.are_limits(limits, checked_rooms.cycle),
    load.room == 1
  claim every why: Problem {
    if every limit in limits { is_heavy_stretch(ruler, why, limit) } {
      names_heavy_stretch(why, weights, banned, rooms, load.weight)
    }
  } by {
    prove is_heavy_stretch(ruler, why, limits[0])
    if why is :stretch_too_heavy(start, end, weight) {
      prove every i, room in checked_rooms.cycle {
        not is_at_most(weight, room, load.weight, load.room)
      }
    }
  }

  claim every why: Problem {
    if is_unreached_stretch(ruler, limits, why) {
      names_unreached_stretch(why, weights, required, banned, rooms, load.weight)
    }
  } by {
    routes_agree(ruler, checked_rooms, load, limits, weights, required, banned, rooms)
  }
}
