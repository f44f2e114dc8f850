// Why the search misses nothing, though it only visits a place once in each phase.
part of reaching

proof fn routes_keep_highest(ruler: Ruler, limits: [Int], highest: Int) {
  require limits.size >= 1, every limit in limits { limit <= highest }
  claim every bounds: List<Int> {
    if is_route(ruler, limits, bounds, ruler.end()) { ruler.is_cutting(bounds, highest) }
  }

  claim if limits.all(limit => limit == highest) {
    every bounds: List<Int> {
      if ruler.is_cutting(bounds, highest) { is_route(ruler, limits, bounds, ruler.end()) }
    }
  }
}

// The places are in order, and each may be cut.
spec fn are_open_places(ruler: Ruler, places: [Int]) -> Bool {
  (every place in places {
    0 <= place < ruler.marks.size and ruler.marks[place] != :banned
  })
    and every j in 0..places.size {
      every i in 0..j { places[i] <= places[j] }
    }
}

spec fn are_ends(ruler: Ruler, starts: [Int], limit: Int, ends: [Int]) -> Bool {
  are_open_places(ruler, ends) and every end in ends {
    any start in starts { ruler.is_piece(start, end, limit) }
  }
}

// No end past the frontier is left out, for the first `done` starts.
spec fn has_ends(
  ruler: Ruler,
  starts: [Int],
  done: Int,
  limit: Int,
  frontier: Int,
  ends: [Int],
) -> Bool {
  every i in 0..min(done, starts.size) {
    every end in frontier + 1..ruler.totals.size {
      if ruler.is_piece(starts[i], end, limit) { ends.has(end) }
    }
  }
}

spec fn has_run(ruler: Ruler, ends: [Int], after: Int, last: Int) -> Bool {
  every place in 0..ruler.marks.size {
    if after < place <= last and ruler.marks[place] != :banned { ends.has(place) }
  }
}

// Whether exactly `count` pieces can end at the place.
spec fn reaches(ruler: Ruler, limits: [Int], count: Int, place: Int) -> Bool {
  decreases count

  if count <= 0 { return count == 0 and place == 0 }
  any start in 0..place {
    ruler.is_piece(start, place, limit_of(limits, count - 1))
      and reaches(ruler, limits, count - 1, start)
  }
}

// Where the last of those pieces could start, searching back from `from`.
spec fn last_start(ruler: Ruler, limits: [Int], count: Int, place: Int, below: Int) -> Int {
  require any start in 0..below {
    ruler.is_piece(start, place, limit_of(limits, count - 1))
      and reaches(ruler, limits, count - 1, start)
  }

  claim ruler.is_piece(result, place, limit_of(limits, count - 1))
    and reaches(ruler, limits, count - 1, result)
  decreases below

  start = below - 1
  if ruler.is_piece(start, place, limit_of(limits, count - 1))
      and reaches(ruler, limits, count - 1, start) {
    return start
  }

  last_start(ruler, limits, count, place, start)
}

proof fn phases_move_together(limits: [Int], a: Int, b: Int) {
  require limits.size >= 1, a >= 0, b >= 0
  claim (phase_of(limits, a) == phase_of(limits, b))
    == (phase_of(limits, a + 1) == phase_of(limits, b + 1))
}

// If fewer pieces get at least as far, and end in the same phase, then they can reach this place
// too. Followed back, the two routes cross, and there the shorter one can change over to the
// longer.
proof fn routes_cross(ruler: Ruler, limits: [Int], few: Int, far: Int, many: Int, place: Int) {
  require limits.size >= 1, 0 <= few <= many, phase_of(limits, few) == phase_of(limits, many)
  require reaches(ruler, limits, few, far), reaches(ruler, limits, many, place), place <= far
  claim reaches(ruler, limits, few, place)
  decreases few

  if few > 0 {
    far_start = last_start(ruler, limits, few, far, far)
    start = last_start(ruler, limits, many, place, place)
    if far_start >= place {
      routes_cross(ruler, limits, few - 1, far_start, many - 1, start)
    }
  }
}

// Fewer pieces reach the place, and leave off in the same phase.
spec fn was_reached(ruler: Ruler, limits: [Int], count: Int, place: Int) -> Bool {
  any few in 0..count {
    phase_of(limits, few) == phase_of(limits, count) and reaches(ruler, limits, few, place)
  }
}

// That many pieces reach each of the places, and any other that they reach is nothing new.
spec fn is_round(ruler: Ruler, limits: [Int], count: Int, places: [Int]) -> Bool {
  are_open_places(ruler, places)
    and (every place in places { reaches(ruler, limits, count, place) })
    and every place in 0..ruler.totals.size {
      if reaches(ruler, limits, count, place) {
        places.has(place) or was_reached(ruler, limits, count, place)
      }
    }
}

spec fn are_frontiers(ruler: Ruler, limits: [Int], count: Int, frontiers: [Int]) -> Bool {
  every phase, frontier in frontiers {
    frontier == 0 or any piece in 0..count {
      phase_of(limits, piece) == phase and reaches(ruler, limits, piece + 1, frontier)
    }
  }
}

proof fn next_round(
  ruler: Ruler,
  limits: [Int],
  count: Int,
  frontiers: [Int],
  starts: [Int],
  ends: [Int],
) {
  require frontiers.size == limits.size >= 1, count >= 0
  require is_round(ruler, limits, count, starts), are_frontiers(ruler, limits, count, frontiers)
  require are_ends(ruler, starts, limit_of(limits, count), ends)
  require has_ends(
    ruler,
    starts,
    starts.size,
    limit_of(limits, count),
    frontiers[phase_of(limits, count)],
    ends,
  )
  claim is_round(ruler, limits, count + 1, ends)

  frontier = frontiers[phase_of(limits, count)]
  prove every place in 0..ruler.totals.size {
    if reaches(ruler, limits, count + 1, place) {
      ends.has(place) or was_reached(ruler, limits, count + 1, place)
    }
  } by {
    start = last_start(ruler, limits, count + 1, place, place)
    if place <= frontier {
      short_of_frontier_is_old(ruler, limits, count, frontier, place)
    } else if not starts.has(start) {
      old_start_has_old_end(ruler, limits, count, start, place)
    }
  }
}

proof fn short_of_frontier_is_old(
  ruler: Ruler,
  limits: [Int],
  count: Int,
  frontier: Int,
  place: Int,
) {
  require limits.size >= 1, reaches(ruler, limits, count + 1, place), place <= frontier
  require any piece in 0..count {
    phase_of(limits, piece) == phase_of(limits, count)
      and reaches(ruler, limits, piece + 1, frontier)
  }

  claim was_reached(ruler, limits, count + 1, place)

  prove every piece in 0..count {
    if phase_of(limits, piece) == phase_of(limits, count)
        and reaches(ruler, limits, piece + 1, frontier) {
      was_reached(ruler, limits, count + 1, place)
    }
  } by {
    routes_cross(ruler, limits, piece + 1, frontier, count + 1, place)
  }
}

proof fn old_start_has_old_end(ruler: Ruler, limits: [Int], count: Int, start: Int, end: Int) {
  require limits.size >= 1, was_reached(ruler, limits, count, start)
  require ruler.is_piece(start, end, limit_of(limits, count))
  claim was_reached(ruler, limits, count + 1, end)

  prove every few in 0..count {
    if phase_of(limits, few) == phase_of(limits, count) and reaches(ruler, limits, few, start) {
      was_reached(ruler, limits, count + 1, end)
    }
  } by {
    phases_move_together(limits, few, count)
  }
}

// Up to `count` pieces get no further than this.
spec fn stays_within(ruler: Ruler, limits: [Int], count: Int, furthest: Int) -> Bool {
  every pieces in 0..count + 1 {
    every place in furthest + 1..ruler.totals.size { not reaches(ruler, limits, pieces, place) }
  }
}

spec fn route_to(ruler: Ruler, limits: [Int], count: Int, place: Int) -> [Int] {
  require reaches(ruler, limits, count, place)
  claim is_route(ruler, limits, result, place) and result.size == count + 1
  claim every bound in result { 0 <= bound < ruler.totals.size }
  decreases count

  if count <= 0 { return [0] }
  route_to(ruler, limits, count - 1, last_start(ruler, limits, count, place, place)) + [place]
}

proof fn route_reaches(ruler: Ruler, limits: [Int], bounds: [Int], end: Int, count: Int) {
  require is_route(ruler, limits, bounds, end), 0 <= count < bounds.size
  claim reaches(ruler, limits, count, bounds[count]) and count <= bounds[count] <= ruler.end()
  decreases count

  if count > 0 { route_reaches(ruler, limits, bounds, end, count - 1) }
}

proof fn route_exists(ruler: Ruler, limits: [Int], count: Int, place: Int) {
  require reaches(ruler, limits, count, place), count <= ruler.end()
  claim any bounds: List<Int> {
    is_route(ruler, limits, bounds, place) and bounds.size - 1 == count
  }

  prove is_route(ruler, limits, route_to(ruler, limits, count, place), place)
}

proof fn first_arrival_is_fewest(ruler: Ruler, limits: [Int], count: Int, furthest: Int) {
  require reaches(ruler, limits, count, ruler.end()), count <= ruler.end()
  require stays_within(ruler, limits, count - 1, furthest), furthest < ruler.end()
  claim is_fewest(ruler, limits, count)

  route_exists(ruler, limits, count, ruler.end())
  prove every bounds: List<Int> {
    if is_route(ruler, limits, bounds, ruler.end()) { count <= bounds.size - 1 }
  } by {
    route_reaches(ruler, limits, bounds, ruler.end(), bounds.size - 1)
  }
}

// No route has more pieces than there are items.
proof fn routes_stop(ruler: Ruler, limits: [Int], furthest: Int) {
  require stays_within(ruler, limits, ruler.end(), furthest)
  require any pieces in 0..ruler.end() + 1 { reaches(ruler, limits, pieces, furthest) }
  claim is_furthest(ruler, limits, furthest)

  prove every pieces in 0..ruler.end() + 1 {
    if reaches(ruler, limits, pieces, furthest) {
      any bounds: List<Int> { is_route(ruler, limits, bounds, furthest) }
    }
  } by {
    route_exists(ruler, limits, pieces, furthest)
  }

  prove every bounds: List<Int> {
    every end: Int {
      if is_route(ruler, limits, bounds, end) { end <= furthest }
    }
  } by {
    route_reaches(ruler, limits, bounds, end, bounds.size - 1)
  }
}
