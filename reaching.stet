// Counts the fewest pieces that keep a limit on their load.
//
// With unequal rooms, making each piece as long as it can be doesn't work: a piece may have to stop
// short, so that a heavy item falls in a large room later. So this finds all the places that one
// piece can reach, then two, and so on.
import ./packing { is_heavy_stretch, pack }
import ./problem { Problem }
import ./ruler { Ruler }
import ./track { Track }

part proofs/reaching

// The pieces take these limits on their weight in turn.
pub fn fewest_pieces(ruler: Ruler, limits: [Int]) -> Size fails Problem {
  require limits.size >= 1
  claim if succeeds { is_fewest(ruler, limits, result) }
  claim if fails {
    every bounds: List<Int> { not is_route(ruler, limits, bounds, ruler.end()) }
  }

  claim if fails problem {
    (every limit in limits { is_heavy_stretch(ruler, problem, limit) })
      or is_unreached_stretch(ruler, limits, problem)
  }

  var highest = limits[0]
  for own in limits { highest = max(highest, own) }
  proof routes_keep_highest(ruler, limits, highest)

  // This also refuses the first stretch that's too heavy for every room.
  packed = pack(ruler, highest)
  if limits.all(own => own == highest) { return packed.size - 1 }
  fewest_in_cycle(Track.new(ruler), limits)
}

fn fewest_in_cycle(track: Track, limits: [Int]) -> Size fails Problem {
  require limits.size >= 1
  claim if succeeds { is_fewest(track.ruler, limits, result) }
  claim if fails problem { is_unreached_stretch(track.ruler, limits, problem) }

  ruler = track.ruler
  if ruler.end() == 0 { return 0 }

  // A piece's phase is the index of its limit. For each phase, `frontiers` has the furthest that a
  // piece in it has ended. A place short of that which is reached in a later round was reached then
  // too, so it's only visited once in each phase.
  var frontiers = List.filled(limits.size, 0)
  var reached: List<Int> = [0], furthest = 0
  for count in 0..ruler.end() {
    invariant frontiers.size == limits.size and 0 <= furthest < ruler.end()

    // `reached` has every place that this many pieces reach for the first time in their phase.
    invariant is_round(ruler, limits, count, reached)

    // This many pieces, or fewer, get no further.
    invariant stays_within(ruler, limits, count, furthest)

    phase = count % limits.size
    spec starts = reached
    reached = next_places(track, reached, limits[phase], frontiers[phase])
    proof next_round(ruler, limits, count, frontiers, starts, reached)
    if reached.last() is some(last) {
      if last == ruler.end() {
        proof first_arrival_is_fewest(ruler, limits, count + 1, furthest)
        return count + 1
      }

      frontiers[phase] = last
      furthest = max(furthest, last)
    }
  }

  proof routes_stop(ruler, limits, furthest)
  var end = furthest + 1
  while ruler.marks[end] == :banned { end += 1 }
  fail :stretch_never_fits(furthest, end, ruler.weight(furthest, end))
}

// Returns the places past the frontier where a piece from one of the starts may end. Both lists are
// in order.
fn next_places(track: Track, starts: [Int], limit: Int, frontier: Int) -> List<Int> {
  require frontier >= 0, every start in starts { start >= 0 }
  claim every end in result { 0 <= end < track.ruler.totals.size }
  claim if are_open_places(track.ruler, starts) {
    are_ends(track.ruler, starts, limit, result)
      and has_ends(track.ruler, starts, starts.size, limit, frontier, result)
  }

  spec is_valid = are_open_places(track.ruler, starts)
  var ends = List<Int>(), seen = frontier
  for at, start in starts {
    invariant seen >= frontier
      and every end in ends { 0 <= end <= seen and end < track.ruler.totals.size }

    seen = max(seen, start)
    while seen < track.ruler.end() and track.can_join(start, seen + 1, limit) {
      invariant if is_valid { are_ends(track.ruler, starts, limit, ends) }
      invariant if is_valid { has_ends(track.ruler, starts, at, limit, frontier, ends) }
      invariant if is_valid { has_run(track.ruler, ends, max(frontier, start), seen) }

      seen += 1
      if track.ruler.marks[seen] != :banned { ends.push(seen) }
    }
  }

  ends
}

pub spec fn phase_of(limits: [Int], piece: Int) -> Int {
  if limits.is_empty() or piece < 0 { 0 } else { piece % limits.size }
}

pub spec fn limit_of(limits: [Int], piece: Int) -> Int {
  limits.get(phase_of(limits, piece)) else 0
}

// Whether the bounds run from 0 to `end`, by allowed pieces that keep their limits in turn.
pub spec fn is_route(ruler: Ruler, limits: [Int], bounds: [Int], end: Int) -> Bool {
  bounds.size >= 1
    and bounds[0] == 0
    and bounds[bounds.size - 1] == end
    and every i in 1..bounds.size {
      ruler.is_piece(bounds[i - 1], bounds[i], limit_of(limits, i - 1))
    }
}

pub spec fn is_fewest(ruler: Ruler, limits: [Int], count: Int) -> Bool {
  (any bounds: List<Int> {
    is_route(ruler, limits, bounds, ruler.end()) and bounds.size - 1 == count
  })
    and every bounds: List<Int> {
      if is_route(ruler, limits, bounds, ruler.end()) { count <= bounds.size - 1 }
    }
}

pub spec fn is_furthest(ruler: Ruler, limits: [Int], place: Int) -> Bool {
  (any bounds: List<Int> { is_route(ruler, limits, bounds, place) }) and every bounds: List<Int> {
    every end: Int {
      if is_route(ruler, limits, bounds, end) { end <= place }
    }
  }
}

pub spec fn is_unreached_stretch(ruler: Ruler, limits: [Int], problem: Problem) -> Bool {
  problem is :stretch_never_fits(start, end, weight)
    and ruler.is_stretch(start, end, weight)
    and is_furthest(ruler, limits, start)
}
