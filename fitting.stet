// Finds where the cuts can fall, when each piece has its own limit on its weight.
import ./ruler { Ruler }
import ./track { Track, is_joinable }

// Returns the cutting into limits.size pieces whose bounds are all as late as they can be, or none
// if no cutting keeps the limits. No cutting that does may have a bound past its ceiling.
pub fn latest_cutting(track: Track, limits: [Int], ceilings: [Int]) -> List<Int>? {
  proved require are_ceilings(track.ruler, limits, ceilings)
  claim if result is some(bounds) {
    fits(track.ruler, limits, bounds) and are_ceilings(track.ruler, limits, bounds)
  } else {
    every other: List<Int> { not fits(track.ruler, limits, other) }
  }

  var bounds = copy ceilings, done = 0

  // The moves never run out. They're counted so that `stet add` can see that the loop ends.
  var moves_left = i128(bounds.size) * track.ruler.end()
  proof sum_is_within(bounds, track.ruler.end())
  while done < limits.size {
    // A bound only moves back when no cutting could have it where it is.
    invariant are_ceilings(track.ruler, limits, bounds)
    invariant 0 <= done <= limits.size
    invariant every i in 1..done + 1 {
      track.ruler.is_piece(bounds[i - 1], bounds[i], limits[i - 1])
    }

    invariant bounds.sum() <= moves_left
    decreases (moves_left, limits.size - done)

    if moves_left < 0 { never }
    proof piece_is_under_ceilings(track.ruler, limits, bounds, done)
    (start, end) = (bounds[done], bounds[done + 1])
    if end <= start {
      if done == 0 or end == 0 { return none }
      bounds[done] = end - 1
      moves_left -= 1
      done -= 1
    } else if track.ruler.marks[end] != :banned and track.can_join(start, end, limits[done]) {
      done += 1
    } else {
      if done + 1 == limits.size { return none }
      bounds[done + 1] = end - 1
      moves_left -= 1
    }
  }

  bounds
}

// Returns a floor for each bound. No cutting that keeps the limits has that bound any earlier, as
// the pieces after it couldn't hold the rest of the list.
pub fn floors(track: Track, limits: [Int]) -> List<Int> {
  claim result.size == limits.size + 1 and are_floors_from(track.ruler, limits, result, 0)

  var found = List<Int>.filled(limits.size + 1, track.ruler.end())
  for i in reverse 0..limits.size {
    end = found[i + 1]
    var start = end
    while start > 0 and track.can_join(start - 1, end, limits[i]) { start -= 1 }
    found[i] = start
  }

  found
}

// Whether the bounds are those of a cutting in which each piece keeps its own limit.
pub spec fn fits(ruler: Ruler, limits: [Int], bounds: [Int]) -> Bool {
  bounds.size == limits.size + 1
    and bounds[0] == 0
    and bounds[limits.size] == ruler.end()
    and every i in 1..bounds.size { ruler.is_piece(bounds[i - 1], bounds[i], limits[i - 1]) }
}

pub spec fn is_no_later(bounds: [Int], other: [Int]) -> Bool {
  bounds.size == other.size and every i in 0..bounds.size { bounds[i] <= other[i] }
}

pub spec fn are_ceilings(ruler: Ruler, limits: [Int], ceilings: [Int]) -> Bool {
  ceilings.size == limits.size + 1
    and ceilings[0] == 0
    and ceilings[limits.size] == ruler.end()
    and (every ceiling in ceilings { 0 <= ceiling <= ruler.end() })
    and every other: List<Int> {
      if fits(ruler, limits, other) { is_no_later(other, ceilings) }
    }
}

pub spec fn are_floors_from(ruler: Ruler, limits: [Int], found: [Int], from: Int) -> Bool {
  found.size == limits.size + 1
    and from >= 0
    and (every i in from..found.size { 0 <= found[i] <= ruler.end() })
    and every other: List<Int> {
      if fits(ruler, limits, other) {
        every i in from..found.size { found[i] <= other[i] }
      }
    }
}

proof fn piece_is_under_ceilings(ruler: Ruler, limits: [Int], ceilings: [Int], i: Int) {
  require are_ceilings(ruler, limits, ceilings), 0 <= i < limits.size
  claim every other: List<Int> {
    if fits(ruler, limits, other) {
      other[i] <= ceilings[i]
        and other[i + 1] <= ceilings[i + 1]
        and ruler.is_piece(other[i], other[i + 1], limits[i])
    }
  }
}

proof fn sum_is_within(bounds: [Int], end: Int) {
  require every bound in bounds { 0 <= bound <= end }
  claim bounds.sum() <= bounds.size * end
}
