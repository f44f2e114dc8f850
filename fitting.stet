// Finds where the cuts can fall, when each piece has its own limit on its weight.
import ./ruler { Ruler }
import ./track { Track, is_joinable }

part proofs/fitting

type Outcome = settled | unsettled | impossible

// Returns the cutting into limits.size pieces whose bounds are all as late as they can be, or none
// if no cutting keeps the limits. No cutting that does may have a bound past its ceiling.
//
// Moving a piece's bounds back can spoil the pieces on both sides. Full pieces pass that on toward
// the end of the list, and crowded ones toward the start. Following every such chain at once would
// redo the same pieces for each of them, so the sweeps go each way in turn, and only gradually
// follow longer chains against their own direction.
pub fn latest_cutting(track: Track, limits: [Int], ceilings: [Int]) -> List<Int>? {
  proved require track.ruler.has_no_bans() and are_ceilings(track.ruler, limits, ceilings)
  claim if result is some(bounds) {
    keeps_limits(track.ruler, limits, bounds) and are_ceilings(track.ruler, limits, bounds)
  } else {
    every other: List<Int> { not keeps_limits(track.ruler, limits, other) }
  }

  var bounds = copy ceilings
  for round in 0..63 {
    // A sweep that may go back over all the pieces always settles them, so the rounds never run
    // out.
    invariant round <= 57

    (is_forward, depth) = (round % 2 == 0, 1 << round)
    match sweep(track, limits, edit bounds, is_forward, depth) {
      :settled => return bounds
      :impossible => return none
      :unsettled => {}
    }
  }

  never
}

// Mends the pieces one after another. If that spoils one that was done, it goes back to that, but
// never more than `depth` pieces behind the furthest that it has been.
fn sweep(
  track: Track,
  limits: [Int],
  edit bounds: List<Int>,
  is_forward: Bool,
  depth: Int,
) -> Outcome {
  proved require track.ruler.has_no_bans() and are_ceilings(track.ruler, limits, bounds)
  claim are_ceilings(track.ruler, limits, bounds)
  claim match result {
    :settled => keeps_limits(track.ruler, limits, bounds)
    :unsettled => depth < limits.size
    :impossible => every other: List<Int> { not keeps_limits(track.ruler, limits, other) }
  }

  var done = 0, furthest = 0, is_settled = true

  // The moves never run out. They're counted so that `stet add` can see that the loop ends.
  var moves_left = i128(bounds.size) * track.ruler.end()
  proof sum_is_within(bounds, track.ruler.end())
  while done < limits.size {
    // A bound only moves back when no cutting could have it where it is.
    invariant are_ceilings(track.ruler, limits, bounds)
    invariant 0 <= done <= furthest <= limits.size and (is_settled or depth < limits.size)
    invariant if is_settled {
      every j in 0..limits.size {
        if (if is_forward { j < done } else { j >= limits.size - done }) {
          track.ruler.is_piece(bounds[j], bounds[j + 1], limits[j])
        }
      }
    }

    invariant bounds.sum() <= moves_left
    decreases (moves_left, limits.size - done)

    if moves_left < 0 { never }
    i = if is_forward { done } else { limits.size - 1 - done }
    proof piece_is_under_ceilings(track.ruler, limits, bounds, i)
    (start, end) = latest_piece(track, limits[i], bounds[i], bounds[i + 1]) else return :impossible
    if i + 1 == limits.size and end < bounds[i + 1] { return :impossible }

    is_spoiling = if is_forward { start < bounds[i] } else { end < bounds[i + 1] }
    bounds[i] = start
    bounds[i + 1] = end
    if is_spoiling and furthest - done < depth {
      moves_left -= 1
      done -= 1
    } else {
      if is_spoiling { is_settled = false }
      done += 1
      furthest = max(furthest, done)
    }
  }

  if is_settled { :settled } else { :unsettled }
}

// Returns the latest start and end of a piece that keeps the limit, up to the ones that are given.
fn latest_piece(track: Track, limit: Int, last_start: Int, last_end: Int) -> (Int, Int)? {
  proved require track.ruler.has_no_bans() and last_start >= 0
  proved require 0 <= last_end <= track.ruler.end()
  claim if result is some((start, end)) {
    track.ruler.is_piece(start, end, limit) and start <= last_start and end <= last_end
  }

  claim every start in 0..last_start + 1 {
    every end in 0..last_end + 1 {
      if track.ruler.is_piece(start, end, limit) {
        result is some(latest) and start <= latest.0 and end <= latest.1
      }
    }
  }

  for start in reverse 0..min(last_start, last_end - 1) + 1 {
    if track.can_join(start, start + 1, limit) {
      return (start, track.latest_end(start, last_end, limit))
    }
  }

  none
}

// Returns the cutting that keeps the limits and whose bounds are all as early as they can be. Seen
// from the other end of the list, that's the latest.
pub fn earliest_cutting(ruler: Ruler, limits: [Int]) -> List<Int> {
  proved require ruler.has_no_bans() and limits.size >= 1
  proved require any bounds: List<Int> { keeps_limits(ruler, limits, bounds) }
  claim keeps_limits(ruler, limits, result) and are_floors(ruler, limits, result)

  (mirror, reversed) = (ruler.mirrored(), limits.reversed())
  ceilings = loosest_ceilings(mirror, limits.size)
  proof cuttings_mirror(ruler, mirror, limits, reversed)
  latest = latest_cutting(Track.new(mirror), reversed, ceilings) else never
  earliest = List.filled_by(latest.size, i => ruler.end() - latest[limits.size - i])
  proof latest_mirrors_earliest(ruler, mirror, limits, reversed, latest, earliest)
  earliest
}

// Returns ceilings that hold for any limits on that many pieces.
pub fn loosest_ceilings(ruler: Ruler, count: Size) -> List<Int> {
  claim result.size == count + 1 and every i, ceiling in result {
    ceiling == if i == 0 { 0 } else { ruler.end() }
  }

  List<Int>.filled_by(count + 1, i => if i == 0 { 0 } else { ruler.end() })
}

// Whether the bounds are those of a cutting in which each piece keeps its own limit.
pub spec fn keeps_limits(ruler: Ruler, limits: [Int], bounds: [Int]) -> Bool {
  bounds.size == limits.size + 1
    and bounds[0] == 0
    and bounds[limits.size] == ruler.end()
    and every i in 1..bounds.size { ruler.is_piece(bounds[i - 1], bounds[i], limits[i - 1]) }
}

pub spec fn is_no_later(bounds: [Int], other: [Int]) -> Bool {
  bounds.size == other.size and every i in 0..bounds.size { bounds[i] <= other[i] }
}

pub spec fn are_ceilings(ruler: Ruler, limits: [Int], ceilings: [Int]) -> Bool {
  ceilings.size == limits.size + 1
    and ceilings[0] == 0
    and ceilings[limits.size] == ruler.end()
    and (every ceiling in ceilings { 0 <= ceiling <= ruler.end() })
    and every other: List<Int> {
      if keeps_limits(ruler, limits, other) { is_no_later(other, ceilings) }
    }
}

pub spec fn are_floors(ruler: Ruler, limits: [Int], floors: [Int]) -> Bool {
  floors.size == limits.size + 1
    and (every floor in floors { 0 <= floor <= ruler.end() })
    and every other: List<Int> {
      if keeps_limits(ruler, limits, other) { is_no_later(floors, other) }
    }
}
