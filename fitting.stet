// Finds where the cuts can fall, when each piece has its own limit on its weight.

// balanced.stet's line covers this module, but without its own, `stet add` reports guards here.
must not panic

import ./ruler { Ruler }
import ./track { Track, is_joinable }

part proofs/fitting

type Outcome = settled | unsettled | impossible
type Direction = forward | backward

// How far a sweep has got, counted in pieces from the end of the list where it began.
type Progress { done: Int = 0, furthest: Int = 0, has_left_spoiled: Bool = false }

// Returns the cutting into limits.size pieces whose bounds are all as late as they can be, or none
// if no cutting keeps the limits. No cutting that does may have a bound past its ceiling.
//
// Moving a piece's bounds back can spoil the pieces on both sides. Full pieces pass that on toward
// the end of the list, and crowded ones toward the start. Following every such chain at once would
// redo the same pieces for each of them, so the sweeps go each way in turn, and only gradually
// follow longer chains against their own direction.
pub fn latest_cutting(track: Track, limits: [Int], ceilings: [Int]) -> List<Int>? {
  proved require track.ruler.has_no_bans() and are_ceilings(track.ruler, limits, ceilings)
  claim if result is some(bounds) {
    keeps_limits(track.ruler, limits, bounds) and are_ceilings(track.ruler, limits, bounds)
  } else {
    every other: List<Int> { not keeps_limits(track.ruler, limits, other) }
  }

  var bounds = copy ceilings, direction = Direction.forward, depth = 1
  while depth < limits.size {
    decreases limits.size - depth

    match sweep(track, limits, edit bounds, direction, depth) {
      :settled => return bounds
      :impossible => return none
      :unsettled => {}
    }

    direction = direction.reversed()
    depth *= 2
  }

  // A sweep that may step back over all the pieces never leaves them unsettled.
  if sweep(track, limits, edit bounds, direction, depth) == :settled { bounds } else { none }
}

// Mends the pieces one after another, and steps back up to `depth` pieces for those that it spoils.
fn sweep(
  track: Track,
  limits: [Int],
  edit bounds: List<Int>,
  direction: Direction,
  depth: Int,
) -> Outcome {
  proved require track.ruler.has_no_bans() and are_ceilings(track.ruler, limits, bounds)
  claim are_ceilings(track.ruler, limits, bounds)
  claim match result {
    :settled => keeps_limits(track.ruler, limits, bounds)
    :unsettled => depth < limits.size
    :impossible => every other: List<Int> { not keeps_limits(track.ruler, limits, other) }
  }

  var progress = Progress {}
  proof sum_is_within(bounds, track.ruler.end())
  for step in 0..most_steps(limits.size, track.ruler.end()) {
    // No cutting that keeps the limits has a later bound than these.
    invariant are_ceilings(track.ruler, limits, bounds)
    invariant 0 <= progress.done <= progress.furthest <= limits.size
    invariant if progress.has_left_spoiled {
      depth < limits.size
    } else {
      are_mended(track.ruler, limits, bounds, direction, progress.done)
    }

    invariant step + steps_left(bounds, progress) < most_steps(limits.size, track.ruler.end())

    if progress.done == limits.size {
      return if progress.has_left_spoiled { :unsettled } else { :settled }
    }

    (piece, shared_bound) = direction.next_piece(progress.done, limits.size)
    was = bounds[shared_bound]
    if not mend(track, limits, edit bounds, piece) { return :impossible }
    progress.step(bounds[shared_bound] < was, depth)
  }

  never
}

// No sweep takes this many steps, since it only steps back when a bound has moved back. With a
// plain `while`, `stet add` couldn't see that, and would warn users that a sweep may never end.
fn most_steps(count: Size, end: Size) -> i128 { (2 * i128(end) + 1) * (count + 1) }

// Goes on to the next piece, or back to one that was spoiled, unless that's more than `depth`
// behind the furthest that the sweep has been.
fn Progress.step(edit self, has_spoiled: Bool, depth: Int) {
  proved require 0 <= @done <= @furthest <= Size.max_items()

  if has_spoiled and @furthest - @done < depth {
    @done -= 1
  } else {
    if has_spoiled { @has_left_spoiled = true }
    @done += 1
    @furthest = max(@furthest, @done)
  }
}

fn Direction.reversed(self) -> Direction {
  if self == :forward { :backward } else { :forward }
}

// Returns the index of the piece that comes after `done` others, and of the bound that it shares
// with the last of them.
fn Direction.next_piece(self, done: Size, count: Size) -> (Int, Int) {
  match self {
    :forward => (done, done)
    :backward => (count - 1 - done, count - done)
  }
}

// Moves the piece's bounds back, just far enough for it to keep its limit. Returns false if no
// cutting keeps the limits.
fn mend(track: Track, limits: [Int], edit bounds: List<Int>, piece: Int) -> Bool {
  spec before = old bounds

  proved require track.ruler.has_no_bans() and are_ceilings(track.ruler, limits, bounds)
  proved require 0 <= piece < limits.size

  // A bound only moves back when no cutting could have it where it is.
  claim are_ceilings(track.ruler, limits, bounds) and is_no_later(bounds, before)
  claim bounds
    == before.with_item_at(piece, bounds[piece]).with_item_at(piece + 1, bounds[piece + 1])
  claim if result {
    track.ruler.is_piece(bounds[piece], bounds[piece + 1], limits[piece])
  } else {
    every other: List<Int> { not keeps_limits(track.ruler, limits, other) }
  }

  (start, end) =
    latest_piece(track, limits[piece], bounds[piece], bounds[piece + 1]) else return false

  // The last piece has to end where the list does.
  if piece + 1 == limits.size and end < bounds[piece + 1] { return false }
  bounds[piece] = start
  bounds[piece + 1] = end
  true
}

// Returns the latest start and end of a piece that keeps the limit, up to the ones that are given.
fn latest_piece(track: Track, limit: Int, last_start: Int, last_end: Int) -> (Int, Int)? {
  proved require track.ruler.has_no_bans() and last_start >= 0
  proved require 0 <= last_end <= track.ruler.end()
  claim if result is some((start, end)) {
    track.ruler.is_piece(start, end, limit) and start <= last_start and end <= last_end
  }

  claim every start in 0..last_start + 1 {
    every end in 0..last_end + 1 {
      if track.ruler.is_piece(start, end, limit) {
        result is some(latest) and start <= latest.0 and end <= latest.1
      }
    }
  }

  for start in reverse 0..min(last_start, last_end - 1) + 1 {
    if track.can_join(start, start + 1, limit) {
      return (start, track.latest_end(start, last_end, limit))
    }
  }

  none
}

// Returns the cutting that keeps the limits and whose bounds are all as early as they can be. Seen
// from the other end of the list, that's the latest.
pub fn earliest_cutting(ruler: Ruler, limits: [Int]) -> List<Int> {
  proved require ruler.has_no_bans() and limits.size >= 1
  proved require any bounds: List<Int> { keeps_limits(ruler, limits, bounds) }
  claim keeps_limits(ruler, limits, result) and are_floors(ruler, limits, result)

  (mirror, reversed) = (ruler.mirrored(), limits.reversed())
  ceilings = loosest_ceilings(mirror, limits.size)
  proof cuttings_mirror(ruler, mirror, limits, reversed)
  latest = latest_cutting(Track.new(mirror), reversed, ceilings) else never
  earliest = List.filled_by(latest.size, i => ruler.end() - latest[limits.size - i])
  proof latest_mirrors_earliest(ruler, mirror, limits, reversed, latest, earliest)
  earliest
}

// Returns ceilings that hold for any limits on that many pieces.
pub fn loosest_ceilings(ruler: Ruler, count: Size) -> List<Int> {
  claim result.size == count + 1 and every i, ceiling in result {
    ceiling == if i == 0 { 0 } else { ruler.end() }
  }

  List<Int>.filled_by(count + 1, i => if i == 0 { 0 } else { ruler.end() })
}

// Whether the bounds are those of a cutting in which each piece keeps its own limit.
pub spec fn keeps_limits(ruler: Ruler, limits: [Int], bounds: [Int]) -> Bool {
  bounds.size == limits.size + 1
    and bounds[0] == 0
    and bounds[limits.size] == ruler.end()
    and every i in 1..bounds.size { ruler.is_piece(bounds[i - 1], bounds[i], limits[i - 1]) }
}

pub spec fn is_no_later(bounds: [Int], other: [Int]) -> Bool {
  bounds.size == other.size and every i in 0..bounds.size { bounds[i] <= other[i] }
}

pub spec fn are_ceilings(ruler: Ruler, limits: [Int], ceilings: [Int]) -> Bool {
  ceilings.size == limits.size + 1
    and ceilings[0] == 0
    and ceilings[limits.size] == ruler.end()
    and (every ceiling in ceilings { 0 <= ceiling <= ruler.end() })
    and every other: List<Int> {
      if keeps_limits(ruler, limits, other) { is_no_later(other, ceilings) }
    }
}

pub spec fn are_floors(ruler: Ruler, limits: [Int], floors: [Int]) -> Bool {
  floors.size == limits.size + 1
    and (every floor in floors { 0 <= floor <= ruler.end() })
    and every other: List<Int> {
      if keeps_limits(ruler, limits, other) { is_no_later(floors, other) }
    }
}
