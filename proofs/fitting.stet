part of fitting

// The first `done` pieces that a sweep comes to all keep their limits.
spec fn are_mended(
  ruler: Ruler,
  limits: [Int],
  bounds: [Int],
  direction: Direction,
  done: Int,
) -> Bool {
  bounds.size == limits.size + 1 and every i in 0..limits.size {
    if (if direction == :forward { i < done } else { i >= limits.size - done }) {
      ruler.is_piece(bounds[i], bounds[i + 1], limits[i])
    }
  }
}

// Each time a bound moves back, the sweep may take a step back, and then another forward.
spec fn steps_left(bounds: [Int], progress: Progress) -> Int {
  2 * bounds.sum() + (bounds.size - 1 - progress.done)
}

proof fn sum_is_within(bounds: [Int], end: Int) {
  require every bound in bounds { 0 <= bound <= end }
  claim bounds.sum() <= bounds.size * end
}

// The same cuts, seen from the other end of the list.
spec fn mirror_of(end: Int, bounds: [Int]) -> [Int] {
  claim is_mirror(end, bounds, result)

  bounds.reversed().map(bound => end - bound)
}

spec fn is_mirror(end: Int, bounds: [Int], other: [Int]) -> Bool {
  other.size == bounds.size
    and every i in 0..other.size { other[i] == end - bounds[bounds.size - 1 - i] }
}

spec fn are_mirrored(ruler: Ruler, mirror: Ruler, limits: [Int], reversed: [Int]) -> Bool {
  mirror.is_mirror_of(ruler)
    and reversed.size == limits.size
    and every i in 0..limits.size { reversed[i] == limits[limits.size - 1 - i] }
}

proof fn cutting_mirrors(
  ruler: Ruler,
  mirror: Ruler,
  limits: [Int],
  reversed: [Int],
  bounds: [Int],
  other: [Int],
) {
  require are_mirrored(ruler, mirror, limits, reversed), keeps_limits(ruler, limits, bounds)
  require is_mirror(ruler.end(), bounds, other)
  claim keeps_limits(mirror, reversed, other) and every bound in other { 0 <= bound <= ruler.end() }
}

proof fn cuttings_mirror(ruler: Ruler, mirror: Ruler, limits: [Int], reversed: [Int]) {
  require are_mirrored(ruler, mirror, limits, reversed)
  claim every bounds: List<Int> {
    if keeps_limits(ruler, limits, bounds) {
      any other: List<Int> { keeps_limits(mirror, reversed, other) }
    }
  } by {
    cutting_mirrors(ruler, mirror, limits, reversed, bounds, mirror_of(ruler.end(), bounds))
  }
}

proof fn latest_mirrors_earliest(
  ruler: Ruler,
  mirror: Ruler,
  limits: [Int],
  reversed: [Int],
  latest: [Int],
  earliest: [Int],
) {
  require are_mirrored(ruler, mirror, limits, reversed), is_mirror(ruler.end(), latest, earliest)
  require keeps_limits(mirror, reversed, latest), are_ceilings(mirror, reversed, latest)
  claim keeps_limits(ruler, limits, earliest) and are_floors(ruler, limits, earliest)

  prove every other: List<Int> {
    if keeps_limits(ruler, limits, other) { is_no_later(earliest, other) }
  } by {
    seen = mirror_of(ruler.end(), other)
    cutting_mirrors(ruler, mirror, limits, reversed, other, seen)
  }
}
