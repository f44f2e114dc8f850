// Cuts a list into a given number of pieces, with the lightest possible heaviest piece.
import ./costs { piece_weight, squares }
import ./evening { even_out }
import ./packing { are_required, cut_everywhere, is_finest, pack, skips_only_banned }
import ./problem { Problem }
import ./ruler { Ruler }
import ./splicing { counts_between_are_possible }

part proofs/splitting

pub data Span { start: Size, end: Size, weight: Int } where start <= end

// The cutting that makes just the required cuts, and the one that makes every allowed cut.
pub data Extremes { coarsest: List<Int>, finest: List<Int> }

// Returns the bounds of the pieces.
pub fn best_cutting(ruler: Ruler, count: Int) -> List<Int> fails Problem {
  claim if succeeds {
    result.size - 1 == count and ruler.is_cutting(result, ruler.total())
  }

  claim every other: List<Int> {
    every limit: Int {
      if ruler.is_cutting(other, limit) and other.size - 1 == count {
        succeeds and ruler.is_cutting(result, limit)
      }
    }
  }

  claim if succeeds { is_evenest_without_rooms(ruler, result) }
  claim if fails problem { is_count_out_of_reach(ruler, problem, count) }

  Extremes { finest, .. } = extremes_for(ruler, count)

  // Another cut never makes a piece heavier, so what fits in fewer pieces fits in exactly `count`.
  limit = lightest_limit(ruler, count)
  even_out(ruler, limit, pack(ruler, limit), finest, count)
}

// Refuses a count that doesn't lie between the two extremes, since no cutting has it.
pub fn extremes_for(ruler: Ruler, count: Int) -> Extremes fails Problem {
  claim if succeeds { result.are_of(ruler) and ruler.has_cutting(count) }
  claim if succeeds { result.coarsest.size - 1 <= count <= result.finest.size - 1 }
  claim if fails problem { is_count_out_of_reach(ruler, problem, count) }

  (coarsest, finest) = (pack(ruler, ruler.total()), cut_everywhere(ruler))
  (least, most) = (coarsest.size - 1, finest.size - 1)
  if count < least { fail :too_few_pieces(count, least) }
  if count > most { fail :too_many_pieces(count, most) }

  // Any other cutting has more pieces than the coarsest,
  proof extreme_is_unrivaled(ruler, coarsest)

  // and fewer than the finest.
  proof extreme_is_unrivaled(ruler, finest)
  proof counts_between_are_possible(ruler, coarsest, finest, count)
  Extremes { coarsest, finest }
}

// Returns the extreme that has this many pieces, if either does. No other cutting has as many.
pub fn Extremes.only_cutting(self, count: Int) -> List<Int>? {
  if count == @coarsest.size - 1 { return @coarsest }
  if count == @finest.size - 1 { return @finest }
  none
}

pub fn spans_of(ruler: Ruler, bounds: [Int]) -> List<Span> {
  proved require ruler.is_cutting(bounds, ruler.total())
  claim result.all(span => span.end < ruler.totals.size)
  claim result.size == bounds.size - 1 and every i, span in result {
    span.start == bounds[i]
      and span.end == bounds[i + 1]
      and span.weight == piece_weight(ruler, bounds, i + 1)
  }

  var spans = List<Span>()
  spans.reserve(bounds.size - 1)
  for i in 1..bounds.size {
    (start, end) = (bounds[i - 1], bounds[i])
    spans.push(Span { start, end, weight: ruler.totals[end] - ruler.totals[start] })
  }

  spans
}

// Returns the lowest limit that `count` pieces or fewer can keep, by binary search.
fn lightest_limit(ruler: Ruler, count: Int) -> Int {
  proved require can_cut_into(ruler, count, ruler.total())
  claim 0 <= result <= ruler.total() and can_cut_into(ruler, count, result)
  claim result == 0 or not can_cut_into(ruler, count, result - 1)

  var low = 0, high = ruler.total()
  while low < high {
    middle = low + (high - low) / 2
    if packs_into(ruler, count, middle) { high = middle } else { low = middle + 1 }
  }

  high
}

// Whether `count` pieces or fewer can keep the limit.
fn packs_into(ruler: Ruler, count: Int, limit: Int) -> Bool {
  claim result == can_cut_into(ruler, count, limit)

  // Packing only fails when one stretch is over the limit.
  packed = pack(ruler, limit) catch _ { return false }
  packed.size - 1 <= count
}

spec fn can_cut_into(ruler: Ruler, count: Int, limit: Int) -> Bool {
  any bounds: List<Int> { ruler.is_cutting(bounds, limit) and bounds.size - 1 <= count }
}

pub spec fn Extremes.are_of(self, ruler: Ruler) -> Bool {
  ruler.is_cutting(@coarsest, ruler.total())
    and ruler.is_cutting(@finest, ruler.total())
    and skips_only_banned(ruler, @finest)
    and is_finest(ruler, @finest)
    and is_unrivaled(ruler, @coarsest)
    and is_unrivaled(ruler, @finest)
}

// No other cutting has as many pieces.
spec fn is_unrivaled(ruler: Ruler, bounds: [Int]) -> Bool {
  every other: List<Int> {
    if ruler.is_cutting(other, ruler.total()) and other.size == bounds.size { other == bounds }
  }
}

// A cutting into as many pieces is no more even, unless it has a piece that's heavier than them
// all.
pub spec fn is_evenest_without_rooms(ruler: Ruler, bounds: [Int]) -> Bool {
  every other: List<Int> {
    every i in 1..bounds.size {
      if other.size == bounds.size and ruler.is_cutting(other, piece_weight(ruler, bounds, i)) {
        squares(ruler, bounds) <= squares(ruler, other)
      }
    }
  }
}

pub spec fn is_count_out_of_reach(ruler: Ruler, problem: Problem, count: Int) -> Bool {
  match problem {
    :too_few_pieces(asked, least) => asked == count < least
      and (any bounds: List<Int> {
        ruler.is_cutting(bounds, ruler.total()) and bounds.size - 1 == least
      })
      and every bounds: List<Int> {
        if ruler.is_cutting(bounds, ruler.total()) { bounds.size - 1 >= least }
      }
    :too_many_pieces(asked, most) => asked == count > most
      and (any bounds: List<Int> {
        ruler.is_cutting(bounds, ruler.total()) and bounds.size - 1 == most
      })
      and every bounds: List<Int> {
        if ruler.is_cutting(bounds, ruler.total()) { bounds.size - 1 <= most }
      }
    else => false
  }
}
