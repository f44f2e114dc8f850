// Cuts a list into a given number of pieces, with the lightest possible heaviest piece.
import ./costs { piece_weight, squares }
import ./evening { even_out }
import ./packing { cut_everywhere, is_finest, pack, skips_only_banned }
import ./problem { Problem }
import ./ruler { Ruler }
import ./splicing { splice }

part proofs/splitting

pub data Span { start: Size, end: Size, weight: Int } where start <= end

// Returns the bounds of the pieces.
pub fn best_cutting(ruler: Ruler, count: Int) -> List<Int> fails Problem {
  claim if succeeds {
    result.size - 1 == count and ruler.is_cutting(result, ruler.total())
  }

  claim every other: List<Int> {
    every limit: Int {
      if ruler.is_cutting(other, limit) and other.size - 1 == count {
        succeeds and ruler.is_cutting(result, limit)
      }
    }
  }

  claim if succeeds { is_evenest_without_rooms(ruler, result) }
  claim if fails problem { is_count_out_of_reach(ruler, problem, count) }

  finest = finest_for(ruler, count)

  // Another cut never makes a piece heavier, so what fits in fewer pieces fits in exactly `count`.
  limit = lightest_limit(ruler, count)
  even_out(ruler, limit, pack(ruler, limit), finest, count)
}

// Refuses a count that no cutting has, and otherwise returns the one that makes every allowed cut.
fn finest_for(ruler: Ruler, count: Int) -> List<Int> fails Problem {
  claim if succeeds {
    ruler.is_cutting(result, ruler.total())
      and skips_only_banned(ruler, result)
      and is_finest(ruler, result)
  }

  claim if succeeds {
    can_cut_into(ruler, count, ruler.total()) and count <= result.size - 1
  }

  claim if fails problem { is_count_out_of_reach(ruler, problem, count) }

  finest = cut_everywhere(ruler)
  least = pack(ruler, ruler.total()).size - 1
  most = finest.size - 1
  if count < least { fail :too_few_pieces(count, least) }
  if count > most { fail :too_many_pieces(count, most) }
  finest
}

// Returns some cutting into that many pieces, however uneven.
pub fn any_cutting(ruler: Ruler, count: Int) -> List<Int> fails Problem {
  claim if succeeds {
    result.size - 1 == count and ruler.is_cutting(result, ruler.total())
  }

  claim if fails problem { is_count_out_of_reach(ruler, problem, count) }

  finest = finest_for(ruler, count)
  splice(ruler, ruler.total(), pack(ruler, ruler.total()), finest, count)
}

// Whether the cutting makes just the cuts that are required, or all that are allowed. Then no other
// has as many pieces.
pub fn is_only_cutting(ruler: Ruler, bounds: [Int]) -> Bool {
  proved require ruler.is_cutting(bounds, ruler.total())
  claim if result { is_unrivaled(ruler, bounds) }

  proof extremes_are_unrivaled(ruler, bounds)
  if bounds.all(bound => ruler.marks[bound] == :required) { return true }
  for i in 1..bounds.size {
    invariant skips_only_banned(ruler, bounds[..i])

    if ruler.marks[bounds[i - 1] + 1..bounds[i]].has(:free) { return false }
  }

  true
}

pub fn spans_of(ruler: Ruler, bounds: [Int]) -> List<Span> {
  proved require ruler.is_cutting(bounds, ruler.total())
  claim result.all(span => span.end < ruler.totals.size)
  claim result.size == bounds.size - 1 and every i, span in result {
    span.start == bounds[i]
      and span.end == bounds[i + 1]
      and span.weight == piece_weight(ruler, bounds, i + 1)
  }

  var spans = List<Span>()
  spans.reserve(bounds.size - 1)
  for i in 1..bounds.size {
    (start, end) = (bounds[i - 1], bounds[i])
    spans.push(Span { start, end, weight: ruler.totals[end] - ruler.totals[start] })
  }

  spans
}

// Returns the lowest limit that `count` pieces or fewer can keep, by binary search.
fn lightest_limit(ruler: Ruler, count: Int) -> Int {
  proved require can_cut_into(ruler, count, ruler.total())
  claim 0 <= result <= ruler.total() and can_cut_into(ruler, count, result)
  claim result == 0 or not can_cut_into(ruler, count, result - 1)

  var low = 0, high = ruler.total()
  while low < high {
    middle = low + (high - low) / 2
    if packs_into(ruler, count, middle) { high = middle } else { low = middle + 1 }
  }

  high
}

// Whether `count` pieces or fewer can keep the limit.
fn packs_into(ruler: Ruler, count: Int, limit: Int) -> Bool {
  claim result == can_cut_into(ruler, count, limit)

  // Packing only fails when one stretch is over the limit.
  packed = pack(ruler, limit) catch _ { return false }
  packed.size - 1 <= count
}

spec fn can_cut_into(ruler: Ruler, count: Int, limit: Int) -> Bool {
  any bounds: List<Int> { ruler.is_cutting(bounds, limit) and bounds.size - 1 <= count }
}

pub spec fn is_unrivaled(ruler: Ruler, bounds: [Int]) -> Bool {
  every other: List<Int> {
    if ruler.is_cutting(other, ruler.total()) and other.size == bounds.size { other == bounds }
  }
}

// A cutting into as many pieces is no more even, unless it has a piece that's heavier than them
// all.
pub spec fn is_evenest_without_rooms(ruler: Ruler, bounds: [Int]) -> Bool {
  every other: List<Int> {
    every i in 1..bounds.size {
      if other.size == bounds.size and ruler.is_cutting(other, piece_weight(ruler, bounds, i)) {
        squares(ruler, bounds) <= squares(ruler, other)
      }
    }
  }
}

pub spec fn is_count_out_of_reach(ruler: Ruler, problem: Problem, count: Int) -> Bool {
  match problem {
    :too_few_pieces(asked, least) => asked == count < least
      and (any bounds: List<Int> {
        ruler.is_cutting(bounds, ruler.total()) and bounds.size - 1 == least
      })
      and every bounds: List<Int> {
        if ruler.is_cutting(bounds, ruler.total()) { bounds.size - 1 >= least }
      }
    :too_many_pieces(asked, most) => asked == count > most
      and (any bounds: List<Int> {
        ruler.is_cutting(bounds, ruler.total()) and bounds.size - 1 == most
      })
      and every bounds: List<Int> {
        if ruler.is_cutting(bounds, ruler.total()) { bounds.size - 1 <= most }
      }
    else => false
  }
}
