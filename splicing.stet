// Makes a cutting with an exact number of pieces, from one that has too few and one that has too
// many.
import ./costs { cost, is_cheapest, same_run, squared, squares, squares_to, total_at }
import ./ruler { Ruler }

part proofs/splicing

// Follows `many` until it has gained the pieces that `few` lacks, and then follows `few`. It
// changes over where a piece of `many` lies inside a piece of `few`, so the one new piece lies
// inside an old one.
pub fn splice(ruler: Ruler, limit: Int, few: [Int], many: [Int], count: Int) -> List<Int> {
  proved require ruler.is_cutting(few, limit) and ruler.is_cutting(many, limit)
  proved require few.size - 1 <= count <= many.size - 1
  claim ruler.is_cutting(result, limit) and result.size - 1 == count
  claim any rest: List<Int> { are_traded(ruler, limit, few, many, result, rest) }

  lacking = count - (few.size - 1)
  if lacking == 0 { return few }

  var at = 1
  while many[at + lacking] > few[at] {
    // The piece of `many` starts no earlier than the piece of `few`, so only its end needs testing.
    invariant 1 <= at < few.size and few[at - 1] <= many[at + lacking - 1]

    at += 1
  }

  proof tails_can_swap(ruler, limit, few, many, lacking, at)
  many[..at + lacking] + few[at..]
}

// The second pair of cuttings has as many pieces in all as the first, and is at least as even.
pub spec fn are_traded(
  ruler: Ruler,
  limit: Int,
  few: [Int],
  many: [Int],
  spliced: [Int],
  rest: [Int],
) -> Bool {
  ruler.is_cutting(spliced, limit)
    and ruler.is_cutting(rest, limit)
    and spliced.size + rest.size == few.size + many.size
    and squares(ruler, spliced) + squares(ruler, rest) <= squares(ruler, few) + squares(ruler, many)
}
