// Finds the most even cutting into a given number of pieces, which is the one with the least sum of
// squared weights.
//
// A table over places and counts would take items * count steps. Instead this puts a price on each
// piece, and looks for the price at which the cheapest cutting has the right count (Lagrangian
// relaxation). That's exact here, because each further piece saves no more than the one before it.
import ./costs {
  cost, is_cheapest, is_evenest_under_limit, squared, squares, squares_add_up, squares_to, total_at,
}
import ./packing { skips_only_banned }
import ./pricing { cheapest_cutting, square }
import ./ruler { Ruler }
import ./splicing { are_traded, fewer_pieces_cost_more, splice }

part proofs/evening

// Returns the bounds of the most even cutting into `count` pieces that keeps the limit. `packed` is
// any cutting that keeps it with no more pieces, and `finest` makes every allowed cut.
pub fn even_out(
  ruler: Ruler,
  limit: Int,
  take packed: List<Int>,
  take finest: List<Int>,
  count: Int,
) -> List<Int> {
  proved require ruler.is_cutting(packed, limit) and ruler.is_cutting(finest, limit)
  proved require packed.size - 1 <= count <= finest.size - 1 and skips_only_banned(ruler, finest)
  claim ruler.is_cutting(result, limit) and result.size - 1 == count
  claim is_evenest_under_limit(ruler, limit, result)

  proof finest_is_evenest(ruler, limit, finest)
  if finest.size - 1 == count { return finest }

  // No piece saves as much as the first price, so the first pass replaces `packed`. From then on,
  // `few` and `many` are each the most even for their own count, and they close in on `count`.
  var few = packed, many = finest, price = square(ruler.total())
  var low: i128 = 0, high = price + 1
  loop {
    invariant ruler.is_cutting(few, limit) and ruler.is_cutting(many, limit)

    // The two cuttings stay on either side of the count, as a splice needs.
    invariant few.size - 1 <= count < many.size - 1

    // The prices in low..high are still open, and every pass narrows that range.
    invariant 0 <= low <= price < high
    invariant price <= squared(ruler.total()) and high <= squared(ruler.total()) + 1
    invariant is_cheapest(ruler, limit, high, few) or price == squared(ruler.total())

    // Just below the range is the price that bought `many`, so no saving falls short of the range.
    invariant is_bought_below(ruler, limit, low, many)
    decreases high - low

    found = cheapest_cutting(ruler, limit, price)
    if found.size - 1 == count { return found }
    prove if price == squared(ruler.total()) { found.size <= few.size } by {
      top_price_buys_fewest(ruler, limit, found, few)
    }

    if found.size - 1 < count {
      few = found
      high = price
    } else {
      many = found
      low = price + 1
    }

    // Try what the pieces that `many` adds save on average. If that price isn't open, it's the
    // one that bought `few`, and they all save the same. Then both cuttings are the cheapest, and
    // so is a splice of them.
    saving = (sum_of_squares(ruler, few) - sum_of_squares(ruler, many)) / (many.size - few.size)
    proof saving_is_between(ruler, limit, few, many, low, high)
    if not (low <= saving < high) {
      spliced = splice(ruler, limit, few, many, count)
      proof splice_is_evenest(ruler, limit, high, few, many, spliced)
      return spliced
    }

    price = saving
  }
}

// This is at most the total weight squared, so it fits.
fn sum_of_squares(ruler: Ruler, bounds: [Int]) -> i128 {
  proved require ruler.is_cutting(bounds, ruler.total())
  claim result == squares(ruler, bounds)

  var sum: i128 = 0
  for i in 1..bounds.size {
    invariant sum == squares_to(ruler, bounds, i - 1)

    proof squares_within_total(ruler, ruler.total(), bounds, i)
    sum += square(ruler.weight(bounds[i - 1], bounds[i]))
  }

  sum
}
