// Finds the most even cutting into a given number of pieces, which is the one with the least sum of
// squared weights.
//
// A table over places and counts would take items * count steps. Instead this puts a price on each
// piece, and looks for the price at which the cheapest cutting has the right count (Lagrangian
// relaxation). That's exact here, because each further piece saves no more than the one before it.
import ./pricing { cheapest_cutting, square }
import ./ruler { Ruler }
import ./splicing { splice }

// Returns the bounds of the most even cutting into `count` pieces that keeps the limit. `packed` is
// any cutting that keeps it with no more pieces, and `finest` makes every allowed cut.
pub fn even_out(
  ruler: Ruler,
  limit: Int,
  take packed: List<Int>,
  take finest: List<Int>,
  count: Int,
) -> List<Int> {
  proved require ruler.is_cutting(packed, limit) and ruler.is_cutting(finest, limit)
  proved require packed.size - 1 <= count <= finest.size - 1
  claim ruler.is_cutting(result, limit) and result.size - 1 == count

  if finest.size - 1 == count { return finest }

  // No piece saves as much as the first price, so the first pass replaces `packed`. From then on,
  // `few` and `many` are each the most even for their own count, and they close in on `count`.
  var few = packed, many = finest, price = square(ruler.total())
  loop {
    // The two cuttings stay on either side of the count, as a splice needs.
    invariant few.size - 1 <= count < many.size - 1

    found = cheapest_cutting(ruler, limit, price)
    if found.size - 1 == count { return found }
    if found.size - 1 < count { few = found } else { many = found }

    // Try what the pieces that `many` adds save on average. If that's the price that was just
    // tried, they all save the same. Then both cuttings are the cheapest, and so is a splice of
    // them.
    saving = (sum_of_squares(ruler, few) - sum_of_squares(ruler, many)) / (many.size - few.size)
    if saving == price { return splice(ruler, limit, few, many, count) }
    price = saving
  }
}

// This is at most the total weight squared, so it fits.
fn sum_of_squares(ruler: Ruler, bounds: [Int]) -> i128 {
  var sum: i128 = 0
  for i in 1..bounds.size { sum += square(ruler.weight(bounds[i - 1], bounds[i])) }
  sum
}
