// Why a cutting with the fewest cuts, or the most, is the only one with that many.
part of splitting

// The two have as many pieces, and `fine` makes every allowed cut, or `coarse` only required ones.
spec fn is_finer(ruler: Ruler, fine: [Int], coarse: [Int]) -> Bool {
  ruler.is_cutting(fine, ruler.total())
    and ruler.is_cutting(coarse, ruler.total())
    and fine.size == coarse.size
    and (skips_only_banned(ruler, fine) or are_required(ruler, coarse))
}

proof fn finer_lags_from_start(ruler: Ruler, fine: [Int], coarse: [Int], i: Int) {
  require is_finer(ruler, fine, coarse), 0 <= i < fine.size
  claim fine[i] <= coarse[i]
  decreases i

  if i > 0 { finer_lags_from_start(ruler, fine, coarse, i - 1) }
}

// Counting from the end of the list shows in the same way that no bound of `fine` is earlier.
proof fn finer_is_same(ruler: Ruler, fine: [Int], coarse: [Int]) {
  require is_finer(ruler, fine, coarse)
  claim fine == coarse

  prove every i in 0..fine.size { fine[i] == coarse[i] } by {
    finer_lags_from_start(ruler, fine, coarse, i)
  }
}

proof fn extreme_is_unrivaled(ruler: Ruler, bounds: [Int]) {
  require ruler.is_cutting(bounds, ruler.total())
  require are_required(ruler, bounds) or skips_only_banned(ruler, bounds)
  claim is_unrivaled(ruler, bounds)

  prove every other: List<Int> {
    if ruler.is_cutting(other, ruler.total()) and other.size == bounds.size { other == bounds }
  } by {
    if are_required(ruler, bounds) {
      finer_is_same(ruler, other, bounds)
    } else {
      finer_is_same(ruler, bounds, other)
    }
  }
}
