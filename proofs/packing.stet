part of packing

// No piece could have been any longer.
spec fn is_greedy(ruler: Ruler, bounds: [Int], limit: Int) -> Bool {
  every i in 1..bounds.size {
    every end in bounds[i] + 1..ruler.totals.size { not ruler.is_piece(bounds[i - 1], end, limit) }
  }
}

proof fn greedy_is_fewest(ruler: Ruler, greedy: [Int], limit: Int) {
  require ruler.is_cutting(greedy, limit), is_greedy(ruler, greedy, limit)
  claim has_fewest(ruler, greedy, limit)

  prove every other: List<Int> {
    if ruler.is_cutting(other, limit) { greedy.size <= other.size }
  } by {
    if other.size < greedy.size {
      greedy_stays_ahead(ruler, greedy, other, limit, other.size - 1)
      prove ruler.is_piece(greedy[other.size - 1], greedy[other.size], limit)
    }
  }
}

// After any number of pieces, the greedy cutting has got at least as far as any other.
proof fn greedy_stays_ahead(ruler: Ruler, greedy: [Int], other: [Int], limit: Int, i: Int) {
  require ruler.is_cutting(greedy, limit), is_greedy(ruler, greedy, limit)
  require ruler.is_cutting(other, limit), 0 <= i < min(greedy.size, other.size)
  claim other[i] <= greedy[i]
  decreases i

  if i > 0 {
    greedy_stays_ahead(ruler, greedy, other, limit, i - 1)
    prove ruler.is_piece(other[i - 1], other[i], limit)
    prove ruler.is_piece(greedy[i - 1], greedy[i], limit)
    prove if other[i] > greedy[i] { ruler.is_piece(greedy[i - 1], other[i], limit) }
  }
}

// Some piece would have to hold all of a stretch that can't be cut.
proof fn stretch_rules_out(ruler: Ruler, start: Int, end: Int, bounds: [Int], limit: Int) {
  require 0 <= start < end < ruler.totals.size, ruler.totals[end] - ruler.totals[start] > limit
  require every place in start + 1..end { ruler.marks[place] == :banned }
  claim not ruler.is_cutting(bounds, limit)

  if ruler.is_cutting(bounds, limit) {
    prove every i in 0..bounds.size { bounds[i] <= start }
  }
}
