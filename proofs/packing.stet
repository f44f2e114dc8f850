part of packing

// No piece could have been any longer.
spec fn is_greedy(ruler: Ruler, bounds: [Int], limit: Int) -> Bool {
  every i in 1..bounds.size {
    every end in bounds[i] + 1..ruler.totals.size { not ruler.is_piece(bounds[i - 1], end, limit) }
  }
}

proof fn greedy_is_fewest(ruler: Ruler, greedy: [Int], limit: Int) {
  require ruler.is_cutting(greedy, limit), is_greedy(ruler, greedy, limit)
  claim has_fewest(ruler, greedy, limit)

  prove every other: List<Int> {
    if ruler.is_cutting(other, limit) { greedy.size <= other.size }
  } by {
    if other.size < greedy.size {
      greedy_stays_ahead(ruler, greedy, other, limit, other.size - 1)
    }
  }
}

// After any number of pieces, the greedy cutting has got at least as far as any other.
proof fn greedy_stays_ahead(ruler: Ruler, greedy: [Int], other: [Int], limit: Int, i: Int) {
  require ruler.is_cutting(greedy, limit), is_greedy(ruler, greedy, limit)
  require ruler.is_cutting(other, limit), 0 <= i < min(greedy.size, other.size)
  claim other[i] <= greedy[i]
  decreases i

  if i > 0 { greedy_stays_ahead(ruler, greedy, other, limit, i - 1) }
}

// Some piece would have to hold all of a stretch that can't be cut.
proof fn stretch_rules_out(ruler: Ruler, start: Int, end: Int, bounds: [Int], limit: Int) {
  require 0 <= start < end < ruler.totals.size, ruler.totals[end] - ruler.totals[start] > limit
  require every place in start + 1..end { ruler.marks[place] == :banned }
  claim not ruler.is_cutting(bounds, limit)

  if ruler.is_cutting(bounds, limit) {
    prove every i in 0..bounds.size { bounds[i] <= start }
  }
}

proof fn every_cut_is_finest(ruler: Ruler, finest: [Int]) {
  require ruler.is_cutting(finest, ruler.total()), skips_only_banned(ruler, finest)
  claim is_finest(ruler, finest)

  prove every other: List<Int> {
    every limit: Int {
      if ruler.is_cutting(other, limit) {
        ruler.is_cutting(finest, limit) and other.size <= finest.size
      }
    }
  } by {
    every_cut_refines(ruler, finest, other, limit)
  }
}

proof fn every_cut_refines(ruler: Ruler, finest: [Int], other: [Int], limit: Int) {
  require ruler.is_cutting(finest, ruler.total()), skips_only_banned(ruler, finest)
  require ruler.is_cutting(other, limit)
  claim ruler.is_cutting(finest, limit) and other.size <= finest.size

  prove every i in 1..finest.size { ruler.is_piece(finest[i - 1], finest[i], limit) } by {
    if ruler.totals[finest[i]] - ruler.totals[finest[i - 1]] > limit {
      stretch_rules_out(ruler, finest[i - 1], finest[i], other, limit)
    }
  }

  prove every i in 0..min(finest.size, other.size) { finest[i] <= other[i] }
}
