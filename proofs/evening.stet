part of evening

// Pieces have no more squares than one piece with all their items would.
proof fn squares_within_total(ruler: Ruler, limit: Int, bounds: [Int], count: Int) {
  require ruler.is_cutting(bounds, limit), 0 <= count < bounds.size
  claim squares_to(ruler, bounds, count) <= squared(total_at(ruler, bounds[count]))
  decreases count

  if count > 0 { squares_within_total(ruler, limit, bounds, count - 1) }
}

// Up to any of its bounds, `finest` has no more squares than `other` would if it stopped there.
proof fn finest_stays_below(ruler: Ruler, limit: Int, finest: [Int], other: [Int], i: Int, j: Int) {
  require ruler.is_cutting(finest, limit), skips_only_banned(ruler, finest)
  require ruler.is_cutting(other, limit), 0 <= i < finest.size, 0 <= j < other.size
  require other[j] <= finest[i], j == other.size - 1 or finest[i] <= other[j + 1]
  claim squares_to(ruler, finest, i)
    <= squares_to(ruler, other, j) + squared(total_at(ruler, finest[i]) - total_at(ruler, other[j]))
  decreases i + j

  if i > 0 and other[j] == finest[i] {
    finest_stays_below(ruler, limit, finest, other, i, j - 1)
  } else if i > 0 {
    finest_stays_below(ruler, limit, finest, other, i - 1, j)
  }
}

proof fn finest_is_evenest(ruler: Ruler, limit: Int, finest: [Int]) {
  require ruler.is_cutting(finest, limit), skips_only_banned(ruler, finest)
  claim every other: List<Int> {
    if ruler.is_cutting(other, limit) { squares(ruler, finest) <= squares(ruler, other) }
  } by {
    finest_stays_below(ruler, limit, finest, other, finest.size - 1, other.size - 1)
  }
}

// No piece saves as much as the total weight squared, so at that price none is to spare.
proof fn top_price_buys_fewest(ruler: Ruler, limit: Int, found: [Int], other: [Int]) {
  require is_cheapest(ruler, limit, squared(ruler.total()), found), ruler.is_cutting(other, limit)
  claim found.size <= other.size

  squares_within_total(ruler, limit, other, other.size - 1)
}

// `many` is what's bought at the price just below `low`, or at no price at all.
spec fn is_bought_below(ruler: Ruler, limit: Int, low: Int, many: [Int]) -> Bool {
  if low == 0 { skips_only_banned(ruler, many) } else { is_cheapest(ruler, limit, low - 1, many) }
}

// What the pieces that `many` adds save on average lies between the prices of the two cuttings.
proof fn saving_is_between(ruler: Ruler, limit: Int, few: [Int], many: [Int], low: Int, high: Int) {
  require ruler.is_cutting(few, limit), ruler.is_cutting(many, limit), few.size < many.size
  require low >= 0, is_bought_below(ruler, limit, low, many), is_cheapest(ruler, limit, high, few)
  claim low <= saving_of(ruler, few, many) <= high
  claim if saving_of(ruler, few, many) == high { cost(ruler, high, many) == cost(ruler, high, few) }

  if low == 0 {
    finest_is_evenest(ruler, limit, many)
  } else {
    fewer_pieces_cost_more(ruler, limit, low - 1, few, many)
  }

  (saved, added) = (squares(ruler, few) - squares(ruler, many), many.size - few.size)
  prove low * added <= saved <= high * added
}

spec fn saving_of(ruler: Ruler, few: [Int], many: [Int]) -> Int {
  require few.size < many.size

  (squares(ruler, few) - squares(ruler, many)) / (many.size - few.size)
}

// If two cuttings both cost the least, then so do the two that trade their parts.
proof fn splice_is_evenest(
  ruler: Ruler,
  limit: Int,
  price: Int,
  few: [Int],
  many: [Int],
  spliced: [Int],
) {
  require is_cheapest(ruler, limit, price, few), cost(ruler, price, many) == cost(ruler, price, few)
  require any rest: List<Int> { are_traded(ruler, limit, few, many, spliced, rest) }
  claim is_evenest_under_limit(ruler, limit, spliced)
}
