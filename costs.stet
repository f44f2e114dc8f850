// The terms in which evenness is proved. Nothing here is built.
import ./ruler { Ruler }

pub spec fn squared(weight: Int) -> Int {
  claim result >= 0

  weight * weight
}

// The sum of the squared weights of a cutting's pieces. The lower it is, the more even they are.
pub spec fn squares(ruler: Ruler, bounds: [Int]) -> Int {
  squares_to(ruler, bounds, bounds.size - 1)
}

// The same, for just the first `count` pieces.
pub spec fn squares_to(ruler: Ruler, bounds: [Int], count: Int) -> Int {
  claim result >= 0
  decreases count

  if not (0 < count < bounds.size) { return 0 }
  squares_to(ruler, bounds, count - 1) + squared(piece_weight(ruler, bounds, count))
}

pub spec fn total_at(ruler: Ruler, place: Int) -> Int {
  if 0 <= place < ruler.totals.size { ruler.totals[place] } else { 0 }
}

// The weight of the piece that ends at bounds[i], so the first piece is number 1.
pub spec fn piece_weight(ruler: Ruler, bounds: [Int], i: Int) -> Int {
  if 0 < i < bounds.size { total_at(ruler, bounds[i]) - total_at(ruler, bounds[i - 1]) } else { 0 }
}

// What a cutting costs, when a piece costs its weight squared plus the price.
pub spec fn cost(ruler: Ruler, price: Int, bounds: [Int]) -> Int {
  squares(ruler, bounds) + price * (bounds.size - 1)
}

// No cutting that keeps the limit costs less, or as little with fewer pieces.
pub spec fn is_cheapest(ruler: Ruler, limit: Int, price: Int, bounds: [Int]) -> Bool {
  every other: List<Int> {
    if ruler.is_cutting(other, limit) {
      cost(ruler, price, bounds) < cost(ruler, price, other)
        or (cost(ruler, price, bounds) == cost(ruler, price, other) and bounds.size <= other.size)
    }
  }
}

pub proof fn squares_add_up(a: Int, b: Int) {
  require a >= 0, b >= 0
  claim squared(a) + squared(b) <= squared(a + b)
}

// Two cuttings that have a run of bounds in common get the same squares from it.
pub proof fn same_run(ruler: Ruler, a: [Int], a_from: Int, b: [Int], b_from: Int, count: Int) {
  require 0 <= a_from, 0 <= b_from, 0 <= count, a_from + count < a.size, b_from + count < b.size
  require every i in a_from..a_from + count + 1 { a[i] == b[i - a_from + b_from] }
  claim squares_to(ruler, a, a_from + count) - squares_to(ruler, a, a_from)
    == squares_to(ruler, b, b_from + count) - squares_to(ruler, b, b_from)
  decreases count

  if count > 0 { same_run(ruler, a, a_from, b, b_from, count - 1) }
}

// No cutting into as many pieces that keeps the limit is more even.
pub spec fn is_evenest_under_limit(ruler: Ruler, limit: Int, bounds: [Int]) -> Bool {
  every other: List<Int> {
    if ruler.is_cutting(other, limit) and other.size == bounds.size {
      squares(ruler, bounds) <= squares(ruler, other)
    }
  }
}
