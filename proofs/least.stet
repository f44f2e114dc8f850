// The plain way to find the cheapest cutting, which tries every start for every piece. The queue is
// proved to give the same answers.
part of pricing

spec data Bill { amount: Int, pieces: Int }

spec fn is_no_worse(bill: Bill, other: Bill) -> Bool {
  bill.amount < other.amount or (bill.amount == other.amount and bill.pieces <= other.pieces)
}

spec fn with_piece(bill: Bill, weight: Int, price: Int) -> Bill {
  Bill { amount: bill.amount + squared(weight) + price, pieces: bill.pieces + 1 }
}

// The bill of the cheapest cutting of the items before `end`.
spec fn least(ruler: Ruler, limit: Int, price: Int, end: Int) -> Bill {
  least_among(ruler, limit, price, end, end) else Bill { amount: 0, pieces: 0 }
}

// The same, of the cuttings whose last piece starts before the place `below`.
spec fn least_among(ruler: Ruler, limit: Int, price: Int, end: Int, below: Int) -> Bill? {
  decreases (end, below)

  if not (0 < below <= end) { return none }

  start = below - 1
  rest = least_among(ruler, limit, price, end, start)
  if not ruler.is_piece(start, end, limit) { return rest }

  before = least_among(ruler, limit, price, start, start) else Bill { amount: 0, pieces: 0 }
  own = with_piece(before, total_at(ruler, end) - total_at(ruler, start), price)
  if rest is some(bill) and is_no_worse(bill, own) { rest } else { own }
}

// The bill for reaching `start` as cheaply as can be, and then adding a piece that ends at `total`.
spec fn via(ruler: Ruler, limit: Int, price: Int, start: Int, total: Int) -> Bill {
  with_piece(least(ruler, limit, price, start), total - total_at(ruler, start), price)
}

// Whether a cheapest cutting of the items before `end` finishes with this piece.
spec fn is_last_piece(ruler: Ruler, limit: Int, price: Int, start: Int, end: Int) -> Bool {
  ruler.is_piece(start, end, limit)
    and least(ruler, limit, price, end) == via(ruler, limit, price, start, total_at(ruler, end))
}

proof fn least_among_is_least(
  ruler: Ruler,
  limit: Int,
  price: Int,
  start: Int,
  end: Int,
  below: Int,
) {
  require ruler.is_piece(start, end, limit), start < below <= end
  claim least_among(ruler, limit, price, end, below) is some(bill)
    and is_no_worse(bill, via(ruler, limit, price, start, total_at(ruler, end)))
  decreases below

  if start < below - 1 {
    least_among_is_least(ruler, limit, price, start, end, below - 1)
  }
}

// A bill that no start improves on is no worse than the least.
proof fn least_is_reached(ruler: Ruler, limit: Int, price: Int, bill: Bill, end: Int, below: Int) {
  require 0 <= below <= end
  require every start in 0..end {
    if ruler.is_piece(start, end, limit) {
      is_no_worse(bill, via(ruler, limit, price, start, total_at(ruler, end)))
    }
  }

  claim if least_among(ruler, limit, price, end, below) is some(found) { is_no_worse(bill, found) }
  decreases below

  if below > 0 { least_is_reached(ruler, limit, price, bill, end, below - 1) }
}

spec fn bill_to(ruler: Ruler, price: Int, bounds: [Int], count: Int) -> Bill {
  Bill { amount: squares_to(ruler, bounds, count) + price * count, pieces: count }
}

proof fn no_cutting_beats_least(ruler: Ruler, limit: Int, price: Int, bounds: [Int], count: Int) {
  require ruler.is_cutting(bounds, limit), 0 <= count < bounds.size
  claim is_no_worse(least(ruler, limit, price, bounds[count]), bill_to(ruler, price, bounds, count))
  decreases count

  if count > 0 {
    no_cutting_beats_least(ruler, limit, price, bounds, count - 1)
    least_among_is_least(ruler, limit, price, bounds[count - 1], bounds[count], bounds[count])
  }
}

spec fn are_last_pieces(ruler: Ruler, limit: Int, price: Int, bounds: [Int]) -> Bool {
  every i in 1..bounds.size { is_last_piece(ruler, limit, price, bounds[i - 1], bounds[i]) }
}

proof fn last_pieces_add_up(ruler: Ruler, limit: Int, price: Int, bounds: [Int], count: Int) {
  require 0 <= count < bounds.size, bounds[0] == 0, are_last_pieces(ruler, limit, price, bounds)
  claim least(ruler, limit, price, bounds[count]) == bill_to(ruler, price, bounds, count)
  decreases count

  if count > 0 { last_pieces_add_up(ruler, limit, price, bounds, count - 1) }
}

proof fn last_pieces_are_cheapest(ruler: Ruler, limit: Int, price: Int, bounds: [Int]) {
  require ruler.is_cutting(bounds, limit), are_last_pieces(ruler, limit, price, bounds)
  claim is_cheapest(ruler, limit, price, bounds)

  last_pieces_add_up(ruler, limit, price, bounds, bounds.size - 1)
  prove every other: List<Int> {
    if ruler.is_cutting(other, limit) {
      is_no_worse(
        bill_to(ruler, price, bounds, bounds.size - 1),
        bill_to(ruler, price, other, other.size - 1),
      )
    }
  } by {
    no_cutting_beats_least(ruler, limit, price, other, other.size - 1)
  }
}
