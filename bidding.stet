// Chooses the cheapest start for one piece, as the place where it ends moves along the list. The
// piece costs a rate times its weight squared, on top of what it cost to reach its start.
//
// This is the idea of pricing.stet's queue. But here the costs outgrow an i128, a later start may
// cost less to reach than an earlier one, and there may be no start at all.
import big { Integer }

// A place where the piece may start.
pub data Bid {
  place: Size,
  total: Int,  // This is the weight before the place.

  // The cost of reaching the place, plus rate * total^2.
  base: Integer,

  // Its turn is over once the piece has to end past this total.
  until: Int,
}

// The cheapest start for the piece, and the cost of everything up to its end.
pub data Choice { start: Size, cost: Integer }

// The bids that may yet be the cheapest, in the order in which their turns come.
pub type Queue { pub readonly rate: Integer, pub readonly bids: Deque<Bid> }

pub fn Queue.new(take rate: Integer) -> Queue { Queue { rate, bids: Deque() } }

pub fn Queue.clear(edit self) { @bids.clear() }

// Adds a start that comes after all the others. A piece from it may end at any total up to `until`.
pub fn Queue.add(edit self, place: Size, total: Int, cost: Integer, until: Int) {
  next = Bid { place, total, base: cost.add(@rate.mul_int(total).mul_int(total)), until }
  make_way(edit @bids, next, @rate)
  @bids.push_back(next)
}

// Drops the bids whose turn is over before this total.
pub fn Queue.move_to(edit self, total: Int) {
  while @bids.size > 0 and @bids[0].until < total { _ = @bids.pop_front() }
}

// Chooses for a piece that ends at the total that the queue has moved to.
pub fn Queue.choose(self, total: Int) -> Choice? {
  if @bids.size == 0 { return none }

  best = @bids[0]
  added = @rate.mul_int(total).mul_int(total - best.total - best.total)
  Choice { start: best.place, cost: best.base.add(added) }
}

// Ends the last turn where `next` takes over, and drops the bids that get no turn.
fn make_way(edit bids: Deque<Bid>, next: Bid, rate: Integer) {
  while bids.size > 0 {
    last = bids.size - 1
    until = last_win(bids[last], next, rate)
    if last == 0 or until > bids[last - 1].until {
      bids[last].until = until
      return
    }

    _ = bids.pop_back()
  }
}

// Returns the highest total in the earlier bid's turn at which it costs no more than the later, or
// -1 if there's none.
fn last_win(earlier: Bid, later: Bid, rate: Integer) -> Int {
  // At the total x, the later bid costs lead - gain * x more.
  lead = later.base.sub(earlier.base)
  if lead.negative { return -1 }

  gain = rate.mul_int(later.total - earlier.total).mul_int(2)
  if lead.magnitude.long_div_rem(gain.magnitude) is some(division)
      and division.quotient.to_u64() is some(crossing)
      and i128(crossing) < earlier.until {
    return Int(crossing)
  }

  earlier.until
}
