// Chooses the cheapest start for one piece, as the place where it ends moves along the list. The
// piece costs a rate times its weight squared, on top of what it cost to reach its start.
//
// This is the idea of pricing.stet's queue. But here the costs outgrow an i128, a later start may
// cost less to reach than an earlier one, and there may be no start at all.
import big { Integer }
import ./costs { squared }

part proofs/bidding

// A place where the piece may start.
pub data Bid {
  place: Size,
  total: Int,  // This is the weight before the place.

  // The cost of reaching the place, plus rate * total^2.
  base: Integer,

  // Its turn is over once the piece has to end past this total.
  until: Int,
}

// The cheapest start for the piece, and the cost of everything up to its end.
pub data Choice { start: Size, cost: Integer }

// The bids that may yet be the cheapest, in the order in which their turns come.
pub type Queue { pub readonly rate: Integer, pub readonly bids: Deque<Bid> }
  claim are_in_turn(@bids.items(), @rate.value())

pub fn Queue.new(take rate: Integer) -> Queue { Queue { rate, bids: Deque() } }

pub fn Queue.clear(edit self) { @bids.clear() }

// Adds a start that comes after all the others. A piece from it may end at any total up to `until`.
pub fn Queue.add(edit self, place: Size, total: Int, cost: Integer, until: Int) {
  spec before = old @bids.items()

  proved require @rate.value() >= 0 and 0 <= total <= until
  proved require every bid in @bids { bid.total <= total and bid.until <= until }
  claim @bids.size >= 1 and is_bid(@bids[@bids.size - 1], @rate.value(), place, total, cost.value())
  claim @bids[@bids.size - 1].until == until
  claim are_shortened(before, @bids.items(), @bids.size - 1)
  claim loses_nothing(before, @bids.items(), @rate.value(), 0)

  next = Bid { place, total, base: cost.add(@rate.mul_int(total).mul_int(total)), until }
  make_way(edit @bids, next, @rate)
  proof next_joins(before, @bids.items(), @bids.items() + [next], next, @rate.value())
  @bids.push_back(next)
}

// Drops the bids whose turn is over before this total.
pub fn Queue.move_to(edit self, total: Int) {
  spec before = old @bids.items()

  claim @bids.size == 0 or total <= @bids[0].until
  claim is_rest_of(before, @bids.items(), total)
  claim loses_nothing(before, @bids.items(), @rate.value(), total)

  while @bids.size > 0 and @bids[0].until < total {
    decreases @bids.size

    _ = @bids.pop_front()
  }
}

// Chooses for a piece that ends at the total that the queue has moved to.
pub fn Queue.choose(self, total: Int) -> Choice? {
  spec rate = @rate.value()

  proved require @bids.size == 0 or @bids[0].total <= total <= @bids[0].until
  claim (result is none) == (@bids.size == 0)
  claim if result is some(choice) {
    choice.start == @bids[0].place
      and choice.cost.value() == cost_at(@bids[0], rate, total)
      and every bid in @bids.items() { choice.cost.value() <= cost_at(bid, rate, total) }
  }

  if @bids.size == 0 { return none }

  best = @bids[0]
  added = @rate.mul_int(total).mul_int(total - best.total - best.total)
  Choice { start: best.place, cost: best.base.add(added) }
}

// Ends the last turn where `next` takes over, and drops the bids that get no turn.
fn make_way(edit bids: Deque<Bid>, next: Bid, rate: Integer) {
  proved require rate.value() >= 0
    and every bid in bids { 0 <= bid.total <= next.total and bid.until >= -1 }
  claim has_made_way(old bids.items(), bids.items(), next, rate.value())

  while bids.size > 0 {
    invariant lose_from(old bids.items(), bids.size, next, rate.value())
    invariant every i in 0..bids.size { bids.items()[i] == (old bids.items())[i] }
    decreases bids.size

    last = bids.size - 1
    until = last_win(bids[last], next, rate)
    if last == 0 or until > bids[last - 1].until {
      bids[last].until = until
      return
    }

    _ = bids.pop_back()
  }
}

// Returns the highest total in the earlier bid's turn at which it costs no more than the later, or
// -1 if there's none.
fn last_win(earlier: Bid, later: Bid, rate: Integer) -> Int {
  proved require rate.value() >= 0 and 0 <= earlier.total <= later.total and earlier.until >= -1
  claim -1 <= result <= earlier.until
  claim wins_to(earlier, later, rate.value(), result)
    and loses_after(earlier, later, rate.value(), result)

  // At the total x, the later bid costs lead - gain * x more.
  proof costs_cross_once(earlier, later, rate.value())
  lead = later.base.sub(earlier.base)
  if lead.negative { return -1 }

  gain = rate.mul_int(later.total - earlier.total).mul_int(2)
  if lead.magnitude.long_div_rem(gain.magnitude) is some(division)
      and division.quotient.to_u64() is some(crossing)
      and i128(crossing) < earlier.until {
    return Int(crossing)
  }

  earlier.until
}

pub spec fn charge(rate: Int, weight: Int) -> Int { rate * squared(weight) }

pub spec fn is_bid(bid: Bid, rate: Int, place: Int, total: Int, cost: Int) -> Bool {
  bid.place == place and bid.total == total and bid.base.value() == cost + charge(rate, total)
}

// The cost of reaching the bid's place, and then adding a piece that ends at this total.
pub spec fn cost_at(bid: Bid, rate: Int, total: Int) -> Int {
  bid.base.value() - charge(rate, bid.total) + charge(rate, total - bid.total)
}

// Whether some bid offers a piece that ends at this total, for no more than this cost.
pub spec fn offers(bids: [Bid], rate: Int, total: Int, cost: Int) -> Bool {
  any bid in bids { total <= bid.until and cost_at(bid, rate, total) <= cost }
}

// From the total `from` on, whatever was on offer still is.
pub spec fn loses_nothing(before: [Bid], after: [Bid], rate: Int, from: Int) -> Bool {
  every bid in before {
    every total in from..bid.until + 1 { offers(after, rate, total, cost_at(bid, rate, total)) }
  }
}

// The first `count` bids are as they were, except that their turns may end sooner.
pub spec fn are_shortened(before: [Bid], after: [Bid], count: Int) -> Bool {
  count <= min(before.size, after.size) and every i in 0..count {
    after[i].place == before[i].place
      and after[i].total == before[i].total
      and after[i].base.value() == before[i].base.value()
      and -1 <= after[i].until <= before[i].until
  }
}

// Only bids whose turn is over before this total are gone, from the front.
pub spec fn is_rest_of(before: [Bid], after: [Bid], total: Int) -> Bool {
  gone = before.size - after.size
  gone >= 0
    and (every i in 0..gone { before[i].until < total })
    and every i in 0..after.size { after[i] == before[gone + i] }
}
