// Why the front of the queue is always the cheapest bid.
part of bidding

spec fn wins_to(earlier: Bid, later: Bid, rate: Int, last: Int) -> Bool {
  every total in 0..last + 1 { cost_at(earlier, rate, total) <= cost_at(later, rate, total) }
}

spec fn loses_after(earlier: Bid, later: Bid, rate: Int, last: Int) -> Bool {
  every total in max(last + 1, 0)..earlier.until + 1 {
    cost_at(later, rate, total) <= cost_at(earlier, rate, total)
  }
}

// Until its turn is over, a bid costs no more than any that's behind it.
spec fn are_in_turn(bids: [Bid], rate: Int) -> Bool {
  (every bid in bids { bid.total >= 0 and bid.until >= -1 }) and every j in 0..bids.size {
    every i in 0..j {
      bids[i].until <= bids[j].until and wins_to(bids[i], bids[j], rate, bids[i].until)
    }
  }
}

// The bids from `from` on would get no turn.
spec fn lose_from(bids: [Bid], from: Int, next: Bid, rate: Int) -> Bool {
  min(1, bids.size) <= from <= bids.size
    and every i in from..bids.size { loses_after(bids[i], next, rate, bids[i - 1].until) }
}

spec fn has_made_way(before: [Bid], after: [Bid], next: Bid, rate: Int) -> Bool {
  last = after.size - 1
  lose_from(before, after.size, next, rate)
    and are_shortened(before, after, after.size)
    and (every i in 0..last { after[i] == before[i] })
    and (last < 1 or before[last - 1].until <= after[last].until)
    and (last < 0
      or (wins_to(before[last], next, rate, after[last].until)
        and loses_after(before[last], next, rate, after[last].until)))
}

proof fn costs_cross_once(earlier: Bid, later: Bid, rate: Int) {
  spec lead = later.base.value() - earlier.base.value()
  spec gain = rate * (later.total - earlier.total) * 2

  require rate >= 0, earlier.total <= later.total

  claim gain >= 0
  claim every total in 0..earlier.until + 1 {
    (cost_at(earlier, rate, total) <= cost_at(later, rate, total))
      == (lead >= 0 and (gain == 0 or total <= lead / gain))
  }
}

proof fn next_joins(before: [Bid], shortened: [Bid], after: [Bid], next: Bid, rate: Int) {
  require are_in_turn(before, rate),
    has_made_way(before, shortened, next, rate),
    after == shortened + [next]
  require 0 <= next.total <= next.until, every bid in before { bid.until <= next.until }
  claim are_in_turn(after, rate)
  claim loses_nothing(before, after, rate, 0)

  prove every i, bid in before {
    every total in 0..bid.until + 1 { offers(after, rate, total, cost_at(bid, rate, total)) }
  } by {
    offer_is_matched(before, shortened, after, next, rate, i, total)
  }
}

// What a bid offered is matched by that bid, by the one ahead of it, or by the new one.
proof fn offer_is_matched(
  before: [Bid],
  shortened: [Bid],
  after: [Bid],
  next: Bid,
  rate: Int,
  i: Int,
  total: Int,
) {
  require are_in_turn(before, rate),
    has_made_way(before, shortened, next, rate),
    after == shortened + [next]
  require 0 <= i < before.size, 0 <= total <= min(before[i].until, next.until)
  claim offers(after, rate, total, cost_at(before[i], rate, total))
  decreases i

  if i >= shortened.size and total <= before[i - 1].until {
    offer_is_matched(before, shortened, after, next, rate, i - 1, total)
  }
}
