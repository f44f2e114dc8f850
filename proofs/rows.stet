// Why each row of the table has the cheapest choice for each of its places.
part of sharing

spec fn Row.has(self, place: Int) -> Bool {
  0 <= place - @first < @choices.size and @choices[place - @first] is not none
}

spec fn Row.cost(self, place: Int) -> Int {
  if 0 <= place - @first < @choices.size and @choices[place - @first] is some(choice) {
    choice.cost.value()
  } else {
    0
  }
}

// The adding of one piece to the cuttings in a row.
spec data Step { before: Row, limit: Int, rate: Int }

spec fn Step.allows(self, ruler: Ruler, start: Int, end: Int) -> Bool {
  @before.has(start) and ruler.is_piece(start, end, @limit)
}

spec fn Step.cost(self, ruler: Ruler, start: Int, end: Int) -> Int {
  @before.cost(start) + charge(@rate, total_at(ruler, end) - total_at(ruler, start))
}

spec fn Step.is_best(self, ruler: Ruler, end: Int, choice: Choice?) -> Bool {
  if choice is some(best) {
    @allows(ruler, best.start, end)
      and best.cost.value() == @cost(ruler, best.start, end)
      and every start in 0..end {
        if @allows(ruler, start, end) { best.cost.value() <= @cost(ruler, start, end) }
      }
  } else {
    every start in 0..end { not @allows(ruler, start, end) }
  }
}

spec fn Step.are_best(self, ruler: Ruler, first: Int, choices: [Choice?]) -> Bool {
  every i, choice in choices { @is_best(ruler, first + i, choice) }
}

spec fn Step.last_total(self, ruler: Ruler, start: Int) -> Int {
  min(total_at(ruler, start) + @limit, ruler.total())
}

// The bid's fields say what their comments do, and its piece may go on as far as `place`.
spec fn Step.is_open(self, ruler: Ruler, bid: Bid, place: Int) -> Bool {
  bid.place < place <= ruler.marks.size
    and @before.has(bid.place)
    and is_bid(bid, @rate, bid.place, ruler.totals[bid.place], @before.cost(bid.place))
    and bid.until <= @last_total(ruler, bid.place)
    and every between in bid.place + 1..place { ruler.marks[between] != :required }
}

// The bids match every piece that starts before `added`, and ends at `place` or later.
spec fn Step.is_covered(self, ruler: Ruler, bids: [Bid], added: Int, place: Int) -> Bool {
  every start in 0..added {
    every end in place..ruler.totals.size {
      if @allows(ruler, start, end) {
        offers(bids, @rate, total_at(ruler, end), @cost(ruler, start, end))
      }
    }
  }
}

spec fn Step.is_queue(self, ruler: Ruler, bids: [Bid], added: Int, place: Int) -> Bool {
  (every bid in bids { bid.place < added and @is_open(ruler, bid, place) })
    and @is_covered(ruler, bids, added, place)
}

proof fn offer_stands(before: [Bid], after: [Bid], rate: Int, from: Int, total: Int, cost: Int) {
  require loses_nothing(before, after, rate, from), from <= total, offers(before, rate, total, cost)
  claim offers(after, rate, total, cost)
}

proof fn past_turns_are_no_loss(ruler: Ruler, step: Step, before: [Bid], after: [Bid], place: Int) {
  require 0 <= place < ruler.totals.size, step.is_queue(ruler, before, place, place)
  require is_rest_of(before, after, ruler.totals[place]),
    loses_nothing(before, after, step.rate, ruler.totals[place])
  claim step.is_queue(ruler, after, place, place)
}

proof fn front_is_best(ruler: Ruler, step: Step, bids: [Bid], place: Int, choice: Choice?) {
  spec total = total_at(ruler, place)

  require 0 <= place < ruler.totals.size, step.is_queue(ruler, bids, place, place)
  require ruler.has_no_bans(), (choice is none) == (bids.size == 0)
  require if choice is some(best) {
    total <= bids[0].until
      and best.start == bids[0].place
      and best.cost.value() == cost_at(bids[0], step.rate, total)
      and every bid in bids { best.cost.value() <= cost_at(bid, step.rate, total) }
  }

  claim step.is_best(ruler, place, choice)
}

proof fn queue_passes_place(ruler: Ruler, step: Step, bids: [Bid], place: Int) {
  require 0 <= place < ruler.totals.size, step.is_queue(ruler, bids, place, place)
  claim step.is_queue(
    ruler,
    if ruler.marks[place] == :required { bids[..0] } else { bids },
    place,
    place + 1,
  )
}

proof fn unreached_is_no_start(ruler: Ruler, step: Step, bids: [Bid], place: Int) {
  require step.is_queue(ruler, bids, place, place + 1), not step.before.has(place)
  claim step.is_queue(ruler, bids, place + 1, place + 1)
}

proof fn start_joins(ruler: Ruler, step: Step, before: [Bid], after: [Bid], place: Int) {
  spec last = after.size - 1

  require 0 <= place < ruler.totals.size,
    step.is_queue(ruler, before, place, place + 1),
    step.before.has(place)
  require last >= 0,
    is_bid(after[last], step.rate, place, ruler.totals[place], step.before.cost(place))
  require after[last].until == step.last_total(ruler, place)
  require are_shortened(before, after, last), loses_nothing(before, after, step.rate, 0)

  claim step.is_queue(ruler, after, place + 1, place + 1)

  prove every start in 0..place + 1 {
    every end in place + 1..ruler.totals.size {
      if step.allows(ruler, start, end) {
        offers(after, step.rate, total_at(ruler, end), step.cost(ruler, start, end))
      }
    }
  } by {
    (total, cost) = (total_at(ruler, end), step.cost(ruler, start, end))
    if start < place { offer_stands(before, after, step.rate, 0, total, cost) }
  }
}

// The row has every cutting's bound after `count` pieces, at no more than that cutting's cost.
spec fn is_least(ruler: Ruler, limits: [Int], rates: Rates, row: Row, count: Int) -> Bool {
  0 <= count <= limits.size and every other: List<Int> {
    if keeps_limits(ruler, limits, other) {
      row.has(other[count]) and row.cost(other[count]) <= cost_to(ruler, rates, other, count)
    }
  }
}

spec fn step_at(limits: [Int], rates: Rates, before: Row, i: Int) -> Step {
  require 0 <= i < limits.size

  Step { before, limit: limits[i], rate: rates.value(i) }
}

proof fn next_row_is_least(
  ruler: Ruler,
  limits: [Int],
  rates: Rates,
  earliest: [Int],
  latest: [Int],
  before: Row,
  row: Row,
  i: Int,
) {
  require 0 <= i < limits.size, is_least(ruler, limits, rates, before, i)
  require are_floors(ruler, limits, earliest), are_ceilings(ruler, limits, latest)
  require row.first == earliest[i + 1], row.choices.size == latest[i + 1] + 1 - row.first
  require step_at(limits, rates, before, i).are_best(ruler, row.first, row.choices)
  claim is_least(ruler, limits, rates, row, i + 1)
}
