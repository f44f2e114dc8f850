// Finds the most even cutting when each piece has its own room, which is the one with the least sum
// of weight squared divided by room.
//
// A price on each piece, as in evening.stet, doesn't work here, since what a piece costs depends on
// how many came before it. So this fills in a table, with a row for each bound.
import big { Integer }
import ./bidding {
  Bid, Choice, Queue, are_shortened, charge, cost_at, is_bid, is_rest_of, loses_nothing, offers,
}
import ./costs { piece_weight, total_at }
import ./fitting { are_ceilings, are_floors, keeps_limits }
import ./rates { Rates }
import ./ruler { Ruler }

part proofs/rows, proofs/trails

// For each place from `first` on, the cheapest way to have the row's bound there, if there's any.
type Row { first: Size, choices: List<Choice?> }

// All that's kept of a finished row, which is where each of its pieces starts.
type Trail { first: Int, starts: List<Size?> }

// Returns the bounds of the cheapest cutting that keeps the limits, when each piece costs its rate
// times its weight squared. `earliest` and `latest` are the outermost cuttings that keep them.
pub fn share_out(
  ruler: Ruler,
  limits: [Int],
  rates: Rates,
  earliest: [Int],
  latest: [Int],
) -> List<Int> {
  // As both are cuttings, no row begins or ends further out than its bound can really fall.
  proved require keeps_limits(ruler, limits, earliest) and are_floors(ruler, limits, earliest)
  proved require keeps_limits(ruler, limits, latest) and are_ceilings(ruler, limits, latest)
  proved require ruler.has_no_bans() and rates.rooms.size == limits.size
  claim keeps_limits(ruler, limits, result)
  claim every other: List<Int> {
    if keeps_limits(ruler, limits, other) {
      cost_to(ruler, rates, result, limits.size) <= cost_to(ruler, rates, other, limits.size)
    }
  }

  var row = Row { first: 0, choices: [Choice { start: 0, cost: Integer.from_int(0) }] }
  var trails = List<Trail>()
  for i in 0..limits.size {
    // No cutting is cheaper so far than the row says.
    invariant is_least(ruler, limits, rates, row, i)

    // The trails lead to one that's as cheap.
    invariant trails.size == i and are_trails_to(ruler, limits, rates, trails, row)

    spec before = row
    row = next_row(ruler, row, limits[i], rates.of(i), earliest[i + 1], latest[i + 1])
    trail = row.trail()
    proof next_row_is_least(ruler, limits, rates, earliest, latest, before, row, i)
    proof trail_leads_on(ruler, limits, rates, trails, before, row, trail)
    trails.push(trail)
  }

  trace_back(ruler, limits, rates, trails)
}

// Adds one piece to the cuttings in a row, and returns the row for the places first..=last.
fn next_row(ruler: Ruler, before: Row, limit: Int, rate: Integer, first: Int, last: Int) -> Row {
  spec step = Step { before, limit, rate: rate.value() }

  proved require limit >= 0 and rate.value() >= 0 and 0 <= first <= last <= ruler.end()
  proved require ruler.has_no_bans()
  claim result.first == first and result.choices.size == last + 1 - first
  claim step.are_best(ruler, first, result.choices)

  var queue = Queue.new(rate), choices = List<Choice?>()
  for place in min(before.first, first)..last + 1 {
    invariant queue.rate.value() == rate.value() and choices.size == max(0, place - first)

    // The places so far have their cheapest choices.
    invariant step.are_best(ruler, first, choices)

    // The queue has the cheapest start so far for any place to come.
    invariant step.is_queue(ruler, queue.bids.items(), place, place)

    total = ruler.totals[place]
    spec waiting = queue.bids.items()
    queue.move_to(total)
    proof past_turns_are_no_loss(ruler, step, waiting, queue.bids.items(), place)
    if place >= first {
      choice = queue.choose(total)
      proof front_is_best(ruler, step, queue.bids.items(), place, choice)
      choices.push(choice)
    }

    proof queue_passes_place(ruler, step, queue.bids.items(), place)
    if ruler.marks[place] == :required { queue.clear() }
    spec open = queue.bids.items()
    if before.choices.get(place - before.first) is some(some(reached)) {
      queue.add(place, total, reached.cost, total + min(limit, ruler.total() - total))
      proof start_joins(ruler, step, open, queue.bids.items(), place)
    } else {
      proof unreached_is_no_start(ruler, step, open, place)
    }
  }

  Row { first, choices }
}

fn Row.trail(self) -> Trail {
  claim is_trail_of(result, self)

  Trail { first: @first, starts: @choices.map(choice => choice?.start) }
}

fn trace_back(ruler: Ruler, limits: [Int], rates: Rates, trails: [Trail]) -> List<Int> {
  spec cost = trail_cost(ruler, limits, rates, trails, ruler.end())

  proved require trails.size == limits.size and cost is not none
  claim keeps_limits(ruler, limits, result) and cost == cost_to(ruler, rates, result, limits.size)

  var bounds = List<Int>.filled(trails.size + 1, ruler.end())
  for i in reverse 0..trails.size {
    invariant trail_cost(ruler, limits, rates, trails[..i], bounds[i]) is not none

    bounds[i] = trails[i].starts[bounds[i + 1] - trails[i].first] else never
  }

  proof trail_is_cutting(ruler, limits, rates, trails, bounds, trails.size)
  bounds
}

// What the first `count` pieces of a cutting cost.
pub spec fn cost_to(ruler: Ruler, rates: Rates, bounds: [Int], count: Int) -> Int {
  decreases count

  if count <= 0 { return 0 }
  cost_to(ruler, rates, bounds, count - 1)
    + charge(rates.value(count - 1), piece_weight(ruler, bounds, count))
}
