// Why the front of the queue is always the best start for a piece.
part of pricing

// A piece from `start` may go on as far as `place`, if it isn't too heavy.
spec fn is_open(ruler: Ruler, start: Int, place: Int) -> Bool {
  0 <= start < place <= ruler.marks.size
    and ruler.marks[start] != :banned
    and every between in start + 1..place { ruler.marks[between] != :required }
}

spec fn bill_of(start: Start, price: Int) -> Bill {
  Bill { amount: start.squares + price * start.pieces, pieces: start.pieces }
}

// The start's fields say what their comments do.
spec fn is_true(ruler: Ruler, limit: Int, price: Int, start: Start) -> Bool {
  start.place < ruler.totals.size
    and start.total == ruler.totals[start.place]
    and bill_of(start, price) == least(ruler, limit, price, start.place)
    and 0 <= start.squares <= squared(start.total)
    and 0 <= start.pieces <= start.place
    and start.until <= last_reach(ruler, limit, start)
}

spec fn last_reach(ruler: Ruler, limit: Int, start: Start) -> Int {
  min(start.total + limit, total_at(ruler, ruler.totals.size - 1))
}

spec fn comes_before(earlier: Start, later: Start) -> Bool {
  earlier.place < later.place
    and earlier.total < later.total
    and earlier.until <= later.until
    and earlier.pieces <= later.pieces <= earlier.pieces + 1
}

spec fn is_in_order(queue: [Start]) -> Bool {
  every j in 0..queue.size {
    every i in 0..j { comes_before(queue[i], queue[j]) }
  }
}

// What's known of the queue when the places before `place` are done, apart from whose turn is when.
spec fn is_queue(ruler: Ruler, limit: Int, price: Int, queue: [Start], place: Int) -> Bool {
  queue.size >= 1
    and (every start in queue {
      is_true(ruler, limit, price, start) and is_open(ruler, start.place, place)
    })
    and is_in_order(queue)
    // The last start is as late as any, and its turn is as long as it can be.
    and queue[queue.size - 1].until == last_reach(ruler, limit, queue[queue.size - 1])
    and every other in 0..place {
      ruler.marks[other] == :banned or ruler.totals[other] <= queue[queue.size - 1].total
    }
}

// For a piece that ends at `total`, the place `rival` is no better a start, or isn't allowed.
spec fn beats(
  ruler: Ruler,
  limit: Int,
  price: Int,
  start: Int,
  rival: Int,
  total: Int,
  place: Int,
) -> Bool {
  opaque

  not is_open(ruler, rival, place)
    or total - total_at(ruler, rival) > limit
    or is_no_worse(via(ruler, limit, price, start, total), via(ruler, limit, price, rival, total))
}

spec fn is_turn(queue: [Start], i: Int, total: Int) -> Bool {
  0 <= i < queue.size and total <= queue[i].until and (i == 0 or queue[i - 1].until < total)
}

// From the total `floor` on, each start beats every place before `place` throughout its turn.
spec fn turns_are_right(
  ruler: Ruler,
  limit: Int,
  price: Int,
  queue: [Start],
  place: Int,
  floor: Int,
) -> Bool {
  opaque

  every i in 0..queue.size {
    every total in floor..queue[i].until + 1 {
      every rival in 0..place {
        if is_turn(queue, i, total) {
          beats(ruler, limit, price, queue[i].place, rival, total, place)
        }
      }
    }
  }
}

// This is `turns_are_right`, for one turn, total and rival.
proof fn wins_its_turn(
  ruler: Ruler,
  limit: Int,
  price: Int,
  queue: [Start],
  place: Int,
  floor: Int,
  i: Int,
  total: Int,
  rival: Int,
) {
  require turns_are_right(ruler, limit, price, queue, place, floor)
  require is_turn(queue, i, total), floor <= total
  require is_open(ruler, rival, place), total - total_at(ruler, rival) <= limit
  claim is_no_worse(
    via(ruler, limit, price, queue[i].place, total),
    via(ruler, limit, price, rival, total),
  )
}

// A queue starts again at each required cut, where no earlier place is a rival.
proof fn lone_start_wins(ruler: Ruler, limit: Int, price: Int, queue: [Start], floor: Int) {
  require queue.size == 1, queue[0].place < ruler.marks.size
  require ruler.marks[queue[0].place] == :required
  claim turns_are_right(ruler, limit, price, queue, queue[0].place + 1, floor)
}

proof fn banned_place_is_no_rival(
  ruler: Ruler,
  limit: Int,
  price: Int,
  queue: [Start],
  place: Int,
  floor: Int,
) {
  require 0 <= place < ruler.marks.size, ruler.marks[place] == :banned
  require turns_are_right(ruler, limit, price, queue, place, floor)
  claim turns_are_right(ruler, limit, price, queue, place + 1, floor)

  prove every i in 0..queue.size {
    every total in floor..queue[i].until + 1 {
      every rival in 0..place + 1 {
        if is_turn(queue, i, total) {
          beats(ruler, limit, price, queue[i].place, rival, total, place + 1)
        }
      }
    }
  }
}

// The queue is what's left of `before`, without some first starts whose turns end before `now`.
spec fn is_rest_of(before: [Start], queue: [Start], now: Int) -> Bool {
  dropped = before.size - queue.size
  dropped >= 0
    and (every i, start in queue { start == before[dropped + i] })
    and (dropped == 0 or before[dropped - 1].until < now)
}

// The starts that are left keep their turns, once those that ended before `now` are dropped.
proof fn past_turns_can_go(
  ruler: Ruler,
  limit: Int,
  price: Int,
  before: [Start],
  queue: [Start],
  place: Int,
  floor: Int,
  now: Int,
) {
  require turns_are_right(ruler, limit, price, before, place, floor), floor <= now
  require is_rest_of(before, queue, now)
  claim turns_are_right(ruler, limit, price, queue, place, now)
}

proof fn front_is_best(ruler: Ruler, limit: Int, price: Int, queue: [Start], place: Int) {
  require 0 < place < ruler.totals.size, ruler.marks[place] != :banned
  require is_queue(ruler, limit, price, queue, place), ruler.totals[place] <= queue[0].until
  require turns_are_right(ruler, limit, price, queue, place, ruler.totals[place])
  claim is_last_piece(ruler, limit, price, queue[0].place, place)

  total = ruler.totals[place]
  bill = via(ruler, limit, price, queue[0].place, total)

  least_is_reached(ruler, limit, price, bill, place, place)
  least_among_is_least(ruler, limit, price, queue[0].place, place, place)
}

// Reaching a start in the queue costs no more than reaching `next`, and takes at most one piece
// less.
spec fn leads_to(earlier: Start, next: Start, price: Int) -> Bool {
  bill_of(earlier, price).amount <= bill_of(next, price).amount
    and earlier.pieces <= next.pieces <= earlier.pieces + 1
}

proof fn queue_leads_to_next(ruler: Ruler, limit: Int, price: Int, queue: [Start], next: Start) {
  require price >= 0, is_queue(ruler, limit, price, queue, next.place)
  require is_true(ruler, limit, price, next)
  require is_last_piece(ruler, limit, price, queue[0].place, next.place)
  claim every start in queue { leads_to(start, next, price) }

  front = queue[0]
  prove every i in 1..queue.size { leads_to(queue[i], next, price) } by {
    least_among_is_least(ruler, limit, price, front.place, queue[i].place, queue[i].place)
    squares_add_up(queue[i].total - front.total, next.total - queue[i].total)
  }
}

proof fn weightless_start_is_no_rival(
  ruler: Ruler,
  limit: Int,
  price: Int,
  queue: [Start],
  next: Start,
) {
  require is_queue(ruler, limit, price, queue, next.place), is_true(ruler, limit, price, next)
  require turns_are_right(ruler, limit, price, queue, next.place, next.total)
  require queue[queue.size - 1].total == next.total, leads_to(queue[queue.size - 1], next, price)
  claim turns_are_right(ruler, limit, price, queue, next.place + 1, next.total)

  place = next.place
  prove every i in 0..queue.size {
    every total in next.total..queue[i].until + 1 {
      every rival in 0..place + 1 {
        if is_turn(queue, i, total) {
          beats(ruler, limit, price, queue[i].place, rival, total, place + 1)
        }
      }
    }
  } by {
    if is_open(ruler, rival, place + 1) and total - total_at(ruler, rival) <= limit {
      stand_in = if rival == place { queue[queue.size - 1].place } else { rival }
      wins_its_turn(ruler, limit, price, queue, place, next.total, i, total, stand_in)
    }
  }
}

// What `last_win` needs, for its sums to fit.
spec fn can_compare(earlier: Start, later: Start, price: Int) -> Bool {
  most = squared(Int.max_value())
  0 <= earlier.total < later.total
    and 0 <= earlier.squares <= most
    and 0 <= later.squares <= most
    and 0 <= price <= most
    and leads_to(earlier, later, price)
}

// This is the number that `last_win` works out.
spec fn win_end(earlier: Start, later: Start, price: Int) -> Int {
  if later.total <= earlier.total { return earlier.until }

  lead = bill_of(later, price).amount - bill_of(earlier, price).amount
  min((lead / (later.total - earlier.total) + earlier.total + later.total) / 2, earlier.until)
}

proof fn win_end_divides(earlier: Start, later: Start, price: Int, total: Int) {
  require 0 <= earlier.total < later.total, leads_to(earlier, later, price), total <= earlier.until
  claim (total <= win_end(earlier, later, price))
    == (bill_of(earlier, price).amount + squared(total - earlier.total)
      <= bill_of(later, price).amount + squared(total - later.total))

  lead = bill_of(later, price).amount - bill_of(earlier, price).amount
  gap = later.total - earlier.total
  twice_past = 2 * total - earlier.total - later.total

  // The two squares differ by a straight line, so they cross only once.
  prove squared(total - earlier.total) - squared(total - later.total) == gap * twice_past
  prove (gap * twice_past <= lead) == (twice_past <= lead / gap)
}

// The starts from `kept` on lose to `next` throughout their turns.
spec fn lose_from(queue: [Start], kept: Int, next: Start, price: Int) -> Bool {
  1 <= kept <= queue.size
    and every i in kept..queue.size { win_end(queue[i], next, price) <= queue[i - 1].until }
}

spec fn has_made_way(before: [Start], after: [Start], next: Start, price: Int) -> Bool {
  last = after.size - 1
  lose_from(before, after.size, next, price)
    and (every i in 0..last { after[i] == before[i] })
    and after[last] == Start { ..before[last], until: after[last].until }
    and after[last].until == win_end(before[last], next, price)
    and (last == 0 or before[last - 1].until < after[last].until)
}

// Finds whose turn a total is in, searching on from the index `from`.
spec fn turn_at(queue: [Start], total: Int, from: Int) -> Int {
  require 0 <= from < queue.size, total <= queue[queue.size - 1].until
  require from == 0 or queue[from - 1].until < total
  claim from <= result and is_turn(queue, result, total)
  decreases queue.size - from

  if total <= queue[from].until { from } else { turn_at(queue, total, from + 1) }
}

spec fn can_join(ruler: Ruler, limit: Int, price: Int, queue: [Start], next: Start) -> Bool {
  is_queue(ruler, limit, price, queue, next.place)
    and turns_are_right(ruler, limit, price, queue, next.place, next.total)
    and is_true(ruler, limit, price, next)
    and ruler.marks[next.place] == :free
    and next.until == last_reach(ruler, limit, next)
    and every start in queue { start.total < next.total and leads_to(start, next, price) }
}

// Up to where `next` takes over, whoever's turn it is beats `next` too.
proof fn next_waits(
  ruler: Ruler,
  limit: Int,
  price: Int,
  queue: [Start],
  next: Start,
  last: Int,
  i: Int,
  total: Int,
) {
  require can_join(ruler, limit, price, queue, next), is_turn(queue, i, total)
  require i <= last < queue.size, next.total <= total <= win_end(queue[last], next, price)
  claim is_no_worse(
    via(ruler, limit, price, queue[i].place, total),
    via(ruler, limit, price, next.place, total),
  )

  wins_its_turn(ruler, limit, price, queue, next.place, next.total, i, total, queue[last].place)
  win_end_divides(queue[last], next, price, total)
}

// From there on, `next` beats whoever's turn it was, and so it beats every rival.
proof fn next_wins(
  ruler: Ruler,
  limit: Int,
  price: Int,
  queue: [Start],
  next: Start,
  last: Int,
  total: Int,
  rival: Int,
) {
  require can_join(ruler, limit, price, queue, next), lose_from(queue, last + 1, next, price)
  require last == 0 or queue[last - 1].until < total
  require next.total <= total, win_end(queue[last], next, price) < total <= next.until
  require is_open(ruler, rival, next.place), total - total_at(ruler, rival) <= limit
  claim is_no_worse(
    via(ruler, limit, price, next.place, total),
    via(ruler, limit, price, rival, total),
  )

  i = turn_at(queue, total, last)
  wins_its_turn(ruler, limit, price, queue, next.place, next.total, i, total, rival)
  win_end_divides(queue[i], next, price, total)
}

proof fn next_joins(
  ruler: Ruler,
  limit: Int,
  price: Int,
  before: [Start],
  shortened: [Start],
  queue: [Start],
  next: Start,
) {
  require can_join(ruler, limit, price, before, next), has_made_way(before, shortened, next, price)
  require queue == shortened + [next]
  claim is_queue(ruler, limit, price, queue, next.place + 1)
  claim turns_are_right(ruler, limit, price, queue, next.place + 1, next.total)

  (place, last) = (next.place, shortened.size - 1)
  prove every i in 0..queue.size {
    every total in next.total..queue[i].until + 1 {
      every rival in 0..place + 1 {
        if is_turn(queue, i, total) {
          beats(ruler, limit, price, queue[i].place, rival, total, place + 1)
        }
      }
    }
  } by {
    if is_open(ruler, rival, place + 1) and total - total_at(ruler, rival) <= limit {
      if i <= last and rival < place {
        wins_its_turn(ruler, limit, price, before, place, next.total, i, total, rival)
      } else if i <= last {
        next_waits(ruler, limit, price, before, next, last, i, total)
      } else if rival < place {
        next_wins(ruler, limit, price, before, next, last, total, rival)
      }
    }
  }
}

// Some piece of any cutting has each place that may be cut inside it, or at its end.
spec fn start_before(ruler: Ruler, limit: Int, bounds: [Int], place: Int, from: Int) -> Int {
  require ruler.is_cutting(bounds, limit), 0 <= from < bounds.size
  require bounds[from] < place < ruler.totals.size, 0 <= place, ruler.marks[place] != :banned
  claim ruler.is_piece(result, place, limit)
  decreases bounds.size - from

  if place <= bounds[from + 1] {
    bounds[from]
  } else {
    start_before(ruler, limit, bounds, place, from + 1)
  }
}

// A piece within the limit leads to each place that may be cut.
spec fn reaches_every_place(ruler: Ruler, limit: Int) -> Bool {
  every place in 1..ruler.totals.size {
    ruler.marks[place] == :banned or any start in 0..place { ruler.is_piece(start, place, limit) }
  }
}

proof fn cutting_reaches_every_place(ruler: Ruler, limit: Int) {
  require any bounds: List<Int> { ruler.is_cutting(bounds, limit) }
  claim reaches_every_place(ruler, limit)

  prove every bounds: List<Int> {
    every place in 1..ruler.totals.size {
      if ruler.is_cutting(bounds, limit) and ruler.marks[place] != :banned {
        any start in 0..place { ruler.is_piece(start, place, limit) }
      }
    }
  } by {
    prove ruler.is_piece(start_before(ruler, limit, bounds, place, 0), place, limit)
  }
}
