// Finds the cutting that costs least, when a piece costs its weight squared plus a fixed price.
//
// The cheapest way to reach a place is to reach an earlier one and add one piece. Once a later
// start for that piece beats an earlier one, it beats it at every place further on. So the starts
// that may yet be the best wait in a queue, in the order in which their turns come, and one pass is
// enough.

// balanced.stet's line covers this module, but without its own, `stet add` reports a guard here.
must not panic

import ./costs { is_cheapest, squared, squares_add_up, squares_to, total_at }
import ./ruler { Ruler }

part proofs/least, proofs/queue

// A place where a piece may start.
type Start {
  place: Size,
  total: Int,  // This is the weight before the place.

  // These describe the cheapest cutting of the items before the place. They're kept apart, since
  // pieces * price may not fit in an i128.
  squares: i128,
  pieces: Int,

  // Its turn is over once a piece has to end past this total.
  until: Int,
}

// Returns the bounds of the cheapest cutting that keeps the limit, and of those that tie, one with
// the fewest pieces.
pub fn cheapest_cutting(ruler: Ruler, limit: Int, price: i128) -> List<Int> {
  proved require any bounds: List<Int> { ruler.is_cutting(bounds, limit) }
  proved require 0 <= price <= squared(Int.max_value())
  claim ruler.is_cutting(result, limit) and is_cheapest(ruler, limit, price, result)

  proof cutting_reaches_every_place(ruler, limit)
  trace_back(ruler, limit, price, best_starts(ruler, limit, price))
}

// For each place that may be cut, finds where the last piece of its cheapest cutting starts.
fn best_starts(ruler: Ruler, limit: Int, price: i128) -> List<Int> {
  proved require reaches_every_place(ruler, limit) and 0 <= price <= squared(Int.max_value())
  claim result.size == ruler.totals.size and are_starts(ruler, limit, price, result, result.size)

  var starts = List.filled(ruler.totals.size, 0), queue = Deque<Start>()
  first = Start { place: 0, total: 0, squares: 0, pieces: 0, until: min(limit, ruler.total()) }
  queue.push_back(first)
  spec var floor = 0
  proof lone_start_wins(ruler, limit, price, queue.items(), floor)
  for place in 1..ruler.totals.size {
    // The places so far have their best starts, and the queue has the best for any place to come.
    invariant starts.size == ruler.totals.size and are_starts(ruler, limit, price, starts, place)
    invariant is_queue(ruler, limit, price, queue.items(), place)
    invariant floor <= ruler.totals[place - 1]
    invariant turns_are_right(ruler, limit, price, queue.items(), place, floor)

    if ruler.marks[place] == :banned {
      proof banned_place_is_no_rival(ruler, limit, price, queue.items(), place, floor)
      continue
    }

    total = ruler.totals[place]
    spec waiting = queue.items()
    drop_past_turns(edit queue, total)
    spec current = queue.items()
    proof past_turns_can_go(ruler, limit, price, waiting, current, place, floor, total)
    spec floor = total
    proof front_is_best(ruler, limit, price, current, place)

    best = queue[0]
    starts[place] = best.place
    next = Start {
      place,
      total,
      squares: best.squares + square(total - best.total),
      pieces: best.pieces + 1,
      until: total + min(limit, ruler.total() - total),
    }

    proof squares_add_up(best.total, total - best.total)
    proof queue_leads_to_next(ruler, limit, price, current, next)
    if ruler.marks[place] == :required {
      queue.clear()
      queue.push_back(next)
    } else if queue[queue.size - 1].total < total {
      make_way(edit queue, next, price)
      spec shortened = queue.items()
      queue.push_back(next)
      proof next_joins(ruler, limit, price, current, shortened, queue.items(), next)
    } else {
      // If only weightless items lie between two starts, the later one is never cheaper.
      proof weightless_start_is_no_rival(ruler, limit, price, current, next)
    }
  }

  starts
}

// Drops the starts whose turn is over before this total.
fn drop_past_turns(edit queue: Deque<Start>, total: Int) {
  spec before = old queue.items()

  proved require queue.size >= 1 and total <= queue[queue.size - 1].until
  claim queue.size >= 1 and total <= queue[0].until and is_rest_of(before, queue.items(), total)

  while queue[0].until < total {
    invariant queue.size >= 1 and is_rest_of(before, queue.items(), total)
    decreases queue.size

    _ = queue.pop_front()
  }
}

// Ends the last turn in the queue where `next` takes over, and drops the starts that get no turn.
fn make_way(edit queue: Deque<Start>, next: Start, price: i128) {
  proved require queue.size >= 1
  proved require every start in queue { can_compare(start, next, price) }
  claim has_made_way(old queue.items(), queue.items(), next, price)

  loop {
    invariant lose_from(old queue.items(), queue.size, next, price)
    invariant every i in 0..queue.size { queue.items()[i] == (old queue.items())[i] }
    decreases queue.size

    last = queue.size - 1
    until = last_win(queue[last], next, price)
    if last == 0 or until > queue[last - 1].until {
      queue[last].until = until
      return
    }

    _ = queue.pop_back()
  }
}

// Returns the highest total in the earlier start's turn at which it costs no more than the later.
// Ties go to the earlier start, which is what makes the cheapest cutting have the fewest pieces.
fn last_win(earlier: Start, later: Start, price: i128) -> Int {
  proved require can_compare(earlier, later, price)
  claim result == win_end(earlier, later, price)

  // Two starts in the queue are at most one piece apart, so this fits.
  lead = later.squares - earlier.squares + price * (later.pieces - earlier.pieces)

  // This solves (x - earlier.total)^2 <= (x - later.total)^2 + lead for x.
  crossing = (lead / (later.total - earlier.total) + earlier.total + later.total) / 2
  Int(min(crossing, i128(earlier.until)))
}

fn trace_back(ruler: Ruler, limit: Int, price: i128, starts: [Int]) -> List<Int> {
  proved require starts.size == ruler.totals.size
  proved require are_starts(ruler, limit, price, starts, starts.size)
  claim ruler.is_cutting(result, limit) and is_cheapest(ruler, limit, price, result)

  var start: Int = ruler.end(), bounds: List<Int> = [ruler.end()]
  for place in reverse 1..starts.size {
    invariant bounds.size >= 1 and bounds[0] == ruler.end() and bounds[bounds.size - 1] == start
    invariant 0 <= start < place and ruler.marks[start] != :banned

    // So far, the bounds are those of allowed pieces, from the last piece backward.
    invariant every i in 1..bounds.size {
      is_last_piece(ruler, limit, price, bounds[i], bounds[i - 1])
    }

    if place == start {
      start = starts[place]
      bounds.push(start)
    }
  }

  bounds.reverse()
  proof last_pieces_are_cheapest(ruler, limit, price, bounds)
  bounds
}

pub fn square(weight: Int) -> i128 { i128(weight) * weight }

// For each place before `end` that may be cut, a cheapest cutting's last piece starts as listed.
spec fn are_starts(ruler: Ruler, limit: Int, price: Int, starts: [Int], end: Int) -> Bool {
  end <= min(starts.size, ruler.marks.size) and every place in 1..end {
    ruler.marks[place] == :banned or is_last_piece(ruler, limit, price, starts[place], place)
  }
}
