// Finds the cutting that costs least, when a piece costs its weight squared plus a fixed price.
//
// The cheapest way to reach a place is to reach an earlier one and add one piece. Once a later
// start for that piece beats an earlier one, it beats it at every place further on. So the starts
// that may yet be the best wait in a queue, in the order in which their turns come, and one pass is
// enough.
import ./ruler { Ruler }

// A place where a piece may start.
type Start {
  place: Size,
  total: Int,  // This is the weight before the place.

  // These describe the cheapest cutting of the items before the place. They're kept apart, since
  // pieces * price may not fit in an i128.
  squares: i128,
  pieces: Int,

  // Its turn is over once a piece has to end past this total.
  until: Int,
}

// Returns the bounds of the cheapest cutting that keeps the limit, and of those that tie, one with
// the fewest pieces. Some cutting has to keep the limit, and the price has to be from 0 to the
// total weight squared.
pub fn cheapest_cutting(ruler: Ruler, limit: Int, price: i128) -> List<Int> {
  claim ruler.is_cutting(result, limit)

  trace_back(ruler, limit, best_starts(ruler, limit, price))
}

// For each place that may be cut, finds where the last piece of its cheapest cutting starts.
fn best_starts(ruler: Ruler, limit: Int, price: i128) -> List<Int> {
  claim result.size == ruler.totals.size and are_starts(ruler, limit, result, result.size)

  var starts = List.filled(ruler.totals.size, 0), queue = Deque<Start>()
  queue.push_back(Start { place: 0, total: 0, squares: 0, pieces: 0, until: limit })
  for place in 1..ruler.totals.size {
    invariant every start in queue { is_open(ruler, limit, start, place) }

    if ruler.marks[place] == :banned { continue }

    total = ruler.totals[place]
    while queue[0].until < total {
      invariant every start in queue { is_open(ruler, limit, start, place) }

      _ = queue.pop_front()
    }

    best = queue[0]
    starts[place] = best.place
    next = Start {
      place,
      total,
      squares: best.squares + square(total - best.total),
      pieces: best.pieces + 1,
      until: total + min(limit, ruler.total() - total),
    }

    if ruler.marks[place] == :required {
      queue.clear()
      queue.push_back(next)
    } else if queue[queue.size - 1].total < total {
      // If only weightless items lie between two starts, the later one is never cheaper.
      make_way(edit queue, next, price)
      queue.push_back(next)
    }
  }

  starts
}

// Ends the last turn in the queue where `next` takes over, and drops the starts that get no turn.
fn make_way(edit queue: Deque<Start>, next: Start, price: i128) {
  claim only_shortened(old queue.items(), queue.items())

  loop {
    invariant only_shortened(old queue.items(), queue.items())
    decreases queue.size

    last = queue.size - 1
    until = last_win(queue[last], next, price)
    if last == 0 or until > queue[last - 1].until {
      queue[last].until = until
      return
    }

    _ = queue.pop_back()
  }
}

// Returns the highest total in the earlier start's turn at which it costs no more than the later.
// Ties go to the earlier start, which is what makes the cheapest cutting have the fewest pieces.
fn last_win(earlier: Start, later: Start, price: i128) -> Int {
  claim result <= earlier.until

  // Two starts in the queue are at most one piece apart, so this fits.
  lead = later.squares - earlier.squares + price * (later.pieces - earlier.pieces)

  // This solves (x - earlier.total)^2 <= (x - later.total)^2 + lead for x.
  crossing = (lead / (later.total - earlier.total) + earlier.total + later.total) / 2
  Int(min(crossing, i128(earlier.until)))
}

fn trace_back(ruler: Ruler, limit: Int, starts: [Int]) -> List<Int> {
  proved require starts.size == ruler.totals.size and are_starts(ruler, limit, starts, starts.size)
  claim ruler.is_cutting(result, limit)

  var place: Int = ruler.end(), bounds: List<Int> = [ruler.end()]
  while place > 0 {
    invariant bounds.size >= 1 and bounds[0] == ruler.end() and bounds[bounds.size - 1] == place

    // So far, the bounds are those of allowed pieces, from the last piece backward.
    invariant every i in 1..bounds.size { ruler.is_piece(bounds[i], bounds[i - 1], limit) }
    decreases place

    place = starts[place]
    bounds.push(place)
  }

  bounds.reverse()
  bounds
}

pub fn square(weight: Int) -> i128 { i128(weight) * weight }

// An allowed piece runs to each place before `end` that may be cut, from the start that's listed.
spec fn are_starts(ruler: Ruler, limit: Int, starts: [Int], end: Int) -> Bool {
  end <= min(starts.size, ruler.marks.size) and every place in 1..end {
    ruler.marks[place] == :banned or ruler.is_piece(starts[place], place, limit)
  }
}

// A piece from this start may go on as far as `place`, if its turn lasts that long.
spec fn is_open(ruler: Ruler, limit: Int, start: Start, place: Int) -> Bool {
  start.place < place <= ruler.marks.size
    and ruler.marks[start.place] != :banned
    and (every between in start.place + 1..place { ruler.marks[between] != :required })
    and start.until - ruler.totals[start.place] <= limit
}

spec fn only_shortened(before: [Start], after: [Start]) -> Bool {
  after.size <= before.size and every i, start in after {
    start.place == before[i].place and start.until <= before[i].until
  }
}
