// Finds the most even cutting when each piece has its own room, which is the one with the least sum
// of weight squared divided by room.
//
// A price on each piece, as in evening.stet, doesn't work here, since what a piece costs depends on
// how many came before it. So this fills in a table, with a row for each bound.
import big { Integer }
import ./bidding { Choice, Queue }
import ./fitting { floors }
import ./track { Track }

// For each place from `first` on, the cheapest way to have the row's bound there, if there's any.
type Row { first: Int, choices: List<Choice?> }

// All that's kept of a finished row, which is where each of its pieces starts.
type Trail { first: Int, starts: List<Size?> }

// Returns the bounds of the cheapest cutting that keeps the limits, when each piece costs its rate
// times its weight squared. `latest` is the latest cutting that keeps them.
pub fn share_out(track: Track, limits: [Int], rates: [Integer], latest: [Int]) -> List<Int> {
  earliest = floors(track, limits)
  var row = Row { first: 0, choices: [Choice { start: 0, cost: Integer.from_int(0) }] }
  var trails = List<Trail>()
  for i in 0..limits.size {
    row = next_row(track, row, limits[i], rates[i], earliest[i + 1], latest[i + 1])
    trails.push(Trail { first: row.first, starts: row.choices.map(choice => choice?.start) })
  }

  trace_back(trails, track.ruler.end())
}

// Adds one piece to the cuttings in a row, and returns the row for the places first..=last.
fn next_row(track: Track, before: Row, limit: Int, rate: Integer, first: Int, last: Int) -> Row {
  ruler = track.ruler
  var queue = Queue.new(rate), choices = List<Choice?>()
  for place in min(before.first, first)..last + 1 {
    total = ruler.totals[place]
    queue.move_to(total)
    if place >= first {
      choices.push(if ruler.marks[place] == :banned { none } else { queue.choose(total) })
    }

    if ruler.marks[place] == :required { queue.clear() }
    if before.choices.get(place - before.first) is some(some(reached)) {
      queue.add(place, total, reached.cost, total + min(limit, ruler.total() - total))
    }
  }

  Row { first, choices }
}

fn trace_back(trails: [Trail], end: Size) -> List<Int> {
  var bounds = List<Int>.filled(trails.size + 1, end)
  for i in reverse 0..trails.size {
    bounds[i] = trails[i].starts[bounds[i + 1] - trails[i].first] else never
  }

  bounds
}
