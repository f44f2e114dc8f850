// Moves cuts later, past weightless items, so that those close a piece rather than open the next.
import ./ruler { Ruler }

// Returns the latest cutting whose pieces weigh the same as these. Each pass visits a place at most
// once, however many cuts there are in one run of weightless items.
pub fn delay_cuts(ruler: Ruler, bounds: [Int]) -> List<Int> {
  stop_at_required(ruler, latest_bounds(ruler, bounds))
}

// How late each bound could be if no cut were required. Going backward leaves an item for each of
// the later pieces.
fn latest_bounds(ruler: Ruler, bounds: [Int]) -> List<Int> {
  var latest = copy bounds
  for i in reverse 1..bounds.size - 1 {
    var place = latest[i + 1] - 1
    while ruler.totals[place] > ruler.totals[bounds[i]] or ruler.marks[place] == :banned {
      place -= 1
    }

    latest[i] = place
  }

  latest
}

// Ends each piece at its latest bound, or at a required cut if it meets one first.
fn stop_at_required(ruler: Ruler, latest: [Int]) -> List<Int> {
  var bounds = List.filled(latest.size, 0)
  for i in 1..latest.size {
    var place = bounds[i - 1] + 1
    while place < latest[i] and ruler.marks[place] != :required { place += 1 }
    bounds[i] = place
  }

  bounds
}
