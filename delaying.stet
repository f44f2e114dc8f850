// Moves cuts later, past weightless items, so that those close a piece rather than open the next.
import ./costs { piece_weight, squares_to, total_at }
import ./fitting { is_no_later }
import ./rooms { Room, Rooms }
import ./ruler { Ruler }
import ./splitting { is_evenest_without_rooms }
import ./spreading { is_best_cutting, is_evenest_in_rooms, is_lightest, is_lowest_in, scaled_to }
import ./terms { room_product }

part proofs/delaying

// Returns the latest cutting whose pieces weigh the same as these. Each pass visits a place at most
// once, however many cuts there are in one run of weightless items.
pub fn delay_cuts(ruler: Ruler, bounds: [Int]) -> List<Int> {
  proved require ruler.is_cutting(bounds, ruler.total())
  claim ruler.is_cutting(result, ruler.total()) and have_same_totals(ruler, bounds, result)
  claim is_latest_like(ruler, result, result)

  stop_at_required(ruler, latest_bounds(ruler, bounds))
}

// How late each bound could be if no cut were required. Going backward leaves an item for each of
// the later pieces.
fn latest_bounds(ruler: Ruler, bounds: [Int]) -> List<Int> {
  proved require ruler.is_cutting(bounds, ruler.total())
  claim are_open(ruler, result)
  claim have_same_totals(ruler, bounds, result) and is_latest_like(ruler, bounds, result)

  var latest = copy bounds
  for i in reverse 1..bounds.size - 1 {
    // No bound has moved earlier, so the search below stops at bounds[i] if not before.
    invariant have_same_totals(ruler, bounds, latest) and is_no_later(bounds, latest)
    invariant every other: List<Int> {
      if ruler.is_cutting(other, ruler.total()) and have_same_totals(ruler, bounds, other) {
        every j in i..bounds.size { other[j] <= latest[j] }
      }
    }

    var place = latest[i + 1] - 1
    while ruler.totals[place] > ruler.totals[bounds[i]] or ruler.marks[place] == :banned {
      invariant bounds[i] <= place < latest[i + 1]
      decreases place

      place -= 1
    }

    latest[i] = place
  }

  latest
}

// Ends each piece at its latest bound, or at a required cut if it meets one first.
fn stop_at_required(ruler: Ruler, latest: [Int]) -> List<Int> {
  proved require are_open(ruler, latest)
  claim is_no_later(result, latest)
  claim ruler.is_cutting_to(result[result.size - 1], result, ruler.total())
  claim every other: List<Int> {
    if ruler.is_cutting(other, ruler.total()) and is_no_later(other, latest) {
      is_no_later(other, result)
    }
  }

  var bounds = List.filled(latest.size, 0)
  for i in 1..latest.size {
    invariant bounds[0] == 0 and every j in 0..i { 0 <= bounds[j] <= latest[j] }
    invariant every j in 1..i { ruler.is_piece(bounds[j - 1], bounds[j], ruler.total()) }
    invariant every other: List<Int> {
      if ruler.is_cutting(other, ruler.total()) and is_no_later(other, latest) {
        every j in 0..i { other[j] <= bounds[j] }
      }
    }

    var place = bounds[i - 1] + 1
    while place < latest[i] and ruler.marks[place] != :required { place += 1 }
    bounds[i] = place
  }

  bounds
}

// The two have the same running total at each bound, so their pieces weigh the same.
pub spec fn have_same_totals(ruler: Ruler, bounds: [Int], other: [Int]) -> Bool {
  other.size == bounds.size
    and every i in 0..bounds.size { total_at(ruler, other[i]) == total_at(ruler, bounds[i]) }
}

// No cutting whose pieces weigh the same as those of `bounds` has a later bound than `latest` has.
pub spec fn is_latest_like(ruler: Ruler, bounds: [Int], latest: [Int]) -> Bool {
  every other: List<Int> {
    if ruler.is_cutting(other, ruler.total()) and have_same_totals(ruler, bounds, other) {
      is_no_later(other, latest)
    }
  }
}

// The bounds would be a cutting if no cut were required.
spec fn are_open(ruler: Ruler, bounds: [Int]) -> Bool {
  bounds.size >= 1
    and bounds[0] == 0
    and bounds[bounds.size - 1] == ruler.end()
    and every i in 1..bounds.size {
      0 <= bounds[i - 1] < bounds[i] <= ruler.end() and ruler.marks[bounds[i]] != :banned
    }
}
