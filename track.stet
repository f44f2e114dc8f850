// A ruler that can tell in one step whether a piece would run over a required cut. With unequal
// rooms, pieces are tried in no particular order, so they can't just stop at the next one.
import ./ruler { Ruler }

// For each place, `last_required` has the nearest required cut before it, or 0.
pub type Track { pub readonly ruler: read Ruler, last_required: List<Int> }
  claim @last_required.size == @ruler.totals.size
  claim every place, last in @last_required { is_last_required(@ruler, last, place) }

pub fn Track.new(ruler: Ruler) -> Track {
  claim result.ruler == ruler

  var last_required = List<Int>(), latest = 0
  for place, mark in ruler.marks {
    last_required.push(latest)
    if mark == :required { latest = place }
  }

  Track { ruler, last_required }
}

// Whether the items from `start` to `end` keep the limit, and have no required cut among them.
pub fn Track.can_join(self, start: Int, end: Int, limit: Int) -> Bool {
  proved require 0 <= start <= end < @ruler.totals.size
  claim result == is_joinable(@ruler, start, end, limit)

  @last_required[end] <= start and @ruler.weight(start, end) <= limit
}

// Returns the latest place, up to `last`, to which the items from `start` can join. The steps
// double before they halve, so a short piece takes few of them, however far off `last` is.
pub fn Track.latest_end(self, start: Int, last: Int, limit: Int) -> Int {
  proved require start < last < @ruler.totals.size and is_joinable(@ruler, start, start + 1, limit)
  claim start < result <= last and is_joinable(@ruler, start, result, limit)
  claim result == last or not is_joinable(@ruler, start, result + 1, limit)

  if @can_join(start, last, limit) { return last }

  var low = start + 1, high = last
  while high - low > 1 {
    invariant start < low < high <= last

    // The items join as far as `low`, but not as far as `high`.
    invariant is_joinable(@ruler, start, low, limit) and not is_joinable(@ruler, start, high, limit)
    decreases high - low

    middle = low + min(low - start, (high - low) / 2)
    if @can_join(start, middle, limit) { low = middle } else { high = middle }
  }

  low
}

pub spec fn is_joinable(ruler: Ruler, start: Int, end: Int, limit: Int) -> Bool {
  0 <= start <= end < ruler.totals.size
    and (every place in start + 1..end { ruler.marks[place] != :required })
    and ruler.totals[end] - ruler.totals[start] <= limit
}

spec fn is_last_required(ruler: Ruler, last: Int, place: Int) -> Bool {
  0 <= last < max(place, 1) <= ruler.marks.size
    and ruler.marks[last] == :required
    and every between in last + 1..place { ruler.marks[between] != :required }
}
