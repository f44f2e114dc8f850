// A ruler that can tell in one step whether a piece would run over a required cut. With unequal
// rooms, pieces are tried in no particular order, so they can't just stop at the next one.
import ./ruler { Ruler }

// For each place, `last_required` has the nearest required cut before it, or 0.
pub type Track { pub readonly ruler: read Ruler, last_required: List<Int> }
  claim @last_required.size == @ruler.totals.size

pub fn Track.new(ruler: Ruler) -> Track {
  var last_required = List<Int>(), latest = 0
  for place, mark in ruler.marks {
    last_required.push(latest)
    if mark == :required { latest = place }
  }

  Track { ruler, last_required }
}

// Whether the items from `start` to `end` keep the limit, and have no required cut among them.
pub fn Track.can_join(self, start: Int, end: Int, limit: Int) -> Bool {
  proved require 0 <= start <= end < @ruler.totals.size

  @last_required[end] <= start and @ruler.weight(start, end) <= limit
}
