// Finds the lowest possible highest load, when each piece has its own room.
import ./fitting { latest_cutting }
import ./rooms { Load, Room }
import ./track { Track }

// A load, and the latest cutting that keeps it.
pub data Fit { load: Load, latest: List<Int> }

// The answer is some weight over one of the rooms, so this makes a binary search for each room.
// What the earlier searches found settles nearly every step of the later ones.
pub fn lowest_load(track: Track, rooms: [Room]) -> Fit {
  total = track.ruler.total()
  var best = loosest_fit(track, rooms), too_low = Load { weight: -1, room: 1 }
  for room in rooms {
    // The weights in low + 1..=high are still open.
    var low = -1, high = total
    while low < high {
      middle = high - (high - (low + 1)) / 2
      load = Load { weight: middle, room }
      if not load.is_below(best.load) {
        high = middle - 1
      } else if not too_low.is_below(load) {
        low = middle
      } else if latest_cutting(track, load.limits_for(rooms), best.latest) is some(latest) {
        best = Fit { load, latest }
        high = middle - 1
      } else {
        too_low = load
        low = middle
      }
    }
  }

  best
}

// At this load, any piece could hold the whole list.
fn loosest_fit(track: Track, rooms: [Room]) -> Fit {
  load = Load { weight: track.ruler.total(), room: 1 }
  var ceilings = List<Int>.filled(rooms.size + 1, track.ruler.end())
  ceilings[0] = 0
  Fit { load, latest: latest_cutting(track, load.limits_for(rooms), ceilings) else never }
}
