// Finds where the cuts can fall, when each piece has its own limit on its weight.
import ./track { Track }

// Returns the cutting into limits.size pieces whose bounds are all as late as they can be, or none
// if no cutting keeps the limits. No cutting that does may have a bound past its ceiling.
pub fn latest_cutting(track: Track, limits: [Int], ceilings: [Int]) -> List<Int>? {
  // A bound only moves back when no cutting could have it where it is.
  var bounds = copy ceilings, done = 0
  while done < limits.size {
    (start, end) = (bounds[done], bounds[done + 1])
    if end <= start {
      if done == 0 or end == 0 { return none }
      bounds[done] = end - 1
      done -= 1
    } else if track.ruler.marks[end] != :banned and track.can_join(start, end, limits[done]) {
      done += 1
    } else {
      if done + 1 == limits.size { return none }
      bounds[done + 1] = end - 1
    }
  }

  bounds
}

// Returns a floor for each bound. No cutting that keeps the limits has that bound any earlier, as
// the pieces after it couldn't hold the rest of the list.
pub fn floors(track: Track, limits: [Int]) -> List<Int> {
  var found = List<Int>.filled(limits.size + 1, track.ruler.end())
  for i in reverse 0..limits.size {
    end = found[i + 1]
    var start = end
    while start > 0 and track.can_join(start - 1, end, limits[i]) { start -= 1 }
    found[i] = start
  }

  found
}
