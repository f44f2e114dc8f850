// Counts the fewest pieces that keep a limit on their load.
//
// With unequal rooms, making each piece as long as it can be doesn't work: a piece may have to stop
// short, so that a heavy item falls in a large room later. So this finds all the places that one
// piece can reach, then two, and so on.
import ./packing { pack }
import ./problem { Problem }
import ./rooms { Load, Rooms }
import ./ruler { Ruler }
import ./track { Track }

pub fn fewest_pieces(ruler: Ruler, rooms: Rooms, limit: Int) -> Size fails Problem {
  limits = Load { weight: limit, room: 1 }.limits_for(rooms.cycle)
  var highest = limits[0]
  for own in limits { highest = max(highest, own) }

  // This also refuses the first stretch that's too heavy for every room.
  packed = pack(ruler, highest)
  if limits.all(own => own == highest) { return packed.size - 1 }
  fewest_in_turn(Track.new(ruler), limits)
}

// The pieces take these limits on their weight in turn.
fn fewest_in_turn(track: Track, limits: [Int]) -> Size fails Problem {
  proved require limits.size >= 1

  ruler = track.ruler
  if ruler.end() == 0 { return 0 }

  // For each turn, `frontiers` has the furthest that a piece has ended in that turn. A place short
  // of it that's reached in a later round was reached then too, so it's only visited once a turn.
  var frontiers = List.filled(limits.size, 0)
  var reached: List<Int> = [0], furthest = 0
  for count in 0..ruler.end() {
    turn = count % limits.size
    reached = next_places(track, reached, limits[turn], frontiers[turn])
    if reached.last() is some(last) {
      if last == ruler.end() { return count + 1 }
      frontiers[turn] = last
      furthest = max(furthest, last)
    }
  }

  var end = furthest + 1
  while ruler.marks[end] == :banned { end += 1 }
  fail :stretch_never_fits(furthest, end, ruler.weight(furthest, end))
}

// Returns the places past the frontier where a piece from one of the starts may end. Both lists are
// in order.
fn next_places(track: Track, starts: [Int], limit: Int, frontier: Int) -> List<Int> {
  var ends = List<Int>(), seen = frontier
  for start in starts {
    seen = max(seen, start)
    while seen < track.ruler.end() and track.can_join(start, seen + 1, limit) {
      seen += 1
      if track.ruler.marks[seen] != :banned { ends.push(seen) }
    }
  }

  ends
}
