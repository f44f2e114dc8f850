// Cuts a list into a given number of pieces, which take their rooms in turn.
import ./lowering { lowest_load }
import ./problem { Problem }
import ./rates { rates_of }
import ./rooms { Room, Rooms }
import ./ruler { Ruler }
import ./sharing { share_out }
import ./splitting { best_cutting, finest_for }
import ./track { Track }

// Returns the bounds of the pieces.
pub fn spread(ruler: Ruler, rooms: Rooms, count: Int) -> List<Int> fails Problem {
  // With equal rooms, the loads are in proportion to the weights, and there's a much faster way.
  if rooms.are_equal_for(count) { return best_cutting(ruler, count) }

  _ = finest_for(ruler, count)
  best_in_rooms(Track.new(ruler), List.filled_by(count, i => rooms.of(i)))
}

// There's one room for each piece.
fn best_in_rooms(track: Track, rooms: [Room]) -> List<Int> {
  fit = lowest_load(track, rooms)
  share_out(track, fit.load.limits_for(rooms), rates_of(rooms), fit.latest)
}
