// Cuts a list into a given number of pieces, which take their rooms in turn.
import ./costs { piece_weight, squared, squares_to }
import ./fitting { earliest_cutting, is_no_later }
import ./lowering { cutting_keeps_higher, keeps, limits_agree, lowest_load }
import ./packing { skips_only_banned }
import ./problem { Problem }
import ./rates { Rates, divides, divides_product, is_rate, quotient_is_rate }
import ./rooms { Load, Room, Rooms }
import ./ruler { Ruler }
import ./sharing { cost_to, share_out }
import ./splitting { best_cutting, extremes_for, is_count_out_of_reach, is_evenest_without_rooms }
import ./terms { is_at_most, room_of, room_product, scaled_square }
import ./track { Track }

part proofs/merging, proofs/spreading

// Returns the bounds of the pieces.
pub fn spread(ruler: Ruler, rooms: Rooms, count: Int) -> List<Int> fails Problem {
  spec given = rooms.first(count)
  spec scale = room_product(rooms.cycle, count)

  claim if succeeds { is_best_cutting(ruler, rooms, count, result) }
  claim if fails problem { is_count_out_of_reach(ruler, problem, count) }

  proof rooms_divide_product(rooms, count)

  // With equal rooms, the loads are in proportion to the weights, and there's a much faster way.
  if rooms.are_equal_for(count) {
    level = best_cutting(ruler, count)
    proof lightest_is_lowest(ruler, given, rooms.cycle[0], level)
    proof equal_rooms_keep_evenness(ruler, given, rooms.cycle[0], scale, level)
    return level
  }

  // This refuses the same counts as equal rooms do.
  extremes = extremes_for(ruler, count)
  if extremes.only_cutting(count) is some(only) { return only }

  own_rooms = List.filled_by(count, i => rooms.of(i))
  prove own_rooms == given
  best_in_rooms(ruler, extremes.finest, own_rooms)
}

// `places` has every place that may be cut, and there's one room for each piece.
fn best_in_rooms(ruler: Ruler, places: [Int], rooms: [Room]) -> List<Int> {
  proved require ruler.is_cutting(places, ruler.total()) and skips_only_banned(ruler, places)
  proved require rooms.size >= 1 and ruler.has_cutting(rooms.size)
  claim is_best_in(ruler, rooms, result)

  // The search and the table only see the places that may be cut, so the others cost them nothing.
  merged = ruler.only_at(places)
  proof merging_keeps_count(ruler, places, merged, rooms.size)
  best = best_without_bans(Track.new(merged), rooms)
  bounds = best.map(bound => places[bound])
  proof merging_keeps_best(ruler, places, merged, rooms, best, bounds)
  bounds
}

fn best_without_bans(track: Track, rooms: [Room]) -> List<Int> {
  proved require track.ruler.has_no_bans()
  proved require rooms.size >= 1 and track.ruler.has_cutting(rooms.size)
  claim is_best_in(track.ruler, rooms, result)

  fit = lowest_load(track, rooms)
  limits = fit.load.limits_for(rooms)
  proof limits_agree(track.ruler, rooms, fit.load, limits)
  (earliest, latest) = (earliest_cutting(track.ruler, limits), fit.latest)

  // A piece that can't move makes no cutting more even than another. Taking its room as 1 keeps the
  // exact sums from growing wider on its account.
  rates = Rates.new(List<Room>.filled_by(rooms.size, i => {
    if earliest[i] == latest[i] and earliest[i + 1] == latest[i + 1] { 1 } else { rooms[i] }
  }))

  bounds = share_out(track.ruler, limits, rates, earliest, latest)
  proof moving_pieces_are_rated(track.ruler, rooms, fit.load, rates, earliest, latest)
  proof cheapest_is_evenest(track.ruler, rooms, fit.load, rates, bounds)
  bounds
}

// It's the lowest and the evenest, and with equal rooms, that's so by weight alone too.
pub spec fn is_best_cutting(ruler: Ruler, rooms: Rooms, count: Int, bounds: [Int]) -> Bool {
  given = rooms.first(count)
  bounds.size - 1 == count
    and ruler.is_cutting(bounds, ruler.total())
    and is_lowest_in(ruler, given, bounds)
    and is_evenest_in_rooms(ruler, given, room_product(rooms.cycle, count), bounds)
    and (not rooms.are_equal_for(count)
      or (is_lightest(ruler, bounds) and is_evenest_without_rooms(ruler, bounds)))
}

spec fn is_best_in(ruler: Ruler, rooms: [Room], bounds: [Int]) -> Bool {
  bounds.size - 1 == rooms.size
    and ruler.is_cutting(bounds, ruler.total())
    and is_lowest_in(ruler, rooms, bounds)
    and every scale: WideInt { is_evenest_if_common_multiple(ruler, rooms, scale, bounds) }
}

// It keeps any limit on the weight that a cutting into as many pieces keeps.
pub spec fn is_lightest(ruler: Ruler, bounds: [Int]) -> Bool {
  every other: List<Int> {
    every limit: Int {
      if ruler.is_cutting(other, limit) and other.size == bounds.size {
        ruler.is_cutting(bounds, limit)
      }
    }
  }
}

// It keeps any load that a cutting into these rooms keeps.
pub spec fn is_lowest_in(ruler: Ruler, rooms: [Room], bounds: [Int]) -> Bool {
  every other: List<Int> {
    every limit: Int {
      every per: Int {
        if per >= 1 and keeps(ruler, rooms, other, limit, per) {
          keeps(ruler, rooms, bounds, limit, per)
        }
      }
    }
  }
}

// A cutting into these rooms is no more even, unless it has a load that's higher than them all.
pub spec fn is_evenest_in_rooms(ruler: Ruler, rooms: [Room], scale: Int, bounds: [Int]) -> Bool {
  every other: List<Int> {
    every i in 1..rooms.size + 1 {
      if keeps(ruler, rooms, other, piece_weight(ruler, bounds, i), rooms[i - 1]) {
        scaled_to(ruler, rooms, scale, bounds, rooms.size)
          <= scaled_to(ruler, rooms, scale, other, rooms.size)
      }
    }
  }
}

// The sum of weight squared divided by room, for the first `count` pieces, times the scale.
pub spec fn scaled_to(ruler: Ruler, rooms: [Room], scale: Int, bounds: [Int], count: Int) -> Int {
  decreases count

  if not (0 < count <= rooms.size) { return 0 }
  scaled_to(ruler, rooms, scale, bounds, count - 1)
    + scaled_square(piece_weight(ruler, bounds, count), rooms[count - 1], scale)
}
