// Cuts a weighted list into consecutive pieces so that the heaviest is as light as possible.
//
// Cuts are named by place. Place p is just before items[p], so a cut there starts a piece with that
// item. A place may be anything from 0 to items.size, but the two ends have no effect.
//
// Pieces may have unequal room. The first piece has rooms[0], and so on, starting again when the
// rooms run out. With none, every room is 1. A piece's load is its weight divided by its room.

pub module

must not panic
must terminate
must be proved

import ./costs { piece_weight, same_run, squared, squares, squares_to, total_at }
import ./delaying { delay_cuts, have_same_totals, is_latest_like, same_totals_are_as_good }
import ./lowering { keeps }
import ./packing { is_heavy_stretch }
import ./problem
import ./reaching { is_route, is_unreached_stretch, limit_of, phase_of }
import ./rooms { Load, Room, Rooms }
import ./ruler { Ruler }
import ./splitting { is_evenest_without_rooms }
import ./spreading { is_evenest_in_rooms, is_lowest_in, scaled_to }
import ./terms {
  are_valid_rooms, is_allowed, is_allowed_so_far, is_at_most, is_stretch, is_valid_input, is_within,
  keeps_load, names_bad_input, names_bad_room, names_heavy_stretch, names_impossible_count,
  names_unreached_stretch, room_of, room_product, scaled_square, unevenness, unevenness_in,
}

part proofs/balanced, proofs/loads, proofs/routes

pub type Problem = problem.Problem

// A piece borrows its items from the list that was cut. `start` is the index there of its first.
pub data Piece<T> { start: Size, items: [T], weight: Int, room: Int = 1 }

// Cuts the items into `count` pieces, so that the highest load is as low as possible. Of the
// cuttings that do that, it returns one with the least sum of weight squared divided by room, which
// is the most even.
//
// With `weightless_with_previous`, items that weigh 0 and would open a piece close the piece before
// instead, as far as they can without emptying a piece, or going against `required` or `banned`.
pub fn split<T>(
  items: [T],
  count: Int,
  weight_of: fn(T) -> Int,
  required: [Int] = [],
  banned: [Int] = [],
  rooms: [Int] = [],
  weightless_with_previous: Bool = false,
) -> List<Piece<T>> fails Problem {
  spec weights = items.map(weight_of)
  spec scale = room_product(rooms, count)
  spec are_rooms_equal = every room in rooms { room == rooms[0] and room >= 1 }

  claim never panics
  claim terminates

  claim if succeeds {
    result.size == count and are_pieces_of(result, items, weights)
  }

  claim if succeeds {
    every i, piece in result { piece.room == room_of(rooms, i) }
  }

  // Each required cut is made, and no banned one is.
  claim if succeeds {
    every place in 1..items.size {
      if result.any(piece => piece.start == place) {
        not banned.has(place)
      } else {
        not required.has(place)
      }
    }
  }

  // If any allowed cutting into that many pieces has no load over limit / per, nor has the result.
  claim every bounds: List<Int> {
    every limit: Int {
      every per: Int {
        if is_valid_input(weights, required, banned)
            and are_valid_rooms(rooms)
            and per >= 1
            and bounds.size - 1 == count
            and is_allowed(bounds, items.size, required, banned)
            and keeps_load(bounds, weights, rooms, limit, per) {
          succeeds and every piece in result { is_at_most(piece.weight, piece.room, limit, per) }
        }
      }
    }
  }

  // No allowed cutting into that many pieces is more even, unless its highest load is higher.
  claim if succeeds {
    every bounds: List<Int> {
      if bounds.size - 1 == count
          and is_allowed(bounds, items.size, required, banned)
          and result.any(piece => keeps_load(bounds, weights, rooms, piece.weight, piece.room)) {
        result.sum(piece => scaled_square(piece.weight, piece.room, scale))
          <= unevenness_in(bounds, weights, rooms, scale)
      }
    }
  }

  // The next three are for equal rooms, or none, and speak only of weights.
  // If any allowed cutting into that many pieces keeps some limit, then so does the result.
  claim every bounds: List<Int> {
    every limit: Int {
      if is_valid_input(weights, required, banned)
          and are_rooms_equal
          and bounds.size - 1 == count
          and is_allowed(bounds, items.size, required, banned)
          and is_within(bounds, weights, limit) {
        succeeds and every piece in result { piece.weight <= limit }
      }
    }
  }

  // No allowed cutting into that many pieces is more even, unless its heaviest piece is heavier.
  claim if succeeds and are_rooms_equal {
    every bounds: List<Int> {
      if bounds.size - 1 == count
          and is_allowed(bounds, items.size, required, banned)
          and result.any(piece => is_within(bounds, weights, piece.weight)) {
        result.sum(piece => piece.weight * piece.weight) <= unevenness(bounds, weights)
      }
    }
  }

  // Nobody is left with a load that moving one cut would have lightened, by sharing it more fairly
  // with a neighbor.
  claim if succeeds and are_rooms_equal { is_each_cut_fair(result, weights, required, banned) }

  // With the option on, a weightless item only opens a later piece if it has to.
  claim if succeeds and weightless_with_previous {
    is_each_cut_late(result, weights, required, banned)
  }

  // The weights are those of a cutting that's chosen without the option. proved.stet uses this to
  // compare a call that has it on with one that has it off.
  claim if succeeds {
    plain = Ruler.new(weights, required, banned)
    chosen = spreading.spread(plain, Rooms.new(rooms), count)
    every i, piece in result { piece.weight == piece_weight(plain, chosen, i + 1) }
  }

  claim if succeeds {
    is_valid_input(weights, required, banned) and are_valid_rooms(rooms)
  }

  claim if fails why {
    names_bad_input(why, weights, required, banned)
      or names_bad_room(why, rooms)
      or names_impossible_count(why, count, items.size, required, banned)
  }

  ruler = Ruler.new(items.map(weight_of), required, banned)
  proof ruler_always_agrees(ruler, weights, required, banned)
  checked_rooms = Rooms.new(rooms)
  proof equal_rooms_agree(checked_rooms, rooms, count)
  best = spreading.spread(ruler, checked_rooms, count)
  spec found = best
  bounds = if weightless_with_previous { delay_cuts(ruler, best) } else { best }
  proof same_totals_are_as_good(
    ruler,
    checked_rooms.first(count),
    room_product(checked_rooms.cycle, count),
    found,
    bounds,
  )
  spans = splitting.spans_of(ruler, bounds)
  pieces = List.filled_by(spans.size, i => {
    (span, room) = (spans[i], checked_rooms.of(i))
    Piece { start: span.start, items: items[span.start..span.end], weight: span.weight, room }
  })

  proof pieces_agree(ruler, bounds, pieces, weights, required, banned)
  proof pieces_are_lowest(ruler, checked_rooms, bounds, pieces, weights, required, banned, rooms)
  proof pieces_are_evenest(ruler, checked_rooms, bounds, pieces, weights, required, banned, rooms)
  proof evenest_pieces_are_fair(ruler, bounds, pieces, weights, required, banned)
  proof latest_pieces_are_late(ruler, found, bounds, pieces, weights, required, banned)
  proof squares_agree(ruler, weights, required, banned)
  proof pieces_have_squares(ruler, bounds, pieces, count)
  pieces
}

// Returns the fewest pieces that the items can be cut into, if no load may be over the limit.
pub fn fewest_pieces<T>(
  items: [T],
  limit: Int,
  weight_of: fn(T) -> Int,
  required: [Int] = [],
  banned: [Int] = [],
  rooms: [Int] = [],
) -> Size fails Problem {
  spec weights = items.map(weight_of)

  claim never panics
  claim terminates

  // That many pieces will do, and no fewer would.
  claim if succeeds {
    any bounds: List<Int> {
      is_allowed(bounds, items.size, required, banned)
        and keeps_load(bounds, weights, rooms, limit, 1)
        and bounds.size - 1 == result
    }
  }

  claim every bounds: List<Int> {
    if is_valid_input(weights, required, banned)
        and are_valid_rooms(rooms)
        and is_allowed(bounds, items.size, required, banned)
        and keeps_load(bounds, weights, rooms, limit, 1) {
      succeeds and result <= bounds.size - 1
    }
  }

  claim if succeeds {
    is_valid_input(weights, required, banned) and are_valid_rooms(rooms)
  }

  claim if fails why {
    names_bad_input(why, weights, required, banned)
      or names_bad_room(why, rooms)
      or names_heavy_stretch(why, weights, banned, rooms, limit)
      or names_unreached_stretch(why, weights, required, banned, rooms, limit)
  }

  ruler = Ruler.new(items.map(weight_of), required, banned)
  checked_rooms = Rooms.new(rooms)
  load = Load { weight: limit, room: 1 }
  limits = load.limits_for(checked_rooms.cycle)
  proof routes_agree(ruler, checked_rooms, load, limits, weights, required, banned, rooms)
  proof stretches_agree(ruler, checked_rooms, load, limits, weights, required, banned, rooms)
  reaching.fewest_pieces(ruler, limits)
}

// The pieces follow one another through the whole list, none is empty, and each has the right
// weight.
pub spec fn are_pieces_of<T>(pieces: [Piece<T>], items: [T], weights: [Int]) -> Bool {
  if pieces.is_empty() { return items.is_empty() }

  pieces[0].start == 0 and every i, piece in pieces {
    end = if i + 1 < pieces.size { pieces[i + 1].start } else { items.size }
    piece.start < end <= min(items.size, weights.size)
      and identical(piece.items, items[piece.start..end])
      and piece.weight == weights[piece.start..end].sum()
  }
}

// No cut could move to a place that makes the heavier of the two pieces beside it lighter.
pub spec fn is_each_cut_fair<T>(
  pieces: [Piece<T>],
  weights: [Int],
  required: [Int],
  banned: [Int],
) -> Bool {
  every i in 1..pieces.size {
    (left, right) = (pieces[i - 1], pieces[i])
    end = if i + 1 < pieces.size { pieces[i + 1].start } else { weights.size }
    end <= weights.size and every place in left.start + 1..end {
      required.has(right.start)
        or banned.has(place)
        or max(weights[left.start..place].sum(), weights[place..end].sum())
          >= max(left.weight, right.weight)
    }
  }
}

// No cut could move later past items that weigh nothing, and still leave its piece an item.
pub spec fn is_each_cut_late<T>(
  pieces: [Piece<T>],
  weights: [Int],
  required: [Int],
  banned: [Int],
) -> Bool {
  every i in 1..pieces.size {
    start = pieces[i].start
    end = if i + 1 < pieces.size { pieces[i + 1].start } else { weights.size }
    end <= weights.size and every place in start + 1..end {
      required.has(start) or banned.has(place) or weights[start..place].sum() > 0
    }
  }
}
