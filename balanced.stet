// Cuts a weighted list into consecutive pieces so that the heaviest is as light as possible.
//
// Cuts are named by place. Place p is just before items[p], so a cut there starts a piece with that
// item. A place may be anything from 0 to items.size, but the two ends have no effect.
//
// Pieces may have unequal room. The first piece has rooms[0], and so on, starting again when the
// rooms run out. With none, every room is 1. A piece's load is its weight divided by its room.

pub module

must not panic
must terminate
must be proved

import ./costs { piece_weight, same_run, squared, squares, squares_to, total_at }
import ./delaying { delay_cuts, have_same_totals, is_latest_like, same_totals_are_as_good }
import ./lowering { keeps }
import ./packing { is_heavy_stretch }
import ./problem
import ./reaching { is_route, is_unreached_stretch, limit_of, phase_of }
import ./rooms { Load, Room, Rooms }
import ./ruler { Ruler }
import ./splitting { is_count_out_of_reach, is_evenest_without_rooms }
import ./spreading { is_best_cutting, is_evenest_in_rooms, is_lightest, is_lowest_in, scaled_to }
import ./terms {
  are_valid_rooms, is_allowed, is_allowed_so_far, is_at_most, is_stretch, is_valid_input, is_within,
  keeps_load, names_bad_input, names_bad_room, names_heavy_stretch, names_impossible_count,
  names_unreached_stretch, room_of, room_product, scaled_square, unevenness, unevenness_in,
}

part promises, proofs/balanced, proofs/loads, proofs/routes

pub type Problem = problem.Problem

// A piece borrows its items from the list that was cut. `start` is the index there of its first.
pub data Piece<T> { start: Size, items: [T], weight: Int, room: Int = 1 }

// Cuts the items into `count` pieces, so that the highest load is as low as possible. Of the
// cuttings that do that, it returns one with the least sum of weight squared divided by room, which
// is the most even.
//
// With `weightless_with_previous`, items that weigh 0 and would open a piece close the piece before
// instead, as far as they can without emptying a piece, or going against `required` or `banned`.
//
// The claims come first, in words that promises.stet and terms.stet define, and the work follows.
pub fn split<T>(
  items: [T],
  count: Int,
  weight_of: fn(T) -> Int,
  required: [Int] = [],
  banned: [Int] = [],
  rooms: [Int] = [],
  weightless_with_previous: Bool = false,
) -> List<Piece<T>> fails Problem {
  spec weights = items.map(weight_of)
  spec scale = room_product(rooms, count)
  spec are_rooms_equal = every room in rooms { room == rooms[0] }

  claim never panics
  claim terminates

  // It's refused only if it has to be, and then it says why.
  claim succeeds == can_be_split(weights, count, required, banned, rooms)
  claim if fails why {
    names_bad_input(why, weights, required, banned)
      or names_bad_room(why, rooms)
      or names_impossible_count(why, count, items.size, required, banned)
  }

  // The pieces make up the list, as demanded, and have the lowest possible highest load.
  claim if succeeds {
    result.size == count
      and are_pieces_of(result, items, weights)
      and have_rooms(result, rooms)
      and meet_demands(result, items.size, required, banned)
      and are_lowest(result, weights, required, banned, rooms)
  }

  // No allowed cutting into that many pieces is more even, unless its highest load is higher.
  claim if succeeds {
    every bounds: List<Int> {
      if bounds.size - 1 == count
          and is_allowed(bounds, items.size, required, banned)
          and result.any(piece => keeps_load(bounds, weights, rooms, piece.weight, piece.room)) {
        result.sum(piece => scaled_square(piece.weight, piece.room, scale))
          <= unevenness_in(bounds, weights, rooms, scale)
      }
    }
  }

  // The next two are for equal rooms or none, and speak of weights alone. They follow from those
  // above, but only with lemmas that a caller can't use, so a caller's own proofs need them.
  claim if succeeds and are_rooms_equal {
    are_lightest(result, weights, required, banned)
      and is_each_cut_fair(result, weights, required, banned)
  }

  claim if succeeds and are_rooms_equal {
    every bounds: List<Int> {
      if bounds.size - 1 == count
          and is_allowed(bounds, items.size, required, banned)
          and result.any(piece => is_within(bounds, weights, piece.weight)) {
        result.sum(piece => piece.weight * piece.weight) <= unevenness(bounds, weights)
      }
    }
  }

  // The option moves what it can, and has no say in what the pieces weigh.
  claim if succeeds and weightless_with_previous {
    is_each_cut_late(result, weights, required, banned)
  }

  claim if succeeds {
    every i, piece in result {
      piece.weight == chosen_weight(weights, count, required, banned, rooms, i)
    }
  }

  ruler = Ruler.new(items.map(weight_of), required, banned)
  checked_rooms = Rooms.new(rooms)
  proof ruler_always_agrees(ruler, weights, required, banned)

  bounds = best_bounds(ruler, checked_rooms, count, weightless_with_previous)
  spans = splitting.spans_of(ruler, bounds)
  pieces = List.filled_by(spans.size, i => {
    (span, room) = (spans[i], checked_rooms.of(i))
    Piece { start: span.start, items: items[span.start..span.end], weight: span.weight, room }
  })

  proof promises_are_kept(
    ruler, checked_rooms, bounds, pieces, items, weights, required, banned, rooms,
  )
  pieces
}

// Returns the fewest pieces that the items can be cut into, if no load may be over the limit.
pub fn fewest_pieces<T>(
  items: [T],
  limit: Int,
  weight_of: fn(T) -> Int,
  required: [Int] = [],
  banned: [Int] = [],
  rooms: [Int] = [],
) -> Size fails Problem {
  spec weights = items.map(weight_of)

  claim never panics
  claim terminates

  // That many pieces will do, and no fewer would.
  claim if succeeds {
    any bounds: List<Int> {
      is_allowed(bounds, items.size, required, banned)
        and keeps_load(bounds, weights, rooms, limit, 1)
        and bounds.size - 1 == result
    }
  }

  claim every bounds: List<Int> {
    if is_valid_input(weights, required, banned)
        and are_valid_rooms(rooms)
        and is_allowed(bounds, items.size, required, banned)
        and keeps_load(bounds, weights, rooms, limit, 1) {
      succeeds and result <= bounds.size - 1
    }
  }

  claim if succeeds {
    is_valid_input(weights, required, banned) and are_valid_rooms(rooms)
  }

  claim if fails why {
    names_bad_input(why, weights, required, banned)
      or names_bad_room(why, rooms)
      or names_heavy_stretch(why, weights, banned, rooms, limit)
      or names_unreached_stretch(why, weights, required, banned, rooms, limit)
  }

  ruler = Ruler.new(items.map(weight_of), required, banned)
  checked_rooms = Rooms.new(rooms)
  load = Load { weight: limit, room: 1 }
  limits = load.limits_for(checked_rooms.cycle)
  proof routes_agree(ruler, checked_rooms, load, limits, weights, required, banned, rooms)
  proof stretches_agree(ruler, checked_rooms, load, limits, weights, required, banned, rooms)
  reaching.fewest_pieces(ruler, limits)
}

// Returns the bounds of the pieces, with the cuts moved past weightless items if `is_delayed`.
fn best_bounds(ruler: Ruler, rooms: Rooms, count: Int, is_delayed: Bool) -> List<Int> {
  claim if succeeds { is_best_cutting(ruler, rooms, count, result) }
  claim if succeeds {
    have_same_totals(ruler, spreading.spread(ruler, rooms, count), result)
  }

  claim if succeeds and is_delayed { is_latest_like(ruler, result, result) }
  claim if fails problem { is_count_out_of_reach(ruler, problem, count) }

  best = spreading.spread(ruler, rooms, count)
  if not is_delayed { return best }

  delayed = delay_cuts(ruler, best)
  proof same_totals_are_as_good(ruler, rooms, count, best, delayed)
  delayed
}

// What a piece weighs. A caller needn't look inside this. All that matters is what it's given, so
// two calls with the same weights agree, whatever their items are and however the option is set.
pub spec fn chosen_weight(
  weights: [Int],
  count: Int,
  required: [Int],
  banned: [Int],
  rooms: [Int],
  piece: Int,
) -> Int fails Problem {
  ruler = Ruler.new(weights, required, banned)
  piece_weight(ruler, spreading.spread(ruler, Rooms.new(rooms), count), piece + 1)
}
