// This file is only here for its proofs. A generic function's claims are proved for the item types
// and weight functions that the package gives it, so this gives it numbers and texts, and weighs
// them by a port that could say anything.
import ./balanced { Piece, are_pieces_of, fewest_pieces, split }
import ./terms { are_valid_rooms, is_allowed, is_valid_input, keeps_load, room_of }

// Nothing provides this port, so a proof knows only that the same item always weighs the same. That
// makes it stand for every weight function that has no effects.
pub port Weigher {
  weigh_number(number: Int) pure -> Int
  weigh_text(text: Str) pure -> Int
}

pub fn split_numbers(
  numbers: [Int],
  count: Int,
  required: [Int],
  banned: [Int],
  rooms: [Int],
  weightless_with_previous: Bool,
) -> List<Piece<Int>> {
  split(numbers, count, Weigher.weigh_number, required, banned, rooms, weightless_with_previous)
}

pub fn split_texts(
  texts: [Text],
  count: Int,
  required: [Int],
  banned: [Int],
  rooms: [Int],
  weightless_with_previous: Bool,
) -> List<Piece<Text>> {
  split(
    texts,
    count,
    text => Weigher.weigh_text(text),
    required,
    banned,
    rooms,
    weightless_with_previous,
  )
}

pub fn count_texts(
  texts: [Text],
  limit: Int,
  required: [Int],
  banned: [Int],
  rooms: [Int],
) -> Size {
  fewest_pieces(texts, limit, text => Weigher.weigh_text(text), required, banned, rooms)
}

// The two calls agree: splitting into the fewest pieces for a limit succeeds, and keeps that limit.
pub fn split_under(
  numbers: [Int],
  limit: Int,
  required: [Int],
  banned: [Int],
  rooms: [Int],
  weightless_with_previous: Bool,
) -> List<Piece<Int>>? {
  spec weights = numbers.map(Weigher.weigh_number)

  claim succeeds
    and if result is some(pieces) {
      every i, piece in pieces { piece.weight <= limit * room_of(rooms, i) }
    }

  // It only gives up when no cutting would keep the limit, or the input is invalid.
  claim every bounds: List<Int> {
    if is_valid_input(weights, required, banned)
        and are_valid_rooms(rooms)
        and is_allowed(bounds, numbers.size, required, banned)
        and keeps_load(bounds, weights, rooms, limit, 1) {
      succeeds and result is not none
    }
  }

  count = fewest_pieces(numbers, limit, Weigher.weigh_number, required, banned, rooms) catch _ {
    return none
  }

  split(numbers, count, Weigher.weigh_number, required, banned, rooms, weightless_with_previous)
}

// Returns the pieces with `weightless_with_previous` off, and then on.
pub fn split_both_ways(
  numbers: [Int],
  count: Int,
  required: [Int],
  banned: [Int],
  rooms: [Int],
) -> (List<Piece<Int>>, List<Piece<Int>>) {
  spec weights = numbers.map(Weigher.weigh_number)

  // The option changes no piece's weight or room.
  claim if succeeds {
    (off, on) = result
    on.size == off.size
      and every i, piece in on { piece.weight == off[i].weight and piece.room == off[i].room }
  }

  // With no weightless items, it changes nothing.
  claim if succeeds and not weights.has(0) { identical(result.0, result.1) }

  off = split(numbers, count, Weigher.weigh_number, required, banned, rooms, false)
  on = split(numbers, count, Weigher.weigh_number, required, banned, rooms, true)
  proof if not weights.has(0) { weights_fix_pieces(off, on, numbers, weights) }
  (off, on)
}

// If every item has weight, the weights of the pieces say where each one starts.
proof fn weights_fix_pieces(off: [Piece<Int>], on: [Piece<Int>], numbers: [Int], weights: [Int]) {
  require are_pieces_of(off, numbers, weights), are_pieces_of(on, numbers, weights)
  require on.size == off.size, every i, piece in on { piece.weight == off[i].weight }
  require every weight in weights { weight > 0 }
  claim every i, piece in on {
    piece.start == off[i].start and identical(piece.items, off[i].items)
  }

  prove every i in 0..on.size { on[i].start == off[i].start } by {
    weights_fix_start(off, on, numbers, weights, i)
  }
}

proof fn weights_fix_start(
  off: [Piece<Int>],
  on: [Piece<Int>],
  numbers: [Int],
  weights: [Int],
  i: Int,
) {
  require are_pieces_of(off, numbers, weights), are_pieces_of(on, numbers, weights)
  require on.size == off.size, every j, piece in on { piece.weight == off[j].weight }
  require 0 <= i < on.size, every weight in weights { weight > 0 }
  claim on[i].start == off[i].start
  decreases i

  if i > 0 {
    weights_fix_start(off, on, numbers, weights, i - 1)
    weight_fixes_end(weights, on[i - 1].start, on[i].start, off[i].start)
  }
}

proof fn weight_fixes_end(weights: [Int], start: Int, end: Int, other: Int) {
  require every weight in weights { weight > 0 }
  require 0 <= start <= end <= weights.size, start <= other <= weights.size
  require weights[start..end].sum() == weights[start..other].sum()
  claim end == other
}
