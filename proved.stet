// This file is only here for its proofs. A generic function's claims are proved for the item types
// and weight functions that the package gives it, so this gives it numbers and texts, and weighs
// them on a scale that could say anything.
import ./balanced { Piece, fewest_pieces, split }
import ./terms { are_valid_rooms, is_allowed, is_valid_input, keeps_load, room_of }

// Nothing provides this port, so a proof knows only that the same item always weighs the same. That
// makes it stand for every weight function that has no effects.
pub port Scale {
  weigh_number(number: Int) pure -> Int
  weigh_text(text: Str) pure -> Int
}

pub fn split_numbers(
  numbers: [Int],
  count: Int,
  required: [Int],
  banned: [Int],
  rooms: [Int],
) -> List<Piece<Int>> {
  split(numbers, count, Scale.weigh_number, required, banned, rooms)
}

pub fn split_texts(
  texts: [Text],
  count: Int,
  required: [Int],
  banned: [Int],
  rooms: [Int],
) -> List<Piece<Text>> {
  split(texts, count, text => Scale.weigh_text(text), required, banned, rooms)
}

pub fn count_texts(
  texts: [Text],
  limit: Int,
  required: [Int],
  banned: [Int],
  rooms: [Int],
) -> Size {
  fewest_pieces(texts, limit, text => Scale.weigh_text(text), required, banned, rooms)
}

// The two calls agree: splitting into the fewest pieces for a limit succeeds, and keeps that limit.
pub fn split_under(
  numbers: [Int],
  limit: Int,
  required: [Int],
  banned: [Int],
  rooms: [Int],
) -> List<Piece<Int>>? {
  spec weights = numbers.map(Scale.weigh_number)

  claim succeeds
    and if result is some(pieces) {
      every i, piece in pieces { piece.weight <= limit * room_of(rooms, i) }
    }

  // It only gives up when no cutting would keep the limit, or the input is invalid.
  claim every bounds: List<Int> {
    if is_valid_input(weights, required, banned)
        and are_valid_rooms(rooms)
        and is_allowed(bounds, numbers.size, required, banned)
        and keeps_load(bounds, weights, rooms, limit, 1) {
      succeeds and result is not none
    }
  }

  count = fewest_pieces(numbers, limit, Scale.weigh_number, required, banned, rooms) catch _ {
    return none
  }

  split(numbers, count, Scale.weigh_number, required, banned, rooms)
}
