// This file is only here for its proofs. A generic function's claims are proved for the item types
// and weight functions that the package gives it, so this gives it numbers and texts, and weighs
// them on a scale that could say anything.
import ./balanced { Piece, fewest_pieces, split }
import ./terms { is_allowed, is_valid_input, is_within }

// Nothing provides this port, so a proof knows only that the same item always weighs the same. That
// makes it stand for every weight function that has no effects.
pub port Scale {
  weigh_number(number: Int) pure -> Int
  weigh_text(text: Str) pure -> Int
}

pub fn split_numbers(
  numbers: [Int],
  count: Int,
  required: [Int],
  banned: [Int],
) -> List<Piece<Int>> {
  split(numbers, count, Scale.weigh_number, required, banned)
}

pub fn split_texts(texts: [Text], count: Int, required: [Int], banned: [Int]) -> List<Piece<Text>> {
  split(texts, count, text => Scale.weigh_text(text), required, banned)
}

pub fn count_texts(texts: [Text], limit: Int, required: [Int], banned: [Int]) -> Size {
  fewest_pieces(texts, limit, text => Scale.weigh_text(text), required, banned)
}

// The two calls agree: splitting into the fewest pieces for a limit succeeds, and keeps that limit.
pub fn split_under(
  numbers: [Int],
  limit: Int,
  required: [Int],
  banned: [Int],
) -> List<Piece<Int>>? {
  spec weights = numbers.map(Scale.weigh_number)

  claim succeeds
    and if result is some(pieces) {
      every piece in pieces { piece.weight <= limit }
    }

  // It only gives up when no cutting would keep the limit, or the input is invalid.
  claim every bounds: List<Int> {
    if is_valid_input(weights, required, banned)
        and is_allowed(bounds, numbers.size, required, banned)
        and is_within(bounds, weights, limit) {
      succeeds and result is not none
    }
  }

  count = fewest_pieces(numbers, limit, Scale.weigh_number, required, banned) catch _ {
    return none
  }

  split(numbers, count, Scale.weigh_number, required, banned)
}
