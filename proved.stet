// This file is only here for its proofs. A generic function's claims are proved for the item types
// and weight functions that the package gives it, so this gives it numbers and texts.
import ./balanced { Piece, fewest_pieces, split }

pub fn split_numbers(
  weights: [Int],
  count: Int,
  required: [Int],
  banned: [Int],
) -> List<Piece<Int>> {
  split(weights, count, weight => weight, required, banned)
}

pub fn split_texts(texts: [Text], count: Int, required: [Int], banned: [Int]) -> List<Piece<Text>> {
  split(texts, count, text => text.size, required, banned)
}

// The two calls agree: splitting into the fewest pieces for a limit succeeds, and keeps that limit.
pub fn split_under(
  weights: [Int],
  limit: Int,
  required: [Int],
  banned: [Int],
) -> List<Piece<Int>>? {
  claim succeeds
    and if result is some(pieces) {
      every piece in pieces { piece.weight <= limit }
    }

  count = fewest_pieces(weights, limit, weight => weight, required, banned) catch _ { return none }
  split(weights, count, weight => weight, required, banned)
}
