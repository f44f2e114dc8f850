part of balanced

// The ruler's cuttings are the ones that the caller's own lists allow.
proof fn ruler_agrees(ruler: Ruler, weights: [Int], required: [Int], banned: [Int], limit: Int) {
  require ruler.describes(weights, required, banned)
  claim every bounds: List<Int> {
    ruler.is_cutting(bounds, limit)
      == (is_allowed(bounds, weights.size, required, banned) and is_within(bounds, weights, limit))
  }
}

proof fn ruler_always_agrees(ruler: Ruler, weights: [Int], required: [Int], banned: [Int]) {
  require ruler.describes(weights, required, banned)
  claim every bounds: List<Int> {
    every limit: Int {
      ruler.is_cutting(bounds, limit)
        == (is_allowed(bounds, weights.size, required, banned)
          and is_within(bounds, weights, limit))
    }
  }

  claim every bounds: List<Int> {
    ruler.is_cutting(bounds, ruler.total()) == is_allowed(bounds, weights.size, required, banned)
  }
}

// Finds a required place among the bounds, searching on from the index `from`.
spec fn bound_index(ruler: Ruler, bounds: [Int], place: Int, from: Int) -> Int {
  require ruler.is_cutting(bounds, ruler.total()), 0 <= from < bounds.size
  require 0 <= bounds[from] <= place < ruler.end(), ruler.marks[place] == :required
  claim 0 <= result < bounds.size - 1 and bounds[result] == place
  decreases bounds.size - from

  if bounds[from] == place { from } else { bound_index(ruler, bounds, place, from + 1) }
}

// The ruler measures evenness as the caller's own weights do.
proof fn squares_agree(ruler: Ruler, weights: [Int], required: [Int], banned: [Int]) {
  require ruler.describes(weights, required, banned)
  claim every bounds: List<Int> {
    if ruler.is_cutting(bounds, ruler.total()) {
      squares(ruler, bounds) == unevenness(bounds, weights)
    }
  } by {
    squares_agree_to(ruler, weights, required, banned, bounds, bounds.size - 1)
  }
}

proof fn squares_agree_to(
  ruler: Ruler,
  weights: [Int],
  required: [Int],
  banned: [Int],
  bounds: [Int],
  count: Int,
) {
  require ruler.describes(weights, required, banned)
  require ruler.is_cutting(bounds, ruler.total()), 0 <= count < bounds.size
  claim squares_to(ruler, bounds, count) == unevenness(bounds[..count + 1], weights)
  decreases count

  if count > 0 {
    squares_agree_to(ruler, weights, required, banned, bounds, count - 1)
  }
}

proof fn pieces_have_squares<T>(ruler: Ruler, bounds: [Int], pieces: [Piece<T>], count: Int) {
  require bounds.size == pieces.size + 1, 0 <= count <= pieces.size
  require every i, piece in pieces {
    piece.weight == total_at(ruler, bounds[i + 1]) - total_at(ruler, bounds[i])
  }

  claim pieces[..count].sum(piece => piece.weight * piece.weight)
    == squares_to(ruler, bounds, count)
  decreases count

  if count > 0 { pieces_have_squares(ruler, bounds, pieces, count - 1) }
}
