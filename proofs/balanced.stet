part of balanced

// The ruler's cuttings are the ones that the caller's own lists allow.
proof fn ruler_agrees(ruler: Ruler, weights: [Int], required: [Int], banned: [Int], limit: Int) {
  require ruler.describes(weights, required, banned)
  claim every bounds: List<Int> {
    ruler.is_cutting(bounds, limit)
      == (is_allowed(bounds, weights.size, required, banned) and is_within(bounds, weights, limit))
  }
}

proof fn ruler_always_agrees(ruler: Ruler, weights: [Int], required: [Int], banned: [Int]) {
  require ruler.describes(weights, required, banned)
  claim every bounds: List<Int> {
    every limit: Int {
      ruler.is_cutting(bounds, limit)
        == (is_allowed(bounds, weights.size, required, banned)
          and is_within(bounds, weights, limit))
    }
  }

  claim every bounds: List<Int> {
    ruler.is_cutting(bounds, ruler.total()) == is_allowed(bounds, weights.size, required, banned)
  }
}

// Finds a required place among the bounds, searching on from the index `from`.
spec fn bound_index(ruler: Ruler, bounds: [Int], place: Int, from: Int) -> Int {
  require ruler.is_cutting(bounds, ruler.total()), 0 <= from < bounds.size
  require 0 <= bounds[from] <= place < ruler.end(), ruler.marks[place] == :required
  claim 0 <= result < bounds.size - 1 and bounds[result] == place
  decreases bounds.size - from

  if bounds[from] == place { from } else { bound_index(ruler, bounds, place, from + 1) }
}
