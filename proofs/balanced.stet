part of balanced

// The ruler's cuttings are the ones that the caller's own lists allow.
proof fn ruler_agrees(ruler: Ruler, weights: [Int], required: [Int], banned: [Int], limit: Int) {
  require ruler.describes(weights, required, banned)
  claim every bounds: List<Int> {
    ruler.is_cutting(bounds, limit)
      == (is_allowed(bounds, weights.size, required, banned) and is_within(bounds, weights, limit))
  }
}
