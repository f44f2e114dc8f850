import ./tests/model { Case, Entries }

fn delayed(weights: [Int], bounds: [Int], required: [Int] = [], banned: [Int] = []) -> List<Int> {
  delay_cuts(Ruler.new(weights, required, banned), bounds)
}

test "a cut moves past weightless items, and no others" {
  expect delayed([0, 7, 0, 0, 1, 7, 0], [0, 2, 5, 7]) == [0, 4, 5, 7]
  expect delayed([], [0]) == [0]
}

test "a piece that weighs nothing keeps one item" {
  expect delayed([5, 0, 0, 0, 5], [0, 1, 2, 5]) == [0, 3, 4, 5]
  expect delayed([5, 0, 0], [0, 1, 3]) == [0, 2, 3]
  expect delayed([0, 0, 0, 0], [0, 1, 2, 4]) == [0, 2, 3, 4]
}

test "a cut passes over banned places, but doesn't stop at one" {
  expect delayed([5, 0, 0, 5], [0, 1, 4], banned: [2]) == [0, 3, 4]
  expect delayed([5, 0, 0, 5], [0, 1, 4], banned: [3]) == [0, 2, 4]
  expect delayed([5, 0, 0, 5], [0, 1, 4], banned: [2, 3]) == [0, 1, 4]
}

test "a cut only leaves a required place if another takes it over" {
  expect delayed([5, 0, 0, 5], [0, 2, 4], required: [2]) == [0, 2, 4]
  expect delayed([5, 0, 0, 5], [0, 1, 2, 4], required: [2]) == [0, 2, 3, 4]
}

test "any cutting becomes the latest of those with the same weights" (entries: Entries) {
  given = Case.of(entries).mostly_weightless()
  cuttings = given.allowed_bounds().map(bounds => (copy bounds, given.weights_between(bounds)))
  for (bounds, weights) in cuttings {
    found = delayed(given.weights, bounds, given.required, given.banned)
    expect cuttings.has((found, weights))
    for (rival, rival_weights) in cuttings {
      if rival_weights == weights {
        expect every i, place in rival { place <= found[i] }
      }
    }
  }
}
