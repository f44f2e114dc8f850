import ./tests/model { Case, Entries }

fn piece_weights(ruler: Ruler, bounds: [Int]) -> List<Int> {
  List.filled_by(bounds.size - 1, i => ruler.weight(bounds[i], bounds[i + 1]))
}

test "a higher price buys fewer pieces" {
  ruler = Ruler.new([2, 2, 2, 2], [], [])
  expect cheapest_cutting(ruler, 8, 7) == [0, 1, 2, 3, 4]
  expect cheapest_cutting(ruler, 8, 8) == [0, 2, 4]
  expect cheapest_cutting(ruler, 8, 64) == [0, 4]
  expect cheapest_cutting(ruler, 7, 64) == [0, 2, 4]
}

type Slack = Int where 0 <= it <= 30

test "no cutting is cheaper, or as cheap with fewer pieces" (
  entries: Entries,
  slack: Slack,
  price: u8,
) {
  given = Case.of(entries)
  cuttings = given.cuttings()
  limit = slack + (cuttings.filter_map(pieces => pieces.max()).min() else 0)
  rivals = cuttings.filter(pieces => pieces.all(weight => weight <= limit))

  ruler = Ruler.new(given.weights, given.required, given.banned)
  found = piece_weights(ruler, cheapest_cutting(ruler, limit, price))
  expect rivals.has(found)
  expect rivals.all(rival => (cost(found, price), found.size) <= (cost(rival, price), rival.size))
}

fn cost(pieces: [Int], price: Int) -> Int { pieces.sum(weight => weight * weight + price) }
