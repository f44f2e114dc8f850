import ./model { Case, Entries }
import ./ruler { Ruler }

type SmallLimit = Int where 0 <= it <= 40
type Limits = List<SmallLimit> where 1 <= it.size <= 5

test "the latest cutting and the floors enclose every cutting" (entries: Entries, small: Limits) {
  (given, limits) = (Case.of(entries), small.map(limit => Int(limit)))
  ruler = Ruler.new(given.weights, given.required, given.banned)
  track = Track.new(ruler)

  // The same cuttings of items that each weigh 1 give the sizes of the pieces.
  sizes = Case { ..given, weights: List.filled(given.weights.size, 1) }.cuttings()
  var within = List<List<Int>>()
  for at, pieces in given.cuttings() {
    if pieces.size == limits.size and (every i, weight in pieces { weight <= limits[i] }) {
      within.push(List.filled_by(limits.size + 1, i => sizes[at][..i].sum()))
    }
  }

  ceilings = List<Int>.filled_by(limits.size + 1, i => if i == 0 { 0 } else { ruler.end() })
  latest = latest_cutting(track, limits, ceilings) else {
    expect within.is_empty()
    return
  }

  earliest = floors(track, limits)
  expect within.has(latest)
  expect within.all(bounds => every i, bound in bounds { earliest[i] <= bound <= latest[i] })
}

test "earlier pieces stop short, so that a small limit gets a light item" {
  ruler = Ruler.new([5, 1, 5, 5, 5], [], [])
  expect latest_cutting(Track.new(ruler), [20, 1, 20], [0, 5, 5, 5]) == [0, 1, 2, 5]
  expect latest_cutting(Track.new(ruler), [20, 1, 14], [0, 5, 5, 5]) is none
}
