import ./tests/model { Case, Entries, random_rooms, room_at }
import ./packing { cut_everywhere }
import ./ruler { Ruler }

type SmallLimit = Int where 0 <= it <= 40
type Limits = List<SmallLimit> where 1 <= it.size <= 5

test "the earliest and the latest cutting enclose every other" (entries: Entries, small: Limits) {
  (given, limits) = (Case.of(entries), small.map(limit => Int(limit)))
  whole = Ruler.new(given.weights, given.required, given.banned)
  places = cut_everywhere(whole)
  ruler = whole.only_at(places)
  track = Track.new(ruler)

  // The same cuttings of items that each weigh 1 give the sizes of the pieces.
  sizes = Case { ..given, weights: List.filled(given.weights.size, 1) }.cuttings()
  var within = List<List<Int>>()
  for at, pieces in given.cuttings() {
    if pieces.size == limits.size and (every i, weight in pieces { weight <= limits[i] }) {
      within.push(List.filled_by(limits.size + 1, i => sizes[at][..i].sum()))
    }
  }

  latest = latest_cutting(track, limits, loosest_ceilings(ruler, limits.size)) else {
    expect within.is_empty()
    return
  }

  earliest = earliest_cutting(ruler, limits)
  expect within.has(earliest.map(bound => places[bound]))
  expect within.has(latest.map(bound => places[bound]))
  for bounds in within {
    expect every i, bound in bounds { places[earliest[i]] <= bound <= places[latest[i]] }
  }
}

// Lists this long have chains of pieces that take several sweeps.
test "longer lists have a cutting just when a search that skips no place finds one" (seed: u64) {
  (given, rooms) = (Case { ..Case.random(seed, 60), banned: [] }, random_rooms(seed))
  ruler = Ruler.new(given.weights, given.required, [])
  limit = 1 + (given.weights.max() else 0) / rooms[each(0, 1)]
  for count, reached in given.places_reached(limit, rooms) {
    if count == 0 { continue }

    limits = List.filled_by(count, i => limit * room_at(rooms, i))
    latest = latest_cutting(Track.new(ruler), limits, loosest_ceilings(ruler, count))
    expect (latest is not none) == reached.has(ruler.end())
    if latest is some(bounds) {
      expect every i, weight in given.weights_between(bounds) {
        bounds[i] < bounds[i + 1] and weight <= limits[i]
      }
    }
  }
}

test "earlier pieces stop short, so that a small limit gets a light item" {
  ruler = Ruler.new([5, 1, 5, 5, 5], [], [])
  expect latest_cutting(Track.new(ruler), [20, 1, 20], [0, 5, 5, 5]) == [0, 1, 2, 5]
  expect latest_cutting(Track.new(ruler), [20, 1, 14], [0, 5, 5, 5]) is none
}
