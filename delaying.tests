import ./balanced { split }
import ./model { Case, Entries, SmallRooms, random_rooms }

fn delayed(weights: [Int], bounds: [Int], required: [Int] = [], banned: [Int] = []) -> List<Int> {
  delay_cuts(Ruler.new(weights, required, banned), bounds)
}

test "a cut moves past weightless items, and no others" {
  expect delayed([0, 7, 0, 0, 1, 7, 0], [0, 2, 5, 7]) == [0, 4, 5, 7]
  expect delayed([], [0]) == [0]
}

test "a piece that weighs nothing keeps one item" {
  expect delayed([5, 0, 0, 0, 5], [0, 1, 2, 5]) == [0, 3, 4, 5]
  expect delayed([5, 0, 0], [0, 1, 3]) == [0, 2, 3]
  expect delayed([0, 0, 0, 0], [0, 1, 2, 4]) == [0, 2, 3, 4]
}

test "a cut passes over banned places, but doesn't stop at one" {
  expect delayed([5, 0, 0, 5], [0, 1, 4], banned: [2]) == [0, 3, 4]
  expect delayed([5, 0, 0, 5], [0, 1, 4], banned: [3]) == [0, 2, 4]
  expect delayed([5, 0, 0, 5], [0, 1, 4], banned: [2, 3]) == [0, 1, 4]
}

test "a cut only leaves a required place if another takes it over" {
  expect delayed([5, 0, 0, 5], [0, 2, 4], required: [2]) == [0, 2, 4]
  expect delayed([5, 0, 0, 5], [0, 1, 2, 4], required: [2]) == [0, 2, 3, 4]
}

test "any cutting becomes the latest of those with the same weights" (entries: Entries) {
  given = Case.of(entries).mostly_weightless()
  cuttings = given.allowed_bounds().map(bounds => (copy bounds, given.weights_between(bounds)))
  for (bounds, weights) in cuttings {
    found = delayed(given.weights, bounds, given.required, given.banned)
    expect cuttings.has((found, weights))
    for (rival, rival_weights) in cuttings {
      if rival_weights == weights {
        expect every i, place in rival { place <= found[i] }
      }
    }
  }
}

// Returns the items of each piece, with the option on.
fn cut(weights: [Int], count: Int, required: [Int] = [], banned: [Int] = []) -> List<List<Int>> {
  pieces = split(weights, count, n => n, required, banned, weightless_with_previous: true)
  pieces.map(piece => copy piece.items)
}

test "questions stay with their chapter, and each piece tells where it now starts" {
  pieces = split([12, 0, 9, 0, 21, 0, 17, 0, 4, 0], 3, n => n, weightless_with_previous: true)
  expect pieces.map(piece => copy piece.items) == [[12, 0, 9, 0], [21, 0], [17, 0, 4, 0]]
  expect pieces.map(piece => (piece.start, piece.weight)) == [(0, 21), (4, 21), (6, 21)]
}

test "with the option off or not given, a weightless item opens the next piece" {
  pages = [12, 0, 9, 0, 21, 0, 17, 0, 4, 0]
  pieces = split(pages, 3, n => n)
  expect pieces.map(piece => copy piece.items) == [[12, 0, 9], [0, 21], [0, 17, 0, 4, 0]]
  expect split(pages, 3, n => n, weightless_with_previous: false) == pieces
}

test "several in a row go together, and those at the very start stay in the first piece" {
  expect cut([7, 0, 0, 7, 0, 0, 0, 7], 3) == [[7, 0, 0], [7, 0, 0, 0], [7]]
  expect cut([0, 0, 5, 0, 5], 2) == [[0, 0, 5, 0], [5]]
}

test "the option works with rooms" {
  pages = [10, 0, 10, 0, 20, 0, 10, 0]
  pieces = split(pages, 3, n => n, rooms: [1, 3], weightless_with_previous: true)
  expect pieces.map(piece => copy piece.items) == [[10, 0], [10, 0, 20, 0], [10, 0]]
  expect pieces.map(piece => piece.room) == [1, 3, 1]
}

test "only a weight of exactly 0 is weightless" { expect cut([10, 1, 9], 2) == [[10], [1, 9]] }

test "a weightless item still counts toward the most pieces" {
  expect cut([3, 0, 4], 1) == [[3, 0, 4]]
  expect cut([3, 0, 4], 3) == [[3], [0], [4]]
  expect cut([3, 0, 4], 4) fails :too_many_pieces(4, 3)
}

test "required and banned cuts outrank the option" {
  expect cut([5, 0, 0, 5], 2, required: [1]) == [[5], [0, 0, 5]]
  expect cut([5, 0, 0, 5], 3, required: [2]) == [[5, 0], [0], [5]]
  expect cut([5, 0, 0, 5], 2, banned: [3]) == [[5, 0], [0, 5]]
}

test "a small room may hold only weightless items, unless the places before them are banned" {
  (pages, rooms) = ([12, 0, 9, 0, 21, 0, 17, 0], [30, 5, 30])
  free = split(pages, 3, n => n, rooms: rooms, weightless_with_previous: true)
  expect free.map(piece => copy piece.items) == [[12, 0, 9], [0], [21, 0, 17, 0]]

  held = split(pages, 3, n => n, [], [1, 3, 5, 7], rooms, weightless_with_previous: true)
  expect held.map(piece => copy piece.items) == [[12, 0], [9, 0], [21, 0, 17, 0]]
}

test "with the option on, each item is still weighed once, in order" {
  var weighed = List<Int>()
  pieces = split([1, 2, 3, 4], 2, item => {
    weighed.push(item)
    weighed.size % 2
  }, weightless_with_previous: true)

  expect pieces.map(piece => piece.start) == [0, 2] and weighed == [1, 2, 3, 4]
}

// Tries every count, from one that's too low to one that's too high.
fn expect_only_weightless_move(given: Case, rooms: [Int]) {
  Case { weights, required, banned } = given
  for count in -1..=weights.size + 1 {
    off = split(weights, count, n => n, required, banned, rooms) catch problem {
      expect split(weights, count, n => n, required, banned, rooms, true) fails same
        and same == problem
      continue
    }

    on = split(weights, count, n => n, required, banned, rooms, true)
    expect on.map(piece => (piece.weight, piece.room))
      == off.map(piece => (piece.weight, piece.room))
    expect weights.has(0) or on == off
    expect on.flat_map(piece => copy piece.items) == weights
    expect required.all(place => on.any(piece => piece.start == place))
    for piece in on {
      expect piece.items.size > 0 and piece.weight == piece.items.sum()
      if piece.start == 0 or required.has(piece.start) { continue }

      expect not banned.has(piece.start)
      for moved in 1..piece.items.size {
        expect piece.items[..moved].sum() > 0 or banned.has(piece.start + moved)
      }
    }
  }
}

test "the option moves what it can, and changes no weight, room or refusal" (
  entries: Entries,
  rooms: SmallRooms,
) {
  given = Case.of(entries)
  expect_only_weightless_move(given, rooms)
  expect_only_weightless_move(given.mostly_weightless(), rooms)
}

test "the option does the same for longer lists" (seed: u64) {
  given = Case.random(seed, 40).mostly_weightless()
  expect_only_weightless_move(given, [])
  expect_only_weightless_move(given, random_rooms(seed))
}

test "with the option off, several in a row open the next piece, with or without rooms" {
  rooms: List<Int> = each([], [2, 2, 3])
  expect split([7, 0, 0, 7, 0, 0, 0, 7], 3, n => n, rooms: rooms).map(piece => copy piece.items)
    == [[7], [0, 0, 7], [0, 0, 0, 7]]
}

test "if all are weightless, the spare items go last, or first with the option on" {
  (weights, rooms) = ([0, 0, 0, 0, 0], [1, 2])
  expect split(weights, 3, n => n, [], [], rooms).map(piece => copy piece.items)
    == [[0], [0], [0, 0, 0]]
  expect split(weights, 3, n => n, [], [], rooms, true).map(piece => copy piece.items)
    == [[0, 0, 0], [0], [0]]
}

test "the option works with rooms and demands together" {
  (weights, rooms) = ([6, 0, 0, 3, 0, 9, 0, 4], [1, 2])
  expect split(weights, 4, n => n, [5], [3], rooms).map(piece => copy piece.items)
    == [[6], [0, 0, 3], [0], [9, 0, 4]]
  expect split(weights, 4, n => n, [5], [3], rooms, true).map(piece => copy piece.items)
    == [[6, 0], [0, 3], [0], [9, 0, 4]]
}
