// Where weightless items go, with `weightless_with_previous` on and off.
import balanced { split }
import ./calls { checked_split, cut }
import ./model { Case, Entries, SmallRooms, random_rooms }

// Returns the items of each piece, with the option on.
fn cut_late(
  weights: [Int],
  count: Int,
  required: [Int] = [],
  banned: [Int] = [],
  rooms: [Int] = [],
) -> List<List<Int>> {
  cut(weights, count, required, banned, rooms, weightless_with_previous: true)
}

test "questions stay with their chapter, and each piece tells where it now starts" {
  pieces = split([12, 0, 9, 0, 21, 0, 17, 0, 4, 0], 3, n => n, weightless_with_previous: true)
  expect pieces.map(piece => copy piece.items) == [[12, 0, 9, 0], [21, 0], [17, 0, 4, 0]]
  expect pieces.map(piece => (piece.start, piece.weight)) == [(0, 21), (4, 21), (6, 21)]
}

test "with the option off or not given, a weightless item opens the next piece" {
  pages = [12, 0, 9, 0, 21, 0, 17, 0, 4, 0]
  pieces = split(pages, 3, n => n)
  expect pieces.map(piece => copy piece.items) == [[12, 0, 9], [0, 21], [0, 17, 0, 4, 0]]
  expect split(pages, 3, n => n, weightless_with_previous: false) == pieces
}

test "the README's example differs only in where its second weightless item goes" {
  expect cut([12, 0, 9, 0, 21, 0], 2) == [[12, 0, 9], [0, 21, 0]]
  expect cut_late([12, 0, 9, 0, 21, 0], 2) == [[12, 0, 9, 0], [21, 0]]
}

test "several in a row go together, and those at the very start stay in the first piece" {
  expect cut_late([7, 0, 0, 7, 0, 0, 0, 7], 3) == [[7, 0, 0], [7, 0, 0, 0], [7]]
  expect cut_late([0, 0, 5, 0, 5], 2) == [[0, 0, 5, 0], [5]]
}

test "the option works with rooms" {
  pages = [10, 0, 10, 0, 20, 0, 10, 0]
  pieces = split(pages, 3, n => n, rooms: [1, 3], weightless_with_previous: true)
  expect pieces.map(piece => copy piece.items) == [[10, 0], [10, 0, 20, 0], [10, 0]]
  expect pieces.map(piece => piece.room) == [1, 3, 1]
}

test "only a weight of exactly 0 is weightless" { expect cut_late([10, 1, 9], 2) == [[10], [1, 9]] }

test "a weightless item still counts toward the most pieces" {
  expect cut_late([3, 0, 4], 1) == [[3, 0, 4]]
  expect cut_late([3, 0, 4], 3) == [[3], [0], [4]]
  expect cut_late([3, 0, 4], 4) fails :too_many_pieces(4, 3)
}

test "required and banned cuts outrank the option" {
  expect cut_late([5, 0, 0, 5], 2, required: [1]) == [[5], [0, 0, 5]]
  expect cut_late([5, 0, 0, 5], 3, required: [2]) == [[5, 0], [0], [5]]
  expect cut_late([5, 0, 0, 5], 2, banned: [3]) == [[5, 0], [0, 5]]
}

test "a small room may hold only weightless items, unless the places before them are banned" {
  (pages, rooms) = ([12, 0, 9, 0, 21, 0, 17, 0], [30, 5, 30])
  expect cut_late(pages, 3, rooms: rooms) == [[12, 0, 9], [0], [21, 0, 17, 0]]
  expect cut_late(pages, 3, [], [1, 3, 5, 7], rooms) == [[12, 0], [9, 0], [21, 0, 17, 0]]
}

// Tries every count, from one that's too low to one that's too high.
fn expect_only_weightless_move(given: Case, rooms: [Int]) {
  Case { weights, required, banned } = given
  for count in -1..=weights.size + 1 {
    off = checked_split(weights, count, required, banned, rooms) catch problem {
      expect checked_split(weights, count, required, banned, rooms, true) fails same
        and same == problem
      continue
    }

    on = checked_split(weights, count, required, banned, rooms, true)
    expect on.map(piece => (piece.weight, piece.room))
      == off.map(piece => (piece.weight, piece.room))
    expect weights.has(0) or on == off
    for piece in on {
      if piece.start == 0 or required.has(piece.start) { continue }

      for moved in 1..piece.items.size {
        expect piece.items[..moved].sum() > 0 or banned.has(piece.start + moved)
      }
    }
  }
}

test "the option moves what it can, and changes no weight, room or refusal" (
  entries: Entries,
  rooms: SmallRooms,
) {
  given = Case.of(entries)
  expect_only_weightless_move(given, rooms)
  expect_only_weightless_move(given.mostly_weightless(), rooms)
}

test "the option does the same for longer lists" (seed: u64) {
  given = Case.random(seed, 40).mostly_weightless()
  expect_only_weightless_move(given, [])
  expect_only_weightless_move(given, random_rooms(seed))
}

test "with the option off, several in a row open the next piece, with or without rooms" {
  rooms: List<Int> = each([], [2, 2, 3])
  expect cut([7, 0, 0, 7, 0, 0, 0, 7], 3, rooms: rooms) == [[7], [0, 0, 7], [0, 0, 0, 7]]
}

test "if all are weightless, the spare items go last, or first with the option on" {
  (weights, rooms) = ([0, 0, 0, 0, 0], [1, 2])
  expect cut(weights, 3, rooms: rooms) == [[0], [0], [0, 0, 0]]
  expect cut_late(weights, 3, rooms: rooms) == [[0, 0, 0], [0], [0]]
}

test "the option works with rooms and demands together" {
  (weights, rooms) = ([6, 0, 0, 3, 0, 9, 0, 4], [1, 2])
  expect cut(weights, 4, [5], [3], rooms) == [[6], [0, 0, 3], [0], [9, 0, 4]]
  expect cut_late(weights, 4, [5], [3], rooms) == [[6, 0], [0, 3], [0], [9, 0, 4]]
}
