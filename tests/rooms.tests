// Splitting when the pieces have rooms.
import balanced { Piece, split }
import ./calls { cut, fewest, sums }
import ./model { Case, Entries, Score, SmallRooms, room_at }

test "the pieces follow their rooms, and tell them" {
  pieces = split(List.filled(9, 10), 5, weight => weight, rooms: [1, 3])
  expect pieces.map(piece => piece.weight) == [10, 30, 10, 30, 10]
  expect pieces.map(piece => piece.room) == [1, 3, 1, 3, 1]
  expect sums(cut(List.filled(12, 10), 8, rooms: [1, 1, 1, 1, 1, 3, 3]))
    == [10, 10, 10, 10, 10, 30, 30, 10]
}

test "the README's reader gets a plan that follows the week" {
  pages = [12, 16, 27, 21, 8, 25, 30, 41, 19, 24, 35, 28, 22, 18, 9]
  week = [30, 30, 30, 30, 30, 90, 90]
  days = fewest(pages, 1, rooms: week)
  expect sums(cut(pages, days, rooms: week)) == [28, 27, 29, 25, 30, 84, 85, 27]
}

test "a caller who builds a Piece needn't give it a room" {
  weights = [3, 4]
  expect split(weights, 1, n => n) == [Piece { start: 0, items: weights[..], weight: 7 }]
}

test "a lower highest load comes before evenness" {
  expect cut([4, 8, 7, 8, 9], 3, rooms: [1, 2]) == [[4], [8, 7, 8], [9]]
  expect cut([4, 8, 7, 8, 9], 3, banned: [1], rooms: [1, 2]) == [[4, 8], [7, 8], [9]]
}

test "under the highest load, the rest are shared out by room" {
  expect cut([30, 2, 2, 2, 2, 2, 2], 3, required: [1], rooms: [1, 1, 2])
    == [[30], [2, 2], [2, 2, 2, 2]]
}

const huge = 1_000_000_000_000_000_000

test "loads are compared exactly" {
  expect cut([huge, 1, 2 * huge], 2, rooms: [1, 2]) == [[huge], [1, 2 * huge]]
  expect cut([2 * huge, 1, huge], 2, rooms: [2, 1]) == [[2 * huge, 1], [huge]]
}

test "evenness is compared exactly" {
  expect cut([4 * huge, huge, 1, huge], 3, rooms: [1, huge, huge + 1])
    == [[4 * huge], [huge], [1, huge]]
  expect cut([4 * huge, huge, 1, huge], 3, rooms: [1, huge + 1, huge])
    == [[4 * huge], [huge, 1], [huge]]
}

test "a piece is never empty, even if that overloads a small room" {
  expect cut([50, 50, 50], 3, rooms: [100, 1]) == [[50], [50], [50]]
  expect cut([0, Int.max_value(), 0], 3, rooms: [Int.max_value(), 1])
    == [[0], [Int.max_value()], [0]]
}

test "with unequal rooms, a tie goes to the cutting whose cuts are all earliest" (
  entries: Entries,
  small: SmallRooms,
) {
  (plain, rooms) = (Case.of(entries), small.map(room => Int(room)))
  level = Case { ..plain, weights: plain.weights.map(_ => 1) }
  given = each(plain, plain.mostly_weightless(), level)
  cuttings = given.allowed_bounds()
  for rival in cuttings {
    count = rival.size - 1
    if (every i in 0..count { room_at(rooms, i) == room_at(rooms, 0) }) { continue }

    pieces = split(given.weights, count, n => n, given.required, given.banned, rooms)
    (found, other) = (pieces.map(piece => piece.weight), given.weights_between(rival))
    if Score.of(found, rooms).compare(Score.of(other, rooms)) == 0 {
      expect every i, piece in pieces { piece.start <= rival[i] }
    }
  }
}

test "equal rooms give the same cutting as none, whatever the spare rooms are" (seed: u64) {
  given = Case.random(seed, 40)
  for count in 1..=given.weights.size {
    plain = cut(given.weights, count, given.required, given.banned) catch _ { continue }
    expect cut(given.weights, count, given.required, given.banned, [Int.max_value()]) == plain
    spare = List.filled(count, 7) + [1]
    expect cut(given.weights, count, given.required, given.banned, spare) == plain
  }
}

test "a place at either end may be both required and banned" {
  expect cut([4, 8, 7, 8, 9], 3, [0, 5], [0, 5], [1, 2]) == [[4], [8, 7, 8], [9]]
}
