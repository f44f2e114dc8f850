// Counting the fewest pieces for a limit, with and without rooms.
import ./calls { cut, fewest, sums }
import ./model { Case, Entries, SmallRooms, random_rooms, room_at }

test "a lower limit needs more pieces" {
  expect [15, 14, 9, 6, 5].map(limit => fewest([1, 2, 3, 4, 5], limit)) == [1, 2, 2, 3, 4]
}

test "required and banned cuts can each cost a piece" {
  expect fewest([2, 2, 2, 2], 4) == 2
  expect fewest([2, 2, 2, 2], 4, required: [1]) == 3
  expect fewest([2, 2, 2, 2], 4, banned: [2]) == 3
}

test "no items need no pieces, and weightless ones need one" {
  expect fewest([], each(-1, 0, 5)) == 0
  expect fewest([0, 0, 0], 0) == 1
  expect fewest([0, 0, 0], -1) fails :stretch_too_heavy(0, 1, 0)
}

test "a piece may weigh up to the limit times its room" {
  expect fewest(List.filled(12, 10), 10, rooms: [1, 1, 1, 1, 1, 3, 3]) == 8
  expect fewest(List.filled(12, 10), 10, rooms: [3, 3]) == 4
  expect fewest(List.filled(12, 10), 10) == 12
}

test "no room is skipped, so a piece may have to stop short" {
  expect fewest([1, 1, 9], 1, rooms: [10, 1]) == 3
}

test "the limit times a room needn't fit in an Int" {
  (huge, most) = (1_000_000_000_000_000_000, Int.max_value())
  expect fewest([huge, 1, 2 * huge], huge, rooms: [100, 1]) == 1
  expect fewest([2 * huge, 1, huge], huge, rooms: [100, 1]) == 1
  expect fewest([most - 1, 1], most, rooms: [most, 2]) == 1
  expect fewest([0, 0], Int.min_value(), rooms: [most, 2]) fails :stretch_too_heavy(0, 1, 0)
  expect fewest([], Int.min_value(), rooms: [most, 2]) == 0
}

type SmallLimit = Int where -1 <= it <= 40

test "the fewest pieces are what trying every cutting finds" (entries: Entries, limit: SmallLimit) {
  given = Case.of(entries)
  within = given.cuttings().filter(pieces => pieces.all(weight => weight <= limit))
  if within.map(pieces => pieces.size).min() is some(count) {
    expect fewest(given.weights, limit, given.required, given.banned) == count
  } else {
    expect fewest(given.weights, limit, given.required, given.banned) fails :stretch_too_heavy(
      start, end, weight,
    ) and given.first_heavy_stretch(limit) == (Int(start), Int(end), weight)
  }
}

// Returns the count, or none for a refusal.
fn expect_model_agrees(given: Case, limit: Int, rooms: [Int]) -> Int? {
  size = given.weights.size
  rounds = given.places_reached(limit, rooms)
  heavy = given.first_heavy_stretch(limit * (rooms.max() else 1))
  count = fewest(given.weights, limit, given.required, given.banned, rooms) catch problem {
    match problem {
      :stretch_too_heavy(start, end, weight) => expect heavy == (Int(start), Int(end), weight)
      :stretch_never_fits(start, end, weight) => {
        expect heavy is none and rounds.flatten().max() == Int(start) and start < end
        expect every place in start + 1..end { given.banned.has(place) }
        expect end == size or not given.banned.has(end)
        expect weight == given.weights[start..end].sum()
      }
      else => panic("unexpected problem: {problem}")
    }

    return none
  }

  expect rounds.find_where(places => places.has(size)) == count
  count
}

type SmallLoad = Int where -1 <= it <= 12

test "with rooms, the fewest pieces are what trying every cutting finds" (
  entries: Entries,
  limit: SmallLoad,
  small_rooms: SmallRooms,
) {
  (given, rooms) = (Case.of(entries), small_rooms.map(room => Int(room)))
  within = given.cuttings().filter(pieces => {
    every i, weight in pieces { weight <= limit * room_at(rooms, i) }
  })

  expect expect_model_agrees(given, limit, rooms) == within.map(pieces => Int(pieces.size)).min()
}

// The limits run from where the heaviest item fits no room to where it fits them all.
test "longer lists agree with a search that skips no place" (seed: u64) {
  (given, rooms) = (Case.random(seed, 60), random_rooms(seed))
  heaviest = given.weights.max() else 0
  for room in rooms.first_items(4) {
    for extra in [0, 1, 1 + heaviest / room] {
      _ = expect_model_agrees(given, heaviest / room + extra, rooms)
    }
  }
}

test "cutting into the fewest pieces keeps the limit" (seed: u64, extra: u8) {
  (given, rooms) = (Case.random(seed, 60), random_rooms(seed))
  Case { weights, required, banned } = given
  limit = (weights.max() else 0) / rooms[0] + extra % 4
  count = fewest(weights, limit, required, banned, rooms) catch _ { return }
  for i, weight in sums(cut(weights, count, required, banned, rooms)) {
    expect weight <= limit * room_at(rooms, i)
  }
}
