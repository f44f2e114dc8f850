import ./balanced
import ./model { Case, Entries, SmallRooms, random_rooms, room_at }

fn fewest(
  weights: [Int],
  limit: Int,
  rooms: [Int],
  required: [Int] = [],
  banned: [Int] = [],
) -> Size {
  balanced.fewest_pieces(weights, limit, weight => weight, required, banned, rooms)
}

test "a piece may weigh up to the limit times its room" {
  expect fewest(List.filled(12, 10), 10, [1, 1, 1, 1, 1, 3, 3]) == 8
  expect fewest(List.filled(12, 10), 10, [3, 3]) == 4
  expect fewest(List.filled(12, 10), 10, []) == 12
}

test "no room is skipped, so a piece may have to stop short" {
  expect fewest([1, 1, 9], 1, [10, 1]) == 3
}

test "the limit times a room needn't fit in an Int" {
  (huge, most) = (1_000_000_000_000_000_000, Int.max_value())
  expect fewest([huge, 1, 2 * huge], huge, [100, 1]) == 1
  expect fewest([2 * huge, 1, huge], huge, [100, 1]) == 1
  expect fewest([most - 1, 1], most, [most, 2]) == 1
  expect fewest([0, 0], Int.min_value(), [most, 2]) fails :stretch_too_heavy(0, 1, 0)
  expect fewest([], Int.min_value(), [most, 2]) == 0
}

test "a stretch that's too heavy for every room is named before one that never fits" {
  expect fewest([9, 4, 5, 1], 1, [10, 1], banned: [2]) fails :stretch_never_fits(1, 3, 9)
  expect fewest([9, 4, 5, 11], 1, [10, 1], banned: [2]) fails :stretch_too_heavy(3, 4, 11)
}

test "a stretch that only a spare room would hold never fits" {
  expect fewest([50], 1, [1, 100]) fails :stretch_never_fits(0, 1, 50)
}

test "the first room below 1 is named after a bad weight or place, and before a stretch" {
  rooms = [2, 1, -3, -4]
  expect fewest([5, 5], each(1, 10), rooms) fails :room_below_one(2, -3)
  expect fewest([], 1, [0]) fails :room_below_one(0, 0)
  expect fewest([5, 5], 10, rooms, required: [9]) fails :place_outside_list(9)
  expect fewest([5, -5], 10, rooms) fails :negative_weight(1, -5)
}

// Returns the count, or none for a refusal.
fn expect_model_agrees(given: Case, limit: Int, rooms: [Int]) -> Int? {
  size = given.weights.size
  rounds = given.places_reached(limit, rooms)
  heavy = given.first_heavy_stretch(limit * (rooms.max() else 1))
  count = fewest(given.weights, limit, rooms, given.required, given.banned) catch problem {
    match problem {
      :stretch_too_heavy(start, end, weight) => expect heavy == (Int(start), Int(end), weight)
      :stretch_never_fits(start, end, weight) => {
        expect heavy is none and rounds.flatten().max() == Int(start) and start < end
        expect every place in start + 1..end { given.banned.has(place) }
        expect end == size or not given.banned.has(end)
        expect weight == given.weights[start..end].sum()
      }
      else => panic("unexpected problem: {problem}")
    }

    return none
  }

  expect rounds.find_where(places => places.has(size)) == count
  count
}

type SmallLimit = Int where -1 <= it <= 12

test "with rooms, the fewest pieces are what trying every cutting finds" (
  entries: Entries,
  limit: SmallLimit,
  small_rooms: SmallRooms,
) {
  (given, rooms) = (Case.of(entries), small_rooms.map(room => Int(room)))
  within = given.cuttings().filter(pieces => {
    every i, weight in pieces { weight <= limit * room_at(rooms, i) }
  })

  expect expect_model_agrees(given, limit, rooms) == within.map(pieces => Int(pieces.size)).min()
}

// The limits run from where the heaviest item fits no room to where it fits them all.
test "longer lists agree with a search that skips no place" (seed: u64) {
  (given, rooms) = (Case.random(seed, 60), random_rooms(seed))
  heaviest = given.weights.max() else 0
  for room in rooms.first_items(4) {
    for extra in [0, 1, 1 + heaviest / room] {
      _ = expect_model_agrees(given, heaviest / room + extra, rooms)
    }
  }
}

test "a ban can keep a stretch from the only room that would hold it" {
  expect fewest([9, 1, 9], 1, [10, 1]) == 3
  expect fewest([9, 1, 9], 1, [10, 1], banned: [1]) fails :stretch_never_fits(2, 3, 9)
}
