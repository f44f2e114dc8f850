// Compares split with the slow models, on generated lists.
import ./calls { cut, fewest, sums }
import ./model { Case, Entries, Score, SmallRooms, enlarged_rooms, random_rooms }

// Tries every count, from one that's too low to one that's too high.
fn expect_best_cuttings(given: Case, rooms: [Int] = []) {
  cuttings = given.cuttings()
  counts = cuttings.map(pieces => pieces.size)
  for count in -1..=given.weights.size + 1 {
    found = sums(cut(given.weights, count, given.required, given.banned, rooms)) catch problem {
      expect not counts.has(count)
      match problem {
        :too_few_pieces(asked, least) => expect asked == count < least and counts.min() == least
        :too_many_pieces(asked, most) => expect asked == count > most and counts.max() == most
        else => panic("unexpected problem: {problem}")
      }

      continue
    }

    (score, rivals) = (Score.of(found, rooms), cuttings.filter(rival => rival.size == count))
    expect rivals.has(found)
    expect rivals.all(rival => score.compare(Score.of(rival, rooms)) <= 0)
  }
}

test "no cutting is better than the one that's found" (entries: Entries) {
  expect_best_cuttings(Case.of(entries))
}

test "no cutting is better when the total is near the largest Int" (entries: Entries, nudge: u8) {
  expect_best_cuttings(Case.of(entries).enlarged(nudge))
}

test "the total may be the largest Int" {
  most = Int.max_value()
  weights: List<Int> =
    each([most], [0, most, 0], [1, most - 3, 1, 1], [most / 2, 1, 0, most / 2], [most - 3, 1, 1, 1])
  expect_best_cuttings(Case { weights, required: [], banned: [] })
  expect fewest(weights, most) == 1
}

test "with rooms, no cutting is better than the one that's found" (
  entries: Entries,
  small: SmallRooms,
  nudge: u8,
) {
  (given, rooms) = (Case.of(entries), small.map(room => Int(room)))
  for sized in [given, given.enlarged(nudge)] {
    expect_best_cuttings(sized, rooms)
    expect_best_cuttings(sized, enlarged_rooms(rooms))
    expect_best_cuttings(sized, [1] + enlarged_rooms(rooms))
  }
}

fn expect_table_agrees(given: Case, count: Int, rooms: [Int] = []) {
  best = given.best_score(count, rooms)
  found = sums(cut(given.weights, count, given.required, given.banned, rooms)) catch _ {
    expect best is none
    return
  }

  expect best is some(score) and score.compare(Score.of(found, rooms)) == 0
}

// Lists this long have long queues and many ties, which nine items can't give.
test "longer lists agree with a table over places and counts" (seed: u64) {
  given = Case.random(seed, 40)
  for count in 1..=given.weights.size { expect_table_agrees(given, count) }
}

test "longer lists agree with the table when the total is near the largest Int" (
  seed: u64,
  nudge: u8,
) {
  given = Case.random(seed, 40).enlarged(nudge)
  for count in 1..=given.weights.size { expect_table_agrees(given, count) }
}

test "lists of up to 200 items agree with the table, with small weights or huge ones" (seed: u64) {
  given = Case.random(seed, 200)
  count = given.required.size + 1 + given.weights.size / each(20, 4)
  expect_table_agrees(given, count)
  expect_table_agrees(given.enlarged(u8.wrap(seed)), count)
}

test "with rooms, longer lists agree with a table over places and counts" (seed: u64) {
  (given, rooms) = (Case.random(seed, 40), random_rooms(seed))
  count = given.required.size + 2 + given.weights.size / each(10, 3)
  expect_table_agrees(given, count, rooms)
  expect_table_agrees(given.enlarged(u8.wrap(seed)), count, enlarged_rooms(rooms))
}
