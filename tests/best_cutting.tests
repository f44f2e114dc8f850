// Compares split with the slow models, on generated lists.
import ./calls { cut, fewest }
import ./model { Case, Entries }

// Tries every count, from one that's too low to one that's too high.
fn expect_best_cuttings(given: Case) {
  cuttings = given.cuttings()
  counts = cuttings.map(pieces => pieces.size)
  for count in -1..=given.weights.size + 1 {
    pieces = cut(given.weights, count, given.required, given.banned) catch problem {
      expect not counts.has(count)
      match problem {
        :too_few_pieces(asked, least) => expect asked == count and counts.min() == least
        :too_many_pieces(asked, most) => expect asked == count and counts.max() == most
        else => panic("unexpected problem: {problem}")
      }

      continue
    }

    expect pieces.flatten() == given.weights and pieces.all(piece => not piece.is_empty())

    rivals = cuttings.filter(rival => rival.size == count)
    found = pieces.map(piece => piece.sum())
    expect rivals.has(found)
    expect rivals.all(rival => badness(found) <= badness(rival))
  }
}

// The heaviest piece matters first, and then the sum of squares.
fn badness(weights: [Int]) -> (Int, i128) {
  var squares: i128 = 0
  for weight in weights { squares += i128(weight) * weight }
  (weights.max() else 0, squares)
}

test "no cutting is better than the one that's found" (entries: Entries) {
  expect_best_cuttings(Case.of(entries))
}

test "no cutting is better when the total is near the largest Int" (entries: Entries, nudge: u8) {
  expect_best_cuttings(Case.of(entries).enlarged(nudge))
}

test "the total may be the largest Int" {
  most = Int.max_value()
  weights: List<Int> =
    each([most], [0, most, 0], [1, most - 3, 1, 1], [most / 2, 1, 0, most / 2], [most - 3, 1, 1, 1])
  expect_best_cuttings(Case { weights, required: [], banned: [] })
  expect fewest(weights, most) == 1
}

fn expect_table_agrees(given: Case, count: Int) {
  found = cut(given.weights, count, given.required, given.banned) catch _ {
    expect given.best_by_table(count) is none
    return
  }

  expect found.size == count and found.flatten() == given.weights
  expect given.best_by_table(count) == badness(found.map(piece => piece.sum()))
}

// Lists this long have long queues and many ties, which nine items can't give.
test "longer lists agree with a table over places and counts" (seed: u64) {
  given = Case.random(seed, 40)
  for count in 1..=given.weights.size { expect_table_agrees(given, count) }
}

test "longer lists agree with the table when the total is near the largest Int" (
  seed: u64,
  nudge: u8,
) {
  given = Case.random(seed, 40).enlarged(nudge)
  for count in 1..=given.weights.size { expect_table_agrees(given, count) }
}

test "lists of up to 200 items agree with the table, with small weights or huge ones" (seed: u64) {
  given = Case.random(seed, 200)
  count = given.required.size + 1 + given.weights.size / each(20, 4)
  expect_table_agrees(given, count)
  expect_table_agrees(given.enlarged(u8.wrap(seed)), count)
}
