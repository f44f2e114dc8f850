import ./model { Case, Entries }

fn fewest(weights: [Int], limit: Int, required: [Int] = [], banned: [Int] = []) -> Size {
  fewest_pieces(weights, limit, weight => weight, required, banned)
}

test "a lower limit needs more pieces" {
  expect [15, 14, 9, 6, 5].map(limit => fewest([1, 2, 3, 4, 5], limit)) == [1, 2, 2, 3, 4]
}

test "required and banned cuts can each cost a piece" {
  expect fewest([2, 2, 2, 2], 4) == 2
  expect fewest([2, 2, 2, 2], 4, required: [1]) == 3
  expect fewest([2, 2, 2, 2], 4, banned: [2]) == 3
}

test "the first stretch that's over the limit is named" {
  expect fewest([1, 9, 1, 10], 8) fails :stretch_too_heavy(1, 2, 9)
  expect fewest([1, 3, 3, 3, 1], 8, banned: [2, 3]) fails :stretch_too_heavy(1, 4, 9)
}

test "no items need no pieces, and weightless ones need one" {
  expect fewest([], each(-1, 0, 5)) == 0
  expect fewest([0, 0, 0], 0) == 1
  expect fewest([0, 0, 0], -1) fails :stretch_too_heavy(0, 1, 0)
}

type SmallLimit = Int where -1 <= it <= 40

test "the fewest pieces are what trying every cutting finds" (entries: Entries, limit: SmallLimit) {
  given = Case.of(entries)
  within = given.cuttings().filter(pieces => pieces.all(weight => weight <= limit))
  if within.map(pieces => pieces.size).min() is some(count) {
    expect fewest(given.weights, limit, given.required, given.banned) == count
  } else {
    expect fewest(given.weights, limit, given.required, given.banned) fails :stretch_too_heavy(
      _, _, _,
    )
  }
}
