import ./model { Case, Entries }

fn fewest(weights: [Int], limit: Int, required: [Int] = [], banned: [Int] = []) -> Size {
  fewest_pieces(weights, limit, weight => weight, required, banned)
}

test "a lower limit needs more pieces" {
  expect [15, 14, 9, 6, 5].map(limit => fewest([1, 2, 3, 4, 5], limit)) == [1, 2, 2, 3, 4]
}

test "required and banned cuts can each cost a piece" {
  expect fewest([2, 2, 2, 2], 4) == 2
  expect fewest([2, 2, 2, 2], 4, required: [1]) == 3
  expect fewest([2, 2, 2, 2], 4, banned: [2]) == 3
}

test "the first stretch that's over the limit is named" {
  expect fewest([1, 9, 1, 10], 8) fails :stretch_too_heavy(1, 2, 9)
  expect fewest([1, 3, 3, 3, 1], 8, banned: [2, 3]) fails :stretch_too_heavy(1, 4, 9)
}

test "no items need no pieces, and weightless ones need one" {
  expect fewest([], each(-1, 0, 5)) == 0
  expect fewest([0, 0, 0], 0) == 1
  expect fewest([0, 0, 0], -1) fails :stretch_too_heavy(0, 1, 0)
}

type SmallLimit = Int where -1 <= it <= 40

test "the fewest pieces are what trying every cutting finds" (entries: Entries, limit: SmallLimit) {
  given = Case.of(entries)
  within = given.cuttings().filter(pieces => pieces.all(weight => weight <= limit))
  if within.map(pieces => pieces.size).min() is some(count) {
    expect fewest(given.weights, limit, given.required, given.banned) == count
  } else {
    expect fewest(given.weights, limit, given.required, given.banned) fails :stretch_too_heavy(
      start, end, weight,
    ) and given.first_heavy_stretch(limit) == (Int(start), Int(end), weight)
  }
}

// Returns the items of each piece.
fn cut(weights: [Int], count: Int, required: [Int] = [], banned: [Int] = []) -> List<List<Int>> {
  split(weights, count, weight => weight, required, banned).map(piece => copy piece.items)
}

test "the heaviest piece is as light as it can be" {
  expect cut([1, 2, 3, 4, 5, 6, 7, 8, 9], 3) == [[1, 2, 3, 4, 5], [6, 7], [8, 9]]
}

test "the other pieces are evened out, however much room the heaviest leaves" {
  expect cut([50, 1, 1, 1, 1, 1, 1], 4) == [[50], [1, 1], [1, 1], [1, 1]]
  expect cut([50, 1, 3, 3, 3, 3], 4, required: [2]) == [[50], [1], [3, 3], [3, 3]]
}

test "evening out never makes the heaviest piece heavier" {
  // The weights 6, 2, 3 would have the smaller sum of squares.
  expect cut([1, 5, 2, 3], 3) == [[1], [5], [2, 3]]
}

test "each piece has its start, its items and its weight" {
  words: List<Text> = ["a", "rose", "is", "red"]
  pieces = split(words, 2, word => word.size)
  expect pieces.map(piece => (piece.start, piece.items.join(" "), piece.weight))
    == [(0, "a rose", 5), (2, "is red", 5)]
}

test "required cuts are made, and banned ones aren't" {
  expect cut([1, 2, 3, 6], 2) == [[1, 2, 3], [6]]
  expect cut([1, 2, 3, 6], 2, required: [1]) == [[1], [2, 3, 6]]
  expect cut([1, 2, 3, 6], 2, banned: [3]) == [[1, 2], [3, 6]]
}

test "a count that can't be met is named, with the nearest that can" {
  expect cut([1, 1, 1], 4) fails :too_many_pieces(4, 3)
  expect cut([1, 1, 1], 3, banned: [1, 1]) fails :too_many_pieces(3, 2)
  expect cut([1, 1, 1], 2, required: [1, 2]) fails :too_few_pieces(2, 3)
  expect cut([1, 1, 1], 0) fails :too_few_pieces(0, 1)
  expect cut([1], Int.min_value()) fails :too_few_pieces(_, 1)
  expect cut([1], Int.max_value()) fails :too_many_pieces(_, 1)
}

test "an empty list has no pieces" {
  expect cut([], 0).is_empty()
  expect cut([], 1) fails :too_many_pieces(1, 0)
  expect cut([], -1) fails :too_few_pieces(-1, 0)
}

// Tries every count, from one that's too low to one that's too high.
fn expect_best_cuttings(given: Case) {
  cuttings = given.cuttings()
  counts = cuttings.map(pieces => pieces.size)
  for count in -1..=given.weights.size + 1 {
    pieces = cut(given.weights, count, given.required, given.banned) catch problem {
      expect not counts.has(count)
      match problem {
        :too_few_pieces(asked, least) => expect asked == count and counts.min() == least
        :too_many_pieces(asked, most) => expect asked == count and counts.max() == most
        else => panic("unexpected problem: {problem}")
      }

      continue
    }

    expect pieces.flatten() == given.weights and pieces.all(piece => not piece.is_empty())

    rivals = cuttings.filter(rival => rival.size == count)
    found = pieces.map(piece => piece.sum())
    expect rivals.has(found)
    expect rivals.all(rival => badness(found) <= badness(rival))
  }
}

// The heaviest piece matters first, and then the sum of squares.
fn badness(weights: [Int]) -> (Int, i128) {
  var squares: i128 = 0
  for weight in weights { squares += i128(weight) * weight }
  (weights.max() else 0, squares)
}

test "no cutting is better than the one that's found" (entries: Entries) {
  expect_best_cuttings(Case.of(entries))
}

test "no cutting is better when the total is near the largest Int" (entries: Entries, nudge: u8) {
  expect_best_cuttings(Case.of(entries).enlarged(nudge))
}

test "the total may be the largest Int" {
  most = Int.max_value()
  weights: List<Int> =
    each([most], [0, most, 0], [1, most - 3, 1, 1], [most / 2, 1, 0, most / 2], [most - 3, 1, 1, 1])
  expect_best_cuttings(Case { weights, required: [], banned: [] })
  expect fewest(weights, most) == 1
}

fn expect_table_agrees(given: Case, count: Int) {
  found = cut(given.weights, count, given.required, given.banned) catch _ {
    expect given.best_by_table(count) is none
    return
  }

  expect found.size == count and found.flatten() == given.weights
  expect given.best_by_table(count) == badness(found.map(piece => piece.sum()))
}

// Lists this long have long queues and many ties, which nine items can't give.
test "longer lists agree with a table over places and counts" (seed: u64) {
  given = Case.random(seed, 40)
  for count in 1..=given.weights.size { expect_table_agrees(given, count) }
}

test "longer lists agree with the table when the total is near the largest Int" (
  seed: u64,
  nudge: u8,
) {
  given = Case.random(seed, 40).enlarged(nudge)
  for count in 1..=given.weights.size { expect_table_agrees(given, count) }
}

test "lists of up to 200 items agree with the table, with small weights or huge ones" (seed: u64) {
  given = Case.random(seed, 200)
  count = given.required.size + 1 + given.weights.size / each(20, 4)
  expect_table_agrees(given, count)
  expect_table_agrees(given.enlarged(u8.wrap(seed)), count)
}

test "invalid input is named before the count or the limit is looked at" {
  expect cut([1, -1], 5) fails :negative_weight(1, -1)
  expect cut([1, 1], 5, required: [1], banned: [1]) fails :required_and_banned(1)
  expect fewest([9, 9], 1, banned: [3]) fails :place_outside_list(3)
  expect fewest([Int.max_value(), 1], 1) fails :total_too_large(1)
}

test "a bad weight is named before a bad place" {
  expect cut([1, -1], 1, required: [7]) fails :negative_weight(1, -1)
  expect fewest([Int.max_value(), 1], 1, required: [1], banned: [1]) fails :total_too_large(1)
}

unique type Ticket { seats: Int }

test "items needn't be copyable, and each is weighed once, in order" {
  tickets: List<Ticket> = [Ticket { seats: 3 }, Ticket { seats: 1 }, Ticket { seats: 2 }]
  var weighed = List<Int>()
  pieces = split(tickets, 2, ticket => {
    weighed.push(ticket.seats)
    ticket.seats
  })

  expect pieces.map(piece => piece.items.size) == [1, 2]
  expect weighed == [3, 1, 2]
}

test "a weight function may keep state, and its one answer for each item is what counts" {
  items = [7, 7, 7, 7]
  var calls = 0
  pieces = split(items, 2, _ => {
    calls += 1
    calls
  })

  expect pieces.map(piece => (piece.start, piece.weight)) == [(0, 6), (3, 4)]

  var weighed = List<Int>()
  count = fewest_pieces([5, 6, 7, 8], 6, item => {
    weighed.push(item)
    weighed.size
  })

  expect count == 2 and weighed == [5, 6, 7, 8]
}

test "with no rooms, ties between equal items leave the larger pieces last" {
  expect cut(List.filled(7, 1), 3).map(piece => piece.size) == [2, 2, 3]
  expect cut(List.filled(10, 1), 4).map(piece => piece.size) == [2, 2, 3, 3]
}

test "the first bad place is named, and the required ones come before the banned" {
  expect cut([1, 1, 1], 2, required: [1], banned: [1, 9]) fails :required_and_banned(1)
  expect cut([1, 1, 1], 2, required: [1], banned: [9, 1]) fails :place_outside_list(9)
  expect cut([1, 1, 1], 2, required: [1, 8], banned: [1, 9]) fails :place_outside_list(8)
}

test "the first bad weight is named, whether it's negative or makes the total too large" {
  expect cut([Int.max_value(), 1, -1], 1) fails :total_too_large(1)
  expect cut([-1, Int.max_value(), 1], 1) fails :negative_weight(0, -1)
}
