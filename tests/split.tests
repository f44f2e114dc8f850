// Splitting with no rooms.
import balanced { split }
import ./calls { cut }

test "the heaviest piece is as light as it can be" {
  expect cut([1, 2, 3, 4, 5, 6, 7, 8, 9], 3) == [[1, 2, 3, 4, 5], [6, 7], [8, 9]]
}

test "the other pieces are evened out, however much room the heaviest leaves" {
  expect cut([50, 1, 1, 1, 1, 1, 1], 4) == [[50], [1, 1], [1, 1], [1, 1]]
  expect cut([50, 1, 3, 3, 3, 3], 4, required: [2]) == [[50], [1], [3, 3], [3, 3]]
}

test "evening out never makes the heaviest piece heavier" {
  // The weights 6, 2, 3 would have the smaller sum of squares.
  expect cut([1, 5, 2, 3], 3) == [[1], [5], [2, 3]]
}

test "each piece has its start, its items and its weight" {
  words: List<Text> = ["a", "rose", "is", "red"]
  pieces = split(words, 2, word => word.size)
  expect pieces.map(piece => (piece.start, piece.items.join(" "), piece.weight))
    == [(0, "a rose", 5), (2, "is red", 5)]
}

test "required cuts are made, and banned ones aren't" {
  expect cut([1, 2, 3, 6], 2) == [[1, 2, 3], [6]]
  expect cut([1, 2, 3, 6], 2, required: [1]) == [[1], [2, 3, 6]]
  expect cut([1, 2, 3, 6], 2, banned: [3]) == [[1, 2], [3, 6]]
}

test "an empty list has no pieces" {
  expect cut([], 0).is_empty()
  expect cut([], 1) fails :too_many_pieces(1, 0)
  expect cut([], -1) fails :too_few_pieces(-1, 0)
}

test "with no rooms, ties between equal items leave the larger pieces last" {
  expect cut(List.filled(7, 1), 3).map(piece => piece.size) == [2, 2, 3]
  expect cut(List.filled(10, 1), 4).map(piece => piece.size) == [2, 2, 3, 3]
}
