test "each message names what's responsible" {
  expect Problem.too_few_pieces(1, 3).text()
    == "can't cut the list into 1 piece: the fewest possible is 3"
  expect Problem.too_many_pieces(5, 4).text()
    == "can't cut the list into 5 pieces: the most possible is 4"
  expect Problem.stretch_too_heavy(1, 4, 9).text()
    == "items[1..4] can't be cut apart, and their weight of 9 is over the limit"
  expect Problem.negative_weight(2, -7).text() == "item 2 has the negative weight -7"
  expect Problem.total_too_large(2).text() == "the total weight no longer fits in an Int at item 2"
  expect Problem.place_outside_list(-1).text() == "place -1 is outside the list"
  expect Problem.required_and_banned(3).text() == "a cut at place 3 is both required and banned"
  expect Problem.room_below_one(2, -3).text() == "room 2 is -3, which is below 1"
  expect Problem.stretch_never_fits(1, 3, 9).text()
    == "items[1..3], of weight 9, never fall in a piece with enough room"
}
