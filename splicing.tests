test "a splice has each count from one cutting's to the other's" {
  ruler = Ruler.new([1, 1, 1, 1, 1, 1], [], [])
  (few, many) = ([0, 3, 6], [0, 1, 2, 3, 4, 5, 6])
  expect splice(ruler, 3, few, many, 2) == [0, 3, 6]
  expect splice(ruler, 3, few, many, 3) == [0, 1, 3, 6]
  expect splice(ruler, 3, few, many, 5) == [0, 1, 2, 3, 4, 6]
  expect splice(ruler, 3, few, many, 6) == many
}
