test "each place has the weight before it, and its mark" {
  ruler = Ruler.new([3, 0, 4, 1], [1], [3])
  expect ruler.totals == [0, 3, 3, 7, 8]
  expect ruler.marks == [:required, :required, :free, :banned, :required]
}

test "places may repeat and come in any order" {
  ruler = Ruler.new([1, 1, 1, 1, 1], [3, 1, 3], [4, 2, 4])
  expect ruler.marks == [:required, :required, :banned, :required, :banned, :required]
}

test "a demand at either end of the list has no effect" {
  expect Ruler.new([1, 1], [0, 2], [0, 2]).marks == [:required, :free, :required]
  expect Ruler.new([], [0], [0]).marks == [:required]
}

test "the items between the places that are kept count as one" {
  ruler = Ruler.new([3, 0, 4, 1, 2], [1], [2, 3]).only_at([0, 1, 4, 5])
  expect ruler.totals == [0, 3, 8, 10]
  expect ruler.marks == [:required, :required, :free, :required]
}

test "a mirrored ruler has the items and the marks from last to first" {
  mirror = Ruler.new([3, 0, 4, 1], [1], [2]).mirrored()
  expect mirror.totals == [0, 1, 5, 5, 8]
  expect mirror.marks == [:required, :free, :banned, :required, :required]
}

test "invalid input is refused, and the item or place is named" {
  expect Ruler.new([1, -2], [], []) fails :negative_weight(1, -2)
  expect Ruler.new([Int.max_value(), 0, 1], [], []) fails :total_too_large(2)
  expect Ruler.new([1, 1, 1], [1, 2], [2]) fails :required_and_banned(2)

  place = each(Int.min_value(), -1, 3, Int.max_value())
  expect Ruler.new([1, 1], [place], []) fails :place_outside_list(named) and named == place
  expect Ruler.new([1, 1], [], [place]) fails :place_outside_list(named) and named == place
}
