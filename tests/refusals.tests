// Which problem each call reports, and which comes first when there are several.
import ./calls { cut, fewest }

test "a count that can't be met is named, with the nearest that can" {
  expect cut([1, 1, 1], 4) fails :too_many_pieces(4, 3)
  expect cut([1, 1, 1], 3, banned: [1, 1]) fails :too_many_pieces(3, 2)
  expect cut([1, 1, 1], 2, required: [1, 2]) fails :too_few_pieces(2, 3)
  expect cut([1, 1, 1], 0) fails :too_few_pieces(0, 1)
  expect cut([1], Int.min_value()) fails :too_few_pieces(_, 1)
  expect cut([1], Int.max_value()) fails :too_many_pieces(_, 1)
}

test "invalid input is named before the count or the limit is looked at" {
  expect cut([1, -1], 5) fails :negative_weight(1, -1)
  expect cut([1, 1], 5, required: [1], banned: [1]) fails :required_and_banned(1)
  expect fewest([9, 9], 1, banned: [3]) fails :place_outside_list(3)
  expect fewest([Int.max_value(), 1], 1) fails :total_too_large(1)
}

test "the first bad weight is named, whether it's negative or makes the total too large" {
  expect cut([Int.max_value(), 1, -1], 1) fails :total_too_large(1)
  expect cut([-1, Int.max_value(), 1], 1) fails :negative_weight(0, -1)
}

test "a bad weight is named before a bad place" {
  expect cut([1, -1], 1, required: [7]) fails :negative_weight(1, -1)
  expect fewest([Int.max_value(), 1], 1, required: [1], banned: [1]) fails :total_too_large(1)
}

test "the first bad place is named, and the required ones come before the banned" {
  expect cut([1, 1, 1], 2, required: [1], banned: [1, 9]) fails :required_and_banned(1)
  expect cut([1, 1, 1], 2, required: [1], banned: [9, 1]) fails :place_outside_list(9)
  expect cut([1, 1, 1], 2, required: [1, 8], banned: [1, 9]) fails :place_outside_list(8)
}

test "the first room below 1 is named after a bad weight or place, and before the count" {
  rooms = [2, 1, -3, -4]
  expect cut([5, 5], each(2, 7), rooms: rooms) fails :room_below_one(2, -3)
  expect cut([], 0, rooms: [1, 0]) fails :room_below_one(1, 0)
  expect cut([5, 5], each(2, 7), required: [9], rooms: rooms) fails :place_outside_list(9)
  expect cut([5, -5], 2, rooms: rooms) fails :negative_weight(1, -5)
}

test "the first room below 1 is named after a bad weight or place, and before a stretch" {
  rooms = [2, 1, -3, -4]
  expect fewest([5, 5], each(1, 10), rooms: rooms) fails :room_below_one(2, -3)
  expect fewest([], 1, rooms: [0]) fails :room_below_one(0, 0)
  expect fewest([5, 5], 10, required: [9], rooms: rooms) fails :place_outside_list(9)
  expect fewest([5, -5], 10, rooms: rooms) fails :negative_weight(1, -5)
}

test "the first stretch that's over the limit is named" {
  expect fewest([1, 9, 1, 10], 8) fails :stretch_too_heavy(1, 2, 9)
  expect fewest([1, 3, 3, 3, 1], 8, banned: [2, 3]) fails :stretch_too_heavy(1, 4, 9)
}

test "a stretch that's too heavy for every room is named before one that never fits" {
  expect fewest([9, 4, 5, 1], 1, banned: [2], rooms: [10, 1]) fails :stretch_never_fits(1, 3, 9)
  expect fewest([9, 4, 5, 11], 1, banned: [2], rooms: [10, 1]) fails :stretch_too_heavy(3, 4, 11)
}

test "a stretch that only a spare room would hold never fits" {
  expect fewest([50], 1, rooms: [1, 100]) fails :stretch_never_fits(0, 1, 50)
}

test "a ban can keep a stretch from the only room that would hold it" {
  expect fewest([9, 1, 9], 1, rooms: [10, 1]) == 3
  expect fewest([9, 1, 9], 1, banned: [1], rooms: [10, 1]) fails :stretch_never_fits(2, 3, 9)
}
