test "the rates are the smallest whole numbers that are in proportion to 1 / room" {
  rates = Rates.new([30, 30, 90, 20])
  expect List.filled_by(4, i => rates.of(i).decimal()) == ["6", "6", "2", "9"]
}

test "the rates may be wider than an i128" {
  most = Int.max_value()
  rates = Rates.new([1, most, most - 1, most - 2])
  expect rates.of(0) == Integer.from_int(most).mul_int(most - 1).mul_int(most - 2)
  expect rates.of(2) == Integer.from_int(most).mul_int(most - 2)
}
