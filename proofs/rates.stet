part of rates

pub proof fn quotient_is_rate(scale: Int, room: Int) {
  require divides(room, scale)
  claim is_rate(scale / room, room, scale)
}

pub proof fn divides_product(room: Int, number: Int, factor: Int) {
  require divides(room, number), factor >= 1
  claim divides(room, number * factor)

  quotient_is_rate(number, room)
  multiply_both_sides(number, number / room * room, factor)
  division_is_unique(number * factor, room, number / room * factor, 0)
}

// A number only lacks the part of a room that they don't share.
proof fn missing_factor_completes(number: Int, room: Int, shared: Int) {
  require number >= 1, divides(shared, room), number % room % shared == 0
  claim room / shared >= 1 and divides(room, number * (room / shared))

  quotient_is_rate(room, shared)
  missing = room / shared
  times = number / room * missing + number % room / shared
  multiply_both_sides(room, missing * shared, number / room)
  prove number == times * shared
  multiply_both_sides(number, times * shared, missing)
  multiply_both_sides(room, missing * shared, times)
  division_is_unique(number * missing, room, times, 0)
}
