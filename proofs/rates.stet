part of rates

pub proof fn quotient_is_rate(scale: Int, room: Int) {
  require divides(room, scale)
  claim is_rate(scale / room, room, scale)
}

pub proof fn divides_product(room: Int, number: Int, factor: Int) {
  require divides(room, number), factor >= 1
  claim divides(room, number * factor)
}
