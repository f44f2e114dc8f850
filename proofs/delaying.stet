// Loads and evenness depend only on what the pieces weigh, so moving cuts past weightless items
// leaves a best cutting as good as it was.
part of delaying

pub proof fn same_totals_are_as_good(
  ruler: Ruler,
  rooms: Rooms,
  count: Int,
  best: [Int],
  bounds: [Int],
) {
  require is_best_cutting(ruler, rooms, count, best), best.size <= Size.max_items()
  require ruler.is_cutting(bounds, ruler.total()), have_same_totals(ruler, best, bounds)
  claim is_best_cutting(ruler, rooms, count, bounds)

  (given, scale) = (rooms.first(count), room_product(rooms.cycle, count))
  same_totals_give_same_squares(ruler, best, bounds, count)
  same_totals_give_same_scaled_sum(ruler, given, scale, best, bounds, count)
  prove every i in 0..bounds.size {
    piece_weight(ruler, bounds, i) == piece_weight(ruler, best, i)
  }

  prove is_lowest_in(ruler, given, bounds)
  prove is_evenest_in_rooms(ruler, given, scale, bounds)
  if rooms.are_equal_for(count) {
    prove is_lightest(ruler, bounds)
    prove is_evenest_without_rooms(ruler, bounds)
  }
}

proof fn same_totals_give_same_squares(ruler: Ruler, best: [Int], bounds: [Int], count: Int) {
  require have_same_totals(ruler, best, bounds)
  claim squares_to(ruler, bounds, count) == squares_to(ruler, best, count)
  decreases count

  if count > 0 {
    same_totals_give_same_squares(ruler, best, bounds, count - 1)
  }
}

proof fn same_totals_give_same_scaled_sum(
  ruler: Ruler,
  rooms: [Room],
  scale: Int,
  best: [Int],
  bounds: [Int],
  count: Int,
) {
  require have_same_totals(ruler, best, bounds)
  claim scaled_to(ruler, rooms, scale, bounds, count) == scaled_to(ruler, rooms, scale, best, count)
  decreases count

  if count > 0 {
    same_totals_give_same_scaled_sum(ruler, rooms, scale, best, bounds, count - 1)
  }
}
