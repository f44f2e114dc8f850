// Loads and evenness depend only on what the pieces weigh, so moving cuts past weightless items
// leaves a best cutting as good as it was.
part of delaying

pub proof fn same_totals_are_as_good(
  ruler: Ruler,
  rooms: [Room],
  scale: Int,
  best: [Int],
  bounds: [Int],
) {
  require ruler.is_cutting(best, ruler.total()), ruler.is_cutting(bounds, ruler.total())
  require have_same_totals(ruler, best, bounds)
  require is_lowest_in(ruler, rooms, best), is_evenest_in_rooms(ruler, rooms, scale, best)
  claim is_lowest_in(ruler, rooms, bounds) and is_evenest_in_rooms(ruler, rooms, scale, bounds)
  claim if is_lightest(ruler, best) { is_lightest(ruler, bounds) }
  claim if is_evenest_without_rooms(ruler, best) { is_evenest_without_rooms(ruler, bounds) }

  same_totals_give_same_squares(ruler, best, bounds, best.size - 1)
  same_totals_give_same_scaled_sum(ruler, rooms, scale, best, bounds, rooms.size)
}

proof fn same_totals_give_same_squares(ruler: Ruler, best: [Int], bounds: [Int], count: Int) {
  require have_same_totals(ruler, best, bounds)
  claim squares_to(ruler, bounds, count) == squares_to(ruler, best, count)
  decreases count

  if count > 0 {
    same_totals_give_same_squares(ruler, best, bounds, count - 1)
  }
}

proof fn same_totals_give_same_scaled_sum(
  ruler: Ruler,
  rooms: [Room],
  scale: Int,
  best: [Int],
  bounds: [Int],
  count: Int,
) {
  require have_same_totals(ruler, best, bounds)
  claim scaled_to(ruler, rooms, scale, bounds, count) == scaled_to(ruler, rooms, scale, best, count)
  decreases count

  if count > 0 {
    same_totals_give_same_scaled_sum(ruler, rooms, scale, best, bounds, count - 1)
  }
}
