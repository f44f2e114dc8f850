// Why following the trails back gives a cutting that costs what the last row says.
part of sharing

spec fn Trail.start_for(self, end: Int) -> Size? {
  if 0 <= end - @first < @starts.size { @starts[end - @first] } else { none }
}

spec fn is_trail_of(trail: Trail, row: Row) -> Bool {
  trail.first == row.first
    and trail.starts.size == row.choices.size
    and every i, choice in row.choices { trail.starts[i] == choice?.start }
}

// The cost of the pieces that the trails give, or none unless allowed pieces lead back to 0.
spec fn trail_cost(ruler: Ruler, limits: [Int], rates: Rates, trails: [Trail], end: Int) -> Int? {
  decreases trails.size

  if trails.is_empty() {
    return if end == 0 { 0 } else { none }
  }

  last = trails.size - 1
  start = trails[last].start_for(end) else return none
  if last >= limits.size or not ruler.is_piece(start, end, limits[last]) { return none }

  before = trail_cost(ruler, limits, rates, trails[..last], start) else return none
  before + charge(rates.value(last), total_at(ruler, end) - total_at(ruler, start))
}

spec fn are_trails_to(
  ruler: Ruler,
  limits: [Int],
  rates: Rates,
  trails: [Trail],
  row: Row,
) -> Bool {
  every place in 0..ruler.totals.size {
    if row.has(place) {
      trail_cost(ruler, limits, rates, trails, place) == row.cost(place)
    }
  }
}

proof fn trail_leads_on(
  ruler: Ruler,
  limits: [Int],
  rates: Rates,
  trails: [Trail],
  before: Row,
  row: Row,
  trail: Trail,
) {
  require trails.size < limits.size
  require are_trails_to(ruler, limits, rates, trails, before), is_trail_of(trail, row)
  require step_at(limits, rates, before, trails.size).are_best(ruler, row.first, row.choices)
  claim are_trails_to(ruler, limits, rates, trails + [trail], row)
}

spec fn follows_from(trails: [Trail], bounds: [Int], from: Int) -> Bool {
  from >= 0 and bounds.size == trails.size + 1 and every i in from..trails.size {
    trails[i].start_for(bounds[i + 1]) is some(start) and start == bounds[i]
  }
}

proof fn trail_is_cutting(
  ruler: Ruler,
  limits: [Int],
  rates: Rates,
  trails: [Trail],
  bounds: [Int],
  count: Int,
) {
  require 0 <= count <= trails.size, follows_from(trails, bounds, 0), trails.size == limits.size
  require trail_cost(ruler, limits, rates, trails[..count], bounds[count]) is not none
  claim trail_cost(ruler, limits, rates, trails[..count], bounds[count])
    == cost_to(ruler, rates, bounds, count)
  claim bounds[0] == 0
    and every i in 1..count + 1 { ruler.is_piece(bounds[i - 1], bounds[i], limits[i - 1]) }
  decreases count

  if count > 0 {
    trail_is_cutting(ruler, limits, rates, trails, bounds, count - 1)
  }
}
