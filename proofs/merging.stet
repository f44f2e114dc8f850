// Why leaving out the banned places changes neither the cuttings nor which of them is best.
part of spreading

spec fn is_merged(ruler: Ruler, places: [Int], merged: Ruler) -> Bool {
  ruler.is_cutting(places, ruler.total())
    and skips_only_banned(ruler, places)
    and merged.is_taken_from(ruler, places)
}

// The two lists name the same places, on the merged ruler and on the whole one.
spec fn are_same_cuts(places: [Int], inner: [Int], outer: [Int]) -> Bool {
  inner.size == outer.size
    and every i in 0..inner.size { 0 <= inner[i] < places.size and outer[i] == places[inner[i]] }
}

// Finds a place that may be cut among the places, searching back from the index `last`.
spec fn index_of(ruler: Ruler, places: [Int], place: Int, last: Int) -> Int {
  require ruler.is_cutting(places, ruler.total()), skips_only_banned(ruler, places)
  require 0 <= last < places.size, 0 <= place <= places[last] <= ruler.end()
  require ruler.marks[place] != :banned
  claim 0 <= result <= last and places[result] == place
  decreases last

  if places[last] == place { last } else { index_of(ruler, places, place, last - 1) }
}

// The first `count` bounds of a cutting, on the merged ruler.
spec fn indexes_of(ruler: Ruler, places: [Int], outer: [Int], count: Int) -> [Int] {
  require ruler.is_cutting(places, ruler.total()), skips_only_banned(ruler, places)
  require ruler.is_cutting(outer, ruler.total()), 0 <= count <= outer.size
  claim are_same_cuts(places, result, outer[..count])
  decreases count

  if count == 0 { return [] }
  indexes_of(ruler, places, outer, count - 1)
    + [index_of(ruler, places, outer[count - 1], places.size - 1)]
}

proof fn merged_piece_agrees(ruler: Ruler, places: [Int], merged: Ruler, start: Int, end: Int) {
  require is_merged(ruler, places, merged), 0 <= start < places.size, 0 <= end < places.size
  claim merged.is_piece(start, end, merged.total())
    == ruler.is_piece(places[start], places[end], ruler.total())

  prove every high in 0..places.size {
    every low in 0..high { places[low] < places[high] }
  }
}

proof fn merged_cutting_agrees(
  ruler: Ruler,
  places: [Int],
  merged: Ruler,
  inner: [Int],
  outer: [Int],
) {
  require is_merged(ruler, places, merged), are_same_cuts(places, inner, outer), inner.size >= 1
  claim merged.is_cutting(inner, merged.total()) == ruler.is_cutting(outer, ruler.total())
  claim merging_keeps_weights(ruler, merged, inner, outer)

  prove every i in 1..inner.size {
    merged.is_piece(inner[i - 1], inner[i], merged.total())
      == ruler.is_piece(outer[i - 1], outer[i], ruler.total())
  } by {
    merged_piece_agrees(ruler, places, merged, inner[i - 1], inner[i])
  }
}

// Each piece weighs as much on the merged ruler as on the whole one.
spec fn merging_keeps_weights(ruler: Ruler, merged: Ruler, inner: [Int], outer: [Int]) -> Bool {
  inner.size == outer.size and every i in 1..inner.size {
    piece_weight(merged, inner, i) == piece_weight(ruler, outer, i)
  }
}

proof fn same_weights_scale_alike(
  ruler: Ruler,
  merged: Ruler,
  rooms: [Room],
  scale: Int,
  inner: [Int],
  outer: [Int],
  count: Int,
) {
  require merging_keeps_weights(ruler, merged, inner, outer), 0 <= count < inner.size
  claim scaled_to(merged, rooms, scale, inner, count)
    == scaled_to(ruler, rooms, scale, outer, count)
  decreases count

  if count > 0 {
    same_weights_scale_alike(ruler, merged, rooms, scale, inner, outer, count - 1)
  }
}

proof fn merging_keeps_count(ruler: Ruler, places: [Int], merged: Ruler, count: Int) {
  require is_merged(ruler, places, merged), ruler.has_cutting(count)
  claim merged.has_no_bans() and merged.has_cutting(count)

  prove every outer: List<Int> {
    if ruler.is_cutting(outer, ruler.total()) and outer.size - 1 == count {
      merged.has_cutting(count)
    }
  } by {
    inner = indexes_of(ruler, places, outer, outer.size)
    merged_cutting_agrees(ruler, places, merged, inner, outer)
  }
}

proof fn merging_keeps_best(
  ruler: Ruler,
  places: [Int],
  merged: Ruler,
  rooms: [Room],
  best: [Int],
  bounds: [Int],
) {
  require is_merged(ruler, places, merged), are_same_cuts(places, best, bounds)
  require is_best_in(merged, rooms, best)
  claim is_best_in(ruler, rooms, bounds)

  merged_cutting_agrees(ruler, places, merged, best, bounds)
  prove every other: List<Int> {
    every limit: Int {
      every per: Int {
        if per >= 1 and keeps(ruler, rooms, other, limit, per) {
          keeps(ruler, rooms, bounds, limit, per)
        }
      }
    }
  } by {
    inner = indexes_of(ruler, places, other, other.size)
    merged_cutting_agrees(ruler, places, merged, inner, other)
    prove keeps(merged, rooms, inner, limit, per)
  }

  prove every scale: WideInt { is_evenest_if_common_multiple(ruler, rooms, scale, bounds) } by {
    if is_common_multiple(rooms, scale.value) {
      merging_keeps_evenest(ruler, places, merged, rooms, scale.value, best, bounds)
    }
  }
}

proof fn merging_keeps_evenest(
  ruler: Ruler,
  places: [Int],
  merged: Ruler,
  rooms: [Room],
  scale: Int,
  best: [Int],
  bounds: [Int],
) {
  require is_merged(ruler, places, merged), merging_keeps_weights(ruler, merged, best, bounds)
  require best.size == rooms.size + 1, is_evenest_in_rooms(merged, rooms, scale, best)
  claim is_evenest_in_rooms(ruler, rooms, scale, bounds)

  same_weights_scale_alike(ruler, merged, rooms, scale, best, bounds, rooms.size)
  prove every other: List<Int> {
    every i in 1..rooms.size + 1 {
      if keeps(ruler, rooms, other, piece_weight(ruler, bounds, i), rooms[i - 1]) {
        scaled_to(ruler, rooms, scale, bounds, rooms.size)
          <= scaled_to(ruler, rooms, scale, other, rooms.size)
      }
    }
  } by {
    inner = indexes_of(ruler, places, other, other.size)
    merged_cutting_agrees(ruler, places, merged, inner, other)
    prove keeps(merged, rooms, inner, piece_weight(merged, best, i), rooms[i - 1])
    same_weights_scale_alike(ruler, merged, rooms, scale, inner, other, rooms.size)
  }
}
