// Why the cutting that's found on the ruler keeps split's promises about the caller's own lists.
part of balanced

proof fn promises_are_kept<T>(
  ruler: Ruler,
  checked_rooms: Rooms,
  bounds: [Int],
  pieces: [Piece<T>],
  items: [T],
  weights: [Int],
  required: [Int],
  banned: [Int],
  rooms: [Int],
) {
  spec count = pieces.size
  spec given = checked_rooms.first(count)

  require ruler.describes(weights, required, banned), checked_rooms.describes(rooms)
  require is_best_cutting(ruler, checked_rooms, count, bounds), bounds.size <= Size.max_items()
  require lie_between(ruler, bounds, pieces)
  require every i, piece in pieces { piece.room == room_of(checked_rooms.cycle, i) }
  require items.size == weights.size
  require every i, piece in pieces { identical(piece.items, items[bounds[i]..bounds[i + 1]]) }

  claim are_pieces_of(pieces, items, weights)
  claim have_rooms(pieces, rooms) and meet_demands(pieces, weights.size, required, banned)
  claim are_lowest(pieces, weights, required, banned, rooms)
  claim are_evenest(pieces, weights, required, banned, rooms)
  claim if every room in rooms { room == rooms[0] } {
    are_lightest(pieces, weights, required, banned)
      and are_evenest_by_weight(pieces, weights, required, banned)
      and is_each_cut_fair(pieces, weights, required, banned)
  }

  claim if is_latest_like(ruler, bounds, bounds) {
    is_each_cut_late(pieces, weights, required, banned)
  }

  pieces_agree(ruler, bounds, pieces, weights, required, banned)
  pieces_are_lowest(ruler, given, bounds, pieces, weights, required, banned, rooms)
  pieces_are_evenest(ruler, checked_rooms, bounds, pieces, weights, required, banned, rooms)
  latest_pieces_are_late(ruler, bounds, pieces, weights, required, banned)
  if every room in rooms { room == rooms[0] } {
    pieces_are_best_by_weight(ruler, bounds, pieces, weights, required, banned)
    pieces_are_fair(ruler, bounds, pieces, weights, required, banned)
  }
}

// The ruler's cuttings are the ones that the caller's own lists allow.
proof fn ruler_always_agrees(ruler: Ruler, weights: [Int], required: [Int], banned: [Int]) {
  require ruler.describes(weights, required, banned)
  claim every bounds: List<Int> {
    every limit: Int {
      ruler.is_cutting(bounds, limit)
        == (is_allowed(bounds, weights.size, required, banned)
          and is_within(bounds, weights, limit))
    }
  }

  claim every bounds: List<Int> {
    ruler.is_cutting(bounds, ruler.total()) == is_allowed(bounds, weights.size, required, banned)
  }
}

spec fn lie_between<T>(ruler: Ruler, bounds: [Int], pieces: [Piece<T>]) -> Bool {
  bounds.size == pieces.size + 1 and every i, piece in pieces {
    piece.start == bounds[i] and piece.weight == piece_weight(ruler, bounds, i + 1)
  }
}

proof fn pieces_agree<T>(
  ruler: Ruler,
  bounds: [Int],
  pieces: [Piece<T>],
  weights: [Int],
  required: [Int],
  banned: [Int],
) {
  require ruler.describes(weights, required, banned), ruler.is_cutting(bounds, ruler.total())
  require lie_between(ruler, bounds, pieces)
  claim every i, piece in pieces { piece.weight == weights[bounds[i]..bounds[i + 1]].sum() }
  claim meet_demands(pieces, weights.size, required, banned)

  prove every place in 1..weights.size {
    if required.has(place) { pieces.any(piece => piece.start == place) }
  } by {
    prove pieces[bound_index(ruler, bounds, place, 0)].start == place
  }
}

// Finds a required place among the bounds, searching on from the index `from`.
spec fn bound_index(ruler: Ruler, bounds: [Int], place: Int, from: Int) -> Int {
  require ruler.is_cutting(bounds, ruler.total()), 0 <= from < bounds.size
  require 0 <= bounds[from] <= place < ruler.end(), ruler.marks[place] == :required
  claim 0 <= result < bounds.size - 1 and bounds[result] == place
  decreases bounds.size - from

  if bounds[from] == place { from } else { bound_index(ruler, bounds, place, from + 1) }
}

// The ruler measures evenness as the caller's own weights do.
proof fn squares_agree(ruler: Ruler, weights: [Int], required: [Int], banned: [Int]) {
  require ruler.describes(weights, required, banned)
  claim every bounds: List<Int> {
    if ruler.is_cutting(bounds, ruler.total()) {
      squares(ruler, bounds) == unevenness(bounds, weights)
    }
  } by {
    squares_agree_to(ruler, weights, required, banned, bounds, bounds.size - 1)
  }
}

proof fn squares_agree_to(
  ruler: Ruler,
  weights: [Int],
  required: [Int],
  banned: [Int],
  bounds: [Int],
  count: Int,
) {
  require ruler.describes(weights, required, banned)
  require ruler.is_cutting(bounds, ruler.total()), 0 <= count < bounds.size
  claim squares_to(ruler, bounds, count) == unevenness(bounds[..count + 1], weights)
  decreases count

  if count > 0 {
    squares_agree_to(ruler, weights, required, banned, bounds, count - 1)
  }
}

proof fn pieces_have_squares<T>(ruler: Ruler, bounds: [Int], pieces: [Piece<T>], count: Int) {
  require lie_between(ruler, bounds, pieces), 0 <= count <= pieces.size
  claim pieces[..count].sum(piece => piece.weight * piece.weight)
    == squares_to(ruler, bounds, count)
  decreases count

  if count > 0 { pieces_have_squares(ruler, bounds, pieces, count - 1) }
}

// No allowed cutting into as many pieces is more even, unless its heaviest piece is heavier.
spec fn are_evenest_by_weight<T>(
  pieces: [Piece<T>],
  weights: [Int],
  required: [Int],
  banned: [Int],
) -> Bool {
  every bounds: List<Int> {
    if bounds.size - 1 == pieces.size
        and is_allowed(bounds, weights.size, required, banned)
        and pieces.any(piece => is_within(bounds, weights, piece.weight)) {
      pieces.sum(piece => piece.weight * piece.weight) <= unevenness(bounds, weights)
    }
  }
}

proof fn pieces_are_best_by_weight<T>(
  ruler: Ruler,
  bounds: [Int],
  pieces: [Piece<T>],
  weights: [Int],
  required: [Int],
  banned: [Int],
) {
  require ruler.describes(weights, required, banned), lie_between(ruler, bounds, pieces)
  require is_lightest(ruler, bounds), is_evenest_without_rooms(ruler, bounds)
  claim are_lightest(pieces, weights, required, banned)
  claim are_evenest_by_weight(pieces, weights, required, banned)

  ruler_always_agrees(ruler, weights, required, banned)
  squares_agree(ruler, weights, required, banned)
  pieces_have_squares(ruler, bounds, pieces, pieces.size)
}

// The weight of the heavier piece on either side of a cut at `place`.
spec fn heavier_side(ruler: Ruler, start: Int, place: Int, end: Int) -> Int {
  max(
    total_at(ruler, place) - total_at(ruler, start),
    total_at(ruler, end) - total_at(ruler, place),
  )
}

proof fn pieces_are_fair<T>(
  ruler: Ruler,
  bounds: [Int],
  pieces: [Piece<T>],
  weights: [Int],
  required: [Int],
  banned: [Int],
) {
  require ruler.describes(weights, required, banned), ruler.is_cutting(bounds, ruler.total())
  require lie_between(ruler, bounds, pieces), is_evenest_without_rooms(ruler, bounds)
  claim is_each_cut_fair(pieces, weights, required, banned)

  prove every i in 1..pieces.size {
    every place in bounds[i - 1] + 1..bounds[i + 1] {
      if not required.has(bounds[i]) and not banned.has(place) {
        max(weights[bounds[i - 1]..place].sum(), weights[place..bounds[i + 1]].sum())
          >= max(pieces[i - 1].weight, pieces[i].weight)
      }
    }
  } by {
    cut_should_stay(ruler, bounds, i, place)
    ruler_weighs(ruler, weights, required, banned, bounds[i - 1], place)
  }
}

proof fn ruler_weighs(
  ruler: Ruler,
  weights: [Int],
  required: [Int],
  banned: [Int],
  start: Int,
  end: Int,
) {
  require ruler.describes(weights, required, banned), 0 <= start <= end <= weights.size
  claim weights[start..end].sum() == total_at(ruler, end) - total_at(ruler, start)
}

// Moving the cut to a fairer place would give a cutting that's no heavier, and more even.
proof fn cut_should_stay(ruler: Ruler, bounds: [Int], i: Int, place: Int) {
  require ruler.is_cutting(bounds, ruler.total()), is_evenest_without_rooms(ruler, bounds)
  require 1 <= i < bounds.size - 1, bounds[i - 1] < place < bounds[i + 1]
  require ruler.marks[bounds[i]] != :required, ruler.marks[place] != :banned
  claim heavier_side(ruler, bounds[i - 1], place, bounds[i + 1])
    >= heavier_side(ruler, bounds[i - 1], bounds[i], bounds[i + 1])

  (start, end) = (bounds[i - 1], bounds[i + 1])
  if heavier_side(ruler, start, place, end) < heavier_side(ruler, start, bounds[i], end) {
    moved = bounds.with_item_at(i, place)
    top = heaviest_to(ruler, bounds, bounds.size - 1)
    none_is_evener(ruler, bounds, moved, top)
    fairer_cut_is_evener(ruler, bounds, i, place)
  }
}

// This is a lemma so that the search in `cut_should_stay` is short in a user's program too.
proof fn none_is_evener(ruler: Ruler, bounds: [Int], other: [Int], i: Int) {
  require is_evenest_without_rooms(ruler, bounds), 1 <= i < bounds.size == other.size
  require ruler.is_cutting(other, piece_weight(ruler, bounds, i))
  claim squares(ruler, bounds) <= squares(ruler, other)
}

proof fn fairer_cut_is_evener(ruler: Ruler, bounds: [Int], i: Int, place: Int) {
  require 1 <= i < bounds.size - 1
  require heavier_side(ruler, bounds[i - 1], place, bounds[i + 1])
    < heavier_side(ruler, bounds[i - 1], bounds[i], bounds[i + 1])
  claim squares(ruler, bounds.with_item_at(i, place)) < squares(ruler, bounds)

  moved = bounds.with_item_at(i, place)
  same_run(ruler, moved, 0, bounds, 0, i - 1)
  same_run(ruler, moved, i + 1, bounds, i + 1, bounds.size - 2 - i)
  fairer_is_more_even(
    total_at(ruler, bounds[i - 1]),
    total_at(ruler, place),
    total_at(ruler, bounds[i]),
    total_at(ruler, bounds[i + 1]),
  )
}

proof fn fairer_is_more_even(start: Int, fair: Int, unfair: Int, end: Int) {
  require max(fair - start, end - fair) < max(unfair - start, end - unfair)
  claim squared(fair - start) + squared(end - fair)
    < squared(unfair - start) + squared(end - unfair)

  (step, lean) = (unfair - fair, unfair + fair - start - end)
  prove (step > 0 and lean > 0) or (step < 0 and lean < 0)
}

// The index of the bound that ends the heaviest of the first `count` pieces.
spec fn heaviest_to(ruler: Ruler, bounds: [Int], count: Int) -> Int {
  require 1 <= count < bounds.size
  claim 1 <= result <= count and every i in 1..count + 1 {
    piece_weight(ruler, bounds, i) <= piece_weight(ruler, bounds, result)
  }

  decreases count

  if count == 1 { return 1 }
  top = heaviest_to(ruler, bounds, count - 1)
  if piece_weight(ruler, bounds, count) > piece_weight(ruler, bounds, top) { count } else { top }
}

// Only the option promises the latest of the cuttings whose pieces weigh the same.
proof fn latest_pieces_are_late<T>(
  ruler: Ruler,
  bounds: [Int],
  pieces: [Piece<T>],
  weights: [Int],
  required: [Int],
  banned: [Int],
) {
  require ruler.describes(weights, required, banned), ruler.is_cutting(bounds, ruler.total())
  require lie_between(ruler, bounds, pieces)
  claim if is_latest_like(ruler, bounds, bounds) {
    is_each_cut_late(pieces, weights, required, banned)
  } by {
    prove every i in 1..pieces.size {
      every place in bounds[i] + 1..bounds[i + 1] {
        if not required.has(bounds[i]) and not banned.has(place) {
          weights[bounds[i]..place].sum() > 0
        }
      }
    } by {
      cut_would_pass_weight(ruler, bounds, i, place)
    }
  }
}

// Otherwise, moving the cut would give a later cutting with the same weights.
proof fn cut_would_pass_weight(ruler: Ruler, bounds: [Int], i: Int, place: Int) {
  require ruler.is_cutting(bounds, ruler.total())
  require is_latest_like(ruler, bounds, bounds)
  require 1 <= i < bounds.size - 1, bounds[i] < place < bounds[i + 1]
  require ruler.marks[bounds[i]] != :required, ruler.marks[place] != :banned
  claim total_at(ruler, place) > total_at(ruler, bounds[i])

  if total_at(ruler, place) <= total_at(ruler, bounds[i]) {
    moved = bounds.with_item_at(i, place)
    prove ruler.is_cutting(moved, ruler.total())
  }
}
