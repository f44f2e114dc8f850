// Why what spreading.stet finds on the ruler is true of the caller's own lists.
part of balanced

spec fn are_first(given: [Room], rooms: [Int]) -> Bool {
  every i, room in given { room == room_of(rooms, i) }
}

proof fn rooms_agree(checked_rooms: Rooms, rooms: [Int], count: Int) {
  require checked_rooms.describes(rooms)
  claim are_first(checked_rooms.first(count), rooms)
  claim room_product(checked_rooms.cycle, count) == room_product(rooms, count)
  decreases count

  if count > 0 { rooms_agree(checked_rooms, rooms, count - 1) }
}

proof fn loads_agree(
  ruler: Ruler,
  given: [Room],
  bounds: [Int],
  weights: [Int],
  required: [Int],
  banned: [Int],
  rooms: [Int],
  limit: Int,
  per: Int,
) {
  require ruler.describes(weights, required, banned), are_first(given, rooms)
  require bounds.size == given.size + 1, is_allowed(bounds, weights.size, required, banned)
  require keeps_load(bounds, weights, rooms, limit, per)
  claim keeps(ruler, given, bounds, limit, per)
}

proof fn pieces_are_lowest<T>(
  ruler: Ruler,
  given: [Room],
  bounds: [Int],
  pieces: [Piece<T>],
  weights: [Int],
  required: [Int],
  banned: [Int],
  rooms: [Int],
) {
  require ruler.describes(weights, required, banned), are_first(given, rooms)
  require lie_between(ruler, bounds, pieces), have_rooms(pieces, rooms)
  require given.size == pieces.size, is_lowest_in(ruler, given, bounds)
  claim are_lowest(pieces, weights, required, banned, rooms)

  prove every other: List<Int> {
    every limit: Int {
      every per: Int {
        if per >= 1
            and other.size == bounds.size
            and is_allowed(other, weights.size, required, banned)
            and keeps_load(other, weights, rooms, limit, per) {
          every piece in pieces { is_at_most(piece.weight, piece.room, limit, per) }
        }
      }
    }
  } by {
    loads_agree(ruler, given, other, weights, required, banned, rooms, limit, per)
    prove every i, piece in pieces { is_at_most(piece.weight, piece.room, limit, per) } by {
      prove piece.weight == piece_weight(ruler, bounds, i + 1) and piece.room == given[i]
    }
  }
}

proof fn scaled_sums_agree(
  ruler: Ruler,
  given: [Room],
  bounds: [Int],
  weights: [Int],
  required: [Int],
  banned: [Int],
  rooms: [Int],
  scale: Int,
  count: Int,
) {
  require ruler.describes(weights, required, banned), are_first(given, rooms)
  require ruler.is_cutting(bounds, ruler.total()), 0 <= count <= given.size, count < bounds.size
  claim scaled_to(ruler, given, scale, bounds, count)
    == unevenness_in(bounds[..count + 1], weights, rooms, scale)
  decreases count

  if count > 0 {
    scaled_sums_agree(ruler, given, bounds, weights, required, banned, rooms, scale, count - 1)
  }
}

proof fn pieces_have_scaled_sum<T>(
  ruler: Ruler,
  given: [Room],
  bounds: [Int],
  pieces: [Piece<T>],
  scale: Int,
  count: Int,
) {
  require lie_between(ruler, bounds, pieces), 0 <= count <= pieces.size
  require given.size == pieces.size, every i, piece in pieces { piece.room == given[i] }
  claim pieces[..count].sum(piece => scaled_square(piece.weight, piece.room, scale))
    == scaled_to(ruler, given, scale, bounds, count)
  decreases count

  if count > 0 {
    pieces_have_scaled_sum(ruler, given, bounds, pieces, scale, count - 1)
  }
}

// No allowed cutting into as many pieces is more even, unless its highest load is higher.
spec fn are_evenest<T>(
  pieces: [Piece<T>],
  weights: [Int],
  required: [Int],
  banned: [Int],
  rooms: [Int],
) -> Bool {
  scale = room_product(rooms, pieces.size)
  every bounds: List<Int> {
    if bounds.size - 1 == pieces.size
        and is_allowed(bounds, weights.size, required, banned)
        and pieces.any(piece => keeps_load(bounds, weights, rooms, piece.weight, piece.room)) {
      pieces.sum(piece => scaled_square(piece.weight, piece.room, scale))
        <= unevenness_in(bounds, weights, rooms, scale)
    }
  }
}

proof fn pieces_are_evenest<T>(
  ruler: Ruler,
  checked_rooms: Rooms,
  bounds: [Int],
  pieces: [Piece<T>],
  weights: [Int],
  required: [Int],
  banned: [Int],
  rooms: [Int],
) {
  spec count = pieces.size
  spec given = checked_rooms.first(count)
  spec scale = room_product(rooms, count)

  require ruler.describes(weights, required, banned), checked_rooms.describes(rooms)
  require lie_between(ruler, bounds, pieces), have_rooms(pieces, rooms)
  require is_evenest_in_rooms(ruler, given, room_product(checked_rooms.cycle, count), bounds)

  claim are_evenest(pieces, weights, required, banned, rooms)

  prove every other: List<Int> {
    every i, top in pieces {
      if other.size == bounds.size
          and is_allowed(other, weights.size, required, banned)
          and keeps_load(other, weights, rooms, top.weight, top.room) {
        pieces.sum(piece => scaled_square(piece.weight, piece.room, scale))
          <= unevenness_in(other, weights, rooms, scale)
      }
    }
  } by {
    rooms_agree(checked_rooms, rooms, count)
    loads_agree(ruler, given, other, weights, required, banned, rooms, top.weight, top.room)
    prove keeps(ruler, given, other, piece_weight(ruler, bounds, i + 1), given[i])
    scaled_sums_agree(ruler, given, other, weights, required, banned, rooms, scale, count)
    pieces_have_scaled_sum(ruler, given, bounds, pieces, scale, count)
  }
}
