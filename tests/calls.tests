// The package's two calls, on items that are their own weights.
import balanced { Piece }
import ./model { room_at }

// Returns the pieces, after checking what must hold of any cutting.
pub fn checked_split(
  weights: [Int],
  count: Int,
  required: [Int] = [],
  banned: [Int] = [],
  rooms: [Int] = [],
  weightless_with_previous: Bool = false,
) -> List<Piece<Int>> {
  pieces = balanced.split(weights, count, n => n, required, banned, rooms, weightless_with_previous)
  expect pieces.size == count and pieces.flat_map(piece => copy piece.items) == weights
  for i, piece in pieces {
    expect piece.items.size > 0 and piece.weight == piece.items.sum()
    expect piece.room == room_at(rooms, i)
    expect i == 0 or not banned.has(piece.start)
  }

  expect required.all(place => place == weights.size or pieces.any(piece => piece.start == place))
  pieces
}

// The same, but returns just the items of each piece.
pub fn cut(
  weights: [Int],
  count: Int,
  required: [Int] = [],
  banned: [Int] = [],
  rooms: [Int] = [],
  weightless_with_previous: Bool = false,
) -> List<List<Int>> {
  pieces = checked_split(weights, count, required, banned, rooms, weightless_with_previous)
  pieces.map(piece => copy piece.items)
}

pub fn sums(pieces: [List<Int>]) -> List<Int> { pieces.map(piece => piece.sum()) }

pub fn fewest(
  weights: [Int],
  limit: Int,
  required: [Int] = [],
  banned: [Int] = [],
  rooms: [Int] = [],
) -> Size {
  balanced.fewest_pieces(weights, limit, n => n, required, banned, rooms)
}
