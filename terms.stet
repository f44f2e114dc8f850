// The terms that the package's claims are written in. They speak only of what the caller gave, and
// share nothing with the code.
import ./problem { Problem }

// A cutting is given by its bounds: 0, the place of each cut in order, and the list's size. So it
// has one more bound than it has pieces.
pub spec fn is_allowed(bounds: [Int], size: Int, required: [Int], banned: [Int]) -> Bool {
  is_allowed_so_far(bounds, size, required, banned) and bounds[bounds.size - 1] == size
}

// The same, for pieces that may stop before the end of the list.
pub spec fn is_allowed_so_far(bounds: [Int], size: Int, required: [Int], banned: [Int]) -> Bool {
  bounds.size >= 1 and bounds[0] == 0 and every i in 1..bounds.size {
    0 <= bounds[i - 1] < bounds[i] <= size
      and (bounds[i] == size or not banned.has(bounds[i]))
      and every place in bounds[i - 1] + 1..bounds[i] { not required.has(place) }
  }
}

// Whether no piece of the cutting weighs more than the limit.
pub spec fn is_within(bounds: [Int], weights: [Int], limit: Int) -> Bool {
  every i in 1..bounds.size {
    0 <= bounds[i - 1] <= bounds[i] <= weights.size
      and weights[bounds[i - 1]..bounds[i]].sum() <= limit
  }
}

// The room of the piece with this index.
pub spec fn room_of(rooms: [Int], piece: Int) -> Int {
  if rooms.is_empty() or piece < 0 { 1 } else { rooms[piece % rooms.size] }
}

// Whether weight / room is at most limit / per.
pub spec fn is_at_most(weight: Int, room: Int, limit: Int, per: Int) -> Bool {
  weight * per <= limit * room
}

// Whether no piece of the cutting has a load over limit / per.
pub spec fn keeps_load(bounds: [Int], weights: [Int], rooms: [Int], limit: Int, per: Int) -> Bool {
  every i in 1..bounds.size {
    0 <= bounds[i - 1] <= bounds[i] <= weights.size
      and is_at_most(weights[bounds[i - 1]..bounds[i]].sum(), room_of(rooms, i - 1), limit, per)
  }
}

// The sum of the squared weights of the cutting's pieces. The lower it is, the more even they are.
pub spec fn unevenness(bounds: [Int], weights: [Int]) -> Int {
  if bounds.size < 2 { return 0 }

  (start, end) = (bounds[bounds.size - 2], bounds[bounds.size - 1])
  weight = if 0 <= start <= end <= weights.size { weights[start..end].sum() } else { 0 }
  unevenness(bounds[..bounds.size - 1], weights) + weight * weight
}

// The product of the first `count` pieces' rooms, which each of those rooms divides exactly.
pub spec fn room_product(rooms: [Int], count: Int) -> Int {
  decreases count

  if count <= 0 { 1 } else { room_product(rooms, count - 1) * room_of(rooms, count - 1) }
}

// Weight squared divided by room, times a scale. It's exact if the room divides the scale.
pub spec fn scaled_square(weight: Int, room: Int, scale: Int) -> Int {
  if room >= 1 { weight * weight * (scale / room) } else { 0 }
}

// The sum of that over the cutting's pieces. The lower it is, the more even they are.
pub spec fn unevenness_in(bounds: [Int], weights: [Int], rooms: [Int], scale: Int) -> Int {
  if bounds.size < 2 { return 0 }

  (start, end) = (bounds[bounds.size - 2], bounds[bounds.size - 1])
  weight = if 0 <= start <= end <= weights.size { weights[start..end].sum() } else { 0 }
  unevenness_in(bounds[..bounds.size - 1], weights, rooms, scale)
    + scaled_square(weight, room_of(rooms, bounds.size - 2), scale)
}

// Whether the problem gives the nearest count that's possible, and it isn't the one that was asked
// for.
pub spec fn names_impossible_count(
  problem: Problem,
  count: Int,
  size: Int,
  required: [Int],
  banned: [Int],
) -> Bool {
  match problem {
    :too_few_pieces(asked, least) => asked == count < least
      and (any bounds: List<Int> {
        is_allowed(bounds, size, required, banned) and bounds.size - 1 == least
      })
      and every bounds: List<Int> {
        if is_allowed(bounds, size, required, banned) { bounds.size - 1 >= least }
      }
    :too_many_pieces(asked, most) => asked == count > most
      and (any bounds: List<Int> {
        is_allowed(bounds, size, required, banned) and bounds.size - 1 == most
      })
      and every bounds: List<Int> {
        if is_allowed(bounds, size, required, banned) { bounds.size - 1 <= most }
      }
    else => false
  }
}

// Whether these items can't be cut apart, and have this weight. It has to be all of them, or
// raising the limit to their weight might not be enough for them.
pub spec fn is_stretch(start: Int, end: Int, weight: Int, weights: [Int], banned: [Int]) -> Bool {
  0 <= start < end <= weights.size
    and (every place in start + 1..end { banned.has(place) })
    and (start == 0 or not banned.has(start))
    and (end == weights.size or not banned.has(end))
    and weight == weights[start..end].sum()
}

// Whether the problem points at a stretch that's over the limit in every room.
pub spec fn names_heavy_stretch(
  problem: Problem,
  weights: [Int],
  banned: [Int],
  rooms: [Int],
  limit: Int,
) -> Bool {
  problem is :stretch_too_heavy(start, end, weight)
    and is_stretch(start, end, weight, weights, banned)
    and if rooms.is_empty() {
      weight > limit
    } else {
      every room in rooms { weight > limit * room }
    }
}

// Whether the problem points at the stretch that begins at the furthest place that pieces can
// reach.
pub spec fn names_unreached_stretch(
  problem: Problem,
  weights: [Int],
  required: [Int],
  banned: [Int],
  rooms: [Int],
  limit: Int,
) -> Bool {
  problem is :stretch_never_fits(start, end, weight)
    and is_stretch(start, end, weight, weights, banned)
    and (any bounds: List<Int> {
      is_allowed_so_far(bounds, weights.size, required, banned)
        and keeps_load(bounds, weights, rooms, limit, 1)
        and bounds[bounds.size - 1] == start
    })
    and every bounds: List<Int> {
      if is_allowed_so_far(bounds, weights.size, required, banned)
          and keeps_load(bounds, weights, rooms, limit, 1) {
        bounds[bounds.size - 1] <= start
      }
    }
}

pub spec fn are_valid_rooms(rooms: [Int]) -> Bool {
  every room in rooms { room >= 1 }
}

// Whether the problem points at the first room that's below 1.
pub spec fn names_bad_room(problem: Problem, rooms: [Int]) -> Bool {
  problem is :room_below_one(index, room)
    and index < rooms.size
    and rooms[index] == room < 1
    and are_valid_rooms(rooms[..index])
}

pub spec fn is_valid_input(weights: [Int], required: [Int], banned: [Int]) -> Bool {
  are_valid_weights(weights) and are_valid_places(weights.size, required, banned)
}

pub spec fn are_valid_weights(weights: [Int]) -> Bool {
  (every weight in weights { weight >= 0 }) and weights.sum() <= Int.max_value()
}

pub spec fn are_valid_places(size: Int, required: [Int], banned: [Int]) -> Bool {
  (every place in required { 0 <= place <= size })
    and (every place in banned { 0 <= place <= size })
    and every place in 1..size { not (required.has(place) and banned.has(place)) }
}

// Whether the problem points at something that really is wrong with the input.
pub spec fn names_bad_input(
  problem: Problem,
  weights: [Int],
  required: [Int],
  banned: [Int],
) -> Bool {
  names_bad_weight(problem, weights) or names_bad_place(problem, weights.size, required, banned)
}

pub spec fn names_bad_weight(problem: Problem, weights: [Int]) -> Bool {
  match problem {
    :negative_weight(index, weight) => weight < 0 and weights.get(index) == weight
    :total_too_large(index) => index < weights.size
      and weights[..index].sum() <= Int.max_value() < weights[..index + 1].sum()
    else => false
  }
}

pub spec fn names_bad_place(problem: Problem, size: Int, required: [Int], banned: [Int]) -> Bool {
  match problem {
    :place_outside_list(place) =>
      (required.has(place) or banned.has(place)) and not (0 <= place <= size)
    :required_and_banned(place) => 0 < place < size and required.has(place) and banned.has(place)
    else => false
  }
}
