// What split's promises mean. A caller can use these in claims of their own. Like terms.stet, they
// speak only of what the caller gave and got, and share nothing with the code.
//
// The two about evenness are written out in split. Behind a name, the prover can't match them with
// a caller's claims that use a copy of terms.stet.
part of balanced

// The input is valid, and some allowed cutting has that many pieces.
pub spec fn can_be_split(
  weights: [Int],
  count: Int,
  required: [Int],
  banned: [Int],
  rooms: [Int],
) -> Bool {
  is_valid_input(weights, required, banned) and are_valid_rooms(rooms) and any bounds: List<Int> {
    bounds.size - 1 == count and is_allowed(bounds, weights.size, required, banned)
  }
}

// The pieces follow one another through the whole list, none is empty, and each has the right
// weight.
pub spec fn are_pieces_of<T>(pieces: [Piece<T>], items: [T], weights: [Int]) -> Bool {
  if pieces.is_empty() { return items.is_empty() }

  pieces[0].start == 0 and every i, piece in pieces {
    end = if i + 1 < pieces.size { pieces[i + 1].start } else { items.size }
    piece.start < end <= min(items.size, weights.size)
      and identical(piece.items, items[piece.start..end])
      and piece.weight == weights[piece.start..end].sum()
  }
}

pub spec fn have_rooms<T>(pieces: [Piece<T>], rooms: [Int]) -> Bool {
  every i, piece in pieces { piece.room == room_of(rooms, i) }
}

// Each required cut is made, and no banned one is.
pub spec fn meet_demands<T>(pieces: [Piece<T>], size: Int, required: [Int], banned: [Int]) -> Bool {
  every place in 1..size {
    if pieces.any(piece => piece.start == place) {
      not banned.has(place)
    } else {
      not required.has(place)
    }
  }
}

// If any allowed cutting into as many pieces has no load over limit / per, nor have these.
pub spec fn are_lowest<T>(
  pieces: [Piece<T>],
  weights: [Int],
  required: [Int],
  banned: [Int],
  rooms: [Int],
) -> Bool {
  every bounds: List<Int> {
    every limit: Int {
      every per: Int {
        if per >= 1
            and bounds.size - 1 == pieces.size
            and is_allowed(bounds, weights.size, required, banned)
            and keeps_load(bounds, weights, rooms, limit, per) {
          every piece in pieces { is_at_most(piece.weight, piece.room, limit, per) }
        }
      }
    }
  }
}

// If any allowed cutting into as many pieces keeps some limit on their weight, then so do these.
pub spec fn are_lightest<T>(
  pieces: [Piece<T>],
  weights: [Int],
  required: [Int],
  banned: [Int],
) -> Bool {
  every bounds: List<Int> {
    every limit: Int {
      if bounds.size - 1 == pieces.size
          and is_allowed(bounds, weights.size, required, banned)
          and is_within(bounds, weights, limit) {
        every piece in pieces { piece.weight <= limit }
      }
    }
  }
}

// No cut could move to a place that makes the heavier of the two pieces beside it lighter.
pub spec fn is_each_cut_fair<T>(
  pieces: [Piece<T>],
  weights: [Int],
  required: [Int],
  banned: [Int],
) -> Bool {
  every i in 1..pieces.size {
    (left, right) = (pieces[i - 1], pieces[i])
    end = if i + 1 < pieces.size { pieces[i + 1].start } else { weights.size }
    end <= weights.size and every place in left.start + 1..end {
      required.has(right.start)
        or banned.has(place)
        or max(weights[left.start..place].sum(), weights[place..end].sum())
          >= max(left.weight, right.weight)
    }
  }
}

// No cut could move later past items that weigh nothing, and still leave its piece an item.
pub spec fn is_each_cut_late<T>(
  pieces: [Piece<T>],
  weights: [Int],
  required: [Int],
  banned: [Int],
) -> Bool {
  every i in 1..pieces.size {
    start = pieces[i].start
    end = if i + 1 < pieces.size { pieces[i + 1].start } else { weights.size }
    end <= weights.size and every place in start + 1..end {
      required.has(start) or banned.has(place) or weights[start..place].sum() > 0
    }
  }
}
