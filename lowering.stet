// Finds the lowest possible highest load, when each piece has its own room.
import random
import ./costs { piece_weight }
import ./fitting { are_ceilings, is_no_later, keeps_limits, latest_cutting, loosest_ceilings }
import ./rooms { Load, Room }
import ./ruler { Ruler }
import ./terms { is_at_most }
import ./track { Track }

part proofs/lowering

// A load, and the latest cutting that keeps it.
pub data Fit { load: Load, latest: List<Int> }

// The answer is some weight over one of the rooms, so this makes a binary search for each room.
// What the earlier searches found settles nearly every step of the later ones, so long as the rooms
// come in no particular order. If they were sorted, each might do slightly better than the last.
pub fn lowest_load(track: Track, rooms: [Room]) -> Fit {
  proved require track.ruler.has_no_bans()
  proved require rooms.size >= 1 and track.ruler.has_cutting(rooms.size)
  claim is_fit(track.ruler, rooms, result)
  claim every other: List<Int> {
    every load: Load {
      if keeps(track.ruler, rooms, other, load.weight, load.room) { result.load.is_within(load) }
    }
  } by {
    settled_is_lowest(track.ruler, rooms, result.load, other, load)
  }

  total = track.ruler.total()
  proof negative_is_too_low(track.ruler, rooms, 1)
  var best = loosest_fit(track, rooms), too_low = Load { weight: -1, room: 1 }
  var shuffled = copy rooms, rng = random.new(0)
  rng.shuffle(edit shuffled)
  for at, room in shuffled {
    // None of the rooms so far can give a lower load.
    invariant every i in 0..at { is_settled(track.ruler, rooms, best.load, shuffled[i]) }

    // The weights in low + 1..=high are still open.
    var low = -1, high = total
    while low < high {
      invariant every i in 0..at { is_settled(track.ruler, rooms, best.load, shuffled[i]) }
      invariant is_too_low(track.ruler, rooms, low, room)
      invariant high == total or is_at_most(best.load.weight, best.load.room, high + 1, room)
      decreases high - low

      middle = high - (high - (low + 1)) / 2
      load = Load { weight: middle, room }
      if not load.is_below(best.load) {
        high = middle - 1
      } else if not too_low.is_below(load) {
        proof lower_is_too_low(track.ruler, rooms, load, too_low)
        low = middle
      } else if tighten(track, rooms, best, load) is some(fit) {
        best = fit
        high = middle - 1
      } else {
        too_low = load
        low = middle
      }
    }
  }

  best
}

// Returns the fit for a lower load, if any cutting keeps that.
fn tighten(track: Track, rooms: [Room], fit: Fit, load: Load) -> Fit? {
  proved require track.ruler.has_no_bans()
  proved require is_fit(track.ruler, rooms, fit) and load.is_within(fit.load)
  claim if result is some(lower) {
    lower.load == load and is_fit(track.ruler, rooms, lower)
  } else {
    is_too_low(track.ruler, rooms, load.weight, load.room)
  }

  limits = load.limits_for(rooms)
  proof limits_agree(track.ruler, rooms, load, limits)
  Fit { load, latest: try latest_cutting(track, limits, fit.latest) }
}

// At this load, any piece could hold the whole list.
fn loosest_fit(track: Track, rooms: [Room]) -> Fit {
  proved require track.ruler.has_no_bans() and track.ruler.has_cutting(rooms.size)
  claim is_fit(track.ruler, rooms, result)

  load = Load { weight: track.ruler.total(), room: 1 }
  limits = load.limits_for(rooms)
  proof limits_agree(track.ruler, rooms, load, limits)
  proof total_is_kept(track.ruler, rooms)
  ceilings = loosest_ceilings(track.ruler, rooms.size)
  Fit { load, latest: latest_cutting(track, limits, ceilings) else never }
}

// Whether this is a cutting with a piece for each room, and no load over limit / per.
pub spec fn keeps(ruler: Ruler, rooms: [Room], bounds: [Int], limit: Int, per: Int) -> Bool {
  ruler.is_cutting(bounds, ruler.total())
    and bounds.size == rooms.size + 1
    and every i in 1..bounds.size {
      is_at_most(piece_weight(ruler, bounds, i), rooms[i - 1], limit, per)
    }
}

pub spec fn is_fit(ruler: Ruler, rooms: [Room], fit: Fit) -> Bool {
  keeps(ruler, rooms, fit.latest, fit.load.weight, fit.load.room) and every other: List<Int> {
    if keeps(ruler, rooms, other, fit.load.weight, fit.load.room) { is_no_later(other, fit.latest) }
  }
}
