// Cuts a weighted list into consecutive pieces so that the heaviest is as light as possible.
//
// Cuts are named by place. Place p is just before items[p], so a cut there starts a piece with that
// item. A place may be anything from 0 to items.size, but the two ends have no effect.

pub module

import ./packing
import ./problem
import ./ruler { Ruler }
import ./terms { is_allowed, is_valid_input, is_within, names_bad_input, names_heavy_stretch }

part proofs/balanced

pub type Problem = problem.Problem

// Returns the fewest pieces that the items can be cut into, if none may weigh more than the limit.
pub fn fewest_pieces<T>(
  items: [T],
  limit: Int,
  weight_of: fn(T) -> Int,
  required: [Int] = [],
  banned: [Int] = [],
) -> Size fails Problem {
  spec weights = items.map(weight_of)

  // That many pieces will do, and no fewer would.
  claim if succeeds {
    any bounds: List<Int> {
      is_allowed(bounds, items.size, required, banned)
        and is_within(bounds, weights, limit)
        and bounds.size - 1 == result
    }
  }

  claim every bounds: List<Int> {
    if is_valid_input(weights, required, banned)
        and is_allowed(bounds, items.size, required, banned)
        and is_within(bounds, weights, limit) {
      succeeds and result <= bounds.size - 1
    }
  }

  claim if succeeds { is_valid_input(weights, required, banned) }
  claim if fails why {
    names_bad_input(why, weights, required, banned)
      or names_heavy_stretch(why, weights, banned, limit)
  }

  ruler = Ruler.new(items.map(weight_of), required, banned)
  proof ruler_agrees(ruler, weights, required, banned, limit)
  packing.pack(ruler, limit).size - 1
}
