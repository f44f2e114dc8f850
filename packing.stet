// Cuts a list into as few pieces as a weight limit allows, or into as many as it can have.
import ./problem { Problem }
import ./ruler { Ruler }

part proofs/packing

// Makes each piece as long as it can be, and returns the bounds of the pieces.
pub fn pack(ruler: Ruler, limit: Int) -> List<Int> fails Problem {
  claim if succeeds { result.size >= 1 }
  claim if succeeds {
    ruler.is_cutting(result, limit) and has_fewest(ruler, result, limit)
  }

  claim if succeeds and limit == ruler.total() { are_required(ruler, result) }
  claim if fails problem { is_heavy_stretch(ruler, problem, limit) }
  claim if fails {
    every other: List<Int> { not ruler.is_cutting(other, limit) }
  }

  var bounds: List<Int> = [0]
  var start: Size = 0   // This is where the open piece starts,
  var latest: Size = 0  // and this is the latest place that may be cut.
  for place in 1..ruler.marks.size {
    invariant ruler.is_cutting_to(start, bounds, limit) and is_greedy(ruler, bounds, limit)
    invariant start <= latest < place and ruler.marks[latest] != :banned
    invariant every between in latest + 1..place { ruler.marks[between] == :banned }
    invariant start == latest
      or (ruler.is_piece(start, latest, limit) and ruler.marks[latest] == :free)

    if ruler.marks[place] == :banned { continue }
    if ruler.weight(start, place) > limit {
      stretch = ruler.weight(latest, place)
      if stretch > limit {
        prove every other: List<Int> { not ruler.is_cutting(other, limit) } by {
          stretch_rules_out(ruler, latest, place, other, limit)
        }

        fail :stretch_too_heavy(latest, place, stretch)
      }

      bounds.push(latest)
      start = latest
    }

    if ruler.marks[place] == :required {
      bounds.push(place)
      start = place
    }

    latest = place
  }

  prove has_fewest(ruler, bounds, limit) by { greedy_is_fewest(ruler, bounds, limit) }
  bounds
}

// Makes every cut that's allowed, and returns the bounds of the pieces.
pub fn cut_everywhere(ruler: Ruler) -> List<Int> {
  claim ruler.is_cutting(result, ruler.total())
  claim skips_only_banned(ruler, result) and is_finest(ruler, result)

  var bounds: List<Int> = [0]
  for place in 1..ruler.marks.size {
    invariant bounds.size >= 1 and 0 <= bounds[bounds.size - 1] < place
    invariant every between in bounds[bounds.size - 1] + 1..place {
      ruler.marks[between] == :banned
    }

    if ruler.marks[place] != :banned { bounds.push(place) }
  }

  proof every_cut_is_finest(ruler, bounds)
  bounds
}

pub spec fn are_required(ruler: Ruler, bounds: [Int]) -> Bool {
  every bound in bounds {
    0 <= bound < ruler.marks.size and ruler.marks[bound] == :required
  }
}

pub spec fn skips_only_banned(ruler: Ruler, bounds: [Int]) -> Bool {
  every i in 1..bounds.size {
    0 <= bounds[i - 1] < bounds[i] < ruler.marks.size
      and every place in bounds[i - 1] + 1..bounds[i] { ruler.marks[place] == :banned }
  }
}

// No cutting has more pieces, and it keeps any limit that another cutting keeps.
pub spec fn is_finest(ruler: Ruler, bounds: [Int]) -> Bool {
  every other: List<Int> {
    every limit: Int {
      if ruler.is_cutting(other, limit) {
        ruler.is_cutting(bounds, limit) and other.size <= bounds.size
      }
    }
  }
}

pub spec fn has_fewest(ruler: Ruler, bounds: [Int], limit: Int) -> Bool {
  every other: List<Int> {
    if ruler.is_cutting(other, limit) { bounds.size <= other.size }
  }
}

pub spec fn is_heavy_stretch(ruler: Ruler, problem: Problem, limit: Int) -> Bool {
  problem is :stretch_too_heavy(start, end, weight)
    and ruler.is_stretch(start, end, weight)
    and weight > limit
}
