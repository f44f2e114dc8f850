// A caller's weights and demands, checked and laid out by place. Place p is just before item p, so
// a list of n items has the places 0 to n.
import ./problem { Problem }
import ./terms {
  are_valid_places, are_valid_weights, is_valid_input, names_bad_input, names_bad_place,
  names_bad_weight,
}

pub type Mark = free | required | banned

// For each place, the weight of all the items before it, and whether it may be cut.
pub type Ruler { pub readonly totals: List<Int>, pub readonly marks: List<Mark> }
  claim @marks.size == @totals.size and @totals.size >= 1
  claim @totals[0] == 0
  claim never_falls(@totals)

  // Every cutting starts and ends at the ends of the list.
  claim @marks[0] == :required and @marks[@marks.size - 1] == :required

pub fn Ruler.new(weights: [Int], required: [Int], banned: [Int]) -> Ruler fails Problem {
  claim if succeeds { result.totals.size == weights.size + 1 }
  claim succeeds == is_valid_input(weights, required, banned)
  claim if succeeds { result.describes(weights, required, banned) }
  claim if fails problem { names_bad_input(problem, weights, required, banned) }

  Ruler { totals: running_totals(weights), marks: place_marks(weights.size, required, banned) }
}

// The number of items, which is also the last place.
pub fn Ruler.end(self) -> Size { @totals.size - 1 }

pub fn Ruler.total(self) -> Int { @totals[@end()] }

pub fn Ruler.weight(self, start: Int, end: Int) -> Int {
  proved require 0 <= start <= end < @totals.size

  @totals[end] - @totals[start]
}

// Returns a ruler that has only these places, so the items between two of them count as one.
pub fn Ruler.only_at(self, places: [Int]) -> Ruler {
  proved require @is_cutting(places, @total())
  claim result.is_taken_from(self, places)

  Ruler { totals: places.map(place => @totals[place]), marks: places.map(place => @marks[place]) }
}

// Returns the ruler of the same items, from last to first.
pub fn Ruler.mirrored(self) -> Ruler {
  claim result.is_mirror_of(self)

  totals = List.filled_by(@totals.size, place => @weight(@end() - place, @end()))
  Ruler { totals, marks: @marks.reversed() }
}

fn running_totals(weights: [Int]) -> List<Int> fails Problem {
  claim if succeeds { result.size == weights.size + 1 }
  claim succeeds == are_valid_weights(weights)
  claim if succeeds { are_totals_of(result, weights) and never_falls(result) }
  claim if fails problem { names_bad_weight(problem, weights) }

  var totals: List<Int> = [0], total = 0
  totals.reserve(weights.size)
  for index, weight in weights {
    if weight < 0 { fail :negative_weight(index, weight) }
    total = total.checked_add(weight) else fail :total_too_large(index)
    totals.push(total)
  }

  totals
}

fn place_marks(size: Size, required: [Int], banned: [Int]) -> List<Mark> fails Problem {
  claim succeeds == are_valid_places(size, required, banned)
  claim if succeeds { are_marks_of(result, size, required, banned) }
  claim if fails problem { names_bad_place(problem, size, required, banned) }

  var marks = List.filled(size + 1, Mark.free)
  marks[0] = :required
  marks[size] = :required
  for at, place in required {
    invariant are_marks_of(marks, size, required[..at], [])

    if not (0 <= place <= size) { fail :place_outside_list(place) }
    marks[place] = :required
  }

  for at, place in banned {
    invariant are_marks_of(marks, size, required, banned[..at])

    if not (0 <= place <= size) { fail :place_outside_list(place) }

    // Nothing is cut at either end of the list, so a ban there is always met.
    if place == 0 or place == size { continue }
    if marks[place] == :required { fail :required_and_banned(place) }
    marks[place] = :banned
  }

  marks
}

// Whether the bounds run from one end to the other, with an allowed piece between each and the
// next.
pub spec fn Ruler.is_cutting(self, bounds: [Int], limit: Int) -> Bool {
  @is_cutting_to(@totals.size - 1, bounds, limit)
}

pub spec fn Ruler.has_cutting(self, count: Int) -> Bool {
  any bounds: List<Int> { @is_cutting(bounds, @total()) and bounds.size - 1 == count }
}

pub spec fn Ruler.has_no_bans(self) -> Bool {
  every mark in @marks { mark != :banned }
}

pub spec fn Ruler.is_cutting_to(self, end: Int, bounds: [Int], limit: Int) -> Bool {
  bounds.size >= 1
    and bounds[0] == 0
    and bounds[bounds.size - 1] == end
    and every i in 1..bounds.size { @is_piece(bounds[i - 1], bounds[i], limit) }
}

pub spec fn Ruler.is_piece(self, start: Int, end: Int, limit: Int) -> Bool {
  0 <= start < end < @totals.size
    and @marks[start] != :banned
    and @marks[end] != :banned
    and (every place in start + 1..end { @marks[place] != :required })
    and @totals[end] - @totals[start] <= limit
}

pub spec fn Ruler.is_stretch(self, start: Int, end: Int, weight: Int) -> Bool {
  0 <= start < end < @totals.size
    and (every place in start + 1..end { @marks[place] == :banned })
    and @marks[start] != :banned
    and @marks[end] != :banned
    and weight == @totals[end] - @totals[start]
}

pub spec fn Ruler.is_taken_from(self, whole: Ruler, places: [Int]) -> Bool {
  @totals.size == places.size and every i, place in places {
    0 <= place < whole.totals.size
      and @totals[i] == whole.totals[place]
      and @marks[i] == whole.marks[place]
  }
}

pub spec fn Ruler.is_mirror_of(self, other: Ruler) -> Bool {
  @totals.size == other.totals.size and every place in 0..@totals.size {
    @totals[place] == other.total() - other.totals[other.end() - place]
      and @marks[place] == other.marks[other.end() - place]
  }
}

pub spec fn Ruler.describes(self, weights: [Int], required: [Int], banned: [Int]) -> Bool {
  are_totals_of(@totals, weights) and are_marks_of(@marks, weights.size, required, banned)
}

spec fn are_totals_of(totals: [Int], weights: [Int]) -> Bool {
  totals.size == weights.size + 1
    and every place in 0..totals.size { totals[place] == weights[..place].sum() }
}

spec fn are_marks_of(marks: [Mark], size: Int, required: [Int], banned: [Int]) -> Bool {
  size >= 0
    and marks.size == size + 1
    and marks[0] == :required
    and marks[size] == :required
    and every place in 1..size {
      (marks[place] == :required) == required.has(place)
        and (marks[place] == :banned) == banned.has(place)
    }
}

spec fn never_falls(totals: [Int]) -> Bool {
  every j in 0..totals.size {
    every i in 0..j { totals[i] <= totals[j] }
  }
}
