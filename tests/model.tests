// Slow models of the spec, which call nothing of the package's.
import big { Integer }
import random

// What's demanded of the place just before an item. Most places are left alone.
pub type Demand = free | also_free | still_free | required | banned

pub type Weight = Int where 0 <= it <= 12
pub type Entries = List<(Weight, Demand)> where it.size <= 9

pub data Case { weights: List<Int>, required: List<Int>, banned: List<Int> }

pub fn Case.of(entries: [(Weight, Demand)]) -> Case {
  var made = Case { weights: [], required: [], banned: [] }
  for place, entry in entries {
    made.weights.push(entry.0)
    if entry.1 == :required { made.required.push(place) }
    if entry.1 == :banned { made.banned.push(place) }
  }

  made
}

// Makes over half of the small weights 0, and keeps some that are barely more.
pub fn Case.mostly_weightless(self) -> Case {
  Case { ..self, weights: @weights.map(weight => if weight % 2 == 0 { 0 } else { weight }) }
}

// Returns the weights of the pieces, for each allowed cutting.
pub fn Case.cuttings(self) -> List<List<Int>> {
  @allowed_bounds().map(bounds => @weights_between(bounds))
}

// Returns 0, the places of the cuts and the list's size, for each allowed cutting.
pub fn Case.allowed_bounds(self) -> List<List<Int>> {
  if @weights.is_empty() { return [[0]] }

  var found = List<List<Int>>()
  for choice in 0..1 << (@weights.size - 1) {
    var bounds: List<Int> = [0], is_allowed = true
    for place in 1..@weights.size {
      is_cut = (choice >> (place - 1)) & 1 == 1
      if is_cut and @banned.has(place) { is_allowed = false }
      if not is_cut and @required.has(place) { is_allowed = false }
      if is_cut { bounds.push(place) }
    }

    if is_allowed { found.push(bounds + [@weights.size]) }
  }

  found
}

pub fn Case.weights_between(self, bounds: [Int]) -> List<Int> {
  List.filled_by(bounds.size - 1, i => @weights[bounds[i]..bounds[i + 1]].sum())
}

// Returns the first run of items that can't be cut apart and is over the limit, with its weight.
pub fn Case.first_heavy_stretch(self, limit: Int) -> (Int, Int, Int)? {
  var start = 0
  for end in 1..=@weights.size {
    if end < @weights.size and @banned.has(end) { continue }

    weight = @weights[start..end].sum()
    if weight > limit { return (start, end, weight) }
    start = end
  }

  none
}

// The weights may be nearly all the same, or widely spread, with or without a few huge ones.
pub fn Case.random(seed: u64, most_items: Int) -> Case {
  var rng = random.new(seed), made = Case { weights: [], required: [], banned: [] }
  spread = [2, 3, 10, 1000][rng.below(4)]
  (has_spikes, has_demands) = (rng.below(2) == 0, rng.below(2) == 0)
  for place in 0..1 + rng.below(most_items) {
    is_spike = has_spikes and rng.below(15) == 0
    made.weights.push(rng.below(if is_spike { 30 * spread } else { spread }))
    if has_demands {
      roll = rng.below(12)
      if roll == 0 { made.required.push(place) } else if roll < 4 { made.banned.push(place) }
    }
  }

  made
}

// Scales the weights until their total is near the largest Int, and nudges them to break the ties.
pub fn Case.enlarged(self, nudge: u8) -> Case {
  scale = (Int.max_value() - @weights.size * 255) / max(@weights.sum(), 1)
  weights = List.filled_by(@weights.size, i => @weights[i] * scale + i * nudge % 256)
  Case { ..self, weights }
}

// Returns the lightest possible heaviest piece, and the least sum of squares within it.
fn Case.best_by_table(self, count: Int) -> (Int, i128)? {
  heaviest = try @least_score(count, Int.max_value(), (score, weight) => max(score, weight))
  squares = try @least_score(count, Int(heaviest), (score, weight) => score + weight * weight)
  (Int(heaviest), squares)
}

// The textbook method. Each round finds the best score at each place with one more piece.
fn Case.least_score(self, count: Int, limit: Int, with_piece: fn(i128, i128) -> i128) -> i128? {
  size = @weights.size
  is_required = List.filled_by(size + 1, place => @required.has(place))
  var scores = List<i128?>.filled(size + 1, none)
  scores[0] = 0
  for _ in 0..count {
    var next = List<i128?>.filled(size + 1, none)
    for end in 1..=size {
      if end < size and @banned.has(end) { continue }

      var weight = 0
      for start in reverse 0..end {
        weight += @weights[start]
        if weight <= limit and scores[start] is some(before) {
          score = with_piece(before, weight)
          next[end] = min(score, next[end] else score)
        }

        if is_required[start] { break }
      }
    }

    scores = next
  }

  scores[size]
}

pub type SmallRoom = Int where 1 <= it <= 6
pub type SmallRooms = List<SmallRoom> where it.size <= 4

pub fn room_at(rooms: [Int], piece: Int) -> Int {
  if rooms.is_empty() { 1 } else { rooms[piece % rooms.size] }
}

// The rooms may be close together or far apart, and there may be more of them than there are items.
pub fn random_rooms(seed: u64) -> List<Int> {
  var rng = random.new(seed +% 1)
  spread = [2, 4, 30, 1000][rng.below(4)]
  List.filled_by([2, 3, 7, 50][rng.below(4)], _ => 1 + rng.below(spread))
}

// For each count from 0 up, returns all the places that that many pieces reach within the limit.
pub fn Case.places_reached(self, limit: Int, rooms: [Int]) -> List<List<Int>> {
  size = @weights.size
  var rounds: List<List<Int>> = [[0]]
  for piece in 0..size {
    var ends = Set<Int>()
    for start in rounds[piece] {
      for end in start + 1..=size {
        if @weights[start..end].sum() > i128(limit) * room_at(rooms, piece) { break }
        if end == size or not @banned.has(end) { ends.add(end) }
        if @required.has(end) { break }
      }
    }

    rounds.push(ends.keys())
  }

  rounds
}

// An exact fraction, which is never reduced.
pub data Fraction { top: Integer, bottom: Integer }

pub fn Fraction.new(top: i128, bottom: Int) -> Fraction {
  Fraction { top: Integer.from_i128(top), bottom: Integer.from_int(bottom) }
}

pub fn Fraction.compare(self, other: Fraction) -> Int {
  @top.mul(other.bottom).compare(other.top.mul(@bottom))
}

fn Fraction.plus_square(self, weight: Int, room: Int) -> Fraction {
  top = @top.mul_int(room).add(@bottom.mul_int(weight).mul_int(weight))
  Fraction { top, bottom: @bottom.mul_int(room) }
}

fn sum_over_rooms(weights: [Int], rooms: [Int]) -> Fraction {
  var sum = Fraction(0, 1)
  for i, weight in weights { sum = sum.plus_square(weight, room_at(rooms, i)) }
  sum
}

pub fn highest_load(weights: [Int], rooms: [Int]) -> Fraction {
  var highest = Fraction(0, 1)
  for i, weight in weights {
    load = Fraction(weight, room_at(rooms, i))
    if load.compare(highest) > 0 { highest = load }
  }

  highest
}

// Scales the rooms until one is near the largest Int, and nudges them so that they share few
// factors.
pub fn enlarged_rooms(rooms: [Int]) -> List<Int> {
  scale = (Int.max_value() - rooms.size) / (rooms.max() else 1)
  List.filled_by(rooms.size, i => rooms[i] * scale + i)
}

// How good a cutting is. Its highest load matters first, and then its sum of squares over rooms.
pub data Score { highest: Fraction, sum: Fraction }

pub fn Score.of(weights: [Int], rooms: [Int]) -> Score {
  Score { highest: highest_load(weights, rooms), sum: sum_over_rooms(weights, rooms) }
}

pub fn Score.compare(self, other: Score) -> Int {
  by_load = @highest.compare(other.highest)
  if by_load != 0 { by_load } else { @sum.compare(other.sum) }
}

// Returns the lowest score of any cutting into that many pieces.
pub fn Case.best_score(self, count: Int, rooms: [Int]) -> Score? {
  // Whole numbers are much faster than fractions, which lets the lists be longer.
  if rooms.is_empty() {
    (heaviest, squares) = try @best_by_table(count)
    return Score { highest: Fraction(heaviest, 1), sum: Fraction(squares, 1) }
  }

  highest = try @least_fraction(count, rooms, (score, weight, room) => {
    load = Fraction(weight, room)
    if load.compare(score) > 0 { load } else { score }
  })

  sum = try @least_fraction(count, rooms, (score, weight, room) => {
    if Fraction(weight, room).compare(highest) > 0 { none } else { score.plus_square(weight, room) }
  })

  Score { highest, sum }
}

// The textbook method again, in fractions. `with_piece` returns none to rule a piece out.
fn Case.least_fraction(
  self,
  count: Int,
  rooms: [Int],
  with_piece: fn(Fraction, Int, Int) -> Fraction?,
) -> Fraction? {
  size = @weights.size
  var scores = List<Fraction?>.filled(size + 1, none)
  scores[0] = Fraction(0, 1)
  for piece in 0..count {
    var next = List<Fraction?>.filled(size + 1, none)
    for end in 1..=size {
      if end < size and @banned.has(end) { continue }

      for start in reverse 0..end {
        if scores[start] is some(before)
            and with_piece(before, @weights[start..end].sum(), room_at(rooms, piece)) is some(score)
            and not (next[end] is some(best) and best.compare(score) <= 0) {
          next[end] = score
        }

        if @required.has(start) { break }
      }
    }

    scores = next
  }

  scores[size]
}
