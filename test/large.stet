// Splits a million items of several shapes into few and many pieces, and checks and times each.
// An argument gives another number of items.
import balanced
import random
import ./support/measuring { Call }

pub type Shape = uniform | equal | one_huge | mostly_zero | widely_spread | growing | near_overflow

pub fn weights_of(shape: Shape, size: Size) -> List<Int> {
  var rng = random.new(1)
  List.filled_by(size, i => match shape {
    :uniform => rng.below(1000)
    :equal => 7
    :one_huge => if i == size / 3 { 1 << 50 } else { rng.below(1000) }
    :mostly_zero => if rng.below(100) == 0 { rng.below(1000) } else { 0 }
    :widely_spread => 1 << rng.below(36)
    :growing => i
    :near_overflow => Int.max_value() / size - rng.below(1000)
  })
}

fn try_split(shape: Shape, weights: [Int], count: Int, required: [Int], banned: [Int]) {
  label = "{shape.name}, {count} pieces, {required.size + banned.size} demands"
  (pieces, _) = Call { weights, count, required, banned }.split(label)
  heaviest = pieces.map(piece => piece.weight).max() else panic("there are no pieces")
  lighter = balanced.fewest_pieces(
    weights,
    heaviest - 1,
    weight => weight,
    required,
    banned,
  ) catch :stretch_too_heavy(_, _, _) {
    Int.max_value()
  }

  if lighter <= count { panic("a lighter heaviest piece is possible") }

  // With no demands, any item could move to the next piece, so that mustn't narrow their gap.
  if required.is_empty() and banned.is_empty() {
    for i in 1..count {
      (left, right) = (pieces[i - 1], pieces[i])
      crossing = if left.weight > right.weight {
        weights[right.start - 1]
      } else {
        weights[right.start]
      }

      if 0 < crossing < (left.weight - right.weight).abs() { panic("piece {i} could be more even") }
    }
  }
}

fn main() {
  size = if Env.args() is [given] {
    Size.of(given.to_int() else panic("not a number")) else panic("not a size")
  } else {
    1_000_000
  }

  required = List.filled_by(size / 1000, i => i * 1000)
  banned = List.filled_by(size / 10, i => i * 10 + 3)
  for shape in Shape.all {
    weights = weights_of(shape, size)
    for count in [30, size / 300, size / 3] { try_split(shape, weights, count, [], []) }
    try_split(shape, weights, size / 70, required, banned)
  }
}
