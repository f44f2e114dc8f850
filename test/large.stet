// Splits a million items of several shapes into few and many pieces, and checks and times each.
// An argument gives another number of items.
import balanced
import ./support/measuring { Call }
import ./support/shapes { Shape, varied_shapes }

fn try_split(shape: Shape, weights: [Int], count: Int, required: [Int], banned: [Int]) {
  label = "{shape}, {count} pieces, {required.size + banned.size} demands"
  (pieces, _) = Call { weights, count, required, banned }.split(label)
  heaviest = pieces.map(piece => piece.weight).max() else panic("there are no pieces")
  lighter = balanced.fewest_pieces(
    weights,
    heaviest - 1,
    weight => weight,
    required,
    banned,
  ) catch :stretch_too_heavy(_, _, _) {
    Int.max_value()
  }

  if lighter <= count { panic("a lighter heaviest piece is possible") }

  // With no demands, any item could move to the next piece, so that mustn't narrow their gap.
  if required.is_empty() and banned.is_empty() {
    for i in 1..count {
      (left, right) = (pieces[i - 1], pieces[i])
      crossing = if left.weight > right.weight {
        weights[right.start - 1]
      } else {
        weights[right.start]
      }

      if 0 < crossing < (left.weight - right.weight).abs() { panic("piece {i} could be more even") }
    }
  }
}

fn main() {
  size = if Env.args() is [given] {
    Size.of(given.to_int() else panic("not a number")) else panic("not a size")
  } else {
    1_000_000
  }

  required = List.filled_by(size / 1000, i => i * 1000)
  banned = List.filled_by(size / 10, i => i * 10 + 3)
  for shape in varied_shapes(size) {
    weights = shape.weights(size)
    for count in [30, size / 300, size / 3] { try_split(shape, weights, count, [], []) }
    try_split(shape, weights, size / 70, required, banned)
  }
}
