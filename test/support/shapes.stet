// The lists of weights that the scripts cut.
import random { Rng }

pub type Shape =
  | equal(weight: Int)
  | uniform(least: Int, most: Int)
  | rising(top: Int)
  // The weights run from 1 to `top`, and start again.
  | saw(top: Int)
  // The same, but only one item in every `gap` has its weight.
  | sparse_saw(top: Int, gap: Int)
  | spiky(top: Int)
  | half_zero(top: Int)
  | mostly_zero
  | one_huge
  | widely_spread
  | near_overflow

// Shapes that strain the searches and the sums in different ways, for a list of this size.
pub fn varied_shapes(size: Size) -> List<Shape> {
  [
    :uniform(0, 999),
    :equal(7),
    :one_huge,
    :mostly_zero,
    :widely_spread,
    :rising(size),
    :near_overflow,
  ]
}

// Returns the same weights every time.
pub fn Shape.weights(self, size: Size) -> List<Int> {
  var rng = random.new(1)
  @draw(edit rng, size)
}

pub fn Shape.draw(self, edit rng: Rng, size: Size) -> List<Int> {
  List.filled_by(size, i => match self {
    :equal(weight) => weight
    :uniform(least, most) => least + rng.below(most + 1 - least)
    :rising(top) => i * top / size
    :saw(top) => 1 + i % top
    :sparse_saw(top, gap) => if i % gap == 0 { 1 + i % top } else { 0 }
    :spiky(top) => if rng.below(50) == 0 { top } else { rng.below(top / 2) }
    :half_zero(top) => i % 2 * rng.below(top)
    :mostly_zero => if rng.below(100) == 0 { rng.below(1000) } else { 0 }
    :one_huge => if i == size / 3 { 1 << 50 } else { rng.below(1000) }
    :widely_spread => 1 << rng.below(36)
    :near_overflow => Int.max_value() / size - rng.below(1000)
  })
}
