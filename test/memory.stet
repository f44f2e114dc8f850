// Splits lists whose cuts can fall nearly anywhere, and checks the memory against README.md's
// figure.
import ./support/measuring { Call, peak_megabytes }
import ./support/shapes { Shape }

// The last item is so heavy that the other pieces may hold any of the rest. Each room is different.
fn try_split(size: Size, count: Int, rooms: [Int]) {
  var weights = Shape.saw(29).weights(size)
  weights[size - 1] = 1_000_000_000
  _ = Call { weights, count, rooms }.split("{size} items in {count} pieces")

  (own, places, widest) = (8 * size, size * (count - 1), size)
  figure = 64 * size + 128 * count + 8 * rooms.size + 8 * places + (200 + 40 * rooms.size) * widest
  allowed = (own + figure) / 1_000_000
  if peak_megabytes() > allowed { panic("README.md says that {allowed} MB is enough") }
}

// The peak is that of the whole process, so the calls that need less come first.
fn main() {
  try_split(300_000, 7, List.filled_by(7, day => Int.max_value() - day))
  try_split(1_000_000, 4, [1, 2])
}
