// Splits lists whose cuts can fall nearly anywhere, and checks the memory against README.md's
// figure.
import balanced
import ./budget { usage }

// The last item is so heavy that the other pieces may hold any of the rest. Each room is different.
fn try_split(size: Size, count: Int, rooms: [Int]) {
  weights = List.filled_by(size, i => if i == size - 1 { 1_000_000_000 } else { 1 + i % 29 })
  _ = balanced.split(weights, count, n => n, rooms: rooms)

  (own, places, widest) = (8 * size, size * (count - 1), size)
  figure = 64 * size + 128 * count + 8 * rooms.size + 8 * places + (200 + 40 * rooms.size) * widest
  (allowed, taken) = ((own + figure) / 1_000_000, usage().1)
  Console.print("{size} items in {count} pieces: {taken} MB of {allowed}")
  if taken > allowed { panic("that took more memory than README.md says") }
}

// The peak is that of the whole process, so the calls that need less come first.
fn main() {
  try_split(300_000, 7, List.filled_by(7, day => Int.max_value() - day))
  try_split(1_000_000, 4, [1, 2])
}
