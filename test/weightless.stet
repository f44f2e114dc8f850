// Splits a million items with `weightless_with_previous` off and on, and checks and times both.
import ./support/measuring { Call }
import ./support/shapes { Shape }

const size = 1_000_000

// No items are weightless, then every other one, most, all but the ends, and all.
const ever_more_weightless: List<Shape> = [
  :saw(37),
  :sparse_saw(37, 2),
  :sparse_saw(37, 10_000),
  :sparse_saw(37, size - 1),
  :equal(0),
]

fn try_both(name: Str, call: Call) {
  label = "{name}, {call.count} pieces"
  (off, off_time) = call.split(label)

  // The two should take about as long. This leaves a margin for a slow machine.
  (on, _) = call.split(label, off_time * 3 + 5s, is_option_on: true)
  if on.map(piece => (piece.weight, piece.room)) != off.map(piece => (piece.weight, piece.room)) {
    panic("the option changed a weight or a room")
  }

  if call.required.is_empty()
      and call.banned.is_empty()
      and on[1..].any(piece => piece.items[0] == 0 and piece.items.size > 1) {
    panic("a weightless item still opens a piece")
  }
}

fn main() {
  required = List.filled_by(100, i => i * 1000)
  banned = List.filled_by(size / 2, i => size / 2 + i)
  rooms = [1, 3]
  for shape in ever_more_weightless {
    (label, weights) = ("{shape}", shape.weights(size))
    for count in [30, size / 3] { try_both(label, Call { weights, count }) }
    try_both("{label}, with demands", Call { weights, count: size / 4, required, banned })
    try_both("{label}, with rooms", Call { weights, count: 3, rooms })
  }
}
