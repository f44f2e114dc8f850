// Splits a million items with `weightless_with_previous` off and on, and checks and times both.
import ./support/measuring { Call }

type Weightless = no_items | every_other | most | all_but_ends | all_items

const size = 1_000_000

fn weights_of(weightless: Weightless) -> List<Int> {
  List.filled_by(size, i => {
    has_weight = match weightless {
      :no_items => true
      :every_other => i % 2 == 0
      :most => i % 10_000 == 0
      :all_but_ends => i == 0 or i == size - 1
      :all_items => false
    }

    if has_weight { 1 + i % 37 } else { 0 }
  })
}

fn try_both(name: Str, call: Call) {
  label = "{name}, {call.count} pieces"
  (off, off_time) = call.split(label)

  // The two should take about as long. This leaves a margin for a slow machine.
  (on, _) = call.split(label, off_time * 3 + 5s, is_option_on: true)
  if on.map(piece => (piece.weight, piece.room)) != off.map(piece => (piece.weight, piece.room)) {
    panic("the option changed a weight or a room")
  }

  if call.required.is_empty()
      and call.banned.is_empty()
      and on[1..].any(piece => piece.items[0] == 0 and piece.items.size > 1) {
    panic("a weightless item still opens a piece")
  }
}

fn main() {
  required = List.filled_by(100, i => i * 1000)
  banned = List.filled_by(size / 2, i => size / 2 + i)
  rooms = [1, 3]
  for weightless in Weightless.all {
    (label, weights) = ("{weightless.name} weightless", weights_of(weightless))
    for count in [30, size / 3] { try_both(label, Call { weights, count }) }
    try_both("{label}, with demands", Call { weights, count: size / 4, required, banned })
    try_both("{label}, with rooms", Call { weights, count: 3, rooms })
  }
}
