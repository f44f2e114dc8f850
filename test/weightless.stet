// Splits a million items with `weightless_with_previous` off and on, and checks and times both.
import balanced

type Weightless = no_items | every_other | most | all_but_ends | all_items

const size = 1_000_000

fn weights_of(weightless: Weightless) -> List<Int> {
  List.filled_by(size, i => {
    has_weight = match weightless {
      :no_items => true
      :every_other => i % 2 == 0
      :most => i % 10_000 == 0
      :all_but_ends => i == 0 or i == size - 1
      :all_items => false
    }

    if has_weight { 1 + i % 37 } else { 0 }
  })
}

fn try_both(
  label: Str,
  weights: [Int],
  count: Int,
  required: [Int] = [],
  banned: [Int] = [],
  rooms: [Int] = [],
) {
  began = Clock.monotonic()
  off = balanced.split(weights, count, n => n, required, banned, rooms)
  switched = Clock.monotonic()
  on = balanced.split(
    weights,
    count,
    n => n,
    required,
    banned,
    rooms,
    weightless_with_previous: true,
  )
  (off_time, on_time) = (switched - began, Clock.monotonic() - switched)
  Console.print("{label}, {count} pieces: {off_time} off, {on_time} on")

  // The two should be about equal. This leaves a margin for a slow or busy machine.
  if on_time > off_time * 3 + 5s { panic("the option took too long") }

  if on.flat_map(piece => copy piece.items) != weights or on.any(piece => piece.items.is_empty()) {
    panic("the pieces don't make up the list")
  }

  if on.map(piece => (piece.weight, piece.room)) != off.map(piece => (piece.weight, piece.room)) {
    panic("the option changed a weight or a room")
  }

  if required.is_empty()
      and banned.is_empty()
      and on[1..].any(piece => piece.items[0] == 0 and piece.items.size > 1) {
    panic("a weightless item still opens a piece")
  }
}

fn main() {
  required = List.filled_by(100, i => i * 1000)
  banned = List.filled_by(size / 2, i => size / 2 + i)
  for weightless in Weightless.all {
    (label, weights) = ("{weightless.name} weightless", weights_of(weightless))
    for count in [30, size / 3] { try_both(label, weights, count) }
    try_both("{label}, with demands", weights, size / 4, required, banned)
    try_both("{label}, with rooms", weights, 3, rooms: [1, 3])
  }
}
