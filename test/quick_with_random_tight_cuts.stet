// Draws long lists whose cuts have few places to go, and checks that splitting them with unequal
// rooms stays within the budget. An argument gives another seed.
import balanced
import random { Rng }
import ./support/measuring { Call }
import ./support/shapes { Shape }

type Places = free | some_required | some_banned | both

const heaviest = 100
const shape_count = 6

// Returns the shape with that index, with a top weight of its own.
fn draw_shape(edit rng: Rng, index: Size) -> Shape {
  top = 10 + rng.below(heaviest - 10)
  choices: [Shape; shape_count] = [
    :saw(top),
    :uniform(1, top),
    :equal(top),
    :spiky(top),
    :half_zero(top),
    :rising(top),
  ]
  choices[index]
}

// Returns the required places and the banned ones.
fn draw_places(edit rng: Rng, size: Size) -> (List<Int>, List<Int>) {
  kind = Places.all[rng.below(Places.all.size)]
  var required = List<Int>(), banned = List<Int>()
  for place in 1..size {
    roll = rng.below(20)
    if roll == 0 and kind is :some_required | :both { required.push(place) }
    if roll > 16 and kind is :some_banned | :both { banned.push(place) }
  }

  (required, banned)
}

// A week's rooms, from too small for the heaviest items to large enough for a few.
fn draw_week(edit rng: Rng) -> List<Int> {
  List.filled_by(7, day => if day < 5 { 30 + rng.below(100) } else { 150 + rng.below(150) })
}

// A room for each piece. They share so few factors that exact sums over them are very wide.
fn draw_vast_rooms(edit rng: Rng, count: Size) -> List<Int> {
  List.filled_by(count, _ => 1 + rng.below(Int.max_value()))
}

// With as few pieces as the places allow, or as many, there's only one cutting.
fn only_one_cutting(edit rng: Rng, shape: Shape) {
  size = 200_000
  weights = shape.draw(edit rng, size)
  (required, banned) = draw_places(edit rng, size)
  for count in [required.size + 1, size - banned.size] {
    for rooms in [draw_week(edit rng), draw_vast_rooms(edit rng, count)] {
      call = Call { weights, count, rooms, required, banned }
      _ = call.split_within_budget("only one cutting, {shape}, {count} pieces, {rooms.size} rooms")
    }
  }
}

// However long the list is, and whatever the count, a cut has only a few hundred places to go.
fn few_places_open(edit rng: Rng, shape: Shape) {
  size = 500_000
  weights = shape.draw(edit rng, size)
  banned = List.filled_by(size - 1, i => i + 1).filter(_ => rng.below(1000) != 0)
  (count, rooms) = (1 + rng.below(size - banned.size), draw_week(edit rng))
  _ = Call { weights, count, rooms, banned }.split_within_budget(
    "few places open, {shape}, {count} pieces"
  )
}

// The fewest pieces for a limit are nearly full. Under the lowest limit that will do, heavy items
// may fit only the larger rooms.
fn fewest_pieces(edit rng: Rng, shape: Shape) {
  size = 200_000
  (weights, rooms) = (shape.draw(edit rng, size), draw_week(edit rng))
  (required, banned) = draw_places(edit rng, size)
  for limit in 1..=weights.sum() {
    count = balanced.fewest_pieces(weights, limit, n => n, required, banned, rooms) catch _ {
      continue
    }

    call = Call { weights, count, rooms, required, banned }
    _ = call.split_within_budget("the fewest pieces, {shape}, {count} pieces")
    return
  }

  panic("no limit would do")
}

// With nearly as many pieces as the places allow, or nearly as few, each cut stays near one place.
fn nearly_one_cutting(edit rng: Rng, shape: Shape) {
  size = 50_000
  (weights, rooms) = (shape.draw(edit rng, size), draw_week(edit rng))
  (required, banned) = draw_places(edit rng, size)
  for count in [required.size + 2 + rng.below(3), size - banned.size - 1 - rng.below(10)] {
    call = Call { weights, count, rooms, required, banned }
    _ = call.split_within_budget("nearly one cutting, {shape}, {count} pieces")
  }
}

// A caller names nearly every cut, and gives each piece a room of its own.
fn few_cuts_unnamed(edit rng: Rng, shape: Shape) {
  (size, named) = (200_000, 20_000)
  weights = shape.draw(edit rng, size)
  required = List.filled_by(named, i => i * 10)
  count = named + 1 + rng.below(3)

  // The rest may only fall in one part of the list.
  first_open = rng.below(size)
  banned = List
    .filled_by(size, i => i)
    .filter(place => { place % 10 != 0 and (place - first_open).abs() > 500 })

  call = Call { weights, count, rooms: draw_vast_rooms(edit rng, count), required, banned }
  _ = call.split_within_budget("few cuts unnamed, {shape}, {count} pieces")
}

// Equal jobs go to many workers, each a little faster or slower than the others.
fn rooms_in_any_order(edit rng: Rng) {
  count = 20_000
  weights = List.filled(count + 1 + rng.below(10 * count), 1 + rng.below(heaviest))
  var rooms = List.filled_by(count, _ => 1_000_000_000 + rng.below(10_000_000))
  _ = Call { weights, count, rooms }.split_within_budget("rooms in no order, {weights.size} items")
  rooms.sort()
  _ = Call { weights, count, rooms }.split_within_budget("rising rooms, {weights.size} items")
  rooms.reverse()
  _ = Call { weights, count, rooms }.split_within_budget("falling rooms, {weights.size} items")
}

fn main() {
  seed = if Env.args() is [given] { given.to_int() else panic("not a number") } else { 1 }
  var rng = random.new(seed)
  for index in 0..shape_count {
    only_one_cutting(edit rng, draw_shape(edit rng, index))
    nearly_one_cutting(edit rng, draw_shape(edit rng, index))
    few_cuts_unnamed(edit rng, draw_shape(edit rng, index))
    few_places_open(edit rng, draw_shape(edit rng, index))
    fewest_pieces(edit rng, draw_shape(edit rng, index))
    rooms_in_any_order(edit rng)
  }
}
