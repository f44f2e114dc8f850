// Splits long lists whose cuts have few places to go, and checks each answer, time and memory.
import balanced { Piece }
import ./support/measuring { Call }
import ./support/shapes { Shape }

const week: List<Int> = [30, 30, 30, 30, 30, 90, 90]
const saw = Shape.saw(29)

fn expect_tens(pieces: [Piece<Int>]) {
  if pieces.any(piece => piece.items.size != 10) { panic("a piece doesn't have ten items") }
  if pieces[..3].map(piece => piece.weight) != [55, 155, 226] { panic("the weights are wrong") }
}

fn expect_highest_load(pieces: [Piece<Int>], limit: Int, per: Int) {
  excess = pieces.map(piece => piece.weight * per - limit * piece.room).max()
  if excess != 0 { panic("the highest load isn't {limit}/{per}") }
}

fn every_cut_required() {
  required = List.filled_by(100_000, i => i * 10)
  call = Call { weights: saw.weights(1_000_000), count: 100_000, rooms: week, required }
  expect_tens(call.split_within_budget("every cut required"))
}

fn all_but_tenths_banned() {
  banned = List.filled_by(100_000, i => i).filter(place => place % 10 != 0)
  call = Call { weights: saw.weights(100_000), count: 10_000, rooms: week, banned }
  expect_tens(call.split_within_budget("all but every tenth place banned"))
}

fn each_item_alone() {
  call = Call { weights: saw.weights(100_000), count: 100_000, rooms: week }
  if call.split_within_budget("each item alone").any(piece => piece.items.size != 1) {
    panic("an item isn't alone")
  }
}

fn nearly_all_alone(size: Size) {
  call = Call { weights: saw.weights(size), count: size - 10, rooms: week }
  expect_highest_load(call.split_within_budget("nearly all of {size} items alone"), 29, 30)
}

fn few_places_open() {
  banned = List.filled_by(1_000_000, i => i).filter(place => place % 1000 != 0)
  call = Call { weights: saw.weights(1_000_000), count: 900, rooms: week, banned }
  if call.split_within_budget("few places open").any(piece => piece.start % 1000 != 0) {
    panic("a banned cut is made")
  }
}

fn fewest_then_split() {
  weights = saw.weights(300_000)
  count = balanced.fewest_pieces(weights, 1, n => n, rooms: week)
  if count != 108_619 { panic("the fewest pieces are wrong") }
  expect_highest_load(
    Call { weights, count, rooms: week }.split_within_budget("the fewest pieces"),
    1,
    1,
  )
}

fn falling_rooms(count: Size, largest: Int) -> List<Int> { List.filled_by(count, i => largest - i) }

// The larger half of the rooms get 11 items each, and the others 10.
fn rooms_in_either_order(half: Size, largest: Int) {
  (weights, count) = (List.filled(21 * half, 1), 2 * half)
  var rooms = falling_rooms(count, largest), sizes = List.filled(half, 11) + List.filled(half, 10)
  for order in ["falling", "rising"] {
    call = Call { weights, count, rooms }
    if call.split_within_budget("{count} {order} rooms").map(piece => piece.weight) != sizes {
      panic("the larger pieces aren't in the larger rooms")
    }

    rooms.reverse()
    sizes.reverse()
  }
}

fn one_pair_in_many_rooms() {
  call = Call { weights: saw.weights(25_001), count: 25_000, rooms: falling_rooms(25_000, 100_000) }
  if call.split_within_budget("one pair, in many rooms").count(piece => piece.items.size > 1) != 1 {
    panic("there isn't just one pair")
  }
}

fn main() {
  all_but_tenths_banned()
  every_cut_required()
  each_item_alone()
  nearly_all_alone(20_000)
  nearly_all_alone(100_000)
  few_places_open()
  fewest_then_split()
  rooms_in_either_order(2000, 100_000)
  rooms_in_either_order(20_000, 1_000_000)
  one_pair_in_many_rooms()
}
