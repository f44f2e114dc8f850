// Splits a million items of several shapes into few and many pieces, and checks and times each.
// With a week of rooms, it splits a hundredth as many, and counts the pieces for a tenth as many.
// An argument gives another number of items.
import balanced
import random

type Shape = uniform | equal | one_huge | mostly_zero | widely_spread | growing | near_overflow

fn weights_of(shape: Shape, size: Size) -> List<Int> {
  var rng = random.new(1)
  List.filled_by(size, i => match shape {
    :uniform => rng.below(1000)
    :equal => 7
    :one_huge => if i == size / 3 { 1 << 50 } else { rng.below(1000) }
    :mostly_zero => if rng.below(100) == 0 { rng.below(1000) } else { 0 }
    :widely_spread => 1 << rng.below(36)
    :growing => i
    :near_overflow => Int.max_value() / size - rng.below(1000)
  })
}

fn try_split(shape: Shape, weights: [Int], count: Int, required: [Int], banned: [Int]) {
  began = Clock.monotonic()
  pieces = balanced.split(weights, count, weight => weight, required, banned)
  Console.print(
    "{shape.name}, {count} pieces, {required.size + banned.size} demands: {Clock.monotonic() - began}"
  )

  if pieces.size != count or pieces.flat_map(piece => copy piece.items) != weights {
    panic("the pieces don't make up the list")
  }

  heaviest = pieces.map(piece => piece.weight).max() else panic("there are no pieces")
  lighter = balanced.fewest_pieces(
    weights,
    heaviest - 1,
    weight => weight,
    required,
    banned,
  ) catch :stretch_too_heavy(_, _, _) {
    Int.max_value()
  }

  if lighter <= count { panic("a lighter heaviest piece is possible") }

  // With no demands, any item could move to the next piece, so that mustn't narrow their gap.
  if required.is_empty() and banned.is_empty() {
    for i in 1..count {
      (left, right) = (pieces[i - 1], pieces[i])
      crossing = if left.weight > right.weight {
        weights[right.start - 1]
      } else {
        weights[right.start]
      }

      if 0 < crossing < (left.weight - right.weight).abs() { panic("piece {i} could be more even") }
    }
  }
}

type Week = reader | lopsided | one_tiny | vast | mixed

// The last two have rooms that share few factors, which makes the exact sums very wide.
fn rooms_of(week: Week) -> List<Int> {
  List.filled_by(7, day => match week {
    :reader => if day < 5 { 30 } else { 90 }
    :lopsided => if day == 0 { 1000 } else { 1 }
    :one_tiny => if day == 3 { 1 } else { 1000 }
    :vast => Int.max_value() - day
    :mixed => if day == 0 { 1 } else { Int.max_value() - day }
  })
}

// Returns none if no count would do.
fn fewest(weights: [Int], limit: Int, rooms: [Int]) -> Size? {
  balanced.fewest_pieces(weights, limit, weight => weight, rooms: rooms) catch problem {
    match problem {
      :stretch_too_heavy(_, _, _) | :stretch_never_fits(_, _, _) => return none
      else => panic("unexpected problem: {problem}")
    }
  }
}

// A call should take a few seconds at most. This leaves a margin for a slow or busy machine.
fn report_time(label: Str, began: MonotonicTime) {
  taken = Clock.monotonic() - began
  Console.print("{label}: {taken}")
  if taken > 20s { panic("that took too long") }
}

fn try_split_in_rooms(label: Str, weights: [Int], rooms: [Int]) {
  (count, began) = (min(365, weights.size), Clock.monotonic())
  pieces = balanced.split(weights, count, weight => weight, rooms: rooms)
  report_time("{label}, {count} pieces", began)
  if pieces.size != count or pieces.flat_map(piece => copy piece.items) != weights {
    panic("the pieces don't make up the list")
  }

  limit = pieces.map(piece => piece.weight.ceil_div(piece.room)).max() else panic("no pieces")
  if not (fewest(weights, limit, rooms) is some(needed) and needed <= count) {
    panic("the fewest pieces are more than were enough")
  }
}

fn try_fewest_in_rooms(label: Str, weights: [Int], rooms: [Int]) {
  heaviest = weights.max() else panic("there are no items")
  (least, most) = (rooms.min() else panic("no rooms"), rooms.max() else panic("no rooms"))
  began = Clock.monotonic()

  // The heaviest item just fits in the largest room, then in the smallest, and then with plenty.
  counts = [
    heaviest.ceil_div(most),
    heaviest.ceil_div(least),
    max(heaviest, weights.sum() / 9000),
  ].map(limit => fewest(weights, limit, rooms))
  report_time("{label}, the fewest for 3 limits", began)
  if counts[1] is none or counts[2] is none { panic("refused, though any item fits any room") }
  if not counts.filter_map(count => count).reversed().is_sorted() {
    panic("a higher limit needs more pieces")
  }
}

fn main() {
  size = if Env.args() is [given] {
    Size.of(given.to_int() else panic("not a number")) else panic("not a size")
  } else {
    1_000_000
  }

  required = List.filled_by(size / 1000, i => i * 1000)
  banned = List.filled_by(size / 10, i => i * 10 + 3)
  for shape in Shape.all {
    weights = weights_of(shape, size)
    for count in [30, size / 300, size / 3] { try_split(shape, weights, count, [], []) }
    try_split(shape, weights, size / 70, required, banned)
    for week in Week.all {
      label = "{shape.name}, {week.name} week"
      try_split_in_rooms(label, weights_of(shape, size / 100), rooms_of(week))
      try_fewest_in_rooms(label, weights_of(shape, size / 10), rooms_of(week))
    }
  }
}
