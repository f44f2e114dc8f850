// With several weeks of rooms, splits 10,000 items into 365 pieces, and counts the fewest pieces
// for 100,000. It checks and times each.
import balanced
import ./support/measuring { Call, Stopwatch }
import ./support/shapes { varied_shapes }

// A call should take a few seconds at most. This leaves a margin for a slow machine.
const time_limit = 20s

type Week = reader | lopsided | one_tiny | vast | mixed

// The last two have rooms that share few factors, which makes the exact sums very wide.
fn rooms_of(week: Week) -> List<Int> {
  List.filled_by(7, day => match week {
    :reader => if day < 5 { 30 } else { 90 }
    :lopsided => if day == 0 { 1000 } else { 1 }
    :one_tiny => if day == 3 { 1 } else { 1000 }
    :vast => Int.max_value() - day
    :mixed => if day == 0 { 1 } else { Int.max_value() - day }
  })
}

// Returns none if no count would do.
fn fewest(weights: [Int], limit: Int, rooms: [Int]) -> Size? {
  balanced.fewest_pieces(weights, limit, weight => weight, rooms: rooms) catch problem {
    match problem {
      :stretch_too_heavy(_, _, _) | :stretch_never_fits(_, _, _) => return none
      else => panic("unexpected problem: {problem}")
    }
  }
}

fn try_split_in_rooms(label: Str, weights: [Int], rooms: [Int]) {
  count = 365
  (pieces, _) = Call { weights, count, rooms }.split("{label}, {count} pieces", time_limit)
  limit = pieces.map(piece => piece.weight.ceil_div(piece.room)).max() else panic("no pieces")
  if not (fewest(weights, limit, rooms) is some(needed) and needed <= count) {
    panic("the fewest pieces are more than were enough")
  }
}

fn try_fewest_in_rooms(label: Str, weights: [Int], rooms: [Int]) {
  heaviest = weights.max() else panic("there are no items")
  (least, most) = (rooms.min() else panic("no rooms"), rooms.max() else panic("no rooms"))
  watch = Stopwatch.start()

  // The heaviest item just fits in the largest room, then in the smallest, and then with plenty.
  counts = [
    heaviest.ceil_div(most),
    heaviest.ceil_div(least),
    max(heaviest, weights.sum() / 9000),
  ].map(limit => fewest(weights, limit, rooms))
  _ = watch.stop("{label}, the fewest for 3 limits", time_limit)
  if counts[1] is none or counts[2] is none { panic("refused, though any item fits any room") }
  if not counts.filter_map(count => count).reversed().is_sorted() {
    panic("a higher limit needs more pieces")
  }
}

fn main() {
  (short, long) = (10_000, 100_000)
  for week in Week.all {
    for shape in varied_shapes(short) {
      try_split_in_rooms("{shape}, {week} week", shape.weights(short), rooms_of(week))
    }

    for shape in varied_shapes(long) {
      try_fewest_in_rooms("{shape}, {week} week", shape.weights(long), rooms_of(week))
    }
  }
}
