part of splicing

// Whether a piece of `many` that's `lacking` further on lies inside the piece of `few` that ends at
// the index `at`.
spec fn can_change_over(few: [Int], many: [Int], lacking: Int, at: Int) -> Bool {
  1 <= at < few.size
    and 1 <= lacking
    and at + lacking < many.size
    and few[at - 1] <= many[at + lacking - 1]
    and many[at + lacking] <= few[at]
}

proof fn squares_of_join(ruler: Ruler, head: [Int], head_end: Int, tail: [Int], tail_start: Int) {
  require 1 <= head_end <= head.size, 0 <= tail_start < tail.size
  claim squares(ruler, head[..head_end] + tail[tail_start..])
    == squares_to(ruler, head, head_end - 1)
      + squared(total_at(ruler, tail[tail_start]) - total_at(ruler, head[head_end - 1]))
      + (squares(ruler, tail) - squares_to(ruler, tail, tail_start))

  joined = head[..head_end] + tail[tail_start..]
  same_run(ruler, joined, head_end, tail, tail_start, tail.size - 1 - tail_start)
}

// Two pieces that overlap are at least as even as one that lies inside another.
proof fn overlap_is_more_even(a: Int, b: Int, c: Int, d: Int) {
  require a <= b <= c <= d
  claim squared(c - a) + squared(d - b) <= squared(d - a) + squared(c - b)

  // The two sides differ by twice this.
  prove (b - a) * (d - c) >= 0
}

// The parts that a splice leaves over make a cutting too, and the new pair is at least as even.
proof fn tails_can_swap(ruler: Ruler, limit: Int, few: [Int], many: [Int], lacking: Int, at: Int) {
  require ruler.is_cutting(few, limit), ruler.is_cutting(many, limit)
  require can_change_over(few, many, lacking, at)
  claim are_traded(
    ruler,
    limit,
    few,
    many,
    many[..at + lacking] + few[at..],
    few[..at] + many[at + lacking..],
  )

  squares_of_join(ruler, many, at + lacking, few, at)
  squares_of_join(ruler, few, at, many, at + lacking)
  overlap_is_more_even(
    total_at(ruler, few[at - 1]),
    total_at(ruler, many[at + lacking - 1]),
    total_at(ruler, many[at + lacking]),
    total_at(ruler, few[at]),
  )
}

// This is the search that `splice` makes, from the index `at` on.
spec fn changeover(
  ruler: Ruler,
  limit: Int,
  few: [Int],
  many: [Int],
  lacking: Int,
  at: Int,
) -> Int {
  require ruler.is_cutting(few, limit), ruler.is_cutting(many, limit)
  require 1 <= lacking <= many.size - few.size
  require 1 <= at < few.size, few[at - 1] <= many[at + lacking - 1]
  claim can_change_over(few, many, lacking, result)
  decreases few.size - at

  if many[at + lacking] <= few[at] {
    at
  } else {
    changeover(ruler, limit, few, many, lacking, at + 1)
  }
}

// A splice of the two would have that count, so the code needn't make one to know it.
pub proof fn counts_between_are_possible(ruler: Ruler, few: [Int], many: [Int], count: Int) {
  require ruler.is_cutting(few, ruler.total()), ruler.is_cutting(many, ruler.total())
  require few.size - 1 <= count <= many.size - 1, many.size <= Size.max_items()
  claim ruler.has_cutting(count)

  lacking = count - (few.size - 1)
  if lacking > 0 {
    at = changeover(ruler, ruler.total(), few, many, lacking, 1)
    tails_can_swap(ruler, ruler.total(), few, many, lacking, at)
  }
}

// Each piece that a cutting has less than the cheapest one costs it at least 1 more. Otherwise,
// moving pieces across one at a time would lead to a cutting as cheap, and with fewer pieces.
pub proof fn fewer_pieces_cost_more(ruler: Ruler, limit: Int, price: Int, few: [Int], many: [Int]) {
  require ruler.is_cutting(few, limit), ruler.is_cutting(many, limit), few.size <= many.size
  require is_cheapest(ruler, limit, price, many)
  claim cost(ruler, price, few) >= cost(ruler, price, many) + (many.size - few.size)
  decreases many.size - few.size

  if few.size < many.size {
    at = changeover(ruler, limit, few, many, 1, 1)
    tails_can_swap(ruler, limit, few, many, 1, at)
    (longer, shorter) = (many[..at + 1] + few[at..], few[..at] + many[at + 1..])
    prove cost(ruler, price, shorter) > cost(ruler, price, many)
    fewer_pieces_cost_more(ruler, limit, price, longer, many)
  }
}
