type Small = Int where 0 <= it <= 9

// Each step is the weight of an item, and the cost of reaching the place after it, if it's reached.
test "the queue chooses as cheaply as trying every start" (
  steps: List<(Small, u8?)>,
  rate: Small,
  slack: Small,
) {
  // The larger scale takes the costs past an i128.
  (scale, limit) = (Integer.from_int(3).pow(each(0, 100)), slack * 3)
  var queue = Queue.new(scale.mul_int(rate)), starts = List<(Int, Int)>(), total = 0
  for step in steps {
    total += step.0
    costs = starts.map(((before, cost)) => cost + rate * (total - before) * (total - before))
    open = starts.partition_point(((before, _)) => total - before > limit)

    queue.move_to(total)
    if queue.choose(total) is some(choice) {
      expect choice.start >= open and costs[open..].min() == costs[choice.start]
      expect choice.cost == scale.mul_int(costs[choice.start])
    } else {
      expect open == starts.size
    }

    if step.1 is some(cost) {
      queue.add(starts.size, total, scale.mul_int(cost), total + limit)
      starts.push((total, Int(cost)))
    }
  }
}
