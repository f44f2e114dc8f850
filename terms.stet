// The terms that the package's claims are written in. They speak only of what the caller gave, and
// share nothing with the code.
import ./problem { Problem }

pub spec fn is_valid_input(weights: [Int], required: [Int], banned: [Int]) -> Bool {
  are_valid_weights(weights) and are_valid_places(weights.size, required, banned)
}

pub spec fn are_valid_weights(weights: [Int]) -> Bool {
  (every weight in weights { weight >= 0 }) and weights.sum() <= Int.max_value()
}

pub spec fn are_valid_places(size: Int, required: [Int], banned: [Int]) -> Bool {
  (every place in required { 0 <= place <= size })
    and (every place in banned { 0 <= place <= size })
    and every place in 1..size { not (required.has(place) and banned.has(place)) }
}

// Whether the problem points at something that really is wrong with the input.
pub spec fn names_bad_input(
  problem: Problem,
  weights: [Int],
  required: [Int],
  banned: [Int],
) -> Bool {
  names_bad_weight(problem, weights) or names_bad_place(problem, weights.size, required, banned)
}

pub spec fn names_bad_weight(problem: Problem, weights: [Int]) -> Bool {
  match problem {
    :negative_weight(index, weight) => weight < 0 and weights.get(index) == weight
    :total_too_large(index) => index < weights.size
      and weights[..index].sum() <= Int.max_value() < weights[..index + 1].sum()
    else => false
  }
}

pub spec fn names_bad_place(problem: Problem, size: Int, required: [Int], banned: [Int]) -> Bool {
  match problem {
    :place_outside_list(place) =>
      (required.has(place) or banned.has(place)) and not (0 <= place <= size)
    :required_and_banned(place) => 0 < place < size and required.has(place) and banned.has(place)
    else => false
  }
}
