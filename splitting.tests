import ./tests/model { Case, Entries }

test "a cutting is called the only one just when no other has as many pieces" (entries: Entries) {
  given = Case.of(entries)
  (ruler, cuttings) =
    (Ruler.new(given.weights, given.required, given.banned), given.allowed_bounds())
  for bounds in cuttings {
    is_alone = cuttings.count(other => other.size == bounds.size) == 1
    count = bounds.size - 1
    expect extremes_for(ruler, count).only_cutting(count) == if is_alone { bounds } else { none }
  }
}
