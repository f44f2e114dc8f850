// A slow model of the spec, which tries every cutting. It calls nothing of the package's.

// What's demanded of the place just before an item. Most places are left alone.
pub type Demand = free | also_free | still_free | required | banned

pub type Weight = Int where 0 <= it <= 12
pub type Entries = List<(Weight, Demand)> where it.size <= 9

pub data Case { weights: List<Int>, required: List<Int>, banned: List<Int> }

pub fn Case.of(entries: [(Weight, Demand)]) -> Case {
  var made = Case { weights: [], required: [], banned: [] }
  for place, entry in entries {
    made.weights.push(entry.0)
    if entry.1 == :required { made.required.push(place) }
    if entry.1 == :banned { made.banned.push(place) }
  }

  made
}

// Returns the weights of the pieces, for each allowed cutting.
pub fn Case.cuttings(self) -> List<List<Int>> {
  if @weights.is_empty() { return [[]] }

  var found = List<List<Int>>()
  for choice in 0..1 << (@weights.size - 1) {
    var pieces: List<Int> = [@weights[0]], is_allowed = true
    for place in 1..@weights.size {
      is_cut = (choice >> (place - 1)) & 1 == 1
      if is_cut and @banned.has(place) { is_allowed = false }
      if not is_cut and @required.has(place) { is_allowed = false }
      if is_cut { pieces.push(0) }
      pieces[pieces.size - 1] += @weights[place]
    }

    if is_allowed { found.push(pieces) }
  }

  found
}
