import ./tests/model { Case, Entries, Fraction, SmallRooms, highest_load, room_at }
import ./packing { cut_everywhere }
import ./ruler { Ruler }

test "the lowest load needn't be a whole number" {
  ruler = Ruler.new([4, 8, 7, 8, 9], [], [])
  expect lowest_load(Track.new(ruler), [1, 2, 1])
    == Fit { load: Load { weight: 23, room: 2 }, latest: [0, 1, 4, 5] }
}

test "the lowest load is what trying every cutting finds" (entries: Entries, small: SmallRooms) {
  given = each(Case.of(entries), Case.of(entries).enlarged(7))
  rooms = small.map(room => Int(room))
  whole = Ruler.new(given.weights, given.required, given.banned)
  ruler = whole.only_at(cut_everywhere(whole))
  cuttings = given.cuttings()
  for count in 1..=given.weights.size {
    rivals = cuttings.filter(pieces => pieces.size == count)
    if rivals.is_empty() { continue }

    load = lowest_load(Track.new(ruler), List<Room>.filled_by(count, i => room_at(rooms, i))).load
    found = Fraction(load.weight, load.room)
    expect rivals.map(rival => highest_load(rival, rooms).compare(found)).min() == 0
  }
}
