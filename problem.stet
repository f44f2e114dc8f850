// The reasons why a list can't be cut as asked.

pub type Problem =
  // The list and its required cuts make more pieces than were asked for.
  | too_few_pieces(asked: Int, least: Size)
  // Even with every allowed cut made, there are fewer pieces than were asked for.
  | too_many_pieces(asked: Int, most: Size)
  // No cut is allowed within items[start..end], and they're over the limit in every room.
  | stretch_too_heavy(start: Size, end: Size, weight: Int)
  | negative_weight(index: Size, weight: Int)
  // The weights up to and including this item add up to more than an Int holds.
  | total_too_large(index: Size)
  // The place is below 0, or above the number of items.
  | place_outside_list(place: Int)
  | required_and_banned(place: Size)
  // This is the first room that's below 1.
  | room_below_one(index: Size, room: Int)
  // Pieces that keep the limit get as far as `start`, and no further. No cut is allowed within
  // items[start..end], and though some room would hold them, they never fall in it.
  | stretch_never_fits(start: Size, end: Size, weight: Int)

Problem is Shown {
  fn text(self) -> Text {
    match self {
      :too_few_pieces(asked, least) =>
        "can't cut the list into {asked.with_noun("piece")}: the fewest possible is {least}"
      :too_many_pieces(asked, most) =>
        "can't cut the list into {asked.with_noun("piece")}: the most possible is {most}"
      :stretch_too_heavy(start, end, weight) =>
        "items[{start}..{end}] can't be cut apart, and their weight of {weight} is over the limit"
      :negative_weight(index, weight) => "item {index} has the negative weight {weight}"
      :total_too_large(index) => "the total weight no longer fits in an Int at item {index}"
      :place_outside_list(place) => "place {place} is outside the list"
      :required_and_banned(place) => "a cut at place {place} is both required and banned"
      :room_below_one(index, room) => "room {index} is {room}, which is below 1"
      :stretch_never_fits(start, end, weight) =>
        "items[{start}..{end}], of weight {weight}, never fall in a piece with enough room"
    }
  }
}
