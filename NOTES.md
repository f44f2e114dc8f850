# Notes

## Rules that must always hold
A piece's load is its weight divided by its room. With no rooms, every room is 1.
1. With any rooms, I get as many pieces as I asked for. None is empty, and in order they join back
   into my list.
2. With any rooms, every cut that I required is made, and none that I banned.
3. No allowed cutting into that many pieces has a lower highest load.
4. None that's as low is more even, which means a lower sum of weight squared divided by room. Loads
   and sums are compared exactly.
5. The fewest pieces that I'm told for a limit on the load will do, and no fewer would. Cutting into
   that count, with the same rooms, keeps the limit.
6. I'm refused only if my input is invalid or my demands can't be met, and I'm told the count, the
   stretch, the place, the room or the item that's responsible. For a limit, that's only if no count
   would do.
7. Turning `weightless_with_previous` on changes no piece's weight or room, and no refusal. With no
   weightless items, it changes nothing.
8. If my count and places leave only one cutting, time and memory grow about in step with my list,
   whatever the rooms.

## Other rules
- If several cuttings are equally low and equally even, the same input always gets the same one.
- With `weightless_with_previous`, a required cut may come to lie between two other pieces, if that
  lets more items go back. So 5, 0, 0, 5 in 3 pieces with place 2 required gives [5, 0], [0], [5],
  and never [5], [0], [0, 5].
- An empty list splits into 0 pieces and no other count, and needs 0 pieces under any limit.
- A count of 0 or less for a list with items is `too_few_pieces`, and a negative limit for one is
  `stretch_too_heavy`. Rooms don't change which counts are refused.
- A limit times a room may be too large for an Int. That's no error.
- A room below 1 is refused even if it's spare, or there are no items.
- Only one problem is reported: the first bad weight, then the first bad place, with the required
  ones before the banned, then the first bad room, then the count or the first stretch that's too
  heavy for every room, and last a stretch that never falls in a piece with enough room.
