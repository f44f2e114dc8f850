# balanced
This Stet package cuts a weighted list into consecutive pieces, so that the heaviest piece is as
light as possible and the rest are as even as that allows. Use it to spread chapters over days, rows
over columns, or ordered work over workers.

## Getting started
In your program's folder, run `stet add PATH_TO_THIS_FOLDER books/balanced`. Put this in
src/main.stet, and run it with `stet run src/main.stet`:

```stet
import books/balanced

fn main() {
  pages = [12, 9, 21, 17, 14, 8]

  // Three days, with no break just before pages[4].
  for day in balanced.split(pages, 3, n => n, banned: [4]) {
    Console.print("{day.items} is {day.weight} pages")
  }

  days = balanced.fewest_pieces(pages, 30, n => n)
  Console.print("At 30 pages a day, it takes {days} days")
}
```
```text
[12, 9] is 21 pages
[21] is 21 pages
[17, 14, 8] is 39 pages
At 30 pages a day, it takes 4 days
```

`split` takes your items, the number of pieces, and a function that weighs an item. Weights are Ints
from 0 up, and their total has to fit in an Int. Each piece has its `items`, its `weight`, its
`room`, and the index of its first item as `start`. It borrows its items from your list, so write
`copy piece.items` to keep them longer. `fewest_pieces` takes a limit on the weight instead, and
tells you how few pieces will do.

Both calls take `required` and `banned`, which list the places where you must have a cut and where
you mustn't. Place `p` is just before `items[p]`. Places may repeat and come in any order, and 0 and
`items.size` have no effect.

If your input is invalid or your demands can't be met, a call fails with a `balanced.Problem`. That
prints as a sentence, which names the item, place, room, count or stretch of items that's
responsible. problem.stet lists the cases, and demo/main.stet shows how to catch them.

## Giving some pieces more room
Both calls also take `rooms`, which are Ints from 1 up. The first piece has the first room, and so
on, starting again when the rooms run out. Spare rooms go unused, and with none, every room is 1. A
piece's *load* is its weight divided by its room. `split` then makes the highest load as low as
possible, and the limit for `fewest_pieces` is on the load.

```stet
import books/balanced

fn main() {
  pages = [12, 16, 27, 21, 8, 25, 30, 41, 19, 24, 35, 28, 22, 18, 9]
  week = [30, 30, 30, 30, 30, 90, 90]

  // With a limit of 1, each day may be filled up to its room.
  days = balanced.fewest_pieces(pages, 1, n => n, rooms: week)
  plan = balanced.split(pages, days, n => n, rooms: week)
  Console.print("{plan.map(day => day.weight)}")
}
```
```text
[28, 27, 29, 25, 30, 84, 85, 27]
```

No room is skipped and no piece is empty, even if that overloads a small room. So with unequal
rooms, more pieces than the fewest may not keep the limit.

## Keeping weightless items with the item before
An item that weighs 0 may open a piece, which suits a heading. If it belongs with the item before,
as review questions do, pass `weightless_with_previous: true` to `split`. Then 12, 0, 9, 0, 21, 0 in
two pieces give [12, 0, 9, 0] and [21, 0], instead of [12, 0, 9] and [0, 21, 0]. Weightless items at
the very start stay in the first piece.

The option never empties a piece or goes against your places. When a row of weightless items can't
all go back, as many go as can, even if that parts the row. A piece with a small room may still hold
only weightless items, unless you ban the place before each of them.

## What's proved
An *allowed* cutting makes every required cut and no banned one, and has no empty piece. The rules
for `split` hold with `weightless_with_previous` on or off.

- `split` gives as many pieces as you asked for. None is empty, they follow one another through
  your whole list, and each has the right weight and room.
- Every required cut is made, and no banned one is.
- No allowed cutting into that many pieces has a lower highest load.
- None with the same highest load is more even, which means a lower sum of weight squared divided by
  room. Nothing is rounded.
- With no rooms, or equal ones, no allowed move of one cut lightens the heavier piece beside it.
- With the option on, no cut could move later past weightless items, unless it's required, the new
  place is banned, or the next piece would be left empty.
- The option changes no piece's weight or room. With no weightless items, it gives the same pieces.
- The number from `fewest_pieces` is enough for the limit, and no smaller one is. Passing it to
  `split`, with the same places and rooms, gives pieces that keep the limit.
- A call is refused exactly when its input is invalid or its demands can't be met, and what the
  `Problem` says about your input is true. If it names a stretch that can't be cut apart, it names
  all of it.
- Every call ends, and no index, sum or division in the package can panic.

The proofs cover lists of Int and of Text, with any weight function that has no effects and always
returns. The rules that compare two calls are proved only for Int.

To have a rule proved for your own items, claim it on your function that calls the package, as
slow/user.sh does. You can use the definitions in promises.stet, and copy any that you need from
terms.stet. For evenness with rooms, the prover may only manage a small, fixed number of pieces. A
program that calls `split` can't say `must not panic`, so write `must only panic explicitly`, and
put `claim never panics` on the calling function.

## What's only tested
- Your weight function is called once for each item, in order. If it keeps state, you get the right
  pieces for the weights that it gave.
- If the rooms that the pieces get are all equal, you get the same cutting as with no rooms.
- With unequal rooms and the option off, a tie goes to the cutting whose cuts are all earliest, so
  weightless items aren't shared out evenly. Other ties are only tested on a few examples.
- When there are several problems, they're reported in the order that NOTES.md gives, and the option
  doesn't change which one you get. The wording of the messages is tested too.
- Nothing is proved about time or memory. The scripts in test/ set loose limits on them, and check
  the figure for memory below on two lists.

The tests also compare both calls with slow, plain models. `stet prove` checks the proofs, and
`stet test --scripts` runs the tests. After you change a claim or a loop, also run
`sh slow/user.sh`, which takes a few minutes to try the package from a user's program.

## Time and memory
With no rooms, or equal ones, time and memory grow about in step with your list, and a million items
take around a second at most. They also grow in step, whatever the rooms, if your count and places
leave only one cutting. The option adds little.

Unequal rooms usually take a few seconds at most when each cut has only a few places to go, as when
the pieces are nearly full. There are three limits:

- Where the cuts can fall in many places, `split`'s time and memory may grow with items times
  pieces. With a week of rooms, 100,000 items in 3,650 pieces take about 90 seconds and 3.2 GB if
  one item is far heavier than the rest.
- Thousands of large rooms that share few factors slow `split` down. 100,000 items in 99,990 pieces
  take 4 seconds with 4,000 such rooms, and a minute with a different one for each piece.
- The time for `fewest_pieces` may grow with items times rooms. A million items take 0.15 seconds
  with a week of rooms, and 50 with ten years of them, so give a repeating pattern just once.

Besides your own lists, `split` with unequal rooms needs at most about 64 bytes for each item, 128
for each piece and 8 for each room. Each cut adds 8 bytes for every place that isn't banned, from
the earliest where it could fall to the latest. The cut with the most such places adds another 200
bytes for each of them, and 40 more for each different room. So a million items in 4 pieces with
rooms 1, 2 may need 370 MB if the cuts can fall anywhere. Such a program took 300 MB.
