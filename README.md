# balanced
A Stet package that cuts a weighted list into consecutive pieces, so that the heaviest is as light
as possible and the rest are as even as that allows. You can require cuts in some places and ban
them in others, and give some pieces more room than others. Use it to spread chapters over days, rows
over columns, or ordered work over workers.

Add it to your program with `stet add PATH_TO_THIS_FOLDER books/balanced`, and then:

```stet
import books/balanced

fn main() {
  pages = [12, 9, 21, 17, 14, 8]

  // Three days, with no break just before pages[4].
  for day in balanced.split(pages, 3, n => n, banned: [4]) {
    Console.print("{day.items} is {day.weight} pages")
  }

  days = balanced.fewest_pieces(pages, 30, n => n)
  Console.print("At 30 pages a day, it takes {days} days")
}
```
```text
[12, 9] is 21 pages
[21] is 21 pages
[17, 14, 8] is 39 pages
At 30 pages a day, it takes 4 days
```
demo/main.stet is a longer example, with records and failures.

## Unequal room
A reader has time for 30 pages on a weekday, and 90 on each day of the weekend:

```stet
import books/balanced

fn main() {
  pages = [12, 16, 27, 21, 8, 25, 30, 41, 19, 24, 35, 28, 22, 18, 9]
  week = [30, 30, 30, 30, 30, 90, 90]

  // With a limit of 1, each day may be filled up to its room.
  days = balanced.fewest_pieces(pages, 1, n => n, rooms: week)
  for day in balanced.split(pages, days, n => n, rooms: week) {
    Console.print("{day.items} is {day.weight} of {day.room} pages")
  }
}
```
```text
[12, 16] is 28 of 30 pages
[27] is 27 of 30 pages
[21, 8] is 29 of 30 pages
[25] is 25 of 30 pages
[30] is 30 of 30 pages
[41, 19, 24] is 84 of 90 pages
[35, 28, 22] is 85 of 90 pages
[18, 9] is 27 of 30 pages
```

## Weightless items
An item that weighs 0 may open a piece, which suits a heading. Review questions count for no pages
either, but they belong with the chapter before them:

```stet
import books/balanced

fn main() {
  pages = [12, 0, 9, 0, 21, 0, 17, 0, 4, 0]

  for day in balanced.split(pages, 3, n => n, weightless_with_previous: true) {
    Console.print("{day.items} is {day.weight} pages")
  }
}
```
```text
[12, 0, 9, 0] is 21 pages
[21, 0] is 21 pages
[17, 0, 4, 0] is 21 pages
```
Without the option, the days are [12, 0, 9], [0, 21] and [0, 17, 0, 4, 0].

- When a row of weightless items can't all go back to the piece before, as many go as can, even if
  that parts the row. So 5, 0, 0, 5 in 2 pieces, with place 3 banned, gives [5, 0] and [0, 5].
- A piece with a small room may still hold only weightless items. To prevent that, ban the place
  before each weightless item.

## The calls
| Call | What it returns |
|-|-|
| `split(items, count, weight_of, required = [], banned = [], rooms = [], weightless_with_previous = false)` | `count` pieces, with the lowest possible highest load. Each has its `items`, its `weight`, its `room`, and the index of its first item as `start`. |
| `fewest_pieces(items, limit, weight_of, required = [], banned = [], rooms = [])` | How few pieces will do, if none may weigh more than `limit` times its room. Pass that to `split`, with the same rooms, to get them. |

- **Weights** are Ints from 0 up, and their total has to fit in an Int.
- **Places** name cuts. Place `p` is just before `items[p]`. They may repeat and come in any order.
  0 and `items.size` are the ends of the list, and have no effect.
- **Rooms** are Ints from 1 up. The first piece has the first room, and so on, and the list starts
  again when it runs out. Spare rooms go unused. With no rooms, every room is 1.
- **A piece's load** is its weight divided by its room.
- **No room is skipped,** and no piece is empty, even if that overloads a small room. So with
  unequal rooms, more pieces than the fewest may not keep the limit.
- **Most even** means the least sum of weight squared divided by room, among the cuttings with the
  lowest possible highest load. Nothing is rounded.
- **With `weightless_with_previous`,** items that weigh exactly 0 and would open a piece close the
  piece before instead. Those at the very start of the list stay in the first piece. It never
  empties a piece, undoes a required cut or makes a banned one, so there it moves as many as it can.
- **A piece borrows its items** from your list. To keep them longer, write `copy piece.items`.

Both calls fail with a `balanced.Problem`, which prints as a sentence:

| Problem | Meaning |
|-|-|
| `:too_few_pieces(asked, least)` | The list and its required cuts make at least `least` pieces. |
| `:too_many_pieces(asked, most)` | Making every allowed cut gives only `most` pieces. |
| `:stretch_too_heavy(start, end, weight)` | `items[start..end]` can't be cut apart, and they're over the limit in every room. |
| `:stretch_never_fits(start, end, weight)` | `items[start..end]` can't be cut apart, and never fall in a piece with enough room. Pieces that keep the limit get as far as `start`, and no further. |
| `:room_below_one(index, room)` | This is the first room that's below 1. |
| `:required_and_banned(place)` | A place is in both lists. |
| `:place_outside_list(place)` | A place is below 0 or above `items.size`. |
| `:negative_weight(index, weight)` | An item weighs less than 0. |
| `:total_too_large(index)` | The total stops fitting in an Int at this item. |

## Time and memory
With no rooms, or equal ones, `fewest_pieces` takes linear time. `split` makes some dozens of linear
passes, however many pieces you ask for. In test/large.stet, it takes from 0.05 to 0.8 seconds on a
million items. Both use linear memory. `weightless_with_previous` adds two linear passes, with or
without rooms, however many items are weightless.

With unequal rooms, `fewest_pieces` needs linear memory, and its time may grow with items × rooms,
counting no more rooms than items. That matters for a long calendar that doesn't repeat: a million
items take 0.15 seconds with a week of rooms, and 50 with ten years of them. So give a repeating
pattern just once.

With unequal rooms, `split` searches for the lowest load, and then fills in a table. That has a row
for each cut, with a cell for each place from the earliest where the cut could fall under that load
to the latest, leaving out banned places. So what it costs depends on how free the cuts are. These
have a week of rooms, and weights that run from 1 to 29 and start again:

| The cuts | Items | Pieces | Time | Memory |
|-|-|-|-|-|
| Are all required | 1,000,000 | 100,000 | 0.02 seconds | 35 MB |
| Leave nearly every item alone | 100,000 | 99,990 | 0.3 seconds | 30 MB |
| Make the fewest pieces for a limit of 1 | 300,000 | 108,619 | 0.1 seconds | 30 MB |
| Can fall nearly anywhere, as the last item weighs 10,000,000 | 100,000 | 3,650 | 90 seconds | 3.2 GB |

- If your count and places leave only one cutting, there's no search and no table. Time and memory
  are then linear, whatever the rooms.
- Where the cuts really can fall in many places, time and memory may grow with items × pieces.
- The search usually tries some dozens of loads, in whatever order you list the rooms, and never
  more than 64 for each different room. Each usually takes a few passes over the pieces, though at
  worst it too grows with items × pieces.
- The table's exact sums are about as wide as the least common multiple of the rooms, counting only
  pieces that can move. So many large rooms that share few factors make each cell slower. The
  100,000 items in 99,990 pieces take 4 seconds with 4,000 such rooms, and a minute with 99,990.

Besides your own lists, `split` with unequal rooms needs at most about the sum of these:

| For each | Bytes |
|-|-|
| Item | 64 |
| Piece, including the result | 128 |
| Room | 8 |
| Cell of the table, of which there are up to items × pieces | 8 |
| Cell of the longest row, of which there are up to one for each item, to hold the exact sums | 200, and 40 more for each different room |

So a million items in 4 pieces with rooms 1, 2 may need 370 MB, if one item is so heavy that the
other cuts can fall anywhere. Such a program took 306 MB, against 68 MB without rooms.

## What's proved
An *allowed* cutting makes every required cut and no banned one, and has no empty piece. The rules
for `split` hold with `weightless_with_previous` on or off.

- `split` gives as many pieces as you asked for. None is empty, they follow one another through
  your whole list, and each has the right weight and room.
- Every required cut is made, and no banned one is.
- No allowed cutting into that many pieces has a lower highest load.
- Of the allowed cuttings with that same highest load, none is more even, which means a lower sum of
  weight squared divided by room.
- With no rooms, or equal ones, moving one cut can't lighten the heavier of the two pieces beside
  it, unless the cut is required or its new place is banned.
- With `weightless_with_previous`, no cut could be moved later past weightless items, unless it's
  required, the new place is banned, or the next piece would be left empty.
- Turning that option on changes no piece's weight or room. With no weightless items, it gives the
  very same pieces as with it off.
- The number from `fewest_pieces` is enough for the limit, and no smaller one is. Passing it to
  `split`, with the same places and rooms, gives pieces that keep the limit.
- A call is refused exactly when its input is invalid or its demands can't be met, and what the
  `Problem` says about your input is true. If it names a stretch that can't be cut apart, it names
  all of it.
- Every call ends, and no index, sum or division in the package can panic.

### Where the proofs stop
- **Weight functions.** The proofs cover any weight function that has no effects, and so always
  gives an item the same weight. They don't cover one that keeps state or reads a file, or one that
  panics or never returns.
- **Item types.** The rules are proved for lists of Int and of Text, and for the demo's records with
  its own weight function. Those that compare two calls, such as with the option on and off, are
  proved only for Int. The package only weighs your items and slices your list, but to have a rule
  proved for your own type, claim it on your function that calls the package, as slow/user.sh does.
  To claim that the pieces are the lightest or the most even, copy the definitions that you need
  from terms.stet, which you can't import.
- **Ruling out panics in your program.** `claim never panics` and `claim terminates` can be proved
  of a function that calls the package. A `must not panic` line in your program is accepted for
  `fewest_pieces`, but rejected for `split`. There, write `must only panic explicitly`, and put
  `claim never panics` on the function that calls it.
- **Time and memory.** Nothing is proved of how long a call takes, or that memory doesn't run out.
  With unequal rooms and thousands of cuts that can each fall in many places, `split` can take
  minutes, or many gigabytes.

## What's only tested
- That a weight function is called once for each item, in order, and that one which keeps state gets
  the right pieces for the weights that it gave.
- That equal rooms give the very same cutting as no rooms, when several cuttings tie.
- Which problem is reported when there are several, such as that a stretch that's too heavy comes
  before one that never fits, and that it's the same one with the option on.
- That with the option off, a weightless item beside a cut opens the next piece, as it always has.
  Only the example above is tested.
- The wording of the messages.
- That with unequal rooms and the option off, a tie goes to the cutting whose cuts are all earliest.
- The speed, which the scripts in test/ print. The only limits are loose ones: 20 seconds for a call
  in test/quick_with_varied_rooms.stet, and with the option on, 5 seconds more than three times as long as with it off.
- That lists whose cuts have few places to go take under 5 seconds and 200 MB with unequal rooms.
  test/quick_with_tight_cuts.stet has fixed cases, and test/quick_with_random_tight_cuts.stet draws others of each kind.
- The figures for memory, on two lists in test/memory.stet.

The tests also compare `split` with every cutting of up to 9 items, and with a textbook table for up
to 200, both with small weights and with totals near the largest Int. With rooms, the table goes up
to 40 items, and the rooms too are both small and near the largest Int.

slow/user.sh tries the package from a user's program. `stet test --scripts` doesn't run it, since
its proofs take about two minutes, so run it from this folder after you change a claim.
