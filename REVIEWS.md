# Reviews

## 2027-01-07, at b778991
I found no wrong answer and no panic, and one bug in time and memory.

### Bug: with unequal rooms, `split` takes gigabytes when each piece has about one item
- **Input.** `split(weights, n, w => w, rooms: [30, 30, 30, 30, 30, 90, 90])`, where `weights` is
  `List.filled_by(n, i => 1 + i % 29)`.
- **Right answer.** Each item alone, at once and in little memory, since that's the only cutting.
  README.md says that the table "only covers the places where each cut could fall", and here each
  cut has one place. Without rooms, 40,000 items take 7 ms.
- **What it did.** Time and memory grew with the square of n. That's inside README.md's worst case,
  but not what it says of the table.

  | Items | Pieces | Time | Memory |
  |-|-|-|-|
  | 10,000 | 10,000 | 0.9 s | 266 MB |
  | 20,000 | 20,000 | 4.7 s | 1.1 GB |
  | 40,000 | 40,000 | 21 s | 4.2 GB |
  | 40,000 | 36,000 | 25 s | 3.3 GB |

  With 100,000 similar items in 100,000 pieces, I stopped it after 280 s, at 21 GB. Take care in
  repeating that one.

### For the owner to decide
- **Is `split` with unequal rooms fast enough for long lists?** README.md warns of items × pieces,
  but only measures 10,000 items in 365 pieces. These have the weights and rooms above:
  - Its own recipe, `fewest_pieces` with a limit of 1 and then `split`, takes 17 s for 100,000 items.
    For 300,000, `fewest_pieces` says 108,619 in 0.03 s, and `split` then takes 160 s, though the
    pieces are nearly full and it needs under 40 MB. Without rooms, that count takes 0.1 s.
  - 100,000 items in 3,650 pieces take 79 s and 3.2 GB if the last item weighs 10,000,000.
- **May `weightless_with_previous` part a row of weightless items?** The ticket says that several in
  a row go together. As NOTES.md asks, 5, 0, 0, 5 with place 3 banned gives [5, 0], [0, 5]. It also
  happens with no demands: 5, 0, 0, 5, 0, 0 in 3 pieces gives [5, 0], [0], [5, 0, 0].

### What I tried
- 40,000 random lists of up to 9 items, against a separate search of every cutting, in exact
  fractions. Each went through `split` with the option off and on, and `fewest_pieces`. They had many
  zeros and ties, required and banned places, bad counts and limits, and weights and rooms near the
  largest Int. All agreed. Of the cuttings with the same weights, the option off always gave the
  earliest, and on the latest.
- A million items with no rooms and the option on: random, all tied, all weightless, rising, spread
  over 42 powers of two, and with one giant. Each took under 2 s.
- Up to 1,000 different rooms, a day with almost no room, and far more rooms than items.
- From a user's released program: README.md's three examples, items of Text and of a `unique` type,
  a weight function that prints, and keeping a piece's items by `copy`.
- Proving "lightest" and "most even" for a user's own record, by copying from terms.stet as
  README.md says. It works.
