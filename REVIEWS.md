# Reviews

## 2027-01-07, at b778991
I found no wrong answer and no panic, and one bug in time and memory.

### Bug: with unequal rooms, `split` takes gigabytes when each piece has about one item
- **Input.** `split(weights, n, w => w, rooms: [30, 30, 30, 30, 30, 90, 90])`, where `weights` is
  `List.filled_by(n, i => 1 + i % 29)`.
- **Right answer.** Each item alone, at once and in little memory, since that's the only cutting.
  README.md says that the table "only covers the places where each cut could fall", and here each
  cut has one place. Without rooms, 40,000 items take 7 ms.
- **What it did.** Time and memory grew with the square of n. That's inside README.md's worst case,
  but not what it says of the table.

  | Items | Pieces | Time | Memory |
  |-|-|-|-|
  | 10,000 | 10,000 | 0.9 s | 266 MB |
  | 20,000 | 20,000 | 4.7 s | 1.1 GB |
  | 40,000 | 40,000 | 21 s | 4.2 GB |
  | 40,000 | 36,000 | 25 s | 3.3 GB |

  With 100,000 similar items in 100,000 pieces, I stopped it after 280 s, at 21 GB. Take care in
  repeating that one.

### For the owner to decide
- **Is `split` with unequal rooms fast enough for long lists?** README.md warns of items × pieces,
  but only measures 10,000 items in 365 pieces. These have the weights and rooms above:
  - Its own recipe, `fewest_pieces` with a limit of 1 and then `split`, takes 17 s for 100,000 items.
    For 300,000, `fewest_pieces` says 108,619 in 0.03 s, and `split` then takes 160 s, though the
    pieces are nearly full and it needs under 40 MB. Without rooms, that count takes 0.1 s.
  - 100,000 items in 3,650 pieces take 79 s and 3.2 GB if the last item weighs 10,000,000.
- **May `weightless_with_previous` part a row of weightless items?** The ticket says that several in
  a row go together. As NOTES.md asks, 5, 0, 0, 5 with place 3 banned gives [5, 0], [0, 5]. It also
  happens with no demands: 5, 0, 0, 5, 0, 0 in 3 pieces gives [5, 0], [0], [5, 0, 0].

### What I tried
- 40,000 random lists of up to 9 items, against a separate search of every cutting, in exact
  fractions. Each went through `split` with the option off and on, and `fewest_pieces`. They had many
  zeros and ties, required and banned places, bad counts and limits, and weights and rooms near the
  largest Int. All agreed. Of the cuttings with the same weights, the option off always gave the
  earliest, and on the latest.
- A million items with no rooms and the option on: random, all tied, all weightless, rising, spread
  over 42 powers of two, and with one giant. Each took under 2 s.
- Up to 1,000 different rooms, a day with almost no room, and far more rooms than items.
- From a user's released program: README.md's three examples, items of Text and of a `unique` type,
  a weight function that prints, and keeping a piece's items by `copy`.
- Proving "lightest" and "most even" for a user's own record, by copying from terms.stet as
  README.md says. It works.

## 2027-01-07, a second review, at a924b9f
I found no wrong answer and no panic, and two bugs in time. Both are in `split` with unequal rooms,
and both are inside README.md's worst case. Unlike the bug above, they have about ten items a piece
and need under 50 MB.

### Bug: with rooms listed largest first, `split` takes time that grows with the cube of the count
- **Input.** Equal jobs over workers who are listed fastest first:
  `split(List.filled(n, 1), count, w => w, rooms: List.filled_by(count, i => 100_000 - i))`.
- **Right answer.** The same pieces, in a second or two. Reversing the rooms gives the mirror image
  of this problem, with the same highest load and evenness, and takes that long. README.md says
  that `split` "usually tries some dozens of loads", and doesn't warn that the rooms' order matters.
- **What it did.** Each doubling took about seven times as long.

  | Items | Pieces | Largest room first | Smallest room first |
  |-|-|-|-|
  | 10,500 | 1,000 | 0.9 s | 0.07 s |
  | 21,000 | 2,000 | 6.1 s | 0.2 s |
  | 42,000 | 4,000 | 41 s | 0.7 s |
  | 63,000 | 6,000 | 160 s | 1.7 s |

  The rooms needn't be evenly spaced: 4,000 random ones from 90,000 to 100,000, sorted, took 40 s
  against 0.8 s. It takes tied weights, though. With weights from 1 to 3 that was 8 s, and from 1 to
  30, 1 s. Shuffled rooms were as fast as rising ones.

### Bug: with unequal rooms, `split` takes minutes even when every cut is required
- **Input.** `split(weights, n / 10, w => w, required, rooms: [30, 30, 30, 30, 30, 90, 90])`, where
  `weights` is `List.filled_by(n, i => 1 + i % 29)` and `required` is
  `List.filled_by(n / 10, i => i * 10)`.
- **Right answer.** Ten items in each piece, at once, since the caller has named every cut. Without
  rooms, a million items take 0.2 s.
- **What it did.** It took 2.7 s for 100,000 items, 28 s for 300,000, and 229 s for a million.
- **Related.** The first review's question about nearly full pieces may be the same thing. And its
  bug isn't limited to one item a piece: banning all the other places, in place of requiring these,
  takes 9 s and 2.6 GB for 100,000 items, against 5 ms without rooms.

### For the owner to decide
- **May a day with a small room hold only yesterday's questions?** With `weightless_with_previous`
  and rooms 30, 5, 30, the items 12, 0, 9, 0, 21, 0, 7, 0 need 3 pieces under a limit of 1, though
  without their zeros they never fit. And 12, 0, 9, 0, 21, 0, 17, 0 in 3 pieces give [12, 0, 9], [0],
  [21, 0, 17, 0]. The rules require this, since the option changes no weight and empties no piece.
  But it's what the ticket complained of, and here there are more chapters than days.
- **Should README.md count all of `split`'s memory with unequal rooms?** It gives only the table's
  8 bytes × items × pieces, which is 32 MB for a million items in 4 pieces. With the weights above,
  a last one of 1,000,000,000 and rooms 1, 2, my program took 279 MB, against 68 MB without rooms.
- **Is `fewest_pieces` fast enough for a calendar that doesn't repeat?** README.md's items × rooms
  holds, but its advice to give a pattern just once can't help there. A million items take 0.15 s
  with 7 random rooms, 5 s with 365, and 50 s with 3,650.

### What I tried
- 3,000 random lists of 40 to 140 items, in an optimized build, against a separate exact table.
  Each went through `split` with the option off and on, and `fewest_pieces` with three limits,
  including which stretch a refusal names. They had up to 50 rooms, rooms and totals near the largest
  Int, long banned runs, and repeated and unsorted places. All agreed.
- That existing callers keep their answers. 12,000 calls on up to 300 items gave the very same pieces
  and messages as b1c773f, from before the option, and with no rooms as 1e259fd, from before rooms.
  A million items take as long as they did before the option.
- Lists of 10,000 items and up with rooms: required and banned places, rising and falling rooms,
  thousands of different rooms, all weights tied or 0, and a refusal at the very end.
- From a user's program: items that are borrowed words, bytes, optionals, empty records, lists or
  other pieces; a temporary list and a slice of one; a weight function that calls the package; one
  list as items, places and rooms; the extreme counts' messages; and eight calls through `tasks.map`.
- slow/user.sh, a user's `stet prove deps`, and `stet release` of the package. All pass.
