# balanced
A Stet package that cuts a weighted list into consecutive pieces, so that the heaviest is as light
as possible and the rest are as even as that allows. You can require cuts in some places and ban
them in others. Use it to spread chapters over days, rows over columns, or ordered work over workers.

Add it to your program with `stet add PATH_TO_THIS_FOLDER books/balanced`, and then:

```stet
import books/balanced

fn main() {
  pages = [12, 9, 21, 17, 14, 8]

  // Three days, with no break just before pages[4].
  for day in balanced.split(pages, 3, n => n, banned: [4]) {
    Console.print("{day.items} is {day.weight} pages")
  }

  days = balanced.fewest_pieces(pages, 30, n => n)
  Console.print("At 30 pages a day, it takes {days} days")
}
```
```text
[12, 9] is 21 pages
[21] is 21 pages
[17, 14, 8] is 39 pages
At 30 pages a day, it takes 4 days
```
demo/main.stet is a longer example, with records and failures.

## The calls
| Call | What it returns |
|-|-|
| `split(items, count, weight_of, required = [], banned = [])` | `count` pieces. Each has its `items`, its `weight`, and the index of its first item as `start`. |
| `fewest_pieces(items, limit, weight_of, required = [], banned = [])` | How few pieces will do, if none may weigh more than `limit`. Pass that to `split` to get them. |

- **Weights** are Ints from 0 up, and their total has to fit in an Int.
- **Places** name cuts. Place `p` is just before `items[p]`. They may repeat and come in any order.
  0 and `items.size` are the ends of the list, and have no effect.
- **Most even** means the least sum of squared weights, among the cuttings with the lightest
  possible heaviest piece.
- **A piece borrows its items** from your list. To keep them longer, write `copy piece.items`.

Both calls fail with a `balanced.Problem`, which prints as a sentence:

| Problem | Meaning |
|-|-|
| `:too_few_pieces(asked, least)` | The list and its required cuts make at least `least` pieces. |
| `:too_many_pieces(asked, most)` | Making every allowed cut gives only `most` pieces. |
| `:stretch_too_heavy(start, end, weight)` | `items[start..end]` can't be cut apart, and they're over the limit. |
| `:required_and_banned(place)` | A place is in both lists. |
| `:place_outside_list(place)` | A place is below 0 or above `items.size`. |
| `:negative_weight(index, weight)` | An item weighs less than 0. |
| `:total_too_large(index)` | The total stops fitting in an Int at this item. |

`fewest_pieces` takes linear time. `split` makes some dozens of linear passes, however many pieces
you ask for. In test/large.stet, it takes from 0.05 to 0.8 seconds on a million items.

## What's proved
- `split` gives as many pieces as you asked for. None is empty, they follow one another through
  your whole list, and each has the right weight.
- Every required cut is made, and no banned one is.
- No allowed cutting into that many pieces has a lighter heaviest piece.
- Of the cuttings that are as light, none has a lower sum of squared weights. So no cut could be
  moved to lighten the heavier of the two pieces beside it.
- The number from `fewest_pieces` is enough for the limit, and no smaller one is. Passing it to
  `split` gives pieces that keep the limit.
- A call is refused exactly when its input is invalid or its demands can't be met, and what the
  `Problem` says about your input is true. A stretch that's too heavy is named whole.
- Every call ends, and no index, sum or division in the package can panic.

### Where the proofs stop
- **Weight functions.** The proofs cover any weight function that has no effects, and so always
  gives an item the same weight. proved.stet does that by passing one that nothing is known about.
  They don't cover one that keeps state or reads a file, or one that panics or never returns.
- **Item types.** They're checked for lists of Int and of Text, and for the demo's records with its
  own weight function. That the two calls agree is checked for Int. The package only weighs your
  items and slices your list, but to have a rule proved for your own type, claim it on your function
  that calls the package, as test/user.sh does. To claim that the pieces are the lightest or the
  most even, copy the definitions that you need from terms.stet, which you can't import.
- **Ruling out panics in your program.** `claim never panics` and `claim terminates` can be proved
  of a function that calls the package. A `must not panic` line in your program is accepted for
  `fewest_pieces`, but rejected for `split`. There, write `must only panic explicitly`, and put
  `claim never panics` on the function that calls it.
- **Time and memory.** Nothing is proved of how long a call takes, or that memory doesn't run out.

## What's only tested
- That a weight function is called once for each item, in order, and that one which keeps state gets
  the right pieces for the weights that it gave.
- Which problem is reported when there are several.
- The wording of the messages.
- The speed, which test/large.stet prints but sets no limit on.

The tests also compare `split` with every cutting of up to 9 items, and with a textbook table for up
to 200, both with small weights and with totals near the largest Int.
