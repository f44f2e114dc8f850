# Notes

## Open questions about the spec
- **What does "evens out" mean?** The spec gives no measure. Here it's the least sum of squared
  piece weights (the least variance), among the cuttings whose heaviest piece is the lightest
  possible. Unlike the gap between the heaviest and the lightest, that still evens out the rest when
  one huge item or one required cut fixes both extremes.
- **Should ties be spread out?** Here only the weights count, and not their order or the number of
  items. So 45 equal chapters over 30 days come out as 15 days of one and then 15 days of two, and
  12 weightless items in 4 pieces as 1, 1, 1 and 9. The alternative is a third rule, which would
  choose among equally even cuttings by mixing light and heavy pieces, or by sharing out the items.
- **Should a total that's too large for an Int be refused, when each piece would fit?** Here it is,
  so an item can't be given the largest Int to keep it alone. The alternative is to work in wider
  numbers, and refuse only a piece that's too large.
- **Can a "whole-number weight" be negative?** Here it can be zero, and a negative one is refused.
- **Is a cut at the very start or end of the list a mistake?** Here it may be required or banned,
  and has no effect, so that "cut before each book" needs no exception for the first book.

## Rules that must always hold
1. I get as many pieces as I asked for. None is empty, and in order they join back into my list.
2. Every cut that I required is made, and none that I banned.
3. No allowed cutting into that many pieces has a lighter heaviest piece.
4. Within that heaviest weight, no allowed cutting is more even.
5. The fewest pieces that I'm told for a limit will do, and no fewer would.
6. I'm refused only if my input is invalid or my demands can't be met, and I'm told the count, the
   stretch, the place or the item that's responsible.

## Other rules
- If several cuttings are equally light and equally even, the same input always gets the same one,
  but which one isn't promised. So weightless items aren't shared out evenly.
- An empty list splits into 0 pieces and no other count, and needs 0 pieces under any limit.
- A count of 0 or less for a list with items is `too_few_pieces`, and a negative limit for one is
  `stretch_too_heavy`.
- Only one problem is reported: a bad weight first, then a bad place, then the count or the first
  stretch that's over the limit.
- The weight function is called once for each item, in order.
