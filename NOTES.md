# Notes

## Rules that must always hold
1. I'm never told to read a story while one that should precede it is unread, however many steps back
   that one is, and whichever series it's in. So I can read every story that a purchase promises me, in
   the order given, from my own books and the ones that I buy.
2. I'm told of every unread story in my series that I am ready for.
3. If I own a story in any edition, it's never called a gap or new to me. If I don't, it's never
   called mine.
4. Each book that's suggested to me is in stock, and adds at least one story that I'm missing, even
   after I've bought the ones listed before it.
5. A book's repeats are listed exactly: none is left out, and none is made up.
6. A plan for my gaps, with or without a pick, leaves one unfilled only if no book in stock has it.
7. If I'm told that a plan is the best, no books in stock fill those gaps with fewer repeats. A plan
   that starts with my pick is compared with the others that do.
8. The shop's catalog is refused only for a mistake that it really has, and a question only for an id
   that isn't in the catalog.
9. I never pay more than my budget, and my total is exactly the sum of my books' prices.
10. If I'm told that a purchase is the best, none within my budget gets me further, or as far for
    less.
11. I always get at least as far as I would by the plain way of buying. That starts with no books. Again
    and again, it takes the first stop on the reading list whose price fits the money left, and buys the
    cheapest book that has it. A tie goes to the book offered first, and an edition that's offered twice
    has the position of its first offer.
12. If I bring at least the total that I was quoted for the same question with no budget, I get
    everything that I was quoted, for no more. Honoring a quote outranks the time that it takes. An
    unsure search keeps its own books only if they're cheaper than the quoted ones.

## Other rules
These are the ones that neither SPEC.md nor README.md gives.

### Catalogs and questions
- Ids are compared exactly, byte for byte.
- If two reading orders disagree, the error names the stories in the loop. A shop that offers both orders
  builds a shelf for each. A story that's twice in one series' order is such a loop too.
- If a catalog has several mistakes or loops, the error names one of them.
- A question needs every id that it's given, including a pick's, with two exceptions: `next_stories`
  doesn't look at `owned`, and only it and `read_on` look at `finished`.
- Duplicates in a question's lists change nothing, and the same question gets the same answer.
- Owning and reading are separate. A borrowed story that was read is still a gap, and a story can be
  next without being owned.

### Plans
- A plan ignores prices, so three single volumes win over an omnibus with one repeat.
- A plan takes no account of reading order, so a book may bring stories that the regular isn't ready for.
- In the greedy choice that an unsure plan has to match, a tie goes to the book that fills more, and then
  to the one that's first in `in_stock`.

### Purchases
- The best purchase may be no books.
- A story that's in an asked series' reading order counts once as such, even if it's also a side story
  or in a second series.
- A book only fills stories that are within reach, so a borrowed story that was read is an extra.
- A stop's price may be that of an offer that's over the budget.

### The sample shop
- It refuses to record an id that isn't in its catalog.
- It refuses to sell a book that's out of stock, and to advise someone who isn't a regular. A sale that's
  refused doesn't make anyone a regular.
- Its plans, with or without a pick, want the gaps in the series and those leading in, in reading order.
  It says when a pick was left out.
- It offers the editions that are on its shelves and have been given a price. Of a stop with no price, it
  says that it's on the shelves if any edition with a copy in stock has the story, and otherwise that it
  has to be ordered in.
