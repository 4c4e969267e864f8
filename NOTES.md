# Notes

## Open questions
1. May a purchase take more than twice as long as it did before quotes were honored, if most offers each
   cost more than the whole budget, and yet the rest might buy everything? Rule 15 then needs the quote,
   which looks at every offer. For now that rule wins. With 20,000 offers, of which 98% were too dear, a
   purchase took 0.09 s where it had taken 0.03 s.

## Rules that must always hold
1. I'm never told to read a story while one that should precede it is unread, however many steps back
   that one is, and whichever series it's in.
2. I'm told of every unread story in my series that I am ready for.
3. If I own a story in any edition, it's never called a gap or new to me. If I don't, it's never
   called mine.
4. Each book that's suggested to me is in stock, and adds at least one story that I'm missing, even
   after I've bought the ones listed before it.
5. A book's repeats are listed exactly: none is left out, and none is made up.
6. A plan for my gaps leaves one unfilled only if no book in stock has it.
7. If I'm told that a plan without a pick is the best, no books in stock fill those gaps with fewer
   repeats.
8. The shop's catalog is refused only for a mistake that it really has, and a question only for an id
   that isn't in the catalog.
9. I never pay more than my budget, and my total is exactly the sum of my books' prices.
10. I can read every story that I'm promised, in the order given, from my own books and these, and
    never while one that should precede it is unread.
11. If I'm told that a purchase is the best, none within my budget gets me further, or as far for
    less.
12. Buying around my pick never leaves me with a gap that the stock could have filled.
13. If I'm told that the plan around my pick is the best, no books in stock finish it with fewer
    repeats.
14. I always get at least as far as I would by buying the cheapest book with my next story, again and
    again.
15. If I bring the total that I was quoted for everything, I get everything that I was quoted.

## Other rules
- If two reading orders disagree, the catalog is refused, and the error names the stories in the loop.
  A shop that offers both orders builds a shelf for each.
- Stories from another series are gaps if they should precede one in this series. They're listed apart.
  The sample shop's plans, with or without a pick, want the gaps of both kinds, in reading order.
- `suggest_books` ignores prices, so three single volumes win over an omnibus with one repeat.
- If the best can't be found in time, the answer is the best that was found, and says it's unsure.
- Owning and reading are separate. A borrowed story that was read is still a gap, and a story can be
  next without being owned.
- Ids are compared exactly, byte for byte.
- A catalog is refused if it mentions a story that it doesn't declare, declares an id twice, or lists a
  story twice in one edition. A story that's twice in one series' order is a contradiction.
  If a catalog has several mistakes or loops, the error names one of them.
- A question is refused if an id that it needs isn't in the catalog, so the shop leaves its cookbooks
  out of `owned`, `in_stock` and `offers`. `next_stories` doesn't look at `owned`, and only it and
  `read_on` look at `finished`. The sample shop refuses to record an id that isn't in its catalog.
- Duplicates in a question's lists change nothing.
- A plan's books, and its unavailable stories, come in the order that the stories were asked for. A
  book is placed by the first story that it fills, and not by one that it repeats.
- If the search can't try everything, a plan still has no more repeats than taking, again and again,
  the book with the fewest repeats for each gap that it fills. A tie there goes to the book that fills
  more, and then to the one that's first in `in_stock`. Nor has it more than any one book in
  stock that fills all of its gaps.
- Stories that no books in stock connect cost as many repeats in one question as in separate ones.
- `suggest_books` takes no account of reading order, so a book may bring stories that the regular
  isn't ready for.

### Starting from a picked book
- The pick comes first in the plan, with the same four lists as any other book, if it's in stock and
  has a wanted story that the regular doesn't own. Otherwise the answer is the plan without a pick, and
  `is_best` is about that plan. The sample shop says when a pick was left out.
- The other books fill the wanted stories that are left. What's said above of a plan's order, and of a
  search that can't try everything, is said of the books after the pick.
- With a pick, the best plan is the best of those that start with it: the fewest repeats of both kinds,
  then the fewest books, and then the fewest extras.
- A story that a later book shares with the pick is a repeat in the plan, unless the regular owns it.
- A pick that isn't in the catalog is refused.
- A plan with a pick takes about as long as one without, within the limits that README.md gives. A sure
  plan is never given up to save time.

### Reading on within a budget
- A story on the reading list is within reach if it's unread, it's owned or bought, and all that should
  precede it is read or within reach.
- The best purchase within the budget has the most stories within reach from the asked series' own
  reading orders, then the most in all, then the lowest total, then the fewest repeats of both kinds,
  and then the fewest books. It may be no books. The same question gets the same answer.
- A story that's in an asked series' reading order counts once as such, even if it's also a side story
  or in a second series.
- An edition that's offered twice counts at its lower price.
- The sample shop offers the editions that are on its shelves and have been given a price. Of a stop
  with no price, it says that it's on the shelves if any edition with a copy in stock has the story, and
  otherwise that it has to be ordered in.
- A book fills the unowned stories within reach that no earlier book has, so a borrowed story that was
  read is an extra. Books come in the reading order of the first story that they fill. Without any one
  of them, fewer stories would be within reach.
- The stops are the stories that would be next once those within reach are read. Each has the lowest
  price of any offer that contains it, even one that's over the budget, or none.
- The answer is sure if at most 16 offered editions have a story on the list. It's also sure for up to
  five unconnected series of 40 novels, sold singly and in omnibuses of consecutive novels, with each
  novel in up to six editions.
- An unsure answer keeps every other rule, and is no worse than buying any one book. With no budget, it
  still reaches every story that the offers allow.
- The plain way of buying, in rule 14, starts with no books. Again and again, it takes the first stop on
  the reading list whose price fits the money left, and buys the cheapest book that has it. A tie goes
  to the book offered first, and an edition that's offered twice has the place of its first offer.
- A budget that's at least the total for the same question with no budget gets as far as that answer,
  and costs no more. An unsure search keeps its own books only if they're cheaper than the quoted ones.
- One ordinary series among 100,000 stories and 140,000 offers takes under a second, a very long and much
  padded one about a second, and tangled stock several seconds.
