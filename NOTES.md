# Notes

## Open questions
SPEC.md is a short brief. These are the answers that were chosen, for the owner to confirm.

- **What if two reading orders disagree,** as publication order and story order often do? The catalog
  is refused, and the error names the stories in the loop. A shop that offers both orders builds a
  shelf for each.
- **Does a gap include stories from another series?** Yes, if they should precede one in this series.
  They're listed apart, so that a shop can leave them out.
- **What is "little duplication"?** The fewest repeated stories among the ways to fill every gap that
  the stock can fill. Prices play no part, so three single volumes win over an omnibus with one repeat.
- **Is a quick plan good enough when the best can't be found in time?** Yes, and `is_best` is then
  false. Where an author's stories are spread over hundreds of anthologies, it may have many more
  repeats than it needs (README.md has a case). The alternatives are to let the shop ask for a longer
  search, or to suggest nothing.

## Rules that must always hold
1. I'm never told to read a story while one that should precede it is unread, however many steps back
   that one is, and whichever series it's in.
2. I'm told of every unread story in my series that I am ready for.
3. If I own a story in any edition, it's never called a gap or new to me. If I don't, it's never
   called mine.
4. Each book that's suggested to me is in stock, and adds at least one story that I'm missing, even
   after I've bought the ones listed before it.
5. A book's repeats are listed exactly: none is left out, and none is made up.
6. A gap is left unfilled only if no book in stock has it.
7. If I'm told that a plan is the best, no books in stock fill those gaps with fewer repeats.
8. The shop's catalog is refused only for a mistake that it really has, and a question only for an id
   that isn't in the catalog.

## Other rules
- Owning and reading are separate. A borrowed story that was read is still a gap, and a story can be
  next without being owned.
- Ids are compared exactly, byte for byte.
- A catalog is refused if it mentions a story that it doesn't declare, declares an id twice, or lists a
  story twice in one edition. A story that's twice in one series' order is a contradiction.
  If a catalog has several mistakes or loops, the error names one of them.
- A question is refused if an id that it needs isn't in the catalog, so the shop leaves its cookbooks
  out of `owned` and `in_stock`. `next_stories` doesn't look at `owned`, and no other call looks at
  `finished`. The sample shop refuses to record an id that isn't in its catalog.
- Duplicates in a question's lists change nothing.
- A plan's books, and its unavailable stories, come in the order that the stories were asked for. A
  book is placed by the first story that it fills, and not by one that it repeats.
- If the search can't try everything, a plan still has no more repeats than taking, again and again,
  the book with the fewest repeats for each gap that it fills. A tie there goes to the book that fills
  more, and then to the one that's first in `in_stock`. Nor has it more than any one book in
  stock that fills all of its gaps.
- Stories that no books in stock connect cost as many repeats in one question as in separate ones.
- Suggesting books takes no account of reading order, so a book may bring stories that the regular
  isn't ready for.
