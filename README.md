# Series Reading Order Shelf

This is a library for a bookshop's Rust program. Tell it which stories each edition contains and which should
precede which. It tells a regular what to read next, how much of a book they already own, which
books in stock fill their gaps with little duplication, and what to buy to read on within a budget.
Your program keeps the sales, the stock, the prices and the titles, and passes in what each question
needs.

## Using it
Build the crate, and run the demo in hosts/rust, which is a small shop with its own tests:

```sh
stet release shelf.stet --lib rust -o dist/rust
cargo run --manifest-path hosts/rust/Cargo.toml
```

To call it from your own program, add `stet_shelf = { path = "dist/rust" }` to your dependencies, with the
path from your Cargo.toml. In this example, Ann has read the first of two novels, and the second is only
sold in an omnibus. The tests run it as it's shown.

```rust
use stet_shelf::{Catalog, Edition, EditionId, Offer, Regular, Series, SeriesId, Shelf, StoryId};

fn main() -> Result<(), Box<dyn std::error::Error>> {
    let [one, two] = ["Low Water", "Slack Tide"].map(|name| StoryId(name.into()));
    let [paperback, omnibus] = ["paperback", "omnibus"].map(|name| EditionId(name.into()));
    let tide = SeriesId("Tide".into());
    let shelf = Shelf::new(&Catalog {
        stories: vec![one.clone(), two.clone()],
        editions: vec![
            Edition { id: paperback.clone(), stories: vec![one.clone()] },
            Edition { id: omnibus.clone(), stories: vec![one.clone(), two.clone()] },
        ],
        series: vec![Series::with_defaults(tide.clone(), vec![one.clone(), two.clone()])],
        precedences: vec![],
    })?;

    let ann = Regular { owned: vec![paperback], finished: vec![one.clone()] };
    let followed = [tide];
    assert_eq!(shelf.next_stories(&ann, &followed)?, [two.clone()]);

    let gaps = shelf.gaps(&ann, &followed)?;
    let plan = shelf.suggest_books(&ann, &gaps.in_series, &[omnibus.clone()])?;
    assert_eq!(plan.books[0].repeats, [one]);

    let picked = shelf.suggest_books_around(&ann, &gaps.in_series, &[omnibus.clone()], &omnibus)?;
    assert_eq!(picked.books[0].edition, omnibus);

    let offers = [Offer { edition: omnibus, price: 1500 }];
    let purchase = shelf.read_on(&ann, &followed, &offers, Some(2000))?;
    assert_eq!((purchase.total, purchase.within_reach), (1500, vec![two]));
    Ok(())
}
```

| Call | What it returns |
|-|-|
| `Shelf::new(catalog)` | A shelf, which threads can share. Make another when the catalog changes |
| `reading_list(series)` | The series' stories, and any from elsewhere that should precede them, in reading order |
| `next_stories(regular, series)` | The unread stories on that list that nothing unread should precede |
| `gaps(regular, series)` | The stories on that list that the regular owns in no edition |
| `overlap(regular, edition)` | A book's stories, split into repeats and new ones |
| `suggest_books(regular, wanted, in_stock)` | Books that supply the wanted stories, and the stories that none can |
| `suggest_books_around(regular, wanted, in_stock, pick)` | The same, in a plan that starts with the book that the regular has picked |
| `read_on(regular, series, offers, budget)` | The books that get the regular furthest along that list for the money, and where they'd stop |

A series lists its stories in reading order, and may have side stories that can be read at any time.
A `Precedence` orders any two stories, in the same series or not. A question is refused if it needs an id
that isn't in the catalog, so leave your cookbooks out of `owned`, `in_stock` and `offers`.

The two `suggest_books` calls return a *plan*, and `read_on` returns a *purchase*. Each is found by a
search. If the search made certain that nothing is better, the answer is *sure*, and its `is_best` is true.
But stock can be *tangled*, which means that its books overlap in too many ways to try. The answer is then
*unsure*: it's the best that was found, and `is_best` is false. **An unsure answer can be far from the
best,** as [Times and limits](#times-and-limits) explains.

### Filling gaps
`gaps` lists the stories that are `leading_in` from other series apart from those `in_series`. Want both
kinds, as the demo does, or a plan may have books that the regular can't start.

A suggested book's stories are split into four lists: the gaps that it `fills`, `extras` that weren't
wanted, `repeats` that the regular owns, and `repeats_in_plan` that an earlier suggestion also has. The
plan aims for the fewest repeats of both kinds, then the fewest books, and then the fewest extras.

Even an unsure plan has no more repeats than any one book in stock that fills all of its gaps. Nor has it
more than the *greedy choice*, which keeps taking the book with the fewest repeats for each gap that it
fills. Stories that no books in stock connect cost as many repeats in one question as in separate ones.

### Starting from a picked book
A *pick* is a book that the regular has already chosen. `suggest_books_around` puts it first, with the same
four lists, and plans the other books as above for the wanted stories that are left. A story that one of
them shares with the pick is in its `repeats_in_plan`, unless the regular owns it. `is_best` compares the
plans that start with the pick.

Every book in a plan is in stock and fills a gap. So **a pick is left out if it isn't in `in_stock`, or
has no wanted story that the regular lacks,** and the answer is the one that `suggest_books` gives. To
tell, see whether the first book is the pick, as the demo does. `overlap` describes any book.

### Reading on within a budget
Money is in cents. A price is a `u32`, a total is a `u64`, and the budget is a `u64` or `None`. An edition
that's offered twice counts at its lower price.

A story on the reading list is *within reach* if it's unread, it's owned or bought, and all that should
precede it is read or within reach. `read_on` aims for the most such stories from the series' own reading
orders, then the most in all, then the lowest total, then the fewest repeats of both kinds, and then the
fewest books. It returns the `books`, each with its price and the four lists above, their `total`, the
stories `within_reach`, and the `stops`. Those are the stories that would be next after that, each with
the lowest price of an offer that has it, or none if no offer does.

A regular can count on these things even when a purchase is unsure.
- Without any one of its books, fewer stories would be within reach.
- It gets at least as far as buying the cheapest book for the first stop that the money allows, again
  and again. It's also no worse than any one book.
- With no budget, it reaches all that the offers allow.
- That answer is a *quote*. A budget of at least its total gets the same stories, for no more.

## Times and limits
### When an answer is sure
A purchase is sure if at most 16 offered editions have a story on the reading list. It's also sure for up
to five unconnected series of 40 novels, sold singly and in omnibuses of consecutive novels, with each
novel in up to six editions. It often is for more, but ordinary padding can be enough to make it unsure.
With 17 novels and 12 side stories that are bound in several ways, about half of the purchases were.

A plan for one ordinary series is usually sure. It can be unsure with as few as 20 stories, if they're
spread over a few dozen anthologies.

### What a shop should watch for
- **An unsure plan can have many needless repeats.** It may miss a collected edition whose volumes are no
  longer than the anthologies, if those far outnumber the stories. With 200 stories in 400 anthologies,
  nearly every plan had 80 to 100 repeats where 10 would do. The demo doesn't say when a plan is unsure.
- **When an answer is unsure, a larger budget can reach fewer stories.** The Tales, in the tests, are 25
  stories that are sold singly and in collections. A newcomer gets 17 of them for $45, and 16 for $48.
- **An unsure purchase can cost far more than it need,** even in a small shop. For 10 novels and 30 side
  stories, offering 30 anthologies as well has raised the quote by as much as 40%.
- **A plan takes no account of a pick that was left out.** If the regular buys that book anyway, the plan
  may sell them its stories again, or call them unavailable. So keep a reserved copy in `in_stock` when
  you ask about it.

### How long a call takes
These times were measured by hand, on a machine where they vary from run to run. The *large shop* has
100,000 stories in 5,000 series, and 235,000 editions, of which 140,000 are in stock.

| Call | Stock and question | Time |
|-|-|-|
| `Shelf::new` | The large shop | 0.2 s |
| `next_stories` | The large shop | 1 ms |
| A plan | One series in the large shop | 50 ms, and 10 ms more with a pick |
| A plan | All 5,000 series | 1 s, or 4 s for a regular who owns nothing |
| A plan | All 5,000 series, with 5,000 more anthologies that cross them | About 15 s |
| A plan | 1,800 poems in 600 selections and 25 collected editions | 0.15 s, with or without a pick |
| A plan | 200 stories in 2,000 anthologies | Up to 3 s |
| A plan | All the stories of 140,000 anthologies that overlap at random | About a minute |
| A purchase | One series in the large shop | 0.1 s |
| A purchase | One long and much padded series there, such as 3,300 issues with 300 side stories | Up to 1 s |
| A purchase | All 5,000 series | Up to 4 s |
| A purchase | 100,000 stories in 140,000 anthologies of a dozen | Up to 6 s |

A plan with a pick takes about as long as one without, with two exceptions.
- Among selections and only a few collected editions, one of those editions may settle a plan without a
  pick almost at once. It would repeat a pick, so then the selections have to be searched, which can take
  20 times as long. That was still under a second, for up to 4,000 poems in 3,000 selections.
- The search only saves time once it's unsure. So if a pick untangles the stock just enough for the search
  to stay sure, it can be much slower. One such plan took 0.9 s, and the unsure one without a pick 0.07 s.

The slowest budgets are those that might cover everything, since an unsure purchase then has to work out
the quote as well. The quote looks at every offer, even one that costs more than the whole budget. With
20,000 offers, of which 98% were too dear, that made a purchase take 0.09 s in place of 0.03 s.

## What's proved
A catalog is accepted exactly when it's sound: no id is declared twice, every story that it mentions is
declared, no edition lists a story twice, and its orders have no loop. A refusal names a mistake that
the catalog really has, and a shelf knows exactly its catalog's stories, editions and series. Making
a shelf always ends, and never panics.

The rules below hold for every call that returns. The proofs don't cover how long a call takes, the
Rust bindings, or running out of memory.

- A story is never next while one that should precede it is unread, through any number of steps and
  series. An unread story of a series is next as soon as all of those are read.
- A reading list has just the series' stories and those that should precede them, each once and in an
  order that breaks no precedence.
- A story counts as owned exactly when it's in some edition that the regular owns. Gaps and overlaps
  are exactly what follows from that.
- Each suggested book is in stock, and adds a wanted story that neither the regular nor an earlier
  suggestion has. Its four lists are exact.
- Each wanted story that isn't owned is in a suggested book, unless no book in stock has it. Exactly
  those are reported as unavailable.
- When `is_best` is true of a plan without a pick, no books in stock supply the same wanted stories
  with fewer repeats.
- A plan follows the order of `wanted`. Each book other than a pick is placed by the first story that it
  fills, and unavailable stories are in that order too.
- A question is refused exactly when an id that it needs isn't in the catalog, and the refusal names
  such an id.
- Every question but `suggest_books`, `suggest_books_around` and `read_on` ends, and never panics.

Of `suggest_books_around`:
- A pick that's in stock, and has a wanted story that isn't owned, comes first. With any other pick
  from the catalog, the plan is the same as without one, so its repeats, its unavailable stories and
  `is_best` take no account of that book.
- The rules above for suggested books hold here too. So every book's lists are exact, including the
  pick's, and no gap is left that the stock could have filled.
- When the plan starts with the pick and `is_best` is true, no books in stock finish it with fewer
  repeats.

Of `read_on`:
- The total is within the budget, and is exactly the sum of the books' prices. Each book is offered,
  and its price is the lowest that it's offered at.
- `within_reach` has exactly the stories on the reading list that the regular's own books and the bought
  ones put within reach, in that list's order. None comes while one that should precede it is unread,
  through any number of steps and series.
- Each book's four lists are exact, with the stories within reach as the wanted ones. It fills at least
  one, and books come in the reading order of the first story that they fill.
- The stops are exactly the stories that would then be next, and each has the lowest price of an offer
  that contains it, or none if none does.
- When `is_best` is true, no purchase within the budget gets further, or as far for less. Further means
  more stories from the series' own reading orders, or if those are tied, more stories in all.
- If the answer with no budget stops at no story that's on offer, then any budget of at least its total
  gets exactly the same stories, for no more. That it always gets that far is only tested.

## What's only tested
- Only tests show that an answer is ever sure, since the proofs would hold of a search that never set
  `is_best`. For `read_on`, they try 16 editions of up to 100,000 stories, and five series of 40 novels.
- Of the purchases that go as far for as little, a sure one has the fewest repeats, and then books.
  That's compared with exact answers, on small catalogs and on five series of 40 novels.
- Each book of a purchase is needed, so no later books have all that it fills.
- An unsure purchase gets as far as buying the cheapest book for each stop, is no worse than any one
  book, and with no budget reaches all that it could. The proofs would hold if the search for an unsure
  purchase never found a book.
- Of the plans with the fewest repeats, a sure one has the fewest books, and then extras. That's
  compared with exact answers, on up to 12 stories, or 9 with a pick.
- An unsure plan has to match an exact answer just past the search's limit, on 20 stories. On up to
  1,000, it has to be no worse than the greedy choice, or than a complete or collected edition that's
  hidden among anthologies. The books after a pick come from the same search, and are compared with the
  greedy choice and a complete edition, on up to 200 stories.
- Stories that no books connect cost as many repeats in one question as in separate ones.
- Duplicates in a question don't change which books are chosen.
- `suggest_books`, `suggest_books_around` and `read_on` end, and don't panic. Their indexes are
  checked at run time, and a failed check would reach Rust as an error.
- A plan for a few much reprinted stories fits in 64 MB, and a purchase in 256 MB.
- A pick adds little time in eight stocks of selections and collected editions, and a small budget
  doesn't wait for a quote.
- Tests also cover the wording of errors, the sample shop, and catalogs of up to 100,000 stories.

To check the proofs and run all the tests, run `stet prove --thorough` and then
`stet test --thorough --scripts`.

## The files
The top folder has the calls, and what plans and purchases share. Neither plans/ nor purchases/ imports
the other.

| File | What it has |
|-|-|
| shelf.stet, catalog.stet | The calls, and the data that they take |
| order.stet, sorting.stet | What precedes what |
| editions.stet | What contains what |
| suggestion.stet | The account of each book, in its four lists |
| numbers.stet | Lists of numbered stories, for both kinds of search |
| laws.stet | The proofs about what's next and what's refused, stated on the catalog itself, and that a quote is honored |
| repeats.stet | What the proofs mean by the repeats of some books |
| **plans/** | |
| plan.stet | A plan, with or without a pick |
| choose.stet, stock.stet | The gaps and the stock, in the form that the search needs |
| cover.stet | The search for the fewest repeats |
| beam.stet | What that search drops when it can't try everything |
| improve.stet, greedy.stet, shares.stet | Other ways to choose, which make up for what was dropped |
| **purchases/** | |
| quote.stet | A question about reading on, and how its quote is honored |
| floor.stet | The least that everything could cost, which tells when a budget can't cover the quote |
| purchase.stet, reader.stet, prices.stet | The account of a purchase: its reach, its stops and its prices |
| survey.stet, market.stet | The question, in the form that the searches need |
| search.stet | The choice among those searches |
| scores.stet, sweep.stet | The sure searches: every purchase of a few books, or along the stories |
| spend.stet | The quick purchase, for when neither can finish |
| rivals.stet | What the proofs mean by a score that no purchase beats, and by a floor |

In each folder, proofs/ has the lemmas behind the files of the same names, and the top one also has the
proofs that Stet saved, in found/. A module's tests are beside it, tests/ has more of the whole library,
and each helpers.tests has what those tests share. hosts/rust has the sample shop and the Rust tests,
which test/hosts.sh runs. NOTES.md has the rules that must always hold, and the smaller ones that aren't
given here.
