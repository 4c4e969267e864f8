# Series Reading Order Shelf

A library for a bookshop's Rust program. Tell it which stories each edition contains and which should
precede which. It tells a regular what to read next, how much of a book they already own, which
books in stock fill their gaps with little duplication, and what to buy to read on within a budget.
Your program keeps the sales, the stock, the prices and the titles, and passes in what each question
needs.

## Using it
Build the crate, and run the demo in hosts/rust, which is a small shop with its own tests:

```sh
stet release shelf.stet --lib rust -o dist/rust
cargo run --manifest-path hosts/rust/Cargo.toml
```

Add `stet_shelf = { path = "dist/rust" }` to your dependencies, and call it:

```rust
use stet_shelf::{Catalog, Edition, EditionId, Offer, Regular, Series, SeriesId, Shelf, StoryId};

fn main() -> Result<(), Box<dyn std::error::Error>> {
    let [one, two] = ["Low Water", "Slack Tide"].map(|name| StoryId(name.into()));
    let [paperback, omnibus] = ["paperback", "omnibus"].map(|name| EditionId(name.into()));
    let tide = SeriesId("Tide".into());
    let shelf = Shelf::new(&Catalog {
        stories: vec![one.clone(), two.clone()],
        editions: vec![
            Edition { id: paperback.clone(), stories: vec![one.clone()] },
            Edition { id: omnibus.clone(), stories: vec![one.clone(), two.clone()] },
        ],
        series: vec![Series::with_defaults(tide.clone(), vec![one.clone(), two.clone()])],
        precedences: vec![],
    })?;

    let ann = Regular { owned: vec![paperback], finished: vec![one.clone()] };
    let followed = [tide];
    assert_eq!(shelf.next_stories(&ann, &followed)?, [two.clone()]);

    let gaps = shelf.gaps(&ann, &followed)?;
    let plan = shelf.suggest_books(&ann, &gaps.in_series, &[omnibus.clone()])?;
    assert_eq!(plan.books[0].repeats, [one]);

    let picked = shelf.suggest_books_around(&ann, &gaps.in_series, &[omnibus.clone()], &omnibus)?;
    assert_eq!(picked.books[0].edition, omnibus);

    let offers = [Offer { edition: omnibus, price: 1500 }];
    let purchase = shelf.read_on(&ann, &followed, &offers, Some(2000))?;
    assert_eq!((purchase.total, purchase.within_reach), (1500, vec![two]));
    Ok(())
}
```

| Call | What it returns |
|-|-|
| `Shelf::new(catalog)` | A shelf, which threads can share. Make another when the catalog changes |
| `reading_list(series)` | The series' stories, and any from elsewhere that should precede them, in reading order |
| `next_stories(regular, series)` | The unread stories on that list that nothing unread should precede |
| `gaps(regular, series)` | The stories on that list that the regular owns in no edition |
| `overlap(regular, edition)` | A book's stories, split into repeats and new ones |
| `suggest_books(regular, wanted, in_stock)` | Books that supply the wanted stories, and the stories that none can |
| `suggest_books_around(regular, wanted, in_stock, pick)` | The same, in a plan that starts with the book that the regular has picked |
| `read_on(regular, series, offers, budget)` | The books that get the regular furthest along that list for the money, and where they'd stop |

A series lists its stories in reading order, and may have side stories that can be read at any time.
A `Precedence` orders any two stories, in the same series or not. So `gaps` lists those that are
`leading_in` from elsewhere too. Want them as well, as the demo does, or a plan may have books that the
regular can't start.

A suggested book's stories are split into the gaps that it `fills`, `extras`, `repeats` that the regular
owns, and `repeats_in_plan` that an earlier suggestion also has. The plan aims for the fewest repeats
of both kinds, then the fewest books, then the fewest extras. If the books overlap in too many ways
to try, `is_best` is false, and the plan is the best that was found.

A catalog of 100,000 stories and 235,000 editions loads in about 0.2 s. What's next then takes about
1 ms. With 140,000 editions in stock, a plan takes about 50 ms for one series, and up to 1 s for all
5,000. Tangled stock is slower: 200 stories that are spread over 2,000 anthologies take up to 3 s, and all
the stories of 140,000 anthologies that overlap at random take up to a minute.

### Starting from a picked book
`suggest_books_around` puts the pick first, with the same four lists, and chooses the other books as
above for the wanted stories that are left. A story that one of them shares with the pick is in its
`repeats_in_plan`, unless the regular owns it. `is_best` compares the plans that start with the pick.

Every book in a plan is in stock and fills a gap. So **a pick is left out if it isn't in `in_stock`, or
has no wanted story that the regular lacks,** and the answer is the one that `suggest_books` gives. To
tell, see whether the first book is the pick, as the demo does. `overlap` describes any book.

In the catalog above, a pick adds about 10 ms to a plan for one series, and 50 ms to one for all 5,000.
Among selections and nearly complete editions, it mostly takes about as long as a plan without one: 1,800
poems in 600 selections and 25 collected editions take about 0.15 s either way. There are two limits.
- With only a few collected editions, one of them may settle a plan without a pick almost at once. It
  would repeat a pick, so then the selections have to be searched, which can take 20 times as long. That
  was still under a second, for up to 4,000 poems in 3,000 selections.
- The search only saves time once it's unsure. So if a pick untangles the stock just enough for the search
  to stay sure, it can be much slower. One such plan took 0.9 s, and the unsure one without a pick 0.07 s.

### Reading on within a budget
Money is in cents. A price is a `u32`, a total is a `u64`, and the budget is a `u64` or `None`.

A story is within reach if it's unread, it's owned or bought, and all that should precede it is read or
within reach. `read_on` aims for the most such stories from the series' own reading orders, then the
most in all, then the lowest total, then the fewest repeats, and then the fewest books. It returns the
`books`, each with its price and the four lists above, their `total`, the stories `within_reach`, and
the `stops`. Those are the stories that would be next after that, each with the lowest price of an
offer that has it, or none if no offer does.

`is_best` is true if at most 16 offered editions have a story on the list, and for up to five
unconnected series of 40 novels in single volumes and omnibuses, six editions to a novel. It often is
for more. Otherwise the purchase is a quick one, which may be well short of the best. Even so:
- It gets at least as far as buying the cheapest book for the first stop that the money allows, again
  and again. It's also no worse than any one book.
- With no budget, it reaches all that the offers allow.
- That answer is a quote. A budget of at least its total gets the same stories, for no more.

Among 100,000 stories and 140,000 offers, one series takes about 0.1 s, or up to about 1 s if it's long
and much padded, such as 3,300 issues with 300 side stories. All 5,000 series take up to about 4 s, and a
tangle of the whole stock, in books of a dozen stories, up to about 6 s. The slowest budgets are those that
might cover everything, since an unsure answer then has to work out the quote as well.

## What's proved
A catalog is accepted exactly when it's sound: no id is declared twice, every story that it mentions is
declared, no edition lists a story twice, and its orders have no loop. A refusal names a mistake that
the catalog really has, and a shelf knows exactly its catalog's stories, editions and series. Making
a shelf always ends, and never panics.

The rules below hold for every call that returns. The proofs don't cover how long a call takes, the
Rust bindings, or running out of memory.

- A story is never next while one that should precede it is unread, through any number of steps and
  series. An unread story of a series is next as soon as all of those are read.
- A reading list has just the series' stories and those that should precede them, each once and in an
  order that breaks no precedence.
- A story counts as owned exactly when it's in some edition that the regular owns. Gaps and overlaps
  are exactly what follows from that.
- Each suggested book is in stock, and adds a wanted story that neither the regular nor an earlier
  suggestion has. Its four lists are exact.
- Each wanted story that isn't owned is in a suggested book, unless no book in stock has it. Exactly
  those are reported as unavailable.
- When `is_best` is true of a plan without a pick, no books in stock supply the same wanted stories
  with fewer repeats.
- A plan follows the order of `wanted`. Each book other than a pick is placed by the first story that it
  fills, and unavailable stories are in that order too.
- A question is refused exactly when an id that it needs isn't in the catalog, and the refusal names
  such an id.
- Every question but `suggest_books`, `suggest_books_around` and `read_on` ends, and never panics.

Of `suggest_books_around`:
- A pick that's in stock, and has a wanted story that isn't owned, comes first. With any other pick
  from the catalog, the plan is the same as without one, so its repeats, its unavailable stories and
  `is_best` take no account of that book.
- The rules above for suggested books hold here too. So every book's lists are exact, including the
  pick's, and no gap is left that the stock could have filled.
- When the plan starts with the pick and `is_best` is true, no books in stock finish it with fewer
  repeats.

Of `read_on`:
- The total is within the budget, and is exactly the sum of the books' prices. Each book is offered,
  and its price is the lowest that it's offered at.
- `within_reach` has exactly the stories on the reading list that the regular's own books and the bought
  ones put within reach, in that list's order. None comes while one that should precede it is unread,
  through any number of steps and series.
- Each book's four lists are exact, with the stories within reach as the wanted ones. It fills at least
  one, and books come in the reading order of the first story that they fill.
- The stops are exactly the stories that would then be next, and each has the lowest price of an offer
  that contains it, or none if none does.
- When `is_best` is true, no purchase within the budget gets further, or as far for less. Further means
  more stories from the series' own reading orders, or if those are tied, more stories in all.
- If the answer with no budget stops at no story that's on offer, then any budget of at least its total
  gets exactly the same stories, for no more. That it always gets that far is only tested.

## What's only tested
- That `is_best` is ever true, for any question. The proofs would hold of a search that never set
  it. For `read_on`, it's tested on 16 editions of up to 100,000 stories, and on five series of 40.
- That of the purchases that go as far for as little, this one has the fewest repeats, and then books.
  That's compared with exact answers, on small catalogs and on five series of 40 novels.
- That each book of a purchase is needed, so that no later books have all that it fills.
- That an unsure purchase gets as far as buying the cheapest book for each stop, is no worse than any one
  book, and with no budget reaches all that it could. The proofs would hold if the quick search never
  found a book.
- That of the plans with the fewest repeats, this one has the fewest books, and then extras. That's
  compared with exact answers, on up to 12 stories, or 9 with a pick.
- How good a plan is when `is_best` is false. Just past the search's limit, on 20 stories, it has to
  match an exact answer. On up to 1,000, it has to be no worse than a greedy choice, or than a complete
  or collected edition that's hidden among anthologies. It can still be far from the best if that
  edition's volumes are no longer than the anthologies, and those far outnumber the stories. With 200
  stories in 400 anthologies, nine plans in ten had about 100 repeats where 10 would do. The books
  after a pick come from the same search, and are compared with a greedy choice and a complete edition,
  on up to 200 stories.
- That unrelated series cost as many repeats in one question as in separate ones.
- That duplicates in a question don't change which books are chosen, and the wording of errors.
- That `suggest_books`, `suggest_books_around` and `read_on` end, and don't panic. Their indexes are
  checked at run time, and a failed check would reach Rust as an error.
- The Rust caller, the example above, catalogs of up to 100,000 stories, and that a plan for a few
  much reprinted stories fits in 64 MB, and a purchase in 256 MB.
- That a pick adds little time in eight stocks of selections and collected editions, and that a small
  budget doesn't wait for a quote. The other times above were measured by hand.

## The files
| File | What it has |
|-|-|
| shelf.stet, catalog.stet | The calls, and the data that they take |
| order.stet, sorting.stet | What precedes what |
| editions.stet | What contains what |
| plan.stet | The account of each suggested book, with or without a pick |
| choose.stet, cover.stet | The search for few repeats |
| improve.stet, greedy.stet, shares.stet | Other ways to choose, for when the search can't try everything |
| purchase.stet, reader.stet, prices.stet | The account of a purchase: its reach, its stops and its prices |
| survey.stet, market.stet, search.stet | The question about reading on, in the form that its searches need |
| scores.stet, sweep.stet | The sure searches: every purchase of a few books, or along the stories |
| spend.stet | The quick purchase, for when neither can finish |
| floor.stet | The least that everything could cost, which tells when a budget can't cover the quote |
| laws.stet | The proofs about what's next and what's refused, stated on the catalog itself, and that a quote is honored |
| quotes.stet | How the proofs compare a quote with any other purchase |
| repeats.stet | What the proofs mean by a purchase's repeats |
| rivals.stet | What the proofs mean by a score that no purchase beats, and by a floor |
| proofs/ | The lemmas behind the files of the same names |
| NOTES.md | The rules, and the choices that SPEC.md left open |
