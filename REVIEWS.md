# Reviews

## 2027-01-07, of cf9b86e
One bug, which is about time. No wrong answer, panic or broken "must hold" rule was found.

### Bug: a pick can make a plan 30 times slower
**Input.** A poet has 1,800 poems. The stock is 600 selections of 12, and 25 collected editions that
each lack five poems. The regular owns nothing, wants every poem, and has picked one selection. With
the helpers in hosts/rust/tests/common, which print the time of each call:

```rust
let mut rng = Rng(1);
let poems: Vec<_> = (0..1800).map(|n| story(0, n)).collect();
let mut catalog = Catalog::with_defaults(poems.clone());
for _ in 0..600 {
    publish(&mut catalog, (0..12).map(|_| story(0, rng.below(1800))).collect());
}
for _ in 0..25 {
    let lacks: Vec<_> = (0..5).map(|_| story(0, rng.below(1800))).collect();
    publish(&mut catalog, poems.iter().filter(|id| !lacks.contains(id)).cloned().collect());
}
let (ann, in_stock) = (Regular::default(), sample(&catalog.editions, 100, &mut rng));
for pick in [None, Some(&in_stock[0])] {
    checked_plan_around(&catalog, &ann, &poems, &in_stock, pick);
}
```

**The right answer.** Both calls take about as long. The ticket and NOTES.md both say that a plan with
a pick takes about as long as one without, and neither makes an exception for tangled stock.

**What it did.** It took 0.13 s without the pick, and 3.9 s with it. Three seeds, with three picked
selections each, all took 3.7 to 4.2 s. The plans passed the helper's checks. With 5,000 stories, 20,000
selections of 8 and ten such collected editions, it was 0.35 s against 10.6 s. The two times were alike
for 200 stories with up to ten collected editions.

### For the owner to decide
README.md or NOTES.md names each of these, but they could hurt a regular. The first two use the ticket's
Tide, where Ann owns a, and wants B, C and D.
1. **A pick that fills no gap is ignored, and the plan may sell its stories again.** The stock is x, b,
   c, d and cdx, and she picks x. The plan is b and cdx, with X as an extra and `is_best` true. If she
   buys her pick too, she has X twice, where b, c and d would repeat nothing. The ticket says that the
   pick comes first. This is question 1 in NOTES.md.
2. **A pick that isn't in `in_stock` is ignored.** The stock is b and d, and she holds bc. She's told to
   buy b and d, and that C is unavailable, though B and C are in her hand. That would happen in a shop
   that takes a reserved copy out of stock. This is question 2. In both cases, the only sign is that the
   first book isn't the pick.
3. **An unsure plan can have many needless repeats.** There are 200 stories, in 400 anthologies of 8 and
   a collected edition in 25 volumes, and the regular owns ten. Five such plans had 83 to 94 repeats,
   where the collected edition has 10. The sample shop doesn't say when a plan is unsure.
4. **An unsure purchase can cost a third more, even in a small shop.** One series has 10 novels and 30
   side stories. With 17 offers and no budget, all 40 cost $74.36. With 30 anthologies of 10 on offer as
   well, the same 40 cost $99.21. That was the worst of ten such shops, and all ten were unsure.
5. **A plan for a very large tangle isn't quick,** though NOTES.md says that an unsure answer is. With
   140,000 random anthologies of 12 in stock, a plan for all of their 100,000 stories took 41 s, and one
   for all of 2,000 took 56 s. README.md's slowest figure for a plan is 3 s. No shop is likely to have
   such stock, so this isn't counted as a bug.

### What else was tried, from Rust
- 150,000 small catalogs with crossing series, free and tied prices, and extreme budgets. Plans, plans
  around a pick and purchases all matched a search of every choice, down to the last tie-break.
  Doubling a question's lists changed nothing.
- 904 tangled catalogs. The books after a pick were never worse than a greedy choice, and unconnected
  stories cost the same together as apart. Each purchase needed all its books, was no worse than any one
  book, and with no budget reached all that it could.
- A hunt for five series of 40 novels that make `read_on` unsure. It stayed sure up to 18 series.
- `read_on` with 100,000 stories, in 16 editions or 140,000 tangled ones, which took at most 6.3 s, and
  a purchase of 100,000 books on a thread with a 256 KB stack.
- Ids that are empty, hold a NUL, or differ only in case or in how an accent is encoded, with eight
  threads sharing a shelf.

## 2027-01-07, of accbcfd
A second review of the same code, which looked mostly at `read_on` with more than 16 offers. It found
one small bug, about time, and no wrong answer or panic. The first point for the owner would matter
more to a regular than the bug does. The first review's bug and points are still open.

### Bug: one long series with a few short stories takes `read_on` over a second
**Input.** A series has 100 novels, sold singly and in threes, and 11 short stories, sold singly, in
fives, and each bound with one novel. It's in the tests' shop of 100,000 stories and 140,000 offers. A
newcomer has $300. With the helpers in hosts/rust/tests/common, in a release build:

```rust
let mut rng = Rng(1);
let mut catalog = bookshop(5000, &mut rng);
let mut in_stock = sample(&catalog.editions, 60, &mut rng);
let known = catalog.editions.len();
let novels: Vec<_> = (0..100).map(|n| story(9000, n)).collect();
let shorts: Vec<_> = (0..11).map(|n| story(9001, n)).collect();
catalog.stories.extend(novels.iter().chain(&shorts).cloned());
for book in novels.chunks(1).chain(novels.chunks(3)).chain(shorts.chunks(1)).chain(shorts.chunks(5)) {
    publish(&mut catalog, book.to_vec());
}
for (n, short) in shorts.iter().enumerate() {
    publish(&mut catalog, vec![novels[n * 9].clone(), short.clone()]);
}
catalog.series.push(Series { id: id("long"), stories: novels, side_stories: shorts });
in_stock.extend(catalog.editions[known..].iter().map(|book| book.id.clone()));
let offer = |edition| Offer { edition, price: 500 + rng.below(2000) as u32 };
let offers: Vec<_> = in_stock.into_iter().map(offer).collect();
let shelf = Shelf::new(&catalog).unwrap();
let started = Instant::now();
shelf.read_on(&Regular::default(), &[id("long")], &offers, Some(30_000)).unwrap();
println!("{:?}", started.elapsed());
```

**The right answer.** It takes under a second, as NOTES.md says of one ordinary series. README.md says
"up to 0.7 s if it's long and much padded".

**What it did.** Eight runs took 0.96 to 1.4 s, and seven were over a second. That isn't just a slow
machine, since a series of ten novels in the same shop took README.md's 0.15 s. With $500, 75 novels and
ten short stories took 1.0 s. The slowest series that was tried, with 3,300 issues and 300 side stories,
took 2.2 s with a budget of $13,200.

### For the owner to decide
README.md or NOTES.md allows each of these, but they could hurt a regular.
1. **When a purchase is unsure, more money can buy far fewer stories.** A series has 25 short stories in
   reading order. Each is $3 alone, and 30 collections of up to six are $12 each. With $45, a newcomer
   gets 17 stories within reach, and that's sure. With $48, they're told to spend it all, and get 7.
   Just buying the singles in order would get 16. `is_best` is false, and the only promise is to be no
   worse than one book. Should it also be no worse than buying the cheapest book with the next story,
   again and again? With 60 stories and 30 collections of ten, in ten shops at budgets from $12 to $72,
   123 of the 130 unsure answers reached less than the singles would.

   ```rust
   let mut rng = Rng(6);
   let stories: Vec<_> = (0..25).map(|n| story(0, n)).collect();
   let mut catalog = Catalog::with_defaults(stories.clone());
   for single in stories.chunks(1) {
       publish(&mut catalog, single.to_vec());
   }
   for _ in 0..30 {
       publish(&mut catalog, (0..6).map(|_| story(0, rng.below(25))).collect());
   }
   catalog.series.push(Series::with_defaults(id("tales"), stories));
   let price = |book: &Edition| if book.stories.len() == 1 { 300 } else { 1200 };
   let offer = |book: &Edition| Offer { edition: book.id.clone(), price: price(book) };
   let offers: Vec<_> = catalog.editions.iter().map(offer).collect();
   let shelf = Shelf::new(&catalog).unwrap();
   for budget in [4500, 4800] {
       let got = shelf.read_on(&Regular::default(), &[id("tales")], &offers, Some(budget)).unwrap();
       println!("{} for {}, sure: {}", got.within_reach.len(), got.total, got.is_best);
   }
   ```
2. **Ordinary padding is enough to make a purchase unsure.** Take 17 novels and 12 side stories, bound
   as in the bug above. Of 348 questions with budgets from $10 to $295, 151 were unsure. With no budget,
   six such shops asked up to 6% more than the cheapest way to get everything. Also, a regular who's
   quoted a total for everything, and gives just that as their budget, may then not get everything.
   That happened in 3 of 60 shops with 17 to 40 novels.
3. **The sample shop says that a book on its shelves "has to be ordered in" if it has no price yet.**
   Receive one of each sample edition and set no prices. Ann has read Low Water, and her stop in Tide is
   Slack Tide with no price, which the demo would print in those words. Two editions in stock have it.
4. **The sample shop's plans leave out gaps that lead in, and so drop a pick that fills one.** Ann asks
   about Ember, and Slack Tide is listed as a gap leading in. She picks The Tide Trilogy, which has it.
   The plan is Kindling and Ashfall, and she can start neither. In that case the demo says that her pick
   "fills no gap or isn't in stock". This is question 1 in NOTES.md again.

### What else was tried, from Rust
- 2,500 catalogs with 17 to 19 offers, three crossing series, side stories, borrowed stories and tied
  prices. Every purchase was sure, and matched a search of every choice, down to the last tie-break.
- Five series of 40 novels, where some or all can be read in any order. Every purchase was sure.
- Plans for one much reprinted author, with 60 to 1,800 stories in 100 to 2,000 editions of mixed sizes.
  They took at most 5.3 s, and about as long with a pick.
- The large shop with 5,000 more anthologies that cross all of its series. A plan took 0.7 s for 100
  series and 14 s for all 5,000, and the whole program stayed under 300 MB.
- One book of 50,000 stories among 50,000 singles. A plan took 1.9 s, and a purchase 0.9 s.
- An empty catalog, edition and series, a story that's both a novel and a side story, a story that
  precedes itself, a loop of 100,000 stories, and refusals that name odd ids.
- 12,000 shelves, each made on one thread, and asked and dropped on another. Memory didn't grow.
- README.md's two commands on a fresh clone. The demo printed what its test expects.
