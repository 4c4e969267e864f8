# Reviews

## 2027-01-07, of cf9b86e
One bug, which is about time. No wrong answer, panic or broken "must hold" rule was found.

### Bug: a pick can make a plan 30 times slower
**Input.** A poet has 1,800 poems. The stock is 600 selections of 12, and 25 collected editions that
each lack five poems. The regular owns nothing, wants every poem, and has picked one selection. With
the helpers in hosts/rust/tests/common, which print the time of each call:

```rust
let mut rng = Rng(1);
let poems: Vec<_> = (0..1800).map(|n| story(0, n)).collect();
let mut catalog = Catalog::with_defaults(poems.clone());
for _ in 0..600 {
    publish(&mut catalog, (0..12).map(|_| story(0, rng.below(1800))).collect());
}
for _ in 0..25 {
    let lacks: Vec<_> = (0..5).map(|_| story(0, rng.below(1800))).collect();
    publish(&mut catalog, poems.iter().filter(|id| !lacks.contains(id)).cloned().collect());
}
let (ann, in_stock) = (Regular::default(), sample(&catalog.editions, 100, &mut rng));
for pick in [None, Some(&in_stock[0])] {
    checked_plan_around(&catalog, &ann, &poems, &in_stock, pick);
}
```

**The right answer.** Both calls take about as long. The ticket and NOTES.md both say that a plan with
a pick takes about as long as one without, and neither makes an exception for tangled stock.

**What it did.** It took 0.13 s without the pick, and 3.9 s with it. Three seeds, with three picked
selections each, all took 3.7 to 4.2 s. The plans passed the helper's checks. With 5,000 stories, 20,000
selections of 8 and ten such collected editions, it was 0.35 s against 10.6 s. The two times were alike
for 200 stories with up to ten collected editions.

### For the owner to decide
README.md or NOTES.md names each of these, but they could hurt a regular. The first two use the ticket's
Tide, where Ann owns a, and wants B, C and D.
1. **A pick that fills no gap is ignored, and the plan may sell its stories again.** The stock is x, b,
   c, d and cdx, and she picks x. The plan is b and cdx, with X as an extra and `is_best` true. If she
   buys her pick too, she has X twice, where b, c and d would repeat nothing. The ticket says that the
   pick comes first. This is question 1 in NOTES.md.
2. **A pick that isn't in `in_stock` is ignored.** The stock is b and d, and she holds bc. She's told to
   buy b and d, and that C is unavailable, though B and C are in her hand. That would happen in a shop
   that takes a reserved copy out of stock. This is question 2. In both cases, the only sign is that the
   first book isn't the pick.
3. **An unsure plan can have many needless repeats.** There are 200 stories, in 400 anthologies of 8 and
   a collected edition in 25 volumes, and the regular owns ten. Five such plans had 83 to 94 repeats,
   where the collected edition has 10. The sample shop doesn't say when a plan is unsure.
4. **An unsure purchase can cost a third more, even in a small shop.** One series has 10 novels and 30
   side stories. With 17 offers and no budget, all 40 cost $74.36. With 30 anthologies of 10 on offer as
   well, the same 40 cost $99.21. That was the worst of ten such shops, and all ten were unsure.
5. **A plan for a very large tangle isn't quick,** though NOTES.md says that an unsure answer is. With
   140,000 random anthologies of 12 in stock, a plan for all of their 100,000 stories took 41 s, and one
   for all of 2,000 took 56 s. README.md's slowest figure for a plan is 3 s. No shop is likely to have
   such stock, so this isn't counted as a bug.

### What else was tried, from Rust
- 150,000 small catalogs with crossing series, free and tied prices, and extreme budgets. Plans, plans
  around a pick and purchases all matched a search of every choice, down to the last tie-break.
  Doubling a question's lists changed nothing.
- 904 tangled catalogs. The books after a pick were never worse than a greedy choice, and unconnected
  stories cost the same together as apart. Each purchase needed all its books, was no worse than any one
  book, and with no budget reached all that it could.
- A hunt for five series of 40 novels that make `read_on` unsure. It stayed sure up to 18 series.
- `read_on` with 100,000 stories, in 16 editions or 140,000 tangled ones, which took at most 6.3 s, and
  a purchase of 100,000 books on a thread with a 256 KB stack.
- Ids that are empty, hold a NUL, or differ only in case or in how an accent is encoded, with eight
  threads sharing a shelf.
