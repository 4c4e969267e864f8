// Compares the library with slow, plain answers that are worked out from the catalog alone.

import random
import ../catalog {
  Catalog, Edition, EditionId, Offer, Precedence, Regular, Series, SeriesId, StoryId,
}
import ../plans/plan { Plan }
import ../shelf { Shelf }
import ../suggestion { Suggestion }

const story_ids: List<StoryId> = ["a", "b", "c", "d", "e", "f", "g", "h", "i"]

// Returns up to `most` different items, in a random order.
fn some_of<T: Copy>(edit rng: random.Rng, items: [T], most: Size) -> List<T> {
  count = rng.between(0, min(most, items.size))
  rng.sample(items, count)
}

// The series of most catalogs agree with one hidden order. The rest may contradict each other.
fn random_catalog(edit rng: random.Rng) -> Catalog {
  var catalog = Catalog { stories: story_ids }, hidden = copy story_ids
  rng.shuffle(edit hidden)
  for number in 0..3 {
    if rng.chance(0.1) { rng.shuffle(edit hidden) }

    chosen = some_of(edit rng, story_ids, 5)
    catalog.series.push(Series {
      id: SeriesId("series {number}"),
      stories: hidden.filter(story => chosen.has(story)),
      side_stories: some_of(edit rng, story_ids, 2),
    })
  }

  for _ in 0..rng.below(4) {
    (a, b) = (rng.below(hidden.size), rng.below(hidden.size))
    if a < b {
      catalog.precedences.push(Precedence { earlier: hidden[a], later: hidden[b] })
    }
  }

  for number in 0..10 {
    stories = some_of(edit rng, story_ids, 4)
    catalog.editions.push(Edition { id: EditionId("edition {number}"), stories })
  }

  catalog
}

fn random_regular(edit rng: random.Rng, catalog: Catalog) -> Regular {
  Regular {
    owned: some_of(edit rng, catalog.editions.map(edition => edition.id), 3),
    finished: some_of(edit rng, story_ids, 9),
  }
}

// Returns every pair of stories of which the first should precede the second.
fn all_precedences(catalog: Catalog) -> Set<(StoryId, StoryId)> {
  var pairs = Set.of(catalog.precedences.map(link => (link.earlier, link.later)))
  for series in catalog.series {
    for at, later in series.stories {
      for earlier in series.stories[..at] { pairs.add((earlier, later)) }
    }
  }

  for via in story_ids {
    for a in story_ids {
      for b in story_ids {
        if pairs.has((a, via)) and pairs.has((via, b)) { pairs.add((a, b)) }
      }
    }
  }

  pairs
}

fn is_in_any(catalog: Catalog, books: [EditionId], story: StoryId) -> Bool {
  catalog.editions.any(edition => books.has(edition.id) and edition.stories.has(story))
}

test "reading lists, next stories and gaps agree with a plain model" (seed: u64) {
  var rng = random.new(seed)
  catalog = random_catalog(edit rng)
  precedes = all_precedences(catalog)
  if story_ids.any(story => precedes.has((story, story))) {
    expect Shelf.new(catalog) fails :contradiction(ring)
      and ring.size > 0
      and every at, story in ring { precedes.has((story, ring[(at + 1) % ring.size])) }
    return
  }

  shelf = Shelf.new(catalog)
  regular = random_regular(edit rng, catalog)
  followed = some_of(edit rng, catalog.series, 3)
  series = followed.map(each => each.id)
  members = followed.flat_map(each => each.stories + each.side_stories)

  list = shelf.reading_list(series)
  expect list.sorted()
    == story_ids.filter(a => members.has(a) or members.any(b => precedes.has((a, b))))
  for at, story in list {
    expect not list[at..].any(later => precedes.has((later, story)))
  }

  unread = story_ids.filter(story => not regular.finished.has(story))
  expect shelf.next_stories(regular, series)
    == list.filter(b => unread.has(b) and not unread.any(a => precedes.has((a, b))))

  gaps = shelf.gaps(regular, series)
  missing = list.filter(story => not is_in_any(catalog, regular.owned, story))
  expect gaps.in_series == missing.filter(story => members.has(story))
  expect gaps.leading_in == missing.filter(story => not members.has(story))
}

fn stories_in(catalog: Catalog, book: EditionId) -> List<StoryId> {
  catalog.editions.filter(edition => edition.id == book).flat_map(edition => edition.stories)
}

// Expects each book to fill a gap, and its four lists to be exact, if they're bought in this order.
fn check_lists(catalog: Catalog, regular: Regular, wanted: [StoryId], books: [Suggestion]) {
  var held = copy regular.owned
  for book in books {
    stories = stories_in(catalog, book.edition)
    added = stories.filter(story => not is_in_any(catalog, held, story))
    expect book.fills.size > 0
    expect book.fills == added.filter(story => wanted.has(story))
    expect book.extras == added.filter(story => not wanted.has(story))
    expect book.repeats == stories.filter(story => is_in_any(catalog, regular.owned, story))
    expect book.repeats_in_plan
      == stories.filter(story => not added.has(story) and not book.repeats.has(story))

    held.push(book.edition)
  }
}

// Expects each book to fill the first wanted story that isn't in `at_first` or an earlier book.
fn check_order(catalog: Catalog, at_first: [EditionId], wanted: [StoryId], books: [Suggestion]) {
  for at, book in books {
    held = at_first + books[..at].map(each => each.edition)
    expect wanted.first_where(story => not is_in_any(catalog, held, story)) is some(first)
      and book.fills.has(first)
  }
}

// Expects an exact account of the best of the plans that begin with the books in `start`.
fn check_plan(
  catalog: Catalog,
  regular: Regular,
  wanted: [StoryId],
  in_stock: [EditionId],
  plan: Plan,
  start: [EditionId] = [],
) {
  expect plan.books.first_items(start.size).map(book => book.edition) == start
  expect plan.books.all(book => in_stock.has(book.edition))
  check_lists(catalog, regular, wanted, plan.books)

  stocked = wanted.filter(story => is_in_any(catalog, in_stock, story))
  check_order(catalog, regular.owned + start, stocked, plan.books[start.size..])

  held = regular.owned + plan.books.map(book => book.edition)
  expect plan.unavailable == wanted.filter(story => not is_in_any(catalog, held, story))
  expect not plan.unavailable.any(story => is_in_any(catalog, in_stock, story))

  supplied = wanted.filter(story => not plan.unavailable.has(story))
  least = subsets(in_stock)
    .map(others => start + others)
    .filter(books => supplied.all(story => is_in_any(catalog, regular.owned + books, story)))
    .map(books => cost_of(catalog, regular, books))
    .min()
  expect plan.is_best and least == cost_of(catalog, regular, plan.books.map(book => book.edition))
}

test "a plan accounts for every story, and no choice of books costs less" (seed: u64) {
  var rng = random.new(seed)
  catalog = Catalog { ..random_catalog(edit rng), series: [] }
  regular = random_regular(edit rng, catalog)
  wanted = some_of(edit rng, story_ids, 9)
  in_stock = some_of(edit rng, catalog.editions.map(edition => edition.id), 10)
  plan = Shelf.new(catalog).suggest_books(regular, wanted, in_stock)
  check_plan(catalog, regular, wanted, in_stock, plan)
}

test "a plan starts with a useful pick, and no other books finish it for less" (seed: u64) {
  var rng = random.new(seed)
  catalog = Catalog { ..random_catalog(edit rng), series: [] }
  shelf = Shelf.new(catalog)
  regular = random_regular(edit rng, catalog)
  wanted = some_of(edit rng, story_ids, 9)
  editions = catalog.editions.map(edition => edition.id)
  in_stock = rng.sample(editions, 8)
  gaps = wanted.filter(story => not is_in_any(catalog, regular.owned, story))

  for pick in editions {
    plan = shelf.suggest_books_around(regular, wanted, in_stock, pick)
    if in_stock.has(pick) and gaps.any(story => is_in_any(catalog, [pick], story)) {
      check_plan(catalog, regular, wanted, in_stock, plan, start: [pick])
    } else {
      expect plan == shelf.suggest_books(regular, wanted, in_stock)
    }
  }
}

// Repeats some of the items, each somewhere after its first place.
fn with_duplicates<T: Copy>(edit rng: random.Rng, items: [T]) -> List<T> {
  var padded = List<T>()
  for item in items {
    padded.push(item)
    while rng.chance(0.4) { padded.push(copy padded[rng.below(padded.size)]) }
  }

  padded
}

test "duplicates change no answer, and nor does a list that a question doesn't need" (seed: u64) {
  var rng = random.new(seed)
  catalog = random_catalog(edit rng)
  shelf = Shelf.new(catalog) catch :contradiction(_) { return }
  regular = random_regular(edit rng, catalog)
  series = some_of(edit rng, catalog.series.map(each => each.id), 3)
  wanted = some_of(edit rng, story_ids, 9)
  in_stock = some_of(edit rng, catalog.editions.map(edition => edition.id), 10)

  reader = Regular {
    owned: ["typo"],
    finished: with_duplicates(edit rng, regular.finished).reversed(),
  }

  owner = Regular { owned: with_duplicates(edit rng, regular.owned).reversed(), finished: ["typo"] }
  more_series = with_duplicates(edit rng, series)
  more_wanted = with_duplicates(edit rng, wanted)
  more_stock = with_duplicates(edit rng, in_stock)

  expect shelf.reading_list(more_series) == shelf.reading_list(series)
  expect shelf.next_stories(reader, more_series) == shelf.next_stories(regular, series)
  expect shelf.gaps(owner, more_series) == shelf.gaps(regular, series)
  expect shelf.suggest_books(owner, more_wanted, more_stock)
    == shelf.suggest_books(regular, wanted, in_stock)
  for book in in_stock {
    expect shelf.overlap(owner, book) == shelf.overlap(regular, book)
    expect shelf.suggest_books_around(owner, more_wanted, more_stock, book)
      == shelf.suggest_books_around(regular, wanted, in_stock, book)
  }
}

fn subsets(books: [EditionId]) -> List<List<EditionId>> {
  var all: List<List<EditionId>> = [[]]
  for book in books { all += all.map(subset => subset + [book]) }
  all
}

// Returns how many repeats, books and stories the customer would pay for.
fn cost_of(catalog: Catalog, regular: Regular, books: [EditionId]) -> (Int, Int, Int) {
  stories = books.flat_map(book => stories_in(catalog, book))
  added = Set.of(stories.filter(story => not is_in_any(catalog, regular.owned, story)))
  (stories.size - added.size, books.size, stories.size)
}

// A question about reading on, with what the model needs to answer it.
data Visit {
  catalog: Catalog,
  precedes: Set<(StoryId, StoryId)>,
  regular: Regular,
  followed: List<Series>,
  list: List<StoryId>,
  offers: List<Offer>,
}

// Whether all that should precede the story is read, or is in `also`.
fn Visit.is_ready(self, story: StoryId, also: [StoryId]) -> Bool {
  story_ids.all(
    each => not @precedes.has((each, story)) or @regular.finished.has(each) or also.has(each)
  )
}

fn Visit.within_reach(self, books: [EditionId]) -> List<StoryId> {
  var reached = List<StoryId>()
  for story in @list {
    if not @regular.finished.has(story)
        and is_in_any(@catalog, @regular.owned + books, story)
        and @is_ready(story, reached) {
      reached.push(story)
    }
  }

  reached
}

fn Visit.lowest_price(self, is_wanted: fn(EditionId) -> Bool) -> u32? {
  @offers.filter(offer => is_wanted(offer.edition)).map(offer => offer.price).min()
}

fn Visit.total(self, books: [EditionId]) -> Int {
  books.sum(book => Int(@lowest_price(each => each == book) else panic("it's offered")))
}

// The best purchase has the least rank.
fn Visit.rank(self, books: [EditionId]) -> (Int, Int, Int, Int, Int) {
  reached = @within_reach(books)
  main = reached.count(story => @followed.any(series => series.stories.has(story)))
  (-main, -reached.size, @total(books), cost_of(@catalog, @regular, books).0, books.size)
}

test "a purchase is accounted for exactly, and none within the budget is better" (seed: u64) {
  var rng = random.new(seed)
  catalog = random_catalog(edit rng)
  shelf = Shelf.new(catalog) catch :contradiction(_) { return }
  editions = catalog.editions.map(edition => edition.id)
  regular = Regular {
    owned: some_of(edit rng, editions, 2),
    finished: some_of(edit rng, story_ids, 3),
  }

  followed = rng.sample(catalog.series, 1) + some_of(edit rng, catalog.series, 2)
  series = followed.map(each => each.id)
  in_stock = rng.sample(editions, 8)
  offers =
    with_duplicates(edit rng, in_stock).map(edition => Offer { edition, price: u32(rng.below(5)) })
  budget: u64? = if rng.chance(0.2) { none } else { u64(rng.below(7)) }

  list = shelf.reading_list(series)
  visit = Visit { catalog, precedes: all_precedences(catalog), regular, followed, list, offers }
  purchase = shelf.read_on(regular, series, offers, budget)
  books = purchase.books.map(each => each.book.edition)
  reached = visit.within_reach(books)
  expect purchase.within_reach == reached and purchase.total == visit.total(books)

  suggestions = purchase.books.map(each => each.book)
  check_lists(catalog, regular, reached, suggestions)
  check_order(catalog, regular.owned, reached, suggestions)
  for at, each in purchase.books {
    expect each.price == visit.total([each.book.edition])
    expect visit.within_reach(books[..at] + books[at + 1..]).size < reached.size
  }

  expect purchase.stops.map(stop => stop.story) == list.filter(
    story => not (regular.finished + reached).has(story) and visit.is_ready(story, reached)
  )
  for stop in purchase.stops {
    expect stop.price == visit.lowest_price(book => is_in_any(catalog, [book], stop.story))
  }

  best = subsets(in_stock)
    .filter(rival => budget is not some(most) or visit.total(rival) <= most)
    .map(rival => visit.rank(rival))
    .min()
  expect purchase.is_best and best == visit.rank(books)

  doubled = Regular {
    owned: regular.owned + regular.owned,
    finished: regular.finished + regular.finished,
  }

  expect shelf.read_on(doubled, series + series, offers + offers, budget) == purchase
}
