// What a reader is promised, from the catalog that the shop gave to the answer that it gets.

part of shelf

// Each story of the chain comes directly before the next, in some series or precedence.
spec fn is_chain(catalog: Catalog, chain: [StoryId]) -> Bool {
  every at in 1..chain.size { catalog.has_link(chain[at - 1], chain[at]) }
}

// A story is never next while one that should precede it, by a chain of any length, is unread.
pub proof fn nothing_is_skipped(
  catalog: Catalog,
  regular: Regular,
  series: [SeriesId],
  chain: [StoryId],
) {
  require chain.size >= 1, is_chain(catalog, chain)

  claim if Shelf.new(catalog) returns shelf and shelf.next_stories(regular, series) returns next {
    if next.has(chain[chain.size - 1]) {
      every at in 0..chain.size - 1 { regular.finished.has(chain[at]) }
    }
  }

  if Shelf.new(catalog) returns shelf
      and shelf.order.is_caught_up(chain[chain.size - 1], regular.finished) {
    chain_is_read(shelf.order, chain, regular.finished)
  }
}

// Nor is a story promised while one that should precede it is neither read nor promised before it.
pub proof fn nothing_is_promised_early(
  catalog: Catalog,
  regular: Regular,
  series: [SeriesId],
  offers: [Offer],
  budget: u64?,
  chain: [StoryId],
  turn: Size,
) {
  require chain.size >= 1, is_chain(catalog, chain)

  claim if Shelf.new(catalog) returns shelf
      and shelf.read_on(regular, series, offers, budget) returns purchase
      and purchase.within_reach.get(turn) == chain[chain.size - 1] {
    every at in 0..chain.size - 1 {
      regular.finished.has(chain[at]) or purchase.within_reach[..turn].has(chain[at])
    }
  }

  if Shelf.new(catalog) returns shelf
      and shelf.read_on(regular, series, offers, budget) returns purchase
      and purchase.within_reach.get(turn) == chain[chain.size - 1] {
    chain_is_read(shelf.order, chain, regular.finished + purchase.within_reach[..turn])
  }
}

proof fn chain_is_read(order: Order, chain: [StoryId], finished: [StoryId]) {
  require chain.size >= 1, order.is_caught_up(chain[chain.size - 1], finished)
  require every at in 1..chain.size { order.has_link(chain[at - 1], chain[at]) }

  claim every at in 0..chain.size - 1 { finished.has(chain[at]) }

  if chain.size >= 2 { chain_is_read(order, chain[..chain.size - 1], finished) }
}

// An unread story of a series is next once all that should precede it is read. `basis` is any list
// of read stories that no link enters from outside, and that has all the story's own links.
pub proof fn nothing_is_withheld(
  catalog: Catalog,
  regular: Regular,
  series: Series,
  story: StoryId,
  basis: [StoryId],
) {
  require catalog.series.has(series), (series.stories + series.side_stories).has(story)
  require not regular.finished.has(story), every each in basis { regular.finished.has(each) }
  require every link: Precedence {
    if catalog.has_link(link.earlier, link.later)
        and (link.later == story or basis.has(link.later)) {
      basis.has(link.earlier)
    }
  }

  claim if Shelf.new(catalog) returns shelf
      and shelf.next_stories(regular, [series.id]) returns next {
    next.has(story)
  }

  if Shelf.new(catalog) returns shelf and shelf.order.has(story) {
    shelf.order.basis_is_enough(story, basis, regular.finished)
  }
}

// A sound catalog is accepted, and no question is refused if its ids are that catalog's own.
pub proof fn nothing_sound_is_refused(
  catalog: Catalog,
  regular: Regular,
  series: [SeriesId],
  wanted: [StoryId],
  in_stock: [EditionId],
) {
  require catalog.is_sound()
  require every id in regular.finished + wanted { catalog.stories.has(id) }
  require every id in series {
    any each in catalog.series { each.id == id }
  }

  require every id in regular.owned + in_stock {
    any each in catalog.editions { each.id == id }
  }

  claim not (Shelf.new(catalog) fails _)
  claim if Shelf.new(catalog) returns shelf {
    not (shelf.reading_list(series) fails _)
      and not (shelf.next_stories(regular, series) fails _)
      and not (shelf.gaps(regular, series) fails _)
      and every book in in_stock { not (shelf.overlap(regular, book) fails _) }
      and not (shelf.suggest_books(regular, wanted, in_stock) fails _)
  }
}

// Nor is a plan around any of that catalog's editions, whether or not it's in stock.
pub proof fn no_sound_pick_is_refused(
  catalog: Catalog,
  regular: Regular,
  wanted: [StoryId],
  in_stock: [EditionId],
  pick: EditionId,
) {
  require every id in wanted { catalog.stories.has(id) }
  require every id in regular.owned + in_stock + [pick] {
    any each in catalog.editions { each.id == id }
  }

  claim if Shelf.new(catalog) returns shelf {
    not (shelf.suggest_books_around(regular, wanted, in_stock, pick) fails _)
  }
}

// The same goes for reading on.
pub proof fn no_sound_offer_is_refused(
  catalog: Catalog,
  regular: Regular,
  series: [SeriesId],
  offers: [Offer],
  budget: u64?,
) {
  require every id in regular.finished { catalog.stories.has(id) }
  require every id in series {
    any each in catalog.series { each.id == id }
  }

  require every id in regular.owned {
    any each in catalog.editions { each.id == id }
  }

  require every offer in offers {
    any each in catalog.editions { each.id == offer.edition }
  }

  claim if Shelf.new(catalog) returns shelf {
    not (shelf.read_on(regular, series, offers, budget) fails _)
  }
}

// Whoever was quoted for everything, and brings that total or more, gets all of it for no more.
pub proof fn a_quote_is_honored(
  shelf: Shelf,
  regular: Regular,
  series: [SeriesId],
  offers: [Offer],
  budget: u64,
) {
  claim if shelf.read_on(regular, series, offers, none) returns quote
      and shelf.read_on(regular, series, offers, budget) returns purchase
      and quote.total <= budget
      and every stop in quote.stops { stop.price is none } {
    purchase.within_reach == quote.within_reach and purchase.total <= quote.total
  }

  if shelf.question_for(regular, series, offers) returns question {
    question.honors_its_quote(budget)
  }
}
