// A map of stories, editions and reading orders, for a bookshop's program to ask about its
// regulars.

part laws

import ./catalog {
  Catalog, CatalogError, EditionId, Offer, Precedence, Regular, Series, SeriesId, StoryId, Unknown,
  is_twice_in,
}
import ./editions { Editions }
import ./order { Order }
import ./plans/plan {
  Plan, can_start_plan, make_plan, make_plan_around, has_fewest_repeats, has_fewest_repeats_around,
}
import ./purchases/prices { is_affordable, is_lowest_price, is_purchase, lowest_prices }
import ./purchases/purchase { Purchase }
import ./purchases/quote { Question }
import ./purchases/reader { Reader, can_be_read_in_turn, can_reach, does_better, is_within_reach }
import ./suggestion { books_are_in_order, is_supplied, stories_are_in_order }

// A catalog that has been checked and indexed. It never changes, and keeps nothing about customers
// or stock. When the catalog changes, make another.
pub type Shelf { editions: Editions, order: Order, series: Map<SeriesId, Series> }
  claim every _, series in @series {
    every story in series.stories + series.side_stories { @order.has(story) }
  }

// Checks a catalog, and makes it ready for questions.
export fn Shelf.new(catalog: Catalog) -> Shelf fails CatalogError {
  claim never panics
  claim terminates
  claim succeeds == catalog.is_sound()
  claim if fails CatalogError(error) { catalog.has_mistake(error) }

  // A shelf knows exactly its catalog's ids.
  claim if succeeds {
    every id: StoryId { result.order.has(id) == catalog.stories.has(id) }
  }

  claim if succeeds {
    every id: EditionId {
      result.editions.has(id) == any edition in catalog.editions { edition.id == id }
    }
  }

  claim if succeeds {
    every id: SeriesId {
      result.series.has(id) == any series in catalog.series { series.id == id }
    }
  }

  claim if succeeds {
    every edition in catalog.editions { result.editions.stories_in(edition.id) == edition.stories }
  }

  claim if succeeds {
    every link: Precedence {
      result.order.has_link(link.earlier, link.later) == catalog.has_link(link.earlier, link.later)
    }
  }

  claim if succeeds {
    every series in catalog.series { result.series.get(series.id) == series }
  }

  stories = check_stories(catalog)
  editions = Editions.new(catalog.editions)
  order = Order.new(stories, catalog.links())
  prove every ring: List<StoryId> { not catalog.has_loop(ring) } by { order.has_no_loop(ring) }
  Shelf { editions, order, series: index_series(catalog.series) }
}

fn index_series(all_series: [Series]) -> Map<SeriesId, Series> fails CatalogError {
  claim if succeeds {
    every series in all_series { result.get(series.id) == series }
  }

  claim if succeeds {
    every id: SeriesId {
      result.has(id) == any series in all_series { series.id == id }
    }
  }

  claim if succeeds { all_series.all_distinct(series => series.id) }
  claim if fails {
    fails :duplicate_series(id) and is_twice_in(all_series.map(series => series.id), id)
  }

  var by_id = Map<SeriesId, Series>()
  for series in all_series {
    if by_id.has(series.id) { fail :duplicate_series(series.id) }
    by_id[series.id] = series
  }

  by_id
}

// A misspelled id would otherwise become a story of its own, which nobody seems to own.
fn check_stories(catalog: Catalog) -> Set<StoryId> fails CatalogError {
  claim if succeeds { catalog.stories.all_distinct(story => story) }
  claim if succeeds {
    every story: StoryId { result.has(story) == catalog.stories.has(story) }
  }

  claim if succeeds {
    every story: StoryId { result.has(story) or not catalog.mentions(story) }
  }

  claim if fails CatalogError(error) { catalog.has_mistake(error) }

  var declared = Set<StoryId>()
  for story in catalog.stories {
    if not declared.add(story) { fail :duplicate_story(story) }
  }

  for edition in catalog.editions { check_declared(edition.stories, declared) }
  for series in catalog.series {
    check_declared(series.stories + series.side_stories, declared)
  }

  for link in catalog.precedences { check_declared([link.earlier, link.later], declared) }
  declared
}

fn check_declared(stories: [StoryId], declared: Set<StoryId>) fails CatalogError {
  claim succeeds == every story in stories { declared.has(story) }
  claim if fails {
    fails :undeclared_story(story) and stories.has(story) and not declared.has(story)
  }

  for story in stories {
    if not declared.has(story) { fail :undeclared_story(story) }
  }
}

spec fn Shelf.knows(self, id: Unknown) -> Bool {
  match id {
    :story(story) => @order.has(story)
    :edition(edition) => @editions.has(edition)
    :series(series) => @series.has(series)
  }
}

// Whether a refused id is one that the question gave.
spec fn is_among(
  id: Unknown,
  stories: [StoryId],
  editions: [EditionId],
  series: [SeriesId],
) -> Bool {
  match id {
    :story(story) => stories.has(story)
    :edition(edition) => editions.has(edition)
    :series(name) => series.has(name)
  }
}

// Owning a story in any edition counts as owning it.
spec fn Shelf.owns(self, regular: Regular, story: StoryId) -> Bool {
  @editions.is_in_any(story, regular.owned)
}

// A book's stories, split by whether a customer has them. Both lists are in the book's own order.
pub data Overlap { repeats: List<StoryId>, new_stories: List<StoryId> }

// Says how much of a book a regular already owns.
export fn Shelf.overlap(self, regular: Regular, edition: EditionId) -> Overlap fails Unknown {
  spec contents = @editions.stories_in(edition)

  claim never panics
  claim terminates
  claim if fails Unknown(id) {
    not @knows(id) and is_among(id, [], regular.owned + [edition], [])
  }

  claim succeeds == (@editions.has(edition) and every book in regular.owned { @editions.has(book) })
  claim if succeeds {
    result.repeats == contents.filter(story => @owns(regular, story))
  }

  claim if succeeds {
    result.new_stories == contents.filter(story => not @owns(regular, story))
  }

  owned = @editions.stories_in_any(regular.owned)
  stories = @editions.look_up(edition)
  Overlap {
    repeats: stories.filter(story => owned.has(story)),
    new_stories: stories.filter(story => not owned.has(story)),
  }
}

spec fn Shelf.has_series(self, series: [SeriesId]) -> Bool {
  every id in series { @series.has(id) }
}

spec fn Shelf.is_member(self, story: StoryId, series: [SeriesId]) -> Bool {
  any id in series {
    @series.get(id) is some(each) and (each.stories.has(story) or each.side_stories.has(story))
  }
}

// Lists the stories of these series, and those from anywhere else that should precede them. Each
// comes once, after all that should precede it.
export fn Shelf.reading_list(self, series: [SeriesId]) -> List<StoryId> fails Unknown {
  claim never panics
  claim terminates
  claim if fails Unknown(id) { not @knows(id) and is_among(id, [], [], series) }
  claim succeeds == @has_series(series)
  claim if succeeds {
    every story: StoryId {
      result.has(story)
        == (@is_member(story, series) or any later in result { @order.has_link(story, later) })
    }
  }

  claim if succeeds {
    every j in 0..result.size {
      every i in 0..j {
        result[i] != result[j] and not @order.has_link(result[j], result[i])
      }
    }
  }

  claim if succeeds { @order.is_reading_list(result) }

  @order.leading_to(@members_of(series))
}

// Returns the stories on the reading list of these series that a regular is ready for: those that
// are unread, with nothing unread that should precede them. The regular needn't own them.
export fn Shelf.next_stories(self, regular: Regular, series: [SeriesId]) -> List<StoryId>
    fails Unknown {
  claim never panics
  claim terminates
  claim if fails Unknown(id) {
    not @knows(id) and is_among(id, regular.finished, [], series)
  }

  claim succeeds == (@has_series(series) and every story in regular.finished { @order.has(story) })
  claim if succeeds {
    result == @reading_list(series).filter(
      story => not regular.finished.has(story) and @order.is_caught_up(story, regular.finished)
    )
  }

  @order.check_known(regular.finished)
  @order.ready_among(@reading_list(series), regular.finished)
}

// The stories that a collection lacks. Both lists are in reading order.
pub data Gaps {
  in_series: List<StoryId>,
  // These are from outside the series, but should precede one of their stories.
  leading_in: List<StoryId>,
}

// Returns the stories on the reading list of these series that a regular owns in no edition.
export fn Shelf.gaps(self, regular: Regular, series: [SeriesId]) -> Gaps fails Unknown {
  claim never panics
  claim terminates
  claim if fails Unknown(id) { not @knows(id) and is_among(id, [], regular.owned, series) }
  claim succeeds == (@has_series(series) and every book in regular.owned { @editions.has(book) })
  claim if succeeds {
    result.in_series == @reading_list(series)
      .filter(story => not @owns(regular, story))
      .filter(story => @is_member(story, series))
  }

  claim if succeeds {
    result.leading_in == @reading_list(series)
      .filter(story => not @owns(regular, story))
      .filter(story => not @is_member(story, series))
  }

  owned = @editions.stories_in_any(regular.owned)
  members = Set.of(@members_of(series))
  missing = @reading_list(series).filter(story => not owned.has(story))
  Gaps {
    in_series: missing.filter(story => members.has(story)),
    leading_in: missing.filter(story => not members.has(story)),
  }
}

fn Shelf.members_of(self, series: [SeriesId]) -> List<StoryId> fails Unknown {
  claim succeeds == @has_series(series)
  claim if succeeds {
    every story: StoryId { result.has(story) == @is_member(story, series) }
  }

  var stories = List<StoryId>()
  for id in series {
    each = @series.get(id) else fail :series(id)
    stories.extend(each.stories)
    stories.extend(each.side_stories)
  }

  stories
}

// Returns the stories in these series' own reading orders.
fn Shelf.main_stories(self, series: [SeriesId]) -> List<StoryId> fails Unknown {
  claim succeeds == @has_series(series)
  claim if succeeds {
    every story: StoryId {
      result.has(story)
        == any id in series { @series.get(id) is some(each) and each.stories.has(story) }
    }
  }

  var stories = List<StoryId>()
  for id in series {
    stories.extend((@series.get(id) else fail :series(id)).stories)
  }

  stories
}

// Suggests books from `in_stock` that supply the `wanted` stories, which may be gaps, next stories
// or a wish list. Those that the regular owns already are ignored. It looks for the plan with the
// fewest repeats, then the fewest books, and then the fewest extras.
export fn Shelf.suggest_books(
  self,
  regular: Regular,
  wanted: [StoryId],
  in_stock: [EditionId],
) -> Plan fails Unknown {
  claim if fails Unknown(id) {
    not @knows(id) and is_among(id, wanted, regular.owned + in_stock, [])
  }

  claim succeeds
    == (every story in wanted { @order.has(story) }
      and every book in regular.owned + in_stock { @editions.has(book) })
  claim if succeeds {
    every at, book in result.books {
      in_stock.has(book.edition)
        and book.fills.size >= 1
        and book.is_exact(@editions, regular.owned, wanted, result.books[..at])
    }
  }

  // Nobody is sent home with a book that has nothing for them.
  claim if succeeds {
    every book in result.books {
      any story in @editions.stories_in(book.edition) {
        wanted.has(story) and not @owns(regular, story)
      }
    }
  }

  claim if succeeds {
    every story: StoryId {
      result.unavailable.has(story)
        == (wanted.has(story)
          and not @owns(regular, story)
          and not @editions.is_in_any(story, in_stock))
    }
  }

  claim if succeeds {
    every story in wanted {
      @owns(regular, story)
        or is_supplied(@editions, result.books, story)
        or result.unavailable.has(story)
    }
  }

  claim if succeeds { books_are_in_order(result.books, wanted) }
  claim if succeeds { stories_are_in_order(result.unavailable, wanted) }
  claim if succeeds and result.is_best {
    has_fewest_repeats(@editions, result.books, regular.owned, wanted, in_stock)
  }

  @order.check_known(wanted)
  make_plan(@editions, regular.owned, wanted, in_stock)
}

// Like `suggest_books`, but the plan starts with the book that the regular has picked, and the
// others fill the wanted stories that are left. If the pick isn't in `in_stock`, or has no wanted
// story that the regular lacks, it's left out, and the plan is the one that `suggest_books` gives.
export fn Shelf.suggest_books_around(
  self,
  regular: Regular,
  wanted: [StoryId],
  in_stock: [EditionId],
  pick: EditionId,
) -> Plan fails Unknown {
  spec is_picked = can_start_plan(@editions, pick, regular.owned, wanted, in_stock)

  claim if fails Unknown(id) {
    not @knows(id) and is_among(id, wanted, regular.owned + in_stock + [pick], [])
  }

  claim succeeds
    == (@editions.has(pick)
      and every story in wanted { @order.has(story) }
      and every book in regular.owned + in_stock { @editions.has(book) })
  claim if succeeds {
    every at, book in result.books {
      in_stock.has(book.edition)
        and book.fills.size >= 1
        and book.is_exact(@editions, regular.owned, wanted, result.books[..at])
    }
  }

  // Nobody is sent home with a book that has nothing for them.
  claim if succeeds {
    every book in result.books {
      any story in @editions.stories_in(book.edition) {
        wanted.has(story) and not @owns(regular, story)
      }
    }
  }

  claim if succeeds {
    every story: StoryId {
      result.unavailable.has(story)
        == (wanted.has(story)
          and not @owns(regular, story)
          and not @editions.is_in_any(story, in_stock))
    }
  }

  // Buying around a pick never leaves a gap that the stock could have filled.
  claim if succeeds {
    every story in wanted {
      @owns(regular, story)
        or is_supplied(@editions, result.books, story)
        or not @editions.is_in_any(story, in_stock)
    }
  }

  claim if succeeds { stories_are_in_order(result.unavailable, wanted) }
  claim if succeeds and is_picked {
    result.books.size >= 1
      and result.books[0].edition == pick
      and books_are_in_order(result.books[1..], wanted)
  }

  claim if succeeds and is_picked and result.is_best {
    has_fewest_repeats_around(@editions, result.books, regular.owned, wanted, in_stock, pick)
  }

  claim if succeeds and not is_picked and @suggest_books(regular, wanted, in_stock) returns usual {
    result == usual
  }

  @order.check_known(wanted)
  make_plan_around(@editions, regular.owned, wanted, in_stock, pick)
}

// Says which of the `offers` to buy, for no more than `budget` cents, to read on in these series.
// It looks for the most stories within reach from their own reading orders, then the most in all,
// then the lowest total, then the fewest repeats, and then the fewest books. A budget that covers
// the total for no budget gets all the same stories, for no more.
export fn Shelf.read_on(
  self,
  regular: Regular,
  series: [SeriesId],
  offers: [Offer],
  budget: u64?,
) -> Purchase fails Unknown {
  claim if fails Unknown(id) {
    not @knows(id)
      and is_among(id, regular.finished, regular.owned + offers.map(offer => offer.edition), series)
  }

  claim succeeds
    == (@has_series(series)
      and every story in regular.finished { @order.has(story) }
      and every book in regular.owned { @editions.has(book) }
      and every offer in offers { @editions.has(offer.edition) })
  claim if succeeds {
    result.within_reach == @reading_list(series).filter(
      story => is_within_reach(
        @editions,
        @order,
        regular,
        result.editions(),
        result.within_reach,
        story,
      )
    )
  }

  // Nobody is promised a story that they'd have to read out of turn.
  claim if succeeds {
    can_be_read_in_turn(@order, result.within_reach, regular.finished)
  }

  claim if succeeds {
    every at, each in result.books {
      is_lowest_price(offers, each.book.edition, each.price)
        and each.book.fills.size >= 1
        and each.book.is_exact(
          @editions,
          regular.owned,
          result.within_reach,
          result.suggestions()[..at],
        )
    }
  }

  claim if succeeds {
    books_are_in_order(result.suggestions(), result.within_reach)
  }

  // Nobody pays more than their budget, or than their books cost.
  claim if succeeds {
    is_affordable(result.total, budget) and result.total == result.books.sum(each => each.price)
  }

  claim if succeeds {
    result.stops.map(stop => stop.story) == @reading_list(series).filter(
      story => not (regular.finished + result.within_reach).has(story)
        and @order.is_caught_up(story, regular.finished + result.within_reach)
    )
  }

  claim if succeeds {
    every stop in result.stops { stop.has_lowest_price(@editions, offers) }
  }

  // If it's called the best, no purchase within the budget gets further, or as far for less.
  claim if succeeds and result.is_best {
    main = @main_stories(series)
    score = (
      result.within_reach.count(story => main.has(story)),
      result.within_reach.size,
      Int(result.total),
    )
    every bought: List<Offer> {
      every reached: List<StoryId> {
        if is_purchase(bought, offers, budget)
            and can_reach(@editions, @order, regular, @reading_list(series), bought, reached) {
          not does_better(bought, reached, main, score)
        }
      }
    }
  }

  @question_for(regular, series, offers).answer_honoring_quote(budget)
}

fn Shelf.question_for(self, regular: Regular, series: [SeriesId], offers: [Offer]) -> Question
    fails Unknown {
  @order.check_known(regular.finished)
  reader = Reader {
    regular,
    list: @reading_list(series),
    members: @members_of(series),
    main: @main_stories(series),
    owned: @editions.stories_in_any(regular.owned),
    finished: Set.of(regular.finished),
  }

  prices = lowest_prices(@editions, offers)
  Question { editions: @editions, order: @order, reader, prices, offers: proof_only(offers) }
}
