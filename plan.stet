// Lists the books that fill a customer's gaps, with an exact account of what's in each.

import ./catalog { EditionId, StoryId, Unknown }
import ./choose { choose_books }
import ./editions { Editions }

// A book to buy. Each of its stories is in exactly one of these lists, in the book's own order.
pub data Suggestion {
  edition: EditionId,
  // The wanted stories that it adds. There's always at least one.
  fills: List<StoryId>,
  // The other stories that it adds.
  extras: List<StoryId>,
  // The stories that the customer owns already.
  repeats: List<StoryId>,
  // The stories that the customer doesn't own yet, but would get from an earlier book in the plan.
  repeats_in_plan: List<StoryId>,
}

pub data Plan {
  books: List<Suggestion>,
  // The wanted stories that the customer doesn't own, and that no book in stock has.
  unavailable: List<StoryId>,
  // Whether the search made sure that no other plan has fewer repeats. If the books overlap in too
  // many ways to try, this is false, and the plan is the best that was found.
  is_best: Bool,
}

// Whether the story is in at least one of these books.
pub spec fn is_supplied(editions: Editions, books: [Suggestion], story: StoryId) -> Bool {
  any book in books { editions.stories_in(book.edition).has(story) }
}

// Whether the book's four lists are exactly right, for a customer who buys it after `before`.
pub spec fn Suggestion.is_exact(
  self,
  editions: Editions,
  owned: [EditionId],
  wanted: [StoryId],
  before: [Suggestion],
) -> Bool {
  stories = editions.stories_in(@edition)
  @repeats == stories.filter(story => editions.is_in_any(story, owned))
    and @repeats_in_plan == stories.filter(
      story => not editions.is_in_any(story, owned) and is_supplied(editions, before, story)
    )
    and @fills
      == stories.filter(story => is_new(editions, owned, before, story) and wanted.has(story))
    and @extras
      == stories.filter(story => is_new(editions, owned, before, story) and not wanted.has(story))
}

spec fn is_new(
  editions: Editions,
  owned: [EditionId],
  before: [Suggestion],
  story: StoryId,
) -> Bool {
  not editions.is_in_any(story, owned) and not is_supplied(editions, before, story)
}

pub fn fill_gaps(
  editions: Editions,
  owned_books: [EditionId],
  wanted: [StoryId],
  in_stock: [EditionId],
) -> Plan fails Unknown {
  claim succeeds
    == (every book in owned_books { editions.has(book) }
      and every book in in_stock { editions.has(book) })
  claim if succeeds {
    every at, book in result.books {
      in_stock.has(book.edition)
        and book.fills.size >= 1
        and book.is_exact(editions, owned_books, wanted, result.books[..at])
    }
  }

  claim if succeeds {
    every story: StoryId {
      result.unavailable.has(story)
        == (wanted.has(story)
          and not editions.is_in_any(story, owned_books)
          and not editions.is_in_any(story, in_stock))
    }
  }

  claim if succeeds {
    every story in wanted {
      editions.is_in_any(story, owned_books)
        or is_supplied(editions, result.books, story)
        or result.unavailable.has(story)
    }
  }

  owned = editions.stories_in_any(owned_books)
  gaps = Set.of(wanted.filter(story => not owned.has(story)))
  prove every story: StoryId {
    gaps.has(story) == (wanted.has(story) and not owned.has(story))
  }

  choice = choose_books(editions, owned, gaps, in_stock)

  // The search only says which books are considered first. So whatever it chooses, each book that's
  // taken adds something, and no gap is left that the stock could fill.
  offered = choice.books + in_stock
  var books = List<Suggestion>(), planned = Set<StoryId>()
  for done, edition in offered {
    invariant every story: StoryId { planned.has(story) == is_supplied(editions, books, story) }
    invariant every at, book in books {
      in_stock.has(book.edition)
        and book.fills.size >= 1
        and book.is_exact(editions, owned_books, wanted, books[..at])
    }

    invariant every story in gaps {
      planned.has(story) or not editions.is_in_any(story, offered[..done])
    }

    stories = editions.look_up(edition)
    if stories.any(story => gaps.has(story) and not planned.has(story)) {
      suggestion = describe(edition, stories, owned, gaps, planned)
      proof description_is_exact(
        editions, edition, owned_books, wanted, books, owned, gaps, planned,
      )
      prove suggestion.fills.size >= 1
      prove suggestion.is_exact(editions, owned_books, wanted, books)
      prove in_stock.has(edition)
      spec before = books
      books.push(suggestion)
      prove every at in 0..books.size { identical(books[..at], before[..at]) }
      planned.extend(stories)
    }
  }

  prove every story in gaps { planned.has(story) == editions.is_in_any(story, in_stock) }
  Plan { books, unavailable: unfilled(gaps, planned), is_best: choice.is_best }
}

fn unfilled(gaps: Set<StoryId>, planned: Set<StoryId>) -> List<StoryId> {
  claim every story: StoryId {
    result.has(story) == (gaps.has(story) and not planned.has(story))
  }

  gaps.keys().filter(story => not planned.has(story))
}

fn describe(
  edition: EditionId,
  stories: [StoryId],
  owned: Set<StoryId>,
  gaps: Set<StoryId>,
  planned: Set<StoryId>,
) -> Suggestion {
  Suggestion {
    edition,
    fills: stories.filter(story => gaps.has(story) and not planned.has(story)),
    extras: stories.filter(
      story => not (owned.has(story) or gaps.has(story) or planned.has(story))
    ),
    repeats: stories.filter(story => owned.has(story)),
    repeats_in_plan: stories.filter(story => not owned.has(story) and planned.has(story)),
  }
}

proof fn description_is_exact(
  editions: Editions,
  edition: EditionId,
  owned_books: [EditionId],
  wanted: [StoryId],
  before: [Suggestion],
  owned: Set<StoryId>,
  gaps: Set<StoryId>,
  planned: Set<StoryId>,
) {
  require every story: StoryId { owned.has(story) == editions.is_in_any(story, owned_books) }
  require every story: StoryId {
    gaps.has(story) == (wanted.has(story) and not owned.has(story))
  }

  require every story: StoryId { planned.has(story) == is_supplied(editions, before, story) }

  claim describe(edition, editions.stories_in(edition), owned, gaps, planned)
    .is_exact(editions, owned_books, wanted, before)
}
