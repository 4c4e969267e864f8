// Why the account of a list of books is exact, and in order.

part of suggestion

// Whether the book's lists are right, going by these three sets.
spec fn Suggestion.splits(
  self,
  stories: [StoryId],
  owned: Set<StoryId>,
  gaps: Set<StoryId>,
  planned: Set<StoryId>,
) -> Bool {
  @fills == stories.filter(story => gaps.has(story) and not planned.has(story))
    and @extras
      == stories.filter(story => not (owned.has(story) or gaps.has(story) or planned.has(story)))
    and @repeats == stories.filter(story => owned.has(story))
    and @repeats_in_plan == stories.filter(story => not owned.has(story) and planned.has(story))
}

spec fn Ledger.is_exact(self, editions: Editions, owned: [EditionId], wanted: [StoryId]) -> Bool {
  every at, book in @books { book.is_exact(editions, owned, wanted, @books[..at]) }
    and every story: StoryId { @planned.has(story) == is_supplied(editions, @books, story) }
}

proof fn description_is_exact(
  editions: Editions,
  book: Suggestion,
  owned_books: [EditionId],
  wanted: [StoryId],
  before: [Suggestion],
  owned: Set<StoryId>,
  gaps: Set<StoryId>,
  planned: Set<StoryId>,
) {
  require book.splits(editions.stories_in(book.edition), owned, gaps, planned)
  require every story: StoryId { owned.has(story) == editions.is_in_any(story, owned_books) }
  require every story: StoryId {
    gaps.has(story) == (wanted.has(story) and not owned.has(story))
  }

  require every story: StoryId { planned.has(story) == is_supplied(editions, before, story) }

  claim book.is_exact(editions, owned_books, wanted, before)

  stories = editions.stories_in(book.edition)
  filter_same(stories, story => owned.has(story), story => editions.is_in_any(story, owned_books))
  filter_same(
    stories,
    story => not owned.has(story) and planned.has(story),
    story => not editions.is_in_any(story, owned_books) and is_supplied(editions, before, story),
  )
  filter_same(
    stories,
    story => gaps.has(story) and not planned.has(story),
    story => is_new(editions, owned_books, before, story) and wanted.has(story),
  )
  filter_same(
    stories,
    story => not (owned.has(story) or gaps.has(story) or planned.has(story)),
    story => is_new(editions, owned_books, before, story) and not wanted.has(story),
  )
}

proof fn stays_in_order(books: [Suggestion], next: Suggestion, wanted: [StoryId], done: Int) {
  require 0 <= done <= wanted.size, books_are_in_order(books, wanted)
  require every book in books {
    any first in book.fills { wanted[..done].has(first) }
  }

  require every story in next.fills { wanted.has(story) and not wanted[..done].has(story) }

  claim books_are_in_order(books + [next], wanted)
}

spec fn are_first_sources(
  editions: Editions,
  gaps: Set<StoryId>,
  sources: Sources,
  books: [EditionId],
) -> Bool {
  every story: StoryId {
    if source_of(story, gaps, sources) is some(at) {
      at < books.size
        and editions.stories_in(books[at]).has(story)
        and not editions.is_in_any(story, books[..at])
    }
  }
}

pub proof fn listed_repeats_add_up(
  editions: Editions,
  books: [Suggestion],
  owned: [EditionId],
  wanted: [StoryId],
) {
  require every at, book in books {
    book.fills.size >= 1 and book.is_exact(editions, owned, wanted, books[..at])
  }

  decreases books.size

  claim books.all_distinct(book => book.edition)
  claim books.sum(book => book.repeats.size + book.repeats_in_plan.size)
    == repeat_count(editions, owned, books.map(book => book.edition))

  if books.last() is some(last) {
    before = books[..books.size - 1]
    listed_repeats_add_up(editions, before, owned, wanted)
    book_lists_its_repeats(editions, last, before, owned, wanted)
  }
}

proof fn book_lists_its_repeats(
  editions: Editions,
  book: Suggestion,
  before: [Suggestion],
  owned: [EditionId],
  wanted: [StoryId],
) {
  require book.fills.size >= 1, book.is_exact(editions, owned, wanted, before)

  claim every other in before { other.edition != book.edition }
  claim book.repeats.size + book.repeats_in_plan.size
    == repeats_of(editions, owned, before.map(other => other.edition), book.edition)

  prove book.fills.has(book.fills[0])
  prove editions.stories_in(book.edition).has(book.fills[0])
    and not is_supplied(editions, before, book.fills[0])
  prove every story: StoryId {
    is_supplied(editions, before, story)
      == editions.is_in_any(story, before.map(other => other.edition))
  }
}

// Each book after the pick fills just what it would if the pick were owned.
pub proof fn rest_fills_the_same(
  editions: Editions,
  books: [Suggestion],
  rest: [Suggestion],
  owned: [EditionId],
  wanted: [StoryId],
  pick: EditionId,
) {
  require books.map(book => book.edition) == [pick] + rest.map(book => book.edition)
  require every at, book in books { book.is_exact(editions, owned, wanted, books[..at]) }
  require every at, book in rest { book.is_exact(editions, owned + [pick], wanted, rest[..at]) }

  claim books.size == rest.size + 1 and books[0].edition == pick
  claim every at, book in rest { books[at + 1].edition == book.edition }
  claim every at, book in rest { books[at + 1].fills == book.fills } by {
    prove every story: StoryId {
      is_supplied(editions, books[..at + 1], story)
        == (editions.stories_in(pick).has(story) or is_supplied(editions, rest[..at], story))
    }

    filter_same(
      editions.stories_in(book.edition),
      story => is_new(editions, owned, books[..at + 1], story) and wanted.has(story),
      story => is_new(editions, owned + [pick], rest[..at], story) and wanted.has(story),
    )
  }
}
