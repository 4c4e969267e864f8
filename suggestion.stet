// Lists books in turn, with an exact account of what's in each. Plans and purchases both use it.

part proofs/suggestion

import ./catalog { EditionId, StoryId, Unknown }
import ./editions { Editions }
import ./repeats { repeat_count, repeats_of }

// A book to buy. Each of its stories is in exactly one of these lists, in the book's own order.
pub data Suggestion {
  edition: EditionId,
  // The wanted stories that it adds. There's always at least one.
  fills: List<StoryId>,
  // The other stories that it adds.
  extras: List<StoryId>,
  // The stories that the customer owns already.
  repeats: List<StoryId>,
  // The stories that the customer doesn't own yet, but would get from an earlier book in the plan.
  repeats_in_plan: List<StoryId>,
}

// Whether the story is in at least one of these books.
pub spec fn is_supplied(editions: Editions, books: [Suggestion], story: StoryId) -> Bool {
  any book in books { editions.stories_in(book.edition).has(story) }
}

// Whether the book's four lists are exactly right, for a customer who buys it after `before`.
pub spec fn Suggestion.is_exact(
  self,
  editions: Editions,
  owned: [EditionId],
  wanted: [StoryId],
  before: [Suggestion],
) -> Bool {
  stories = editions.stories_in(@edition)
  @repeats == stories.filter(story => editions.is_in_any(story, owned))
    and @repeats_in_plan == stories.filter(
      story => not editions.is_in_any(story, owned) and is_supplied(editions, before, story)
    )
    and @fills
      == stories.filter(story => is_new(editions, owned, before, story) and wanted.has(story))
    and @extras
      == stories.filter(story => is_new(editions, owned, before, story) and not wanted.has(story))
}

spec fn is_new(
  editions: Editions,
  owned: [EditionId],
  before: [Suggestion],
  story: StoryId,
) -> Bool {
  not editions.is_in_any(story, owned) and not is_supplied(editions, before, story)
}

// Whether `a` is first asked for before `b` is.
spec fn is_asked_before(wanted: [StoryId], a: StoryId, b: StoryId) -> Bool {
  wanted.find(a) is some(i) and wanted.find(b) is some(j) and i < j
}

// Whether each book fills a story that was asked for before any that a later book fills.
pub spec fn books_are_in_order(books: [Suggestion], wanted: [StoryId]) -> Bool {
  every j in 0..books.size {
    every i in 0..j {
      every story in books[j].fills {
        any first in books[i].fills { is_asked_before(wanted, first, story) }
      }
    }
  }
}

// Whether these stories come once each, in the order that they were asked for.
pub spec fn stories_are_in_order(stories: [StoryId], wanted: [StoryId]) -> Bool {
  every j in 0..stories.size {
    every i in 0..j { is_asked_before(wanted, stories[i], stories[j]) }
  }
}

// Whether this is the first of the books that has the story.
pub spec fn is_first_with(
  editions: Editions,
  book: EditionId,
  story: StoryId,
  books: [EditionId],
) -> Bool {
  any at in 0..books.size {
    books[at] == book
      and editions.stories_in(book).has(story)
      and not editions.is_in_any(story, books[..at])
  }
}

// The books that have been accounted for so far, and all of their stories.
type Ledger { books: List<Suggestion> = [], planned: Set<StoryId> = Set() }

// Accounts for one more book, which is bought after the others.
fn Ledger.add(
  edit self,
  editions: Editions,
  edition: EditionId,
  owned: Set<StoryId>,
  gaps: Set<StoryId>,
  owned_books: ProofOnly<List<EditionId>>,
  wanted: ProofOnly<List<StoryId>>,
) fails Unknown {
  proved require @is_exact(editions, owned_books, wanted)
  proved require every story: StoryId { owned.has(story) == editions.is_in_any(story, owned_books) }
  proved require every story: StoryId {
    gaps.has(story) == (wanted.has(story) and not owned.has(story))
  }

  claim succeeds == editions.has(edition)
  claim if succeeds { @is_exact(editions, owned_books, wanted) }
  claim if succeeds {
    @books.last() is some(book) and book.edition == edition and @books == old @books + [book]
  }

  stories = editions.look_up(edition)
  suggestion = describe(edition, stories, owned, gaps, @planned)
  proof description_is_exact(
    editions, suggestion, owned_books, wanted, @books, owned, gaps, @planned,
  )
  @books.push(suggestion)
  @planned.extend(stories)
}

fn describe(
  edition: EditionId,
  stories: [StoryId],
  owned: Set<StoryId>,
  gaps: Set<StoryId>,
  planned: Set<StoryId>,
) -> Suggestion {
  claim result.edition == edition and result.splits(stories, owned, gaps, planned)

  Suggestion {
    edition,
    fills: stories.filter(story => gaps.has(story) and not planned.has(story)),
    extras: stories.filter(
      story => not (owned.has(story) or gaps.has(story) or planned.has(story))
    ),
    repeats: stories.filter(story => owned.has(story)),
    repeats_in_plan: stories.filter(story => not owned.has(story) and planned.has(story)),
  }
}

// Accounts for each of these books, for a customer who buys them in this order.
pub fn describe_in_turn(
  editions: Editions,
  bought: [EditionId],
  owned: Set<StoryId>,
  gaps: Set<StoryId>,
  owned_books: ProofOnly<List<EditionId>>,
  wanted: ProofOnly<List<StoryId>>,
) -> List<Suggestion> fails Unknown {
  proved require every story: StoryId { owned.has(story) == editions.is_in_any(story, owned_books) }
  proved require every story: StoryId {
    gaps.has(story) == (wanted.has(story) and not owned.has(story))
  }

  claim succeeds == every book in bought { editions.has(book) }
  claim if succeeds { result.map(book => book.edition) == bought }
  claim if succeeds {
    every at, book in result { book.is_exact(editions, owned_books, wanted, result[..at]) }
  }

  var ledger = Ledger {}
  for edition in bought {
    ledger.add(editions, edition, owned, gaps, owned_books, wanted)
  }

  ledger.books
}

// Goes through the wanted stories, and takes the first offered book for each that's still missing.
// Returns those books, and the gaps that none has.
pub fn list_books(
  editions: Editions,
  owned: Set<StoryId>,
  gaps: Set<StoryId>,
  wanted: [StoryId],
  offered: [EditionId],
  owned_books: ProofOnly<List<EditionId>>,
) -> (List<Suggestion>, List<StoryId>) fails Unknown {
  proved require every story: StoryId { owned.has(story) == editions.is_in_any(story, owned_books) }
  proved require every story: StoryId {
    gaps.has(story) == (wanted.has(story) and not owned.has(story))
  }

  claim succeeds == every book in offered { editions.has(book) }
  claim if succeeds {
    every at, book in result.0 {
      book.fills.size >= 1 and book.is_exact(editions, owned_books, wanted, result.0[..at])
    }
  }

  claim if succeeds { result.0.all_distinct(book => book.edition) }
  claim if succeeds {
    every book in result.0 {
      any gap in gaps { is_first_with(editions, book.edition, gap, offered) }
    }
  }

  claim if succeeds {
    every story: StoryId {
      result.1.has(story) == (gaps.has(story) and not editions.is_in_any(story, offered))
    }
  }

  claim if succeeds {
    every gap in gaps { is_supplied(editions, result.0, gap) or result.1.has(gap) }
  }

  claim if succeeds {
    books_are_in_order(result.0, wanted) and stories_are_in_order(result.1, wanted)
  }

  sources = first_sources(editions, gaps, offered)
  var ledger = Ledger {}
  for done, gap in wanted {
    invariant every story in wanted[..done] {
      ledger.planned.has(story) or source_of(story, gaps, sources) is none
    }

    // Each book so far fills a story in the part that's done, and no later book can. That keeps the
    // books in order.
    invariant every book in ledger.books {
      any first in book.fills { wanted[..done].has(first) }
    }

    if not ledger.planned.has(gap) and source_of(gap, gaps, sources) is some(source) {
      spec before = ledger.books
      ledger.add(editions, offered[source], owned, gaps, owned_books, proof_only(wanted))
      prove ledger.books[before.size].fills.has(gap)
      proof stays_in_order(before, ledger.books[before.size], wanted, done)
    }
  }

  (ledger.books, unfilled(wanted, gaps, sources))
}

// For each gap, the position of the first book that has it.
type Sources = List<Size?>

fn source_of(story: StoryId, gaps: Set<StoryId>, sources: Sources) -> Size? {
  try sources.get(try gaps.position(story))
}

fn first_sources(editions: Editions, gaps: Set<StoryId>, books: [EditionId]) -> Sources
    fails Unknown {
  claim succeeds == every book in books { editions.has(book) }
  claim if succeeds {
    every story: StoryId {
      (source_of(story, gaps, result) is not none)
        == (gaps.has(story) and editions.is_in_any(story, books))
    }
  }

  claim if succeeds {
    result.size == gaps.size and are_first_sources(editions, gaps, result, books)
  }

  var sources: Sources = List.filled(gaps.size, none)
  for at, book in books {
    spec before = sources
    stories = editions.look_up(book)
    for done, story in stories {
      invariant every gap, source in sources {
        source
          == if before[gap] is none and stories[..done].has(gaps.key_at(gap)) {
            some(at)
          } else {
            before[gap]
          }
      }

      if gaps.position(story) is some(gap) and sources[gap] is none { sources[gap] = at }
    }
  }

  sources
}

fn unfilled(wanted: [StoryId], gaps: Set<StoryId>, sources: Sources) -> List<StoryId> {
  proved require sources.size == gaps.size

  claim every story: StoryId {
    result.has(story)
      == (wanted.has(story) and gaps.has(story) and source_of(story, gaps, sources) is none)
  }

  claim stories_are_in_order(result, wanted)

  var stories = Set<StoryId>()
  for done, story in wanted {
    invariant every each: StoryId {
      stories.has(each)
        == (wanted[..done].has(each) and gaps.has(each) and source_of(each, gaps, sources) is none)
    }

    invariant stories_are_in_order(stories.keys(), wanted)

    if gaps.position(story) is some(gap) and sources[gap] is none { stories.add(story) }
  }

  stories.keys()
}
