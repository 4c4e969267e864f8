// Lists the books that fill a customer's gaps, with an exact account of what's in each.

part proofs/plan

import ./catalog { EditionId, StoryId, Unknown }
import ./choose { choose_books, is_best_choice, is_complete }
import ./editions { Editions }
import ./repeats {
  fewer_books_repeat_no_more, first_book_counts_as_owned, repeat_count, repeats_of,
}

// A book to buy. Each of its stories is in exactly one of these lists, in the book's own order.
pub data Suggestion {
  edition: EditionId,
  // The wanted stories that it adds. There's always at least one.
  fills: List<StoryId>,
  // The other stories that it adds.
  extras: List<StoryId>,
  // The stories that the customer owns already.
  repeats: List<StoryId>,
  // The stories that the customer doesn't own yet, but would get from an earlier book in the plan.
  repeats_in_plan: List<StoryId>,
}

pub data Plan {
  books: List<Suggestion>,
  // The wanted stories that the customer doesn't own, and that no book in stock has.
  unavailable: List<StoryId>,
  // Whether the search made sure that no other plan has fewer repeats. One that starts with a pick
  // is only compared with others that do. If the books overlap in too many ways to try, this is
  // false, and the plan is the best that was found.
  is_best: Bool,
}

// Whether the story is in at least one of these books.
pub spec fn is_supplied(editions: Editions, books: [Suggestion], story: StoryId) -> Bool {
  any book in books { editions.stories_in(book.edition).has(story) }
}

// Whether the book's four lists are exactly right, for a customer who buys it after `before`.
pub spec fn Suggestion.is_exact(
  self,
  editions: Editions,
  owned: [EditionId],
  wanted: [StoryId],
  before: [Suggestion],
) -> Bool {
  stories = editions.stories_in(@edition)
  @repeats == stories.filter(story => editions.is_in_any(story, owned))
    and @repeats_in_plan == stories.filter(
      story => not editions.is_in_any(story, owned) and is_supplied(editions, before, story)
    )
    and @fills
      == stories.filter(story => is_new(editions, owned, before, story) and wanted.has(story))
    and @extras
      == stories.filter(story => is_new(editions, owned, before, story) and not wanted.has(story))
}

spec fn is_new(
  editions: Editions,
  owned: [EditionId],
  before: [Suggestion],
  story: StoryId,
) -> Bool {
  not editions.is_in_any(story, owned) and not is_supplied(editions, before, story)
}

// Whether `a` is first asked for before `b` is.
spec fn is_asked_before(wanted: [StoryId], a: StoryId, b: StoryId) -> Bool {
  wanted.find(a) is some(i) and wanted.find(b) is some(j) and i < j
}

// Whether each book fills a story that was asked for before any that a later book fills.
pub spec fn books_are_in_order(books: [Suggestion], wanted: [StoryId]) -> Bool {
  every j in 0..books.size {
    every i in 0..j {
      every story in books[j].fills {
        any first in books[i].fills { is_asked_before(wanted, first, story) }
      }
    }
  }
}

// Whether these stories come once each, in the order that they were asked for.
pub spec fn stories_are_in_order(stories: [StoryId], wanted: [StoryId]) -> Bool {
  every j in 0..stories.size {
    every i in 0..j { is_asked_before(wanted, stories[i], stories[j]) }
  }
}

// Whether this is the first of the books that has the story.
pub spec fn is_first_with(
  editions: Editions,
  book: EditionId,
  story: StoryId,
  books: [EditionId],
) -> Bool {
  any at in 0..books.size {
    books[at] == book
      and editions.stories_in(book).has(story)
      and not editions.is_in_any(story, books[..at])
  }
}

// Whether these books list no more repeats than any books in stock that supply as much of `wanted`.
pub spec fn has_fewest_repeats(
  editions: Editions,
  books: [Suggestion],
  owned: [EditionId],
  wanted: [StoryId],
  in_stock: [EditionId],
) -> Bool {
  every rival: List<EditionId> {
    if every book in rival { in_stock.has(book) } and every story in wanted {
      editions.is_in_any(story, owned)
        or editions.is_in_any(story, rival)
        or not editions.is_in_any(story, in_stock)
    } {
      books.sum(book => book.repeats.size + book.repeats_in_plan.size)
        <= repeat_count(editions, owned, rival)
    }
  }
}

// Whether these books list no more repeats than the pick would, followed by any books in stock that
// supply the rest of what the stock has of `wanted`.
pub spec fn has_fewest_repeats_around(
  editions: Editions,
  books: [Suggestion],
  owned: [EditionId],
  wanted: [StoryId],
  in_stock: [EditionId],
  pick: EditionId,
) -> Bool {
  every rival: List<EditionId> {
    if every book in rival { in_stock.has(book) } and every story in wanted {
      editions.is_in_any(story, owned)
        or editions.stories_in(pick).has(story)
        or editions.is_in_any(story, rival)
        or not editions.is_in_any(story, in_stock)
    } {
      books.sum(book => book.repeats.size + book.repeats_in_plan.size)
        <= repeat_count(editions, owned, [pick] + rival)
    }
  }
}

// Whether the book is in stock, and has a wanted story that isn't owned.
pub spec fn can_start_plan(
  editions: Editions,
  book: EditionId,
  owned: [EditionId],
  wanted: [StoryId],
  in_stock: [EditionId],
) -> Bool {
  in_stock.has(book) and any story in editions.stories_in(book) {
    wanted.has(story) and not editions.is_in_any(story, owned)
  }
}

pub fn fill_gaps(
  editions: Editions,
  owned_books: [EditionId],
  wanted: [StoryId],
  in_stock: [EditionId],
) -> Plan fails Unknown {
  claim succeeds
    == (every book in owned_books { editions.has(book) }
      and every book in in_stock { editions.has(book) })
  claim if fails {
    fails :edition(id) and not editions.has(id) and (owned_books + in_stock).has(id)
  }

  claim if succeeds {
    every at, book in result.books {
      in_stock.has(book.edition)
        and book.fills.size >= 1
        and book.is_exact(editions, owned_books, wanted, result.books[..at])
    }
  }

  claim if succeeds {
    every story: StoryId {
      result.unavailable.has(story)
        == (wanted.has(story)
          and not editions.is_in_any(story, owned_books)
          and not editions.is_in_any(story, in_stock))
    }
  }

  claim if succeeds {
    every story in wanted {
      editions.is_in_any(story, owned_books)
        or is_supplied(editions, result.books, story)
        or result.unavailable.has(story)
    }
  }

  claim if succeeds { books_are_in_order(result.books, wanted) }
  claim if succeeds { stories_are_in_order(result.unavailable, wanted) }
  claim if succeeds and result.is_best {
    has_fewest_repeats(editions, result.books, owned_books, wanted, in_stock)
  }

  owned = editions.stories_in_any(owned_books)
  gaps = Set.of(wanted.filter(story => not owned.has(story)))

  choice = choose_books(editions, owned, gaps, in_stock, proof_only(owned_books))
  spec chosen = choice.books
  spec is_best = choice.is_best

  // The search only says which books are considered first. So whatever it chooses, each book that's
  // taken adds something, and no gap is left that the stock could fill.
  (books, unavailable) =
    list_books(editions, owned, gaps, wanted, choice.books + in_stock, proof_only(owned_books))
  prove if is_best {
    has_fewest_repeats(editions, books, owned_books, wanted, in_stock)
  } by {
    part_of_best_is_best(editions, books, chosen, owned_books, wanted, gaps, in_stock)
  }

  Plan { books, unavailable, is_best: choice.is_best }
}

// Starts the plan with the pick, and then fills the gaps that are left. Every book in a plan is in
// stock and fills a gap, so any other pick is left out.
pub fn fill_gaps_around(
  editions: Editions,
  owned_books: [EditionId],
  wanted: [StoryId],
  in_stock: [EditionId],
  pick: EditionId,
) -> Plan fails Unknown {
  spec is_picked = can_start_plan(editions, pick, owned_books, wanted, in_stock)

  claim succeeds
    == (editions.has(pick)
      and every book in owned_books { editions.has(book) }
      and every book in in_stock { editions.has(book) })
  claim if fails {
    fails :edition(id) and not editions.has(id) and (owned_books + in_stock + [pick]).has(id)
  }

  claim if succeeds {
    every at, book in result.books {
      in_stock.has(book.edition)
        and book.fills.size >= 1
        and book.is_exact(editions, owned_books, wanted, result.books[..at])
    }
  }

  claim if succeeds {
    every story: StoryId {
      result.unavailable.has(story)
        == (wanted.has(story)
          and not editions.is_in_any(story, owned_books)
          and not editions.is_in_any(story, in_stock))
    }
  }

  claim if succeeds {
    every story in wanted {
      editions.is_in_any(story, owned_books)
        or is_supplied(editions, result.books, story)
        or result.unavailable.has(story)
    }
  }

  claim if succeeds { stories_are_in_order(result.unavailable, wanted) }
  claim if succeeds and is_picked {
    result.books.size >= 1
      and result.books[0].edition == pick
      and books_are_in_order(result.books[1..], wanted)
  }

  claim if succeeds and is_picked and result.is_best {
    has_fewest_repeats_around(editions, result.books, owned_books, wanted, in_stock, pick)
  }

  claim if succeeds and not is_picked {
    result == fill_gaps(editions, owned_books, wanted, in_stock)
  }

  owned = editions.stories_in_any(owned_books)
  gaps = Set.of(wanted.filter(story => not owned.has(story)))
  fills_a_gap = editions.look_up(pick).any(story => gaps.has(story))
  if not (fills_a_gap and in_stock.has(pick)) {
    return fill_gaps(editions, owned_books, wanted, in_stock)
  }

  // Both kinds of repeat cost the same, so the rest can be chosen as if the pick were owned. It
  // isn't owned yet, though, so their lists are made afresh.
  rest = fill_gaps(editions, owned_books + [pick], wanted, in_stock)
  bought = [pick] + rest.books.map(book => book.edition)
  books =
    describe_in_turn(editions, bought, owned, gaps, proof_only(owned_books), proof_only(wanted))
  proof rest_fills_the_same(editions, books, rest.books, owned_books, wanted, pick)
  prove if rest.is_best {
    has_fewest_repeats_around(editions, books, owned_books, wanted, in_stock, pick)
  } by {
    best_rest_is_best_around(editions, books, rest.books, owned_books, wanted, in_stock, pick)
  }

  Plan { ..rest, books }
}

// Accounts for each of these books, for a customer who buys them in this order.
fn describe_in_turn(
  editions: Editions,
  bought: [EditionId],
  owned: Set<StoryId>,
  gaps: Set<StoryId>,
  owned_books: ProofOnly<List<EditionId>>,
  wanted: ProofOnly<List<StoryId>>,
) -> List<Suggestion> fails Unknown {
  proved require every story: StoryId { owned.has(story) == editions.is_in_any(story, owned_books) }
  proved require every story: StoryId {
    gaps.has(story) == (wanted.has(story) and not owned.has(story))
  }

  claim succeeds == every book in bought { editions.has(book) }
  claim if succeeds { result.map(book => book.edition) == bought }
  claim if succeeds {
    every at, book in result { book.is_exact(editions, owned_books, wanted, result[..at]) }
  }

  var books = List<Suggestion>(), planned = Set<StoryId>()
  for edition in bought {
    invariant every story: StoryId { planned.has(story) == is_supplied(editions, books, story) }

    stories = editions.look_up(edition)
    suggestion = describe(edition, stories, owned, gaps, planned)
    proof description_is_exact(
      editions, suggestion, owned_books, wanted, books, owned, gaps, planned,
    )
    books.push(suggestion)
    planned.extend(stories)
  }

  books
}

// Goes through the wanted stories, and takes the first offered book for each that's still missing.
// Returns those books, and the gaps that none has.
pub fn list_books(
  editions: Editions,
  owned: Set<StoryId>,
  gaps: Set<StoryId>,
  wanted: [StoryId],
  offered: [EditionId],
  owned_books: ProofOnly<List<EditionId>>,
) -> (List<Suggestion>, List<StoryId>) fails Unknown {
  proved require every story: StoryId { owned.has(story) == editions.is_in_any(story, owned_books) }
  proved require every story: StoryId {
    gaps.has(story) == (wanted.has(story) and not owned.has(story))
  }

  claim succeeds == every book in offered { editions.has(book) }
  claim if succeeds {
    every at, book in result.0 {
      book.fills.size >= 1 and book.is_exact(editions, owned_books, wanted, result.0[..at])
    }
  }

  claim if succeeds { result.0.all_distinct(book => book.edition) }
  claim if succeeds {
    every book in result.0 {
      any gap in gaps { is_first_with(editions, book.edition, gap, offered) }
    }
  }

  claim if succeeds {
    every story: StoryId {
      result.1.has(story) == (gaps.has(story) and not editions.is_in_any(story, offered))
    }
  }

  claim if succeeds {
    every gap in gaps { is_supplied(editions, result.0, gap) or result.1.has(gap) }
  }

  claim if succeeds {
    books_are_in_order(result.0, wanted) and stories_are_in_order(result.1, wanted)
  }

  sources = first_sources(editions, gaps, offered)
  var books = List<Suggestion>(), planned = Set<StoryId>()
  for done, gap in wanted {
    invariant every story: StoryId { planned.has(story) == is_supplied(editions, books, story) }
    invariant every story in wanted[..done] {
      planned.has(story) or source_of(story, gaps, sources) is none
    }

    // Each book so far fills a story in the part that's done, and no later book can. That keeps the
    // books in order.
    invariant every book in books {
      any first in book.fills { wanted[..done].has(first) }
    }

    if not planned.has(gap) and source_of(gap, gaps, sources) is some(source) {
      edition = offered[source]
      stories = editions.look_up(edition)
      suggestion = describe(edition, stories, owned, gaps, planned)
      proof description_is_exact(
        editions, suggestion, owned_books, wanted, books, owned, gaps, planned,
      )
      prove suggestion.fills.has(gap)
      proof stays_in_order(books, suggestion, wanted, done)
      books.push(suggestion)
      planned.extend(stories)
    }
  }

  proof listed_repeats_add_up(editions, books, owned_books, wanted)
  (books, unfilled(wanted, gaps, sources))
}

// For each gap, the position of the first book that has it.
type Sources = List<Size?>

fn source_of(story: StoryId, gaps: Set<StoryId>, sources: Sources) -> Size? {
  try sources.get(try gaps.position(story))
}

fn first_sources(editions: Editions, gaps: Set<StoryId>, books: [EditionId]) -> Sources
    fails Unknown {
  claim succeeds == every book in books { editions.has(book) }
  claim if succeeds {
    every story: StoryId {
      (source_of(story, gaps, result) is not none)
        == (gaps.has(story) and editions.is_in_any(story, books))
    }
  }

  claim if succeeds {
    result.size == gaps.size and are_first_sources(editions, gaps, result, books)
  }

  var sources: Sources = List.filled(gaps.size, none)
  for at, book in books {
    spec before = sources
    stories = editions.look_up(book)
    for done, story in stories {
      invariant every gap, source in sources {
        source
          == if before[gap] is none and stories[..done].has(gaps.key_at(gap)) {
            some(at)
          } else {
            before[gap]
          }
      }

      if gaps.position(story) is some(gap) and sources[gap] is none { sources[gap] = at }
    }
  }

  sources
}

fn unfilled(wanted: [StoryId], gaps: Set<StoryId>, sources: Sources) -> List<StoryId> {
  proved require sources.size == gaps.size

  claim every story: StoryId {
    result.has(story)
      == (wanted.has(story) and gaps.has(story) and source_of(story, gaps, sources) is none)
  }

  claim stories_are_in_order(result, wanted)

  var stories = Set<StoryId>()
  for done, story in wanted {
    invariant every each: StoryId {
      stories.has(each)
        == (wanted[..done].has(each) and gaps.has(each) and source_of(each, gaps, sources) is none)
    }

    invariant stories_are_in_order(stories.keys(), wanted)

    if gaps.position(story) is some(gap) and sources[gap] is none { stories.add(story) }
  }

  stories.keys()
}

fn describe(
  edition: EditionId,
  stories: [StoryId],
  owned: Set<StoryId>,
  gaps: Set<StoryId>,
  planned: Set<StoryId>,
) -> Suggestion {
  claim result.edition == edition and result.splits(stories, owned, gaps, planned)

  Suggestion {
    edition,
    fills: stories.filter(story => gaps.has(story) and not planned.has(story)),
    extras: stories.filter(
      story => not (owned.has(story) or gaps.has(story) or planned.has(story))
    ),
    repeats: stories.filter(story => owned.has(story)),
    repeats_in_plan: stories.filter(story => not owned.has(story) and planned.has(story)),
  }
}
