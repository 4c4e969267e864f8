// Plans the books that fill a customer's gaps, with or without a book that they've picked.

part proofs/plan

import ../catalog { EditionId, StoryId, Unknown }
import ../editions { Editions }
import ../repeats {
  fewer_books_repeat_no_more, first_book_counts_as_owned, repeat_count, repeats_of,
}
import ../suggestion {
  Suggestion, books_are_in_order, describe_in_turn, is_supplied, list_books, listed_repeats_add_up,
  rest_fills_the_same, stories_are_in_order,
}
import ./choose { choose_books, is_best_choice, is_complete }

pub data Plan {
  books: List<Suggestion>,
  // The wanted stories that the customer doesn't own, and that no book in stock has.
  unavailable: List<StoryId>,
  // Whether the search made sure that no other plan has fewer repeats. One that starts with a pick
  // is only compared with others that do. If the books overlap in too many ways to try, this is
  // false, and the plan is the best that was found.
  is_best: Bool,
}

// Whether these books list no more repeats than any books in stock that supply as much of `wanted`.
pub spec fn has_fewest_repeats(
  editions: Editions,
  books: [Suggestion],
  owned: [EditionId],
  wanted: [StoryId],
  in_stock: [EditionId],
) -> Bool {
  every rival: List<EditionId> {
    if every book in rival { in_stock.has(book) } and every story in wanted {
      editions.is_in_any(story, owned)
        or editions.is_in_any(story, rival)
        or not editions.is_in_any(story, in_stock)
    } {
      books.sum(book => book.repeats.size + book.repeats_in_plan.size)
        <= repeat_count(editions, owned, rival)
    }
  }
}

// Whether these books list no more repeats than the pick would, followed by any books in stock that
// supply the rest of what the stock has of `wanted`.
pub spec fn has_fewest_repeats_around(
  editions: Editions,
  books: [Suggestion],
  owned: [EditionId],
  wanted: [StoryId],
  in_stock: [EditionId],
  pick: EditionId,
) -> Bool {
  every rival: List<EditionId> {
    if every book in rival { in_stock.has(book) } and every story in wanted {
      editions.is_in_any(story, owned)
        or editions.stories_in(pick).has(story)
        or editions.is_in_any(story, rival)
        or not editions.is_in_any(story, in_stock)
    } {
      books.sum(book => book.repeats.size + book.repeats_in_plan.size)
        <= repeat_count(editions, owned, [pick] + rival)
    }
  }
}

// Whether the book is in stock, and has a wanted story that isn't owned.
pub spec fn can_start_plan(
  editions: Editions,
  book: EditionId,
  owned: [EditionId],
  wanted: [StoryId],
  in_stock: [EditionId],
) -> Bool {
  in_stock.has(book) and any story in editions.stories_in(book) {
    wanted.has(story) and not editions.is_in_any(story, owned)
  }
}

pub fn make_plan(
  editions: Editions,
  owned_books: [EditionId],
  wanted: [StoryId],
  in_stock: [EditionId],
) -> Plan fails Unknown {
  claim succeeds
    == (every book in owned_books { editions.has(book) }
      and every book in in_stock { editions.has(book) })
  claim if fails {
    fails :edition(id) and not editions.has(id) and (owned_books + in_stock).has(id)
  }

  claim if succeeds {
    every at, book in result.books {
      in_stock.has(book.edition)
        and book.fills.size >= 1
        and book.is_exact(editions, owned_books, wanted, result.books[..at])
    }
  }

  claim if succeeds {
    every story: StoryId {
      result.unavailable.has(story)
        == (wanted.has(story)
          and not editions.is_in_any(story, owned_books)
          and not editions.is_in_any(story, in_stock))
    }
  }

  claim if succeeds {
    every story in wanted {
      editions.is_in_any(story, owned_books)
        or is_supplied(editions, result.books, story)
        or result.unavailable.has(story)
    }
  }

  claim if succeeds { books_are_in_order(result.books, wanted) }
  claim if succeeds { stories_are_in_order(result.unavailable, wanted) }
  claim if succeeds and result.is_best {
    has_fewest_repeats(editions, result.books, owned_books, wanted, in_stock)
  }

  owned = editions.stories_in_any(owned_books)
  gaps = Set.of(wanted.filter(story => not owned.has(story)))

  choice = choose_books(editions, owned, gaps, in_stock, proof_only(owned_books))
  spec chosen = choice.books
  spec is_best = choice.is_best

  // The search only says which books are considered first. So whatever it chooses, each book that's
  // taken adds something, and no gap is left that the stock could fill.
  (books, unavailable) =
    list_books(editions, owned, gaps, wanted, choice.books + in_stock, proof_only(owned_books))
  prove if is_best {
    has_fewest_repeats(editions, books, owned_books, wanted, in_stock)
  } by {
    part_of_best_is_best(editions, books, chosen, owned_books, wanted, gaps, in_stock)
  }

  Plan { books, unavailable, is_best: choice.is_best }
}

// Starts the plan with the pick, and then fills the gaps that are left. Every book in a plan is in
// stock and fills a gap, so any other pick is left out.
pub fn make_plan_around(
  editions: Editions,
  owned_books: [EditionId],
  wanted: [StoryId],
  in_stock: [EditionId],
  pick: EditionId,
) -> Plan fails Unknown {
  spec is_picked = can_start_plan(editions, pick, owned_books, wanted, in_stock)

  claim succeeds
    == (editions.has(pick)
      and every book in owned_books { editions.has(book) }
      and every book in in_stock { editions.has(book) })
  claim if fails {
    fails :edition(id) and not editions.has(id) and (owned_books + in_stock + [pick]).has(id)
  }

  claim if succeeds {
    every at, book in result.books {
      in_stock.has(book.edition)
        and book.fills.size >= 1
        and book.is_exact(editions, owned_books, wanted, result.books[..at])
    }
  }

  claim if succeeds {
    every story: StoryId {
      result.unavailable.has(story)
        == (wanted.has(story)
          and not editions.is_in_any(story, owned_books)
          and not editions.is_in_any(story, in_stock))
    }
  }

  claim if succeeds {
    every story in wanted {
      editions.is_in_any(story, owned_books)
        or is_supplied(editions, result.books, story)
        or result.unavailable.has(story)
    }
  }

  claim if succeeds { stories_are_in_order(result.unavailable, wanted) }
  claim if succeeds and is_picked {
    result.books.size >= 1
      and result.books[0].edition == pick
      and books_are_in_order(result.books[1..], wanted)
  }

  claim if succeeds and is_picked and result.is_best {
    has_fewest_repeats_around(editions, result.books, owned_books, wanted, in_stock, pick)
  }

  claim if succeeds and not is_picked {
    result == make_plan(editions, owned_books, wanted, in_stock)
  }

  owned = editions.stories_in_any(owned_books)
  gaps = Set.of(wanted.filter(story => not owned.has(story)))
  fills_a_gap = editions.look_up(pick).any(story => gaps.has(story))
  if not (fills_a_gap and in_stock.has(pick)) {
    return make_plan(editions, owned_books, wanted, in_stock)
  }

  // Both kinds of repeat cost the same, so the rest can be chosen as if the pick were owned. It
  // isn't owned yet, though, so their lists are made afresh.
  rest = make_plan(editions, owned_books + [pick], wanted, in_stock)
  bought = [pick] + rest.books.map(book => book.edition)
  books =
    describe_in_turn(editions, bought, owned, gaps, proof_only(owned_books), proof_only(wanted))
  proof rest_fills_the_same(editions, books, rest.books, owned_books, wanted, pick)
  prove if rest.is_best {
    has_fewest_repeats_around(editions, books, owned_books, wanted, in_stock, pick)
  } by {
    best_rest_is_best_around(editions, books, rest.books, owned_books, wanted, in_stock, pick)
  }

  Plan { ..rest, books }
}
