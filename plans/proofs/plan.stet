// Why a plan is as good as the books that the search chose.

part of plan

proof fn part_of_best_is_best(
  editions: Editions,
  books: [Suggestion],
  chosen: [EditionId],
  owned: [EditionId],
  wanted: [StoryId],
  gaps: Set<StoryId>,
  in_stock: [EditionId],
) {
  require is_best_choice(editions, chosen, owned, gaps, in_stock),
    every book in books { chosen.has(book.edition) }
  require every story: StoryId {
    gaps.has(story) == (wanted.has(story) and not editions.is_in_any(story, owned))
  }

  require every at, book in books {
    book.fills.size >= 1 and book.is_exact(editions, owned, wanted, books[..at])
  }

  claim has_fewest_repeats(editions, books, owned, wanted, in_stock)

  listed_repeats_add_up(editions, books, owned, wanted)
  fewer_books_repeat_no_more(editions, owned, books.map(book => book.edition), chosen)
  prove every rival: List<EditionId> {
    if every book in rival { in_stock.has(book) } and every story in wanted {
      editions.is_in_any(story, owned)
        or editions.is_in_any(story, rival)
        or not editions.is_in_any(story, in_stock)
    } {
      is_complete(editions, rival, gaps, in_stock)
    }
  }
}

// The pick's own repeats are the same in every plan that starts with it.
proof fn best_rest_is_best_around(
  editions: Editions,
  books: [Suggestion],
  rest: [Suggestion],
  owned: [EditionId],
  wanted: [StoryId],
  in_stock: [EditionId],
  pick: EditionId,
) {
  require books.map(book => book.edition) == [pick] + rest.map(book => book.edition)
  require has_fewest_repeats(editions, rest, owned + [pick], wanted, in_stock)
  require every at, book in books {
    book.fills.size >= 1 and book.is_exact(editions, owned, wanted, books[..at])
  }

  require every at, book in rest {
    book.fills.size >= 1 and book.is_exact(editions, owned + [pick], wanted, rest[..at])
  }

  claim has_fewest_repeats_around(editions, books, owned, wanted, in_stock, pick)

  listed_repeats_add_up(editions, books, owned, wanted)
  listed_repeats_add_up(editions, rest, owned + [pick], wanted)
  first_book_counts_as_owned(editions, owned, pick, rest.map(book => book.edition))

  // A rival's repeats split in the same way, so the pick's part cancels out.
  prove every rival: List<EditionId> {
    repeat_count(editions, owned, [pick] + rival)
      == repeats_of(editions, owned, [], pick) + repeat_count(editions, owned + [pick], rival)
  } by {
    first_book_counts_as_owned(editions, owned, pick, rival)
  }
}
