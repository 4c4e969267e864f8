// Lists the books that fill a customer's gaps, with an exact account of what's in each.

import ./catalog { EditionId, StoryId, Unknown }
import ./choose { choose_books }
import ./editions { Editions }

// A book to buy. Each of its stories is in exactly one of these lists, in the book's own order.
pub data Suggestion {
  edition: EditionId,
  // The wanted stories that it adds. There's always at least one.
  fills: List<StoryId>,
  // The other stories that it adds.
  extras: List<StoryId>,
  // The stories that the customer owns already.
  repeats: List<StoryId>,
  // The stories that the customer doesn't own yet, but would get from an earlier book in the plan.
  repeats_in_plan: List<StoryId>,
}

pub data Plan {
  books: List<Suggestion>,
  // The wanted stories that the customer doesn't own, and that no book in stock has.
  unavailable: List<StoryId>,
  // Whether the search made sure that no other plan has fewer repeats. If the books overlap in too
  // many ways to try, this is false, and the plan is the best that was found.
  is_best: Bool,
}

pub fn fill_gaps(
  editions: Editions,
  owned: Set<StoryId>,
  wanted: Set<StoryId>,
  in_stock: [EditionId],
) -> Plan fails Unknown {
  choice = choose_books(editions, owned, wanted.difference(owned), in_stock)

  // The search only says which books are considered first. So whatever it chooses, each book that's
  // taken adds something, and no gap is left that the stock could fill.
  var books = List<Suggestion>(), planned = Set<StoryId>()
  for edition in choice.books + in_stock {
    stories = editions.look_up(edition)
    if stories.any(story => wanted.has(story) and not owned.has(story) and not planned.has(story)) {
      books.push(describe(edition, stories, owned, wanted, planned))
      planned.extend(stories)
    }
  }

  Plan {
    books,
    unavailable: wanted.keys().filter(story => not owned.has(story) and not planned.has(story)),
    is_best: choice.is_best,
  }
}

fn describe(
  edition: EditionId,
  stories: [StoryId],
  owned: Set<StoryId>,
  wanted: Set<StoryId>,
  planned: Set<StoryId>,
) -> Suggestion {
  added = stories.filter(story => not owned.has(story) and not planned.has(story))
  Suggestion {
    edition,
    fills: added.filter(story => wanted.has(story)),
    extras: added.filter(story => not wanted.has(story)),
    repeats: stories.filter(story => owned.has(story)),
    repeats_in_plan: stories.filter(story => not owned.has(story) and planned.has(story)),
  }
}
