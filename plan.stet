// Lists the books that fill a customer's gaps, with an exact account of what's in each.

import ./catalog { EditionId, StoryId, Unknown }
import ./editions { Editions }

// A book to buy. Each of its stories is in exactly one of these lists, in the book's own order.
pub data Suggestion {
  edition: EditionId,
  // The wanted stories that it adds. There's always at least one.
  fills: List<StoryId>,
  // The other stories that it adds.
  extras: List<StoryId>,
  // The stories that the customer owns already.
  repeats: List<StoryId>,
  // The stories that the customer doesn't own yet, but would get from an earlier book in the plan.
  repeats_in_plan: List<StoryId>,
}

pub data Plan {
  books: List<Suggestion>,
  // The wanted stories that the customer doesn't own, and that no book in stock has.
  unavailable: List<StoryId>,
}

// Goes through `offered` in order, and takes each book that adds a wanted story.
pub fn fill_gaps(
  editions: Editions,
  owned: Set<StoryId>,
  wanted: Set<StoryId>,
  offered: [EditionId],
) -> Plan fails Unknown {
  var books = List<Suggestion>(), planned = Set<StoryId>()
  for edition in offered {
    stories = editions.look_up(edition)
    if stories.any(story => wanted.has(story) and not owned.has(story) and not planned.has(story)) {
      books.push(describe(edition, stories, owned, wanted, planned))
      planned.extend(stories)
    }
  }

  Plan {
    books,
    unavailable: wanted.keys().filter(story => not owned.has(story) and not planned.has(story)),
  }
}

fn describe(
  edition: EditionId,
  stories: [StoryId],
  owned: Set<StoryId>,
  wanted: Set<StoryId>,
  planned: Set<StoryId>,
) -> Suggestion {
  added = stories.filter(story => not owned.has(story) and not planned.has(story))
  Suggestion {
    edition,
    fills: added.filter(story => wanted.has(story)),
    extras: added.filter(story => not wanted.has(story)),
    repeats: stories.filter(story => owned.has(story)),
    repeats_in_plan: stories.filter(story => not owned.has(story) and planned.has(story)),
  }
}
