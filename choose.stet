// Puts a customer's gaps and the stock in the form that the search needs, and reads its answer.

import ./catalog { EditionId, StoryId, Unknown }
import ./cover { Book, find_cover }
import ./editions { Editions }

// How many partial answers the search carries from one gap to the next.
const search_width = 256

pub data Choice { books: List<EditionId>, is_best: Bool }

// Chooses books from the stock that supply every gap that it can, with few repeats.
pub fn choose_books(
  editions: Editions,
  owned: Set<StoryId>,
  gaps: Set<StoryId>,
  in_stock: [EditionId],
) -> Choice fails Unknown {
  useful =
    Set.of(in_stock.filter(book => editions.look_up(book).any(story => gaps.has(story)))).keys()
  contents = useful.map(book => copy editions.look_up(book))
  supplied = Set.of(contents.flat_map(stories => stories.filter(story => not owned.has(story))))

  // A story's number is its position here.
  var numbered = gaps.filter(story => supplied.has(story))
  gap_count = numbered.size
  numbered.add_all(supplied)

  books = contents.map(stories => Book {
    owned_count: stories.count(story => owned.has(story)),
    unowned: stories.filter_map(story => numbered.position(story)).map(n => Size(n)).sorted(),
  })

  cover = find_cover(books, gap_count, numbered.size, search_width)
  Choice { books: cover.chosen.map(book => useful[book]), is_best: cover.is_best }
}
