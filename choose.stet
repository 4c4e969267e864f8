// Puts a customer's gaps and the stock in the form that the search needs, and reads its answer.

import ./catalog { EditionId, StoryId, Unknown }
import ./cover { Book, find_cover, is_ascending }
import ./editions { Editions }

// Enough for the search to carry about a thousand small partial answers from one gap to the next,
// or fewer large ones. So its time grows with the number of gaps, and not exponentially.
const search_room = 40_000

pub data Choice { books: List<EditionId>, is_best: Bool }

// Chooses books from the stock that supply every gap that it can, with few repeats. They're sorted
// by their gaps, so that of two which share a gap, the plan takes the one with earlier gaps first.
pub fn choose_books(
  editions: Editions,
  owned: Set<StoryId>,
  gaps: Set<StoryId>,
  in_stock: [EditionId],
) -> Choice fails Unknown {
  claim succeeds == every book in in_stock { editions.has(book) }
  claim if fails { fails :edition(id) and not editions.has(id) }
  claim if succeeds {
    every book in result.books { in_stock.has(book) }
  }

  useful =
    Set.of(in_stock.filter(book => editions.look_up(book).any(story => gaps.has(story)))).keys()
  contents = useful.map(book => copy editions.look_up(book))
  prove every stories in contents { stories.all_distinct(story => story) }
  unowned = contents.map(stories => stories.filter(story => not owned.has(story)))

  // A story's number is its position here.
  supplied = in_clusters(unowned, gaps)
  var numbered = supplied.filter(story => gaps.has(story))
  gap_count = numbered.size
  numbered.add_all(supplied)

  books = contents.map(stories => as_book(stories, owned, numbered))
  cover = find_cover(books, gap_count, numbered.size, search_room)
  chosen =
    cover.chosen.sorted_by(book => unowned[book].filter_map(story => gaps.position(story)).sorted())
  Choice { books: chosen.map(book => useful[book]), is_best: cover.is_best }
}

fn as_book(stories: [StoryId], owned: Set<StoryId>, numbered: Set<StoryId>) -> Book {
  claim result.owned_count == stories.count(story => owned.has(story))
  claim if stories.all_distinct(story => story) { is_ascending(result.unowned) }
  claim every number: Size {
    result.unowned.has(number) == (number < numbered.size and stories.has(numbered.key_at(number)))
  }

  var unowned = List<Size>()
  for done, story in stories {
    invariant every number: Size {
      unowned.has(number)
        == (number < numbered.size and stories[..done].has(numbered.key_at(number)))
    }

    invariant if stories.all_distinct(each => each) { unowned.all_distinct(number => number) }

    if numbered.position(story) is some(number) { unowned.push(number) }
  }

  Book { owned_count: stories.count(story => owned.has(story)), unowned: unowned.sorted() }
}

// Orders the books' stories so that those which are bound together stay together. The search then
// finishes one series before it starts another, and needn't try each choice for the first with each
// choice for the second. The next story is always the one that shares the most books with those
// before it.
fn in_clusters(books: [List<StoryId>], gaps: Set<StoryId>) -> Set<StoryId> {
  var books_with = Map<StoryId, List<Size>>()
  for position, stories in books {
    for story in stories { books_with.get_or_insert(story, []).push(position) }
  }

  var ordered = Set<StoryId>(), is_open = List.filled(books.size, false)
  var shared = Map<StoryId, Int>(), waiting = Heap<(Int, StoryId)>()
  for start in gaps {
    if books_with.has(start) { waiting.push((0, start), is_closer) }
    while waiting.pop(is_closer) is some((_, story)) {
      if not ordered.add(story) { continue }
      for book in books_with[story] {
        if replace(edit is_open[book], true) { continue }
        for other in books[book] {
          shared.increment(other)
          waiting.push((shared[other], other), is_closer)
        }
      }
    }
  }

  ordered
}

fn is_closer(a: (Int, StoryId), b: (Int, StoryId)) -> Bool { a > b }
