// Puts a customer's gaps and the stock in the form that the search needs, and reads its answer.

part proofs/choose

import ../catalog { EditionId, StoryId, Unknown }
import ../editions { Editions }
import ../repeats { count_in_both, fewer_books_repeat_no_more, repeat_count, repeats_of }
import ./cover { find_cover }
import ./stock { Book, as_needed, fills_all, is_cheapest, is_held, repeats_in }

// Enough for the search to carry about a thousand small partial answers from one gap to the next,
// or fewer large ones. So its time grows with the number of gaps, and not exponentially.
const search_room = 40_000

pub data Choice { books: List<EditionId>, is_best: Bool }

// Whether these books are in stock, and have every gap that the stock has.
pub spec fn is_complete(
  editions: Editions,
  books: [EditionId],
  gaps: Set<StoryId>,
  in_stock: [EditionId],
) -> Bool {
  every book in books { in_stock.has(book) } and every gap in gaps {
    editions.is_in_any(gap, books) == editions.is_in_any(gap, in_stock)
  }
}

// Whether these books are complete, and no others that are have fewer repeats.
pub spec fn is_best_choice(
  editions: Editions,
  books: [EditionId],
  owned: [EditionId],
  gaps: Set<StoryId>,
  in_stock: [EditionId],
) -> Bool {
  is_complete(editions, books, gaps, in_stock) and every rival: List<EditionId> {
    if is_complete(editions, rival, gaps, in_stock) {
      repeat_count(editions, owned, books) <= repeat_count(editions, owned, rival)
    }
  }
}

// Chooses books from the stock that supply every gap that it can, with few repeats. They're sorted
// by their gaps, so that of two which share a gap, the plan takes the one with earlier gaps first.
pub fn choose_books(
  editions: Editions,
  owned: Set<StoryId>,
  gaps: Set<StoryId>,
  in_stock: [EditionId],
  owned_books: ProofOnly<List<EditionId>>,
) -> Choice fails Unknown {
  proved require every story: StoryId { owned.has(story) == editions.is_in_any(story, owned_books) }
  proved require every gap in gaps { not owned.has(gap) }

  claim succeeds == every book in in_stock { editions.has(book) }
  claim if fails {
    fails :edition(id) and not editions.has(id) and in_stock.has(id)
  }

  claim if succeeds {
    every book in result.books { in_stock.has(book) }
  }

  claim if succeeds and result.is_best {
    is_best_choice(editions, result.books, owned_books, gaps, in_stock)
  }

  useful = with_any_gap(editions, in_stock, gaps)
  contents = useful.map(book => copy editions.look_up(book))
  prove every at, stories in contents {
    stories == editions.stories_in(useful[at]) and stories.all_distinct(story => story)
  }

  unowned = contents.map(stories => stories.filter(story => not owned.has(story)))
  prove every at, stories in unowned {
    every story: StoryId {
      stories.has(story) == (contents[at].has(story) and not owned.has(story))
    }
  }

  // A story's number is its position here.
  supplied = in_clusters(unowned, gaps)
  prove every story: StoryId {
    supplied.has(story) == (editions.is_in_any(story, useful) and not owned.has(story))
  }

  (numbered, gap_count) = with_gaps_first(supplied, gaps)
  books = contents.map(stories => as_book(stories, owned, numbered))
  spec numbering = Numbering { editions, owned: owned_books, useful, numbered, books }
  prove numbering.is_faithful()

  cover = find_cover(books, gap_count, numbered.size, search_room)
  spec found = cover
  chosen =
    cover.chosen.sorted_by(book => unowned[book].filter_map(story => gaps.position(story)).sorted())
  ids = chosen.map(book => useful[book])
  prove if found.is_best { is_best_choice(editions, ids, owned_books, gaps, in_stock) } by {
    numbering.cheapest_is_best(found.chosen, gap_count, gaps, in_stock)
    numbering.order_is_ignored(found.chosen, chosen, ids, gaps, in_stock)
  }

  Choice { books: ids, is_best: cover.is_best }
}

// Returns the books that have a gap, each once.
fn with_any_gap(editions: Editions, books: [EditionId], gaps: Set<StoryId>) -> List<EditionId>
    fails Unknown {
  claim succeeds == every book in books { editions.has(book) }
  claim if fails {
    fails :edition(id) and not editions.has(id) and books.has(id)
  }

  claim if succeeds { are_useful(editions, result, gaps, books) }

  var useful = Set<EditionId>()
  for done, book in books {
    invariant every each in books[..done] { editions.has(each) }
    invariant every each: EditionId {
      useful.has(each)
        == (books[..done].has(each) and any story in editions.stories_in(each) { gaps.has(story) })
    }

    if editions.look_up(book).any(story => gaps.has(story)) { useful.add(book) }
  }

  useful.into_list()
}

// Moves the gaps to the front, and says how many there are.
fn with_gaps_first(stories: Set<StoryId>, gaps: Set<StoryId>) -> (Set<StoryId>, Size) {
  claim every story: StoryId { result.0.has(story) == stories.has(story) }
  claim has_gaps_first(result.0, result.1, gaps)

  var ordered = stories.filter(story => gaps.has(story))
  gap_count = ordered.size
  ordered.add_all(stories)
  (ordered, gap_count)
}

// Returns the book with these stories as the search sees it.
fn as_book(stories: [StoryId], owned: Set<StoryId>, numbered: Set<StoryId>) -> Book {
  proved require stories.all_distinct(story => story)

  claim result.owned_count == stories.count(story => owned.has(story))
  claim every number: Size {
    result.unowned.has(number) == (number < numbered.size and stories.has(numbered.key_at(number)))
  }

  var unowned = List<Size>()
  for done, story in stories {
    invariant every number: Size {
      unowned.has(number)
        == (number < numbered.size and stories[..done].has(numbered.key_at(number)))
    }

    invariant unowned.all_distinct(number => number)

    if numbered.position(story) is some(number) { unowned.push(number) }
  }

  sorted = unowned.sorted()

  // No number comes twice, so the list never fails Ascending's check.
  prove every at in 1..sorted.size { sorted[at - 1] < sorted[at] }
  Book { owned_count: stories.count(story => owned.has(story)), unowned: sorted }
}

// Orders the books' stories so that those which are bound together stay together. The search then
// finishes one series before it starts another, and needn't try each choice for the first with each
// choice for the second. The next story is always the one that shares the most books with those
// before it.
fn in_clusters(books: [List<StoryId>], gaps: Set<StoryId>) -> Set<StoryId> {
  proved require every stories in books {
    any story in stories { gaps.has(story) }
  }

  claim every story: StoryId {
    result.has(story) == any stories in books { stories.has(story) }
  }

  books_with = books_by_story(books)
  var ordered = Set<StoryId>(), is_open = List.filled(books.size, false)
  var shared = Map<StoryId, Int>(), waiting = Heap<(Int, StoryId)>()
  for done, start in gaps.keys() {
    invariant waiting.size == 0 and is_open.size == books.size
    invariant every story in ordered { books_with.has(story) }
    invariant every story in gaps.keys()[..done] { ordered.has(story) or not books_with.has(story) }
    invariant every story in ordered {
      every book in books_with[story] { is_open[book] }
    }

    invariant every book, stories in books {
      not is_open[book] or every story in stories { ordered.has(story) }
    }

    if books_with.has(start) { wait(edit waiting, start, 0) }
    while next_story(edit waiting) is some(story) {
      invariant is_open.size == books.size
      invariant every each: StoryId {
        if is_seen(ordered, waiting, each) { books_with.has(each) }
      }

      invariant every each in gaps.keys()[..done + 1] {
        is_seen(ordered, waiting, each) or not books_with.has(each)
      }

      invariant every each in ordered {
        every book in books_with[each] { is_open[book] }
      }

      invariant every book, stories in books {
        not is_open[book] or every each in stories { is_seen(ordered, waiting, each) }
      }

      if ordered.add(story) {
        open_books(books_with[story], books, edit is_open, edit shared, edit waiting)
      }
    }
  }

  prove every book in 0..books.size { is_open[book] }
  ordered
}

// For each story, the positions of the books that have it.
fn books_by_story(books: [List<StoryId>]) -> Map<StoryId, List<Size>> {
  claim indexes(result, books, books.size)

  var books_with = Map<StoryId, List<Size>>()
  for position, stories in books {
    invariant indexes(books_with, books, position)

    spec before = books_with
    for done, story in stories {
      invariant every each: StoryId {
        books_with.has(each) == (before.has(each) or stories[..done].has(each))
      }

      invariant every each: StoryId {
        every book: Size {
          lists(books_with, each, book)
            == (lists(before, each, book) or (book == position and stories[..done].has(each)))
        }
      }

      books_with.get_or_insert(story, []).push(position)
    }
  }

  books_with
}

// Has the stories of these books wait their turn, unless a book was opened before.
fn open_books(
  positions: [Size],
  books: [List<StoryId>],
  edit is_open: [Bool],
  edit shared: Map<StoryId, Int>,
  edit waiting: Heap<(Int, StoryId)>,
) {
  claim every book in 0..is_open.size {
    is_open[book] == ((old is_open)[book] or positions.has(book))
  }

  claim every story: StoryId {
    is_waiting(waiting, story)
      == (is_waiting(old waiting, story) or any book in positions {
        book < books.size
          and book < is_open.size
          and not (old is_open)[book]
          and books[book].has(story)
      })
  }

  for book in positions {
    if replace(edit is_open[book], true) { continue }
    spec before = waiting
    for at, story in books[book] {
      invariant every each: StoryId {
        is_waiting(waiting, each) == (is_waiting(before, each) or books[book][..at].has(each))
      }

      shared.increment(story)
      wait(edit waiting, story, shared[story])
    }
  }
}

fn wait(edit waiting: Heap<(Int, StoryId)>, story: StoryId, shared: Int) {
  claim every each: StoryId {
    is_waiting(waiting, each) == (each == story or is_waiting(old waiting, each))
  }

  waiting.push((shared, story), is_closer)
}

fn next_story(edit waiting: Heap<(Int, StoryId)>) -> StoryId? {
  claim result is not none or waiting.size == 0
  claim every each: StoryId {
    is_waiting(old waiting, each) == (result == each or is_waiting(waiting, each))
  }

  (_, story) = try waiting.pop(is_closer)
  story
}

fn is_closer(a: (Int, StoryId), b: (Int, StoryId)) -> Bool { a > b }
