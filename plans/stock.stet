// The stock in the form that a plan's searches need, and what the proofs mean by its cheapest
// books.

import ../numbers { Ascending }

// A book in stock. The stories that the customer doesn't own are numbered, and the gaps come first.
pub data Book { owned_count: Size, unowned: Ascending }

// The fields are compared in this order.
pub data Cost { repeats: Int = 0, books: Int = 0, stories: Int = 0 }

Cost is Ordered

pub spec fn are_numbered(books: [Book], story_count: Int) -> Bool {
  every book in books {
    every story in book.unowned { story < story_count }
  }
}

pub spec fn has_story(books: [Book], book: Size, story: Size) -> Bool {
  book < books.size and books[book].unowned.has(story)
}

// Whether the story is in at least one of the bought books.
pub spec fn is_held(books: [Book], bought: [Size], story: Size) -> Bool {
  any book in bought { has_story(books, book, story) }
}

pub spec fn fills_all(books: [Book], bought: [Size], gap_count: Int) -> Bool {
  every gap: Size { gap >= gap_count or is_held(books, bought, gap) }
}

// The number of repeats for someone who buys these books in turn.
pub spec fn repeats_in(books: [Book], bought: [Size]) -> Int {
  last = bought.last() else return 0
  before = bought[..bought.size - 1]
  book = books.get(last) else return repeats_in(books, before)
  repeats_in(books, before)
    + book.owned_count
    + book.unowned.count(story => is_held(books, before, story))
}

// Goes through the gaps, and takes a book from `rival` for each that's still missing.
pub spec fn as_needed(books: [Book], rival: [Size], gap_count: Size) -> [Size] {
  decreases gap_count

  claim every book in result { book < books.size and rival.has(book) }
  claim result.all_distinct(book => book)

  if gap_count == 0 { return [] }
  before = as_needed(books, rival, gap_count - 1)
  if is_held(books, before, gap_count - 1) { return before }
  at = rival.find_where(book => has_story(books, book, gap_count - 1)) else return before
  before + [rival[at]]
}

// Whether these books fill every gap, with no more repeats than what's needed of any others that
// do.
pub spec fn is_cheapest(books: [Book], chosen: [Size], gap_count: Size) -> Bool {
  every book in chosen { book < books.size }
    and chosen.all_distinct(book => book)
    and fills_all(books, chosen, gap_count)
    and every rival: List<Size> {
      if fills_all(books, rival, gap_count) {
        repeats_in(books, chosen) <= repeats_in(books, as_needed(books, rival, gap_count))
      }
    }
}
