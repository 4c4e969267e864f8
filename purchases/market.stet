// A question about reading on, in the form that the searches need. Stories and books are numbered.

import ../numbers { Ascending }

pub data Story {
  // The stories that come directly after it. Their numbers are higher.
  later: Ascending,
  // It's owned or read, so no book is needed for it.
  is_at_hand: Bool,
  is_unread: Bool,
  // It's unread, and in an asked series' own reading order.
  is_main: Bool,
  // On the reading list, it comes after those with earlier turns, whatever their numbers.
  reading_turn: Size,
}

// `first_offered_at` is its position among the editions, in the order that they were first offered.
pub data Book { price: u32, first_offered_at: Size, owned_count: Size, unowned: Ascending }

pub data Market {
  // The stories on the reading list that the books could put within reach, and those that are read.
  stories: List<Story>,
  // This also counts the books' other unowned stories, which come last. They only matter as
  // repeats.
  story_count: Size,
  books: List<Book>,
  budget: u64?,
}

// How many stories are within reach. The fields are compared in this order.
pub data Reach { main: Int = 0, all: Int = 0 }

Reach is Ordered

// The fields are compared in this order.
pub data Cost { total: Int = 0, repeats: Int = 0, books: Int = 0 }

Cost is Ordered

pub data Score { reach: Reach = Reach {}, cost: Cost = Cost {} }

pub fn Score.beats(self, other: Score) -> Bool {
  @reach > other.reach or (@reach == other.reach and @cost < other.cost)
}

pub fn is_within(total: Int, budget: u64?) -> Bool { budget is not some(most) or total <= most }

pub spec fn Market.price_of(self, book: Int) -> Int { @books.get(book)?.price else 0 }

pub spec fn Market.total_of(self, books: [Size]) -> Int { books.sum(book => @price_of(book)) }

pub fn Market.is_main(self, story: Int) -> Bool { @stories.get(story)?.is_main == true }

pub fn Market.is_unread(self, story: Int) -> Bool { @stories.get(story)?.is_unread == true }

// Whether it takes a book to read this story.
pub fn Market.lacks(self, story: Size) -> Bool {
  story < @stories.size and not @stories[story].is_at_hand
}

// Returns the market as it would be if there were only the main stories, and those that lead to
// them. Its books are those that have such a story, and the list has their positions here.
pub fn Market.without_padding(self) -> (Market, List<Size>) {
  var stories = copy @stories, is_wanted = List.filled(@stories.size, false)
  for at, story in reverse @stories {
    is_wanted[at] = story.is_main or story.later.any(later => is_wanted[later])
    if not is_wanted[at] {
      stories[at] = Story { ..story, later: [], is_at_hand: true, is_unread: false }
    }
  }

  books = @books.map(book => Book {
    ..book,
    unowned: book.unowned.filter(story => @lacks(story) and is_wanted[story]),
  })

  kept = List
    .filled_by(books.size, at => Size(at))
    .filter(at => not books[at].unowned.is_empty())
    .sorted_by(at => books[at].unowned[0])
  (
    Market {
      stories,
      story_count: stories.size,
      books: kept.map(at => books[at]),
      budget: @budget,
    },
    kept,
  )
}
