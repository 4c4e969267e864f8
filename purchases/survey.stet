// Puts a reader and the offers in the form that the search needs, and reads its answer.

part proofs/survey

import ../catalog { EditionId, Offer, StoryId, Unknown }
import ../editions { Editions }
import ../numbers { inverted }
import ../order { Order, position_in }
import ../repeats { count_in_both }
import ./market { Book, Market, Score, Story, is_within }
import ./prices {
  Prices, are_lowest, fewer_books_cost_no_more, is_affordable, is_purchase, total_of,
}
import ./reader { Reader, can_reach, does_better, is_within_reach, list_has_all_before }
import ./rivals { Rival, is_floor, is_limit }
import ./search { find_purchase }

// A market, and the edition that each of its books stands for.
pub data Survey { market: Market, editions: List<EditionId> }

pub data Choice {
  books: List<EditionId>,
  // The score that no purchase within the budget beats, if the search made sure of one.
  limit: Score?,
}

// Whether each book has its edition's price.
pub spec fn Survey.has_prices(self, prices: Prices) -> Bool {
  @market.books.size == @editions.size
    and every at, book in @market.books { prices.get(@editions[at]) == book.price }
}

pub fn choose_purchase(survey: Survey, prices: ProofOnly<Prices>) -> Choice {
  proved require survey.has_prices(prices)

  claim every book in result.books { prices.has(book) }
  claim is_affordable(total_of(prices, result.books), survey.market.budget)
  claim if result.limit is some(limit) { is_limit(limit, survey.market) }

  found = find_purchase(survey.market)
  Choice { books: found.books.map(book => survey.editions[book]), limit: found.limit }
}

pub fn survey_offers(
  editions: Editions,
  order: Order,
  reader: Reader,
  prices: Prices,
  budget: u64?,
  offers: ProofOnly<List<Offer>>,
) -> Survey fails Unknown {
  proved require reader.is_sound(editions, order) and are_lowest(prices, offers)
  proved require every book, _ in prices { editions.has(book) }

  claim succeeds
  claim if succeeds { result.has_prices(prices) and result.market.budget == budget }

  // What no purchase in the market can do, no choice of offers can.
  claim if succeeds {
    every limit: Score {
      if is_limit(limit, result.market) {
        reader.cannot_beat(limit, editions, order, offers, budget)
      }
    }
  }

  claim if succeeds {
    every total: Int {
      if is_floor(total, result.market) {
        reader.cannot_undercut(total, editions, order, offers, budget)
      }
    }
  }

  // The search needn't know of a story that no purchase could reach, or of a book with only those.
  affordable = prices.keys().filter(book => is_within(prices[book], budget))
  on_sale = editions.stories_in_any(affordable)
  prove every story in on_sale { reader.can_have(editions, offers, story) }
  readable = Set.of(reader.readable(order, on_sale))
  listed = by_series(order, reader, readable)
  prove every story in reader.list {
    listed.keys().has(story) == reader.can_get_past(order, on_sale, story)
  }

  useful = needed_books(editions, affordable, reader, listed)

  // A story's number is its position here.
  var numbered = copy listed
  for book in useful {
    for story in editions.look_up(book) {
      if not reader.owned.has(story) { numbered.add(story) }
    }
  }

  prove listed.keys().is_prefix_of(numbered.keys())

  market = Market {
    stories: as_stories(order, reader, listed, readable),
    story_count: numbered.size,
    books: as_books(editions, useful, prices, reader, numbered),
    budget,
  }

  spec translation = Translation {
    editions,
    order,
    reader,
    prices,
    on_sale,
    listed: listed.keys(),
    useful,
    market,
  }

  prove translation.is_faithful()
  proof translation.bounds_hold(offers)
  Survey { market, editions: useful }
}

// A reading list may interleave its series. The search has to finish one before it starts another,
// or it would try each choice for the first with each choice for the second.
fn by_series(order: Order, reader: Reader, stories: Set<StoryId>) -> Set<StoryId> {
  claim every story in reader.list { result.has(story) == stories.has(story) }
  claim every story in result { stories.has(story) }

  in_turn = order.one_by_one(Set.of(reader.members + reader.list))
  Set.of(in_turn.filter(story => stories.has(story)))
}

// Returns the books that the reader would need for some listed story, by the first such story.
fn needed_books(
  editions: Editions,
  books: [EditionId],
  reader: Reader,
  listed: Set<StoryId>,
) -> List<EditionId> fails Unknown {
  proved require books.all_distinct(book => book) and every book in books { editions.has(book) }

  claim succeeds
  claim if succeeds { result.all_distinct(book => book) }
  claim if succeeds {
    every book: EditionId {
      result.has(book)
        == (books.has(book) and is_needed(editions.stories_in(book), listed.keys(), reader))
    }
  }

  firsts = books.map(book => (book, first_needed(editions.look_up(book), reader, listed)))
  firsts.filter(each => each.1 < listed.size).sorted_by(each => each.1).map(each => each.0)
}

// Returns the number of the first listed story that the reader would need this book for. If
// there's none, that's the number after the last.
fn first_needed(stories: [StoryId], reader: Reader, listed: Set<StoryId>) -> Int {
  claim (result < listed.size) == is_needed(stories, listed.keys(), reader)

  var first = listed.size
  for story in stories {
    if listed.position(story) is some(at) and not reader.has_at_hand(story) {
      first = min(first, at)
    }
  }

  first
}

// `readable` has the listed stories in the reading list's order.
fn as_stories(
  order: Order,
  reader: Reader,
  listed: Set<StoryId>,
  readable: Set<StoryId>,
) -> List<Story> {
  claim stand_for_stories(result, listed.keys(), order, reader)

  main = Set.of(reader.main)
  later = inverted(order.earlier_among(listed), listed.size, earlier => earlier)
  List.filled_by(listed.size, at => {
    story = listed.key_at(at)
    is_unread = not reader.finished.has(story)
    Story {
      later: later[at],
      is_at_hand: reader.has_at_hand(story),
      is_unread,
      is_main: is_unread and main.has(story),
      reading_turn: position_in(readable, story),
    }
  })
}

fn as_books(
  editions: Editions,
  books: [EditionId],
  prices: Prices,
  reader: Reader,
  numbered: Set<StoryId>,
) -> List<Book> fails Unknown {
  proved require every book in books { editions.has(book) }

  claim succeeds
  claim if succeeds {
    result.size == books.size and every at, book in result {
      prices.get(books[at]) == book.price
        and stands_for(book, editions.stories_in(books[at]), numbered.keys(), reader)
    }
  }

  books.map(book => {
    first_offered_at = prices.position(book) else panic("it's offered")
    as_book(editions.look_up(book), prices[book], first_offered_at, reader, numbered)
  })
}

fn as_book(
  stories: [StoryId],
  price: u32,
  first_offered_at: Size,
  reader: Reader,
  numbered: Set<StoryId>,
) -> Book {
  claim result.price == price and stands_for(result, stories, numbered.keys(), reader)

  unowned = stories.filter_map(story => if reader.owned.has(story) {
    none
  } else {
    position_in(numbered, story)
  })

  Book {
    price,
    first_offered_at,
    owned_count: stories.size - unowned.size,
    unowned: unowned.sorted(),
  }
}
