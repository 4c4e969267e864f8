// Puts a reader and the offers in the form that the search needs, and reads its answer.

import ./catalog { EditionId, StoryId, Unknown }
import ./editions { Editions }
import ./market { Book, Market, Score, Story, inverted, is_within }
import ./order { Order, position_in }
import ./prices { Prices, is_affordable, total_of }
import ./reader { Reader }
import ./search { find_purchase }

// `limit` is the score that no purchase within the budget beats, if the search made sure of one.
pub data Choice { books: List<EditionId>, limit: Score? }

pub fn choose_purchase(
  editions: Editions,
  order: Order,
  reader: Reader,
  prices: Prices,
  budget: u64?,
) -> Choice fails Unknown {
  proved require every book, _ in prices { editions.has(book) }

  claim succeeds
  claim if succeeds {
    every book in result.books { prices.has(book) }
  }

  claim if succeeds { is_affordable(total_of(prices, result.books), budget) }

  // The search needn't know of a story that no purchase could reach, or of a book with only those.
  affordable = prices.keys().filter(book => is_within(prices[book], budget))
  readable = Set.of(reader.readable(order, editions.stories_in_any(affordable)))

  // A reading list may interleave its series. The search has to finish one before it starts
  // another, or it would try each choice for the first with each choice for the second.
  by_series = order.one_by_one(Set.of(reader.members + reader.list))
  listed = Set.of(by_series.filter(story => readable.has(story)))
  useful = affordable
    .filter(book => first_needed(editions.look_up(book), reader, listed) < listed.size)
    .sorted_by(book => first_needed(editions.look_up(book), reader, listed))

  // A story's number is its position here.
  var numbered = copy listed
  for book in useful {
    numbered.extend(reader.unowned_among(editions.look_up(book)))
  }

  market = Market {
    stories: as_stories(order, reader, listed),
    story_count: numbered.size,
    books: useful.map(book => as_book(editions.look_up(book), prices[book], reader, numbered)),
    budget,
  }

  found = find_purchase(market)
  prove every at, book in useful { prices.get(book) == market.books[at].price }
  Choice { books: found.books.map(book => useful[book]), limit: found.limit }
}

// Returns the number of the first listed story that the reader would need this book for. If
// there's none, that's the number after the last.
fn first_needed(stories: [StoryId], reader: Reader, listed: Set<StoryId>) -> Int {
  stories
      .filter_map(story => if reader.has_at_hand(story) { none } else { listed.position(story) })
      .min()
    else listed.size
}

fn as_stories(order: Order, reader: Reader, listed: Set<StoryId>) -> List<Story> {
  main = Set.of(reader.main)
  later = inverted(order.earlier_among(listed), listed.size)
  List.filled_by(listed.size, at => {
    story = listed.key_at(at)
    is_unread = not reader.finished.has(story)
    Story {
      later: later[at],
      is_at_hand: reader.has_at_hand(story),
      is_unread,
      is_main: is_unread and main.has(story),
    }
  })
}

fn as_book(stories: [StoryId], price: u32, reader: Reader, numbered: Set<StoryId>) -> Book {
  unowned = reader.unowned_among(stories).map(story => position_in(numbered, story))
  Book { price, owned_count: stories.size - unowned.size, unowned: unowned.sorted() }
}
