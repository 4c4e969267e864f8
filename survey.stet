// Puts a reader and the offers in the form that the search needs, and reads its answer.

import ./catalog { EditionId, StoryId, Unknown }
import ./editions { Editions }
import ./market { Book, Market, Score, Story, inverted, is_within }
import ./order { Order, position_in }
import ./prices { Prices }
import ./reader { Reader }
import ./search { find_purchase }

// `limit` is the score that no purchase within the budget beats, if the search made sure of one.
pub data Choice { books: List<EditionId>, limit: Score? }

pub fn choose_purchase(
  editions: Editions,
  order: Order,
  reader: Reader,
  prices: Prices,
  budget: u64?,
) -> Choice fails Unknown {
  // The search needn't know of a story that no purchase could reach, or of a book with only those.
  affordable = prices.keys().filter(book => is_within(prices[book], budget))
  listed = Set.of(reader.readable(order, editions.stories_in_any(affordable)))
  useful = affordable.filter(
    book => editions.look_up(book).any(story => listed.has(story) and not reader.has_at_hand(story))
  )

  // A story's number is its position here.
  var numbered = copy listed
  for book in useful {
    numbered.extend(reader.unowned_among(editions.look_up(book)))
  }

  found = find_purchase(Market {
    stories: as_stories(order, reader, listed),
    story_count: numbered.size,
    books: useful.map(book => as_book(editions.look_up(book), prices[book], reader, numbered)),
    budget,
  })

  Choice { books: found.books.map(book => useful[book]), limit: found.limit }
}

fn as_stories(order: Order, reader: Reader, listed: Set<StoryId>) -> List<Story> {
  later = inverted(order.earlier_among(listed), listed.size)
  List.filled_by(listed.size, at => {
    story = listed.key_at(at)
    is_unread = not reader.finished.has(story)
    Story {
      later: later[at],
      is_at_hand: reader.has_at_hand(story),
      is_unread,
      is_main: is_unread and reader.main.has(story),
    }
  })
}

fn as_book(stories: [StoryId], price: u32, reader: Reader, numbered: Set<StoryId>) -> Book {
  unowned = reader.unowned_among(stories).map(story => position_in(numbered, story))
  Book { price, owned_count: stories.size - unowned.size, unowned: unowned.sorted() }
}
