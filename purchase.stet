// The account of a purchase: what it costs, how far it gets a regular, and where they would stop.

import ./catalog { EditionId, StoryId, Unknown }
import ./editions { Editions }
import ./order { Order }
import ./plan { Suggestion, list_books }
import ./prices { Prices, story_prices }
import ./reader { Reader }
import ./survey { Choice }

// The book's `fills` are the unowned stories within reach that no earlier book has.
pub data PricedBook { book: Suggestion, price: u32 }

// A story that would be next, and the lowest price of an offer that has it, if any does.
pub data Stop { story: StoryId, price: u32? }

// All of its lists are in reading order, and its money is in cents.
pub data Purchase {
  books: List<PricedBook>,
  total: u64,
  // The unread stories that the regular could then read, from their own books and these.
  within_reach: List<StoryId>,
  // The stories that would be next once those are read.
  stops: List<Stop>,
  // Whether the search made sure that no purchase within the budget is better. If there are too
  // many to try, this is false, and the purchase is the best that was found.
  is_best: Bool,
}

pub fn account_for(
  editions: Editions,
  order: Order,
  reader: Reader,
  prices: Prices,
  choice: Choice,
  owned_books: ProofOnly<List<EditionId>>,
) -> Purchase fails Unknown {
  within_reach = reader.within_reach(order, editions.stories_in_any(choice.books))
  gaps = Set.of(within_reach.filter(story => not reader.owned.has(story)))
  (listed, _) = list_books(editions, reader.owned, gaps, within_reach, choice.books, owned_books)
  books = listed.map(book => PricedBook { book, price: prices[book.edition] })
  total = books.sum(each => u64(each.price))

  next = order.ready_among(reader.list, reader.finished.keys() + within_reach)
  lowest = story_prices(editions, prices, Set.of(next))
  stops = next.map(story => Stop { story, price: lowest.get(story) })

  is_best = choice.limit is some(limit)
    and limit.reach == reader.measure(within_reach)
    and limit.cost.total == total
  Purchase { books, total, within_reach, stops, is_best }
}
