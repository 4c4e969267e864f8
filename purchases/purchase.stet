// The account of a purchase: what it costs, how far it gets a regular, and where they would stop.

import ../catalog { EditionId, Offer, StoryId, Unknown }
import ../editions { Editions }
import ../order { Order }
import ../suggestion { Suggestion, books_are_in_order, list_books }
import ./prices {
  Prices, are_lowest, fewer_books_cost_no_more, is_lowest_price, story_prices, total_of,
}
import ./reader { Reader, can_be_read_in_turn, is_within_reach }
import ./survey { Choice }

// The book's `fills` are the unowned stories within reach that no earlier book has.
pub data PricedBook { book: Suggestion, price: u32 }

// A story that would be next, and the lowest price of an offer that has it, if any does.
pub data Stop { story: StoryId, price: u32? }

// All of its lists are in reading order, and its money is in cents.
pub data Purchase {
  books: List<PricedBook>,
  total: u64,
  // The unread stories that the regular could then read, from their own books and these.
  within_reach: List<StoryId>,
  // The stories that would be next once those are read.
  stops: List<Stop>,
  // Whether the search made sure that no purchase within the budget is better. If there are too
  // many to try, this is false, and the purchase is the best that was found.
  is_best: Bool,
}

pub spec fn Purchase.suggestions(self) -> [Suggestion] { @books.map(each => each.book) }

pub spec fn Purchase.editions(self) -> [EditionId] { @books.map(each => each.book.edition) }

// Whether its price is the lowest of any offer that has the story, or none if no offer has it.
pub spec fn Stop.has_lowest_price(self, editions: Editions, offers: [Offer]) -> Bool {
  every offer in offers {
    if editions.stories_in(offer.edition).has(@story) {
      @price is some(price) and price <= offer.price
    }
  }
    and (@price is none or any offer in offers {
      editions.stories_in(offer.edition).has(@story) and @price == offer.price
    })
}

pub fn account_for(
  editions: Editions,
  order: Order,
  reader: Reader,
  prices: Prices,
  choice: Choice,
  offers: ProofOnly<List<Offer>>,
) -> Purchase fails Unknown {
  spec regular = reader.regular

  proved require reader.is_sound(editions, order) and are_lowest(prices, offers)
  proved require every book, _ in prices { editions.has(book) }
  proved require every book in choice.books { prices.has(book) }

  claim succeeds
  claim if succeeds {
    result.within_reach == reader.list.filter(
      story => is_within_reach(
        editions,
        order,
        regular,
        result.editions(),
        result.within_reach,
        story,
      )
    )
  }

  claim if succeeds {
    can_be_read_in_turn(order, result.within_reach, regular.finished)
  }

  claim if succeeds {
    every at, each in result.books {
      is_lowest_price(offers, each.book.edition, each.price)
        and each.book.fills.size >= 1
        and each.book.is_exact(
          editions,
          regular.owned,
          result.within_reach,
          result.suggestions()[..at],
        )
    }
  }

  claim if succeeds {
    books_are_in_order(result.suggestions(), result.within_reach)
  }

  claim if succeeds { result.total == result.books.sum(each => each.price) }
  claim if succeeds and result.is_best {
    choice.limit is some(limit)
      and limit.reach.main == result.within_reach.count(story => reader.main.has(story))
      and limit.reach.all == result.within_reach.size
      and limit.cost.total == result.total
  }

  claim if succeeds { result.total <= total_of(prices, choice.books) }
  claim if succeeds {
    result.stops.map(stop => stop.story) == reader.list.filter(
      story => not (regular.finished + result.within_reach).has(story)
        and order.is_caught_up(story, regular.finished + result.within_reach)
    )
  }

  claim if succeeds {
    every stop in result.stops { stop.has_lowest_price(editions, offers) }
  }

  bought = editions.stories_in_any(choice.books)
  within_reach = reader.within_reach(order, bought)
  books = priced_books(editions, reader, prices, choice.books, within_reach)
  total = books.sum(each => u64(each.price))
  proof reader.reach_is_exact(
    editions,
    order,
    bought,
    within_reach,
    books.map(each => each.book.edition),
  )
  proof reader.reach_is_in_order(editions, order, bought, reader.list.size)

  next = order.ready_among(reader.list, reader.regular.finished + within_reach)
  stops = as_stops(editions, next, prices, offers)

  is_best = choice.limit is some(limit)
    and limit.reach == reader.measure(within_reach)
    and limit.cost.total == total
  Purchase { books, total, within_reach, stops, is_best }
}

fn priced_books(
  editions: Editions,
  reader: Reader,
  prices: Prices,
  chosen: [EditionId],
  within_reach: [StoryId],
) -> List<PricedBook> fails Unknown {
  proved require every story: StoryId {
    reader.owned.has(story) == editions.is_in_any(story, reader.regular.owned)
  }

  proved require every book in chosen { editions.has(book) }

  claim succeeds
  claim if succeeds {
    every at, each in result {
      chosen.has(each.book.edition)
        and prices.get(each.book.edition) == each.price
        and each.book.fills.size >= 1
        and each.book.is_exact(
          editions,
          reader.regular.owned,
          within_reach,
          result.map(other => other.book)[..at],
        )
    }
  }

  claim if succeeds { result.sum(each => each.price) <= total_of(prices, chosen) }
  claim if succeeds {
    books_are_in_order(result.map(each => each.book), within_reach)
  }

  claim if succeeds {
    every story in within_reach {
      reader.owned.has(story)
        or editions.is_in_any(story, result.map(each => each.book.edition))
        or not editions.is_in_any(story, chosen)
    }
  }

  gaps = Set.of(reader.unowned_among(within_reach))
  (listed, _) =
    list_books(editions, reader.owned, gaps, within_reach, chosen, proof_only(reader.regular.owned))
  books = listed.map(book => PricedBook { book, price: prices[book.edition] })
  prove books.map(each => each.book) == listed
  prove every book in listed { books.map(each => each.book.edition).has(book.edition) }
  proof fewer_books_cost_no_more(prices, books.map(each => each.book.edition), chosen)
  books
}

fn as_stops(
  editions: Editions,
  next: [StoryId],
  prices: Prices,
  offers: ProofOnly<List<Offer>>,
) -> List<Stop> fails Unknown {
  proved require are_lowest(prices, offers) and every book, _ in prices { editions.has(book) }

  claim succeeds
  claim if succeeds { result.map(stop => stop.story) == next }
  claim if succeeds {
    every stop in result { stop.has_lowest_price(editions, offers) }
  }

  lowest = story_prices(editions, prices, Set.of(next))

  next.map(story => Stop { story, price: lowest.get(story) })
}
