// What the shop's offers cost.

import ../catalog { EditionId, Offer, StoryId, Unknown }
import ../editions { Editions }

// The lowest price of each edition that's offered, in the order that they were first offered.
pub type Prices = Map<EditionId, u32>

// Whether the edition is offered at this price, and at none lower.
pub spec fn is_lowest_price(offers: [Offer], edition: EditionId, price: u32) -> Bool {
  offers.has(Offer { edition, price })
    and every offer in offers { offer.edition != edition or price <= offer.price }
}

pub spec fn are_lowest(prices: Prices, offers: [Offer]) -> Bool {
  every offer in offers { prices.has(offer.edition) }
    and every edition, price in prices { is_lowest_price(offers, edition, price) }
}

pub spec fn total_of(prices: Prices, books: [EditionId]) -> Int {
  books.sum(book => Int(prices.get(book) else 0))
}

// What the claims mean by a budget. The searches have their own test.
pub spec fn is_affordable(total: Int, budget: u64?) -> Bool {
  if budget is some(most) { total <= most } else { true }
}

// Whether these are among the offers, and together within the budget.
pub spec fn is_purchase(bought: [Offer], offers: [Offer], budget: u64?) -> Bool {
  every offer in bought { offers.has(offer) }
    and is_affordable(bought.sum(offer => offer.price), budget)
}

pub proof fn fewer_books_cost_no_more(prices: Prices, kept: [EditionId], all: [EditionId]) {
  require kept.all_distinct(book => book), every book in kept { all.has(book) }

  decreases kept.size

  claim total_of(prices, kept) <= total_of(prices, all)

  if kept.last() is some(last) and all.find(last) is some(at) {
    fewer_books_cost_no_more(prices, kept[..kept.size - 1], all.without(at))
  }
}

pub fn lowest_prices(editions: Editions, offers: [Offer]) -> Prices fails Unknown {
  claim succeeds == every offer in offers { editions.has(offer.edition) }
  claim if fails {
    fails :edition(id) and not editions.has(id) and any offer in offers { offer.edition == id }
  }

  claim if succeeds { are_lowest(result, offers) }

  var prices = Prices()
  for offer in offers {
    _ = editions.look_up(offer.edition)
    prices[offer.edition] = min(offer.price, prices.get(offer.edition) else offer.price)
  }

  prices
}

// Returns the lowest price at which each of these stories can be had, if any offer has it.
pub fn story_prices(editions: Editions, prices: Prices, stories: Set<StoryId>) -> Map<StoryId, u32>
    fails Unknown {
  claim succeeds == every edition, _ in prices { editions.has(edition) }
  claim if succeeds {
    every edition, price in prices {
      every story in editions.stories_in(edition) {
        if stories.has(story) { result.get(story) is some(lowest) and lowest <= price }
      }
    }
  }

  claim if succeeds {
    every story, lowest in result {
      any edition, price in prices { price == lowest and editions.stories_in(edition).has(story) }
    }
  }

  var lowest = Map<StoryId, u32>()
  for edition, price in prices {
    for story in editions.look_up(edition) {
      if stories.has(story) { lowest[story] = min(price, lowest.get(story) else price) }
    }
  }

  lowest
}
