// What the shop's offers cost.

import ./catalog { EditionId, Offer, StoryId, Unknown }
import ./editions { Editions }

// The lowest price of each edition that's offered, in the order that they were first offered.
pub type Prices = Map<EditionId, u32>

pub fn lowest_prices(editions: Editions, offers: [Offer]) -> Prices fails Unknown {
  var prices = Prices()
  for offer in offers {
    _ = editions.look_up(offer.edition)
    prices[offer.edition] = min(offer.price, prices.get(offer.edition) else offer.price)
  }

  prices
}

// Returns the lowest price at which each of these stories can be had, if any offer has it.
pub fn story_prices(editions: Editions, prices: Prices, stories: Set<StoryId>) -> Map<StoryId, u32>
    fails Unknown {
  var lowest = Map<StoryId, u32>()
  for edition, price in prices {
    for story in editions.look_up(edition) {
      if stories.has(story) { lowest[story] = min(price, lowest.get(story) else price) }
    }
  }

  lowest
}
