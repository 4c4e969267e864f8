// Answers a question about reading on, in a way that honors its quote.
//
// The quote is the answer with no budget, and a regular who brings its total has to get all of it.
// A sure purchase does. But an unsure search takes other turns when it has a budget, and may fall
// short. The only way to be certain of matching the quote is then to work it out again.

part proofs/quote

import ../catalog { Offer, StoryId, Unknown }
import ../editions { Editions }
import ../order { Order }
import ./floor { price_floor }
import ./market { Market }
import ./prices { Prices, are_lowest, is_lowest_price, is_purchase }
import ./purchase { Purchase, account_for }
import ./reader { Reader, can_reach, is_within_reach }
import ./survey { Survey, choose_purchase, survey_offers }

// A question about reading on, without its budget.
pub data Question {
  editions: read Editions,
  order: read Order,
  reader: Reader,
  prices: Prices,
  offers: ProofOnly<List<Offer>>,
}

pub spec fn Question.is_sound(self) -> Bool {
  @reader.is_sound(@editions, @order)
    and are_lowest(@prices, @offers)
    and every book, _ in @prices { @editions.has(book) }
}

// An unsure purchase gives way to a quote that the budget covers, unless it undercuts that quote.
pub fn Question.answer_honoring_quote(self, budget: u64?) -> Purchase fails Unknown {
  proved require @is_sound()

  survey = @survey(budget)
  purchase = @purchase_from(survey)
  most = budget else return purchase
  if purchase.is_best or not may_cover_quote(most, purchase, survey.market) { return purchase }

  quote = @purchase_from(@survey(none))
  if quote.total <= most and not undercuts(purchase, quote) { quote } else { purchase }
}

fn Question.survey(self, budget: u64?) -> Survey fails Unknown {
  proved require @is_sound()

  survey_offers(@editions, @order, @reader, @prices, budget, @offers)
}

fn Question.purchase_from(self, survey: Survey) -> Purchase fails Unknown {
  proved require @is_sound() and survey.has_prices(@prices)

  choice = choose_purchase(survey, proof_only(@prices))
  account_for(@editions, @order, @reader, @prices, choice, @offers)
}

// The quote looks at every offer, so it can take far longer than a purchase with a small budget.
// This rules it out cheaply where it can. It takes the market, so that two aren't held at once.
fn may_cover_quote(budget: u64, purchase: Purchase, take market: Market) -> Bool {
  // The quote gets past every stop that's on offer, so it has a book that costs at least as much.
  if purchase.stops.any(stop => stop.price is some(price) and price > budget) { return false }

  // A quote that's within the budget only has books from this market. They supply all that the
  // reader lacks there, so they cost at least the floor.
  price_floor(market) <= budget
}

// Whether it gets the same stories as the quote, for less.
fn undercuts(purchase: Purchase, quote: Purchase) -> Bool {
  purchase.within_reach == quote.within_reach and purchase.total < quote.total
}
