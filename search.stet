// Looks for the best purchase in a market.

import ./market { Market, Score }
import ./scores { all_purchases, best_among }

// With no more books than this, every purchase is tried.
const few_books = 16

pub data Found {
  // Positions in the market's books. Each is needed, and together they're within the budget.
  books: List<Size>,
  // The score that no purchase within the budget beats, if the search made sure of one.
  limit: Score?,
}

pub fn find_purchase(market: Market) -> Found {
  if market.books.size > few_books { return Found { books: [], limit: none } }
  best = best_among(market, all_purchases(market.books.size))
  Found { books: best.books, limit: best.score }
}
