// Looks for the best purchase in a market.

import ./market { Market, Score }
import ./scores { all_purchases, best_among }
import ./sweep { Effort, sweep }

// With no more books than this, every purchase is tried.
const few_books = 16

// About a second's work. Five series of 40 novels, each in six editions, need under a fifth of
// this.
const effort = Effort { room: 400_000, work: 20_000_000 }

pub data Found {
  // Positions in the market's books. Each is needed, and together they're within the budget.
  books: List<Size>,
  // The score that no purchase within the budget beats, if the search made sure of one.
  limit: Score?,
}

pub fn find_purchase(market: Market) -> Found {
  if market.books.size <= few_books {
    best = best_among(market, all_purchases(market.books.size))
    return Found { books: best.books, limit: best.score }
  }

  best = sweep(market, effort) else return Found { books: [], limit: none }
  Found { books: best_among(market, [best.books]).books, limit: best.score }
}
