// Looks for the best purchase in a market.

import ./market { Market, Score }
import ./scores { all_purchases, best_among }
import ./spend { top_up }
import ./sweep { Effort, sweep }

// With no more books than this, every purchase is tried.
const few_books = 16

// About a second's work. Five series of 40 novels, each in six editions, need under a fifth of
// this.
const effort = Effort { room: 400_000, work: 20_000_000 }

pub data Found {
  // Positions in the market's books. Each is needed, and together they're within the budget.
  books: List<Size>,
  // The score that no purchase within the budget beats, if the search made sure of one.
  limit: Score?,
}

pub fn find_purchase(market: Market) -> Found {
  if market.books.size <= few_books {
    best = best_among(market, all_purchases(market.books.size))
    return Found { books: best.books, limit: best.score }
  }

  best = sweep(market, effort)
    else return Found { books: quick_purchase(market, effort), limit: none }
  Found { books: best_among(market, [best.books]).books, limit: best.score }
}

// Returns the best of a few ways to spend the budget. One of them is the best single book.
fn quick_purchase(market: Market, main_effort: Effort) -> List<Size> {
  single = best_among(market, List.filled_by(market.books.size, book => [Size(book)])).books
  starts = [for_main_stories(market, main_effort), single, []]
  best_among(market, starts.map(start => top_up(market, start))).books
}

// It's often just the side stories that are tangled, and then the rest can still be searched.
fn for_main_stories(market: Market, main_effort: Effort) -> List<Size> {
  (main, positions) = market.without_padding()
  books = sweep(main, main_effort)?.books else top_up(main, [])
  books.map(book => positions[book])
}
