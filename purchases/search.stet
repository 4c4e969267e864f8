// Looks for the best purchase in a market.

import ./market { Market, Score }
import ./prices { is_affordable }
import ./rivals { is_limit }
import ./scores { best_among, best_of_all }
import ./spend { opening_books, plain_way, suppliers_in, top_up }
import ./sweep { Effort, sweep }

// With no more books than this, every purchase is tried.
const few_books = 16

// About half a second's work. Five series of 40 novels, each in six editions, need under half of
// it.
const effort = Effort { room: 400_000, work: 8_000_000 }

pub data Found {
  // Positions in the market's books. Each is needed, and together they're within the budget.
  books: List<Size>,
  // The score that no purchase within the budget beats, if the search made sure of one.
  limit: Score?,
}

pub fn find_purchase(market: Market) -> Found {
  claim is_affordable(market.total_of(result.books), market.budget)
  claim if result.limit is some(limit) { is_limit(limit, market) }

  if market.books.size <= few_books {
    best = best_of_all(market)
    return Found { books: best.books, limit: best.score }
  }

  best = sweep(market, effort)
    else return Found { books: quick_purchase(market, effort), limit: none }
  Found { books: best_among(market, [best.books]).books, limit: best.score }
}

// Returns the best of a few ways to spend the budget. One of them starts from the best single book,
// and one from the plain way of buying, so it gets at least as far as either.
fn quick_purchase(market: Market, main_effort: Effort) -> List<Size> {
  claim is_affordable(market.total_of(result), market.budget)

  suppliers = suppliers_in(market)
  single = best_among(market, opening_books(market, suppliers).map(book => [book])).books
  starts = for_main_stories(market, main_effort) + [single, [], plain_way(market, suppliers)]
  best_among(market, Set.of(starts).map(start => top_up(market, suppliers, start))).books
}

// Returns purchases that ignore any side stories, so that those can't displace a novel.
fn for_main_stories(market: Market, main_effort: Effort) -> List<List<Size>> {
  (main, positions) = market.without_padding()
  if main == market { return [] }
  var purchases: List<List<Size>> = [top_up(main, suppliers_in(main), [])]

  // It's often just the side stories that are tangled, and then the rest can still be searched.
  if sweep(main, main_effort) is some(best) { purchases.push(best.books) }
  purchases.map(books => books.map(book => positions[book]))
}
