// What the proofs mean by a score that no purchase in a market beats.

import ./market { Market, Score }
import ./prices { is_affordable }

// A flag for each book that someone buys, and for each story that they get past.
pub spec data Rival { books: List<Bool>, stories: List<Bool> }

pub spec fn Rival.buys(self, book: Int) -> Bool { @books.get(book) == true }

pub spec fn Rival.passes(self, story: Int) -> Bool { @stories.get(story) == true }

// Whether it only gets past stories that it has, and only after those before them.
pub spec fn Rival.is_possible(self, market: Market) -> Bool {
  every at, story in market.stories {
    if @passes(at) { story.is_at_hand or @holds(market, at, market.books.size) }
  }
    and every at, story in market.stories {
      every later in story.later { @passes(at) or not @passes(later) }
    }
}

// Whether it gets this story from one of the first `count` books.
pub spec fn Rival.holds(self, market: Market, story: Int, count: Int) -> Bool {
  any at, book in market.books {
    at < count and @buys(at) and book.unowned.any(each => each == story)
  }
}

// What it pays for the first `count` books.
pub spec fn Rival.total(self, market: Market, count: Int) -> Int {
  claim result >= 0

  range_list(0, count).sum(book => if @buys(book) { market.price_of(book) } else { 0 })
}

// How many main stories it reaches, among the first `count` stories.
pub spec fn Rival.main_reach(self, market: Market, count: Int) -> Int {
  range_list(0, count).count(story => @passes(story) and market.stories.get(story)?.is_main == true)
}

pub spec fn Rival.reach(self, market: Market, count: Int) -> Int {
  range_list(0, count)
    .count(story => @passes(story) and market.stories.get(story)?.is_unread == true)
}

pub spec fn Rival.is_allowed(self, market: Market) -> Bool {
  @is_possible(market) and is_affordable(@total(market, market.books.size), market.budget)
}

// Whether it gets further than this score, or as far for less.
pub spec fn Rival.beats(self, score: Score, market: Market) -> Bool {
  (@main_reach(market, market.stories.size), @reach(market, market.stories.size), score.cost.total)
    > (score.reach.main, score.reach.all, @total(market, market.books.size))
}

pub spec fn is_limit(score: Score, market: Market) -> Bool {
  every rival: Rival {
    not (rival.is_allowed(market) and rival.beats(score, market))
  }
}

pub spec fn Rival.passes_all(self, market: Market) -> Bool {
  @is_possible(market) and every story in 0..market.stories.size { @passes(story) }
}

// Whether nobody gets past every story for less than this.
pub spec fn is_floor(total: Int, market: Market) -> Bool {
  every rival: Rival {
    if rival.passes_all(market) { total <= rival.total(market, market.books.size) }
  }
}

// The books that it buys, among the first `count`.
pub spec fn Rival.bought(self, count: Size) -> [Size] {
  decreases count

  claim every book: Size { result.has(book) == (book < count and @buys(book)) }

  if count == 0 { return [] }
  if @buys(count - 1) { @bought(count - 1) + [count - 1] } else { @bought(count - 1) }
}

pub proof fn Rival.pays_for_its_books(self, market: Market, count: Size) {
  decreases count

  claim market.total_of(@bought(count)) == @total(market, count)

  if count > 0 { @pays_for_its_books(market, count - 1) }
}
