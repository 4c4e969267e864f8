// Why a purchase's lane counts all that anyone could reach with its books.

part of scores

spec fn has_lane(word: u64, lane: Int) -> Bool { 0 <= lane < 64 and ((word >> lane) & 1) == 1 }

spec fn lane_count_in(words: [u64], lane: Int, count: Int, is_counted: fn(Int) -> Bool) -> Int {
  range_list(0, count).count(story => is_counted(story) and has_lane(words.get(story) else 0, lane))
}

// Whether the lane has each story of the books that the rival buys.
spec fn holds_as_much(held: [u64], lane: Int, rival: Rival, market: Market) -> Bool {
  every story in 0..market.stories.size {
    if rival.holds(market, story, market.books.size) {
      story < held.size and has_lane(held[story], lane)
    }
  }
}

spec fn passes_as_much(readable: [u64], lane: Int, rival: Rival) -> Bool {
  every story, word in readable { has_lane(word, lane) or not rival.passes(story) }
}

// Whether no rival who buys just these books beats the score.
spec fn is_limit_for(score: Score, books: [Size], market: Market) -> Bool {
  every rival: Rival {
    if rival.is_allowed(market) and books == rival.bought(market.books.size) {
      not rival.beats(score, market)
    }
  }
}

proof fn lane_is_limit(market: Market, books: [Size], readable: [u64], lane: Int, score: Score) {
  require readable.size == market.stories.size
  require every rival: Rival {
    if rival.is_possible(market) and books == rival.bought(market.books.size) {
      passes_as_much(readable, lane, rival)
    }
  }

  require score.reach.main
    == lane_count_in(readable, lane, readable.size, story => market.is_main(story))
  require score.reach.all
    == lane_count_in(readable, lane, readable.size, story => market.is_unread(story))
  require score.cost.total == market.total_of(books)

  claim is_limit_for(score, books, market)

  prove every rival: Rival {
    if rival.is_allowed(market) and books == rival.bought(market.books.size) {
      not rival.beats(score, market)
    }
  } by {
    rival.pays_for_its_books(market, market.books.size)
    prove rival.main_reach(market, readable.size) <= score.reach.main
    prove rival.reach(market, readable.size) <= score.reach.all
  }
}

spec fn misses_nothing(readable: [u64], held: [u64], lane: Int, market: Market) -> Bool {
  every rival: Rival {
    if rival.is_possible(market) and holds_as_much(held, lane, rival, market) {
      passes_as_much(readable, lane, rival)
    }
  }
}

// A score that's over the budget stands for no rival, and one that's no better is covered already.
proof fn best_stays_limit(best: Score, score: Score, books: [Size], market: Market) {
  require is_limit_for(score, books, market), score.cost.total == market.total_of(books)

  claim if not (is_affordable(score.cost.total, market.budget) and score.beats(best)) {
    is_limit_for(best, books, market)
  }

  prove every rival: Rival {
    market.total_of(rival.bought(market.books.size)) == rival.total(market, market.books.size)
  } by {
    rival.pays_for_its_books(market, market.books.size)
  }
}
