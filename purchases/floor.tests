import random
import ./market { Book, Story }
import ./helpers { random_market }
import ./scores { best_of_all, readable_with }

test "each story that's lacking counts at its lowest share of a book" {
  story = Story { later: [], is_at_hand: false, is_unread: true, is_main: true, reading_turn: 0 }
  market = Market {
    stories: [story, story, story, Story { ..story, is_at_hand: true }],
    story_count: 5,
    books: [
      Book { price: 200, first_offered_at: 0, owned_count: 0, unowned: [0] },
      Book { price: 1000, first_offered_at: 1, owned_count: 1, unowned: [0, 1, 2, 3, 4] },
    ],
    budget: none,
  }

  expect price_floor(market) == 200 + 333 + 333
}

test "no purchase of everything costs less than the floor" (seed: u64) {
  var rng = random.new(seed)
  market = Market { ..random_market(edit rng, 10), budget: none }
  best = best_of_all(market)
  expect readable_with(market, best.books).has(false)
    or best.score.cost.total >= price_floor(market)
}
