import random
import ./helpers { random_market }
import ./scores { best_among, best_of_all }

test "a sweep finds a purchase that's as good as trying them all" (seed: u64) {
  var rng = random.new(seed)
  count = rng.below(11)
  market = random_market(edit rng, count)
  found = sweep(market, Effort { room: 1 << 20, work: 1 << 20 }) else panic("that's enough")
  expect found.score == best_of_all(market).score
  expect best_among(market, [found.books]) == found
}

test "a sweep gives up when it's out of room, or of time" {
  var rng = random.new(1)
  market = Market { ..random_market(edit rng, 10), budget: none }
  expect sweep(market, Effort { room: 100, work: 1 << 20 }) is none
  expect sweep(market, Effort { room: 1 << 20, work: 100 }) is none
}
