import random
import ./market { is_within }
import ./helpers { random_market }
import ./scores { readable_with }

fn count_readable(market: Market, books: [Size]) -> Int {
  readable_with(market, books).count(is_readable => is_readable)
}

const no_effort = Effort { room: 0, work: 0 }

test "a quick purchase is within the budget, needs each book, and beats any one book" (seed: u64) {
  var rng = random.new(seed)
  market = random_market(edit rng, 20)
  books = quick_purchase(market, each(no_effort, effort))
  expect is_within(books.sum(book => Int(market.books[book].price)), market.budget)
  for at in 0..books.size {
    expect count_readable(market, books[..at] + books[at + 1..]) < count_readable(market, books)
  }

  score = best_among(market, [books]).score
  for book in 0..20 { expect not best_among(market, [[book]]).score.beats(score) }
}

test "the best book to buy alone is among the opening books" (seed: u64) {
  var rng = random.new(seed)
  market = random_market(edit rng, 20)
  opening = opening_books(market, suppliers_in(market))
  expect best_among(market, opening.map(book => [book])).score
    == best_among(market, List.filled_by(20, book => [Size(book)])).score
}

test "with no budget, a quick purchase reaches all that the books allow" (seed: u64) {
  var rng = random.new(seed)
  count = rng.below(20)
  market = Market { ..random_market(edit rng, count), budget: none }
  expect readable_with(market, quick_purchase(market, each(no_effort, effort)))
    == readable_with(market, List.filled_by(count, book => Size(book)))
}

test "if the main stories can be searched alone, a quick purchase has the most of them" (
  seed: u64,
) {
  var rng = random.new(seed)
  market = random_market(edit rng, 9)
  expect best_among(market, [quick_purchase(market, effort)]).score.reach.main
    == best_of_all(market).score.reach.main
}

// The next stories, once all that these books put within reach is read.
fn stops(market: Market, books: [Size]) -> List<Size> {
  is_readable = readable_with(market, books)
  numbers = List.filled_by(market.stories.size, story => Size(story))
  numbers
    .filter(story => not is_readable[story])
    .filter(
      story => numbers.all(each => is_readable[each] or not market.stories[each].later.has(story))
    )
    .sorted_by(story => market.stories[story].reading_turn)
}

test "a quick purchase gets as far as buying for the first stop that fits, again and again" (
  seed: u64,
) {
  var rng = random.new(seed)
  market = random_market(edit rng, 12)
  by_price = List
    .filled_by(12, book => Size(book))
    .sorted_by(book => market.books[book].first_offered_at)
    .sorted_by(book => market.books[book].price)

  var bought = List<Size>()
  loop {
    spent = bought.sum(book => Int(market.books[book].price))
    book = stops(market, bought)
        .filter_map(stop => by_price.filter(book => market.books[book].unowned.has(stop)).first())
        .first_where(book => is_within(spent + market.books[book].price, market.budget))
      else break
    bought.push(book)
  }

  expect plain_way(market, suppliers_in(market)) == bought
  expect best_among(market, [quick_purchase(market, each(no_effort, effort))]).score.reach
    >= best_among(market, [bought]).score.reach
}
