// The least that everything could cost. That's far quicker to work out than a quote for it.

import ./market { Market }

// No books have all that the reader lacks for less than this. It splits each book's price among the
// stories that it's needed for, and counts each story at its lowest share.
pub fn price_floor(market: Market) -> Int {
  var shares = List.filled_by(market.story_count, story => if market.lacks(story) {
    Int(u32.max_value())
  } else {
    0
  })

  for book in market.books {
    share = Int(book.price) / book.unowned.count(story => market.lacks(story))
    for story in book.unowned { shares[story] = min(shares[story], share) }
  }

  shares.sum()
}
