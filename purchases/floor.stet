// The least that everything could cost. That's far quicker to work out than a quote for it.

part proofs/floor

import ./market { Book, Market }
import ./rivals { Rival, is_floor }

// No books have all that the reader lacks for less than this. It splits each book's price among the
// stories that it's needed for, and counts each story at its lowest share.
pub fn price_floor(market: Market) -> Int {
  claim is_floor(result, market)

  var shares = List.filled_by(market.story_count, story => if market.lacks(story) {
    Int(u32.max_value())
  } else {
    0
  })

  for done, book in market.books {
    // The shares of a book's stories come to no more than its price.
    invariant every each in market.books[..done] { fits_in(shares, each, market) }

    share = Int(book.price) / book.unowned.count(story => market.lacks(story))
    for story in book.unowned { shares[story] = min(shares[story], share) }
  }

  proof shares_are_a_floor(shares, market)
  shares.sum()
}
