// Why no rival gets past every story for less than the floor.

part of floor

// Whether the share of each of the book's stories is no more than an even part of its price.
spec fn fits_in(shares: [Int], book: Book, market: Market) -> Bool {
  needed = book.unowned.count(story => market.lacks(story))
  needed > 0
    and every story in book.unowned { story < shares.size and shares[story] <= book.price / needed }
}

spec fn are_fair(shares: [Int], market: Market) -> Bool {
  shares.size == market.story_count
    and every story, share in shares { share >= 0 and (share == 0 or market.lacks(story)) }
}

// The sum of the first `count` shares, of the stories that are counted.
spec fn shares_of(shares: [Int], count: Int, is_counted: fn(Int) -> Bool) -> Int {
  range_list(0, count).sum(story => if is_counted(story) { shares.get(story) else 0 } else { 0 })
}

proof fn book_pays_its_shares(shares: [Int], book: Book, market: Market, most: Int, count: Int) {
  require are_fair(shares, market), 0 <= count <= shares.size, most >= 0
  require every story in book.unowned { story < shares.size and shares[story] <= most }

  decreases count

  claim shares_of(shares, count, story => book.unowned.any(each => each == story))
    <= most * book.unowned.count(story => story < count and market.lacks(story))

  if count > 0 {
    book_pays_its_shares(shares, book, market, most, count - 1)
    prove book.unowned.count(story => story < count and market.lacks(story))
      == book.unowned.count(story => story < count - 1 and market.lacks(story))
        + book.unowned.count(story => story == count - 1 and market.lacks(story))
  }
}

proof fn rival_pays_its_shares(shares: [Int], rival: Rival, market: Market, count: Int) {
  require are_fair(shares, market), 0 <= count <= market.books.size
  require every book in market.books { fits_in(shares, book, market) }

  decreases count

  claim shares_of(shares, shares.size, story => rival.holds(market, story, count))
    <= rival.total(market, count)

  if count > 0 {
    book = market.books[count - 1]
    needed = book.unowned.count(story => market.lacks(story))
    rival_pays_its_shares(shares, rival, market, count - 1)
    book_pays_its_shares(shares, book, market, book.price / needed, shares.size)
    prove shares_of(shares, shares.size, story => rival.holds(market, story, count))
      <= shares_of(shares, shares.size, story => rival.holds(market, story, count - 1))
        + shares_of(shares, shares.size, story => book.unowned.any(each => each == story))
  }
}

proof fn shares_are_a_floor(shares: [Int], market: Market) {
  require are_fair(shares, market), every book in market.books { fits_in(shares, book, market) }

  claim is_floor(shares.sum(), market)

  prove every rival: Rival {
    if rival.passes_all(market) { shares.sum() <= rival.total(market, market.books.size) }
  } by {
    rival_pays_its_shares(shares, rival, market, market.books.size)
  }
}
