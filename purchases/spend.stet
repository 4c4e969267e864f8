// A quick purchase, for stock that's too tangled to search.

import ../numbers { inverted, without_needless }
import ./market { Market, is_within }
import ./scores { readable_with }

// Adds to a purchase while it can, and leaves out the books that turn out not to be needed.
pub fn top_up(market: Market, suppliers: [List<Size>], start: [Size]) -> List<Size> {
  bought = spend(market, suppliers, start)
  first = needed_for_reach(market, bought)
  if market.budget is none or first.size == bought.size { return first }

  // The second round spends what the first one's needless books would have cost.
  needed_for_reach(market, spend(market, suppliers, first))
}

// Keeps buying the cheapest book for the first stop whose price fits the money that's left. A stop
// that's too dear stays so, and no book with it is bought later. So one pass along the list will
// do.
pub fn plain_way(market: Market, suppliers: [List<Size>]) -> List<Size> {
  var is_lacking = List.filled_by(market.story_count, story => market.lacks(story))
  var is_blocked = List.filled(market.stories.size, false), bought = List<Size>(), total = 0
  numbers = List.filled_by(market.stories.size, story => Size(story))
  for story in numbers.sorted_by(story => market.stories[story].reading_turn) {
    if is_lacking[story]
        and not is_blocked[story]
        and cheapest(market, suppliers[story]) is some(book)
        and is_within(total + market.books[book].price, market.budget) {
      bought.push(book)
      total += market.books[book].price
      for each in market.books[book].unowned { is_lacking[each] = false }
    }

    if is_lacking[story] or is_blocked[story] {
      for later in market.stories[story].later { is_blocked[later] = true }
    }
  }

  bought
}

// A tie goes to the book that was offered first.
fn cheapest(market: Market, books: [Size]) -> Size? {
  books.min_by(book => (market.books[book].price, market.books[book].first_offered_at))
}

// Returns the books that could be the best one to buy alone. Each has a next story.
pub fn opening_books(market: Market, suppliers: [List<Size>]) -> List<Size> {
  var progress = Progress.new(market, [])
  next = progress.advance(market, suppliers)
  var mains = List.filled(market.books.size, 0), leads_on = List.filled(market.books.size, false)
  for story in next {
    for book in suppliers[story] {
      mains[book] += Int(market.is_main(story))
      if not market.stories[story].later.is_empty() { leads_on[book] = true }
    }
  }

  // Scoring a book takes a pass along the whole list. But if nothing follows its next stories,
  // they're all that it adds, so only the best such book needs a score.
  books = Set.of(next.flat_map(story => suppliers[story])).into_list()
  best_dead_end = books
    .filter(book => not leads_on[book] and is_within(market.books[book].price, market.budget))
    .min_by(
      book => (
        -mains[book],
        -progress.nexts[book],
        market.books[book].price,
        market.books[book].owned_count,
      )
    )
  books.filter(book => leads_on[book] or best_dead_end == book)
}

// For each story, the books that have it.
pub fn suppliers_in(market: Market) -> List<List<Size>> {
  inverted(market.books, market.story_count, book => book.unowned)
}

// What a book would cost, and how many stories that the reader lacks it would bring.
data Deal { book: Size, price: Int, stories: Int }

fn is_better(a: Deal, b: Deal) -> Bool {
  (a.price * b.stories, b.stories, a.book) < (b.price * a.stories, a.stories, b.book)
}

// Keeps taking the book that costs the least for each story, of those that have a next story and
// are within the budget. So without a budget, it only stops when no book has a next story.
fn spend(market: Market, suppliers: [List<Size>], start: [Size]) -> List<Size> {
  var progress = Progress.new(market, start), bought = copy start
  var total = start.sum(book => Int(market.books[book].price))
  var waiting = Heap<Deal>(), was_queued = List.filled(market.books.size, false)
  loop {
    for story in progress.advance(market, suppliers) {
      for book in suppliers[story] {
        if replace(edit was_queued[book], true) { continue }
        waiting.push(progress.deal(market, book), is_better)
      }
    }

    // A deal can only get worse, so it needn't be updated until it seems to be the best.
    deal = waiting.pop(is_better) else return bought
    current = progress.deal(market, deal.book)
    if current.stories == 0 or not is_within(total + deal.price, market.budget) { continue }
    if current != deal {
      waiting.push(current, is_better)
    } else if progress.nexts[deal.book] > 0 {
      bought.push(deal.book)
      total += deal.price
      progress.add(market, deal.book, suppliers)
    } else {
      // Another book has brought its next stories. It waits until it has a new one.
      was_queued[deal.book] = false
    }
  }
}

// How far a reader has got, as books are added.
type Progress {
  // For each story, whether it still takes a book.
  is_lacking: List<Bool>,
  // For each story, how many of those directly before it haven't been got past.
  blockers: List<Int>,
  // For each book, how many of its stories are lacking, and how many of those are next.
  brings: List<Int>,
  nexts: List<Int>,
  // Stories with no blockers, which `advance` has yet to look at.
  ready: List<Size>,
}

fn Progress.new(market: Market, start: [Size]) -> Progress {
  var is_lacking = List.filled_by(market.story_count, story => market.lacks(story))
  for story in start.flat_map(book => market.books[book].unowned) { is_lacking[story] = false }

  var blockers = List.filled(market.stories.size, 0)
  for later in market.stories.flat_map(story => story.later) { blockers[later] += 1 }
  Progress {
    brings: market.books.map(book => book.unowned.count(story => is_lacking[story])),
    nexts: List.filled(market.books.size, 0),
    ready: List
      .filled_by(blockers.size, story => Size(story))
      .filter(story => blockers[story] == 0),
    is_lacking,
    blockers,
  }
}

fn Progress.deal(self, market: Market, book: Size) -> Deal {
  Deal { book, price: market.books[book].price, stories: @brings[book] }
}

fn Progress.add(edit self, market: Market, book: Size, suppliers: [List<Size>]) {
  for story in market.books[book].unowned {
    if not @is_lacking[story] { continue }
    @is_lacking[story] = false
    for other in suppliers[story] { @brings[other] -= 1 }
    if @blockers[story] == 0 {
      @ready.push(story)
      for other in suppliers[story] { @nexts[other] -= 1 }
    }
  }
}

// Gets past all that it can, and returns the stories that have become next.
fn Progress.advance(edit self, market: Market, suppliers: [List<Size>]) -> List<Size> {
  var next = List<Size>()
  while @ready.pop() is some(story) {
    if @is_lacking[story] {
      next.push(story)
      for book in suppliers[story] { @nexts[book] += 1 }
      continue
    }

    for later in market.stories[story].later {
      @blockers[later] -= 1
      if @blockers[later] == 0 { @ready.push(later) }
    }
  }

  next
}

// Drops each book whose stories within reach are all in others that are left, the dearest first.
fn needed_for_reach(market: Market, books: [Size]) -> List<Size> {
  is_readable = readable_with(market, books)
  by_price = books.sorted_by(book => -Int(market.books[book].price))
  without_needless(
    by_price,
    market.stories.size,
    book => market.books[book].unowned.filter(story => market.lacks(story) and is_readable[story]),
  )
}
