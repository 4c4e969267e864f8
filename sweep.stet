// Finds the best purchase among many books, so long as they mostly bind neighboring stories. It
// goes along the stories, and takes or leaves each book as it comes to the first one that the book
// is needed for. Of the baskets that leave the same things ahead, it keeps only those that no other
// matches for less.

import ./cover { is_ascending, merge }
import ./market { Cost, Market, Reach, Score, is_within }
import ./scores { Pick }

// A basket's books, with the last first. Baskets share the ones that they have in common.
data Link { book: Size, earlier: Frozen<Link>? }

// Some of the books so far. Its reach is among the stories that have been passed.
data Basket { score: Score = Score {}, last: Frozen<Link>? = none }

// All that a later step needs to know about a basket.
type Ahead {
  // Its stories that are still to be passed, or that a later book would repeat.
  held: List<Size> = [],
  // The stories still to be passed that come directly after one that it can't get past.
  blocked: List<Size> = [],
}
  claim is_ascending(@held) and is_ascending(@blocked)

data Group { ahead: Ahead, baskets: List<Basket> }

// Limits on the weight of the baskets: at one step, which bounds memory, and over all steps, which
// bounds time.
pub data Effort { room: Int, work: Int }

// Returns the best purchase, or none if that would take more than this effort. It's quickest if the
// books are sorted by the first story that they're needed for.
pub fn sweep(market: Market, effort: Effort) -> Pick? {
  ends = book_ends(market)
  var groups: List<Group> = [Group { ahead: Ahead {}, baskets: [Basket {}] }]
  var story: Size = 0, book: Size = 0, work = 0
  while story < market.stories.size {
    is_book_next = market.lacks(story) and book < ends[story]
    added = if is_book_next {
      market.books[book].unowned.size
    } else {
      market.stories[story].later.size
    }

    weight = groups.sum(group => group.weight() + added)
    work += weight
    if weight > effort.room or work > effort.work { return none }

    if is_book_next {
      groups += groups.map(group => group.with_book(book, market))
      book += 1
    } else {
      groups = groups.map(group => group.past(story, market))
      story += 1
    }

    groups = regroup(
      groups,
      market.budget,
      each => ends[each] > book or (each >= story and market.lacks(each)),
    )
  }

  best_basket(groups)
}

// For each story, the position after the last book that has it.
fn book_ends(market: Market) -> List<Size> {
  var ends = List.filled(market.story_count, Size(0))
  for at, book in market.books {
    for story in book.unowned { ends[story] = at + 1 }
  }

  ends
}

// Roughly the time and memory that a group takes, in units of one basket.
fn Group.weight(self) -> Int { 16 + @ahead.held.size + @ahead.blocked.size + @baskets.size }

// Adds the book to each basket that can afford it.
fn Group.with_book(self, at: Size, market: Market) -> Group {
  book = market.books[at]
  held = merge(@ahead.held, book.unowned)
  repeats = book.owned_count + @ahead.held.size + book.unowned.size - held.size
  baskets = @baskets
    .filter(basket => is_within(basket.score.cost.total + book.price, market.budget))
    .map(basket => basket.with_book(at, book.price, repeats))
  Group { ahead: Ahead { held, blocked: @ahead.blocked }, baskets }
}

fn Basket.with_book(self, book: Size, price: u32, repeats: Int) -> Basket {
  cost = Cost {
    total: @score.cost.total + price,
    repeats: @score.cost.repeats + repeats,
    books: @score.cost.books + 1,
  }

  Basket { score: Score { ..@score, cost }, last: Frozen.of(Link { book, earlier: @last }) }
}

// Counts a story if it's within reach, and otherwise blocks those after it. Every book that has it
// has been taken or left by now.
fn Group.past(self, at: Size, market: Market) -> Group {
  story = market.stories[at]
  blocked = @ahead.blocked.filter(each => each != at)
  if @ahead.blocked.has(at) or not (story.is_at_hand or @ahead.held.has(at)) {
    return Group {
      ahead: Ahead { held: @ahead.held, blocked: merge(blocked, story.later) },
      baskets: @baskets,
    }
  }

  baskets = @baskets.map(basket => {
    reach = Reach {
      main: basket.score.reach.main + Int(story.is_main),
      all: basket.score.reach.all + Int(story.is_unread),
    }

    Basket { ..basket, score: Score { ..basket.score, reach } }
  })

  Group { ahead: Ahead { held: @ahead.held, blocked }, baskets }
}

// Forgets the held stories that no longer matter, and joins the groups that are then alike.
fn regroup(take groups: List<Group>, budget: u64?, matters: fn(Size) -> Bool) -> List<Group> {
  var joined = Map<Ahead, List<Basket>>()
  for group in take groups {
    if group.baskets.is_empty() { continue }
    ahead = Ahead { held: group.ahead.held.filter(matters), blocked: group.ahead.blocked }
    joined.get_or_insert(ahead, []).append(group.baskets)
  }

  joined.into_list().map(((ahead, baskets)) => Group { ahead, baskets: thinned(baskets, budget) })
}

// Drops each basket that another can stand in for. The sort puts that one before it.
fn thinned(take baskets: List<Basket>, budget: u64?) -> List<Basket> {
  baskets.sort_with((a, b) => {
    if budget is none or a.score.cost.total == b.score.cost.total { return a.score.beats(b.score) }
    a.score.cost.total < b.score.cost.total
  })

  var kept = List<Basket>()
  for basket in take baskets {
    if kept.last() is some(last)
        and stands_in(last.score, basket.score.reach, basket.score.cost.total, budget) {
      continue
    }

    kept.push(basket)
  }

  kept
}

// Whether a score does as well as this reach and total, whatever is bought later. Without a budget,
// there's no need to save money for that.
fn stands_in(score: Score, reach: Reach, total: Int, budget: u64?) -> Bool {
  (score.reach >= reach and score.cost.total <= total) or (budget is none and score.reach > reach)
}

fn best_basket(groups: [Group]) -> Pick {
  var best = Basket {}
  for group in groups {
    for basket in group.baskets {
      if basket.score.beats(best.score) { best = basket }
    }
  }

  var books = List<Size>(), next = best.last
  while next is some(link) {
    books.push(link.book)
    next = link.earlier
  }

  Pick { books: books.reversed(), score: best.score }
}
