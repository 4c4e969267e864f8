// Finds the best purchase among many books, so long as they mostly bind neighboring stories. It
// goes along the stories, and takes or leaves each book as it comes to the first one that the book
// is needed for. Of the baskets that leave the same things ahead, it keeps only those that no other
// matches for less.

part proofs/sweep

import ../numbers { Ascending, kept_where, merge }
import ./market { Book, Cost, Market, Reach, Score, Story, is_within }
import ./prices { is_affordable }
import ./rivals { Rival, is_limit }
import ./scores { Scored }

// A basket's books, with the last first. Baskets share the ones that they have in common.
data Link { book: Size, earlier: Frozen<Link>? }

// Some of the books so far. Its reach is among the stories that have been passed.
data Basket { score: Score = Score {}, last: Frozen<Link>? = none }

// All that a later step needs to know about a basket.
type Ahead {
  // Its stories that are still to be passed, or that a later book would repeat.
  held: Ascending = [],
  // The stories still to be passed that come directly after one that it can't get past.
  blocked: Ascending = [],
}

data Group { ahead: Ahead, baskets: List<Basket> }

// Limits on the weight of the baskets: at one step, which bounds memory, and over all steps, which
// bounds time.
pub data Effort { room: Int, work: Int }

// Returns the best purchase, or none if that would take more than this effort. It's quickest if the
// books are sorted by the first story that they're needed for.
pub fn sweep(market: Market, effort: Effort) -> Scored? {
  claim if result is some(best) { is_limit(best.score, market) }

  ends = book_ends(market)
  var groups: List<Group> = [Group { ahead: Ahead {}, baskets: [Basket {}] }]
  var story: Size = 0, book: Size = 0, work = 0
  while story < market.stories.size {
    invariant story <= market.stories.size and book <= market.books.size

    // Whatever a rival buys, some basket has done as well so far, and is as well placed.
    invariant miss_nothing(groups, Stage { market, story, book })

    is_book_next = market.lacks(story) and book < ends[story]
    added = if is_book_next {
      market.books[book].unowned.size
    } else {
      market.stories[story].later.size
    }

    weight = groups.sum(group => group.weight() + added)
    work += weight
    if weight > effort.room or work > effort.work { return none }

    if is_book_next {
      groups = take_or_leave(groups, market, book, proof_only(story))
      book += 1
    } else {
      groups = all_past(groups, market, story, proof_only(book))
      story += 1
    }

    groups = compacted(groups, market, ends, story, book)
  }

  best = best_basket(groups)
  Scored { books: best.books(), score: best.score }
}

fn take_or_leave(
  take groups: List<Group>,
  market: Market,
  book: Size,
  story: ProofOnly<Size>,
) -> List<Group> {
  spec stage = Stage { market, story, book }

  proved require book < market.books.size and miss_nothing(groups, stage)

  claim miss_nothing(result, Stage { ..stage, book: book + 1 })

  taken = groups.map(group => group.with_book(book, market))
  prove every rival: Rival {
    if rival.is_allowed(market) {
      any group in groups + taken { group.keeps_up(rival, Stage { ..stage, book: book + 1 }) }
    }
  } by {
    if groups.find_where(group => group.keeps_up(rival, stage)) is some(at) {
      book_is_matched(groups[at], taken[at], rival, stage)
    }
  }

  groups + taken
}

fn all_past(
  take groups: List<Group>,
  market: Market,
  story: Size,
  book: ProofOnly<Size>,
) -> List<Group> {
  spec stage = Stage { market, story, book }

  proved require stage.can_pass() and miss_nothing(groups, stage)

  claim miss_nothing(result, Stage { ..stage, story: story + 1 })

  spec before = groups
  var passed = List<Group>()
  for group in take groups { passed.push(group.past(story, market)) }

  prove every rival: Rival {
    if rival.is_allowed(market) {
      any group in passed { group.keeps_up(rival, Stage { ..stage, story: story + 1 }) }
    }
  } by {
    if before.find_where(group => group.keeps_up(rival, stage)) is some(at) {
      story_is_matched(before[at], passed[at], rival, stage)
    }
  }

  passed
}

// For each story, the position after the last book that has it.
fn book_ends(market: Market) -> List<Size> {
  claim every end in result { end <= market.books.size }
  claim every at, book in market.books {
    every story in book.unowned { story < result.size and at < result[story] }
  }

  var ends = List.filled(market.story_count, Size(0))
  for at, book in market.books {
    for story in book.unowned { ends[story] = at + 1 }
  }

  ends
}

// Roughly the time and memory that a group takes, in units of one basket.
fn Group.weight(self) -> Int { 16 + @ahead.held.size + @ahead.blocked.size + @baskets.size }

// Adds the book to each basket that can afford it.
fn Group.with_book(self, at: Size, market: Market) -> Group {
  claim at < market.books.size and result.adds(self, market.books[at], market.budget)

  book = market.books[at]
  held = merge(@ahead.held, book.unowned)
  repeats = book.owned_count + @ahead.held.size + book.unowned.size - held.size
  var baskets = List<Basket>()
  for basket in @baskets {
    if is_within(basket.score.cost.total + book.price, market.budget) {
      baskets.push(basket.with_book(at, book.price, repeats))
    }
  }

  Group { ahead: Ahead { held, blocked: @ahead.blocked }, baskets }
}

fn Basket.with_book(self, book: Size, price: u32, repeats: Int) -> Basket {
  cost = Cost {
    total: @score.cost.total + price,
    repeats: @score.cost.repeats + repeats,
    books: @score.cost.books + 1,
  }

  Basket { score: Score { ..@score, cost }, last: Frozen.of(Link { book, earlier: @last }) }
}

// Counts a story if it's within reach, and otherwise blocks those after it. Every book that has it
// has been taken or left by now.
fn Group.past(take self, at: Size, market: Market) -> Group {
  claim at < market.stories.size and result.follows(old self, market.stories[at], at)

  story = market.stories[at]
  blocked = @ahead.blocked.filter(each => each != at)
  if @ahead.blocked.has(at) or not (story.is_at_hand or @ahead.held.has(at)) {
    return Group {
      ahead: Ahead { held: @ahead.held, blocked: merge(blocked, story.later) },
      baskets: @baskets,
    }
  }

  for edit basket in @baskets {
    basket.score.reach.main += Int(story.is_main)
    basket.score.reach.all += Int(story.is_unread)
  }

  Group { ahead: Ahead { held: @ahead.held, blocked }, baskets: @baskets }
}

// Forgets the held stories that no longer matter, and joins the groups that are then alike.
fn compacted(
  take groups: List<Group>,
  market: Market,
  ends: [Size],
  story: Size,
  book: Size,
) -> List<Group> {
  spec stage = Stage { market, story, book }

  claim if miss_nothing(old groups, stage) { miss_nothing(result, stage) }

  var joined = Map<Ahead, List<Basket>>()
  joined.reserve(groups.size)
  for done, group in take groups {
    invariant every each in (old groups)[..done] { is_joined(each, joined, stage) }

    if group.baskets.is_empty() { continue }
    held = kept_where(
      take group.ahead.held,
      each => (each >= story and market.lacks(each)) or ends[each] > book,
    )
    join(edit joined, Ahead { held, blocked: group.ahead.blocked }, group.baskets)
  }

  spec all = joined
  var kept = List<Group>()
  kept.reserve(joined.size)
  for (ahead, baskets) in take joined.into_list() {
    kept.push(Group { ahead, baskets: thinned(baskets, market.budget) })
  }

  proof nothing_is_lost(old groups, all, kept, stage)
  kept
}

fn join(edit joined: Map<Ahead, List<Basket>>, take ahead: Ahead, take baskets: List<Basket>) {
  claim has_group(joined, old ahead, old baskets)
  claim every key, was in old joined { has_group(joined, key, was) }

  // Most groups are new, and `get_or_insert` would copy each one's key.
  if edit joined.get(ahead) is some(alike) {
    alike.append(baskets)
  } else {
    joined.put(ahead, baskets)
  }
}

// Drops each basket that another can stand in for. The sort puts that one before it.
fn thinned(take baskets: List<Basket>, budget: u64?) -> List<Basket> {
  claim stand_in_for(result, old baskets, budget)

  if baskets.size <= 1 { return baskets }
  baskets.sort_with((a, b) => {
    if budget is none or a.score.cost.total == b.score.cost.total { return a.score.beats(b.score) }
    a.score.cost.total < b.score.cost.total
  })

  var kept = List<Basket>()
  spec sorted = baskets
  for done, basket in take baskets {
    invariant stand_in_for(kept, sorted[..done], budget)

    if kept.last() is some(last)
        and stands_in(last.score, basket.score.reach, basket.score.cost.total, budget) {
      continue
    }

    kept.push(basket)
  }

  kept
}

// Whether a score does as well as this reach and total, whatever is bought later. Without a budget,
// there's no need to save money for that.
fn stands_in(score: Score, reach: Reach, total: Int, budget: u64?) -> Bool {
  (score.reach >= reach and score.cost.total <= total) or (budget is none and score.reach > reach)
}

fn best_basket(groups: [Group]) -> Basket {
  claim every group in groups {
    every basket in group.baskets { not basket.score.beats(result.score) }
  }

  var best = Basket {}
  for group in groups {
    for basket in group.baskets {
      if basket.score.beats(best.score) { best = basket }
    }
  }

  best
}

fn Basket.books(self) -> List<Size> {
  var books = List<Size>(), next = @last
  while next is some(link) {
    books.push(link.book)
    next = link.earlier
  }

  books.reversed()
}
