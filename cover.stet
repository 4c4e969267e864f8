// Chooses books that fill every gap with the fewest repeats. That's a kind of set cover, which is
// hard in general. But editions mostly bind neighboring stories, so this fills one gap at a time,
// and of the baskets that leave the same work to do, keeps only the cheapest.

import ./greedy { choose_greedily }

// A book in stock. The stories that the customer doesn't own are numbered, and the gaps come first.
pub data Book {
  owned_count: Size,
  // In ascending order.
  unowned: List<Size>,
}

pub data Cover {
  // Positions in the list of books.
  chosen: List<Size>,
  // This is false if some baskets were dropped unexplored, so that a cheaper one may exist.
  is_best: Bool,
}

// The fields are compared in this order.
data Cost { repeats: Int = 0, books: Int = 0, stories: Int = 0 }

Cost is Ordered

// How a basket was made from one of those for the gap before.
data Step { parent: Size, added: Size? }

// Books that fill all the gaps so far.
data Basket {
  // Their stories that can still affect a later choice, in ascending order.
  ahead: List<Size>,
  cost: Cost,
  step: Step,
}

// Roughly the time and memory that a basket takes, in units of one story.
fn Basket.weight(self) -> Int { 32 + @ahead.size }

// Each gap has to be in at least one book. `room` is the total weight of the baskets that are kept
// from one gap to the next, though one is always kept.
pub fn find_cover(books: [Book], gap_count: Size, story_count: Size, room: Size) -> Cover {
  suppliers = suppliers_by_story(books, story_count)
  last_use = last_uses(books, suppliers, gap_count)
  var baskets: List<Basket> = [
    Basket { ahead: [], cost: Cost {}, step: Step { parent: 0, added: none } },
  ]
  var history = List<List<Step>>(), is_best = true
  for gap in 0..gap_count {
    baskets = fill_gap(baskets, gap, books, suppliers[gap], last_use)
    if baskets.size > 1 and baskets.sum(basket => basket.weight()) > room {
      keep_most_promising(edit baskets, room)
      is_best = false
    }

    history.push(baskets.map(basket => basket.step))
  }

  if is_best { return Cover { chosen: trace_back(history), is_best } }

  // The more was dropped, the likelier it is that a greedy choice does better.
  searched = without_needless(trace_back(history), books, gap_count)
  greedy = without_needless(choose_greedily(books, gap_count, story_count), books, gap_count)
  is_greedy_cheaper = cost_of(greedy, books) < cost_of(searched, books)
  Cover { chosen: if is_greedy_cheaper { greedy } else { searched }, is_best }
}

fn cost_of(chosen: [Size], books: [Book]) -> Cost {
  var added = Set<Size>(), stories = 0
  for book in chosen {
    added.extend(books[book].unowned)
    stories += books[book].owned_count + books[book].unowned.size
  }

  Cost { repeats: stories - added.size, books: chosen.size, stories }
}

// Of two baskets with as many repeats, the one that has more of what's ahead has less left to buy.
fn keep_most_promising(edit baskets: List<Basket>, room: Size) {
  baskets.sort_by(basket => (basket.cost.repeats, -basket.ahead.size, basket.cost.books))
  var kept = 1, weight = baskets[0].weight()
  while kept < baskets.size and weight + baskets[kept].weight() <= room {
    weight += baskets[kept].weight()
    kept += 1
  }

  baskets.truncate(kept)
}

// For each story, the books that have it.
fn suppliers_by_story(books: [Book], story_count: Size) -> List<List<Size>> {
  var suppliers = List.filled(story_count, List<Size>())
  for position, book in books {
    for story in book.unowned { suppliers[story].push(position) }
  }

  suppliers
}

// For each story, a gap after which it no longer matters whether a basket has it. Every basket has
// the gaps that are behind it, and any other story only matters while it could be bought again.
fn last_uses(books: [Book], suppliers: [List<Size>], gap_count: Size) -> List<Size> {
  last_gaps = books.map(book => book.unowned.last_where(story => story < gap_count) else 0)
  List.filled_by(suppliers.size, story => {
    if story < gap_count { return story }
    if suppliers[story].size <= 1 { return 0 }
    suppliers[story].map(book => last_gaps[book]).max() else panic("it has suppliers")
  })
}

// Extends each basket in every way that fills this gap.
fn fill_gap(
  baskets: [Basket],
  gap: Size,
  books: [Book],
  suppliers: [Size],
  last_use: [Size],
) -> List<Basket> {
  var cheapest = Map<List<Size>, (Cost, Step)>()
  for parent, basket in baskets {
    if basket.ahead.first() == gap {
      ahead = basket.ahead.filter(story => last_use[story] > gap)
      keep_cheaper(edit cheapest, ahead, basket.cost, Step { parent, added: none })
      continue
    }

    for added in suppliers {
      var ahead = merge(basket.ahead, books[added].unowned)
      cost = basket.cost_with(books[added], gap, ahead.size)
      ahead.retain(story => last_use[story] > gap)
      keep_cheaper(edit cheapest, ahead, cost, Step { parent, added })
    }
  }

  cheapest.into_list().map(((ahead, (cost, step))) => Basket { ahead, cost, step })
}

// `merged_size` is the number of different stories in `ahead` and the book together.
fn Basket.cost_with(self, book: Book, gap: Size, merged_size: Size) -> Cost {
  behind = book.unowned.partition_point(story => story < gap)
  in_both = @ahead.size + book.unowned.size - merged_size
  Cost {
    repeats: @cost.repeats + book.owned_count + behind + in_both,
    books: @cost.books + 1,
    stories: @cost.stories + book.owned_count + book.unowned.size,
  }
}

fn keep_cheaper(
  edit cheapest: Map<List<Size>, (Cost, Step)>,
  take ahead: List<Size>,
  cost: Cost,
  step: Step,
) {
  edit best = cheapest.get_or_insert(ahead, (cost, step))
  if cost < best.0 { best = (cost, step) }
}

// Returns the union of two ascending lists.
fn merge(left: [Size], right: [Size]) -> List<Size> {
  var merged = List<Size>(), at = 0
  merged.reserve(left.size + right.size)
  for story in left {
    while at < right.size and right[at] <= story {
      if right[at] < story { merged.push(right[at]) }
      at += 1
    }

    merged.push(story)
  }

  merged.extend(right[at..])
  merged
}

// Nothing is ahead of the last gap, so just one basket is left. This returns its books.
fn trace_back(history: [List<Step>]) -> List<Size> {
  var chosen = List<Size>(), at = 0
  for _, steps in reverse history {
    if steps[at].added is some(book) { chosen.push(book) }
    at = steps[at].parent
  }

  chosen.reversed()
}

// When baskets were dropped, a later book may have all the gaps that an earlier one was chosen for.
fn without_needless(chosen: [Size], books: [Book], gap_count: Size) -> List<Size> {
  var copies = List.filled(gap_count, 0), needed = List<Size>()
  gaps = chosen.map(book => books[book].unowned.filter(story => story < gap_count))
  for gap in gaps.flat_map(each => each) { copies[gap] += 1 }
  for at, book in chosen {
    if gaps[at].any(gap => copies[gap] == 1) {
      needed.push(book)
    } else {
      for gap in gaps[at] { copies[gap] -= 1 }
    }
  }

  needed
}
