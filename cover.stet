// Chooses books that fill every gap with the fewest repeats. That's a kind of set cover, which is
// hard in general. But editions mostly bind neighboring stories, so this fills one gap at a time,
// and of the baskets that leave the same work to do, keeps only the cheapest.

part proofs/cover

import ./improve { improve }
import ./numbers { is_ascending, merge }
import ./stock {
  Book, Cost, are_numbered, as_needed, fills_all, has_story, is_cheapest, is_held, repeats_in,
}

// Up to this many stories, a book adds little to the time that it takes to make a basket.
const short_book = 32

pub data Cover {
  // Positions in the list of books.
  chosen: List<Size>,
  // This is false if some baskets were dropped unexplored, so that a cheaper one may exist.
  is_best: Bool,
}

// How a basket was made from one of those for the gap before.
data Step { parent: Size, added: Size? }

// Books that fill all the gaps so far.
data Basket {
  // Their stories that can still affect a later choice, in ascending order.
  ahead: List<Size>,
  cost: Cost,
  step: Step,
}

// For each list of stories ahead, the cheapest way to it that's been found.
type Cheapest = Map<List<Size>, (Cost, Step)>

// Roughly the time and memory that a basket takes, in units of one story.
fn weight_of(ahead: [Size]) -> Int { 32 + ahead.size }

// The most promising basket has the least rank. Of two with as many repeats, the one that has more
// of what's ahead has less left to buy.
fn Basket.rank(self) -> (Int, Int, Int) { (@cost.repeats, -@ahead.size, @cost.books) }

// Each gap has to be in some book, and each book has to have an unowned story. `room` is the total
// weight of the baskets that are kept from one gap to the next, though one is always kept.
pub fn find_cover(books: [Book], gap_count: Size, story_count: Size, room: Size) -> Cover {
  proved require gap_count <= story_count and are_numbered(books, story_count)

  claim if result.is_best { is_cheapest(books, result.chosen, gap_count) }

  suppliers = suppliers_by_story(books, story_count)
  last_use = last_uses(books, suppliers, gap_count)
  var baskets: List<Basket> = [
    Basket { ahead: [], cost: Cost {}, step: Step { parent: 0, added: none } },
  ]
  var history = List<List<Step>>(), is_best = true

  // Whether a basket has been dropped since there was last nothing ahead. So one author's tangle
  // doesn't narrow the search for the next.
  var is_tangled = false
  for gap in 0..gap_count {
    invariant if gap == 0 {
      baskets.size == 1
    } else {
      history.size > 0 and history[history.size - 1].size == baskets.size
    }

    invariant not (is_best and is_tangled)

    // Until one is dropped, each basket stands for real books, and no rival choice beats them all.
    invariant if is_best {
      are_real(baskets, history, Stage { books, last_use, gap })
        and miss_nothing(baskets, Stage { books, last_use, gap }, gap_count)
        and baskets.all_distinct(basket => basket.ahead)
    }

    spec stage = Stage { books, last_use, gap }
    spec before = baskets
    (extended, is_whole) = fill_gap(baskets, gap, books, suppliers[gap], last_use, room)
    baskets = extended
    is_best = is_best and is_whole
    prove if is_best { miss_nothing(baskets, stage.next(), gap_count) } by {
      still_miss_nothing(before, baskets, stage, gap_count)
    }

    if drop_least_promising(edit baskets, room) or not is_whole {
      is_best = false
      is_tangled = true
    }

    if baskets.all(basket => basket.ahead.is_empty()) { is_tangled = false }
    if is_tangled {
      baskets = worth_extending(baskets, gap + 1, books, suppliers[gap + 1], room)
    }

    steps = baskets.map(basket => basket.step)
    prove if is_best { are_real(baskets, history + [steps], stage.next()) } by {
      still_real(before, baskets, history, steps, stage, gap_count)
    }

    history.push(steps)
  }

  if is_best {
    chosen = trace_back(history)
    proof search_ends(baskets, history, Stage { books, last_use, gap: gap_count })
    return Cover { chosen, is_best }
  }

  Cover { chosen: improve(trace_back(history), books, gap_count, story_count), is_best }
}

// Makes the baskets fit in the room, and returns whether any had to go.
fn drop_least_promising(edit baskets: List<Basket>, room: Size) -> Bool {
  claim every basket in baskets { (old baskets).has(basket) }
  claim result or identical(baskets, old baskets)

  if baskets.size <= 1 or baskets.sum(basket => weight_of(basket.ahead)) <= room { return false }

  baskets.sort_by(basket => basket.rank())
  var kept = 1, weight = weight_of(baskets[0].ahead)
  while kept < baskets.size and weight + weight_of(baskets[kept].ahead) <= room {
    weight += weight_of(baskets[kept].ahead)
    kept += 1
  }

  baskets.truncate(kept)
  true
}

// A basket that lacks the next gap is tried with every book that has it. The room holds hundreds of
// small baskets, which takes too long if those books are collected editions. So then only the most
// promising are kept, as many as can be tried in about a room's worth of work.
fn worth_extending(
  take baskets: List<Basket>,
  gap: Size,
  books: [Book],
  suppliers: [Size],
  room: Size,
) -> List<Basket> {
  claim every basket in result { (old baskets).has(basket) }

  work = suppliers.sum(book => max(books[book].unowned.size - short_book, 0))
  if work * baskets.count(basket => basket.ahead.first() != gap) <= room { return baskets }

  baskets.sort_by(basket => basket.rank())
  var kept = List<Basket>(), spent = 0, most_ahead = 0
  for basket in take baskets {
    if basket.ahead.first() != gap {
      // Nor is it worth the time if one with no more repeats has twice as much of what's ahead.
      if spent > room or 2 * basket.ahead.size < most_ahead { continue }
      spent += work
    }

    most_ahead = max(most_ahead, basket.ahead.size)
    kept.push(basket)
  }

  kept
}

// For each story, the books that have it.
fn suppliers_by_story(books: [Book], story_count: Size) -> List<List<Size>> {
  claim result.size == story_count and are_suppliers(result, books)

  var suppliers = List.filled(story_count, List<Size>())
  for position, book in books {
    for done, story in book.unowned {
      invariant every each in 0..story_count {
        every other: Size {
          suppliers[each].has(other)
            == ((other < position and has_story(books, other, each))
              or (other == position and book.unowned[..done].has(each)))
        }
      }

      suppliers[story].push(position)
    }
  }

  suppliers
}

// For each story, a gap after which it no longer matters whether a basket has it. Every basket has
// the gaps that are behind it, and any other story only matters while it could be bought again.
fn last_uses(books: [Book], suppliers: [List<Size>], gap_count: Size) -> List<Size> {
  proved require gap_count <= suppliers.size
    and are_suppliers(suppliers, books)
    and are_numbered(books, suppliers.size)

  claim are_last_uses(result, books, gap_count)

  last_gaps = books.map(book => last_gap(book, gap_count))

  var last_use = List<Size>()
  for story, with_story in suppliers {
    invariant last_use.size == story

    var last: Size = 0
    if story < gap_count {
      last = story
    } else if with_story.size > 1 {
      for done, book in with_story {
        invariant last == 0 or last < gap_count
        invariant every each in with_story[..done] { each < books.size and last_gaps[each] <= last }

        last = max(last, last_gaps[book])
      }
    }

    last_use.push(last)
  }

  last_use
}

fn last_gap(book: Book, gap_count: Size) -> Size {
  proved require is_ascending(book.unowned)

  claim result == 0 or result < gap_count
  claim every story in book.unowned { story >= gap_count or story <= result }

  book.unowned.last_where(story => story < gap_count) else 0
}

// Extends each basket in every way that fills this gap. A story may be in thousands of books, so
// the new baskets are thinned as they're made. The Bool says whether all of them were kept.
fn fill_gap(
  baskets: [Basket],
  gap: Size,
  books: [Book],
  suppliers: [Size],
  last_use: [Size],
  room: Size,
) -> (List<Basket>, Bool) {
  spec stage = Stage { books, last_use, gap }

  proved require are_numbered(books, last_use.size)
  proved require every basket in baskets { is_ascending(basket.ahead) }
  proved require every book: Size { suppliers.has(book) == has_story(books, book, gap) }

  claim result.0.all_distinct(basket => basket.ahead)
  claim every basket in result.0 { is_ascending(basket.ahead) }
  claim all_come_from(result.0, baskets, stage)
  claim if result.1 { all_moves_are_in(result.0, baskets, stage) }

  var cheapest = Cheapest(), is_whole = true, weight_made = 0

  // Once the room is full of baskets with no more repeats than this, one with more isn't made.
  var most_repeats = 0
  for parent, basket in baskets {
    invariant entries_come_from(cheapest, baskets, stage)
    invariant if is_whole { are_matched(cheapest, baskets[..parent], stage) }

    // Thinning takes a sort, so it waits until several rooms' worth has been made.
    if weight_made > 8 * room {
      if thin(edit cheapest, room) {
        is_whole = false
        most_repeats = cheapest.map((_, best) => best.0.repeats).max() else panic("one is kept")
      }

      weight_made = 0
    }

    if basket.ahead.first() == gap {
      ahead = still_ahead(copy basket.ahead, last_use, gap)
      spec before = cheapest
      spec key = ahead
      keep_cheaper(edit cheapest, ahead, basket.cost, Step { parent, added: none })
      proof move_is_kept(
        before,
        cheapest,
        key,
        basket.cost,
        Step { parent, added: none },
        baskets,
        stage,
      )
      continue
    }

    for done, added in suppliers {
      invariant if is_whole { are_matched(cheapest, baskets[..parent], stage) }
      invariant if is_whole {
        every other in suppliers[..done] { is_matched(cheapest, basket, other, stage) }
      }

      if not is_whole and basket.least_repeats_with(books[added], gap) > most_repeats { continue }
      merged = merge(basket.ahead, books[added].unowned)
      cost = basket.cost_with(books[added], gap, merged.size)
      if not is_whole and cost.repeats > most_repeats { continue }
      weight_made += weight_of(merged)
      ahead = still_ahead(merged, last_use, gap)
      spec before = cheapest
      spec key = ahead
      keep_cheaper(edit cheapest, ahead, cost, Step { parent, added })
      proof move_is_kept(before, cheapest, key, cost, Step { parent, added }, baskets, stage)
    }
  }

  (as_baskets(cheapest), is_whole)
}

// Makes the entries fit in the room, and returns whether any had to go.
fn thin(edit cheapest: Cheapest, room: Size) -> Bool {
  claim result or identical(cheapest, old cheapest)
  claim every ahead, best in cheapest {
    any other, was in old cheapest { identical(ahead, other) and identical(best, was) }
  }

  var baskets = as_baskets(copy cheapest)
  if not drop_least_promising(edit baskets, room) { return false }
  kept = Set.of(baskets.map(basket => basket.ahead))
  cheapest.retain((ahead, _) => kept.has(ahead))
  true
}

fn as_baskets(take cheapest: Cheapest) -> List<Basket> {
  claim result.all_distinct(basket => basket.ahead)
  claim lists_entries(result, old cheapest)

  cheapest.into_list().map(((ahead, (cost, step))) => Basket { ahead, cost, step })
}

// Leaves out the stories that no longer matter once this gap is filled.
fn still_ahead(take stories: List<Size>, last_use: [Size], gap: Size) -> List<Size> {
  proved require is_ascending(stories)

  claim is_ascending(result)
  claim every story: Size {
    result.has(story) == ((old stories).has(story) and matters(story, last_use, gap + 1))
  }

  stories.retain(story => last_use[story] > gap)
  stories
}

// This leaves out the book's repeats among the stories ahead, which take longer to count.
fn Basket.least_repeats_with(self, book: Book, gap: Size) -> Int {
  @cost.repeats + book.owned_count + book.unowned.partition_point(story => story < gap)
}

// `merged_size` is the number of different stories in `ahead` and the book together.
fn Basket.cost_with(self, book: Book, gap: Size, merged_size: Size) -> Cost {
  proved require is_ascending(book.unowned)
  proved require merged_size
    == @ahead.size + book.unowned.size - book.unowned.count(story => @ahead.has(story))

  claim result.repeats == @repeats_with(book, gap)

  in_both = @ahead.size + book.unowned.size - merged_size
  Cost {
    repeats: @least_repeats_with(book, gap) + in_both,
    books: @cost.books + 1,
    stories: @cost.stories + book.owned_count + book.unowned.size,
  }
}

fn keep_cheaper(edit cheapest: Cheapest, take ahead: List<Size>, cost: Cost, step: Step) {
  claim keeps_cheaper(old cheapest, cheapest, old ahead, cost, step)

  edit best = cheapest.get_or_insert(ahead, (cost, step))
  if cost < best.0 { best = (cost, step) }
}

// Nothing is ahead of the last gap, so just one basket is left. This returns its books.
fn trace_back(history: [List<Step>]) -> List<Size> {
  claim result == traced(history, 0)
  claim history.size == 0 or history[history.size - 1].size >= 1

  var chosen = List<Size>(), at: Size = 0
  for gap, steps in reverse history {
    invariant traced(history, 0) == traced(history[..gap], at) + chosen.reversed()

    if steps[at].added is some(book) { chosen.push(book) }
    at = steps[at].parent
  }

  chosen.reversed()
}
