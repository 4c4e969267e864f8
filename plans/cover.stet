// Chooses books that fill every gap with the fewest repeats. That's a kind of set cover, which is
// hard in general. But editions mostly bind neighboring stories, so this fills one gap at a time,
// and of the baskets that leave the same work to do, keeps only the cheapest. That alone is exact.
// Where it leaves too many baskets, the Beam in beam.stet decides which of them go.

part beam, proofs/cover

import ../numbers { Ascending, inverted, kept_where, merge }
import ./improve { improve }
import ./stock {
  Book, Cost, are_numbered, as_needed, fills_all, has_story, is_cheapest, is_held, repeats_in,
}

pub data Cover {
  // Positions in the list of books.
  chosen: List<Size>,
  // This is false if some baskets were dropped unexplored, so that a cheaper one may exist.
  is_best: Bool,
}

// How a basket was made from one of those for the gap before.
data Step { parent: Size, added: Size? }

// Books that fill all the gaps so far.
data Basket {
  // Their stories that can still affect a later choice.
  ahead: Ascending,
  cost: Cost,
  step: Step,
}

// For each list of stories ahead, the cheapest way to it that's been found.
type Cheapest = Map<Ascending, (Cost, Step)>

// Each gap has to be in some book, and each book has to have an unowned story. `room` is the total
// weight of the baskets that are kept from one gap to the next, though one is always kept.
pub fn find_cover(books: [Book], gap_count: Size, story_count: Size, room: Size) -> Cover {
  proved require gap_count <= story_count and are_numbered(books, story_count)

  claim if result.is_best { is_cheapest(books, result.chosen, gap_count) }

  suppliers = inverted(books, story_count, book => book.unowned)
  last_use = last_uses(books, suppliers, gap_count)
  var baskets: List<Basket> = [
    Basket { ahead: [], cost: Cost {}, step: Step { parent: 0, added: none } },
  ]
  var history = List<List<Step>>(), beam = Beam { room }
  for gap in 0..gap_count {
    invariant if gap == 0 {
      baskets.size == 1
    } else {
      history.size > 0 and history[history.size - 1].size == baskets.size
    }

    // Until one is dropped, each basket stands for real books, and no rival choice beats them all.
    invariant if beam.is_exact() {
      are_real(baskets, history, Stage { books, last_use, gap })
        and miss_nothing(baskets, Stage { books, last_use, gap }, gap_count)
        and baskets.all_distinct(basket => basket.ahead)
    }

    spec stage = Stage { books, last_use, gap }
    spec before = baskets
    baskets = extend_baskets(baskets, gap, books, suppliers[gap], last_use, edit beam)
    beam.narrow(edit baskets, gap + 1, books, suppliers)
    steps = baskets.map(basket => basket.step)
    proof if beam.is_exact() {
      still_miss_nothing(before, baskets, stage, gap_count)
      still_real(before, baskets, history, steps, stage, gap_count)
    }

    history.push(steps)
  }

  chosen = trace_back(history)
  if not beam.is_exact() {
    return Cover { chosen: improve(chosen, books, gap_count, story_count), is_best: false }
  }

  proof search_ends(baskets, history, Stage { books, last_use, gap: gap_count })
  Cover { chosen, is_best: true }
}

// For each story, a gap after which it no longer matters whether a basket has it. Every basket has
// the gaps that are behind it, and any other story only matters while it could be bought again.
fn last_uses(books: [Book], suppliers: [List<Size>], gap_count: Size) -> List<Size> {
  proved require gap_count <= suppliers.size
    and are_suppliers(suppliers, books)
    and are_numbered(books, suppliers.size)

  claim are_last_uses(result, books, gap_count)

  last_gaps = books.map(book => last_gap(book, gap_count))

  var last_use = List<Size>()
  for story, with_story in suppliers {
    invariant last_use.size == story

    var last: Size = 0
    if story < gap_count {
      last = story
    } else if with_story.size > 1 {
      for done, book in with_story {
        invariant last == 0 or last < gap_count
        invariant every each in with_story[..done] { each < books.size and last_gaps[each] <= last }

        last = max(last, last_gaps[book])
      }
    }

    last_use.push(last)
  }

  last_use
}

fn last_gap(book: Book, gap_count: Size) -> Size {
  claim result == 0 or result < gap_count
  claim every story in book.unowned { story >= gap_count or story <= result }

  book.unowned.last_where(story => story < gap_count) else 0
}

// Extends each basket in every way that fills this gap, as far as the beam allows.
fn extend_baskets(
  baskets: [Basket],
  gap: Size,
  books: [Book],
  suppliers: [Size],
  last_use: [Size],
  edit beam: Beam,
) -> List<Basket> {
  spec stage = Stage { books, last_use, gap }

  proved require are_numbered(books, last_use.size)
  proved require every book: Size { suppliers.has(book) == has_story(books, book, gap) }

  claim result.all_distinct(basket => basket.ahead)
  claim all_come_from(result, baskets, stage)
  claim if beam.is_exact() {
    (old beam).is_exact() and all_moves_are_in(result, baskets, stage)
  }

  var cheapest = Cheapest()
  for parent, basket in baskets {
    invariant if beam.is_exact() { are_matched(cheapest, baskets[..parent], stage) }

    beam.make_room(edit cheapest)
    if basket.ahead.first() == gap {
      ahead = still_ahead(copy basket.ahead, last_use, gap)
      keep_cheaper(edit cheapest, ahead, basket.cost, Step { parent, added: none })
      continue
    }

    for done, added in suppliers {
      invariant if beam.is_exact() { are_matched(cheapest, baskets[..parent], stage) }
      invariant if beam.is_exact() {
        every other in suppliers[..done] { is_matched(cheapest, basket, other, stage) }
      }

      (merged, cost) = basket.with_book(books[added], gap, beam) else continue
      beam.count_made(merged)
      ahead = still_ahead(merged, last_use, gap)
      spec before = cheapest
      spec key = ahead
      keep_cheaper(edit cheapest, ahead, cost, Step { parent, added })
      proof move_is_kept(before, cheapest, key, cost, Step { parent, added }, baskets, stage)
    }
  }

  as_baskets(cheapest)
}

fn as_baskets(take cheapest: Cheapest) -> List<Basket> {
  claim result.all_distinct(basket => basket.ahead)
  claim lists_entries(result, old cheapest)

  cheapest.into_list().map(((ahead, (cost, step))) => Basket { ahead, cost, step })
}

// Leaves out the stories that no longer matter once this gap is filled.
fn still_ahead(take stories: Ascending, last_use: [Size], gap: Size) -> Ascending {
  claim every story: Size {
    result.has(story) == ((old stories).has(story) and matters(story, last_use, gap + 1))
  }

  kept_where(stories, story => last_use[story] > gap)
}

// Returns the stories that are ahead or in the book, and the basket's cost once it's added. Returns
// none if the beam doesn't admit that.
fn Basket.with_book(self, book: Book, gap: Size, beam: Beam) -> (Ascending, Cost)? {
  claim result is not none or not beam.is_exact()
  claim if result is some((_, cost)) { cost.repeats == @repeats_with(book, gap) }

  // The repeats among the stories ahead take a merge to count, so the others are tried first.
  var repeats =
    @cost.repeats + book.owned_count + book.unowned.partition_point(story => story < gap)
  if not beam.admits(repeats) { return none }

  merged = merge(@ahead, book.unowned)
  repeats += @ahead.size + book.unowned.size - merged.size
  if not beam.admits(repeats) { return none }

  stories = @cost.stories + book.owned_count + book.unowned.size
  (merged, Cost { repeats, books: @cost.books + 1, stories })
}

fn keep_cheaper(edit cheapest: Cheapest, take ahead: Ascending, cost: Cost, step: Step) {
  claim keeps_cheaper(old cheapest, cheapest, old ahead, cost, step)

  edit best = cheapest.get_or_insert(ahead, (cost, step))
  if cost < best.0 { best = (cost, step) }
}

// Nothing is ahead of the last gap, so just one basket is left. This returns its books.
fn trace_back(history: [List<Step>]) -> List<Size> {
  claim result == traced(history, 0)
  claim history.size == 0 or history[history.size - 1].size >= 1

  var chosen = List<Size>(), at: Size = 0
  for gap, steps in reverse history {
    invariant traced(history, 0) == traced(history[..gap], at) + chosen.reversed()

    if steps[at].added is some(book) { chosen.push(book) }
    at = steps[at].parent
  }

  chosen.reversed()
}
