// Why a search that drops no basket finds the fewest repeats.
//
// Each basket stands for some books that fill the gaps so far. What a later book repeats depends
// only on what's ahead in the basket, so books that leave the same stories ahead can take each
// other's place. Any rival choice is therefore matched, gap by gap, by a basket with no more
// repeats.

part of cover

spec fn are_suppliers(suppliers: [List<Size>], books: [Book]) -> Bool {
  every story: Size {
    story >= suppliers.size
      or every book: Size { suppliers[story].has(book) == has_story(books, book, story) }
  }
}

// A story that isn't a gap matters up to the last gap of any book that could repeat it.
spec fn is_last_use(last: Size, story: Size, books: [Book], gap_count: Size) -> Bool {
  if story < gap_count { return last == story }
  (last == 0 or last < gap_count) and every book: Size {
    every other: Size {
      if book != other and has_story(books, book, story) and has_story(books, other, story) {
        every gap in books[book].unowned { gap >= gap_count or gap <= last }
      }
    }
  }
}

spec fn are_last_uses(last_use: [Size], books: [Book], gap_count: Size) -> Bool {
  gap_count <= last_use.size and are_numbered(books, last_use.size) and every story: Size {
    story >= last_use.size or is_last_use(last_use[story], story, books, gap_count)
  }
}

// Whether a basket records this story, once `done` gaps are filled.
spec fn matters(story: Size, last_use: [Size], done: Int) -> Bool {
  story < last_use.size and last_use[story] >= done
}

// The search as it comes to a gap, having filled those before it.
spec data Stage { books: List<Book>, last_use: List<Size>, gap: Size }

spec fn Stage.next(self) -> Stage { Stage { ..self, gap: Size.of(@gap + 1) else @gap } }

spec fn Stage.is_open(self, gap_count: Size) -> Bool {
  @gap < gap_count and are_last_uses(@last_use, @books, gap_count)
}

// A move fills one gap. It adds a book that has the gap, or none if the basket has it already.
spec fn Basket.may_add(self, added: Size?, stage: Stage) -> Bool {
  if added is some(book) {
    @ahead.first() != stage.gap and has_story(stage.books, book, stage.gap)
  } else {
    @ahead.first() == stage.gap
  }
}

spec fn Basket.repeats_with(self, book: Book, gap: Size) -> Int {
  @cost.repeats
    + book.owned_count
    + book.unowned.count(story => story < gap)
    + book.unowned.count(story => @ahead.has(story))
}

spec fn Basket.repeats_after(self, added: Size?, stage: Stage) -> Int {
  if added is some(at) and at < stage.books.size {
    @repeats_with(stage.books[at], stage.gap)
  } else {
    @cost.repeats
  }
}

spec fn Basket.leads_to(self, ahead: Ascending, added: Size?, stage: Stage) -> Bool {
  every story: Size {
    ahead.has(story)
      == (matters(story, stage.last_use, stage.gap + 1)
        and (@ahead.has(story) or (added is some(book) and has_story(stage.books, book, story))))
  }
}

// Whether this is what the step's move makes of its parent.
spec fn comes_from(
  ahead: Ascending,
  cost: Cost,
  step: Step,
  before: [Basket],
  stage: Stage,
) -> Bool {
  step.parent < before.size
    and before[step.parent].may_add(step.added, stage)
    and before[step.parent].leads_to(ahead, step.added, stage)
    and cost.repeats == before[step.parent].repeats_after(step.added, stage)
}

spec fn all_come_from(after: [Basket], before: [Basket], stage: Stage) -> Bool {
  every basket in after {
    comes_from(basket.ahead, basket.cost, basket.step, before, stage)
  }
}

// Whether each move is matched by a basket that leaves the same ahead, with no more repeats.
spec fn all_moves_are_in(after: [Basket], before: [Basket], stage: Stage) -> Bool {
  every parent in before {
    every added: Size? {
      if parent.may_add(added, stage) {
        any basket in after {
          parent.leads_to(basket.ahead, added, stage)
            and basket.cost.repeats <= parent.repeats_after(added, stage)
        }
      }
    }
  }
}

// The same two facts, of the map in which the next baskets are collected.
spec fn entries_come_from(cheapest: Cheapest, before: [Basket], stage: Stage) -> Bool {
  every ahead, best in cheapest { comes_from(ahead, best.0, best.1, before, stage) }
}

spec fn is_matched(cheapest: Cheapest, parent: Basket, added: Size?, stage: Stage) -> Bool {
  any ahead, best in cheapest {
    parent.leads_to(ahead, added, stage) and best.0.repeats <= parent.repeats_after(added, stage)
  }
}

spec fn are_matched(cheapest: Cheapest, parents: [Basket], stage: Stage) -> Bool {
  every parent in parents {
    every added: Size? {
      if parent.may_add(added, stage) { is_matched(cheapest, parent, added, stage) }
    }
  }
}

spec fn keeps_cheaper(
  before: Cheapest,
  after: Cheapest,
  ahead: Ascending,
  cost: Cost,
  step: Step,
) -> Bool {
  any key, best in after { identical(key, ahead) and best.0.repeats <= cost.repeats }
    and every key, was in before {
      any other, best in after { identical(key, other) and best.0.repeats <= was.0.repeats }
    }
    and every key, best in after {
      (identical(key, ahead) and identical(best, (cost, step)))
        or any other, was in before { identical(key, other) and identical(best, was) }
    }
}

proof fn move_is_kept(
  before: Cheapest,
  after: Cheapest,
  ahead: Ascending,
  cost: Cost,
  step: Step,
  baskets: [Basket],
  stage: Stage,
) {
  require keeps_cheaper(before, after, ahead, cost, step)
  require comes_from(ahead, cost, step, baskets, stage)
  require entries_come_from(before, baskets, stage)

  claim entries_come_from(after, baskets, stage)
  claim is_matched(after, baskets[step.parent], step.added, stage)
  claim every parent in baskets {
    every added: Size? {
      if is_matched(before, parent, added, stage) { is_matched(after, parent, added, stage) }
    }
  }
}

spec fn lists_entries(baskets: [Basket], cheapest: Cheapest) -> Bool {
  baskets.size == cheapest.size and every at, entry in cheapest.entry_list() {
    identical(baskets[at], Basket { ahead: entry.key, cost: entry.value.0, step: entry.value.1 })
  }
}

// Whether the bought books fill the gaps before the stage's, and leave just these stories ahead.
spec fn stands_for(ahead: Ascending, bought: [Size], stage: Stage) -> Bool {
  every book in bought { book < stage.books.size }
    and bought.all_distinct(book => book)
    and fills_all(stage.books, bought, stage.gap)
    and every story: Size {
      ahead.has(story)
        == (is_held(stage.books, bought, story) and matters(story, stage.last_use, stage.gap))
    }
}

spec fn with_added(bought: [Size], added: Size?) -> [Size] {
  if added is some(book) { bought + [book] } else { bought }
}

// The books of the basket at `at`, among the last in this history.
spec fn traced(history: [List<Step>], at: Size) -> [Size] {
  steps = history.last() else return []
  step = steps.get(at) else return []
  with_added(traced(history[..history.size - 1], step.parent), step.added)
}

// Whether each basket stands for the books that its history gives, and counts their repeats.
spec fn are_real(baskets: [Basket], history: [List<Step>], stage: Stage) -> Bool {
  every at: Size {
    if at < baskets.size {
      stands_for(baskets[at].ahead, traced(history, at), stage)
        and baskets[at].cost.repeats == repeats_in(stage.books, traced(history, at))
    }
  }
}

spec fn can_replace(baskets: [Basket], bought: [Size], stage: Stage) -> Bool {
  any basket in baskets {
    stands_for(basket.ahead, bought, stage)
      and basket.cost.repeats <= repeats_in(stage.books, bought)
  }
}

spec fn miss_nothing(baskets: [Basket], stage: Stage, gap_count: Size) -> Bool {
  every rival: List<Size> {
    if fills_all(stage.books, rival, gap_count) {
      can_replace(baskets, as_needed(stage.books, rival, stage.gap), stage)
    }
  }
}

proof fn first_is_the_gap(ahead: Ascending, bought: [Size], stage: Stage, gap_count: Size) {
  require stage.is_open(gap_count)
  require stands_for(ahead, bought, stage)

  claim every story in ahead { story >= stage.gap }
  claim (ahead.first() == stage.gap) == is_held(stage.books, bought, stage.gap)
}

// What's ahead is all that's needed to count a new book's repeats.
proof fn ahead_is_enough(
  ahead: Ascending,
  bought: [Size],
  book: Size,
  stage: Stage,
  gap_count: Size,
) {
  require stage.is_open(gap_count)
  require stands_for(ahead, bought, stage)
  require has_story(stage.books, book, stage.gap), not is_held(stage.books, bought, stage.gap)

  claim stage.books[book].unowned.count(story => is_held(stage.books, bought, story))
    == stage.books[book].unowned.count(story => story < stage.gap)
      + stage.books[book].unowned.count(story => ahead.has(story))

  prove every story in stage.books[book].unowned {
    if is_held(stage.books, bought, story) and story >= stage.gap {
      matters(story, stage.last_use, stage.gap)
    }
  }
}

// A move does to a basket what buying that book does to the books that it stands for.
proof fn move_is_right(
  parent: Basket,
  bought: [Size],
  added: Size?,
  ahead: Ascending,
  stage: Stage,
  gap_count: Size,
) {
  require stage.is_open(gap_count)
  require stands_for(parent.ahead, bought, stage)
  require parent.may_add(added, stage), parent.leads_to(ahead, added, stage)

  claim stands_for(ahead, with_added(bought, added), stage.next())
  claim parent.repeats_after(added, stage) - parent.cost.repeats
    == repeats_in(stage.books, with_added(bought, added)) - repeats_in(stage.books, bought)

  if added is some(book) {
    ahead_is_enough(parent.ahead, bought, book, stage, gap_count)
  }
}

proof fn still_real(
  before: [Basket],
  after: [Basket],
  history: [List<Step>],
  steps: List<Step>,
  stage: Stage,
  gap_count: Size,
) {
  require stage.is_open(gap_count)
  require are_real(before, history, stage), all_come_from(after, before, stage)
  require steps.size == after.size, every at, basket in after { steps[at] == basket.step }

  claim are_real(after, history + [steps], stage.next())

  prove every at: Size {
    if at < after.size {
      stands_for(after[at].ahead, traced(history + [steps], at), stage.next())
        and after[at].cost.repeats == repeats_in(stage.books, traced(history + [steps], at))
    }
  } by {
    step = after[at].step
    move_is_right(
      before[step.parent],
      traced(history, step.parent),
      step.added,
      after[at].ahead,
      stage,
      gap_count,
    )
  }
}

proof fn still_miss_nothing(before: [Basket], after: [Basket], stage: Stage, gap_count: Size) {
  require stage.is_open(gap_count)
  require miss_nothing(before, stage, gap_count), all_moves_are_in(after, before, stage)

  claim miss_nothing(after, stage.next(), gap_count)

  prove every rival: List<Size> {
    if fills_all(stage.books, rival, gap_count) {
      can_replace(after, as_needed(stage.books, rival, stage.gap + 1), stage.next())
    }
  } by {
    bought = as_needed(stage.books, rival, stage.gap)
    if is_held(stage.books, bought, stage.gap) {
      move_is_matched(before, after, bought, none, stage, gap_count)
    } else if rival.find_where(book => has_story(stage.books, book, stage.gap)) is some(at) {
      move_is_matched(before, after, bought, rival[at], stage, gap_count)
    }
  }
}

proof fn move_is_matched(
  before: [Basket],
  after: [Basket],
  bought: [Size],
  added: Size?,
  stage: Stage,
  gap_count: Size,
) {
  require stage.is_open(gap_count)
  require can_replace(before, bought, stage), all_moves_are_in(after, before, stage)
  require is_held(stage.books, bought, stage.gap) == (added is none)
  require if added is some(book) { has_story(stage.books, book, stage.gap) }

  claim can_replace(after, with_added(bought, added), stage.next())

  if before.first_where(
    basket => stands_for(basket.ahead, bought, stage)
      and basket.cost.repeats <= repeats_in(stage.books, bought)
  ) is some(parent) {
    first_is_the_gap(parent.ahead, bought, stage, gap_count)
    if after.first_where(
      basket => parent.leads_to(basket.ahead, added, stage)
        and basket.cost.repeats <= parent.repeats_after(added, stage)
    ) is some(child) {
      move_is_right(parent, bought, added, child.ahead, stage, gap_count)
    }
  }
}

// Nothing is ahead of the last gap, so one basket stands for every rival.
proof fn search_ends(baskets: [Basket], history: [List<Step>], stage: Stage) {
  require are_last_uses(stage.last_use, stage.books, stage.gap),
    baskets.all_distinct(basket => basket.ahead)
  require are_real(baskets, history, stage), miss_nothing(baskets, stage, stage.gap)
  require baskets.size >= 1, stage.gap > 0 or baskets.size == 1

  claim is_cheapest(stage.books, traced(history, 0), stage.gap)

  // Two baskets would both have nothing ahead, but no two have the same.
  if baskets.size >= 2 {
    prove if baskets[0].ahead.size > 0 { baskets[0].ahead.has(baskets[0].ahead[0]) }
    prove if baskets[1].ahead.size > 0 { baskets[1].ahead.has(baskets[1].ahead[0]) }
  }
}
