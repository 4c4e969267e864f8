// Why the cheapest of the numbered books are the cheapest editions in stock.

part of choose

// Whether these are the books in stock that have a gap, each once.
spec fn are_useful(
  editions: Editions,
  useful: [EditionId],
  gaps: Set<StoryId>,
  in_stock: [EditionId],
) -> Bool {
  useful.all_distinct(book => book) and every book: EditionId {
    useful.has(book)
      == (in_stock.has(book) and any story in editions.stories_in(book) { gaps.has(story) })
  }
}

spec fn has_gaps_first(numbered: Set<StoryId>, gap_count: Int, gaps: Set<StoryId>) -> Bool {
  gap_count <= numbered.size
    and every at, story in numbered.keys() { gaps.has(story) == (at < gap_count) }
}

spec fn lists(books_with: Map<StoryId, List<Size>>, story: StoryId, book: Size) -> Bool {
  books_with.get(story) is some(positions) and positions.has(book)
}

// Whether the map says which of the first `count` books have each story.
spec fn indexes(books_with: Map<StoryId, List<Size>>, books: [List<StoryId>], count: Int) -> Bool {
  0 <= count <= books.size
    and every story: StoryId {
      books_with.has(story) == any stories in books[..count] { stories.has(story) }
    }
    and every story: StoryId {
      every book: Size {
        lists(books_with, story, book) == (book < count and books[book].has(story))
      }
    }
}

spec fn is_waiting(waiting: Heap<(Int, StoryId)>, story: StoryId) -> Bool {
  any entry in waiting.items() { entry.1 == story }
}

spec fn is_seen(ordered: Set<StoryId>, waiting: Heap<(Int, StoryId)>, story: StoryId) -> Bool {
  ordered.has(story) or is_waiting(waiting, story)
}

// The `useful` editions, and the `books` that stand for them in the search.
spec data Numbering {
  editions: Editions,
  owned: List<EditionId>,
  useful: List<EditionId>,
  numbered: Set<StoryId>,
  books: List<Book>,
}

spec fn Numbering.is_faithful(self) -> Bool {
  @books.size == @useful.size
    and every story: StoryId {
      @numbered.has(story)
        == (@editions.is_in_any(story, @useful) and not @editions.is_in_any(story, @owned))
    }
    and every at, book in @books { @stands_for(book, @editions.stories_in(@useful[at])) }
}

spec fn Numbering.stands_for(self, book: Book, stories: [StoryId]) -> Bool {
  book.owned_count == stories.count(story => @editions.is_in_any(story, @owned))
    and every number: Size {
      book.unowned.has(number) == (number < @numbered.size and stories.has(@story(number)))
    }
}

spec fn Numbering.story(self, number: Size) -> StoryId { @numbered.keys().get(number) else "" }

spec fn Numbering.ids(self, bought: [Size]) -> [EditionId] {
  bought.map(book => @useful.get(book) else "")
}

proof fn Numbering.holds_the_same(self, bought: [Size]) {
  require @is_faithful(), every book in bought { book < @books.size }

  claim every number: Size {
    if number < @numbered.size {
      is_held(@books, bought, number) == @editions.is_in_any(@story(number), @ids(bought))
    }
  }
}

proof fn Numbering.book_repeats_the_same(self, before: [Size], book: Size) {
  require @is_faithful(), book < @books.size, every each in before { each < @books.size }

  claim @books[book].owned_count
      + @books[book].unowned.count(number => is_held(@books, before, number))
    == repeats_of(@editions, @owned, @ids(before), @useful[book])

  stories = @editions.stories_in(@useful[book])
  numbers = @books[book].unowned
  unowned = numbers.map(number => @story(number))
  prove @stands_for(@books[book], stories)
  prove every number in numbers { number < @numbered.size and stories.has(@story(number)) }
  prove unowned.all_distinct(story => story)
  prove every story in unowned { stories.has(story) }
  prove every story in stories { unowned.has(story) == not @editions.is_in_any(story, @owned) } by {
    prove @editions.is_in_any(story, @useful)
    if @numbered.position(story) is some(number) {
      prove numbers.has(number) and @story(number) == story
    }
  }

  @editions.lists_once(@useful[book])
  @holds_the_same(before)
  prove numbers.count(number => is_held(@books, before, number))
    == unowned.count(story => stories.has(story) and @editions.is_in_any(story, @ids(before)))
  count_in_both(unowned, stories, story => @editions.is_in_any(story, @ids(before)))
}

proof fn Numbering.repeats_the_same(self, bought: [Size]) {
  require @is_faithful(), every book in bought { book < @books.size }

  decreases bought.size

  claim repeats_in(@books, bought) == repeat_count(@editions, @owned, @ids(bought))

  if bought.last() is some(last) {
    before = bought[..bought.size - 1]
    @repeats_the_same(before)
    @book_repeats_the_same(before, last)
  }
}

// Filling the numbered gaps is the same as filling every gap that the stock can.
proof fn Numbering.fills_the_same(
  self,
  bought: [Size],
  gap_count: Size,
  gaps: Set<StoryId>,
  in_stock: [EditionId],
) {
  require @is_faithful(), every book in bought { book < @books.size }
  require are_useful(@editions, @useful, gaps, in_stock), has_gaps_first(@numbered, gap_count, gaps)
  require every gap in gaps { not @editions.is_in_any(gap, @owned) }

  claim fills_all(@books, bought, gap_count) == is_complete(@editions, @ids(bought), gaps, in_stock)

  @holds_the_same(bought)
  prove every gap in gaps { @editions.is_in_any(gap, in_stock) == @numbered.has(gap) }
  if fills_all(@books, bought, gap_count) {
    prove every gap in gaps {
      @editions.is_in_any(gap, @ids(bought)) == @editions.is_in_any(gap, in_stock)
    } by {
      if @numbered.position(gap) is some(number) {
        prove number < gap_count and @story(number) == gap and is_held(@books, bought, number)
      }
    }
  }
}

proof fn Numbering.cheapest_is_best(
  self,
  chosen: [Size],
  gap_count: Size,
  gaps: Set<StoryId>,
  in_stock: [EditionId],
) {
  require @is_faithful(), is_cheapest(@books, chosen, gap_count), @useful.size <= 1 << 48
  require are_useful(@editions, @useful, gaps, in_stock), has_gaps_first(@numbered, gap_count, gaps)
  require every gap in gaps { not @editions.is_in_any(gap, @owned) }

  claim is_best_choice(@editions, @ids(chosen), @owned, gaps, in_stock)

  @repeats_the_same(chosen)
  prove every rival: List<EditionId> {
    if is_complete(@editions, rival, gaps, in_stock) {
      repeats_in(@books, chosen) <= repeat_count(@editions, @owned, rival)
    }
  } by {
    positions = @positions_of(rival, @useful.size)
    @positions_give_ids(rival, positions)

    useful_part_is_complete(@editions, rival, @ids(positions), @useful, gaps, in_stock)
    @fills_the_same(positions, gap_count, gaps, in_stock)
    needed = as_needed(@books, positions, gap_count)
    fewer_books_repeat_no_more(@editions, @owned, @ids(needed), rival)
  }
}

proof fn useful_part_is_complete(
  editions: Editions,
  all: [EditionId],
  kept: [EditionId],
  useful: [EditionId],
  gaps: Set<StoryId>,
  in_stock: [EditionId],
) {
  require is_complete(editions, all, gaps, in_stock), are_useful(editions, useful, gaps, in_stock)
  require every book: EditionId { kept.has(book) == (all.has(book) and useful.has(book)) }

  claim is_complete(editions, kept, gaps, in_stock)
}

proof fn Numbering.positions_give_ids(self, ids: [EditionId], positions: [Size]) {
  require @useful.size <= 1 << 48
  require every at: Size {
    positions.has(at) == (at < @useful.size and ids.has(@useful[at]))
  }

  claim every book: EditionId {
    @ids(positions).has(book) == (ids.has(book) and @useful.has(book))
  }
}

// The positions, below `count`, of the useful editions that are among these.
spec fn Numbering.positions_of(self, ids: [EditionId], count: Size) -> List<Size> {
  decreases count

  claim result.size <= count
  claim every at: Size {
    result.has(at) == (at < count and at < @useful.size and ids.has(@useful[at]))
  }

  if count == 0 { return [] }
  last: Size = count - 1
  before = @positions_of(ids, last)
  if last < @useful.size and ids.has(@useful[last]) { before + [last] } else { before }
}

proof fn Numbering.order_is_ignored(
  self,
  chosen: [Size],
  sorted: [Size],
  ids: [EditionId],
  gaps: Set<StoryId>,
  in_stock: [EditionId],
) {
  require is_permutation(sorted, chosen),
    chosen.all_distinct(book => book),
    @useful.all_distinct(book => book)
  require ids.size == sorted.size,
    every at, book in sorted { book < @useful.size and ids[at] == @useful[book] }
  require is_best_choice(@editions, @ids(chosen), @owned, gaps, in_stock)

  claim is_best_choice(@editions, ids, @owned, gaps, in_stock)

  fewer_books_repeat_no_more(@editions, @owned, ids, @ids(chosen))
}
