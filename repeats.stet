// How many repeats a purchase has. That doesn't depend on the order of its books, and leaving some
// out never adds any.

import ./catalog { EditionId, StoryId }
import ./editions { Editions }

// The number of stories in these books that the customer owns, or gets from an earlier one of them.
pub spec fn repeat_count(editions: Editions, owned: [EditionId], bought: [EditionId]) -> Int {
  last = bought.last() else return 0
  before = bought[..bought.size - 1]
  repeat_count(editions, owned, before) + repeats_of(editions, owned, before, last)
}

pub spec fn repeats_of(
  editions: Editions,
  owned: [EditionId],
  before: [EditionId],
  book: EditionId,
) -> Int {
  editions.stories_in(book)
    .count(story => editions.is_in_any(story, owned) or editions.is_in_any(story, before))
}

pub proof fn fewer_books_repeat_no_more(
  editions: Editions,
  owned: [EditionId],
  kept: [EditionId],
  all: [EditionId],
) {
  require kept.all_distinct(book => book), every book in kept { all.has(book) }

  decreases kept.size

  claim repeat_count(editions, owned, kept) <= repeat_count(editions, owned, all)

  if kept.last() is some(last) and all.find(last) is some(at) {
    before = kept[..kept.size - 1]
    fewer_books_repeat_no_more(editions, owned, before, all.without(at))
    any_book_can_be_last(editions, owned, all, at)
    prove every story: StoryId {
      if editions.is_in_any(story, before) { editions.is_in_any(story, all.without(at)) }
    }
  }
}

// Later books repeat as many stories whether the first is bought with them, or is owned already.
pub proof fn first_book_counts_as_owned(
  editions: Editions,
  owned: [EditionId],
  first: EditionId,
  later: [EditionId],
) {
  decreases later.size

  claim repeat_count(editions, owned, [first] + later)
    == repeats_of(editions, owned, [], first) + repeat_count(editions, owned + [first], later)

  if later.last() is some(last) {
    before = later[..later.size - 1]
    first_book_counts_as_owned(editions, owned, first, before)
    prove repeats_of(editions, owned, [first] + before, last)
      == repeats_of(editions, owned + [first], before, last)
  }
}

proof fn any_book_can_be_last(
  editions: Editions,
  owned: [EditionId],
  bought: [EditionId],
  at: Int,
) {
  require 0 <= at < bought.size

  decreases bought.size

  claim repeat_count(editions, owned, bought)
    == repeat_count(editions, owned, bought.without(at))
      + repeats_of(editions, owned, bought.without(at), bought[at])

  before = bought[..bought.size - 1]
  last = bought[bought.size - 1]
  if at < before.size {
    others = before.without(at)
    any_book_can_be_last(editions, owned, before, at)
    prove every story: StoryId {
      editions.is_in_any(story, before) == editions.is_in_any(story, others + [bought[at]])
    }

    two_books_can_swap(editions, owned, others, bought[at], last)
  }
}

proof fn two_books_can_swap(
  editions: Editions,
  owned: [EditionId],
  before: [EditionId],
  a: EditionId,
  b: EditionId,
) {
  claim repeats_of(editions, owned, before, a) + repeats_of(editions, owned, before + [a], b)
    == repeats_of(editions, owned, before, b) + repeats_of(editions, owned, before + [b], a)

  shared_stories_are_added(editions, owned, before, a, b)
  count_in_both(
    editions.stories_in(a),
    editions.stories_in(b),
    story => not (editions.is_in_any(story, owned) or editions.is_in_any(story, before)),
  )
}

proof fn shared_stories_are_added(
  editions: Editions,
  owned: [EditionId],
  before: [EditionId],
  a: EditionId,
  b: EditionId,
) {
  claim repeats_of(editions, owned, before + [a], b)
    == repeats_of(editions, owned, before, b) + editions.stories_in(b).count(
      story => editions.stories_in(a).has(story)
        and not (editions.is_in_any(story, owned) or editions.is_in_any(story, before))
    )
}

// What two lists share can be counted in either of them.
pub proof fn count_in_both(a: [StoryId], b: [StoryId], is_counted: fn(StoryId) -> Bool) {
  require a.all_distinct(story => story), b.all_distinct(story => story)

  decreases a.size

  claim a.count(story => b.has(story) and is_counted(story))
    == b.count(story => a.has(story) and is_counted(story))

  if a.last() is some(last) {
    before = a[..a.size - 1]
    count_in_both(before, b, is_counted)
    prove not before.has(last)
  }
}
