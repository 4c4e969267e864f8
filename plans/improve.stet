// Makes up for a search that had to drop baskets, by setting its books against other choices.

import graph { UnionFind }
import ../numbers { without_needless }
import ./greedy { choose_greedily, costs_less_per_gap, fills_more, repeats_less_per_gap }
import ./shares { rank_by_share }
import ./stock { Book, Cost }

// Returns books that fill every gap, and cost no more than the `searched` ones or any rival choice.
pub fn improve(searched: [Size], books: [Book], gap_count: Size, story_count: Size) -> List<Size> {
  // Each rival fills every gap. The last has every book, so just those with large shares are kept.
  rivals = [
    choose_greedily(books, gap_count, story_count, repeats_less_per_gap),
    choose_greedily(books, gap_count, story_count, fills_more),
    choose_greedily(books, gap_count, story_count, costs_less_per_gap),
    rank_by_share(books, gap_count, story_count),
  ]

  var best = needed_for_gaps(searched, books, gap_count)
  for rival in rivals {
    best = best_of_both(best, needed_for_gaps(rival, books, gap_count), books, story_count)
  }

  best
}

// Splits the books of two choices into groups that share no story, and takes each group from the
// choice that's cheaper there. One way of choosing may suit one series, and another the next.
fn best_of_both(first: [Size], second: [Size], books: [Book], story_count: Size) -> List<Size> {
  var bound = UnionFind.new()
  for book in first + second {
    for story in books[book].unowned { _ = bound.union(books[book].unowned[0], story) }
  }

  groups = books.map(book => bound.find(book.unowned[0]))
  first_costs = costs_by_group(first, books, groups, story_count)
  second_costs = costs_by_group(second, books, groups, story_count)
  first.filter(book => first_costs[groups[book]] <= second_costs[groups[book]])
    + second.filter(book => first_costs[groups[book]] > second_costs[groups[book]])
}

// `groups` has each book's group, which is numbered by one of its stories.
fn costs_by_group(chosen: [Size], books: [Book], groups: [Size], story_count: Size) -> List<Cost> {
  var costs = List.filled(story_count, Cost {}), is_held = List.filled(story_count, false)
  for at in chosen {
    book = books[at]
    edit cost = costs[groups[at]]
    cost.repeats += book.owned_count + book.unowned.count(story => is_held[story])
    cost.books += 1
    cost.stories += book.owned_count + book.unowned.size
    for story in book.unowned { is_held[story] = true }
  }

  costs
}

// Drops each book whose gaps are all in others that are left, the earliest first.
fn needed_for_gaps(chosen: [Size], books: [Book], gap_count: Size) -> List<Size> {
  without_needless(
    chosen,
    gap_count,
    book => books[book].unowned.filter(story => story < gap_count),
  )
}
