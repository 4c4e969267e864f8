import random

fn book(owned_count: Size, take unowned: List<Size>) -> Book { Book { owned_count, unowned } }

expect merge([1, 3, 5], [0, 3, 4, 9]) == [0, 1, 3, 4, 5, 9]

test "a search that drops baskets says so, and still fills every gap" {
  // Gap 1 is only in a book that has gap 0 too, so the cheap book for gap 0 leads nowhere.
  books = [book(0, [0]), book(1, [0, 1])]
  expect find_cover(books, 2, 2, 1000) == Cover { chosen: [1], is_best: true }
  expect find_cover(books, 2, 2, 1) == Cover { chosen: [1], is_best: false }
}

test "however narrow the search, each book is the only one with some gap" (seed: u64) {
  var rng = random.new(seed)
  stories: List<Size> = [0, 1, 2, 3, 4, 5, 6, 7, 8, 9]
  books = List.filled_by(16, at => {
    var unowned = rng.sample(stories, 3)
    unowned.push_unique(at % 8)
    book(rng.below(3), unowned.sorted())
  })

  chosen = find_cover(books, 8, 10, each(0, 80, 200)).chosen.map(at => books[at].unowned)
  copies = List.filled_by(8, gap => chosen.count(unowned => unowned.has(gap)))
  expect copies.all(count => count >= 1)
  expect chosen.all(unowned => unowned.any(story => story < 8 and copies[story] == 1))
}
