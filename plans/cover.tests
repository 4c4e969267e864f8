import random
import ./helpers { book }

test "a search that drops baskets says so, and still fills every gap" {
  // Gap 1 is only in a book that has gap 0 too, so the cheap book for gap 0 leads nowhere.
  books = [book(0, [0]), book(1, [0, 1])]
  expect find_cover(books, 2, 2, 1000) == Cover { chosen: [1], is_best: true }
  expect find_cover(books, 2, 2, 1) == Cover { chosen: [1], is_best: false }
}

test "however narrow the search, each book is the only one with some gap" (seed: u64) {
  var rng = random.new(seed)
  stories: List<Size> = [0, 1, 2, 3, 4, 5, 6, 7, 8, 9]
  books = List.filled_by(16, at => {
    var unowned = rng.sample(stories, 3)
    unowned.push_unique(at % 8)
    book(rng.below(3), unowned.sorted())
  })

  chosen = find_cover(books, 8, 10, each(0, 80, 200)).chosen.map(at => books[at].unowned)
  copies = List.filled_by(8, gap => chosen.count(unowned => unowned.has(gap)))
  expect copies.all(count => count >= 1)
  expect chosen.all(unowned => unowned.any(story => story < 8 and copies[story] == 1))
}

// Twelve stories, of which the first nine are gaps, in books that overlap at random.
fn tangled_books(edit rng: random.Rng) -> List<Book> {
  stories = List.filled_by(12, story => Size(story))
  List.filled_by(rng.between(9, 18), at => {
    count = rng.between(1, 4)
    var unowned = rng.sample(stories, count)
    unowned.push_unique(at % 9)
    book(rng.below(2), unowned.sorted())
  })
}

fn as_bits(book: Book) -> Int { book.unowned.sum(story => 1 << story) }

// Returns the stories that are held after buying one more book, as bits, and the repeats, books and
// stories that have been paid for.
fn after_buying(book: Book, held: Int, paid: (Int, Int, Int)) -> (Int, (Int, Int, Int)) {
  repeats = book.owned_count + book.unowned.count(story => (held >> story) % 2 == 1)
  size = book.owned_count + book.unowned.size
  (held | as_bits(book), (paid.0 + repeats, paid.1 + 1, paid.2 + size))
}

// Takes or leaves each book in turn, and keeps the cheapest way to hold each set of stories.
fn least_paid(books: [Book]) -> (Int, Int, Int)? {
  var cheapest = Map.of_pairs([(0, (0, 0, 0))])
  for book in books {
    for (held, paid) in cheapest.map((bits, cost) => after_buying(book, bits, cost)) {
      cheapest[held] = min(paid, cheapest.get(held) else paid)
    }
  }

  cheapest.filter_map((held, paid) => if held % 512 == 511 { paid } else { none }).min()
}

fn paid_for(books: [Book], chosen: [Size]) -> (Int, Int, Int) {
  var basket = (0, (0, 0, 0))
  for at in chosen { basket = after_buying(books[at], basket.0, basket.1) }
  expect basket.0 % 512 == 511
  basket.1
}

test "whatever the room, is_best is only set on the cheapest books" (seed: u64) {
  var rng = random.new(seed)
  books = tangled_books(edit rng)
  least = least_paid(books)

  // This closes in on the room in which the baskets just fit, and tries both sides of it.
  var too_little = -1, enough = 1 << 17
  expect find_cover(books, 9, 12, enough).is_best
  while enough - too_little > 1 {
    room = (too_little + enough) / 2
    cover = find_cover(books, 9, 12, room)
    paid = paid_for(books, cover.chosen)
    expect not cover.is_best or paid == least
    if cover.is_best { enough = room } else { too_little = room }
  }

  for room in [0, 80, 120, 200, 400] {
    cover = find_cover(books, 9, 12, room)
    expect cover.is_best == (room >= enough)
    expect not cover.is_best or paid_for(books, cover.chosen) == least
  }
}

test "whatever the room, no one book with every gap has fewer repeats" (seed: u64) {
  var rng = random.new(seed)
  var books = tangled_books(edit rng)
  for _ in 0..rng.between(1, 3) {
    stories = List.filled_by(12, story => Size(story)).filter(story => story < 9 or rng.chance(0.5))
    books.insert(rng.below(books.size), book(rng.below(4), stories))
  }

  (repeats, _, _) = paid_for(books, find_cover(books, 9, 12, each(0, 80, 200)).chosen)
  for complete in books {
    expect as_bits(complete) % 512 != 511 or repeats <= complete.owned_count
  }
}

// Renumbers tangled books, so that their gaps and their other stories start at these numbers.
fn moved(books: [Book], first_gap: Size, first_other: Size) -> List<Book> {
  books.map(
    each => book(
      each.owned_count,
      each.unowned.map(
        story => Size(if story < 9 { first_gap + story } else { first_other + story - 9 })
      ),
    )
  )
}

test "whatever the room, books that share no story don't affect each other's choice" (seed: u64) {
  var rng = random.new(seed)
  first = tangled_books(edit rng)
  second = tangled_books(edit rng)
  room = each(0, 80, 200)

  together = find_cover(moved(first, 0, 18) + moved(second, 9, 21), 18, 24, room).chosen
  of_first = together.filter(at => at < first.size)
  of_second = together.filter(at => at >= first.size).map(at => Size(at - first.size))
  expect paid_for(first, of_first) == paid_for(first, find_cover(first, 9, 12, room).chosen)
  expect paid_for(second, of_second) == paid_for(second, find_cover(second, 9, 12, room).chosen)
}

test "is_best is cleared as soon as one basket is dropped" {
  // After gap 0, the baskets weigh 32 and 33. The second has a repeat, but it leads to the fewest.
  books = [book(0, [0]), book(1, [0, 1]), book(2, [1]), book(0, [2])]
  expect find_cover(books, 3, 3, 65) == Cover { chosen: [1, 3], is_best: true }
  expect not find_cover(books, 3, 3, 64).is_best
}
