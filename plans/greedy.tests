import ./helpers { book }

test "one repeat among three gaps is better than one among two" {
  expect choose_greedily(
    [book(1, [0, 1]), book(1, [0, 1, 2]), book(1, [2])],
    3,
    3,
    repeats_less_per_gap,
  ) == [1]
}

test "a book is judged by what's held when its turn comes" {
  // Story 4 isn't a gap. The second book looks better than the last two, until the first is taken.
  books = [book(0, [0, 1, 4]), book(0, [2, 3, 4]), book(0, [2]), book(0, [3]), book(0, [4])]
  expect choose_greedily(books, 4, 5, repeats_less_per_gap) == [0, 2, 3]
}

test "of the books that fill the most, the one with the fewest repeats is taken" {
  books = [book(0, [0, 1]), book(2, [0, 1, 2]), book(1, [0, 1, 2]), book(0, [2])]
  expect choose_greedily(books, 3, 3, fills_more) == [2]
}
