import ./helpers { book }

test "books that fit together rank above a larger one that overlaps them" {
  books = [book(0, [0, 1]), book(0, [1, 2, 3, 4]), book(0, [2, 3]), book(0, [4, 5])]
  expect rank_by_share(books, 6, 6)[0] == 1
}

test "a book ranks lower for what's owned, and for padding that another book has" {
  expect rank_by_share([book(0, [0]), book(1, [0])], 1, 1) == [1, 0]
  expect rank_by_share([book(0, [0, 2]), book(0, [1, 3]), book(0, [1, 2])], 2, 4)[0] == 2
}
