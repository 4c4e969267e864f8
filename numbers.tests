expect merge([1, 3, 5], [0, 3, 4, 9]) == [0, 1, 3, 4, 5, 9]
expect kept_where([1, 2, 4, 5, 7], story => story % 2 == 1) == [1, 5, 7]

test "of books that make each other needless, the earlier ones go" {
  stories: List<List<Size>> = [[0, 1], [0], [1], []]
  expect without_needless([0, 1, 2, 3], 2, book => stories[book]) == [1, 2]
  expect without_needless([3, 2, 1, 0], 2, book => stories[book]) == [0]
}

test "an item is listed once under each of its numbers" {
  lists: List<List<Size>> = [[2, 0, 2], [], [2]]
  expect inverted(lists, 3, list => list) == [[0], [], [0, 2]]
}
