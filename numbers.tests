expect merge([1, 3, 5], [0, 3, 4, 9]) == [0, 1, 3, 4, 5, 9]
