import ./track_types { over }

test "the fullest demand is met first, and the others make do with what it leaves" {
  demands = [over(0, 2, 650), over(1, 3, 1000)]
  expect most_even([1, 1, 1, 1], demands, 1200) == [150, 500, 500, 50]
  expect most_even([1, 1, 1, 1], demands, 0) == [150, 500, 500, 0]
}

test "a demand that a fuller one has partly met waits for its new turn" {
  demands = [over(0, 2, 200), over(1, 4, 240), over(3, 5, 150)]
  expect most_even([1, 1, 1, 1, 1], demands, 0) == [100, 100, 65, 75, 75]
}

test "a track with no weight gets nothing" {
  expect most_even([1, 0, 3], [over(0, 2, 10)], 100) == [25, 0, 75]
}

test "thirds that add up to a whole unit aren't rounded down" {
  expect most_even([2, 1, 2, 1], [over(0, 2, 100), over(1, 3, 50), over(3, 4, 7)], 0)
    == [66, 34, 16, 7]
}

test "the largest lengths and weights don't overflow" {
  most = Int.max_value()
  sizes = most_even([most, most, most], [over(0, 2, most), over(1, 3, most)], most)
  expect sizes.all(size => most / 2 <= size <= most / 2 + 1)
}
