fn need(start: Size, end: Size, length: Length) -> Need { Need { start, end, length } }

test "the fullest need is met first, and the others make do with what it leaves" {
  needs = [need(0, 2, 650), need(1, 3, 1000)]
  expect most_even([1, 1, 1, 1], needs, 1200) == [150, 500, 500, 50]
  expect most_even([1, 1, 1, 1], needs, 0) == [150, 500, 500, 0]
}

test "a need that a fuller one has partly met waits for its new turn" {
  needs = [need(0, 2, 200), need(1, 4, 240), need(3, 5, 150)]
  expect most_even([1, 1, 1, 1, 1], needs, 0) == [100, 100, 65, 75, 75]
}

test "a track with no weight gets nothing" {
  expect most_even([1, 0, 3], [need(0, 2, 10)], 100) == [25, 0, 75]
}

test "thirds that add up to a whole unit aren't rounded down" {
  expect most_even([2, 1, 2, 1], [need(0, 2, 100), need(1, 3, 50), need(3, 4, 7)], 0)
    == [66, 34, 16, 7]
}

test "the largest lengths and weights don't overflow" {
  most = Int.max_value()
  sizes = most_even([most, most, most], [need(0, 2, most), need(1, 3, most)], most)
  expect sizes.all(size => most / 2 <= size <= most / 2 + 1)
}
