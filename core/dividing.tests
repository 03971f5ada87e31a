fn divided(width: Length, needs: [Need] = []) -> List<Length> {
  divide(width, gap: 10, least: 200, most: 1000, needs: needs)
}

test "there are as many columns as fit, and what's rounded off is carried" {
  expect divided(640) == [206, 207, 207]
  expect divided(620) == [200, 200, 200]
  expect divided(619) == [304, 305]
  expect divided(200) == [200]
}

test "there are no more columns than the most that's allowed" {
  expect divide(640, gap: 10, least: 200, most: 2, needs: []) == [315, 315]
}

test "a need is held by exact shares, and not by those that are rounded up" {
  expect divided(640, [Need { columns: 1, width: 207 }]).size == 2
  expect divided(640, [Need { columns: 2, width: 423 }]).size == 3
  expect divided(640, [Need { columns: 2, width: 424 }]).size == 2
}

test "a need that spans too many columns has all of them" {
  expect divided(640, [Need { columns: 5, width: 640 }]).size == 3
}

test "a need of no width, with no gaps, sets no limit" {
  expect divide(6, gap: 0, least: 2, most: 9, needs: [Need { columns: 1, width: 0 }]) == [2, 2, 2]
}

test "the largest lengths and spans don't overflow" {
  longest = Int.max_value()
  needs = [Need { columns: 1 << 56, width: longest }]
  expect divide(longest, gap: longest - 2, least: 1, most: 1 << 56, needs: needs) == [1, 1]
  expect divide(longest, gap: longest, least: 1, most: 1 << 56, needs: needs) == [longest]
}
