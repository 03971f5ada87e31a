fn divided(width: Length, cards: [Card] = []) -> List<Length> {
  divide(width, gap: 10, least: 200, most: 1000, cards: cards)
}

test "there are as many columns as fit, and what's rounded off is carried" {
  expect divided(640) == [206, 207, 207]
  expect divided(620) == [200, 200, 200]
  expect divided(619) == [304, 305]
  expect divided(200) == [200]
}

test "there are no more columns than the most that's allowed" {
  expect divide(640, gap: 10, least: 200, most: 2, cards: []) == [315, 315]
}

test "a card is held by exact shares, and not by those that are rounded up" {
  expect divided(640, [Card { columns: 1, width: 207 }]).size == 2
  expect divided(640, [Card { columns: 2, width: 423 }]).size == 3
  expect divided(640, [Card { columns: 2, width: 424 }]).size == 2
}

test "a card that spans too many columns has all of them" {
  expect divided(640, [Card { columns: 5, width: 640 }]).size == 3
}

test "a card of no width, with no gaps, sets no limit" {
  expect divide(6, gap: 0, least: 2, most: 9, cards: [Card { columns: 1, width: 0 }]) == [2, 2, 2]
}

test "the largest lengths and spans don't overflow" {
  longest = Int.max_value()
  cards = [Card { columns: 1 << 56, width: longest }]
  expect divide(longest, gap: longest - 2, least: 1, most: 1 << 56, cards: cards) == [1, 1]
  expect divide(longest, gap: longest, least: 1, most: 1 << 56, cards: cards) == [longest]
}
