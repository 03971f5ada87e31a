fn grown(sizes: [Int], weights: [Int], target: Length) -> List<Length> {
  grow_to(List.filled_by(sizes.size, i => Slot { size: sizes[i], weight: weights[i] }), target)
}

test "empty slots grow in proportion to their weights" {
  expect grown([0, 0, 0], [1, 2, 1], 400) == [100, 200, 100]
}

test "rounding loses no unit" {
  expect grown([0, 0, 0], [1, 1, 1], 100) == [33, 33, 34]
  expect grown([0, 0, 0, 0], [1, 1, 1, 1], 2) == [0, 1, 0, 1]
}

test "a slot with no weight keeps its size" {
  expect grown([30, 0], [0, 1], 100) == [30, 70]
  expect grown([30, 5], [0, 0], 100) == [30, 5]
}

test "freezing one oversized slot can make another oversized" {
  expect grown([50, 30, 0], [1, 1, 1], 99) == [50, 30, 19]
}

test "nothing shrinks to meet a small target" { expect grown([50, 30], [1, 1], 10) == [50, 30] }

test "the largest lengths and weights don't overflow" {
  most = Int.max_value()
  expect grown([0, 0], [most, most], most) == [most / 2, most / 2 + 1]
  expect grown([most, most], [1, 1], most) == [most, most]
}

test "pools are compared exactly, however large" {
  most = Int.max_value()
  heavy = Pool { length: most, weight: i128(most) * 1000 }
  expect heavy.is_fuller_than(Pool { ..heavy, weight: heavy.weight + 1 })
  expect not heavy.is_fuller_than(heavy)
  expect Pool { length: most, weight: 1 }.is_fuller_than(heavy)
}

test "no slot grows while another is smaller for its weight" (pairs: List<(u8, u8)>, target: u16) {
  slots = pairs.map(((size, weight)) => Slot { size, weight })
  sizes = grow_to(slots, target)
  for i, slot in slots {
    if sizes[i] == slot.size { continue }

    // Rounding moves each size by less than one unit.
    for j, other in slots {
      expect (sizes[i] - 1) * other.weight < (sizes[j] + 1) * slot.weight
    }
  }
}
