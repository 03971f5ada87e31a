fn need(start: Size, end: Size, length: Length) -> Need { Need { start, end, length } }

test "a track gives back what a later need made needless" {
  expect squeeze([30, 50, 50], [need(0, 2, 60), need(1, 3, 100)], 120) == [20, 50, 50]
}

test "the track that two needs share grows only as far as the target calls for" {
  needs = [need(0, 2, 100), need(1, 3, 100)]
  expect squeeze([50, 50, 50], needs, 150) == [50, 50, 50]
  expect squeeze([50, 50, 50], needs, 140) == [40, 60, 40]
  expect squeeze([50, 50, 50], needs, each(0, 100)) == [0, 100, 0]
}

test "sizes whose total is beyond an Int can be brought inside one" {
  most = Int.max_value()
  expect squeeze([most, most, most], [need(0, 2, most), need(1, 3, most)], 0) == [0, most, 0]
}
