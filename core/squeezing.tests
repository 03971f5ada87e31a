import ./track_types { over }

test "a track gives back what a later demand made needless" {
  expect squeeze([30, 50, 50], [over(0, 2, 60), over(1, 3, 100)], 120) == [20, 50, 50]
}

test "the track that two demands share grows only as far as the target calls for" {
  demands = [over(0, 2, 100), over(1, 3, 100)]
  expect squeeze([50, 50, 50], demands, 150) == [50, 50, 50]
  expect squeeze([50, 50, 50], demands, 140) == [40, 60, 40]
  expect squeeze([50, 50, 50], demands, each(0, 100)) == [0, 100, 0]
}

test "sizes whose total is beyond an Int can be brought inside one" {
  most = Int.max_value()
  expect squeeze([most, most, most], [over(0, 2, most), over(1, 3, most)], 0) == [0, most, 0]
}
