import ./track_types { Overflow, over }

test "a fixed track doesn't stretch, and a fitted one takes its largest content" {
  demands = [over(0, 1, 500), over(1, 2, 70), over(1, 2, 40)]
  expect size_tracks([:fixed(100), :fit, :fit], 10, 1000, demands) == [100, 70, 0]
}

test "fractions share what the other tracks and the gaps leave" {
  tracks: List<Track> = [:fixed(100), :fit, :fraction(1), :fraction(3)]
  expect size_tracks(tracks, 10, 600, [over(1, 2, 70)]) == [100, 70, 100, 300]
}

test "a fraction keeps its content's size, even if that overflows the space" {
  tracks: List<Track> = [:fraction(1), :fraction(1)]
  expect size_tracks(tracks, 0, 100, [over(0, 1, 80)]) == [80, 20]
  expect size_tracks(tracks, 0, 50, [over(0, 1, 80)]) == [80, 0]
  expect size_tracks(tracks, 60, 50, []) == [0, 0]
}

test "with no space to fill, fractions hold their content and keep their proportions" {
  tracks: List<Track> = [:fraction(30), :fraction(70), :fit]
  expect size_tracks(tracks, 5, none, [over(0, 1, 10), over(1, 2, 20)]) == [10, 23, 0]
}

test "with no space to fill, a heavy fraction doesn't multiply what a light one rounded up" {
  expect size_tracks([:fraction(1000), :fraction(1)], 0, none, [over(0, 2, 100)]) == [99, 1]
  expect size_tracks([:fraction(3), :fraction(1)], 0, none, [over(0, 2, 101)]) == [75, 26]
  expect size_tracks([:fraction(1), :fraction(1)], 0, none, [over(0, 2, 101)]) == [50, 51]
  expect size_tracks([:fraction(Int.max_value()), :fraction(1)], 0, none, [over(0, 2, 2)]) == [1, 1]
}

test "a span counts its gaps and fixed tracks, and grows its smallest fitted tracks first" {
  tracks: List<Track> = [:fit, :fixed(20), :fit]
  expect size_tracks(tracks, 10, none, [over(0, 3, 140)]) == [50, 20, 50]
  expect size_tracks(tracks, 10, none, [over(0, 3, 140), over(0, 1, 80)]) == [80, 20, 20]
  expect size_tracks(tracks, 10, none, [over(0, 3, 15)]) == [0, 20, 0]
}

test "a span that crosses a fraction leaves its fitted tracks alone" {
  expect size_tracks([:fit, :fraction(1)], 0, none, [over(0, 2, 300), over(0, 1, 40)]) == [40, 260]
}

test "a fraction takes only what a wider span of fitted tracks leaves" {
  demands = [over(2, 4, 100), over(0, 3, 180)]
  expect size_tracks([:fit, :fit, :fit, :fraction(1)], 0, none, demands) == [60, 60, 60, 40]
}

test "a span doesn't unbalance fractions that could be even" {
  demands = [over(0, 1, 100), over(0, 2, 200)]
  expect size_tracks([:fraction(1), :fraction(1)], 0, 200, demands) == [100, 100]
}

test "rounding for overlapping spans doesn't push the grid past a space that holds them" {
  demands = [over(0, 4, 42), over(4, 6, 21), over(2, 5, 31)]
  expect size_tracks(List.filled(6, Track.fraction(1)), 0, 63, demands) == [10, 11, 10, 11, 10, 11]
}

test "a proportion that no Int can hold is refused" {
  tracks: List<Track> = [:fraction(1), :fraction(Int.max_value())]
  expect size_tracks(tracks, 0, none, [over(0, 1, 2)]) fails Overflow {}
}

test "the order of the demands doesn't matter" (kinds: [u8; 6], spans: List<(u8, u8, u8)>) {
  choices: List<Track> = [:fit, :fit, :fixed(7), :fraction(1), :fraction(3)]
  tracks = kinds.map(kind => choices[kind % 5])
  demands = spans.map(((a, b, length)) => over(min(a % 6, b % 6), max(a % 6, b % 6) + 1, length))
  expect size_tracks(tracks, 2, 200, demands) == size_tracks(tracks, 2, 200, demands.reversed())
}
