// Sizes the tracks of one axis. Columns and rows are sized separately, by the same rules.

import ./sharing { Length, Pool, Slot }

pub type Weight = Int where it >= 1

// How a column or a row is sized.
pub type Track =
  | fixed(Length)     // Exactly this size, whatever is in it.
  | fit               // As large as its content needs.
  | fraction(Weight)  // A share of the space that remains, but no less than its content needs.

// The tracks in `start..end`, with the gaps between them, have to hold content of this length.
pub data Demand { start: Size, end: Size, length: Length } where start < end

// What the tracks have to add up to. It's negative if the gaps alone are more than enough.
fn Demand.without_gaps(self, gap: Length) -> i128 { @length - i128(gap) * (@end - @start - 1) }

// Returns each track's size. With no `space` to fill, the fractions are sized by their content.
pub fn size_tracks(
  tracks: [Track],
  gap: Length,
  space: Length?,
  demands: [Demand],
) -> List<Length> {
  proved require every demand in demands { demand.end <= tracks.size }
  claim if succeeds { keeps_fixed(tracks, result) }
  claim if succeeds {
    every demand in demands { is_met(tracks, result, gap, demand) }
  }

  // Fractions leave none of the space unused.
  claim if space is some(length) and tracks.any(track => track is :fraction(_)) {
    succeeds and span_length(result, gap, 0, tracks.size) >= length
  }

  // Spans that cross a fraction come last, since it takes what the fitted tracks leave.
  crossing = demands.filter(demand => crosses_fraction(tracks, demand))
  fitted = demands.filter(demand => not crosses_fraction(tracks, demand))
  var sizes: List<Length> = tracks.map(track => if track is :fixed(size) { size } else { 0 })
  meet_all(tracks, edit sizes, gap, fitted)
  if not tracks.any(track => track is :fraction(_)) { return sizes }

  if space is some(length) {
    fill(tracks, edit sizes, gap, length, crossing)
  } else {
    meet_all(tracks, edit sizes, gap, crossing)
    restore_proportions(tracks, edit sizes, gap, crossing)
  }

  sizes
}

// Gives the fractions what remains of the space, or more if the demands that cross them need it.
fn fill(tracks: [Track], edit sizes: List<Length>, gap: Length, space: Length, crossing: [Demand]) {
  proved require every demand in crossing { demand.end <= tracks.size }
  proved require keeps_fixed(tracks, sizes) and tracks.any(track => track is :fraction(_))
  claim keeps_fixed(tracks, sizes) and none_shrank(old sizes, sizes)
  claim every demand in crossing { is_met(tracks, sizes, gap, demand) }
  claim span_length(sizes, gap, 0, tracks.size) >= space

  // Plain shares are tried first. Meeting the demands rounds once for each of them, and that can
  // add up to more than the space, even where the shares would have held them all.
  whole = Demand { start: 0, end: tracks.size, length: space }
  var shares = copy sizes
  meet(tracks, edit shares, gap, whole)
  if crossing.all(demand => holds(shares, gap, demand)) {
    sizes = shares
  } else {
    meet_all(tracks, edit sizes, gap, crossing)
    meet(tracks, edit sizes, gap, whole)
  }
}

fn holds(sizes: [Length], gap: Length, demand: Demand) -> Bool {
  require demand.end <= sizes.size
  claim result == (span_length(sizes, gap, demand.start, demand.end) >= demand.length)

  var total: i128 = 0
  for size in sizes[demand.start..demand.end] { total += size }
  total >= demand.without_gaps(gap)
}

fn meet_all(tracks: [Track], edit sizes: List<Length>, gap: Length, demands: [Demand]) {
  proved require every demand in demands { demand.end <= tracks.size }
  proved require keeps_fixed(tracks, sizes)
  claim keeps_fixed(tracks, sizes) and none_shrank(old sizes, sizes)
  claim every demand in demands { is_met(tracks, sizes, gap, demand) }

  // Narrow spans go first, so that a wide one adds only what's still missing. The rest of the key
  // keeps the order of the items from affecting the sizes.
  ordered = demands.sorted_by(demand => (demand.end - demand.start, demand.start, demand.length))
  for i, demand in ordered {
    invariant every j in 0..i { is_met(tracks, sizes, gap, ordered[j]) }

    meet(tracks, edit sizes, gap, demand)
  }
}

// Grows a span's fractions until its content fits, or its fitted tracks if it has no fraction.
fn meet(tracks: [Track], edit sizes: List<Length>, gap: Length, demand: Demand) {
  proved require demand.end <= tracks.size and keeps_fixed(tracks, sizes)
  claim keeps_fixed(tracks, sizes) and none_shrank(old sizes, sizes)
  claim is_met(tracks, sizes, gap, demand)
  claim if crosses_fraction(tracks, demand) {
    span_length(sizes, gap, demand.start, demand.end)
      == max(demand.length, span_length(old sizes, gap, demand.start, demand.end))
  }

  count = demand.end - demand.start
  needed = demand.without_gaps(gap)
  if needed <= 0 { return }

  has_fraction = crosses_fraction(tracks, demand)
  slots = List.filled_by(count, i => {
    at = demand.start + i
    Slot { size: sizes[at], weight: growth_weight(tracks[at], has_fraction) }
  })

  sizes[demand.start..demand.end].copy_from(sharing.grow_to(slots, Int(needed)))
}

fn growth_weight(track: Track, span_has_fraction: Bool) -> Int {
  match track {
    :fixed(_) => 0
    :fit => if span_has_fraction { 0 } else { 1 }
    :fraction(weight) => weight
  }
}

fn crosses_fraction(tracks: [Track], demand: Demand) -> Bool {
  tracks[demand.start..demand.end].any(track => track is :fraction(_))
}

// A size or a position doesn't fit in an Int.
pub data Overflow {}

// Grows all the fractions to the rate of the demand that needs the most for its weight. Taking that
// rate from a track's rounded size would multiply the rounding by the other tracks' weights.
fn restore_proportions(tracks: [Track], edit sizes: List<Length>, gap: Length, demands: [Demand]) {
  proved require keeps_fixed(tracks, sizes)
  claim keeps_fixed(tracks, sizes) and none_shrank(old sizes, sizes)

  var fullest = Pool { length: 0, weight: 1 }
  for demand in demands {
    pool = fractions_pool(tracks, sizes, gap, demand) else continue
    if pool.is_fuller_than(fullest) { fullest = pool }
  }

  for i, track in tracks {
    :fraction(weight) = track else continue
    sizes[i] = max(sizes[i], Int.of(fullest.share(weight)) else fail Overflow {})
  }
}

// What a demand needs of its fractions, beyond its gaps and its other tracks.
fn fractions_pool(tracks: [Track], sizes: [Length], gap: Length, demand: Demand) -> Pool? {
  var others: i128 = 0, weight: i128 = 0
  for i in demand.start..demand.end {
    if tracks[i] is :fraction(own) { weight += own } else { others += sizes[i] }
  }

  length = demand.without_gaps(gap) - others
  if length > 0 and weight > 0 { Pool { length: Int(length), weight } } else { none }
}

// The tracks in `start..end`, plus the gaps between them.
pub spec fn span_length(sizes: [Length], gap: Int, start: Int, end: Int) -> Int {
  if 0 <= start < end <= sizes.size { sizes[start..end].sum() + gap * (end - start - 1) } else { 0 }
}

// Every track has a size, and that of a fixed one is as declared.
pub spec fn keeps_fixed(tracks: [Track], sizes: [Length]) -> Bool {
  sizes.size == tracks.size and every i, track in tracks {
    if track is :fixed(size) { sizes[i] == size }
  }
}

// The content fits in its span, unless all of that is fixed.
pub spec fn is_met(tracks: [Track], sizes: [Length], gap: Int, demand: Demand) -> Bool {
  demand.end <= tracks.size
    and ((every i in demand.start..demand.end { tracks[i] is :fixed(_) })
      or span_length(sizes, gap, demand.start, demand.end) >= demand.length)
}

spec fn none_shrank(before: [Length], after: [Length]) -> Bool {
  after.size == before.size and every i, size in before { after[i] >= size }
}
