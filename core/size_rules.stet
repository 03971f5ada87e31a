// The rules that the tracks' sizes have to keep, in exact shares that aren't rounded. Only claims
// use this module, and none of it runs.

import ./sharing { Pool }
import ./track_types { Demand, Length, Track, modest_length, modest_weight, span_length }

part proofs/size_rules

// Every track has a size, and that of a fixed one is as declared.
pub spec fn keeps_fixed(tracks: [Track], sizes: [Length]) -> Bool {
  sizes.size == tracks.size and every i, track in tracks {
    if track is :fixed(size) { sizes[i] == size }
  }
}

// The content fits in its span, unless all of that is fixed.
pub spec fn is_met(tracks: [Track], sizes: [Length], gap: Int, demand: Demand) -> Bool {
  demand.end <= tracks.size
    and ((every i in demand.start..demand.end { tracks[i] is :fixed(_) })
      or span_length(sizes, gap, demand.start, demand.end) >= demand.length)
}

// The span's tracks add up to the demand's length. There are no gaps here.
pub spec fn holds(sizes: [Length], demand: Demand) -> Bool {
  demand.end <= sizes.size and sizes[demand.start..demand.end].sum() >= demand.length
}

pub spec fn hold_all(sizes: [Length], demands: [Demand]) -> Bool {
  every demand in demands { holds(sizes, demand) }
}

pub spec fn are_modest(tracks: [Track], space: Length?, demands: [Demand]) -> Bool {
  (space else 0) <= modest_length
    and (every track in tracks { track.is_modest() })
    and every demand in demands { demand.length <= modest_length }
}

pub spec fn none_shrank(before: [Length], after: [Length]) -> Bool {
  after.size == before.size and every i, size in before { after[i] >= size }
}

// Tracks with this much weight between them have this much length to share.
pub spec data Rate { length: Int, weight: Int }

pub spec fn rate_of(pool: Pool) -> Rate { Rate { length: pool.length, weight: pool.weight } }

// No fraction gets more at this rate than at the other.
pub spec fn Rate.is_at_most(self, other: Rate) -> Bool {
  @weight <= 0 or @length * other.weight <= other.length * @weight
}

// The size is no more than this weight's share, rounded up.
pub spec fn Rate.allows(self, size: Int, weight: Int) -> Bool {
  @weight > 0 and (size - 1) * @weight < @length * weight
}

// The size is no less than this weight's share, rounded down.
pub spec fn Rate.is_reached_by(self, size: Int, weight: Int) -> Bool {
  (size + 1) * @weight > @length * weight
}

// What the fitted tracks in a demand's span share, after its gaps and fixed tracks.
pub spec fn fit_rate(tracks: [Track], gap: Int, demand: Demand) -> Rate {
  if demand.end > tracks.size { return Rate { length: 0, weight: 0 } }
  span = tracks[demand.start..demand.end]
  Rate {
    length: demand.length - gap * (span.size - 1) - span.sum(track => fixed_size(track)),
    weight: span.count(track => track is :fit),
  }
}

// What the fractions in `start..end` share of a length, after the gaps and the `other` sizes.
pub spec fn fraction_rate(
  tracks: [Track],
  other: [Length],
  gap: Int,
  start: Int,
  end: Int,
  length: Int,
) -> Rate {
  if not (0 <= start < end <= tracks.size) { return Rate { length: 0, weight: 0 } }
  Rate {
    length: length - span_length(other, gap, start, end),
    weight: tracks[start..end].sum(track => fraction_weight(track)),
  }
}

pub spec fn demand_rate(tracks: [Track], other: [Length], gap: Int, demand: Demand) -> Rate {
  fraction_rate(tracks, other, gap, demand.start, demand.end, demand.length)
}

// The sizes, with 0 for each fraction.
pub spec fn without_fractions(tracks: [Track], sizes: [Length]) -> [Length] {
  range_list(0, sizes.size).map(i => if tracks.get(i) is some(:fraction(_)) { 0 } else { sizes[i] })
}

pub spec fn fixed_size(track: Track) -> Int {
  if track is :fixed(size) { size } else { 0 }
}

pub spec fn fraction_weight(track: Track) -> Int {
  if track is :fraction(weight) { weight } else { 0 }
}

pub spec fn has_fraction(tracks: [Track], demand: Demand) -> Bool {
  any i in demand.start..demand.end { tracks.get(i) is some(:fraction(_)) }
}

// Some content lies across this fitted track and no fraction, and its share is this large.
pub spec fn fit_is_needed(
  tracks: [Track],
  gap: Int,
  demands: [Demand],
  at: Int,
  size: Int,
) -> Bool {
  any demand in demands {
    demand.start <= at < demand.end
      and not has_fraction(tracks, demand)
      and fit_rate(tracks, gap, demand).allows(size, 1)
  }
}

// Some content lies across this fraction, and its share is this large.
pub spec fn fraction_is_needed(
  tracks: [Track],
  other: [Length],
  gap: Int,
  demands: [Demand],
  at: Int,
  size: Int,
) -> Bool {
  tracks.get(at) is some(:fraction(weight)) and any demand in demands {
    demand.start <= at < demand.end and demand_rate(tracks, other, gap, demand).allows(size, weight)
  }
}

// The grid ends exactly at the edge of the space, and this fraction has no more than its share.
pub spec fn is_share_of_space(
  tracks: [Track],
  sizes: [Length],
  gap: Int,
  space: Int,
  at: Int,
) -> Bool {
  tracks.get(at) is some(:fraction(weight))
    and sizes.get(at) is some(size)
    and span_length(sizes, gap, 0, tracks.size) == space
    and fraction_rate(tracks, without_fractions(tracks, sizes), gap, 0, tracks.size, space)
      .allows(size, weight)
}

// An item across this track fits exactly, and a later span partly overlaps it. So the track may
// have had to take length that the item's earlier tracks had no room for.
pub spec fn is_pinched(sizes: [Length], gap: Int, demands: [Demand], at: Int) -> Bool {
  any demand in demands {
    demand.start <= at < demand.end <= sizes.size
      and span_length(sizes, gap, demand.start, demand.end) == demand.length
      and any later in demands { demand.start < later.start <= at and demand.end < later.end }
  }
}

// This fraction is no larger than some content makes the fractions, for their weights.
pub spec fn keeps_up_with_content(
  tracks: [Track],
  other: [Length],
  gap: Int,
  demands: [Demand],
  size: Int,
  weight: Int,
) -> Bool {
  any demand in demands { demand_rate(tracks, other, gap, demand).allows(size, weight) }
}

// All that's claimed of an axis's shares.
pub spec fn are_right(
  tracks: [Track],
  sizes: [Length],
  gap: Int,
  space: Length?,
  demands: [Demand],
) -> Bool {
  opaque

  has_no_excess(tracks, sizes, gap, space, demands)
    and if space is some(length) {
      are_plain_if_they_can_be(tracks, sizes, gap, length, demands)
        and overflows_only_if_forced(tracks, sizes, gap, length, demands)
    } else {
      are_in_proportion(tracks, sizes, gap, demands)
    }
}

// No track is larger than its content calls for, or for a fraction, its share of the space. Only
// spans that partly overlap can ask more of a fraction than that.
pub spec fn has_no_excess(
  tracks: [Track],
  sizes: [Length],
  gap: Int,
  space: Length?,
  demands: [Demand],
) -> Bool {
  other = without_fractions(tracks, sizes)
  sizes.size == tracks.size and every at, size in sizes {
    size == 0 or match tracks[at] {
      :fixed(declared) => size == declared
      :fit => fit_is_needed(tracks, gap, demands, at, size)
      :fraction(weight) => if space is some(length) {
        fraction_is_needed(tracks, other, gap, demands, at, size)
          or is_share_of_space(tracks, sizes, gap, length, at)
          or is_pinched(sizes, gap, demands, at)
      } else {
        keeps_up_with_content(tracks, other, gap, demands, size, weight)
      }
    }
  }
}

// If their exact shares of the space would hold all the content, the fractions are within a unit of
// those, and the grid ends exactly at the edge.
pub spec fn are_plain_if_they_can_be(
  tracks: [Track],
  sizes: [Length],
  gap: Int,
  space: Int,
  demands: [Demand],
) -> Bool {
  other = without_fractions(tracks, sizes)
  rate = fraction_rate(tracks, other, gap, 0, tracks.size, space)
  if rate.weight > 0
      and rate.length >= 0
      and every demand in demands { demand_rate(tracks, other, gap, demand).is_at_most(rate) } {
    sizes.size == tracks.size
      and span_length(sizes, gap, 0, tracks.size) == space
      and every at, track in tracks {
        if track is :fraction(weight) {
          rate.allows(sizes[at], weight) and rate.is_reached_by(sizes[at], weight)
        }
      }
  }
}

// If the grid passes the edge of the space, no other sizes for its fractions would hold the content
// in less.
pub spec fn overflows_only_if_forced(
  tracks: [Track],
  sizes: [Length],
  gap: Int,
  space: Int,
  demands: [Demand],
) -> Bool {
  opaque

  length = span_length(sizes, gap, 0, tracks.size)
  length <= space or every resized: List<Length> {
    if without_fractions(tracks, resized) == without_fractions(tracks, sizes)
        and every demand in demands { is_met(tracks, resized, gap, demand) } {
      span_length(resized, gap, 0, tracks.size) >= length
    }
  }
}

// The fractions before track `end` have their share at this rate, rounded down.
pub spec fn Rate.is_followed_up_to(
  self,
  tracks: [Track],
  other: [Length],
  sizes: [Length],
  end: Int,
) -> Bool {
  if not (0 <= end <= min(tracks.size, min(other.size, sizes.size))) { return false }
  shared = sizes[..end].sum() - other[..end].sum()
  due = @length * tracks[..end].sum(track => fraction_weight(track))
  shared * @weight <= due < (shared + 1) * @weight
}

// Every fraction has at least its share at the rate that any content needs.
pub spec fn are_in_proportion(
  tracks: [Track],
  sizes: [Length],
  gap: Int,
  demands: [Demand],
) -> Bool {
  other = without_fractions(tracks, sizes)
  sizes.size == tracks.size and every demand in demands {
    rate = demand_rate(tracks, other, gap, demand)
    every at, track in tracks {
      if rate.weight > 0 and track is :fraction(weight) { rate.is_reached_by(sizes[at], weight) }
    }
  }
}
