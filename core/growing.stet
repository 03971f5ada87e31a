// Grows tracks to hold content, one demand at a time.

import ./sharing { GrowthWeight, Slot }
import ./size_rules {
  fit_is_needed, fraction_is_needed, has_fraction, is_met, keeps_fixed, none_shrank,
  without_fractions,
}
import ./track_types { Demand, Length, Track, span_length }

part proofs/growing

// Meets every demand. A narrow span goes first, so that a wide one adds only what's still missing.
pub fn meet_narrowest_first(
  tracks: [Track],
  edit sizes: List<Length>,
  gap: Length,
  demands: [Demand],
) {
  spec all_cross = every demand in demands { has_fraction(tracks, demand) }
  spec none_cross = every demand in demands { not has_fraction(tracks, demand) }

  proved require every demand in demands { demand.end <= tracks.size }
  proved require keeps_fixed(tracks, sizes)
  claim keeps_fixed(tracks, sizes) and none_shrank(old sizes, sizes)
  claim every demand in demands { is_met(tracks, sizes, gap, demand) }
  claim if none_cross { grew_fits(tracks, old sizes, sizes, gap, demands) }
  claim if all_cross { grew_fractions(tracks, old sizes, sizes, gap, demands) }

  // The rest of the key keeps the order of the items from affecting the sizes.
  ordered = demands.sorted_by(demand => (demand.end - demand.start, demand.start, demand.length))
  for i, demand in ordered {
    invariant every j in 0..i { is_met(tracks, sizes, gap, ordered[j]) }

    meet(tracks, edit sizes, gap, demand)
  }
}

// Grows a span's fractions until its content fits, or its fitted tracks if it has no fraction.
pub fn meet(tracks: [Track], edit sizes: List<Length>, gap: Length, demand: Demand) {
  spec other = without_fractions(tracks, old sizes)

  proved require demand.end <= tracks.size and keeps_fixed(tracks, sizes)
  claim keeps_fixed(tracks, sizes) and none_shrank(old sizes, sizes)
  claim is_met(tracks, sizes, gap, demand)
  claim if any at in demand.start..demand.end { tracks[at] is not :fixed(_) } {
    span_length(sizes, gap, demand.start, demand.end)
      == max(demand.length, span_length(old sizes, gap, demand.start, demand.end))
  }

  claim if span_length(old sizes, gap, demand.start, demand.end) >= demand.length {
    sizes == old sizes
  }

  claim if has_fraction(tracks, demand) { without_fractions(tracks, sizes) == other }
  claim every at, size in sizes {
    size == (old sizes)[at]
      or (demand.start <= at < demand.end and match tracks[at] {
        :fixed(_) => false
        :fit => not has_fraction(tracks, demand)
          and size_rules.fit_rate(tracks, gap, demand).allows(size, 1)
        :fraction(weight) => size_rules.demand_rate(tracks, other, gap, demand).allows(size, weight)
      })
  }

  // Empty fractions that share the whole axis get their plain shares.
  claim if demand.start == 0
      and demand.end == tracks.size
      and old sizes == other
      and has_fraction(tracks, demand) {
    whole = size_rules.demand_rate(tracks, other, gap, demand)
    if whole.length >= 0 {
      every end in 0..=tracks.size { whole.is_followed_up_to(tracks, other, sizes, end) }
    }
  }

  count = demand.end - demand.start
  needed = demand.without_gaps(gap)
  if needed <= 0 { return }

  is_crossing = crosses_fraction(tracks, demand)
  slots = List.filled_by(count, i => {
    at = demand.start + i
    Slot { size: sizes[at], weight: growth_weight(tracks[at], is_crossing) }
  })

  grown = sharing.grow_to(slots, Int(needed))

  spec rate = slots_rate(slots, needed)
  proof slots_have_the_rate(slots, tracks, sizes, gap, demand)

  proof if count == tracks.size and is_crossing and sizes == other and rate.length >= 0 {
    prove every slot in slots { slot.weight == 0 or slot.size == 0 }
    whole_axis_follows_the_rate(slots, tracks, other, demand, grown, rate)
  }

  sizes[demand.start..demand.end].copy_from(grown)
  prove if count == tracks.size { sizes == grown }
  prove every at, size in sizes {
    size == (old sizes)[at]
      or (demand.start <= at < demand.end
        and growth_weight(tracks[at], is_crossing) > 0
        and rate.allows(size, growth_weight(tracks[at], is_crossing)))
  }
}

fn growth_weight(track: Track, span_has_fraction: Bool) -> GrowthWeight {
  match track {
    :fixed(_) => 0
    :fit => if span_has_fraction { 0 } else { 1 }
    :fraction(weight) => weight
  }
}

pub fn crosses_fraction(tracks: [Track], demand: Demand) -> Bool {
  require demand.end <= tracks.size
  claim result == has_fraction(tracks, demand)

  tracks[demand.start..demand.end].any(track => track is :fraction(_))
}

// Only fitted tracks grew, and each no further than some content needs.
spec fn grew_fits(
  tracks: [Track],
  before: [Length],
  after: [Length],
  gap: Int,
  demands: [Demand],
) -> Bool {
  after.size == before.size == tracks.size and every at, size in after {
    size == before[at] or (tracks[at] is :fit and fit_is_needed(tracks, gap, demands, at, size))
  }
}

// Only fractions grew, and each no further than some content needs.
spec fn grew_fractions(
  tracks: [Track],
  before: [Length],
  after: [Length],
  gap: Int,
  demands: [Demand],
) -> Bool {
  other = without_fractions(tracks, before)
  after.size == before.size
    and without_fractions(tracks, after) == other
    and every at, size in after {
      size == before[at] or fraction_is_needed(tracks, other, gap, demands, at, size)
    }
}
