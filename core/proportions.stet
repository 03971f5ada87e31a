// Keeps the fractions in proportion where there's no space for them to fill.

import ./sharing { Pool }
import ./size_rules { are_modest, keeps_fixed, none_shrank, without_fractions }
import ./track_types { Demand, Length, Overflow, Track }

// Grows all the fractions to the rate of the demand that needs the most for its weight. Taking that
// rate from a track's rounded size would multiply the rounding by the other tracks' weights.
pub fn restore(tracks: [Track], edit sizes: List<Length>, gap: Length, demands: [Demand]) {
  spec other = without_fractions(tracks, old sizes)

  proved require every demand in demands { demand.end <= tracks.size }
  proved require keeps_fixed(tracks, sizes)
  claim keeps_fixed(tracks, sizes) and none_shrank(old sizes, sizes)
  claim without_fractions(tracks, sizes) == other
  claim if succeeds { size_rules.are_in_proportion(tracks, sizes, gap, demands) }
  claim every at, size in sizes {
    size == (old sizes)[at]
      or size_rules.keeps_up_with_content(
        tracks,
        other,
        gap,
        demands,
        size,
        size_rules.fraction_weight(tracks[at]),
      )
  }

  claim if are_modest(tracks, none, demands) { succeeds }

  fullest = fullest_pool(tracks, sizes, gap, demands)
  spec rate = size_rules.rate_of(fullest)
  for i, track in tracks {
    invariant every at in 0..i {
      if tracks[at] is :fraction(weight) { rate.is_reached_by(sizes[at], weight) }
    }

    :fraction(weight) = track else continue
    sizes[i] = max(sizes[i], Int.of(fullest.share(weight)) else fail Overflow {})
  }
}

fn fullest_pool(tracks: [Track], sizes: [Length], gap: Length, demands: [Demand]) -> Pool {
  spec other = without_fractions(tracks, sizes)

  proved require sizes.size == tracks.size and every demand in demands { demand.end <= tracks.size }
  claim result.length == 0 or any demand in demands {
    size_rules.demand_rate(tracks, other, gap, demand) == size_rules.rate_of(result)
  }

  claim every demand in demands {
    size_rules.demand_rate(tracks, other, gap, demand).is_at_most(size_rules.rate_of(result))
  }

  var fullest = Pool { length: 0, weight: 1 }
  for demand in demands {
    pool = fractions_pool(tracks, sizes, gap, demand) else continue
    if pool.is_fuller_than(fullest) { fullest = pool }
  }

  fullest
}

// What a demand needs of its fractions, beyond its gaps and its other tracks.
pub fn fractions_pool(tracks: [Track], sizes: [Length], gap: Length, demand: Demand) -> Pool? {
  spec other = without_fractions(tracks, sizes)
  spec rate = size_rules.demand_rate(tracks, other, gap, demand)

  require demand.end <= tracks.size == sizes.size
  claim (result is not none) == (rate.length > 0 and rate.weight > 0)
  claim if result is some(pool) { size_rules.rate_of(pool) == rate }

  var others: i128 = 0, weight: i128 = 0
  for i in demand.start..demand.end {
    invariant others == other[demand.start..i].sum()

    if tracks[i] is :fraction(own) { weight += own } else { others += sizes[i] }
  }

  length = demand.without_gaps(gap) - others
  if length > 0 and weight > 0 { Pool { length: Int(length), weight } } else { none }
}
