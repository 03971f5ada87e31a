// Carries what's proved of sizes in parts of a unit over to the rounded ones, and from those to the
// tracks with their gaps.

part of evening

// Whatever holds the first demand holds the second.
spec fn covers(demand: Demand, other: Demand) -> Bool {
  demand.start == other.start and demand.end == other.end and demand.length >= other.length
}

spec fn is_in_parts(fine: Demand, demand: Demand, parts: Int) -> Bool {
  fine.start == demand.start and fine.end == demand.end and fine.length == demand.length * parts
}

spec fn is_rounded_up_to(fine: [Length], sizes: [Length], parts: Int, line: Int) -> Bool {
  0 <= line <= min(fine.size, sizes.size)
    and 0 <= fine[..line].sum() + parts / tolerance_divisor - sizes[..line].sum() * parts < parts
}

spec fn are_rounded(fine: [Length], sizes: [Length], parts: Int) -> Bool {
  parts >= 1
    and sizes.size == fine.size
    and every line in 0..=fine.size { is_rounded_up_to(fine, sizes, parts, line) }
}

// Rounding moves a run of tracks by less than a unit.
proof fn run_is_near(fine: [Length], sizes: [Length], parts: Int, start: Int, end: Int) {
  require are_rounded(fine, sizes, parts), 0 <= start <= end <= fine.size
  claim -parts < sizes[start..end].sum() * parts - fine[start..end].sum() < parts

  prove is_rounded_up_to(fine, sizes, parts, start) and is_rounded_up_to(fine, sizes, parts, end)
}

proof fn rounding_keeps_demand(
  fine: [Length],
  sizes: [Length],
  parts: Int,
  demand: Demand,
  fine_demand: Demand,
) {
  require are_rounded(fine, sizes, parts),
    is_in_parts(fine_demand, demand, parts),
    holds(fine, fine_demand)
  claim holds(sizes, demand)
  claim if fine[demand.start..demand.end].sum() == fine_demand.length {
    sizes[demand.start..demand.end].sum() == demand.length
  }

  run_is_near(fine, sizes, parts, demand.start, demand.end)
}

proof fn share_in_units(size: Int, fine: Int, parts: Int, total: Int, length: Int, weight: Int) {
  require parts >= 1, total >= 0, size * parts - fine < parts
  require (fine - 1) * total < length * parts * weight
  claim (size - 1) * total < length * weight

  prove (size - 1) * parts * total <= (fine - 1) * total
}

proof fn rounding_keeps_share(
  weights: [GrowthWeight],
  fine: [Length],
  sizes: [Length],
  parts: Int,
  demand: Demand,
  fine_demand: Demand,
  at: Int,
) {
  require are_rounded(fine, sizes, parts), is_in_parts(fine_demand, demand, parts)
  require 0 <= at < fine.size, allows(weights, fine_demand, at, fine[at])
  claim allows(weights, demand, at, sizes[at])

  run_is_near(fine, sizes, parts, at, at + 1)
  share_in_units(
    sizes[at],
    fine[at],
    parts,
    weights[demand.start..demand.end].sum(),
    demand.length,
    weights[at],
  )
}

proof fn rounding_keeps_needed(
  weights: [GrowthWeight],
  fine: [Length],
  sizes: [Length],
  parts: Int,
  demands: [Demand],
  fine_demands: [Demand],
  at: Int,
) {
  require are_rounded(fine, sizes, parts), fine_demands.size == demands.size
  require every i, demand in demands { is_in_parts(fine_demands[i], demand, parts) }
  require 0 <= at < fine.size, fine[at] == 0 or is_needed(weights, fine_demands, at, fine[at])
  claim sizes[at] == 0 or is_needed(weights, demands, at, sizes[at])

  run_is_near(fine, sizes, parts, at, at + 1)
  if fine_demands.find_where(demand => allows(weights, demand, at, fine[at])) is some(i) {
    rounding_keeps_share(weights, fine, sizes, parts, demands[i], fine_demands[i], at)
  }
}

spec fn is_on_fractions(gapless: Demand, other: [Length], gap: Int, demand: Demand) -> Bool {
  gapless.start == demand.start
    and gapless.end == demand.end
    and gapless.length == max(0, demand.length - span_length(other, gap, demand.start, demand.end))
}

// The sizes are the fractions' `even` ones, and the `other` tracks'.
spec fn are_added(
  tracks: [Track],
  weights: [GrowthWeight],
  other: [Length],
  even: [Length],
  sizes: [Length],
) -> Bool {
  tracks.size == weights.size == other.size == even.size == sizes.size
    and every at, track in tracks {
      weights[at] == size_rules.fraction_weight(track) and sizes[at] == other[at] + even[at]
    }
}

proof fn sums_are_added(
  tracks: [Track],
  weights: [GrowthWeight],
  other: [Length],
  even: [Length],
  sizes: [Length],
  start: Int,
  end: Int,
) {
  require are_added(tracks, weights, other, even, sizes), 0 <= start <= end <= tracks.size
  claim sizes[start..end].sum() == other[start..end].sum() + even[start..end].sum()
  claim weights[start..end].sum()
    == tracks[start..end].sum(track => size_rules.fraction_weight(track))
  decreases end - start

  if start < end {
    sums_are_added(tracks, weights, other, even, sizes, start, end - 1)
  }
}

proof fn fractions_meet_demand(
  tracks: [Track],
  weights: [GrowthWeight],
  other: [Length],
  even: [Length],
  sizes: [Length],
  gap: Length,
  demand: Demand,
  gapless: Demand,
) {
  spec given = even[gapless.start..gapless.end].sum()

  require are_added(tracks, weights, other, even, sizes), demand.end <= tracks.size
  require is_on_fractions(gapless, other, gap, demand), given >= gapless.length

  claim span_length(sizes, gap, demand.start, demand.end) >= demand.length
  claim if given == gapless.length > 0 {
    span_length(sizes, gap, demand.start, demand.end) == demand.length
  }

  claim every at, size in even {
    if size > 0 and allows(weights, gapless, at, size) {
      gapless.length > 0
        and size_rules.demand_rate(tracks, other, gap, demand).allows(size, weights[at])
    }
  }

  sums_are_added(tracks, weights, other, even, sizes, demand.start, demand.end)
}
