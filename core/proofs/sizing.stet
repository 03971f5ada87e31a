// Relates demands without their gaps to the ones that they stand for.

part of sizing

// `gapless` is what the demand asks of its tracks up to its last fraction.
spec fn is_to_last_fraction(
  gapless: Demand,
  tracks: [Track],
  sizes: [Length],
  gap: Int,
  demand: Demand,
) -> Bool {
  gapless.start == demand.start
    and gapless.end <= demand.end <= tracks.size == sizes.size
    and tracks[gapless.end - 1] is :fraction(_)
    and (every at in gapless.end..demand.end { tracks[at] is not :fraction(_) })
    and gapless.length == max(
      0,
      demand.length - gap * (demand.end - demand.start - 1) - sizes[gapless.end..demand.end].sum(),
    )
}

spec fn is_kept_size(gapless: Demand, tracks: [Track], sizes: [Length]) -> Bool {
  gapless.start + 1 == gapless.end <= tracks.size == sizes.size
    and tracks[gapless.start] is not :fraction(_)
    and gapless.length == sizes[gapless.start]
}

spec fn are_for_squeezing(
  gapless: [Demand],
  tracks: [Track],
  sizes: [Length],
  gap: Int,
  demands: [Demand],
) -> Bool {
  sizes.size == tracks.size
    and gapless.size >= demands.size
    and (every i, demand in demands { is_to_last_fraction(gapless[i], tracks, sizes, gap, demand) })
    and (every i in demands.size..gapless.size { is_kept_size(gapless[i], tracks, sizes) })
    and every at, track in tracks {
      track is :fraction(_)
        or any kept in gapless { kept.start == at and is_kept_size(kept, tracks, sizes) }
    }
}

spec fn differ_only_in_fractions(tracks: [Track], sizes: [Length], resized: [Length]) -> Bool {
  sizes.size == tracks.size == resized.size and every at, track in tracks {
    if track is not :fraction(_) { resized[at] == sizes[at] }
  }
}

proof fn others_are_the_same(tracks: [Track], sizes: [Length], resized: [Length]) {
  require sizes.size == tracks.size
  require without_fractions(tracks, resized) == without_fractions(tracks, sizes)
  claim differ_only_in_fractions(tracks, sizes, resized)
}

proof fn gapless_stands_for_demand(
  gapless: Demand,
  tracks: [Track],
  sizes: [Length],
  gap: Length,
  demand: Demand,
  resized: [Length],
) {
  spec given = resized[gapless.start..gapless.end].sum()

  require is_to_last_fraction(gapless, tracks, sizes, gap, demand),
    differ_only_in_fractions(tracks, sizes, resized)

  claim is_met(tracks, resized, gap, demand) == (given >= gapless.length)
  claim if given == gapless.length > 0 {
    span_length(resized, gap, demand.start, demand.end) == demand.length
  }

  prove resized[gapless.end..demand.end] == sizes[gapless.end..demand.end]
}

proof fn gapless_stand_for_demands(
  gapless: [Demand],
  tracks: [Track],
  sizes: [Length],
  gap: Length,
  demands: [Demand],
  resized: [Length],
) {
  require are_for_squeezing(gapless, tracks, sizes, gap, demands),
    differ_only_in_fractions(tracks, sizes, resized)
  claim squeezing.hold_all(resized, gapless)
    == every demand in demands { is_met(tracks, resized, gap, demand) }

  prove every i, demand in demands {
    is_met(tracks, resized, gap, demand)
      == (resized[gapless[i].start..gapless[i].end].sum() >= gapless[i].length)
  } by {
    gapless_stands_for_demand(gapless[i], tracks, sizes, gap, demand, resized)
  }
}

proof fn grown_is_pinched(
  gapless: [Demand],
  tracks: [Track],
  sizes: [Length],
  gap: Length,
  demands: [Demand],
  squeezed: [Length],
  at: Int,
) {
  require are_for_squeezing(gapless, tracks, sizes, gap, demands),
    differ_only_in_fractions(tracks, sizes, squeezed)
  require 0 <= at < squeezed.size, squeezed[at] > 0, squeezing.makes_up(squeezed, gapless, at)
  claim size_rules.is_pinched(squeezed, gap, demands, at)

  if gapless.find_where(
    tight => tight.end == at + 1
      and squeezed[tight.start..tight.end].sum() == tight.length
      and squeezing.is_straddled(tight.start + 1, tight.end, gapless)
  ) is some(i)
      and gapless.find_where(later => gapless[i].start < later.start <= at and at + 1 < later.end)
        is some(j) {
    gapless_stands_for_demand(gapless[i], tracks, sizes, gap, demands[i], squeezed)
  }
}

spec fn is_on_fractions(gapless: Demand, other: [Length], gap: Int, demand: Demand) -> Bool {
  gapless.start == demand.start
    and gapless.end == demand.end
    and gapless.length == max(0, demand.length - span_length(other, gap, demand.start, demand.end))
}

// The sizes are the fractions' `even` ones, and the `other` tracks'.
spec fn are_added(
  tracks: [Track],
  weights: [Length],
  other: [Length],
  even: [Length],
  sizes: [Length],
) -> Bool {
  tracks.size == weights.size == other.size == even.size == sizes.size
    and every at, track in tracks {
      weights[at] == size_rules.fraction_weight(track) and sizes[at] == other[at] + even[at]
    }
}

proof fn sums_are_added(
  tracks: [Track],
  weights: [Length],
  other: [Length],
  even: [Length],
  sizes: [Length],
  start: Int,
  end: Int,
) {
  require are_added(tracks, weights, other, even, sizes), 0 <= start <= end <= tracks.size
  claim sizes[start..end].sum() == other[start..end].sum() + even[start..end].sum()
  claim weights[start..end].sum()
    == tracks[start..end].sum(track => size_rules.fraction_weight(track))
  decreases end - start

  if start < end {
    sums_are_added(tracks, weights, other, even, sizes, start, end - 1)
  }
}

proof fn fractions_meet_demand(
  tracks: [Track],
  weights: [Length],
  other: [Length],
  even: [Length],
  sizes: [Length],
  gap: Length,
  demand: Demand,
  gapless: Demand,
) {
  spec given = even[gapless.start..gapless.end].sum()

  require are_added(tracks, weights, other, even, sizes), demand.end <= tracks.size
  require is_on_fractions(gapless, other, gap, demand), given >= gapless.length

  claim span_length(sizes, gap, demand.start, demand.end) >= demand.length
  claim if given == gapless.length > 0 {
    span_length(sizes, gap, demand.start, demand.end) == demand.length
  }

  claim every at, size in even {
    if size > 0 and evening.allows(weights, gapless, at, size) {
      gapless.length > 0
        and size_rules.demand_rate(tracks, other, gap, demand).allows(size, weights[at])
    }
  }

  sums_are_added(tracks, weights, other, even, sizes, demand.start, demand.end)
}
