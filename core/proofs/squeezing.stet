// Why no sizes that hold the demands can add up to less than the least lengths, and how the demands
// without their gaps stand for the real ones.

part of squeezing

// From line `first` on, each length leaves room for the demands that start there, and no more.
spec fn are_least_from(first: Int, least: [i128], demands: [Demand]) -> Bool {
  count = least.size - 1
  0 <= first <= count
    and least[count] == 0
    and (every demand in demands {
      demand.end <= count
        and (demand.start < first or least[demand.start] >= demand.length + least[demand.end])
    })
    and (every at in first..count { least[at] >= least[at + 1] })
    and every at in first..count {
      least[at] == least[at + 1] or any demand in demands {
        demand.start == at and least[at] == demand.length + least[demand.end]
      }
    }
}

proof fn least_is_no_more(least: [i128], demands: [Demand], sizes: [Length], start: Int, end: Int) {
  require least.size == sizes.size + 1, are_least_from(0, least, demands), hold_all(sizes, demands)
  require 0 <= start <= end <= sizes.size, not is_straddled(start, end, demands)
  claim least[start] <= sizes[start..end].sum() + least[end]
  decreases end - start

  if start == end { return }
  least_is_no_more(least, demands, sizes, start + 1, end)
  if demands.first_where(
    demand => demand.start == start and least[start] == demand.length + least[demand.end]
  ) is some(demand) {
    least_is_no_more(least, demands, sizes, demand.end, end)
  }
}

// `gapless` is what the demand asks of its tracks up to its last fraction.
spec fn is_to_last_fraction(
  gapless: Demand,
  tracks: [Track],
  sizes: [Length],
  gap: Int,
  demand: Demand,
) -> Bool {
  gapless.start == demand.start
    and gapless.end <= demand.end <= tracks.size == sizes.size
    and tracks[gapless.end - 1] is :fraction(_)
    and (every at in gapless.end..demand.end { tracks[at] is not :fraction(_) })
    and gapless.length == max(
      0,
      demand.length - gap * (demand.end - demand.start - 1) - sizes[gapless.end..demand.end].sum(),
    )
}

spec fn is_kept_size(gapless: Demand, tracks: [Track], sizes: [Length]) -> Bool {
  gapless.start + 1 == gapless.end <= tracks.size == sizes.size
    and tracks[gapless.start] is not :fraction(_)
    and gapless.length == sizes[gapless.start]
}

spec fn are_for_squeezing(
  gapless: [Demand],
  tracks: [Track],
  sizes: [Length],
  gap: Int,
  demands: [Demand],
) -> Bool {
  sizes.size == tracks.size
    and gapless.size >= demands.size
    and (every i, demand in demands { is_to_last_fraction(gapless[i], tracks, sizes, gap, demand) })
    and (every i in demands.size..gapless.size { is_kept_size(gapless[i], tracks, sizes) })
    and every at, track in tracks {
      track is :fraction(_)
        or any kept in gapless { kept.start == at and is_kept_size(kept, tracks, sizes) }
    }
}

spec fn differ_only_in_fractions(tracks: [Track], sizes: [Length], resized: [Length]) -> Bool {
  sizes.size == tracks.size == resized.size and every at, track in tracks {
    if track is not :fraction(_) { resized[at] == sizes[at] }
  }
}

proof fn others_are_the_same(tracks: [Track], sizes: [Length], resized: [Length]) {
  require sizes.size == tracks.size
  require without_fractions(tracks, resized) == without_fractions(tracks, sizes)
  claim differ_only_in_fractions(tracks, sizes, resized)
}

proof fn gapless_stands_for_demand(
  gapless: Demand,
  tracks: [Track],
  sizes: [Length],
  gap: Length,
  demand: Demand,
  resized: [Length],
) {
  spec given = resized[gapless.start..gapless.end].sum()

  require is_to_last_fraction(gapless, tracks, sizes, gap, demand),
    differ_only_in_fractions(tracks, sizes, resized)

  claim is_met(tracks, resized, gap, demand) == (given >= gapless.length)
  claim if given == gapless.length > 0 {
    span_length(resized, gap, demand.start, demand.end) == demand.length
  }

  prove resized[gapless.end..demand.end] == sizes[gapless.end..demand.end]
}

proof fn gapless_stand_for_demands(
  gapless: [Demand],
  tracks: [Track],
  sizes: [Length],
  gap: Length,
  demands: [Demand],
  resized: [Length],
) {
  require are_for_squeezing(gapless, tracks, sizes, gap, demands),
    differ_only_in_fractions(tracks, sizes, resized)
  claim hold_all(resized, gapless)
    == every demand in demands { is_met(tracks, resized, gap, demand) }

  prove every i, demand in demands {
    is_met(tracks, resized, gap, demand)
      == (resized[gapless[i].start..gapless[i].end].sum() >= gapless[i].length)
  } by {
    gapless_stands_for_demand(gapless[i], tracks, sizes, gap, demand, resized)
  }
}

proof fn grown_is_pinched(
  gapless: [Demand],
  tracks: [Track],
  sizes: [Length],
  gap: Length,
  demands: [Demand],
  squeezed: [Length],
  at: Int,
) {
  require are_for_squeezing(gapless, tracks, sizes, gap, demands),
    differ_only_in_fractions(tracks, sizes, squeezed)
  require 0 <= at < squeezed.size, squeezed[at] > 0, makes_up(squeezed, gapless, at)
  claim size_rules.is_pinched(squeezed, gap, demands, at)

  if gapless.find_where(
    tight => tight.end == at + 1
      and squeezed[tight.start..tight.end].sum() == tight.length
      and is_straddled(tight.start + 1, tight.end, gapless)
  ) is some(i)
      and gapless.find_where(later => gapless[i].start < later.start <= at and at + 1 < later.end)
        is some(j) {
    gapless_stands_for_demand(gapless[i], tracks, sizes, gap, demands[i], squeezed)
  }
}
