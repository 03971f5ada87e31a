// Relates the slots that a demand grows to the exact shares that the claims speak of.

part of sizing

spec fn are_slots_for(slots: [Slot], tracks: [Track], sizes: [Length], demand: Demand) -> Bool {
  demand.end <= tracks.size
    and keeps_fixed(tracks, sizes)
    and slots.size == demand.end - demand.start
    and every i, slot in slots {
      slot.size == sizes[demand.start + i]
        and slot.weight == growth_weight(tracks[demand.start + i], has_fraction(tracks, demand))
    }
}

spec fn slots_rate(slots: [Slot], needed: Int) -> size_rules.Rate {
  size_rules.Rate {
    length: needed - sharing.frozen_length(slots),
    weight: sharing.total_weight(slots),
  }
}

proof fn slots_have_the_rate(
  slots: [Slot],
  tracks: [Track],
  sizes: [Length],
  gap: Length,
  demand: Demand,
) {
  spec other = without_fractions(tracks, sizes)
  spec rate = slots_rate(slots, demand.length - gap * (slots.size - 1))

  require are_slots_for(slots, tracks, sizes, demand)

  claim if has_fraction(tracks, demand) {
    rate == size_rules.demand_rate(tracks, other, gap, demand)
  }

  claim if not has_fraction(tracks, demand) { rate == size_rules.fit_rate(tracks, gap, demand) }
  claim every slot in slots { slot.weight <= rate.weight }

  spec span = tracks[demand.start..demand.end]
  prove if has_fraction(tracks, demand) {
    sharing.total_weight(slots) == span.sum(track => size_rules.fraction_weight(track))
      and sharing.frozen_length(slots) == other[demand.start..demand.end].sum()
  }
}

proof fn whole_axis_follows_the_rate(
  slots: [Slot],
  tracks: [Track],
  other: [Length],
  whole: Demand,
  grown: [Length],
  rate: size_rules.Rate,
) {
  require are_slots_for(slots, tracks, other, whole), whole.start == 0, whole.end == tracks.size
  require has_fraction(tracks, whole), other == without_fractions(tracks, other)
  require rate.weight == sharing.total_weight(slots),
    sharing.follows_shares(slots, grown, rate.length)
  claim every end in 0..=tracks.size { rate.is_followed_up_to(tracks, other, grown, end) }

  prove every end in 0..=tracks.size {
    sharing.total_weight(slots[..end])
        == tracks[..end].sum(track => size_rules.fraction_weight(track))
      and sharing.frozen_length(slots[..end]) == other[..end].sum()
  }
}

// The need is what the demand asks of its tracks up to its last fraction.
spec fn is_need_of(need: Need, tracks: [Track], sizes: [Length], gap: Int, demand: Demand) -> Bool {
  need.start == demand.start
    and need.end <= demand.end <= tracks.size == sizes.size
    and tracks[need.end - 1] is :fraction(_)
    and (every at in need.end..demand.end { tracks[at] is not :fraction(_) })
    and need.length == max(
      0,
      demand.length - gap * (demand.end - demand.start - 1) - sizes[need.end..demand.end].sum(),
    )
}

spec fn is_kept_size(need: Need, tracks: [Track], sizes: [Length]) -> Bool {
  need.start + 1 == need.end <= tracks.size == sizes.size
    and tracks[need.start] is not :fraction(_)
    and need.length == sizes[need.start]
}

spec fn are_needs_for(
  needs: [Need],
  tracks: [Track],
  sizes: [Length],
  gap: Int,
  demands: [Demand],
) -> Bool {
  sizes.size == tracks.size
    and needs.size >= demands.size
    and (every i, demand in demands { is_need_of(needs[i], tracks, sizes, gap, demand) })
    and (every i in demands.size..needs.size { is_kept_size(needs[i], tracks, sizes) })
    and every at, track in tracks {
      track is :fraction(_)
        or any need in needs { need.start == at and is_kept_size(need, tracks, sizes) }
    }
}

spec fn differ_only_in_fractions(tracks: [Track], sizes: [Length], resized: [Length]) -> Bool {
  sizes.size == tracks.size == resized.size and every at, track in tracks {
    if track is not :fraction(_) { resized[at] == sizes[at] }
  }
}

proof fn others_are_the_same(tracks: [Track], sizes: [Length], resized: [Length]) {
  require sizes.size == tracks.size
  require without_fractions(tracks, resized) == without_fractions(tracks, sizes)
  claim differ_only_in_fractions(tracks, sizes, resized)
}

proof fn need_stands_for_demand(
  need: Need,
  tracks: [Track],
  sizes: [Length],
  gap: Length,
  demand: Demand,
  resized: [Length],
) {
  spec given = resized[need.start..need.end].sum()

  require is_need_of(need, tracks, sizes, gap, demand),
    differ_only_in_fractions(tracks, sizes, resized)

  claim is_met(tracks, resized, gap, demand) == (given >= need.length)
  claim if given == need.length > 0 {
    span_length(resized, gap, demand.start, demand.end) == demand.length
  }

  prove resized[need.end..demand.end] == sizes[need.end..demand.end]
}

proof fn needs_stand_for_demands(
  needs: [Need],
  tracks: [Track],
  sizes: [Length],
  gap: Length,
  demands: [Demand],
  resized: [Length],
) {
  require are_needs_for(needs, tracks, sizes, gap, demands),
    differ_only_in_fractions(tracks, sizes, resized)
  claim squeezing.hold_all(resized, needs)
    == every demand in demands { is_met(tracks, resized, gap, demand) }

  prove every i, demand in demands {
    is_met(tracks, resized, gap, demand)
      == (resized[needs[i].start..needs[i].end].sum() >= needs[i].length)
  } by {
    need_stands_for_demand(needs[i], tracks, sizes, gap, demand, resized)
  }
}

proof fn grown_is_pinched(
  needs: [Need],
  tracks: [Track],
  sizes: [Length],
  gap: Length,
  demands: [Demand],
  squeezed: [Length],
  at: Int,
) {
  require are_needs_for(needs, tracks, sizes, gap, demands),
    differ_only_in_fractions(tracks, sizes, squeezed)
  require 0 <= at < squeezed.size, squeezed[at] > 0, squeezing.makes_up(squeezed, needs, at)
  claim size_rules.is_pinched(squeezed, gap, demands, at)

  if needs.find_where(
    need => need.end == at + 1
      and squeezed[need.start..need.end].sum() == need.length
      and squeezing.is_straddled(need.start + 1, need.end, needs)
  ) is some(i)
      and needs.find_where(later => needs[i].start < later.start <= at and at + 1 < later.end)
        is some(j) {
    need_stands_for_demand(needs[i], tracks, sizes, gap, demands[i], squeezed)
  }
}

spec fn is_need_of_fractions(need: Need, other: [Length], gap: Int, demand: Demand) -> Bool {
  need.start == demand.start
    and need.end == demand.end
    and need.length == max(0, demand.length - span_length(other, gap, demand.start, demand.end))
}

// The sizes are the fractions' `even` ones, and the `other` tracks'.
spec fn are_added(
  tracks: [Track],
  weights: [Length],
  other: [Length],
  even: [Length],
  sizes: [Length],
) -> Bool {
  tracks.size == weights.size == other.size == even.size == sizes.size
    and every at, track in tracks {
      weights[at] == size_rules.fraction_weight(track) and sizes[at] == other[at] + even[at]
    }
}

proof fn sums_are_added(
  tracks: [Track],
  weights: [Length],
  other: [Length],
  even: [Length],
  sizes: [Length],
  start: Int,
  end: Int,
) {
  require are_added(tracks, weights, other, even, sizes), 0 <= start <= end <= tracks.size
  claim sizes[start..end].sum() == other[start..end].sum() + even[start..end].sum()
  claim weights[start..end].sum()
    == tracks[start..end].sum(track => size_rules.fraction_weight(track))
  decreases end - start

  if start < end {
    sums_are_added(tracks, weights, other, even, sizes, start, end - 1)
  }
}

proof fn fractions_meet_demand(
  tracks: [Track],
  weights: [Length],
  other: [Length],
  even: [Length],
  sizes: [Length],
  gap: Length,
  demand: Demand,
  need: Need,
) {
  spec given = even[need.start..need.end].sum()

  require are_added(tracks, weights, other, even, sizes), demand.end <= tracks.size
  require is_need_of_fractions(need, other, gap, demand), given >= need.length

  claim span_length(sizes, gap, demand.start, demand.end) >= demand.length
  claim if given == need.length > 0 {
    span_length(sizes, gap, demand.start, demand.end) == demand.length
  }

  claim every at, size in even {
    if size > 0 and evening.allows(weights, need, at, size) {
      need.length > 0
        and size_rules.demand_rate(tracks, other, gap, demand).allows(size, weights[at])
    }
  }

  sums_are_added(tracks, weights, other, even, sizes, demand.start, demand.end)
}
