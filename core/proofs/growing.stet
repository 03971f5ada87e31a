// Relates the slots that a demand grows to the exact shares that the claims speak of.

part of growing

spec fn are_slots_for(slots: [Slot], tracks: [Track], sizes: [Length], demand: Demand) -> Bool {
  demand.end <= tracks.size
    and keeps_fixed(tracks, sizes)
    and slots.size == demand.end - demand.start
    and every i, slot in slots {
      slot.size == sizes[demand.start + i]
        and slot.weight == growth_weight(tracks[demand.start + i], has_fraction(tracks, demand))
    }
}

spec fn slots_rate(slots: [Slot], needed: Int) -> size_rules.Rate {
  size_rules.Rate {
    length: needed - sharing.frozen_length(slots),
    weight: sharing.total_weight(slots),
  }
}

proof fn slots_have_the_rate(
  slots: [Slot],
  tracks: [Track],
  sizes: [Length],
  gap: Length,
  demand: Demand,
) {
  spec other = without_fractions(tracks, sizes)
  spec rate = slots_rate(slots, demand.length - gap * (slots.size - 1))

  require are_slots_for(slots, tracks, sizes, demand)

  claim if has_fraction(tracks, demand) {
    rate == size_rules.demand_rate(tracks, other, gap, demand)
  }

  claim if not has_fraction(tracks, demand) { rate == size_rules.fit_rate(tracks, gap, demand) }
  claim every slot in slots { slot.weight <= rate.weight }

  spec span = tracks[demand.start..demand.end]
  prove if has_fraction(tracks, demand) {
    sharing.total_weight(slots) == span.sum(track => size_rules.fraction_weight(track))
      and sharing.frozen_length(slots) == other[demand.start..demand.end].sum()
  }
}

proof fn whole_axis_follows_the_rate(
  slots: [Slot],
  tracks: [Track],
  other: [Length],
  whole: Demand,
  grown: [Length],
  rate: size_rules.Rate,
) {
  require are_slots_for(slots, tracks, other, whole), whole.start == 0, whole.end == tracks.size
  require has_fraction(tracks, whole), other == without_fractions(tracks, other)
  require rate.weight == sharing.total_weight(slots),
    sharing.follows_shares(slots, grown, rate.length)
  claim every end in 0..=tracks.size { rate.is_followed_up_to(tracks, other, grown, end) }

  prove every end in 0..=tracks.size {
    sharing.total_weight(slots[..end])
        == tracks[..end].sum(track => size_rules.fraction_weight(track))
      and sharing.frozen_length(slots[..end]) == other[..end].sum()
  }
}
