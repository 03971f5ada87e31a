// How exact shares compare, and why modest content gets modest sizes.

part of size_rules

pub proof fn at_most_in_turn(a: Rate, b: Rate, c: Rate) {
  about a.is_at_most(b), b.is_at_most(c)
  claim if b.weight > 0 and c.weight > 0 and a.is_at_most(b) and b.is_at_most(c) { a.is_at_most(c) }
}

pub proof fn lower_rate_is_reached(low: Rate, high: Rate, size: Int, weight: Int) {
  about low.is_at_most(high), high.is_reached_by(size, weight)
  claim if low.weight > 0
      and high.weight > 0
      and weight > 0
      and low.is_at_most(high)
      and high.is_reached_by(size, weight) {
    low.is_reached_by(size, weight)
  }
}

// A run of tracks gets its share, since what's rounded off before it is carried into it.
pub proof fn run_gets_its_share(
  rate: Rate,
  tracks: [Track],
  other: [Length],
  sizes: [Length],
  start: Int,
  end: Int,
) {
  require start < end,
    rate.is_followed_up_to(tracks, other, sizes, start),
    rate.is_followed_up_to(tracks, other, sizes, end)

  spec shared = sizes[start..end].sum() - other[start..end].sum()
  spec weight = tracks[start..end].sum(track => fraction_weight(track))

  claim rate.allows(shared, weight) and rate.is_reached_by(shared, weight)
}

pub proof fn shares_hold_a_lower_rate(
  rate: Rate,
  tracks: [Track],
  other: [Length],
  sizes: [Length],
  gap: Int,
  demand: Demand,
) {
  require rate.is_followed_up_to(tracks, other, sizes, demand.start),
    rate.is_followed_up_to(tracks, other, sizes, demand.end)
  require has_fraction(tracks, demand), demand_rate(tracks, other, gap, demand).is_at_most(rate)
  claim span_length(sizes, gap, demand.start, demand.end) >= demand.length

  run_gets_its_share(rate, tracks, other, sizes, demand.start, demand.end)
  spec needed = demand_rate(tracks, other, gap, demand)
  spec shared = sizes[demand.start..demand.end].sum() - other[demand.start..demand.end].sum()
  prove (shared + 1) * rate.weight > needed.length * rate.weight
}

proof fn modest_share(rate: Rate, size: Int, weight: Int) {
  about rate.allows(size, weight)
  claim if rate.allows(size, weight)
      and rate.length <= modest_length
      and 0 <= weight <= modest_weight {
    size <= modest_length * modest_weight
  }
}

pub proof fn sizes_are_modest(
  tracks: [Track],
  sizes: [Length],
  gap: Length,
  space: Length?,
  demands: [Demand],
) {
  require are_right(tracks, sizes, gap, space, demands), are_modest(tracks, space, demands)
  claim sizes.size == tracks.size and sizes.sum() <= modest_length * modest_weight * sizes.size

  spec other = without_fractions(tracks, sizes)
  prove every demand in demands { fit_rate(tracks, gap, demand).length <= modest_length }
  prove every demand in demands {
    demand_rate(tracks, other, gap, demand).length <= modest_length
  }
}
