// Carries what's proved of sizes in parts of a unit over to the rounded ones.

part of evening

spec fn holds(sizes: [Length], demand: Demand) -> Bool {
  demand.end <= sizes.size and sizes[demand.start..demand.end].sum() >= demand.length
}

// Whatever holds the first demand holds the second.
spec fn covers(demand: Demand, other: Demand) -> Bool {
  demand.start == other.start and demand.end == other.end and demand.length >= other.length
}

spec fn is_in_parts(fine: Demand, demand: Demand, parts: Int) -> Bool {
  fine.start == demand.start and fine.end == demand.end and fine.length == demand.length * parts
}

spec fn is_rounded_up_to(fine: [Length], sizes: [Length], parts: Int, line: Int) -> Bool {
  0 <= line <= min(fine.size, sizes.size)
    and 0 <= fine[..line].sum() + parts / 1_000_000 - sizes[..line].sum() * parts < parts
}

spec fn are_rounded(fine: [Length], sizes: [Length], parts: Int) -> Bool {
  parts >= 1
    and sizes.size == fine.size
    and every line in 0..=fine.size { is_rounded_up_to(fine, sizes, parts, line) }
}

// Rounding moves a run of tracks by less than a unit.
proof fn run_is_near(fine: [Length], sizes: [Length], parts: Int, start: Int, end: Int) {
  require are_rounded(fine, sizes, parts), 0 <= start <= end <= fine.size
  claim -parts < sizes[start..end].sum() * parts - fine[start..end].sum() < parts

  prove is_rounded_up_to(fine, sizes, parts, start) and is_rounded_up_to(fine, sizes, parts, end)
}

proof fn rounding_keeps_demand(
  fine: [Length],
  sizes: [Length],
  parts: Int,
  demand: Demand,
  fine_demand: Demand,
) {
  require are_rounded(fine, sizes, parts),
    is_in_parts(fine_demand, demand, parts),
    holds(fine, fine_demand)
  claim holds(sizes, demand)
  claim if fine[demand.start..demand.end].sum() == fine_demand.length {
    sizes[demand.start..demand.end].sum() == demand.length
  }

  run_is_near(fine, sizes, parts, demand.start, demand.end)
}

proof fn share_in_units(size: Int, fine: Int, parts: Int, total: Int, length: Int, weight: Int) {
  require parts >= 1, total >= 0, size * parts - fine < parts
  require (fine - 1) * total < length * parts * weight
  claim (size - 1) * total < length * weight

  prove (size - 1) * parts * total <= (fine - 1) * total
}

proof fn rounding_keeps_share(
  weights: [Length],
  fine: [Length],
  sizes: [Length],
  parts: Int,
  demand: Demand,
  fine_demand: Demand,
  at: Int,
) {
  require are_rounded(fine, sizes, parts), is_in_parts(fine_demand, demand, parts)
  require 0 <= at < fine.size, allows(weights, fine_demand, at, fine[at])
  claim allows(weights, demand, at, sizes[at])

  run_is_near(fine, sizes, parts, at, at + 1)
  share_in_units(
    sizes[at],
    fine[at],
    parts,
    weights[demand.start..demand.end].sum(),
    demand.length,
    weights[at],
  )
}

proof fn rounding_keeps_needed(
  weights: [Length],
  fine: [Length],
  sizes: [Length],
  parts: Int,
  demands: [Demand],
  fine_demands: [Demand],
  at: Int,
) {
  require are_rounded(fine, sizes, parts), fine_demands.size == demands.size
  require every i, demand in demands { is_in_parts(fine_demands[i], demand, parts) }
  require 0 <= at < fine.size, fine[at] == 0 or is_needed(weights, fine_demands, at, fine[at])
  claim sizes[at] == 0 or is_needed(weights, demands, at, sizes[at])

  run_is_near(fine, sizes, parts, at, at + 1)
  if fine_demands.find_where(demand => allows(weights, demand, at, fine[at])) is some(i) {
    rounding_keeps_share(weights, fine, sizes, parts, demands[i], fine_demands[i], at)
  }
}
