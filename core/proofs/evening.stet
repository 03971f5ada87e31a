// Carries what's proved of sizes in parts of a unit over to the rounded ones.

part of evening

spec fn holds(sizes: [Length], need: Need) -> Bool {
  need.end <= sizes.size and sizes[need.start..need.end].sum() >= need.length
}

// Whatever holds the first need holds the second.
spec fn covers(need: Need, other: Need) -> Bool {
  need.start == other.start and need.end == other.end and need.length >= other.length
}

spec fn is_in_parts(fine: Need, need: Need, parts: Int) -> Bool {
  fine.start == need.start and fine.end == need.end and fine.length == need.length * parts
}

spec fn is_rounded_up_to(fine: [Length], sizes: [Length], parts: Int, line: Int) -> Bool {
  0 <= line <= min(fine.size, sizes.size)
    and 0 <= fine[..line].sum() + parts / 1_000_000 - sizes[..line].sum() * parts < parts
}

spec fn are_rounded(fine: [Length], sizes: [Length], parts: Int) -> Bool {
  parts >= 1
    and sizes.size == fine.size
    and every line in 0..=fine.size { is_rounded_up_to(fine, sizes, parts, line) }
}

// Rounding moves a run of tracks by less than a unit.
proof fn run_is_near(fine: [Length], sizes: [Length], parts: Int, start: Int, end: Int) {
  require are_rounded(fine, sizes, parts), 0 <= start <= end <= fine.size
  claim -parts < sizes[start..end].sum() * parts - fine[start..end].sum() < parts

  prove is_rounded_up_to(fine, sizes, parts, start) and is_rounded_up_to(fine, sizes, parts, end)
}

proof fn rounding_keeps_need(
  fine: [Length],
  sizes: [Length],
  parts: Int,
  need: Need,
  fine_need: Need,
) {
  require are_rounded(fine, sizes, parts),
    is_in_parts(fine_need, need, parts),
    holds(fine, fine_need)
  claim holds(sizes, need)
  claim if fine[need.start..need.end].sum() == fine_need.length {
    sizes[need.start..need.end].sum() == need.length
  }

  run_is_near(fine, sizes, parts, need.start, need.end)
}

proof fn share_in_units(size: Int, fine: Int, parts: Int, total: Int, length: Int, weight: Int) {
  require parts >= 1, total >= 0, size * parts - fine < parts
  require (fine - 1) * total < length * parts * weight
  claim (size - 1) * total < length * weight

  prove (size - 1) * parts * total <= (fine - 1) * total
}

proof fn rounding_keeps_share(
  weights: [Length],
  fine: [Length],
  sizes: [Length],
  parts: Int,
  need: Need,
  fine_need: Need,
  at: Int,
) {
  require are_rounded(fine, sizes, parts), is_in_parts(fine_need, need, parts)
  require 0 <= at < fine.size, allows(weights, fine_need, at, fine[at])
  claim allows(weights, need, at, sizes[at])

  run_is_near(fine, sizes, parts, at, at + 1)
  share_in_units(
    sizes[at],
    fine[at],
    parts,
    weights[need.start..need.end].sum(),
    need.length,
    weights[at],
  )
}

proof fn rounding_keeps_needed(
  weights: [Length],
  fine: [Length],
  sizes: [Length],
  parts: Int,
  needs: [Need],
  fine_needs: [Need],
  at: Int,
) {
  require are_rounded(fine, sizes, parts), fine_needs.size == needs.size
  require every i, need in needs { is_in_parts(fine_needs[i], need, parts) }
  require 0 <= at < fine.size, fine[at] == 0 or is_needed(weights, fine_needs, at, fine[at])
  claim sizes[at] == 0 or is_needed(weights, needs, at, sizes[at])

  run_is_near(fine, sizes, parts, at, at + 1)
  if fine_needs.find_where(need => allows(weights, need, at, fine[at])) is some(i) {
    rounding_keeps_share(weights, fine, sizes, parts, needs[i], fine_needs[i], at)
  }
}
