// Takes length back from tracks that were given more than their content turned out to need.

import ./sharing { total }
import ./size_rules { has_fraction, hold_all, is_met, without_fractions }
import ./track_types { Demand, Length, Track, span_length }

part proofs/squeezing

// The most even sizes may add up to more than others that would hold the demands. If they take the
// grid past the edge of the space, the fractions give length back.
pub fn squeeze_fractions(
  tracks: [Track],
  edit sizes: List<Length>,
  gap: Length,
  space: Length,
  crossing: [Demand],
) {
  proved require every demand in crossing {
    has_fraction(tracks, demand) and is_met(tracks, sizes, gap, demand)
  }

  proved require sizes.size == tracks.size > 0 and span_length(sizes, gap, 0, tracks.size) >= space
  claim sizes.size == tracks.size and span_length(sizes, gap, 0, tracks.size) >= space
  claim every at, track in tracks {
    if track is not :fraction(_) { sizes[at] == (old sizes)[at] }
  }

  claim every demand in crossing { is_met(tracks, sizes, gap, demand) }
  claim if span_length(old sizes, gap, 0, tracks.size) == space { sizes == old sizes }
  claim size_rules.overflows_only_if_forced(tracks, sizes, gap, space, crossing)
  claim every at, size in sizes {
    size <= (old sizes)[at] or size_rules.is_pinched(sizes, gap, crossing, at)
  }

  room = Demand { start: 0, end: tracks.size, length: space }.without_gaps(gap)
  if total(sizes) == room { return }

  gapless = demands_for_squeezing(tracks, sizes, gap, crossing)
  spec before = sizes
  sizes = squeeze(sizes, gapless, Int(max(room, 0)))
  proof gapless_stand_for_demands(gapless, tracks, before, gap, crossing, sizes)
  prove every resized: List<Length> {
    if without_fractions(tracks, resized) == without_fractions(tracks, sizes)
        and every demand in crossing { is_met(tracks, resized, gap, demand) } {
      resized.size == tracks.size and hold_all(resized, gapless)
    }
  } by {
    others_are_the_same(tracks, sizes, resized)
    gapless_stand_for_demands(gapless, tracks, before, gap, crossing, resized)
  }

  prove every at, size in sizes {
    if size > before[at] { size_rules.is_pinched(sizes, gap, crossing, at) }
  } by {
    grown_is_pinched(gapless, tracks, before, gap, crossing, sizes, at)
  }
}

// Each demand up to its last fraction, and then one for each track that isn't a fraction, to keep
// it from being cut.
fn demands_for_squeezing(
  tracks: [Track],
  sizes: [Length],
  gap: Length,
  crossing: [Demand],
) -> List<Demand> {
  proved require sizes.size == tracks.size
  proved require every demand in crossing {
    demand.end <= tracks.size and has_fraction(tracks, demand)
  }

  claim are_for_squeezing(result, tracks, sizes, gap, crossing)

  var gapless = crossing.map(demand => demand_to_last_fraction(tracks, sizes, gap, demand))
  for at, track in tracks {
    if track is not :fraction(_) {
      gapless.push(Demand { start: at, end: at + 1, length: sizes[at] })
    }
  }

  gapless
}

// What a demand needs of its tracks up to its last fraction, so that only a fraction can be asked
// to make up for it.
fn demand_to_last_fraction(
  tracks: [Track],
  sizes: [Length],
  gap: Length,
  demand: Demand,
) -> Demand {
  proved require demand.end <= tracks.size == sizes.size and has_fraction(tracks, demand)
  claim is_to_last_fraction(result, tracks, sizes, gap, demand)

  last = tracks[demand.start..demand.end].find_last_where(track => track is :fraction(_)) else never
  end = demand.start + last + 1
  length = demand.without_gaps(gap) - total(sizes[end..demand.end])
  Demand { start: demand.start, end, length: Int(max(length, 0)) }
}

// Brings the sizes' total down to `target`, or as near to it as the demands allow. A track is cut
// only when those after it would otherwise have no room. If that leaves a demand short, its last
// track makes up for it.
fn squeeze(sizes: [Length], demands: [Demand], target: Length) -> List<Length> {
  proved require hold_all(sizes, demands) and sizes.sum() >= target
  claim result.size == sizes.size and hold_all(result, demands) and result.sum() >= target
  claim result.sum() == target or every other: List<Length> {
    if other.size == sizes.size and hold_all(other, demands) { other.sum() >= result.sum() }
  }

  claim every at, size in result { size <= sizes[at] or makes_up(result, demands, at) }

  least = least_lengths(demands, sizes.size)
  edge = max(i128(target), least[0])
  prove every other: List<Length> {
    if other.size == sizes.size and hold_all(other, demands) { other.sum() >= least[0] }
  } by {
    least_is_no_more(least, demands, other, 0, sizes.size)
  }

  ending = grouped(demands, sizes.size, demand => demand.end - 1)
  var squeezed = List<Length>(), lines: List<i128> = [0]
  for at, size in sizes {
    invariant squeezed.size == at and lines.size == at + 1
    invariant every line in 0..=at {
      lines[line] == squeezed[..line].sum() and 0 <= lines[line] <= edge - least[line]
    }

    invariant lines[at] + sizes[at..].sum() >= edge
    invariant every demand in demands {
      if demand.end <= at { lines[demand.end] - lines[demand.start] >= demand.length }
    }

    invariant every demand in demands {
      if demand.start <= at < demand.end
          and not is_straddled(demand.start + 1, demand.end, demands) {
        lines[at] - lines[demand.start] + sizes[at..demand.end].sum() >= demand.length
      }
    }

    invariant every i in 0..at {
      squeezed[i] <= sizes[i] or any demand in demands {
        demand.end == i + 1
          and lines[demand.end] - lines[demand.start] == demand.length
          and is_straddled(demand.start + 1, demand.end, demands)
      }
    }

    var end = min(lines[at] + size, edge - least[at + 1])
    spec cut = end
    prove every demand in demands {
      if demand.start <= at < demand.end
          and not is_straddled(demand.start + 1, demand.end, demands) {
        cut - lines[demand.start] + sizes[at + 1..demand.end].sum() >= demand.length
      }
    } by {
      least_is_no_more(least, demands, sizes, at + 1, demand.end)
    }

    proof least_is_no_more(least, demands, sizes, at + 1, sizes.size)
    for i, demand in ending[at] {
      invariant cut <= end <= edge - least[at + 1]
      invariant every done in ending[at][..i] { end >= lines[done.start] + done.length }
      invariant end == cut or any done in demands {
        done.end == at + 1 and end == lines[done.start] + done.length
      }

      end = max(end, lines[demand.start] + demand.length)
    }

    squeezed.push(Int(end - lines[at]))
    lines.push(end)
  }

  squeezed
}

// For each line, the least that the tracks after it can add up to.
fn least_lengths(demands: [Demand], count: Size) -> List<i128> {
  proved require every demand in demands { demand.end <= count }
  claim result.size == count + 1 and are_least_from(0, result, demands)
  claim every line, length in result { 0 <= length <= (count - line) * Int.max_value() }

  starting = grouped(demands, count, demand => demand.start)
  var least = List.filled(count + 1, i128(0))
  for at in reverse 0..count {
    invariant least.size == count + 1 and are_least_from(at, least, demands)
    invariant every line, length in least { 0 <= length <= (count - line) * Int.max_value() }

    var length = least[at + 1]
    for i, demand in starting[at] {
      invariant least[at + 1] <= length <= (count - at) * Int.max_value()
      invariant every done in starting[at][..i] { length >= done.length + least[done.end] }
      invariant length == least[at + 1]
        or any done in demands { done.start == at and length == done.length + least[done.end] }

      length = max(length, demand.length + least[demand.end])
    }

    least[at] = length
  }

  least
}

// The demands that belong to each of `count` tracks.
fn grouped(demands: [Demand], count: Size, track_of: pure fn(Demand) -> Int) -> List<List<Demand>> {
  proved require every demand in demands { 0 <= track_of(demand) < count }
  claim result.size == count
  claim every demand in demands { result[track_of(demand)].has(demand) }
  claim every at, group in result {
    every demand in group { track_of(demand) == at and demands.has(demand) }
  }

  var groups = List.filled(count, List<Demand>())
  for demand in demands { groups[track_of(demand)].push(demand) }
  groups
}

// This track is the last of a demand that fits exactly, and that a later one partly overlaps.
spec fn makes_up(sizes: [Length], demands: [Demand], at: Int) -> Bool {
  any demand in demands {
    demand.end == at + 1
      and demand.end <= sizes.size
      and sizes[demand.start..demand.end].sum() == demand.length
      and is_straddled(demand.start + 1, demand.end, demands)
  }
}

// Some demand starts in `start..end`, and goes on past `end`.
spec fn is_straddled(start: Int, end: Int, demands: [Demand]) -> Bool {
  any demand in demands { start <= demand.start < end < demand.end }
}
