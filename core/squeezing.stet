// Takes length back from tracks that were given more than their content turned out to need.

import ./track_types { Demand, Length }

part proofs/squeezing

// Brings the sizes' total down to `target`, or as near to it as the demands allow. A track is cut
// only when those after it would otherwise have no room. If that leaves a demand short, its last
// track makes up for it.
pub fn squeeze(sizes: [Length], demands: [Demand], target: Length) -> List<Length> {
  proved require hold_all(sizes, demands) and sizes.sum() >= target
  claim result.size == sizes.size and hold_all(result, demands) and result.sum() >= target
  claim result.sum() == target or every other: List<Length> {
    if other.size == sizes.size and hold_all(other, demands) { other.sum() >= result.sum() }
  }

  claim every at, size in result { size <= sizes[at] or makes_up(result, demands, at) }

  least = least_lengths(demands, sizes.size)
  edge = max(i128(target), least[0])
  prove every other: List<Length> {
    if other.size == sizes.size and hold_all(other, demands) { other.sum() >= least[0] }
  } by {
    least_is_no_more(least, demands, other, 0, sizes.size)
  }

  ending = grouped(demands, sizes.size, demand => demand.end - 1)
  var squeezed = List<Length>(), lines: List<i128> = [0]
  for at, size in sizes {
    invariant squeezed.size == at and lines.size == at + 1
    invariant every line in 0..=at {
      lines[line] == squeezed[..line].sum() and 0 <= lines[line] <= edge - least[line]
    }

    invariant lines[at] + sizes[at..].sum() >= edge
    invariant every demand in demands {
      if demand.end <= at { lines[demand.end] - lines[demand.start] >= demand.length }
    }

    invariant every demand in demands {
      if demand.start <= at < demand.end
          and not is_straddled(demand.start + 1, demand.end, demands) {
        lines[at] - lines[demand.start] + sizes[at..demand.end].sum() >= demand.length
      }
    }

    invariant every i in 0..at {
      squeezed[i] <= sizes[i] or any demand in demands {
        demand.end == i + 1
          and lines[demand.end] - lines[demand.start] == demand.length
          and is_straddled(demand.start + 1, demand.end, demands)
      }
    }

    var end = min(lines[at] + size, edge - least[at + 1])
    spec cut = end
    prove every demand in demands {
      if demand.start <= at < demand.end
          and not is_straddled(demand.start + 1, demand.end, demands) {
        cut - lines[demand.start] + sizes[at + 1..demand.end].sum() >= demand.length
      }
    } by {
      least_is_no_more(least, demands, sizes, at + 1, demand.end)
    }

    proof least_is_no_more(least, demands, sizes, at + 1, sizes.size)
    for i, demand in ending[at] {
      invariant cut <= end <= edge - least[at + 1]
      invariant every done in ending[at][..i] { end >= lines[done.start] + done.length }
      invariant end == cut or any done in demands {
        done.end == at + 1 and end == lines[done.start] + done.length
      }

      end = max(end, lines[demand.start] + demand.length)
    }

    squeezed.push(Int(end - lines[at]))
    lines.push(end)
  }

  squeezed
}

// For each line, the least that the tracks after it can add up to.
fn least_lengths(demands: [Demand], count: Size) -> List<i128> {
  proved require every demand in demands { demand.end <= count }
  claim result.size == count + 1 and are_least_from(0, result, demands)
  claim every line, length in result { 0 <= length <= (count - line) * Int.max_value() }

  starting = grouped(demands, count, demand => demand.start)
  var least = List.filled(count + 1, i128(0))
  for at in reverse 0..count {
    invariant least.size == count + 1 and are_least_from(at, least, demands)
    invariant every line, length in least { 0 <= length <= (count - line) * Int.max_value() }

    var length = least[at + 1]
    for i, demand in starting[at] {
      invariant least[at + 1] <= length <= (count - at) * Int.max_value()
      invariant every done in starting[at][..i] { length >= done.length + least[done.end] }
      invariant length == least[at + 1]
        or any done in demands { done.start == at and length == done.length + least[done.end] }

      length = max(length, demand.length + least[demand.end])
    }

    least[at] = length
  }

  least
}

// The demands that belong to each of `count` tracks.
fn grouped(demands: [Demand], count: Size, track_of: pure fn(Demand) -> Int) -> List<List<Demand>> {
  proved require every demand in demands { 0 <= track_of(demand) < count }
  claim result.size == count
  claim every demand in demands { result[track_of(demand)].has(demand) }
  claim every at, group in result {
    every demand in group { track_of(demand) == at and demands.has(demand) }
  }

  var groups = List.filled(count, List<Demand>())
  for demand in demands { groups[track_of(demand)].push(demand) }
  groups
}

pub spec fn hold_all(sizes: [Length], demands: [Demand]) -> Bool {
  every demand in demands {
    demand.end <= sizes.size and sizes[demand.start..demand.end].sum() >= demand.length
  }
}

// This track is the last of a demand that fits exactly, and that a later one partly overlaps.
pub spec fn makes_up(sizes: [Length], demands: [Demand], at: Int) -> Bool {
  any demand in demands {
    demand.end == at + 1
      and demand.end <= sizes.size
      and sizes[demand.start..demand.end].sum() == demand.length
      and is_straddled(demand.start + 1, demand.end, demands)
  }
}

// Some demand starts in `start..end`, and goes on past `end`.
pub spec fn is_straddled(start: Int, end: Int, demands: [Demand]) -> Bool {
  any demand in demands { start <= demand.start < end < demand.end }
}
