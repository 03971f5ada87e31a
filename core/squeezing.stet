// Takes length back from tracks that were given more than their content turned out to need.

import ./track_types { Length }

part proofs/squeezing

// The tracks in `start..end` have to add up to this length. There are no gaps here.
pub data Need { start: Size, end: Size, length: Length } where start < end

// Brings the sizes' total down to `target`, or as near to it as the needs allow. A track is cut
// only when those after it would otherwise have no room. If that leaves a need short, its last
// track makes up for it.
pub fn squeeze(sizes: [Length], needs: [Need], target: Length) -> List<Length> {
  proved require hold_all(sizes, needs) and sizes.sum() >= target
  claim result.size == sizes.size and hold_all(result, needs) and result.sum() >= target
  claim result.sum() == target or every other: List<Length> {
    if other.size == sizes.size and hold_all(other, needs) { other.sum() >= result.sum() }
  }

  claim every at, size in result { size <= sizes[at] or makes_up(result, needs, at) }

  least = least_lengths(needs, sizes.size)
  edge = max(i128(target), least[0])
  prove every other: List<Length> {
    if other.size == sizes.size and hold_all(other, needs) { other.sum() >= least[0] }
  } by {
    least_is_no_more(least, needs, other, 0, sizes.size)
  }

  ending = grouped(needs, sizes.size, need => need.end - 1)
  var squeezed = List<Length>(), lines: List<i128> = [0]
  for at, size in sizes {
    invariant squeezed.size == at and lines.size == at + 1
    invariant every line in 0..=at {
      lines[line] == squeezed[..line].sum() and 0 <= lines[line] <= edge - least[line]
    }

    invariant lines[at] + sizes[at..].sum() >= edge
    invariant every need in needs {
      if need.end <= at { lines[need.end] - lines[need.start] >= need.length }
    }

    invariant every need in needs {
      if need.start <= at < need.end and not is_straddled(need.start + 1, need.end, needs) {
        lines[at] - lines[need.start] + sizes[at..need.end].sum() >= need.length
      }
    }

    invariant every i in 0..at {
      squeezed[i] <= sizes[i] or any need in needs {
        need.end == i + 1
          and lines[need.end] - lines[need.start] == need.length
          and is_straddled(need.start + 1, need.end, needs)
      }
    }

    var end = min(lines[at] + size, edge - least[at + 1])
    spec cut = end
    prove every need in needs {
      if need.start <= at < need.end and not is_straddled(need.start + 1, need.end, needs) {
        cut - lines[need.start] + sizes[at + 1..need.end].sum() >= need.length
      }
    } by {
      least_is_no_more(least, needs, sizes, at + 1, need.end)
    }

    proof least_is_no_more(least, needs, sizes, at + 1, sizes.size)
    for i, need in ending[at] {
      invariant cut <= end <= edge - least[at + 1]
      invariant every done in ending[at][..i] { end >= lines[done.start] + done.length }
      invariant end == cut or any done in needs {
        done.end == at + 1 and end == lines[done.start] + done.length
      }

      end = max(end, lines[need.start] + need.length)
    }

    squeezed.push(Int(end - lines[at]))
    lines.push(end)
  }

  squeezed
}

// For each line, the least that the tracks after it can add up to.
fn least_lengths(needs: [Need], count: Size) -> List<i128> {
  proved require every need in needs { need.end <= count }
  claim result.size == count + 1 and are_least_from(0, result, needs)
  claim every line, length in result { 0 <= length <= (count - line) * Int.max_value() }

  starting = grouped(needs, count, need => need.start)
  var least = List.filled(count + 1, i128(0))
  for at in reverse 0..count {
    invariant least.size == count + 1 and are_least_from(at, least, needs)
    invariant every line, length in least { 0 <= length <= (count - line) * Int.max_value() }

    var length = least[at + 1]
    for i, need in starting[at] {
      invariant least[at + 1] <= length <= (count - at) * Int.max_value()
      invariant every done in starting[at][..i] { length >= done.length + least[done.end] }
      invariant length == least[at + 1]
        or any done in needs { done.start == at and length == done.length + least[done.end] }

      length = max(length, need.length + least[need.end])
    }

    least[at] = length
  }

  least
}

// The needs that belong to each of `count` tracks.
fn grouped(needs: [Need], count: Size, track_of: pure fn(Need) -> Int) -> List<List<Need>> {
  proved require every need in needs { 0 <= track_of(need) < count }
  claim result.size == count
  claim every need in needs { result[track_of(need)].has(need) }
  claim every at, group in result {
    every need in group { track_of(need) == at and needs.has(need) }
  }

  var groups = List.filled(count, List<Need>())
  for need in needs { groups[track_of(need)].push(need) }
  groups
}

pub spec fn hold_all(sizes: [Length], needs: [Need]) -> Bool {
  every need in needs {
    need.end <= sizes.size and sizes[need.start..need.end].sum() >= need.length
  }
}

// This track is the last of a need that fits exactly, and that a later one partly overlaps.
pub spec fn makes_up(sizes: [Length], needs: [Need], at: Int) -> Bool {
  any need in needs {
    need.end == at + 1
      and need.end <= sizes.size
      and sizes[need.start..need.end].sum() == need.length
      and is_straddled(need.start + 1, need.end, needs)
  }
}

// Some need starts in `start..end`, and goes on past `end`.
pub spec fn is_straddled(start: Int, end: Int, needs: [Need]) -> Bool {
  any need in needs { start <= need.start < end < need.end }
}
