// Turns the sizes of tracks into the positions of their lines.

import ./track_types { Length, Overflow, span_length }

// The columns or the rows of a finished layout. Track i starts at `lines[i]` and is `sizes[i]`
// long. There's one more line, at the grid's far edge, where the last track ends.
pub data Axis { lines: List<Length>, sizes: List<Length> } where lines.size == sizes.size + 1

// The distance from the first line to the last.
pub fn Axis.length(self) -> Length {
  claim every gap: Length {
    if is_lined_up(self, gap) { result == span_length(@sizes, gap, 0, @sizes.size) }
  }

  @lines[@sizes.size]
}

pub fn line_up(take sizes: List<Length>, gap: Length) -> Axis {
  claim if succeeds {
    result.sizes == old sizes and is_lined_up(result, gap) and is_rising(result)
  }

  claim succeeds == (span_length(old sizes, gap, 0, (old sizes).size) <= Int.max_value())

  var lines: List<Length> = [0]
  for i, size in sizes {
    invariant every j in 0..=i { lines[j] == line_position(sizes, gap, j) }

    gap_after = if i + 1 < sizes.size { gap } else { 0 }
    lines.push(Int.of(i128(lines[i]) + size + gap_after) else fail Overflow {})
  }

  Axis { lines, sizes }
}

// The distance from the start of track `start` to the end of the track before `end`.
pub fn measure(axis: Axis, start: Size, end: Int) -> Length {
  require start < end <= axis.sizes.size
  proved require is_rising(axis)
  claim every gap: Length {
    if is_lined_up(axis, gap) { result == span_length(axis.sizes, gap, start, end) }
  }

  axis.lines[end - 1] - axis.lines[start] + axis.sizes[end - 1]
}

// Each track ends before any later line.
pub spec fn is_rising(axis: Axis) -> Bool {
  opaque

  axis.lines.size == axis.sizes.size + 1 and every i, size in axis.sizes {
    every later in i + 1..axis.lines.size { axis.lines[i] + size <= axis.lines[later] }
  }
}

pub spec fn is_lined_up(axis: Axis, gap: Int) -> Bool {
  axis.lines.size == axis.sizes.size + 1
    and every i, line in axis.lines { line == line_position(axis.sizes, gap, i) }
}

// A line comes after all the tracks before it, and a gap follows each track but the last.
spec fn line_position(sizes: [Length], gap: Int, line: Int) -> Int {
  if 0 < line <= sizes.size { sizes[..line].sum() + gap * min(line, sizes.size - 1) } else { 0 }
}
