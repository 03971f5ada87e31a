// Keeps track of which cells are taken, and finds free ones. There's no last row.
//
// The search goes from the whole grid down to one column, and each level calls the next:
// - `first_free` goes down the grid, a band of rows at a time.
// - `first_in_band` goes across a band, trying each column where the area might start.
// - `highest_in_column` tries one such start, by reading more and more of the area's columns.
// - `highest_by_stride` reads some of those columns, and combines the rows that each rules out.
// - `Column.blocked_starts` reads one column, for all of the band's rows at once.
//
// A level that finds nothing says how far the obstacle reaches, so that its caller can skip it.

import ./cells { Area, Cell, Count, Span, track_limit }
import ./flags { Flags, either, first_unset, stretched, with_bits }

// No area starts in this row or below it, so one that's blocked until here is blocked for good.
const never_clear = track_limit + 1

// A band has a bit for each of its rows in one u64.
const band_height = 64

pub type Occupancy { columns: List<Column> }

// `taken` has the rows that were marked. All those above `filled_to`, and all those from
// `closed_from` on, are taken too.
type Column { taken: Flags = Flags.new(), filled_to: Size = 0, closed_from: Size? = none }

pub fn Occupancy.new(column_count: Size) -> Occupancy {
  claim result.column_count() == column_count
  claim every area: Area { result.is_free(area) == (area.end_column() <= column_count) }

  Occupancy { columns: List.filled(column_count, Column {}) }
}

pub fn Occupancy.mark(edit self, area: Area) {
  proved require area.end_column() <= @column_count() and area.end_row() <= track_limit
  claim @column_count() == (old self).column_count() and @covers(area)
  claim @keeps_all_of(old self)
  claim every other: Area {
    @is_free(other) == ((old self).is_free(other) and not other.overlaps(area))
  }

  for at in area.column..area.end_column() { @columns[at].mark(area.row, area.end_row()) }
}

// Takes the area and all the cells above it. Unlike `mark`, this needs no memory for their rows.
pub fn Occupancy.fill_to(edit self, area: Area) {
  proved require area.end_column() <= @column_count() and area.end_row() <= track_limit
  claim @column_count() == (old self).column_count() and @covers(area)
  claim @keeps_all_of(old self)
  claim every other: Area {
    @is_free(other)
      == ((old self).is_free(other)
        and not (other.row < area.end_row() and other.is_in_columns(area.column, area.columns)))
  }

  for at in area.column..area.end_column() { @columns[at].fill_to(area.end_row()) }
}

// Takes the area's columns in every row from its top down, however many rows there come to be.
pub fn Occupancy.close(edit self, area: Area) {
  proved require area.end_column() <= @column_count()
  claim @column_count() == (old self).column_count() and @is_closed(area)
  claim @keeps_all_of(old self)
  claim every other: Area {
    @is_free(other) == ((old self).is_free(other) and not other.is_in_path_of(area))
  }

  for at in area.column..area.end_column() {
    @columns[at].closed_from = min(area.row, @columns[at].closed_from else area.row)
  }
}

// Returns the first free area that suits the span, in reading order, that starts at or after
// `from`. If the span has a column, only that area's columns are looked at.
pub fn Occupancy.first_free(self, from: Cell, span: Span) -> Area? {
  proved require from.row < track_limit
  proved require span.column is not some(column) or column + span.columns <= @column_count()
  claim @is_first_free(result, from, span)

  left = span.column else 0
  right = span.column else (@columns.size - span.columns)
  first_row = Band { top: from.row, end: from.row + 1 }
  if @first_in_band(span, first_row, max(left, from.column), right) is :found(area) { return area }

  var top = first_row.end
  while top < never_clear {
    decreases never_clear - top
    invariant top > from.row and @are_blocked(span, from.row + 1, top, left, right + 1)

    band = Band { top, end: min(top + band_height, never_clear) }
    match @first_in_band(span, band, left, right) {
      :found(area) => return area

      // `until` is never above the band's end, but `stet add` needs the `max` to see that this
      // ends.
      :none_above(until) => top = max(until, band.end)
    }
  }

  none
}

// The rows in `top..end`, where an area might start. There's a bit for each in one word, so they're
// all tried at once.
data Band { top: Size, end: Int } where top < end <= min(top + band_height, never_clear)

// If nothing is found, nothing can start above row `until`, which may be far below the band.
type BandResult = found(Area) | none_above(until: Int)

// Finds the first free area that starts in the band, and in a column from `left` to `right`.
fn Occupancy.first_in_band(self, span: Span, band: Band, left: Size, right: Int) -> BandResult {
  proved require right + span.columns <= @columns.size
  claim match result {
    :found(area) => @is_first(area, span, band, left, right + 1)
    :none_above(until) => until >= band.end and @are_blocked(span, band.top, until, left, right + 1)
  }

  var best: Area? = none, next = never_clear, column: Int = left
  while column <= right {
    invariant left <= column
    invariant if best is some(area) {
      area.row > band.top and @is_first(area, span, band, left, min(column, right + 1))
    } else {
      next >= band.end and @are_blocked(span, band.top, next, left, column)
    }

    // An area that's further right only comes first if it's higher.
    higher = Band { ..band, end: best?.row else band.end }
    match @highest_in_column(span, higher, column) {
      :open(row) => {
        area = Area { row, column, rows: span.rows, columns: span.columns }
        if row == band.top { return :found(area) }
        best = area
        column += 1
      }
      :ruled_out(last, until) => {
        next = min(next, until)
        column = last + 1
      }
    }
  }

  if best is some(area) { :found(area) } else { :none_above(next) }
}

// The highest row of the band where an area can start. Or else it can't start above row `until`,
// and nor can one that's further right, as far as column `last`.
type ColumnResult = open(row: Size) | ruled_out(last: Size, until: Int)

// The first stride is half the area's width, so it reads just the edges and the middle. Each one
// after that is a quarter of the last. That falls fast enough that an area which turns out to be
// free is read less than twice over, however wide it is.
const first_stride_divisor = 2
const next_stride_divisor = 4

// Tries the area that starts in this column, in each row of the band. Whatever is in a wide area's
// way is likely to be wide too, or at its edge, so a few columns are read before them all.
inline fn Occupancy.highest_in_column(self, span: Span, band: Band, column: Size) -> ColumnResult {
  proved require column + span.columns <= @columns.size
  claim @rules_out_only_blocked(result, span, band, column)
  claim if result is :open(row) {
    @is_free(Area { row, column, rows: span.rows, columns: span.columns })
  }

  var stride = max(1, span.columns / first_stride_divisor)
  loop {
    decreases stride

    highest = @highest_by_stride(span, band, column, stride)
    if stride == 1 or highest is :ruled_out(_, _) { return highest }
    stride = max(1, stride / next_stride_divisor)
  }
}

// Reads just the area's edges, and the columns that are `stride` apart. So a row is only sure to be
// open if the stride is 1. It goes from right to left, so that what it finds is in the way of as
// many later areas as it can be.
inline fn Occupancy.highest_by_stride(
  self,
  span: Span,
  band: Band,
  column: Size,
  stride: Count,
) -> ColumnResult {
  proved require column + span.columns <= @columns.size
  claim @rules_out_only_blocked(result, span, band, column)
  claim if stride == 1 and result is :open(row) {
    @is_free(Area { row, column, rows: span.rows, columns: span.columns })
  }

  var blocked: u64 = 0, at = column + span.columns - 1
  loop {
    decreases at - column
    invariant column <= at < column + span.columns
    invariant every row in band.top..band.end {
      if has_bit(blocked, row - band.top) {
        any c in at + 1..column + span.columns { not @columns[c].is_free(row, row + span.rows) }
      } else {
        stride > 1
          or every c in at + 1..column + span.columns { @columns[c].is_free(row, row + span.rows) }
      }
    }

    starts = @columns[at].blocked_starts(band, span.rows)
    blocked = either(blocked, starts.in_band)
    row = band.top + first_unset(blocked)
    if row >= band.end { return :ruled_out(at, max(starts.until, band.end)) }
    if at == column { return :open(row) }
    at = max(column, at - stride)
  }
}

// Where an area can't start, as far as one column shows. That's every row from the band's top to
// just above `until`, and each row of the band whose bit is set in `in_band`.
data BlockedStarts { until: Int, in_band: u64 }

// Finds where an area that's this many rows tall can't start.
inline fn Column.blocked_starts(self, band: Band, rows: Count) -> BlockedStarts {
  claim every row in band.top..min(result.until, never_clear) { not @is_free(row, row + rows) }
  claim every row in band.top..band.end {
    has_bit(result.in_band, row - band.top) == not @is_free(row, row + rows)
  }

  bottom = band.top + rows - 1
  if @is_closed_at(bottom) {
    return BlockedStarts { until: never_clear, in_band: u64.max_value() }
  }

  until = max(@filled_to, @taken.after_last(band.top, bottom))
  if until >= band.end { return BlockedStarts { until, in_band: u64.max_value() } }

  // Each start that's lower by a row reaches one more, from `bottom` on.
  var in_band = with_bits(stretched(@taken.word_from(bottom), rows), 0, until - band.top)
  if @closed_from is some(row) { in_band = with_bits(in_band, row - bottom, band_height) }
  BlockedStarts { until, in_band }
}

// Rows that go on from the filled ones take no memory, however many they are.
fn Column.mark(edit self, start: Size, end: Size) {
  claim every row: Int { @has(row) == ((old self).has(row) or start <= row < end) }

  if start <= @filled_to { @fill_to(end) } else { @taken.set(start, end) }
}

fn Column.fill_to(edit self, end: Size) {
  claim every row: Int { @has(row) == ((old self).has(row) or 0 <= row < end) }

  @filled_to = max(end, @filled_to)
}

fn Column.is_closed_at(self, row: Int) -> Bool { @closed_from is some(top) and top <= row }

// What's found suits the span, is free and isn't before `from`. No other such area is passed over.
pub spec fn Occupancy.is_first_free(self, found: Area?, from: Cell, span: Span) -> Bool {
  (found is not some(area)
      or (area.suits(span) and @is_free(area) and not area.is_before(from.row, from.column)))
    and every other: Area {
      if other.suits(span) and @is_free(other) and not other.is_before(from.row, from.column) {
        found is some(area) and not other.starts_before(area)
      }
    }
}

// No area of this size is free, that starts in rows `top..end` and columns `left..right`.
spec fn Occupancy.are_blocked(self, span: Span, top: Int, end: Int, left: Int, right: Int) -> Bool {
  every area: Area {
    if area.has_span(span) and top <= area.row < end and left <= area.column < right {
      not @is_free(area)
    }
  }
}

// The area is the first that's free, of those that start in the band and in columns `left..right`.
spec fn Occupancy.is_first(
  self,
  area: Area,
  span: Span,
  band: Band,
  left: Int,
  right: Int,
) -> Bool {
  area.has_span(span)
    and @is_free(area)
    and band.top <= area.row < band.end
    and left <= area.column < right
    and @are_blocked(span, band.top, area.row, left, right)
    and @are_blocked(span, area.row, area.row + 1, left, area.column)
}

// Every start that the result rules out, or that's above its open row, is really blocked.
spec fn Occupancy.rules_out_only_blocked(
  self,
  highest: ColumnResult,
  span: Span,
  band: Band,
  column: Int,
) -> Bool {
  match highest {
    :open(row) =>
      band.top <= row < band.end and @are_blocked(span, band.top, row, column, column + 1)
    :ruled_out(last, until) =>
      last >= column and until >= band.end and @are_blocked(span, band.top, until, column, last + 1)
  }
}

pub spec fn Occupancy.column_count(self) -> Int { @columns.size }

// Every cell of the area is taken.
pub spec fn Occupancy.covers(self, area: Area) -> Bool {
  area.end_column() <= @columns.size and every at in area.column..area.end_column() {
    every row in area.row..area.end_row() { @columns[at].has(row) }
  }
}

// The area's columns are taken from its top down.
pub spec fn Occupancy.is_closed(self, area: Area) -> Bool {
  area.end_column() <= @columns.size
    and every at in area.column..area.end_column() { @columns[at].is_closed_at(area.row) }
}

pub spec fn Occupancy.keeps_all_of(self, before: Occupancy) -> Bool {
  (every area: Area {
    if before.covers(area) { @covers(area) }
  })
    and every area: Area {
      if before.is_closed(area) { @is_closed(area) }
    }
}

// The area is inside the columns, and none of its cells is taken.
pub spec fn Occupancy.is_free(self, area: Area) -> Bool {
  area.end_column() <= @columns.size and every at in area.column..area.end_column() {
    @columns[at].is_free(area.row, area.end_row())
  }
}

// No area that suits the span is free, before this cell.
pub spec fn Occupancy.has_none_before(self, span: Span, cell: Cell) -> Bool {
  every area: Area {
    if area.suits(span) and area.is_before(cell.row, cell.column) { not @is_free(area) }
  }
}

spec fn Column.has(self, row: Int) -> Bool {
  0 <= row < @filled_to or @taken.has(row) or (@closed_from is some(top) and top <= row)
}

spec fn Column.is_free(self, start: Int, end: Int) -> Bool {
  every row in start..end { not @has(row) }
}

pub proof fn free_avoids_taken(occupancy: Occupancy, free: Area, taken: Area) {
  require occupancy.is_free(free), occupancy.covers(taken)
  claim not free.overlaps(taken) and not taken.overlaps(free)
}

pub proof fn free_avoids_closed(occupancy: Occupancy, free: Area, closed: Area) {
  require occupancy.is_free(free), occupancy.is_closed(closed)
  claim not free.is_in_path_of(closed)
}

pub proof fn wider_is_no_earlier(occupancy: Occupancy, narrow: Span, wide: Span, cell: Cell) {
  require narrow.rows == wide.rows, narrow.column == wide.column, narrow.columns <= wide.columns
  require occupancy.has_none_before(narrow, cell)
  claim occupancy.has_none_before(wide, cell)

  prove every area: Area {
    if area.suits(wide) and area.is_before(cell.row, cell.column) { not occupancy.is_free(area) }
  } by {
    prove not occupancy.is_free(Area { ..area, columns: narrow.columns })
  }
}
