// Keeps track of which cells are taken, and finds free ones. There's no last row.

import ./cells { Area, Cell, Span }

// No list is longer than this, so no grid has this row, and no marked cell is in it.
pub const deepest_row = 1 << 56

pub type Occupancy { columns: List<Column> }

// `taken` has a flag for each row, down to the last one that was marked. All the rows above
// `filled_to`, and all those from `closed_from` on, are taken too.
type Column { taken: List<Bool> = [], filled_to: Size = 0, closed_from: Size? = none }

pub fn Occupancy.new(column_count: Size) -> Occupancy {
  claim result.column_count() == column_count
  claim every area: Area { result.is_free(area) == (area.end_column() <= column_count) }

  Occupancy { columns: List.filled(column_count, Column {}) }
}

pub fn Occupancy.mark(edit self, area: Area) {
  proved require area.end_column() <= @column_count() and area.end_row() <= deepest_row
  claim @column_count() == (old self).column_count() and @covers(area)
  claim @keeps_all_of(old self)
  claim every other: Area {
    @is_free(other) == ((old self).is_free(other) and not other.overlaps(area))
  }

  for at in area.column..area.end_column() { @columns[at].mark(area.row, area.end_row()) }
}

// Takes the area and all the cells above it. Unlike `mark`, this needs no memory for their rows.
pub fn Occupancy.fill_to(edit self, area: Area) {
  proved require area.end_column() <= @column_count() and area.end_row() <= deepest_row
  claim @column_count() == (old self).column_count() and @covers(area)
  claim @keeps_all_of(old self)
  claim every other: Area {
    @is_free(other)
      == ((old self).is_free(other)
        and not (other.row < area.end_row() and other.is_in_columns(area.column, area.columns)))
  }

  for at in area.column..area.end_column() { @columns[at].fill_to(area.end_row()) }
}

// Takes the area's columns in every row from its top down, however many rows there come to be.
pub fn Occupancy.close(edit self, area: Area) {
  proved require area.end_column() <= @column_count()
  claim @column_count() == (old self).column_count() and @is_closed(area)
  claim @keeps_all_of(old self)
  claim every other: Area {
    @is_free(other) == ((old self).is_free(other) and not other.is_in_path_of(area))
  }

  for at in area.column..area.end_column() {
    @columns[at].closed_from = min(area.row, @columns[at].closed_from else area.row)
  }
}

// Returns the first free area of this span, in reading order, that starts at or after `from`.
pub fn Occupancy.first_free(self, from: Cell, span: Span) -> Area? {
  proved require from.row < deepest_row
  claim if result is some(area) {
    area.rows == span.rows
      and area.columns == span.columns
      and @is_free(area)
      and (area.row > from.row or (area.row == from.row and area.column >= from.column))
  }

  // No free area is passed over.
  claim every other: Area {
    if other.has_span(span) and @is_free(other) and not other.is_before(from.row, from.column) {
      result is some(area) and not other.starts_before(area)
    }
  }

  var row: Int = from.row, first: Int = from.column
  loop {
    // The search only moves on. `stet add` needs this to see that it ends.
    invariant first >= 0 and (row > from.row or (row == from.row and first == from.column))

    // Nothing was free in the rows that have been searched or skipped.
    invariant every other: Area {
      if other.has_span(span)
          and other.is_before(row, first)
          and not other.is_before(from.row, from.column) {
        not @is_free(other)
      }
    }

    // If nothing fits in a whole row, nothing will until one of its blocked columns clears.
    var next_row: Int? = if first > 0 { row + 1 } else { none }
    var start = first
    for at in first..@columns.size {
      invariant first <= start <= at and at - start < span.columns

      // The columns from `start` are a run that's free for the span's whole height.
      invariant every c in start..at { @columns[c].is_free(row, row + span.rows) }

      invariant if next_row is some(next) {
        row < next <= deepest_row and (first == 0 or next == row + 1)
      } else {
        first == 0
      }

      invariant every other: Area {
        if other.has_span(span)
            and first <= other.column < start
            and row <= other.row < (next_row else other.row + 1) {
          not @is_free(other)
        }
      }

      clear_row = @columns[at].skip_taken(row, row + span.rows)
      if @columns[at].is_closed_at(row + span.rows - 1) {
        start = at + 1
      } else if clear_row > row {
        start = at + 1
        next_row = min(clear_row, next_row else clear_row)
      } else if at + 1 - start == span.columns {
        return Area { row, column: start, rows: span.rows, columns: span.columns }
      }
    }

    row = try next_row
    first = 0
  }
}

// Returns the highest free area of this span that starts in `column`, at or after `from`. It only
// looks at that area's columns, so it takes no longer in a wide grid.
pub fn Occupancy.highest_free(self, from: Cell, span: Span, column: Size) -> Area? {
  proved require from.row < deepest_row and column + span.columns <= @column_count()
  claim if result is some(area) {
    area.has_span(span)
      and area.column == column
      and @is_free(area)
      and not area.is_before(from.row, from.column)
  }

  // No free area is passed over.
  claim every other: Area {
    if other.has_span(span)
        and other.column == column
        and @is_free(other)
        and not other.is_before(from.row, from.column) {
      result is some(area) and area.row <= other.row
    }
  }

  var row: Int = if column < from.column { from.row + 1 } else { from.row }
  spec first_row = row
  loop {
    // The search only moves down. `stet add` needs this to see that it ends.
    decreases Int.max_value() - row
    invariant every other: Area {
      if other.has_span(span) and other.column == column and first_row <= other.row < row {
        not @is_free(other)
      }
    }

    top = row
    for at in column..column + span.columns {
      invariant top <= row <= deepest_row

      if @columns[at].is_closed_at(row + span.rows - 1) { return none }
      row = @columns[at].skip_taken(row, row + span.rows)
    }

    if row == top {
      return Area { row, column, rows: span.rows, columns: span.columns }
    }
  }
}

// Rows that go on from the filled ones take no memory, however many they are.
fn Column.mark(edit self, start: Size, end: Size) {
  require start < end
  claim every row: Int { @has(row) == ((old self).has(row) or start <= row < end) }

  if start <= @filled_to { return @fill_to(end) }
  if @taken.size < end { @taken.grow_to(end, false) }
  @taken[start..end].fill(true)
}

fn Column.fill_to(edit self, end: Size) {
  claim every row: Int { @has(row) == ((old self).has(row) or 0 <= row < end) }

  @filled_to = max(end, @filled_to)
}

fn Column.is_closed_at(self, row: Int) -> Bool { @closed_from is some(top) and top <= row }

// Returns the row after the last marked one in `start..end`, or after all the filled ones if that's
// lower, or `start` if there's neither.
fn Column.skip_taken(self, start: Size, end: Int) -> Int {
  require start < end
  claim result >= start
  claim result <= max(start, deepest_row)
    and every row in start..result { not @is_free(row, row + end - start) }
  claim if not @is_closed_at(end - 1) { (result == start) == @is_free(start, end) }

  for row in reverse start..min(end, @taken.size) {
    if @taken[row] { return max(row + 1, @filled_to) }
  }

  max(start, @filled_to)
}

pub spec fn Occupancy.column_count(self) -> Int { @columns.size }

// Every cell of the area is taken.
pub spec fn Occupancy.covers(self, area: Area) -> Bool {
  area.end_column() <= @columns.size and every at in area.column..area.end_column() {
    every row in area.row..area.end_row() { @columns[at].has(row) }
  }
}

// The area's columns are taken from its top down.
pub spec fn Occupancy.is_closed(self, area: Area) -> Bool {
  area.end_column() <= @columns.size
    and every at in area.column..area.end_column() { @columns[at].is_closed_at(area.row) }
}

pub spec fn Occupancy.keeps_all_of(self, before: Occupancy) -> Bool {
  (every area: Area {
    if before.covers(area) { @covers(area) }
  })
    and every area: Area {
      if before.is_closed(area) { @is_closed(area) }
    }
}

// The area is inside the columns, and none of its cells is taken.
pub spec fn Occupancy.is_free(self, area: Area) -> Bool {
  area.end_column() <= @columns.size and every at in area.column..area.end_column() {
    @columns[at].is_free(area.row, area.end_row())
  }
}

spec fn Column.has(self, row: Int) -> Bool {
  0 <= row < @filled_to
    or (0 <= row < @taken.size and @taken[row])
    or (@closed_from is some(top) and top <= row)
}

spec fn Column.is_free(self, start: Int, end: Int) -> Bool {
  every row in start..end { not @has(row) }
}

pub proof fn free_avoids_taken(occupancy: Occupancy, free: Area, taken: Area) {
  require occupancy.is_free(free), occupancy.covers(taken)
  claim not free.overlaps(taken) and not taken.overlaps(free)
}

pub proof fn free_avoids_closed(occupancy: Occupancy, free: Area, closed: Area) {
  require occupancy.is_free(free), occupancy.is_closed(closed)
  claim not free.is_in_path_of(closed)
}
