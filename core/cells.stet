// Blocks of cells. Rows and columns count from 0, at the top left.

// No list is longer than this, so no grid has more rows or more columns.
pub const track_limit = 1 << 56

pub type Count = Size where it >= 1

pub data Cell { row: Size, column: Size }

// How many tracks an automatic item spans, and the column that it starts in, if it's given one.
pub data Span { rows: Count = 1, columns: Count = 1, column: Size? = none }

// A block of cells, by its top left cell and how many tracks it spans.
pub data Area { row: Size, column: Size, rows: Count = 1, columns: Count = 1 }

// The line below the area's last row.
pub fn Area.end_row(self) -> Int {
  claim @has(result - 1, @column) and not @has(result, @column)

  @row + @rows
}

// The line after the area's last column.
pub fn Area.end_column(self) -> Int {
  claim @has(@row, result - 1) and not @has(@row, result)

  @column + @columns
}

pub fn Area.overlaps(self, other: Area) -> Bool {
  claim result == any row: Int {
    any column: Int { @has(row, column) and other.has(row, column) }
  }

  // If two areas share any cell, they share this one.
  spec top = max(@row, other.row)
  spec left = max(@column, other.column)
  overlaps = @row < other.end_row()
    and other.row < @end_row()
    and @column < other.end_column()
    and other.column < @end_column()
  prove if overlaps { @has(top, left) and other.has(top, left) }
  overlaps
}

pub spec fn Area.has(self, row: Int, column: Int) -> Bool {
  @row <= row < @row + @rows and @column <= column < @column + @columns
}

// Whether this area would be in the other's way, if that ran down without end.
pub spec fn Area.is_in_path_of(self, other: Area) -> Bool {
  other.row < @end_row() and @column < other.end_column() and other.column < @end_column()
}

// Whether this area's first cell is read before the other's.
pub spec fn Area.starts_before(self, other: Area) -> Bool { @is_before(other.row, other.column) }

// Whether this area's first cell is read before that cell.
pub spec fn Area.is_before(self, row: Int, column: Int) -> Bool {
  @row < row or (@row == row and @column < column)
}

pub spec fn Area.has_span(self, span: Span) -> Bool {
  @rows == span.rows and @columns == span.columns
}

// Whether an automatic item could have this area: it has the span, and starts in its column.
pub spec fn Area.suits(self, span: Span) -> Bool { @has_span(span) and span.may_start_in(@column) }

pub spec fn Span.may_start_in(self, column: Int) -> Bool {
  @column is not some(given) or given == column
}

// Whether this area has any of the `columns` columns from `column` on.
pub spec fn Area.is_in_columns(self, column: Int, columns: Int) -> Bool {
  @column < column + columns and column < @column + @columns
}
