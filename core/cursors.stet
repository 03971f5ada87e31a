// Keeps track of where the search for the next automatic item starts.

import ./bookmarks { Bookmarks }
import ./cells { Area, Cell, Span, track_limit }
import ./occupancy { Occupancy }

pub type Cursor =
  | in_order(Cell)    // Every search starts just after the previous automatic item.
  | dense(Bookmarks)  // A search can go back to a hole, so each span has its own start.

pub fn Cursor.new(is_dense: Bool) -> Cursor {
  if is_dense { :dense(Bookmarks()) } else { :in_order(Cell { row: 0, column: 0 }) }
}

pub fn Cursor.start_for(self, span: Span) -> Cell {
  match self {
    :in_order(cell) => cell
    :dense(bookmarks) => bookmarks.start_for(span)
  }
}

// Takes the area that was found for this span, and moves on past it.
pub fn Cursor.advance(edit self, edit taken: Occupancy, span: Span, area: Area) {
  proved require area.end_column() <= taken.column_count() and area.end_row() <= track_limit

  next = Cell { row: area.row, column: area.end_column() }
  match edit self {
    :in_order(cell) => {
      // No later item can use the cells above this one. Items with columns can leave most of a wide
      // grid empty, so keeping those cells apart would take far too long.
      taken.fill_to(area)
      cell = next
    }
    :dense(bookmarks) => {
      taken.mark(area)
      bookmarks.record(span, next)
    }
  }
}
