// Keeps track of where the search for the next automatic item starts.

import ./bookmarks { Bookmarks }
import ./cells { Area, Cell, Span, track_limit }
import ./occupancy { Occupancy }

pub type Cursor =
  | in_order(Cell)    // Every search starts just after the previous automatic item.
  | dense(Bookmarks)  // A search can go back to a hole, so each span has its own start.

pub fn Cursor.new(is_dense: Bool) -> Cursor {
  if is_dense { :dense(Bookmarks()) } else { :in_order(Cell { row: 0, column: 0 }) }
}

pub inline fn Cursor.start_for(self, span: Span) -> Cell {
  claim every taken: Occupancy { @lets_search_start(result, span, taken) }

  match self {
    :in_order(cell) => cell
    :dense(bookmarks) => bookmarks.start_for(span)
  }
}

// Takes the area that was found for this span, and moves on past it.
pub inline fn Cursor.advance(edit self, edit taken: Occupancy, span: Span, area: Area) {
  proved require area.end_column() <= taken.column_count() and area.end_row() <= track_limit

  next = Cell { row: area.row, column: area.end_column() }
  match edit self {
    :in_order(cell) => {
      // No later item can use the cells above this one. Items with columns can leave most of a wide
      // grid empty, so keeping those cells apart would take far too long.
      taken.fill_to(area)
      cell = next
    }
    :dense(bookmarks) => {
      taken.mark(area)
      bookmarks.record(span, next)
    }
  }
}

// In reading order, a search starts at the cursor. A dense one passes nothing that's free for it.
pub spec fn Cursor.lets_search_start(self, from: Cell, span: Span, taken: Occupancy) -> Bool {
  match self {
    :in_order(cell) => from == cell
    :dense(bookmarks) => if bookmarks.pass_nothing_free(taken) {
      from.row < track_limit and taken.has_none_before(span, from)
    }
  }
}
