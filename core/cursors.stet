// Remembers where the searches of a dense grid ended. Cells are never freed, so a search can resume
// from there. Starting each from the origin would take quadratic time.

import ./cells { Cell, Count, Span, track_limit }
import ./occupancy { Occupancy, wider_is_no_earlier }

// Spans that differ only in their width share a list, which is in order of width.
pub type Cursors { by_shape: Map<Shape, List<Cursor>> }

data Shape { rows: Count, column: Size? }
data Cursor { columns: Count, cell: Cell }

pub fn Cursors.new() -> Cursors {
  claim every taken: Occupancy { result.pass_nothing_free(taken) }

  Cursors { by_shape: Map() }
}

// Where a search for this span can start. It has no room wherever a narrower span had none.
pub fn Cursors.start_for(self, span: Span) -> Cell {
  claim every taken: Occupancy {
    if @pass_nothing_free(taken) {
      result.row < track_limit and taken.has_none_before(span, result)
    }
  }

  var start = Cell { row: 0, column: 0 }
  cursors = @by_shape.get(Shape { rows: span.rows, column: span.column }) else return start
  for cursor in cursors {
    if cursor.columns > span.columns { break }
    prove every taken: Occupancy {
      if @pass_nothing_free(taken) { taken.has_none_before(span, cursor.cell) }
    } by {
      wider_is_no_earlier(taken, Span { ..span, columns: cursor.columns }, span, cursor.cell)
    }

    if (cursor.cell.row, cursor.cell.column) > (start.row, start.column) { start = cursor.cell }
  }

  start
}

// Notes that this span has no room before the cell.
pub fn Cursors.record(edit self, span: Span, cell: Cell) {
  claim every taken: Occupancy {
    if (old self).pass_nothing_free(taken)
        and cell.row < track_limit
        and taken.has_none_before(span, cell) {
      @pass_nothing_free(taken)
    }
  }

  edit cursors = @by_shape.get_or_insert(Shape { rows: span.rows, column: span.column }, [])
  at = cursors.find_where(cursor => cursor.columns >= span.columns) else cursors.size
  if at < cursors.size and cursors[at].columns == span.columns {
    cursors[at].cell = cell
  } else {
    cursors.insert(at, Cursor { columns: span.columns, cell })
  }
}

// No cursor is past an area that's free for its span.
pub spec fn Cursors.pass_nothing_free(self, taken: Occupancy) -> Bool {
  every shape, cursors in @by_shape {
    every cursor in cursors {
      span = Span { rows: shape.rows, columns: cursor.columns, column: shape.column }
      cursor.cell.row < track_limit and taken.has_none_before(span, cursor.cell)
    }
  }
}
