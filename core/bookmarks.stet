// Remembers where the searches of a dense grid ended. Cells are never freed, so a search can resume
// from there. Starting each from the origin would take quadratic time.

import ./cells { Cell, Count, Span, track_limit }
import ./occupancy { Occupancy, wider_is_no_earlier }

// Spans that differ only in their width share a list, which is in order of width.
pub type Bookmarks { by_shape: Map<Shape, List<Bookmark>> }

data Shape { rows: Count, column: Size? }
data Bookmark { columns: Count, cell: Cell }

pub fn Bookmarks.new() -> Bookmarks {
  claim every taken: Occupancy { result.pass_nothing_free(taken) }

  Bookmarks { by_shape: Map() }
}

// Where a search for this span can start. It has no room wherever a narrower span had none.
pub fn Bookmarks.start_for(self, span: Span) -> Cell {
  claim every taken: Occupancy {
    if @pass_nothing_free(taken) {
      result.row < track_limit and taken.has_none_before(span, result)
    }
  }

  var start = Cell { row: 0, column: 0 }
  bookmarks = @by_shape.get(Shape { rows: span.rows, column: span.column }) else return start
  for bookmark in bookmarks {
    if bookmark.columns > span.columns { break }
    prove every taken: Occupancy {
      if @pass_nothing_free(taken) { taken.has_none_before(span, bookmark.cell) }
    } by {
      wider_is_no_earlier(taken, Span { ..span, columns: bookmark.columns }, span, bookmark.cell)
    }

    if (bookmark.cell.row, bookmark.cell.column) > (start.row, start.column) {
      start = bookmark.cell
    }
  }

  start
}

// Notes that this span has no room before the cell.
pub fn Bookmarks.record(edit self, span: Span, cell: Cell) {
  claim every taken: Occupancy {
    if (old self).pass_nothing_free(taken)
        and cell.row < track_limit
        and taken.has_none_before(span, cell) {
      @pass_nothing_free(taken)
    }
  }

  edit bookmarks = @by_shape.get_or_insert(Shape { rows: span.rows, column: span.column }, [])
  at = bookmarks.find_where(bookmark => bookmark.columns >= span.columns) else bookmarks.size
  if at < bookmarks.size and bookmarks[at].columns == span.columns {
    bookmarks[at].cell = cell
  } else {
    bookmarks.insert(at, Bookmark { columns: span.columns, cell })
  }
}

// No bookmark is past an area that's free for its span.
pub spec fn Bookmarks.pass_nothing_free(self, taken: Occupancy) -> Bool {
  every shape, bookmarks in @by_shape {
    every bookmark in bookmarks {
      span = Span { rows: shape.rows, columns: bookmark.columns, column: shape.column }
      bookmark.cell.row < track_limit and taken.has_none_before(span, bookmark.cell)
    }
  }
}
