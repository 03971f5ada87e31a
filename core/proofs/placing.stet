// Why a search that finds nothing, or finds cells far down, has a reason to.

part of placing

// Only an item that runs to the end can block a row below all the others.
proof fn no_room_means_shut(
  places: [Place],
  names: Map<Text, Area>,
  earlier: [Area],
  span: Span,
  column: Size,
) {
  spec deep = Area { row: track_limit, column, rows: span.rows, columns: span.columns }

  require are_above(places, names, earlier, track_limit)

  claim follows_autos(deep, places, earlier)
  claim if is_obstructed(deep, places, names, earlier) {
    is_shut(places, names, column, span.columns)
  }
}

// An area that's below all the others could have gone just under them.
proof fn no_row_is_skipped(
  area: Area,
  span: Span,
  places: [Place],
  frame: Frame,
  earlier: [Area],
  depth: Int,
) {
  require depth >= 0,
    area.suits(span),
    are_above(places, frame.names, earlier, depth),
    area.end_column() <= frame.column_count
  require passes_no_hole(area, span, places, frame, earlier),
    not hits_pinned(area, places, frame.names)
  claim area.row <= depth

  if area.row > depth {
    spec higher = Area { ..area, row: depth }
    prove follows_autos(higher, places, earlier)
    prove not is_obstructed(higher, places, frame.names, earlier)
  }
}

spec fn are_above(places: [Place], names: Map<Text, Area>, earlier: [Area], row: Int) -> Bool {
  (every area in earlier { area.end_row() <= row }) and every place in places {
    if asked_area(place, names) is some(area) { area.end_row() <= row }
  }
}

// The searches can start where the cursor says, since nothing that they could use is before that.
spec fn is_in_step(
  cursor: Cursor,
  taken: Occupancy,
  places: [Place],
  frame: Frame,
  areas: [Area],
) -> Bool {
  match cursor {
    :dense(bookmarks) => frame.is_dense and bookmarks.pass_nothing_free(taken)
    :in_order(cell) => not frame.is_dense
      and cell.row < track_limit
      and (every i, area in areas {
        if places.get(i) is some(:auto(_)) { area.is_before(cell.row, cell.column) }
      })
      and every other: Area {
        if other.is_before(cell.row, cell.column) and follows_autos(other, places, areas) {
          not taken.is_free(other)
        }
      }
  }
}
