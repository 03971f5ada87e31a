// What holds as `flow` goes through the items, and why each search gives the right answer.

part of placing

// The first items have these areas, which keep every rule of placing.
spec fn are_placed(places: [Place], frame: Frame, areas: [Area]) -> Bool {
  areas.size <= places.size
    and is_as_asked(places[..areas.size], frame.names, areas)
    and are_unstretched(places, frame.names, areas)
    and autos_are_alone(places[..areas.size], areas)
    and autos_avoid_pinned(places, frame.names, areas)
    and (frame.is_dense or autos_are_in_order(places[..areas.size], areas))
    and autos_pass_no_hole(places, frame, areas)
    and every area in areas {
      area.end_column() <= frame.column_count
        and area.end_row()
          <= pinned_rows(places, frame.declared_rows) + auto_rows(places[..areas.size])
        and frame.allows_rows(area)
    }
}

// The cells of these areas and of every pinned item are taken. No others are, unless reading order
// has left them behind.
spec fn is_record_of(taken: Occupancy, places: [Place], frame: Frame, areas: [Area]) -> Bool {
  taken.column_count() == frame.column_count
    and covers_pinned(taken, places, frame.names)
    and (every area in areas { taken.covers(area) })
    and every other: Area {
      taken.is_free(other)
        or other.end_column() > frame.column_count
        or is_obstructed(other, places, frame.names, areas)
        or (not frame.is_dense and not follows_autos(other, places, areas))
    }
}

// The searches can start where the cursor says, since nothing that they could use is before that.
spec fn is_in_step(
  cursor: Cursor,
  taken: Occupancy,
  places: [Place],
  frame: Frame,
  areas: [Area],
) -> Bool {
  match cursor {
    :dense(bookmarks) => frame.is_dense and bookmarks.pass_nothing_free(taken)
    :in_order(cell) => not frame.is_dense
      and cell.row < track_limit
      and (every i, area in areas {
        if places.get(i) is some(:auto(_)) { area.is_before(cell.row, cell.column) }
      })
      and every other: Area {
        if other.is_before(cell.row, cell.column) and follows_autos(other, places, areas) {
          not taken.is_free(other)
        }
      }
  }
}

spec fn are_unstretched(places: [Place], names: Map<Text, Area>, areas: [Area]) -> Bool {
  areas.size <= places.size
    and every i, area in areas { (asked_area(places[i], names) else area) == area }
}

spec fn covers_pinned(taken: Occupancy, places: [Place], names: Map<Text, Area>) -> Bool {
  every place in places {
    if asked_area(place, names) is some(area) {
      taken.covers(area) and (taken.is_closed(area) or not place.runs_to_end())
    }
  }
}

// This holds even of the pinned items that don't have their areas yet.
spec fn autos_avoid_pinned(places: [Place], names: Map<Text, Area>, areas: [Area]) -> Bool {
  areas.size <= places.size and every i, area in areas {
    every other in places {
      if places[i] is :auto(_) and asked_area(other, names) is some(pinned) {
        not area.overlaps(pinned) and not (other.runs_to_end() and area.is_in_path_of(pinned))
      }
    }
  }
}

spec fn hits_pinned(area: Area, places: [Place], names: Map<Text, Area>) -> Bool {
  any place in places {
    asked_area(place, names) is some(pinned)
      and (area.overlaps(pinned) or (place.runs_to_end() and area.is_in_path_of(pinned)))
  }
}

spec fn is_obstructed(
  area: Area,
  places: [Place],
  names: Map<Text, Area>,
  earlier: [Area],
) -> Bool {
  hits_pinned(area, places, names) or any other in earlier { area.overlaps(other) }
}

// Something is in the way wherever else this area could have gone first.
spec fn passes_no_hole(
  area: Area,
  span: Span,
  places: [Place],
  frame: Frame,
  earlier: [Area],
) -> Bool {
  every hole: Area {
    if hole.suits(span)
        and hole.end_column() <= frame.column_count
        and hole.starts_before(area)
        and (frame.is_dense or follows_autos(hole, places, earlier)) {
      is_obstructed(hole, places, frame.names, earlier)
    }
  }
}

spec fn autos_pass_no_hole(places: [Place], frame: Frame, areas: [Area]) -> Bool {
  areas.size <= places.size and every i, area in areas {
    if places[i] is :auto(span) { passes_no_hole(area, span, places, frame, areas[..i]) }
  }
}

spec fn are_above(places: [Place], names: Map<Text, Area>, earlier: [Area], row: Int) -> Bool {
  (every area in earlier { area.end_row() <= row }) and every place in places {
    if asked_area(place, names) is some(area) { area.end_row() <= row }
  }
}

// If a search finds nothing, the next item has no room. Otherwise it found the item's first free
// cells, which keep every rule if their rows are allowed.
proof fn search_is_right(
  found: Area?,
  from: Cell,
  span: Span,
  cursor: Cursor,
  taken: Occupancy,
  places: [Place],
  frame: Frame,
  areas: [Area],
) {
  spec pinned_depth = pinned_rows(places, frame.declared_rows)

  require frame.holds_its_names(),
    places.get(areas.size) == Place.auto(span),
    not reaches_past(span, frame.column_count)
  require every place in places {
    if asked_area(place, frame.names) is some(area) { frame.allows_rows(area) }
  }

  require are_placed(places, frame, areas), is_record_of(taken, places, frame, areas)
  require is_in_step(cursor, taken, places, frame, areas),
    cursor.lets_search_start(from, span, taken)
  require taken.is_first_free(found, from, span)

  claim if found is none { frame.has_problem(places, :no_room(areas.size)) }
  claim if found is some(area) { area.end_row() <= most_rows(places, frame.declared_rows) }
  claim if found is some(area) and frame.allows_rows(area) {
    are_placed(places, frame, areas + [area])
  }

  if found is some(area) {
    prove every other: Area {
      if taken.covers(other) { not area.overlaps(other) and not other.overlaps(area) }
    } by {
      // Every other item's cells are taken, so free ones aren't among them.
      free_avoids_taken(taken, area, other)
    }

    prove every other: Area {
      if taken.is_closed(other) { not area.is_in_path_of(other) }
    } by {
      // Nor are they in the way of an item that will be stretched to the end.
      free_avoids_closed(taken, area, other)
    }

    spec depth = pinned_depth + auto_rows(places[..areas.size])
    no_row_is_skipped(area, span, places, frame, areas, depth)
  } else {
    prove every column in 0..=frame.column_count - span.columns {
      if span.may_start_in(column) { is_shut(places, frame.names, column, span.columns) }
    } by {
      no_room_means_shut(places, frame.names, areas, span, column)
    }
  }
}

// Only an item that runs to the end can block a row below all the others.
proof fn no_room_means_shut(
  places: [Place],
  names: Map<Text, Area>,
  earlier: [Area],
  span: Span,
  column: Size,
) {
  spec deep = Area { row: track_limit, column, rows: span.rows, columns: span.columns }

  require are_above(places, names, earlier, track_limit)

  claim follows_autos(deep, places, earlier)
  claim if is_obstructed(deep, places, names, earlier) {
    is_shut(places, names, column, span.columns)
  }
}

// An area that's below all the others could have gone just under them.
proof fn no_row_is_skipped(
  area: Area,
  span: Span,
  places: [Place],
  frame: Frame,
  earlier: [Area],
  depth: Int,
) {
  require depth >= 0,
    area.suits(span),
    are_above(places, frame.names, earlier, depth),
    area.end_column() <= frame.column_count
  require passes_no_hole(area, span, places, frame, earlier),
    not hits_pinned(area, places, frame.names)
  claim area.row <= depth

  if area.row > depth {
    spec higher = Area { ..area, row: depth }
    prove follows_autos(higher, places, earlier)
    prove not is_obstructed(higher, places, frame.names, earlier)
  }
}
