// Gives every item its cells.

import ./cells { Area, Cell, Span }
import ./occupancy { Occupancy, free_avoids_taken }
import ./problem { Problem }

// Where an item goes.
pub type Place =
  | auto(Span)   // In the first free cells that can hold it.
  | at(Area)     // In these cells.
  | named(Text)  // In the area with this name.

pub type Names = Map<Text, Area>

const origin = Cell { row: 0, column: 0 }

// Returns an area for each place, in the same order.
pub fn place_all(places: [Place], names: Names, column_count: Size, is_dense: Bool) -> List<Area> {
  claim if succeeds { is_as_asked(places, names, result) }
  claim if succeeds {
    every area in result { area.end_column() <= column_count }
  }

  claim if succeeds { autos_are_alone(places, result) }
  claim if succeeds and not is_dense { autos_are_in_order(places, result) }

  // Automatic items flow around all the others, even those that come later in the list.
  var taken = mark_pinned(places, names, column_count)
  var areas = List<Area>(), cursor = origin

  // Cells are never freed, so a dense search can resume where the last one for its span ended.
  // Starting each from the origin would take quadratic time.
  var dense_cursors = Map<Span, Cell>()
  for item, place in places {
    invariant taken.column_count() == column_count and covers_pinned(taken, places, names)
    invariant is_as_asked(places[..item], names, areas)
    invariant every area in areas { taken.covers(area) }
    invariant autos_are_alone(places[..item], areas)
    invariant is_dense or autos_are_in_order(places[..item], areas)
    invariant every i, area in areas {
      if places[i] is :auto(_) {
        every other in places {
          if asked_area(other, names) is some(pinned) { not area.overlaps(pinned) }
        }
      }
    }

    invariant every i, area in areas {
      if places[i] is :auto(_) and not is_dense {
        area.starts_before(Area { row: cursor.row, column: cursor.column })
      }
    }

    match place {
      :at(area) => areas.push(area)
      :named(name) => areas.push(look_up(names, name, item))
      :auto(span) => {
        from = if is_dense { dense_cursors.get(span) else origin } else { cursor }
        area = taken.first_free(from, span) else fail Problem.no_room(item)
        prove every other: Area {
          if taken.covers(other) { not area.overlaps(other) and not other.overlaps(area) }
        } by {
          free_avoids_taken(taken, area, other)
        }

        taken.mark(area)
        areas.push(area)
        cursor = Cell { row: area.row, column: area.end_column() }
        if is_dense { dense_cursors[span] = cursor }
      }
    }
  }

  areas
}

// Marks the cells of the items that aren't automatic.
fn mark_pinned(places: [Place], names: Names, column_count: Size) -> Occupancy {
  claim if succeeds {
    result.column_count() == column_count and covers_pinned(result, places, names)
  }

  var taken = Occupancy(column_count)
  for item, place in places {
    invariant taken.column_count() == column_count and covers_pinned(taken, places[..item], names)

    area = match place {
      :auto(_) => continue
      :at(asked) => asked
      :named(name) => look_up(names, name, item)
    }

    if area.end_column() > column_count { fail Problem.outside_columns(item) }
    taken.mark(area)
  }

  taken
}

fn look_up(names: Names, name: Str, item: Size) -> Area {
  names.get(name) else fail Problem.unknown_area(item, name)
}

spec fn asked_area(place: Place, names: Names) -> Area? {
  match place {
    :auto(_) => none
    :at(area) => area
    :named(name) => names.get(name)
  }
}

spec fn covers_pinned(taken: Occupancy, places: [Place], names: Names) -> Bool {
  every place in places {
    if asked_area(place, names) is some(area) { taken.covers(area) }
  }
}

// Each item has the cells that it asked for, or if it's automatic, the span.
pub spec fn is_as_asked(places: [Place], names: Names, areas: [Area]) -> Bool {
  areas.size == places.size and every i, area in areas {
    match places[i] {
      :auto(span) => area.rows == span.rows and area.columns == span.columns
      :at(asked) => area == asked
      :named(name) => names.get(name) == area
    }
  }
}

// No automatic item shares a cell with any other item.
pub spec fn autos_are_alone(places: [Place], areas: [Area]) -> Bool {
  areas.size == places.size and every i, area in areas {
    every j, other in areas {
      if places[i] is :auto(_) and i != j { not area.overlaps(other) }
    }
  }
}

// The automatic items are read in the order that they were given.
pub spec fn autos_are_in_order(places: [Place], areas: [Area]) -> Bool {
  areas.size == places.size and every j, later in areas {
    every i in 0..j {
      if places[i] is :auto(_) and places[j] is :auto(_) { areas[i].starts_before(later) }
    }
  }
}
