// Gives every item its cells.

import ./cells { Area, Cell, Span }
import ./occupancy { Occupancy, free_avoids_taken }
import ./problem { Problem }

// Where an item goes.
pub type Place =
  | auto(Span)  // In the first free cells that can hold it.
  | at(Area)    // In these cells.

// Returns an area for each place, in the same order.
pub fn place_all(places: [Place], column_count: Size) -> List<Area> {
  claim if succeeds { is_as_asked(places, result) }
  claim if succeeds {
    every area in result { area.end_column() <= column_count }
  }

  claim if succeeds { autos_are_alone(places, result) }
  claim if succeeds { autos_are_in_order(places, result) }

  // Automatic items flow around all the others, even those that come later in the list.
  var taken = mark_pinned(places, column_count)
  var areas = List<Area>(), cursor = Cell { row: 0, column: 0 }
  for item, place in places {
    invariant taken.column_count() == column_count and covers_pinned(taken, places)
    invariant is_as_asked(places[..item], areas)
    invariant every area in areas { taken.covers(area) }
    invariant autos_are_alone(places[..item], areas)
    invariant autos_are_in_order(places[..item], areas)
    invariant every i, area in areas {
      if places[i] is :auto(_) {
        every other in places {
          if other is :at(pinned) { not area.overlaps(pinned) }
        }
      }
    }

    invariant every i, area in areas {
      if places[i] is :auto(_) {
        area.starts_before(Area { row: cursor.row, column: cursor.column })
      }
    }

    match place {
      :at(area) => areas.push(area)
      :auto(span) => {
        area = taken.first_free(cursor, span) else fail Problem.no_room(item)
        prove every other: Area {
          if taken.covers(other) { not area.overlaps(other) and not other.overlaps(area) }
        } by {
          free_avoids_taken(taken, area, other)
        }

        taken.mark(area)
        areas.push(area)
        cursor = Cell { row: area.row, column: area.end_column() }
      }
    }
  }

  areas
}

// Marks the cells of the items that aren't automatic.
fn mark_pinned(places: [Place], column_count: Size) -> Occupancy {
  claim if succeeds {
    result.column_count() == column_count and covers_pinned(result, places)
  }

  var taken = Occupancy(column_count)
  for item, place in places {
    invariant taken.column_count() == column_count and covers_pinned(taken, places[..item])

    :at(area) = place else continue
    if area.end_column() > column_count { fail Problem.outside_columns(item) }
    taken.mark(area)
  }

  taken
}

spec fn covers_pinned(taken: Occupancy, places: [Place]) -> Bool {
  every place in places {
    if place is :at(area) { taken.covers(area) }
  }
}

// Each item has the cells that it asked for, or if it's automatic, the span.
pub spec fn is_as_asked(places: [Place], areas: [Area]) -> Bool {
  areas.size == places.size and every i, area in areas {
    match places[i] {
      :auto(span) => area.rows == span.rows and area.columns == span.columns
      :at(asked) => area == asked
    }
  }
}

// No automatic item shares a cell with any other item.
pub spec fn autos_are_alone(places: [Place], areas: [Area]) -> Bool {
  areas.size == places.size and every i, area in areas {
    every j, other in areas {
      if places[i] is :auto(_) and i != j { not area.overlaps(other) }
    }
  }
}

// The automatic items are read in the order that they were given.
pub spec fn autos_are_in_order(places: [Place], areas: [Area]) -> Bool {
  areas.size == places.size and every j, later in areas {
    every i in 0..j {
      if places[i] is :auto(_) and places[j] is :auto(_) { areas[i].starts_before(later) }
    }
  }
}
