// Gives every item its cells.

import ./cells { Area, Cell, Span, track_limit }
import ./cursors { Cursor }
import ./occupancy { Occupancy, free_avoids_closed, free_avoids_taken }
import ./problem { Problem }

part proofs/placing

// Where an item goes. One that runs to the end covers all the rows below it too, including those
// that are added for other items, as a sidebar beside any number of cards does.
pub type Place =
  | auto(Span)   // In the first free cells that can hold it, in its column if it has one.
  | at(Area)     // In these cells.
  | named(Text)  // In the area with this name.
  | at_to_end(Area)
  | named_to_end(Text)

pub fn Place.runs_to_end(self) -> Bool { self is :at_to_end(_) | :named_to_end(_) }

// What placing needs to know about the grid.
pub data Frame {
  column_count: Size,
  declared_rows: Size = 0,
  names: Map<Text, Area> = Map(),
  is_dense: Bool = false,
  max_rows: Size? = none,
}

// There's an area for each place, in the same order.
pub data Placement { areas: List<Area>, row_count: Size }

pub fn place_all(places: [Place], frame: Frame) -> Placement {
  proved require frame.holds_its_names()
  claim if succeeds { is_as_asked(places, frame.names, result.areas) }
  claim if succeeds { reach_the_end(places, result.areas, result.row_count) }
  claim if succeeds { autos_are_alone(places, result.areas) }
  claim if succeeds and not frame.is_dense { autos_are_in_order(places, result.areas) }
  claim if succeeds {
    autos_are_first(places, result.areas, frame.column_count, frame.is_dense)
  }

  claim if succeeds {
    result.row_count == frame.declared_rows
      or needs_row(places, frame.names, result.areas, result.row_count)
  }

  claim if succeeds {
    result.row_count >= frame.declared_rows and every area in result.areas {
      area.end_column() <= frame.column_count and area.end_row() <= result.row_count
    }
  }

  claim if succeeds { result.row_count <= most_rows(places, frame.declared_rows) }
  claim if succeeds and frame.max_rows is some(most) {
    result.row_count <= max(most, frame.declared_rows)
  }

  claim if fails problem { frame.has_problem(places, problem) }

  areas = flow(places, frame)
  row_count = frame.rows_holding(areas)
  stretched = List.filled_by(areas.size, i => {
    if places[i].runs_to_end() {
      Area { ..areas[i], rows: row_count - areas[i].row }
    } else {
      areas[i]
    }
  })

  Placement { areas: stretched, row_count }
}

// The declared rows, and as many more as the areas reach.
pub fn Frame.rows_holding(self, areas: [Area]) -> Int {
  max(@declared_rows, areas.map(area => area.end_row()).max() else 0)
}

// Finds cells for the automatic items, around all the others, even those later in the list.
fn flow(places: [Place], frame: Frame) -> List<Area> {
  proved require frame.holds_its_names()
  claim if succeeds { is_as_asked(places, frame.names, result) }
  claim if succeeds {
    every area in result { area.end_column() <= frame.column_count }
  }

  claim if succeeds { autos_are_alone(places, result) }
  claim if succeeds { autos_avoid_pinned(places, frame.names, result) }
  claim if succeeds and not frame.is_dense { autos_are_in_order(places, result) }

  claim if succeeds { are_unstretched(places, frame.names, result) }
  claim if succeeds { autos_pass_no_hole(places, frame, result) }

  claim if succeeds {
    every area in result {
      area.end_row() <= most_rows(places, frame.declared_rows) and frame.allows_rows(area)
    }
  }

  claim if fails problem { frame.has_problem(places, problem) }

  spec pinned_depth = pinned_rows(places, frame.declared_rows)
  var taken = mark_pinned(places, frame)
  prove every place in places {
    if asked_area(place, frame.names) is some(area) { area.end_row() <= pinned_depth }
  }

  var areas = List<Area>(), cursor = Cursor(frame.is_dense)
  for item, place in places {
    invariant covers_pinned(taken, places, frame.names)
    invariant is_as_asked(places[..item], frame.names, areas)
    invariant are_unstretched(places, frame.names, areas)
    invariant every area in areas { taken.covers(area) }
    invariant autos_are_alone(places[..item], areas)
    invariant autos_avoid_pinned(places, frame.names, areas)
    invariant frame.is_dense or autos_are_in_order(places[..item], areas)
    invariant taken.column_count() == frame.column_count
    invariant every other: Area {
      taken.is_free(other)
        or other.end_column() > frame.column_count
        or is_obstructed(other, places, frame.names, areas)
        or (not frame.is_dense and not follows_autos(other, places, areas))
    }

    invariant is_in_step(cursor, taken, places, frame, areas)
    invariant autos_pass_no_hole(places, frame, areas)

    invariant every area in areas {
      area.end_row() <= pinned_depth + auto_rows(places[..item]) and frame.allows_rows(area)
    }

    match place {
      :at(area) | :at_to_end(area) => areas.push(area)
      :named(name) | :named_to_end(name) => areas.push(frame.look_up(name, item))
      :auto(span) => {
        from = cursor.start_for(span)
        area = frame.find_cells(taken, from, span, item) else {
          prove every column in 0..=frame.column_count - span.columns {
            if span.may_start_in(column) { is_shut(places, frame.names, column, span.columns) }
          } by {
            no_room_means_shut(places, frame.names, areas, span, column)
          }

          fail Problem.no_room(item)
        }

        prove every other: Area {
          if taken.covers(other) { not area.overlaps(other) and not other.overlaps(area) }
        } by {
          free_avoids_taken(taken, area, other)
        }

        prove every other: Area {
          if taken.is_closed(other) { not area.is_in_path_of(other) }
        } by {
          free_avoids_closed(taken, area, other)
        }

        prove every other: Area {
          if other.suits(span)
              and other.starts_before(area)
              and (frame.is_dense or follows_autos(other, places, areas)) {
            not taken.is_free(other)
          }
        }

        prove passes_no_hole(area, span, places, frame, areas)
        spec depth = pinned_depth + auto_rows(places[..item])
        proof no_row_is_skipped(area, span, places, frame, areas, depth)
        prove depth + span.rows <= most_rows(places, frame.declared_rows)
        frame.check_before_marking(area, item)
        cursor.advance(edit taken, span, area)
        areas.push(area)
      }
    }
  }

  areas
}

// The first free cells for an automatic item, at or after `from`, or none if it has no room.
fn Frame.find_cells(self, taken: Occupancy, from: Cell, span: Span, item: Size) -> Area? {
  proved require from.row < track_limit and taken.column_count() == @column_count
  claim fails == reaches_past(span, @column_count)
  claim if fails problem { problem == Problem.outside_columns(item) }
  claim if succeeds and result is some(area) {
    area.suits(span) and taken.is_free(area) and not area.is_before(from.row, from.column)
  }

  claim every other: Area {
    if succeeds
        and other.suits(span)
        and taken.is_free(other)
        and not other.is_before(from.row, from.column) {
      result is some(area) and not other.starts_before(area)
    }
  }

  if span.column is some(column) and column + span.columns > @column_count {
    fail Problem.outside_columns(item)
  }

  taken.first_free(from, span)
}

// Marks the cells of the items that aren't automatic.
fn mark_pinned(places: [Place], frame: Frame) -> Occupancy {
  proved require frame.holds_its_names()
  claim if succeeds {
    result.column_count() == frame.column_count and covers_pinned(result, places, frame.names)
  }

  claim if succeeds {
    every other: Area {
      result.is_free(other)
        or other.end_column() > frame.column_count
        or hits_pinned(other, places, frame.names)
    }
  }

  claim if succeeds {
    every place in places {
      if asked_area(place, frame.names) is some(area) { frame.allows_rows(area) }
    }
  }

  claim if fails problem { frame.has_problem(places, problem) }

  var taken = Occupancy(frame.column_count)
  for item, place in places {
    area = frame.pinned_area(place, item) else continue
    frame.check_before_marking(area, item)
    taken.mark(area)
    if place.runs_to_end() { taken.close(area) }
  }

  taken
}

// The cells that an item asks for by name or position, or none if it's automatic.
pub fn Frame.pinned_area(self, place: Place, item: Size) -> Area? {
  match place {
    :auto(_) => none
    :at(area) | :at_to_end(area) => area
    :named(name) | :named_to_end(name) => @look_up(name, item)
  }
}

// Refuses an area that's outside the grid's own columns or row limit.
pub fn Frame.check_bounds(self, area: Area, item: Size) {
  if area.end_column() > @column_count { fail Problem.outside_columns(item) }
  if @max_rows is some(most) and area.end_row() > most { fail Problem.too_many_rows(item) }
}

// Marking an area takes memory for each row that it reaches, so it's checked first. Even with no
// row limit, an Occupancy can't count rows past `track_limit`. The items around a gallery are never
// marked, so they only go through `check_bounds`.
fn Frame.check_before_marking(self, area: Area, item: Size) {
  @check_bounds(area, item)
  if area.end_row() > track_limit { fail Problem.too_large }
}

fn Frame.look_up(self, name: Str, item: Size) -> Area {
  @names.get(name) else fail Problem.unknown_area(item, name)
}

pub spec fn Frame.holds_its_names(self) -> Bool {
  every name: Text {
    if @names.get(name) is some(area) {
      area.end_row() <= @declared_rows and area.end_column() <= @column_count
    }
  }
}

spec fn Frame.allows_rows(self, area: Area) -> Bool {
  area.end_row() <= min(track_limit, @max_rows else track_limit)
}

// The item that the problem names really has it.
pub spec fn Frame.has_problem(self, places: [Place], problem: Problem) -> Bool {
  match problem {
    :unknown_area(item, name) => places.get(item) is some(:named(asked) | :named_to_end(asked))
      and asked == name
      and not @names.has(name)
    :outside_columns(item) => match places.get(item) {
      some(:at(area) | :at_to_end(area)) => area.end_column() > @column_count
      some(:auto(span)) => reaches_past(span, @column_count)
      else => false
    }
    :no_room(item) => places.get(item) is some(:auto(span))
      and if span.column is some(given) {
        not reaches_past(span, @column_count) and is_shut(places, @names, given, span.columns)
      } else {
        every column in 0..=@column_count - span.columns {
          is_shut(places, @names, column, span.columns)
        }
      }
    :too_many_rows(item) => places.get(item) is some(place)
      and @max_rows is some(most)
      and if asked_area(place, @names) is some(area) {
        area.end_row() > most
      } else {
        most_rows(places, @declared_rows) > most
      }
    :too_large => most_rows(places, @declared_rows) > track_limit
    else => false
  }
}

// The span is given a column, and from there it doesn't fit in this many.
spec fn reaches_past(span: Span, column_count: Int) -> Bool {
  span.column is some(column) and column + span.columns > column_count
}

// An item that runs to the end is in one of these columns.
spec fn is_shut(places: [Place], names: Map<Text, Area>, column: Int, columns: Int) -> Bool {
  any place in places {
    place is :at_to_end(_) | :named_to_end(_)
      and asked_area(place, names) is some(area)
      and area.is_in_columns(column, columns)
  }
}

// The rows that there would be if each automatic item had new rows to itself.
pub spec fn most_rows(places: [Place], declared_rows: Int) -> Int {
  pinned_rows(places, declared_rows) + auto_rows(places)
}

pub spec fn pinned_rows(places: [Place], declared_rows: Int) -> Int {
  claim result >= declared_rows and every place in places {
    if place is :at(area) | :at_to_end(area) { area.end_row() <= result }
  }

  ends = places.map(place => if place is :at(area) | :at_to_end(area) {
    area.row + area.rows
  } else {
    0
  })

  max(declared_rows, ends.max() else 0)
}

pub spec fn auto_rows(places: [Place]) -> Int {
  places.sum(place => if place is :auto(span) { span.rows } else { 0 })
}

pub spec fn asked_area(place: Place, names: Map<Text, Area>) -> Area? {
  match place {
    :auto(_) => none
    :at(area) | :at_to_end(area) => area
    :named(name) | :named_to_end(name) => names.get(name)
  }
}

spec fn are_unstretched(places: [Place], names: Map<Text, Area>, areas: [Area]) -> Bool {
  areas.size <= places.size
    and every i, area in areas { (asked_area(places[i], names) else area) == area }
}

spec fn covers_pinned(taken: Occupancy, places: [Place], names: Map<Text, Area>) -> Bool {
  every place in places {
    if asked_area(place, names) is some(area) {
      taken.covers(area) and (taken.is_closed(area) or not place.runs_to_end())
    }
  }
}

// This holds even of the pinned items that don't have their areas yet.
spec fn autos_avoid_pinned(places: [Place], names: Map<Text, Area>, areas: [Area]) -> Bool {
  areas.size <= places.size and every i, area in areas {
    every other in places {
      if places[i] is :auto(_) and asked_area(other, names) is some(pinned) {
        not area.overlaps(pinned) and not (other.runs_to_end() and area.is_in_path_of(pinned))
      }
    }
  }
}

spec fn hits_pinned(area: Area, places: [Place], names: Map<Text, Area>) -> Bool {
  any place in places {
    asked_area(place, names) is some(pinned)
      and (area.overlaps(pinned) or (place.runs_to_end() and area.is_in_path_of(pinned)))
  }
}

spec fn is_obstructed(
  area: Area,
  places: [Place],
  names: Map<Text, Area>,
  earlier: [Area],
) -> Bool {
  hits_pinned(area, places, names) or any other in earlier { area.overlaps(other) }
}

// The area is read after each of the earlier items that's automatic.
pub spec fn follows_autos(area: Area, places: [Place], earlier: [Area]) -> Bool {
  every i, other in earlier {
    if places.get(i) is some(:auto(_)) { other.starts_before(area) }
  }
}

// Something is in the way wherever else this area could have gone first.
spec fn passes_no_hole(
  area: Area,
  span: Span,
  places: [Place],
  frame: Frame,
  earlier: [Area],
) -> Bool {
  every hole: Area {
    if hole.suits(span)
        and hole.end_column() <= frame.column_count
        and hole.starts_before(area)
        and (frame.is_dense or follows_autos(hole, places, earlier)) {
      is_obstructed(hole, places, frame.names, earlier)
    }
  }
}

spec fn autos_pass_no_hole(places: [Place], frame: Frame, areas: [Area]) -> Bool {
  areas.size <= places.size and every i, area in areas {
    if places[i] is :auto(span) { passes_no_hole(area, span, places, frame, areas[..i]) }
  }
}

// Each item has the cells that it asked for, or if it's automatic, the span and any column.
pub spec fn is_as_asked(places: [Place], names: Map<Text, Area>, areas: [Area]) -> Bool {
  areas.size == places.size and every i, area in areas {
    match places[i] {
      :auto(span) => area.suits(span)
      :at(asked) => area == asked
      :named(name) => names.get(name) == area
      :at_to_end(asked) => extends_down(area, asked)
      :named_to_end(name) => names.get(name) is some(asked) and extends_down(area, asked)
    }
  }
}

pub spec fn extends_down(area: Area, asked: Area) -> Bool {
  area.rows >= asked.rows and Area { ..area, rows: asked.rows } == asked
}

// Each item that runs to the end reaches the last row.
pub spec fn reach_the_end(places: [Place], areas: [Area], row_count: Int) -> Bool {
  areas.size == places.size and every i, area in areas {
    if places[i] is :at_to_end(_) | :named_to_end(_) { area.row + area.rows == row_count }
  }
}

// No automatic item shares a cell with any other item.
pub spec fn autos_are_alone(places: [Place], areas: [Area]) -> Bool {
  areas.size == places.size and every i, area in areas {
    every j, other in areas {
      if places[i] is :auto(_) and i != j { not area.overlaps(other) }
    }
  }
}

// The automatic items are read in the order that they were given.
pub spec fn autos_are_in_order(places: [Place], areas: [Area]) -> Bool {
  areas.size == places.size and every j, later in areas {
    every i in 0..j {
      if places[i] is :auto(_) and places[j] is :auto(_) { areas[i].starts_before(later) }
    }
  }
}

// Each automatic item has the first free cells. Wherever it could start earlier, in its column if
// it has one, and still keep its order if that's asked for, it would overlap an earlier item or one
// that isn't automatic.
pub spec fn autos_are_first(
  places: [Place],
  areas: [Area],
  column_count: Int,
  is_dense: Bool,
) -> Bool {
  areas.size == places.size and every i, area in areas {
    every hole: Area {
      if places[i] is :auto(span)
          and hole.suits(span)
          and hole.end_column() <= column_count
          and hole.starts_before(area)
          and (is_dense or follows_autos(hole, places, areas[..i])) {
        any j, other in areas {
          (j < i or places[j] is not :auto(_)) and hole.overlaps(other)
        }
      }
    }
  }
}

// Some item would end on this line, even if none were stretched to the end.
pub spec fn needs_row(places: [Place], names: Map<Text, Area>, areas: [Area], line: Int) -> Bool {
  areas.size == places.size
    and any i, area in areas { (asked_area(places[i], names) else area).end_row() == line }
}
