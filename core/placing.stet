// Gives every item its cells.

import ./cells { Area, Cell, Span, track_limit }
import ./cursors { Cursor }
import ./occupancy { Occupancy, free_avoids_closed, free_avoids_taken }
import ./problem { Problem }

part proofs/placing

// Where an item goes. One that runs to the end covers all the rows below it too, including those
// that are added for other items, as a sidebar beside any number of cards does.
pub type Place =
  | auto(Span)   // In the first free cells that can hold it, in its column if it has one.
  | at(Area)     // In these cells.
  | named(Text)  // In the area with this name.
  | at_to_end(Area)
  | named_to_end(Text)

pub fn Place.runs_to_end(self) -> Bool { self is :at_to_end(_) | :named_to_end(_) }

// What placing needs to know about the grid.
pub data Frame {
  column_count: Size,
  declared_rows: Size = 0,
  names: Map<Text, Area> = Map(),
  is_dense: Bool = false,
  max_rows: Size? = none,
}

// There's an area for each place, in the same order.
pub data Placement { areas: List<Area>, row_count: Size }

pub fn place_all(places: [Place], frame: Frame) -> Placement {
  proved require frame.holds_its_names()
  claim if succeeds { is_as_asked(places, frame.names, result.areas) }
  claim if succeeds { reach_the_end(places, result.areas, result.row_count) }
  claim if succeeds { autos_are_alone(places, result.areas) }
  claim if succeeds and not frame.is_dense { autos_are_in_order(places, result.areas) }
  claim if succeeds {
    autos_are_first(places, result.areas, frame.column_count, frame.is_dense)
  }

  claim if succeeds {
    result.row_count == frame.declared_rows
      or needs_row(places, frame.names, result.areas, result.row_count)
  }

  claim if succeeds {
    result.row_count >= frame.declared_rows and every area in result.areas {
      area.end_column() <= frame.column_count and area.end_row() <= result.row_count
    }
  }

  claim if succeeds { result.row_count <= most_rows(places, frame.declared_rows) }
  claim if succeeds and frame.max_rows is some(most) {
    result.row_count <= max(most, frame.declared_rows)
  }

  claim if fails problem { frame.has_problem(places, problem) }

  areas = flow(places, frame)
  row_count = frame.rows_holding(areas)
  stretched = List.filled_by(areas.size, i => {
    if places[i].runs_to_end() {
      Area { ..areas[i], rows: row_count - areas[i].row }
    } else {
      areas[i]
    }
  })

  Placement { areas: stretched, row_count }
}

// The declared rows, and as many more as the areas reach.
pub fn Frame.rows_holding(self, areas: [Area]) -> Int {
  max(@declared_rows, areas.map(area => area.end_row()).max() else 0)
}

// Finds cells for the automatic items, around all the others, even those later in the list. An item
// that runs to the end isn't stretched yet.
fn flow(places: [Place], frame: Frame) -> List<Area> {
  proved require frame.holds_its_names()
  claim if succeeds {
    result.size == places.size and are_placed(places, frame, result)
  }

  claim if fails problem { frame.has_problem(places, problem) }

  var taken = mark_pinned(places, frame), cursor = Cursor(frame.is_dense)
  var areas = List<Area>()
  for item, place in places {
    invariant areas.size == item and are_placed(places, frame, areas)
    invariant is_record_of(taken, places, frame, areas)
    invariant is_in_step(cursor, taken, places, frame, areas)

    match place {
      :at(area) | :at_to_end(area) => areas.push(area)
      :named(name) | :named_to_end(name) => areas.push(frame.look_up(name, item))
      :auto(span) => {
        frame.check_column(span, item)
        from = cursor.start_for(span)
        found = taken.first_free(from, span)
        proof search_is_right(found, from, span, cursor, taken, places, frame, areas)
        area = found else fail Problem.no_room(item)
        frame.check_before_marking(area, item)
        cursor.advance(edit taken, span, area)
        areas.push(area)
      }
    }
  }

  areas
}

// Marks the cells of the items that aren't automatic.
fn mark_pinned(places: [Place], frame: Frame) -> Occupancy {
  proved require frame.holds_its_names()
  claim if succeeds {
    result.column_count() == frame.column_count and covers_pinned(result, places, frame.names)
  }

  claim if succeeds {
    every other: Area {
      result.is_free(other)
        or other.end_column() > frame.column_count
        or hits_pinned(other, places, frame.names)
    }
  }

  claim if succeeds {
    every place in places {
      if asked_area(place, frame.names) is some(area) { frame.allows_rows(area) }
    }
  }

  claim if fails problem { frame.has_problem(places, problem) }

  var taken = Occupancy(frame.column_count)
  for item, place in places {
    area = frame.pinned_area(place, item) else continue
    frame.check_before_marking(area, item)
    taken.mark(area)
    if place.runs_to_end() { taken.close(area) }
  }

  taken
}

// The cells that an item asks for by name or position, or none if it's automatic.
pub fn Frame.pinned_area(self, place: Place, item: Size) -> Area? {
  match place {
    :auto(_) => none
    :at(area) | :at_to_end(area) => area
    :named(name) | :named_to_end(name) => @look_up(name, item)
  }
}

// Refuses a span that would reach past the last column from the one that it's given.
fn Frame.check_column(self, span: Span, item: Size) {
  if span.column is some(column) and column + span.columns > @column_count {
    fail Problem.outside_columns(item)
  }
}

// Refuses an area that's outside the grid's own columns or row limit.
pub fn Frame.check_bounds(self, area: Area, item: Size) {
  if area.end_column() > @column_count { fail Problem.outside_columns(item) }
  if @max_rows is some(most) and area.end_row() > most { fail Problem.too_many_rows(item) }
}

// Marking an area takes memory for each row that it reaches, so it's checked first. Even with no
// row limit, an Occupancy can't count rows past `track_limit`. The items around a gallery are never
// marked, so they only go through `check_bounds`.
fn Frame.check_before_marking(self, area: Area, item: Size) {
  @check_bounds(area, item)
  if area.end_row() > track_limit { fail Problem.too_large }
}

fn Frame.look_up(self, name: Str, item: Size) -> Area {
  @names.get(name) else fail Problem.unknown_area(item, name)
}

pub spec fn Frame.holds_its_names(self) -> Bool {
  every name: Text {
    if @names.get(name) is some(area) {
      area.end_row() <= @declared_rows and area.end_column() <= @column_count
    }
  }
}

spec fn Frame.allows_rows(self, area: Area) -> Bool {
  area.end_row() <= min(track_limit, @max_rows else track_limit)
}

// The item that the problem names really has it.
pub spec fn Frame.has_problem(self, places: [Place], problem: Problem) -> Bool {
  match problem {
    :unknown_area(item, name) => places.get(item) is some(:named(asked) | :named_to_end(asked))
      and asked == name
      and not @names.has(name)
    :outside_columns(item) => match places.get(item) {
      some(:at(area) | :at_to_end(area)) => area.end_column() > @column_count
      some(:auto(span)) => reaches_past(span, @column_count)
      else => false
    }
    :no_room(item) => places.get(item) is some(:auto(span))
      and if span.column is some(given) {
        not reaches_past(span, @column_count) and is_shut(places, @names, given, span.columns)
      } else {
        every column in 0..=@column_count - span.columns {
          is_shut(places, @names, column, span.columns)
        }
      }
    :too_many_rows(item) => places.get(item) is some(place)
      and @max_rows is some(most)
      and if asked_area(place, @names) is some(area) {
        area.end_row() > most
      } else {
        most_rows(places, @declared_rows) > most
      }
    :too_large => most_rows(places, @declared_rows) > track_limit
    else => false
  }
}

// The span is given a column, and from there it doesn't fit in this many.
spec fn reaches_past(span: Span, column_count: Int) -> Bool {
  span.column is some(column) and column + span.columns > column_count
}

// An item that runs to the end is in one of these columns.
spec fn is_shut(places: [Place], names: Map<Text, Area>, column: Int, columns: Int) -> Bool {
  any place in places {
    place is :at_to_end(_) | :named_to_end(_)
      and asked_area(place, names) is some(area)
      and area.is_in_columns(column, columns)
  }
}

// The rows that there would be if each automatic item had new rows to itself.
pub spec fn most_rows(places: [Place], declared_rows: Int) -> Int {
  pinned_rows(places, declared_rows) + auto_rows(places)
}

pub spec fn pinned_rows(places: [Place], declared_rows: Int) -> Int {
  claim result >= declared_rows and every place in places {
    if place is :at(area) | :at_to_end(area) { area.end_row() <= result }
  }

  ends = places.map(place => if place is :at(area) | :at_to_end(area) {
    area.row + area.rows
  } else {
    0
  })

  max(declared_rows, ends.max() else 0)
}

pub spec fn auto_rows(places: [Place]) -> Int {
  places.sum(place => if place is :auto(span) { span.rows } else { 0 })
}

pub spec fn asked_area(place: Place, names: Map<Text, Area>) -> Area? {
  match place {
    :auto(_) => none
    :at(area) | :at_to_end(area) => area
    :named(name) | :named_to_end(name) => names.get(name)
  }
}

// The area is read after each of the earlier items that's automatic.
pub spec fn follows_autos(area: Area, places: [Place], earlier: [Area]) -> Bool {
  every i, other in earlier {
    if places.get(i) is some(:auto(_)) { other.starts_before(area) }
  }
}

// Each item has the cells that it asked for, or if it's automatic, the span and any column.
pub spec fn is_as_asked(places: [Place], names: Map<Text, Area>, areas: [Area]) -> Bool {
  areas.size == places.size and every i, area in areas {
    match places[i] {
      :auto(span) => area.suits(span)
      :at(asked) => area == asked
      :named(name) => names.get(name) == area
      :at_to_end(asked) => extends_down(area, asked)
      :named_to_end(name) => names.get(name) is some(asked) and extends_down(area, asked)
    }
  }
}

pub spec fn extends_down(area: Area, asked: Area) -> Bool {
  area.rows >= asked.rows and Area { ..area, rows: asked.rows } == asked
}

// Each item that runs to the end reaches the last row.
pub spec fn reach_the_end(places: [Place], areas: [Area], row_count: Int) -> Bool {
  areas.size == places.size and every i, area in areas {
    if places[i] is :at_to_end(_) | :named_to_end(_) { area.row + area.rows == row_count }
  }
}

// No automatic item shares a cell with any other item.
pub spec fn autos_are_alone(places: [Place], areas: [Area]) -> Bool {
  areas.size == places.size and every i, area in areas {
    every j, other in areas {
      if places[i] is :auto(_) and i != j { not area.overlaps(other) }
    }
  }
}

// The automatic items are read in the order that they were given.
pub spec fn autos_are_in_order(places: [Place], areas: [Area]) -> Bool {
  areas.size == places.size and every j, later in areas {
    every i in 0..j {
      if places[i] is :auto(_) and places[j] is :auto(_) { areas[i].starts_before(later) }
    }
  }
}

// Each automatic item has the first free cells. Wherever it could start earlier, in its column if
// it has one, and still keep its order if that's asked for, it would overlap an earlier item or one
// that isn't automatic.
pub spec fn autos_are_first(
  places: [Place],
  areas: [Area],
  column_count: Int,
  is_dense: Bool,
) -> Bool {
  areas.size == places.size and every i, area in areas {
    every hole: Area {
      if places[i] is :auto(span)
          and hole.suits(span)
          and hole.end_column() <= column_count
          and hole.starts_before(area)
          and (is_dense or follows_autos(hole, places, areas[..i])) {
        any j, other in areas {
          (j < i or places[j] is not :auto(_)) and hole.overlaps(other)
        }
      }
    }
  }
}

// Some item would end on this line, even if none were stretched to the end.
pub spec fn needs_row(places: [Place], names: Map<Text, Area>, areas: [Area], line: Int) -> Bool {
  areas.size == places.size
    and any i, area in areas { (asked_area(places[i], names) else area).end_row() == line }
}
