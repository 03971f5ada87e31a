// Gives every item its cells, in a grid that has a gallery.
//
// In the grid as it was declared, the gallery is one cell. In the finished grid it's a block of
// cells, which starts in the same row and column.

import ./cells { Area, Count, Span, track_limit }
import ./dividing { Width, finished_line }
import ./placing { Frame, Place, asked_area }
import ./problem { Problem }
import ./track_types { Track }

part proofs/galleries

// A cell of the picture that holds all the automatic items, which are its cards. It's divided into
// as many columns as fit, and its row is repeated as often as the cards need.
pub data Gallery { name: Text, least_width: Width, max_columns: Count = 1000 }

// Finds the gallery's cell in the declared grid.
pub fn find_cell(gallery: Gallery, frame: Frame, columns: [Track]) -> Area {
  proved require frame.holds_its_names() and frame.column_count == columns.size
  claim if succeeds {
    frame.names.get(gallery.name) == result
      and result.rows == 1
      and result.columns == 1
      and columns.get(result.column) is some(:fraction(_))
  }

  claim if fails problem { is_bad_cell(gallery, frame.names, columns, problem) }

  name = gallery.name
  cell = frame.names.get(name) else fail Problem.unknown_gallery(name)
  if cell.rows > 1 or cell.columns > 1 { fail Problem.gallery_not_one_cell(name) }
  if columns[cell.column] is not :fraction(_) {
    fail Problem.gallery_not_in_fraction(name, cell.column)
  }

  cell
}

// Returns each item's cells in the declared grid, where every card is in the gallery's cell. An
// item that runs to the end isn't stretched yet.
pub fn declared_areas(places: [Place], frame: Frame, cell: Area) -> List<Area> {
  proved require frame.holds_its_names() and cell.rows == 1 and cell.columns == 1
  claim if succeeds { are_declared(places, frame, cell, result) }
  claim if fails problem {
    (frame.has_problem(places, problem) and problem is not :no_room(_) | :too_large)
      or is_covered(places, frame.names, cell, problem)
  }

  claim if fails problem { spares_cards(places, problem) }

  var areas = List<Area>()
  for item, place in places {
    pinned = frame.pinned_area(place, item)
    if pinned is some(area) {
      frame.check_bounds(area, item)
      if covers(area, place.runs_to_end(), cell) { fail Problem.covers_gallery(item) }
    }

    areas.push(pinned else cell)
  }

  areas
}

fn covers(area: Area, runs_to_end: Bool, cell: Area) -> Bool {
  area.column <= cell.column < area.end_column()
    and area.row <= cell.row
    and (runs_to_end or cell.row < area.end_row())
}

// Card i is item `items[i]`. Its cells are `areas[i]`, counted from the gallery's top left.
pub data Cards { items: List<Size>, areas: List<Area>, row_count: Count }

// Places the cards as if the gallery were a grid of its own. `row_count` is the number of rows in
// the declared grid, with any that positioned items add.
pub fn flow_cards(
  places: [Place],
  frame: Frame,
  cell: Area,
  row_count: Size,
  column_count: Count,
) -> Cards {
  proved require cell.row < row_count
  claim if succeeds { result.are_for(places, column_count, frame.is_dense) }
  claim if succeeds { result.row_count <= 1 + placing.auto_rows(places) }
  claim if succeeds and frame.max_rows is some(most) {
    (result.row_count == 1 or row_count + result.row_count - 1 <= most)
      and every area in result.areas { cell.row + area.end_row() <= most }
  }

  claim if fails problem {
    (problem is :too_many_rows(item)
        and places.get(item) is some(:auto(_))
        and frame.max_rows is some(most)
        and row_count + placing.auto_rows(places) > most)
      or (problem is :too_large and 1 + placing.auto_rows(places) > track_limit)
  }

  var items = List<Size>(), narrowed = List<Place>()
  for item, place in places {
    invariant are_cards_of(places[..item], items) and narrowed.size == items.size
    invariant every card, at in items {
      places[at] is :auto(span) and narrowed[card] == Place.auto(fitted(span, column_count))
    }

    invariant placing.auto_rows(narrowed) == placing.auto_rows(places[..item])

    :auto(span) = place else continue
    items.push(item)
    narrowed.push(:auto(fitted(span, column_count)))
  }

  inside = Frame {
    column_count,
    declared_rows: 1,
    is_dense: frame.is_dense,
    max_rows: frame.max_rows.map(most => rows_allowed(most, cell, row_count)),
  }

  // A narrowed card always has room, so only the number of rows can refuse it.
  placing.Placement { areas, row_count: rows } = placing.place_all(narrowed, inside) catch problem {
    if problem is :too_large { fail problem }
    :too_many_rows(card) = problem else never
    fail Problem.too_many_rows(items[card])
  }

  Cards { items, areas, row_count: rows }
}

// Narrows a card to the gallery, and then moves it left if it would reach past the last column.
fn fitted(span: Span, column_count: Count) -> Span {
  columns = min(span.columns, column_count)
  Span { ..span, columns, column: span.column.map(column => min(column, column_count - columns)) }
}

// How many of the gallery's rows the cards may reach. Its first row is there already, so that's
// allowed even if later ones that were declared are past the limit.
fn rows_allowed(max_rows: Size, cell: Area, row_count: Size) -> Size {
  proved require cell.row < row_count

  if cell.row >= max_rows { 0 } else { 1 + max(max_rows - row_count, 0) }
}

// Returns each item's cells in the finished grid, which has `row_count` rows.
pub fn finished_areas(
  places: [Place],
  declared: [Area],
  cards: Cards,
  block: Area,
  row_count: Size,
) -> List<Area> {
  proved require declared.size == places.size
    and cards.items.size == cards.areas.size
    and are_cards_of(places, cards.items)
  proved require block.end_row() <= row_count and block.end_column() <= track_limit
  proved require every area in cards.areas {
    area.end_row() <= block.rows and area.end_column() <= block.columns
  }

  proved require every area in declared {
    area.end_row() + block.rows - 1 <= row_count
      and area.end_column() + block.columns - 1 <= track_limit
  }

  claim are_finished(result, places, declared, cards, block, row_count)

  var areas = List.filled_by(places.size, i => {
    area = expanded(declared[i], block)
    if places[i].runs_to_end() { Area { ..area, rows: row_count - area.row } } else { area }
  })

  for card, area in cards.areas {
    invariant every i, place in places {
      place is :auto(_) or is_expanded(areas[i], declared[i], place, block, row_count)
    }

    areas[cards.items[card]] = Area {
      ..area,
      row: block.row + area.row,
      column: block.column + area.column,
    }
  }

  areas
}

fn expanded(area: Area, block: Area) -> Area {
  proved require area.end_row() + block.rows - 1 <= track_limit
    and area.end_column() + block.columns - 1 <= track_limit

  row = moved_line(area.row, block.row, block.rows)
  column = moved_line(area.column, block.column, block.columns)
  Area {
    row,
    column,
    rows: moved_line(area.end_row(), block.row, block.rows) - row,
    columns: moved_line(area.end_column(), block.column, block.columns) - column,
  }
}

// Where a declared line is, once track `at` has become `count` tracks.
fn moved_line(line: Int, at: Size, count: Count) -> Int {
  proved require line <= track_limit

  if line <= at { line } else { line + count - 1 }
}

// The gallery's name really has this problem.
pub spec fn is_bad_cell(
  gallery: Gallery,
  names: Map<Text, Area>,
  columns: [Track],
  problem: Problem,
) -> Bool {
  match problem {
    :unknown_gallery(name) => name == gallery.name and not names.has(name)
    :gallery_not_one_cell(name) =>
      name == gallery.name and names.get(name) is some(area) and (area.rows > 1 or area.columns > 1)
    :gallery_not_in_fraction(name, column) => name == gallery.name
      and names.get(name) is some(area)
      and area.column == column
      and columns.get(column) is some(:fixed(_) | :fit)
    else => false
  }
}

// The item that the problem names would really cover the cell.
pub spec fn is_covered(
  places: [Place],
  names: Map<Text, Area>,
  cell: Area,
  problem: Problem,
) -> Bool {
  problem is :covers_gallery(item)
    and places.get(item) is some(place)
    and asked_area(place, names) is some(area)
    and would_cover(place, area, cell)
}

// If the problem names a card, it's the row limit.
pub spec fn spares_cards(places: [Place], problem: Problem) -> Bool {
  if problem is :unknown_area(item, _)
      | :outside_columns(item)
      | :covers_gallery(item)
      | :no_room(item) {
    places.get(item) is not some(:auto(_))
  }
}

// An item with this place, which asks for this area, would lie on the cell.
pub spec fn would_cover(place: Place, area: Area, cell: Area) -> Bool {
  area.has(cell.row, cell.column) or (place.runs_to_end() and cell.is_in_path_of(area))
}

// Each card is in the cell. Every other item has the area that it asked for, which is allowed.
pub spec fn are_declared(places: [Place], frame: Frame, cell: Area, areas: [Area]) -> Bool {
  areas.size == places.size and every i, area in areas {
    if places[i] is :auto(_) {
      area == cell
    } else {
      asked_area(places[i], frame.names) == area
        and area.end_column() <= frame.column_count
        and area.end_row() <= (frame.max_rows else area.end_row())
        and not would_cover(places[i], area, cell)
    }
  }
}

// The declared track that a finished one comes from, when track `at` has become `count` tracks.
pub spec fn origin(track: Int, at: Int, count: Int) -> Int {
  if track < at { track } else if track < at + count { at } else { track - (count - 1) }
}

// Each card is in the gallery, with the span that it asked for, or else all the gallery's columns,
// and as near as it can be to any column that it asked for.
pub spec fn cards_are_inside(places: [Place], areas: [Area], block: Area) -> Bool {
  areas.size == places.size and every i, area in areas {
    if places[i] is :auto(_) {
      is_narrowed(area.rows, area.columns, places[i], block.columns)
        and keeps_column(area.column - block.column, area.columns, places[i], block.columns)
        and block.has(area.row, area.column)
        and block.has(area.end_row() - 1, area.end_column() - 1)
    }
  }
}

spec fn is_narrowed(rows: Int, columns: Int, place: Place, column_count: Int) -> Bool {
  place is :auto(span) and rows == span.rows and columns == min(span.columns, column_count)
}

// A card that's given a column starts there if it fits, and otherwise ends in the last column.
spec fn keeps_column(column: Int, columns: Int, place: Place, column_count: Int) -> Bool {
  if place is :auto(span) and span.column is some(given) {
    if given + columns <= column_count { column == given } else { column + columns == column_count }
  }
}

// A card with no column could start in any, and one with a column only where it does.
spec fn may_move(place: Place, area: Area, hole: Area) -> Bool {
  place is :auto(span) and (span.column is none or hole.column == area.column)
}

// Wherever in the gallery a card could start earlier, in its column if it has one, and still keep
// its order if that's asked for, it would overlap an earlier card.
pub spec fn cards_are_first(places: [Place], areas: [Area], block: Area, is_dense: Bool) -> Bool {
  areas.size == places.size and every i, area in areas {
    every hole: Area {
      if may_move(places[i], area, hole)
          and is_earlier_choice(hole, area, block)
          and (is_dense or placing.follows_autos(hole, places, areas[..i])) {
        any j in 0..i { places[j] is :auto(_) and hole.overlaps(areas[j]) }
      }
    }
  }
}

spec fn is_earlier_choice(hole: Area, area: Area, block: Area) -> Bool {
  hole.rows == area.rows
    and hole.columns == area.columns
    and block.has(hole.row, hole.column)
    and hole.end_column() <= block.end_column()
    and hole.starts_before(area)
}

// The gallery has one row, or else a card needs its last.
pub spec fn needs_its_rows(places: [Place], areas: [Area], block: Area) -> Bool {
  areas.size == places.size
    and (block.rows == 1
      or any i, area in areas { places[i] is :auto(_) and area.end_row() == block.end_row() })
}

// Every other item has just the tracks that come from those it asked for, or if it runs to the end,
// those and the rows below.
pub spec fn others_are_as_declared(
  places: [Place],
  names: Map<Text, Area>,
  areas: [Area],
  block: Area,
  row_count: Int,
) -> Bool {
  areas.size == places.size and every i, area in areas {
    places[i] is :auto(_)
      or (asked_area(places[i], names) is some(asked)
        and comes_from(area, asked, places[i], block, row_count))
  }
}

spec fn comes_from(area: Area, asked: Area, place: Place, block: Area, row_count: Int) -> Bool {
  end_row = if place.runs_to_end() { row_count - (block.rows - 1) } else { asked.end_row() }
  run_comes_from(area.row, area.end_row(), asked.row, end_row, block.row, block.rows)
    and run_comes_from(
      area.column,
      area.end_column(),
      asked.column,
      asked.end_column(),
      block.column,
      block.columns,
    )
}

spec fn run_comes_from(
  start: Int,
  end: Int,
  asked_start: Int,
  asked_end: Int,
  at: Int,
  count: Int,
) -> Bool {
  origin(start - 1, at, count) < asked_start == origin(start, at, count)
    and origin(end - 1, at, count) < asked_end == origin(end, at, count)
}
