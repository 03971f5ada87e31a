// Gives every item its cells, in a grid that has a gallery.
//
// In the grid as it was declared, the gallery is one cell. In the finished grid it's a block of
// cells, which starts in the same row and column.

import ./cells { Area, Count, Span }
import ./dividing { Width }
import ./placing { Frame, Place }
import ./problem { Problem }
import ./sizing { Track }

// A cell of the picture that holds all the automatic items, which are its cards. It's divided into
// as many columns as fit, and its row is repeated as often as the cards need.
pub data Gallery { name: Text, least_width: Width, max_columns: Count = 1000 }

// Finds the gallery's cell in the declared grid.
pub fn find_cell(gallery: Gallery, frame: Frame, columns: [Track]) -> Area {
  proved require frame.holds_its_names() and frame.column_count == columns.size

  name = gallery.name
  cell = frame.names.get(name) else fail Problem.unknown_gallery(name)
  if cell.rows > 1 or cell.columns > 1 { fail Problem.gallery_not_one_cell(name) }
  if columns[cell.column] is not :fraction(_) {
    fail Problem.gallery_not_in_fraction(name, cell.column)
  }

  cell
}

// Returns each item's cells in the declared grid, where every card is in the gallery's cell. An
// item that runs to the end isn't stretched yet.
pub fn declared_areas(places: [Place], frame: Frame, cell: Area) -> List<Area> {
  var areas = List<Area>()
  for item, place in places {
    pinned = frame.pinned_area(place, item)
    if pinned is some(area) and covers(area, place.runs_to_end(), cell) {
      fail Problem.covers_gallery(item)
    }

    areas.push(pinned else cell)
  }

  areas
}

fn covers(area: Area, runs_to_end: Bool, cell: Area) -> Bool {
  area.column <= cell.column < area.end_column()
    and area.row <= cell.row
    and (runs_to_end or cell.row < area.end_row())
}

// Card i is item `items[i]`. Its cells are `areas[i]`, counted from the gallery's top left.
pub data Cards { items: List<Size>, areas: List<Area>, row_count: Count }

// Places the cards as if the gallery were a grid of its own. `row_count` is the number of rows in
// the declared grid, with any that positioned items add.
pub fn flow_cards(
  places: [Place],
  frame: Frame,
  cell: Area,
  row_count: Size,
  column_count: Count,
) -> Cards {
  var items = List<Size>(), narrowed = List<Place>()
  for item, place in places {
    :auto(span) = place else continue
    items.push(item)
    narrowed.push(:auto(Span { ..span, columns: min(span.columns, column_count) }))
  }

  inside = Frame {
    column_count,
    declared_rows: 1,
    is_dense: frame.is_dense,
    max_rows: frame.max_rows.map(most => rows_allowed(most, cell, row_count)),
  }

  // A narrowed card always has room, so only the row limit can refuse it.
  placing.Placement { areas, row_count: rows } = placing.place_all(narrowed, inside) catch problem {
    :too_many_rows(card) = problem else never
    fail Problem.too_many_rows(items[card])
  }

  Cards { items, areas, row_count: rows }
}

// How many of the gallery's rows the cards may reach. Its first row is there already, so that's
// allowed even if later ones that were declared are past the limit.
fn rows_allowed(max_rows: Size, cell: Area, row_count: Size) -> Size {
  proved require cell.row < row_count

  if cell.row >= max_rows { 0 } else { 1 + max(max_rows - row_count, 0) }
}

// Returns each item's cells in the finished grid, which has `row_count` rows.
pub fn finished_areas(
  places: [Place],
  declared: [Area],
  cards: Cards,
  block: Area,
  row_count: Size,
) -> List<Area> {
  var areas = List.filled_by(places.size, i => {
    area = expanded(declared[i], block)
    if places[i].runs_to_end() { Area { ..area, rows: row_count - area.row } } else { area }
  })

  for card, area in cards.areas {
    areas[cards.items[card]] = Area {
      ..area,
      row: block.row + area.row,
      column: block.column + area.column,
    }
  }

  areas
}

fn expanded(area: Area, block: Area) -> Area {
  row = moved_line(area.row, block.row, block.rows)
  column = moved_line(area.column, block.column, block.columns)
  Area {
    row,
    column,
    rows: moved_line(area.end_row(), block.row, block.rows) - row,
    columns: moved_line(area.end_column(), block.column, block.columns) - column,
  }
}

// Where a declared line is, once track `at` has become `count` tracks.
fn moved_line(line: Int, at: Size, count: Count) -> Int {
  if line <= at { line } else { line + count - 1 }
}
