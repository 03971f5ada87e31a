// Compares the package, as its users see it, with slow and plain readings of its rules.

import gridtracks { Area, Grid, Item, Length, Span, Track }

type Position = Int where 0 <= it <= 4
type Extent = Int where 1 <= it <= 3
type ColumnCount = Int where 3 <= it <= 6
type Kind = card | block | positioned | sidebar

data Wish { kind: Kind, row: Position, column: Position, rows: Extent, columns: Extent, width: u8 }

fn Wish.item(self, column_count: ColumnCount) -> Item {
  area = Area {
    row: @row,
    column: min(@column, column_count - @columns),
    rows: @rows,
    columns: @columns,
  }

  place: gridtracks.Place = match @kind {
    :card => :auto(Span {})
    :block => :auto(Span { rows: @rows, columns: @columns })
    :positioned => :at(area)
    :sidebar => :at_to_end(Area { ..area, columns: 1 })
  }

  Item { place, width: @width }
}

fn cells_of(area: Area) -> List<(Int, Int)> {
  List.filled_by(
    area.rows * area.columns,
    i => (area.row + i / area.columns, area.column + i % area.columns),
  )
}

data Stuck { item: Int }

// Tries every cell in turn, on a grid that's deep enough for all the items.
fn place_plainly(items: [Item], column_count: Size, is_dense: Bool) -> List<Area> {
  depth = 8 + 4 * items.size
  var taken = Set<(Int, Int)>()
  for item in items {
    if item.place is :at(area) { taken.extend(cells_of(area)) }
    if item.place is :at_to_end(area) { taken.extend(cells_of(Area { ..area, rows: depth })) }
  }

  var areas = List<Area>(), next = 0
  for i, item in items {
    if item.place is :at(area) | :at_to_end(area) { areas.push(area) }
    :auto(span) = item.place else continue
    if is_dense { next = 0 }
    while areas.size == i {
      area = Area {
        row: next / column_count,
        column: next % column_count,
        rows: span.rows,
        columns: span.columns,
      }

      if area.row == depth { fail Stuck { item: i } }
      if cells_of(area).all(cell => cell.1 < column_count and not taken.has(cell)) {
        taken.extend(cells_of(area))
        areas.push(area)
      }

      next += 1
    }
  }

  row_count = rows_used(areas)
  for i, item in items {
    if item.place is :at_to_end(area) { areas[i].rows = row_count - area.row }
  }

  areas
}

fn refusal(grid: Grid, items: [Item]) -> gridtracks.Problem? {
  _ = grid.lay_out(items) catch problem { return problem }
  none
}

fn rows_used(areas: [Area]) -> Int { areas.map(area => area.row + area.rows).max() else 0 }

test "each item gets the first free cells" (
  wishes: List<Wish>,
  column_count: ColumnCount,
  is_dense: Bool,
) {
  // Repeating the wishes fills enough of the grid to leave holes.
  items = (wishes + wishes.reversed()).map(wish => wish.item(column_count))
  grid = Grid { columns: List.filled(column_count, Track.fit), is_dense }
  expected = place_plainly(items, column_count, is_dense) catch stuck {
    expect refusal(grid, items) == :no_room(stuck.item)
    return
  }

  layout = grid.lay_out(items)
  expect layout.areas == expected
  expect layout.rows.sizes.size == rows_used(expected)
}

type Sizing = fixed(u8) | fit | fraction(Extent)

fn Sizing.track(self) -> Track {
  match self {
    :fixed(size) => :fixed(size)
    :fit => :fit
    :fraction(weight) => :fraction(weight)
  }
}

test "a fraction is within one unit of its share of what remains" (
  columns: List<(Sizing, u8)>,
  gap: u8,
  space: u16,
) {
  tracks = columns.map(column => column.0.track())
  weights: List<Int> = tracks.map(track => if track is :fraction(weight) { weight } else { 0 })
  contents: List<Length> =
    columns.map(((sizing, content)) => if sizing is :fraction(_) { 0 } else { content })
  reserved: List<Int> =
    List.filled_by(tracks.size, i => if tracks[i] is :fixed(size) { size } else { contents[i] })
  remaining = max(0, space - reserved.sum() - gap * (tracks.size - 1))

  across = Grid { columns: tracks, column_gap: gap }.lay_out(
    contents.map(width => Item { width }),
    width: space,
  )
  for i, size in across.columns.sizes {
    if weights[i] == 0 {
      expect size == reserved[i]
    } else {
      expect (size * weights.sum() - remaining * weights[i]).abs() < weights.sum()
    }
  }

  // Rows follow the same rules.
  down = Grid { columns: [:fit], rows: tracks, row_gap: gap }.lay_out(
    contents.map(height => Item { height }),
    height: space,
  )
  expect down.rows == across.columns
}

test "a fitted column is no wider than the widest item that crosses it" (
  sizings: [Sizing; 5],
  wishes: List<Wish>,
  gap: Position,
  space: u16?,
) {
  items = wishes.filter(wish => wish.kind != :sidebar).map(wish => wish.item(5))
  grid = Grid { columns: sizings.map(sizing => sizing.track()), column_gap: gap }
  layout = grid.lay_out(items, width: space.map(width => Length(width)))
  for column, sizing in sizings {
    var widest = 0
    for i, area in layout.areas {
      if area.column <= column < area.column + area.columns { widest = max(widest, items[i].width) }
    }

    if sizing is :fit { expect layout.columns.sizes[column] <= widest }
  }

  // README.md tells callers with wrapping text to rely on this.
  taller = items.map(item => Item { ..item, height: 1000 - item.width })
  expect grid.lay_out(taller, width: space.map(width => Length(width))).columns == layout.columns
}
