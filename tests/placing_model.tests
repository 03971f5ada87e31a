// Compares where items go, in a grid with no gallery, with a slow and plain search.

import gridtracks { Area, Grid, Item, Place, Problem, Span, Track }
import ./helpers { Extent, cells_of }

pub type Position = Int where 0 <= it <= 4
pub type ColumnCount = Int where 3 <= it <= 6
pub type Kind = card | block | in_column | positioned | sidebar

// An item for a test to draw. It's moved left if it would reach past the last column.
pub data Wish {
  kind: Kind,
  row: Position,
  column: Position,
  rows: Extent,
  columns: Extent,
  width: u8,
}

fn Wish.area(self, column_count: ColumnCount) -> Area {
  Area { row: @row, column: min(@column, column_count - @columns), rows: @rows, columns: @columns }
}

pub fn Wish.item(self, column_count: ColumnCount) -> Item {
  area = @area(column_count)
  place: Place = match @kind {
    :card => :auto(Span {})
    :block => :auto(Span { rows: @rows, columns: @columns })
    :in_column => :auto(Span { rows: @rows, columns: @columns, column: area.column })
    :positioned => :at(area)
    :sidebar => :at_to_end(Area { ..area, columns: 1 })
  }

  Item { place, width: @width }
}

// The cells that an item asks for, or none if it's automatic.
fn pinned_area(place: Place, item: Size, names: Map<Text, Area>) -> Area? {
  match place {
    :auto(_) => none
    :at(area) | :at_to_end(area) => area
    :named(name) | :named_to_end(name) => names.get(name) else fail Problem.unknown_area(item, name)
  }
}

fn runs_to_end(item: Item) -> Bool { item.place is :at_to_end(_) | :named_to_end(_) }

fn check_bounds(grid: Grid, area: Area, item: Size) {
  for (_, column) in cells_of(area) {
    if column >= grid.columns.size { fail Problem.outside_columns(item) }
  }

  for (row, _) in cells_of(area) {
    if grid.max_rows is some(most) and row >= most { fail Problem.too_many_rows(item) }
  }
}

data Placed { areas: List<Area>, row_count: Int }

// Tries every cell in turn, on a grid that's deep enough for all the items. `names` are the areas
// that the grid's picture was drawn from.
fn place_plainly(grid: Grid, items: [Item], names: Map<Text, Area>) -> Placed {
  depth = 8 + 4 * items.size
  column_count = grid.columns.size
  var taken = Set<(Int, Int)>()
  for i, item in items {
    area = pinned_area(item.place, i, names) else continue
    check_bounds(grid, area, i)
    taken.extend(cells_of(if runs_to_end(item) { Area { ..area, rows: depth } } else { area }))
  }

  var areas = List<Area>(), next = 0
  for i, item in items {
    if pinned_area(item.place, i, names) is some(area) { areas.push(area) }
    :auto(span) = item.place else continue
    if span.column is some(column) and column + span.columns > column_count {
      fail Problem.outside_columns(i)
    }

    if grid.is_dense { next = 0 }
    while areas.size == i {
      area = Area {
        row: next / column_count,
        column: next % column_count,
        rows: span.rows,
        columns: span.columns,
      }

      if area.row == depth { fail Problem.no_room(i) }
      if (span.column is none or span.column == area.column)
          and cells_of(area).all(cell => cell.1 < column_count and not taken.has(cell)) {
        check_bounds(grid, area, i)
        taken.extend(cells_of(area))
        areas.push(area)
      }

      next += 1
    }
  }

  row_count = max(rows_used(areas), max(grid.rows.size, grid.areas.size))
  for i, item in items {
    if runs_to_end(item) { areas[i].rows = row_count - areas[i].row }
  }

  Placed { areas, row_count }
}

type Outcome = placed(Placed) | refused(Problem)

fn plain_outcome(grid: Grid, items: [Item], names: Map<Text, Area> = Map()) -> Outcome {
  :placed(place_plainly(grid, items, names) catch problem { return :refused(problem) })
}

fn outcome(grid: Grid, items: [Item]) -> Outcome {
  layout = grid.lay_out(items) catch problem { return :refused(problem) }
  :placed(Placed { areas: layout.areas, row_count: layout.rows.sizes.size })
}

fn rows_used(areas: [Area]) -> Int { areas.map(area => area.row + area.rows).max() else 0 }

// Items with columns are often shut out, which refuses the whole grid, so it's tried without them
// too.
fn without_columns(items: [Item]) -> List<Item> {
  items.filter(item => item.place is not :auto(span) or span.column is none)
}

test "each item gets the first free cells" (
  wishes: List<Wish>,
  column_count: ColumnCount,
  is_dense: Bool,
) {
  // Repeating the wishes fills enough of the grid to leave holes.
  items = (wishes + wishes.reversed()).map(wish => wish.item(column_count))
  grid = Grid { columns: List.filled(column_count, Track.fit), is_dense }
  for some_items in [items, without_columns(items), items.filter(item => not runs_to_end(item))] {
    expect outcome(grid, some_items) == plain_outcome(grid, some_items)
  }
}

// Gives a name to each wish that doesn't overlap an earlier one.
fn names_for(wishes: [Wish], column_count: ColumnCount) -> Map<Text, Area> {
  var names = Map<Text, Area>(), taken = Set<(Int, Int)>()
  for wish in wishes {
    area = wish.area(column_count)
    if cells_of(area).any(cell => taken.has(cell)) { continue }
    taken.extend(cells_of(area))
    names["area{names.size}"] = area
  }

  names
}

fn picture_of(names: Map<Text, Area>, column_count: Size, spare_rows: Size) -> List<Text> {
  row_count = rows_used(names.values()) + spare_rows
  var cells: List<List<Text>> = List.filled(row_count, List.filled(column_count, "."))
  for name, area in names {
    for (row, column) in cells_of(area) { cells[row][column] = name }
  }

  cells.map(words => words.join(" "))
}

type RowCount = Int where 0 <= it <= 14
type Request = plain(Wish) | cards(Extent) | named(Position) | named_to_end(Position)

// One bad item refuses a whole grid, so a grid has at most one.
type Mistake = unknown_name | past_the_columns(Extent) | too_wide | too_far_right(Extent)

test "named items, declared rows and max_rows agree with the plain search" (
  requests: List<Request>,
  drawn: [Wish; 4],
  mistake: (Mistake, Position)?,
  column_count: ColumnCount,
  declared_rows: RowCount,
  spare_rows: Position,
  max_rows: RowCount?,
  is_dense: Bool,
) {
  names = names_for(drawn, column_count)
  var items = List<Item>()
  for request in requests {
    match request {
      :plain(wish) => items.push(wish.item(column_count))
      :cards(count) => items.grow_by(count, Item {})
      :named(n) => items.push(Item { place: :named("area{n % names.size}") })
      :named_to_end(n) => items.push(Item { place: :named_to_end("area{n % names.size}") })
    }
  }

  if mistake is some((kind, at)) {
    place: Place = match kind {
      :unknown_name => :named("area")
      :past_the_columns(columns) =>
        :at(Area { row: at, column: column_count + 1 - columns, columns })
      :too_wide => :auto(Span { columns: column_count + 1 })
      :too_far_right(columns) => :auto(Span { columns, column: column_count + 1 - columns })
    }

    items.insert(min(at, items.size), Item { place })
  }

  grid = Grid {
    columns: List.filled(column_count, Track.fit),
    rows: List.filled(declared_rows, Track.fit),
    areas: picture_of(names, column_count, spare_rows),
    max_rows: max_rows.map(most => Size(most)),
    is_dense,
  }

  compare_with_limits(grid, items, names)
  compare_with_limits(grid, without_columns(items), names)
}

fn compare_with_limits(grid: Grid, items: [Item], names: Map<Text, Area>) {
  expect outcome(grid, items) == plain_outcome(grid, items, names)

  // A limit seldom lands on the very last row by chance.
  unlimited = Grid { ..grid, max_rows: none }
  :placed(placed) = plain_outcome(unlimited, items, names) else return
  for most in max(0, placed.row_count - 1)..=placed.row_count {
    limited = Grid { ..grid, max_rows: most }
    expect outcome(limited, items) == plain_outcome(limited, items, names)
  }
}
