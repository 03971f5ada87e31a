// Compares a grid that has a gallery with a slow and plain reading of its rules. Wherever those say
// that tracks are sized as usual, it asks a grid with no gallery.

import gridtracks { Area, Gallery, Grid, Item, Layout, Length, Place, Problem, Span, Track }
import ./helpers { Extent, Sizing, cells_of }

type Position = Int where 0 <= it <= 3
type Columns = Int where 1 <= it <= 8
type Small = Int where 0 <= it <= 60
type Space = Int where 0 <= it <= 700
type RowCount = Int where 0 <= it <= 12

// A long or heavy track beside the gallery would leave it only one column.
fn small_track(sizing: Sizing) -> Track { sizing.track(most_fixed: 60, most_weight: 3) }

// A grid of four columns, with its gallery anywhere in the first four rows.
data Page {
  columns: [Sizing; 4],
  rows: List<Sizing>,
  added_rows: Sizing,
  gaps: (Position, Position),
  is_dense: Bool,
  row: Position,
  column: Position,
  weight: Extent,
  least_width: Small,
  max_columns: Columns?,
}

fn Page.cell(self) -> Area { Area { row: @row, column: @column } }

fn Page.gallery(self) -> Gallery {
  Gallery { name: "cards", least_width: 1 + @least_width, max_columns: @max_columns else 1000 }
}

fn Page.grid(self) -> Grid {
  var columns = @columns.map(sizing => small_track(sizing))
  columns[@column] = :fraction(@weight)
  var words: List<List<Text>> = List.filled(@row + 1, List.filled(4, "."))
  words[@row][@column] = "cards"
  Grid {
    columns,
    rows: @rows.first_items(6).map(sizing => small_track(sizing)),
    added_rows: small_track(@added_rows),
    column_gap: @gaps.0,
    row_gap: @gaps.1,
    areas: words.map(line => line.join(" ")),
    is_dense: @is_dense,
    gallery: @gallery(),
  }
}

data Pin { row: Position, column: Position, rows: Extent, columns: Extent, to_end: Bool }

fn Pin.place(self) -> Place {
  area = Area { row: 2 * @row / @rows, column: @column, rows: @rows, columns: @columns }
  if @to_end { :at_to_end(area) } else { :at(area) }
}

type Request = card | block(Extent, Columns) | in_column(Extent, Extent, Columns) | pinned(Pin)
data Wish { request: Request, width: Small, height: Small }

fn Wish.item(self) -> Item {
  match @request {
    :card => Item { width: @width, height: @height }
    :block(rows, columns) => Item {
      place: :auto(Span { rows, columns }),
      width: @width * columns,
      height: @height,
    }
    :in_column(rows, columns, number) => Item {
      place: :auto(Span { rows, columns, column: number - 1 }),
      width: @width * columns,
      height: @height,
    }
    :pinned(pin) => Item { place: pin.place(), width: @width * pin.columns, height: 3 * @height }
  }
}

fn pinned_problem(grid: Grid, cell: Area, place: Place, item: Size) -> Problem? {
  (:at(area) | :at_to_end(area)) = place else return none
  if area.column + area.columns > grid.columns.size { return :outside_columns(item) }
  if grid.max_rows is some(most) and area.row + area.rows > most { return :too_many_rows(item) }
  covered = if place is :at_to_end(_) { Area { ..area, rows: 99 } } else { area }
  if cells_of(covered).has((cell.row, cell.column)) { :covers_gallery(item) } else { none }
}

// Whether `count` exact shares hold everything. Lengths are multiplied by `count`, to stay whole.
fn shares_hold(count: Int, width: Int, gap: Int, gallery: Gallery, items: [Item]) -> Bool {
  share = width - gap * (count - 1)
  share >= gallery.least_width * count and items.all(item => {
    :auto(span) = item.place else return true
    spanned = min(span.columns, count)
    spanned * share + (spanned - 1) * gap * count >= item.width * count
  })
}

// The declared columns' sizes, with the gallery's divided.
fn plain_columns(page: Page, items: [Item], width: Length?) -> List<Length> {
  (grid, gallery) = (page.grid(), page.gallery())
  widest = items.filter(item => item.place is :auto(_)).map(item => item.width).max() else 0
  as_one = Item { place: :at(page.cell()), width: max(gallery.least_width, widest) }
  others = items.filter(item => item.place is not :auto(_))
  sizes = Grid { ..grid, gallery: none }.lay_out(others + [as_one], width: width).columns.sizes

  (whole, gap) = (sizes[page.column], grid.column_gap)
  var count = gallery.max_columns
  while not shares_hold(count, whole, gap, gallery, items) { count -= 1 }
  shared = whole - gap * (count - 1)
  parts: List<Length> = List.filled_by(count, i => shared * (i + 1) / count - shared * i / count)
  sizes[..page.column] + parts + sizes[page.column + 1..]
}

// For each of the finished grid's tracks, the declared one that it comes from.
fn origins(declared_count: Int, at: Int, copies: Int) -> List<Int> {
  List
    .filled_by(declared_count, i => List.filled(if i == at { copies } else { 1 }, i))
    .flat_map(same => same)
}

// The first and the number of the finished tracks that come from those in `start..end`.
fn tracks_from(origins: [Int], start: Int, end: Int) -> (Int, Int) {
  (origins.find(start) else panic("no such track"), origins.count(from => start <= from < end))
}

fn lay_out_plainly(
  page: Page,
  max_rows: Size?,
  items: [Item],
  width: Length?,
  height: Length?,
) -> Layout {
  grid = Grid { ..page.grid(), max_rows }
  var declared_rows = max(grid.rows.size, grid.areas.size)
  for i, item in items {
    if pinned_problem(grid, page.cell(), item.place, i) is some(problem) { fail problem }
    if item.place is :at(area) | :at_to_end(area) {
      declared_rows = max(declared_rows, area.row + area.rows)
    }
  }

  sizes = plain_columns(page, items, width)
  count = sizes.size - 3
  var placed = copy items, taken = Set<(Int, Int)>(), next = 0, copies = 1
  for i, item in items {
    :auto(span) = item.place else continue
    if grid.is_dense { next = 0 }
    var area = Area { ..page.cell(), rows: span.rows, columns: min(span.columns, count) }
    var wanted: Int? = span.column.map(column => page.column + column)
    while wanted is some(column) and column + area.columns > page.column + count {
      wanted = column - 1
    }

    loop {
      area = Area { ..area, row: page.row + next / count, column: page.column + next % count }
      next += 1
      if wanted is some(column) and area.column != column { continue }
      if cells_of(area).all(cell => cell.1 < page.column + count and not taken.has(cell)) { break }
    }

    added = max(0, area.row + area.rows - (page.row + copies))
    copies += added
    if max_rows is some(most)
        and (area.row + area.rows > most or (added > 0 and declared_rows + copies - 1 > most)) {
      fail Problem.too_many_rows(i)
    }

    taken.extend(cells_of(area))
    placed[i].place = :at(area)
  }

  row_origins = origins(declared_rows, page.row, copies)
  for i, item in items {
    (:at(area) | :at_to_end(area)) = item.place else continue
    end = if item.place is :at_to_end(_) { declared_rows } else { area.row + area.rows }
    (row, rows) = tracks_from(row_origins, area.row, end)
    (column, columns) =
      tracks_from(origins(4, page.column, count), area.column, area.column + area.columns)
    placed[i].place = :at(Area { row, column, rows, columns })
  }

  Grid {
    columns: sizes.map(size => Track.fixed(size)),
    rows: row_origins.map(row => grid.rows.get(row) else grid.added_rows),
    column_gap: grid.column_gap,
    row_gap: grid.row_gap,
  }.lay_out(placed, height: height)
}

type Outcome = laid_out(Layout) | refused(Problem)

fn compare(page: Page, max_rows: Size?, items: [Item], width: Length?, height: Length?) -> Outcome {
  grid = Grid { ..page.grid(), max_rows }
  actual: Outcome = {
    :laid_out(grid.lay_out(items, width, height))
  } catch problem {
    :refused(problem)
  }

  plain: Outcome = {
    :laid_out(lay_out_plainly(page, max_rows, items, width, height))
  } catch problem {
    :refused(problem)
  }

  expect actual == plain
  actual
}

test "a gallery agrees with the plain reading" (
  page: Page,
  wishes: List<Wish>,
  width: Space?,
  height: Space?,
  limit: RowCount,
) {
  (across, down) = (width.map(space => Length(space)), height.map(space => Length(space)))
  all = (wishes + wishes.reversed()).map(wish => wish.item())
  _ = compare(page, none, all, across, down)
  _ = compare(page, limit, all, across, down)

  // One bad item refuses a whole grid, so it's tried without those too.
  items = all.filter(item => pinned_problem(page.grid(), page.cell(), item.place, 0) is none)
  _ = compare(page, limit, items, across, down)
  :laid_out(layout) =
    compare(page, none, items, across, down) else panic("a valid grid was refused")

  // A limit seldom lands on the very last row by chance.
  row_count = layout.rows.sizes.size
  for most in row_count - 1..=row_count { _ = compare(page, most, items, across, down) }
}
