// Worked examples of the sizes that tracks get under spans that partly overlap.

import gridtracks { Area, Grid, Item, Span }
import ./helpers { across, corners, even_columns, widths }

test "rounding doesn't push the grid past its space when one fraction is full" {
  full = Item { place: :at(Area { row: 0, column: 6 }), width: 100 }
  items = [across(0, 3, 42), across(4, 5, 21), across(2, 4, 31), full]
  expect even_columns(7).lay_out(items, width: 163).columns.sizes == [10, 11, 10, 11, 10, 11, 100]
}

test "spans that partly overlap stay inside a space that holds them, whichever is on the left" {
  grid = even_columns(3)
  expect grid.lay_out([across(0, 1, 100), across(1, 2, 60)], width: 120).columns.sizes
    == [50, 50, 20]
  expect grid.lay_out([across(0, 1, 60), across(1, 2, 100)], width: 120).columns.sizes
    == [20, 50, 50]
}

test "under spans that partly overlap, the other fractions share what's left" {
  (grid, wide) = (even_columns(4), across(1, 2, 1000))
  expect widths(grid, [across(0, 1, 400), wide], 1200) == [100, 500, 500, 100]
  expect widths(grid, [across(2, 3, 400), wide], 1200) == [100, 500, 500, 100]
  expect widths(grid, [across(0, 1, 650), wide], 1200) == [150, 500, 500, 50]
}

test "they share it by weight, after the gaps and the fixed tracks" {
  grid = Grid {
    columns: [:fraction(1), :fraction(1), :fraction(2), :fixed(50), :fraction(3)],
    column_gap: 10,
  }

  expect widths(grid, [across(0, 1, 310), across(1, 2, 910)], 1190) == [50, 300, 600, 50, 150]
}

test "rows share it in the same way" {
  tall = Item { place: :auto(Span { rows: 2 }) }
  wide = Item { place: :auto(Span { columns: 2 }) }
  items = [Item { ..tall, height: 400 }, Item {}, Item { ..tall, height: 1000 }, Item {}, wide]
  layout = Grid { columns: [:fit, :fit], added_rows: :fraction(1) }.lay_out(items, height: 1200)
  expect corners(layout.areas) == [(0, 0), (0, 1), (1, 1), (2, 0), (3, 0)]
  expect layout.rows.sizes == [100, 500, 500, 100]
}

test "what's rounded off under many spans doesn't add up in the fraction that takes the rest" {
  var items = List<Item>()
  for i in 0..200 {
    items.push(Item { place: :at(Area { row: 0, column: 3 * i, columns: 2 }), width: 101 })
    items.push(Item { place: :at(Area { row: 0, column: 3 * i + 1, columns: 2 }), width: 80 })
  }

  // Each three columns are 50.5, 50.5 and 29.5 wide.
  expect widths(even_columns(601), items, 26_120).last() == 20
}

test "staying inside the space comes before evenness" {
  expect widths(even_columns(3), [across(0, 1, 100), across(1, 2, 100)], 140) == [40, 60, 40]
}

test "the later fractions give way at the edge, even if more even sizes would fit" {
  expect widths(even_columns(4), [across(0, 2, 12), across(1, 3, 12)], 12) == [0, 4, 8, 0]
}

test "fitted tracks don't give way to keep the grid inside the space" {
  items = [across(0, 1, 60), across(1, 2, 100)]
  columns = Grid { columns: [:fit, :fit, :fit] }.lay_out(items, width: 120).columns
  expect columns.sizes == [30, 50, 50] and columns.length() == 130
}
