// Worked examples of automatic items that are given a column, in a grid with no gallery.

import gridtracks { Area, Grid, Item, Layout, Rect, Span }
import ./helpers { corners }

const thirds = Grid { columns: [:fraction(1), :fraction(1), :fraction(1)] }
const dense = Grid { ..thirds, is_dense: true }

fn in_column(column: Size) -> Item { Item { place: :auto(Span { column }) } }

fn placed(grid: Grid, items: [Item]) -> List<(Int, Int)> {
  corners(grid.lay_out(items, width: 300).areas)
}

test "a checkbox with no label goes among the fields" {
  form = Grid { columns: [:fit, :fraction(1)], column_gap: 10, row_gap: 10 }
  (label, field) = (Item { width: 80, height: 20 }, Item { height: 20 })
  checkbox = Item { ..in_column(1), height: 20 }
  layout = form.lay_out([label, field, checkbox, label, field], width: 400)
  expect corners(layout.areas) == [(0, 0), (0, 1), (1, 1), (2, 0), (2, 1)]
  expect layout.rects[2] == Rect { x: 90, y: 30, width: 310, height: 20 }
  expect layout.rows.length() == 80
}

test "later items go on from one with a column, or fill in before it if the grid is dense" {
  items = [in_column(2), Item {}, Item {}]
  expect placed(thirds, items) == [(0, 2), (1, 0), (1, 1)]
  expect placed(dense, items) == [(0, 2), (0, 0), (0, 1)]
}

test "an item with a column keeps its reading order, unless the grid is dense" {
  items = [in_column(2), in_column(2), in_column(0), in_column(1)]
  expect placed(thirds, items) == [(0, 2), (1, 2), (2, 0), (2, 1)]
  expect placed(dense, items) == [(0, 2), (1, 2), (0, 0), (0, 1)]
}

test "an item with a column flows around a positioned one" {
  items = [
    Item { place: :auto(Span { rows: 2, columns: 2, column: 1 }) },
    Item { place: :at(Area { row: 1, column: 2 }) },
  ]

  layout = thirds.lay_out(items, width: 300)
  expect corners(layout.areas)[0] == (2, 1) and layout.rects[0].width == 200
  expect layout.rows.sizes.size == 4
}

test "an item whose column and span reach past the last column is refused" {
  span = each(
    Span { column: 3 },
    Span { column: 2, columns: 2 },
    Span { column: 0, columns: 4 },
    Span { column: 1 << 56, columns: 1 << 56 },
  )

  expect placed(thirds, [Item { place: :auto(span) }]) fails :outside_columns(0)
}

test "an item that's shut out of its column has no room" {
  grid = each(thirds, dense)
  side = Item { place: :at_to_end(Area { row: 1, column: 0 }) }
  expect placed(grid, [side, in_column(0)])[1] == (0, 0)
  expect placed(grid, [side, in_column(0), in_column(0)]) fails :no_room(2)
}

test "the row limit applies to an item with a column" {
  limited = Grid { ..thirds, max_rows: 2 }
  expect placed(limited, [in_column(1), in_column(1)]) == [(0, 1), (1, 1)]
  expect placed(limited, [in_column(1), in_column(1), in_column(1)]) fails :too_many_rows(2)

  endless = Item { place: :auto(Span { rows: 1 << 56, column: 1 }) }
  expect placed(limited, [endless]) fails :too_many_rows(0)
}

test "a column that's too far right is reported in an automatic item's turn" {
  expect placed(thirds, [in_column(3), Item { place: :named("main") }]) fails :unknown_area(1, _)

  limited = Grid { ..thirds, max_rows: 1 }
  expect placed(limited, [in_column(1), in_column(1), in_column(3)]) fails :too_many_rows(1)
  expect placed(limited, [in_column(1), in_column(3), in_column(1)]) fails :outside_columns(1)
}
