// Lays out far more items than a screen has, in the arrangements that make a plain search
// quadratic, and fails if one takes a minute.

import gridtracks { Area, Gallery, Grid, Item, Length, Span, Track }
import ./timing { check, timed }

const many = 1_000_000
const width = 100_000_000

// Checks that every item is laid out and the width is filled, and returns the number of rows.
fn rows_of(label: Str, grid: Grid, items: [Item], height: Length? = none) -> Int {
  layout = timed(label, grid, items, width, height)
  check(layout.rects.size == items.size and layout.columns.length() == width)
  layout.rows.sizes.size
}

fn card(rows: Int, columns: Int) -> Item {
  Item { place: :auto(Span { rows, columns }), width: 90 * columns, height: 70 * rows }
}

fn main() {
  grid = Grid { columns: List.filled(12, Track.fraction(1)), column_gap: 8, row_gap: 8 }
  dense = Grid { ..grid, is_dense: true }
  check(rows_of("plain cards", grid, List.filled(many, card(1, 1))) == many.ceil_div(12))
  check(
    rows_of("dense, with holes that nothing fits", dense, List.filled(many, card(1, 7))) == many
  )

  mixed = List.filled_by(many, i => card(1 + i % 3, 1 + i % 5))
  check(rows_of("mixed spans", grid, mixed) > rows_of("mixed spans, dense", dense, mixed))

  shared_rows = Grid { ..grid, added_rows: :fraction(1) }
  _ = rows_of("mixed spans, in fractional rows that overflow", shared_rows, mixed, height: 1000)

  upward = List.filled_by(many, i => Item { place: :at(Area { row: many - 1 - i, column: 0 }) })
  check(rows_of("positioned from the bottom up", grid, upward) == many)

  blocked = [Item { place: :at(Area { row: many, column: 0, columns: 12 }) }, card(many + 1, 1)]
  check(rows_of("a tall card under a distant bar", grid, blocked) == 2 * many + 2)

  wide = Grid { columns: List.filled_by(100_000, i => Track.fraction(1 + i)) }
  check(rows_of("uneven columns", wide, List.filled(100_000, Item { width: 999 })) == 1)

  _ = rows_of(
    "every span different, dense",
    dense,
    List.filled_by(1200, i => card(1 + i / 12, 1 + i % 12)),
  )

  time_galleries(mixed)
  time_columns(grid)
}

fn in_column(column: Int, rows: Int = 1, columns: Int = 1) -> Item {
  Item { ..card(rows, columns), place: :auto(Span { rows, columns, column }) }
}

fn time_columns(grid: Grid) {
  dense = Grid { ..grid, is_dense: true }
  stacked = List.filled(many, in_column(5))
  check(rows_of("all in one column", grid, stacked) == many)
  check(rows_of("all in one column, dense", dense, stacked) == many)

  mixed = List.filled_by(many, i => in_column(i % 8, 1 + i % 3, 1 + i % 5))
  check(
    rows_of("mixed spans and columns", grid, mixed)
      > rows_of("mixed spans and columns, dense", dense, mixed)
  )

  // Each card is left of the one before, so in reading order it starts a row.
  leftward = List.filled_by(many, i => in_column(999 - i % 1000))
  gallery = Grid {
    columns: [:fraction(1)],
    areas: ["cards"],
    gallery: Gallery { name: "cards", least_width: 80 },
  }

  check(rows_of("leftward in 1,000 columns", gallery, leftward) == many - 999)
  check(
    rows_of("leftward in 1,000 columns, dense", Grid { ..gallery, is_dense: true }, leftward)
      == 1000
  )

  moved = List.filled_by(many, i => in_column(1000 + i))
  check(
    rows_of("a dense gallery of cards that move left", Grid { ..gallery, is_dense: true }, moved)
      == many
  )
}

fn time_galleries(mixed: [Item]) {
  gallery = Gallery { name: "cards", least_width: 80, max_columns: 12 }
  page = Grid {
    columns: [:fit, :fraction(1)],
    areas: ["head head", "side cards", "foot foot"],
    column_gap: 8,
    row_gap: 8,
    gallery,
  }

  others = [
    Item { place: :named("head") },
    Item { place: :named("side"), width: 180, height: 500 },
    Item { place: :named("foot") },
  ]

  cards = others + List.filled(many, card(1, 1))
  check(rows_of("a gallery of plain cards", page, cards) == many.ceil_div(12) + 2)

  widest = Grid { ..page, gallery: Gallery { name: "cards", least_width: 80 } }
  check(rows_of("a gallery of 1,000 columns", widest, cards) == many / 1000 + 2)

  narrowed = others + List.filled_by(many, i => Item { place: :auto(Span { columns: 12 + i }) })
  dense = Grid { ..page, is_dense: true }
  check(rows_of("a dense gallery of narrowed cards", dense, narrowed) == many + 2)
  check(
    rows_of("a gallery of mixed spans", page, others + mixed)
      > rows_of("a dense gallery of mixed spans", dense, others + mixed)
  )
}
