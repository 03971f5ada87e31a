// Lays out far more items than a screen has, in the arrangements that make a plain search
// quadratic, and prints how long each takes.

import gridtracks { Area, Gallery, Grid, Item, Length, Span, Track }

const many = 1_000_000

fn time(label: Str, grid: Grid, items: [Item], height: Length? = none) -> Int {
  start = Clock.monotonic()
  layout = grid.lay_out(items, width: 100_000_000, height: height)
  row_count = layout.rows.sizes.size
  Console.print("{label}: {items.size} items, {row_count} rows, {Clock.monotonic() - start}")
  check(layout.rects.size == items.size and layout.columns.length() == 100_000_000)
  row_count
}

fn check(is_right: Bool) {
  if not is_right { panic("the layout above is wrong") }
}

fn card(rows: Int, columns: Int) -> Item {
  Item { place: :auto(Span { rows, columns }), width: 90 * columns, height: 70 * rows }
}

fn main() {
  grid = Grid { columns: List.filled(12, Track.fraction(1)), column_gap: 8, row_gap: 8 }
  dense = Grid { ..grid, is_dense: true }
  check(time("plain cards", grid, List.filled(many, card(1, 1))) == many.ceil_div(12))
  check(time("dense, with holes that nothing fits", dense, List.filled(many, card(1, 7))) == many)

  mixed = List.filled_by(many, i => card(1 + i % 3, 1 + i % 5))
  check(time("mixed spans", grid, mixed) > time("mixed spans, dense", dense, mixed))

  shared_rows = Grid { ..grid, added_rows: :fraction(1) }
  _ = time("mixed spans, in fractional rows that overflow", shared_rows, mixed, height: 1000)

  upward = List.filled_by(many, i => Item { place: :at(Area { row: many - 1 - i, column: 0 }) })
  check(time("positioned from the bottom up", grid, upward) == many)

  blocked = [Item { place: :at(Area { row: many, column: 0, columns: 12 }) }, card(many + 1, 1)]
  check(time("a tall card under a distant bar", grid, blocked) == 2 * many + 2)

  wide = Grid { columns: List.filled_by(100_000, i => Track.fraction(1 + i)) }
  check(time("uneven columns", wide, List.filled(100_000, Item { width: 999 })) == 1)

  _ = time(
    "every span different, dense",
    dense,
    List.filled_by(1200, i => card(1 + i / 12, 1 + i % 12)),
  )

  time_galleries(mixed)
  time_columns(grid)
}

fn in_column(column: Int, rows: Int = 1, columns: Int = 1) -> Item {
  Item { ..card(rows, columns), place: :auto(Span { rows, columns, column }) }
}

fn time_columns(grid: Grid) {
  dense = Grid { ..grid, is_dense: true }
  stacked = List.filled(many, in_column(5))
  check(time("all in one column", grid, stacked) == many)
  check(time("all in one column, dense", dense, stacked) == many)

  mixed = List.filled_by(many, i => in_column(i % 8, 1 + i % 3, 1 + i % 5))
  check(
    time("mixed spans and columns", grid, mixed)
      > time("mixed spans and columns, dense", dense, mixed)
  )

  // Each card is left of the one before, so in reading order it starts a row.
  leftward = List.filled_by(many, i => in_column(999 - i % 1000))
  gallery = Grid {
    columns: [:fraction(1)],
    areas: ["cards"],
    gallery: Gallery { name: "cards", least_width: 80 },
  }

  check(time("leftward in 1,000 columns", gallery, leftward) == many - 999)
  check(
    time("leftward in 1,000 columns, dense", Grid { ..gallery, is_dense: true }, leftward) == 1000
  )

  moved = List.filled_by(many, i => in_column(1000 + i))
  check(
    time("a dense gallery of cards that move left", Grid { ..gallery, is_dense: true }, moved)
      == many
  )
}

fn time_galleries(mixed: [Item]) {
  gallery = Gallery { name: "cards", least_width: 80, max_columns: 12 }
  page = Grid {
    columns: [:fit, :fraction(1)],
    areas: ["head head", "side cards", "foot foot"],
    column_gap: 8,
    row_gap: 8,
    gallery,
  }

  others = [
    Item { place: :named("head") },
    Item { place: :named("side"), width: 180, height: 500 },
    Item { place: :named("foot") },
  ]

  cards = others + List.filled(many, card(1, 1))
  check(time("a gallery of plain cards", page, cards) == many.ceil_div(12) + 2)

  widest = Grid { ..page, gallery: Gallery { name: "cards", least_width: 80 } }
  check(time("a gallery of 1,000 columns", widest, cards) == many / 1000 + 2)

  narrowed = others + List.filled_by(many, i => Item { place: :auto(Span { columns: 12 + i }) })
  dense = Grid { ..page, is_dense: true }
  check(time("a dense gallery of narrowed cards", dense, narrowed) == many + 2)
  check(
    time("a gallery of mixed spans", page, others + mixed)
      > time("a dense gallery of mixed spans", dense, others + mixed)
  )
}
