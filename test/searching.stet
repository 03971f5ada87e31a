// Lays out large grids in which free cells are hard to find, and fails if one takes a minute.

import gridtracks { Area, Grid, Item, Span, Track }
import random
import ./timing { check, timed }
import /tests/helpers { even_columns }

const width = 3650

fn starts_in(area: Area, row: Int, column: Int) -> Bool {
  area.row == row and area.column == column
}

fn main() {
  pack_pictures()
  pack_bookings()
  fit_into_rota()
  for seed in 0..24 { lay_out_drawn(seed) }
}

fn pack_pictures() {
  grid = Grid { columns: List.filled(2048, Track.fixed(1)), added_rows: :fixed(1), is_dense: true }
  pictures = List.filled_by(8000, i => {
    Item { place: :auto(Span { rows: 8 + 7919 * i % 241, columns: 8 + 104_729 * i % 251 }) }
  })

  some_of = timed("the first pictures", grid, pictures[..2000], width)
  check(some_of.rows.sizes.size == 17_821 and starts_in(some_of.areas[1999], 17_576, 150))

  all = timed("pictures", grid, pictures, width)
  check(all.rows.sizes.size == 69_894 and all.areas.sum(area => area.row) == 244_371_290)
}

fn pack_bookings() {
  grid = Grid { ..even_columns(365), is_dense: true }
  bookings = List.filled_by(1_000_000, i => {
    columns = 1 + i % 180
    Item { place: :auto(Span { columns, column: 7919 * (i / 180) % (366 - columns) }), height: 20 }
  })

  some_of = timed("the first bookings", grid, bookings[..100_000], width)
  check(some_of.rows.sizes.size == 38_127 and starts_in(some_of.areas[99_999], 35_023, 193))
  check(timed("bookings", grid, bookings, width).rows.sizes.size == 379_369)
}

fn fit_into_rota() {
  var items = List.filled_by(1_000_000, i => Item { place: :at(Area { row: i, column: i % 1000 }) })
  items.push(Item { place: :auto(Span { rows: 1000, columns: 2 }) })
  layout = timed("a tall item in a rota", even_columns(1000), items, width)
  check(layout.rows.sizes.size == 1_000_002 and starts_in(layout.areas[1_000_000], 999_002, 0))
}

// Draws a grid whose automatic items have some 50 million cells between them. The seeds go through
// each mix of dense filling, given columns and positioned items to flow around.
fn lay_out_drawn(seed: Int) {
  var rng = random.new(u64(seed))
  (is_dense, has_columns, has_positioned) = (seed % 2 == 1, seed / 2 % 2 == 1, seed / 4 % 2 == 1)
  column_count = 300 + rng.below(1700)
  most_rows = [2, 30, 1000][seed / 8]
  most_columns = 20 + rng.below(280)

  var items = List<Item>()
  for _ in 0..200_000_000 / ((1 + most_rows) * (1 + most_columns)) {
    (rows, columns) = (1 + rng.below(most_rows), 1 + rng.below(most_columns))
    column: Size? = if has_columns { rng.below(column_count + 1 - columns) } else { none }
    items.push(Item { place: :auto(Span { rows, columns, column }) })
  }

  if has_positioned {
    for row in 0..100_000 {
      items.push(Item { place: :at(Area { row, column: rng.below(column_count) }) })
    }
  }

  _ = timed("seed {seed}", Grid { ..even_columns(column_count), is_dense }, items, width)
}
