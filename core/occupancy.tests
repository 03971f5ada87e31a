const origin = Cell { row: 0, column: 0 }

// Each # in the picture is a taken cell.
fn drawn(rows: [Str]) -> Occupancy {
  var occupancy = Occupancy(rows[0].size)
  for row, line in rows {
    for column, byte in line.bytes {
      if byte == '#' { occupancy.mark(Area { row, column }) }
    }
  }

  occupancy
}

test "the first free area is found in reading order" {
  occupancy = drawn(["#.#", "..#", "#.."])
  expect occupancy.first_free(origin, Span {}) is some(Area { row: 0, column: 1, .. })
  expect occupancy.first_free(origin, Span { columns: 2 }) is some(Area { row: 1, column: 0, .. })
  expect occupancy.first_free(origin, Span { rows: 2, columns: 2 })
    is some(Area { row: 2, column: 1, .. })
}

test "a search from the middle of a row tries the start of the next" {
  occupancy = drawn([".#", ".#", ".#"])
  expect occupancy.first_free(Cell { row: 0, column: 1 }, Span {}) == Area { row: 1, column: 0 }
}

test "a tall area passes over a hole that's too short" {
  occupancy = drawn([".", "#", ".", ".", "#"])
  expect occupancy.first_free(origin, Span { rows: 2 })?.row == 2
  expect occupancy.first_free(origin, Span { rows: 3 })?.row == 5
}

test "there's no room for an area that's wider than the columns" {
  expect drawn(["#."]).first_free(origin, Span { columns: 3 }) is none
  expect Occupancy(0).first_free(origin, Span {}) is none
}

test "the highest free area in a column has all its cells free" {
  occupancy = drawn([".#.", "..#", "#..", "..."])
  expect occupancy.first_free(origin, Span { column: 1 }) == Area { row: 1, column: 1 }
  expect occupancy.first_free(origin, Span { columns: 2, column: 1 })?.row == 2
  expect occupancy.first_free(origin, Span { rows: 2, columns: 2, column: 0 })?.row == 3
}

test "a search that's past the column goes on in the next row" {
  from = Cell { row: 1, column: 1 }
  expect Occupancy(3).first_free(from, Span { column: 0 })?.row == 2
  expect Occupancy(3).first_free(from, Span { column: each(1, 2) })?.row == 1
}

test "a closed column only has room above where it's closed" {
  var occupancy = drawn(["#.."])
  occupancy.close(Area { row: 2, column: 1 })
  expect occupancy.first_free(origin, Span { columns: 2, column: 0 })?.row == 1
  expect occupancy.first_free(origin, Span { rows: 2, columns: 2, column: 0 }) is none
}

test "filling takes an area and the cells above it, and keeps what's marked below" {
  var occupancy = drawn(["..", "..", "..", "#."])
  occupancy.fill_to(Area { row: 1, column: 0 })
  occupancy.fill_to(Area { row: 0, column: 0, columns: 2 })
  expect occupancy.first_free(origin, Span {}) == Area { row: 1, column: 1 }
  expect occupancy.first_free(origin, Span { column: 0 })?.row == 2
  expect occupancy.first_free(origin, Span { rows: 2, column: 0 })?.row == 4
}

type Position = Int where 0 <= it < 40

// The other tests' grids are too small to fill a word of rows, or to have columns that a stride
// skips.
test "in a large grid, the search agrees with trying every cell" (
  blocks: List<(u8, Position, u8, Position)>,
  closed: (u8, Position)?,
  size: (u8, Position),
  column: Position?,
  from: (u8, Position),
) {
  var occupancy = Occupancy(40), taken = List<Area>()
  for (row, left, rows, columns) in blocks {
    area = Area { row, column: left, rows: 1 + rows / 4, columns: min(1 + columns / 4, 40 - left) }
    occupancy.mark(area)
    taken.push(area)
  }

  if closed is some((row, at)) {
    occupancy.close(Area { row, column: at })
    taken.push(Area { row, column: at, rows: 1000 })
  }

  (rows, columns) = (1 + size.0 / 2, 1 + size.1)
  span = Span { rows, columns, column: column.map(at => Size(min(at, 40 - columns))) }
  var first: Area? = none
  for cell in 40 * Int(from.0) + from.1..40 * 400 {
    area = Area { row: cell / 40, column: cell % 40, rows, columns }
    if area.end_column() > 40 or area.column != (span.column else area.column) { continue }
    if taken.any(other => other.overlaps(area)) { continue }
    first = area
    break
  }

  expect occupancy.first_free(Cell { row: from.0, column: from.1 }, span) == first
}
