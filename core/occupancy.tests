const origin = Cell { row: 0, column: 0 }

// Each # in the picture is a taken cell.
fn drawn(rows: [Str]) -> Occupancy {
  var occupancy = Occupancy(rows[0].size)
  for row, line in rows {
    for column, byte in line.bytes {
      if byte == '#' { occupancy.mark(Area { row, column }) }
    }
  }

  occupancy
}

test "the first free area is found in reading order" {
  occupancy = drawn(["#.#", "..#", "#.."])
  expect occupancy.first_free(origin, Span {}) is some(Area { row: 0, column: 1, .. })
  expect occupancy.first_free(origin, Span { columns: 2 }) is some(Area { row: 1, column: 0, .. })
  expect occupancy.first_free(origin, Span { rows: 2, columns: 2 })
    is some(Area { row: 2, column: 1, .. })
}

test "a search from the middle of a row tries the start of the next" {
  occupancy = drawn([".#", ".#", ".#"])
  expect occupancy.first_free(Cell { row: 0, column: 1 }, Span {}) == Area { row: 1, column: 0 }
}

test "a tall area passes over a hole that's too short" {
  occupancy = drawn([".", "#", ".", ".", "#"])
  expect occupancy.first_free(origin, Span { rows: 2 })?.row == 2
  expect occupancy.first_free(origin, Span { rows: 3 })?.row == 5
}

test "there's no room for an area that's wider than the columns" {
  expect drawn(["#."]).first_free(origin, Span { columns: 3 }) is none
  expect Occupancy(0).first_free(origin, Span {}) is none
}

test "the highest free area in a column has all its cells free" {
  occupancy = drawn([".#.", "..#", "#..", "..."])
  expect occupancy.highest_free(origin, Span {}, 1) == Area { row: 1, column: 1 }
  expect occupancy.highest_free(origin, Span { columns: 2 }, 1)?.row == 2
  expect occupancy.highest_free(origin, Span { rows: 2, columns: 2 }, 0)?.row == 3
}

test "a search that's past the column goes on in the next row" {
  from = Cell { row: 1, column: 1 }
  expect Occupancy(3).highest_free(from, Span {}, 0)?.row == 2
  expect Occupancy(3).highest_free(from, Span {}, each(1, 2))?.row == 1
}

test "a closed column only has room above where it's closed" {
  var occupancy = drawn(["#.."])
  occupancy.close(Area { row: 2, column: 1 })
  expect occupancy.highest_free(origin, Span { columns: 2 }, 0)?.row == 1
  expect occupancy.highest_free(origin, Span { rows: 2, columns: 2 }, 0) is none
}

test "filling takes an area and the cells above it, and keeps what's marked below" {
  var occupancy = drawn(["..", "..", "..", "#."])
  occupancy.fill_to(Area { row: 1, column: 0 })
  occupancy.fill_to(Area { row: 0, column: 0, columns: 2 })
  expect occupancy.first_free(origin, Span {}) == Area { row: 1, column: 1 }
  expect occupancy.highest_free(origin, Span {}, 0)?.row == 2
  expect occupancy.highest_free(origin, Span { rows: 2 }, 0)?.row == 4
}
