import /tests/helpers { Extent, corners }

const card = Place.auto(Span {})
const wide = Place.auto(Span { columns: 2 })
const tall = Place.auto(Span { rows: 2 })

fn placed(places: [Place], column_count: Size, is_dense: Bool = false) -> List<Area> {
  place_all(places, Frame { column_count, is_dense }).areas
}

test "automatic items fill each row, and then start another" {
  expect corners(placed([card, card, card], 2)) == [(0, 0), (0, 1), (1, 0)]
  expect corners(placed([tall, card, card, card], 2)) == [(0, 0), (0, 1), (1, 1), (2, 0)]
}

test "an item doesn't go back to a hole that an earlier one left" {
  expect corners(placed([wide, wide, card], 3)) == [(0, 0), (1, 0), (1, 2)]
}

test "automatic items avoid a positioned one that comes after them" {
  expect corners(placed([card, card, :at(Area { row: 0, column: 0 })], 2))
    == [(0, 1), (1, 0), (0, 0)]
}

test "positioned items may overlap" {
  area = Area { row: 1, column: 1 }
  expect placed([:at(area), :at(area)], 2) == [area, area]
}

test "columns are never added" {
  expect placed([card, wide], 1) fails :no_room(item: 1)
  expect placed([:at(Area { row: 0, column: 1, columns: 2 })], 2) fails :outside_columns(item: 0)
}

test "dense filling goes back to the first hole that fits" {
  areas = placed([wide, wide, card, wide, card], 3, is_dense: true)
  expect corners(areas) == [(0, 0), (1, 0), (0, 2), (2, 0), (1, 2)]
}

test "an item may fit above one that runs to the end, but not below it" {
  side = Place.at_to_end(Area { row: 1, column: 0 })
  expect corners(placed([side, wide, card], 2)) == [(1, 0), (0, 0), (1, 1)]
  expect corners(placed([side, tall], 2)) == [(1, 0), (0, 1)]
  expect placed([side, wide, wide], 2, is_dense: each(false, true)) fails :no_room(2)
}

type Height = few(Extent) | very_many(Extent)

// A search that went down a row at a time, anywhere, would never finish this.
test "in reading order, items of any height are placed or refused at once" (
  wishes: List<(Height, Extent, Extent?)>,
) {
  places = wishes.map(((height, columns, column)) => {
    rows = match height {
      :few(count) => Int(count)
      :very_many(count) => count << 53
    }

    Place.auto(Span { rows, columns, column: column.map(number => Size(number - 1)) })
  })

  var last_row = 0
  for count in 1..=places.size {
    :auto(span) = places[count - 1] else never
    areas = placed(places[..count], 5) catch problem {
      expect problem is :too_large and last_row + span.rows > 1 << 56
      return
    }

    expect areas[count - 1].row <= last_row
    last_row = max(last_row, areas[count - 1].end_row())
  }
}
