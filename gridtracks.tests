import /tests/helpers { corners, rect }

test "a spanning item covers its tracks and the gaps between them" {
  grid = Grid { columns: [:fixed(50), :fraction(1), :fraction(2)], column_gap: 10, row_gap: 4 }
  items = [
    Item { place: :auto(Span { columns: 3 }), height: 20 },
    Item { width: 999, height: 30 },
    Item { place: :auto(Span { columns: 2 }) },
  ]
  layout = grid.lay_out(items, width: 170)
  expect layout.rects == [rect(0, 0, 170, 20), rect(0, 24, 50, 30), rect(60, 24, 110, 30)]
  expect layout.columns == Axis { lines: [0, 60, 103, 170], sizes: [50, 33, 67] }
  expect layout.rows.lines == [0, 24, 54] and layout.rows.length() == 54
}

test "rows are added as needed, and sized as added_rows says" {
  grid = Grid { columns: [:fit], rows: [:fit], added_rows: :fixed(8), row_gap: 1 }
  items = [Item { height: 3 }, Item { place: :at(Area { row: 2, column: 0 }), height: 50 }]
  expect grid.lay_out(items).rows.sizes == [3, 8, 8]
  expect Grid { ..grid, added_rows: :fraction(1) }.lay_out(items, height: 205).rows.sizes
    == [3, 100, 100]
}

test "declared tracks are kept with no items in them" {
  layout = Grid { columns: [:fit, :fixed(5)], rows: [:fixed(7)], column_gap: 2 }.lay_out([])
  expect layout.columns.lines == [0, 2, 7] and layout.rows.lines == [0, 7]
}

test "a grid with no tracks has one line each way, and room for nothing" {
  grid = Grid { columns: [], column_gap: 9, row_gap: 9 }
  layout = grid.lay_out([], width: 100)
  expect layout.columns.lines == [0] and layout.rows.lines == [0]
  expect grid.lay_out([Item {}]) fails :no_room(0)
}

test "a grid may be as large as an Int, and no larger" {
  grid = Grid { columns: [:fixed(Int.max_value() - 1), :fit], column_gap: 1 }
  expect grid.lay_out([Item { place: :auto(Span { columns: 2 }) }]).rects[0].width
    == Int.max_value()
  expect grid.lay_out([Item {}, Item { width: 1 }]) fails :too_large
}

test "a named item covers its area, and a card may use one that's empty" {
  grid = Grid {
    columns: [:fixed(10), :fixed(20)],
    added_rows: :fixed(5),
    areas: ["head head", "side .", "foot foot"],
  }

  layout = grid.lay_out([Item {}, Item { place: :named("head") }])
  expect layout.rects == [rect(0, 5, 10, 5), rect(0, 0, 30, 5)]
  expect layout.rows.sizes == [5, 5, 5]
}

test "a name that isn't in the picture is refused" {
  name: Text = each("Head", ".", "")
  grid = Grid { columns: [:fit, :fit], areas: ["head ."] }
  expect grid.lay_out([Item {}, Item { place: :named(name) }]) fails :unknown_area(1, _)
}

test "three dots are a name like any other" {
  grid = Grid { columns: [:fixed(10), :fixed(20), :fixed(30)], areas: ["a ... ..."] }
  items = [Item { place: :named("...") }]
  expect grid.lay_out(items).rects == [rect(10, 0, 50, 0)]
  expect Grid { ..grid, areas: ["... a ..."] }.lay_out(items) fails :not_a_rectangle("...")
}

test "without a gallery, cards that don't fit above a footer go on below it" {
  grid = Grid { columns: [:fit, :fit], areas: [". .", "foot foot"] }
  layout = grid.lay_out([Item { place: :named("foot") }, Item {}, Item {}, Item {}])
  expect corners(layout.areas[1..]) == [(0, 0), (0, 1), (2, 0)]
  expect layout.rows.sizes.size == 3
}

test "dense filling saves a row, but only when it's asked for" {
  grid = Grid { columns: [:fit, :fit] }
  items = [Item {}, Item { place: :auto(Span { columns: 2 }) }, Item {}]
  expect grid.lay_out(items).areas[2] == Area { row: 2, column: 0 }
  expect Grid { ..grid, is_dense: true }.lay_out(items).areas[2] == Area { row: 0, column: 1 }
}

test "a sidebar that runs to the end stays beside any number of cards" {
  grid = Grid { columns: [:fixed(10), :fit, :fit], areas: ["head head head", "side . ."] }
  card_count = each(0..8)
  var items: List<Item> = [Item { place: :named("head") }, Item { place: :named_to_end("side") }]
  items.grow_by(card_count, Item { height: 5 })
  layout = grid.lay_out(items)
  expect layout.rects[1] == rect(0, 0, 10, 5 * card_count.ceil_div(2))
  expect layout.areas[2..].all(area => area.column > 0)
}

test "max_rows refuses an item before any memory is spent on it" {
  grid = Grid { columns: [:fit], max_rows: 2 }
  expect grid.lay_out([Item {}, Item {}]).rows.sizes.size == 2
  expect grid.lay_out([Item {}, Item {}, Item {}]) fails :too_many_rows(2)

  most = 1 << 56
  far = Area { row: most, column: 0, rows: most }
  place: Place = each(:at(far), :at_to_end(far), :auto(Span { rows: most }))
  expect grid.lay_out([Item {}, Item { place }]) fails :too_many_rows(1)
}

test "automatic items that reach past the rows that a list can hold are too large" {
  grid = Grid { columns: [:fraction(1)], areas: ["cards"], is_dense: each(false, true) }
  gallery: Gallery? = each(none, Gallery { name: "cards", least_width: 1 })
  items = [Item {}, Item { place: :auto(Span { rows: 1 << 56 }) }]
  expect Grid { ..grid, gallery }.lay_out(items) fails :too_large
}

test "an item that follows a very tall one is refused at once" {
  grid = Grid { columns: [:fit], is_dense: each(false, true) }
  next = Item { place: :auto(each(Span {}, Span { column: 0 })) }
  expect grid.lay_out([Item { place: :auto(Span { rows: 1 << 56 }) }, next]) fails :too_large

  items = [Item { place: :auto(Span { rows: 1 << 40 }) }, next]
  expect Grid { ..grid, max_rows: 1 << 40 }.lay_out(items) fails :too_many_rows(1)
}

test "a positioned item that reaches past the rows that a list can hold is too large" {
  far = Item { place: :at(Area { row: 1, column: 0, rows: 1 << 56 }) }
  expect Grid { columns: [:fit] }.lay_out([far]) fails :too_large
}

test "max_rows limits what the items ask for, and not the declared rows" {
  grid = Grid { columns: [:fit], rows: [:fit, :fit, :fit], max_rows: 1 }
  layout = grid.lay_out([Item { place: :at_to_end(Area { row: 0, column: 0 }) }])
  expect layout.areas == [Area { row: 0, column: 0, rows: 3 }]
}

test "each refusal says what's wrong, and where" {
  expect "{Problem.wrong_name_count(2)}"
    == "row 2 of the areas needs one name or dot for each column"
  expect "{Problem.not_a_rectangle("side")}" == "the area 'side' isn't a rectangle"
  expect "{Problem.unknown_gallery("main")}"
    == "the gallery asks for the area 'main', which the grid lacks"
  expect "{Problem.gallery_not_one_cell("head")}" == "the gallery 'head' covers more than one cell"
  expect "{Problem.gallery_not_in_fraction("side", 0)}"
    == "the gallery 'side' is in column 0, which isn't a fraction"
  expect "{Problem.covers_gallery(7)}" == "item 7 would cover the gallery's cell"
  expect "{Problem.unknown_area(3, "foot")}"
    == "item 3 asks for the area 'foot', which the grid lacks"
  expect "{Problem.outside_columns(4)}" == "item 4 reaches past the last column"
  expect "{Problem.no_room(5)}" == "no row has enough free columns for item 5"
  expect "{Problem.too_many_rows(6)}" == "item 6 needs more rows than max_rows allows"
  expect "{Problem.too_large}" == "the grid's width or height doesn't fit in an Int"
}
