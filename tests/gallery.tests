// Worked examples of a page with a header, a sidebar, a gallery and a footer.

import gridtracks { Area, Gallery, Grid, Item, Layout, Length, Rect, Span }
import ./helpers { corners, rect }

const gallery = Gallery { name: "cards", least_width: 200 }

const page = Grid {
  columns: [:fit, :fraction(1)],
  rows: [:fixed(60), :fit, :fixed(40)],
  areas: ["head head", "side cards", "foot foot"],
  column_gap: 10,
  row_gap: 10,
  gallery,
}

// Where each item is in the list.
const head = 0
const side = 1
const foot = 2
const first_card = 3

fn items_with(card_count: Size) -> List<Item> {
  var items: List<Item> = [
    Item { place: :named("head") },
    Item { place: :named("side"), width: 180 },
    Item { place: :named("foot") },
  ]

  items.grow_by(card_count, Item { height: 100 })
  items
}

fn card_corners(layout: Layout) -> List<(Int, Int)> {
  layout.rects[first_card..].map(card => (card.x, card.y))
}

test "cards fill the gallery, and push the footer down" {
  layout = page.lay_out(items_with(5), width: 830)
  expect layout.columns.sizes == [180, 206, 207, 207]
  expect layout.columns.lines == [0, 190, 406, 623, 830]
  expect layout.rows.sizes == [60, 100, 100, 40]
  expect layout.rects[..first_card]
    == [rect(0, 0, 830, 60), rect(0, 70, 180, 210), rect(0, 290, 830, 40)]
  expect card_corners(layout) == [(190, 70), (406, 70), (623, 70), (190, 180), (406, 180)]
  expect layout.areas[foot] == Area { row: 3, column: 0, columns: 4 }
}

test "the columns follow the width" {
  expect page.lay_out(items_with(5), width: 810).columns.sizes == [180, 200, 200, 200]

  two = page.lay_out(items_with(5), width: 809)
  expect two.columns.sizes == [180, 304, 305] and two.rects[foot] == rect(0, 400, 809, 40)

  width: Length? = each(300, none)
  one = page.lay_out(items_with(5), width: width)
  expect one.columns.sizes == [180, 200] and one.columns.length() == 390
  expect one.rects[foot] == rect(0, 620, 390, 40)
}

test "there are at most max_columns, which is 1,000 unless it's given" {
  limited = Grid { ..page, gallery: Gallery { ..gallery, max_columns: 2 } }
  expect limited.lay_out(items_with(5), width: 830).columns.sizes == [180, 315, 315]
  expect page.lay_out(items_with(5), width: Int.max_value()).columns.sizes.size == 1 + 1000
}

fn columns_for_card(columns: Int, width: Length) -> List<Length> {
  var items = items_with(5)
  items[first_card] = Item { place: :auto(Span { columns }), width, height: 100 }
  page.lay_out(items, width: 830).columns.sizes
}

test "a wide card leaves room for fewer columns" {
  expect columns_for_card(1, 315) == [180, 315, 315]
  expect columns_for_card(1, 316) == [180, 640]
  expect columns_for_card(2, 423) == [180, 206, 207, 207]
  expect columns_for_card(2, 424) == [180, 315, 315]
}

test "a card that spans too many columns is narrowed to all of them" {
  var items = items_with(3)
  items[first_card + 1].place = :auto(Span { columns: 5 })
  layout = page.lay_out(items, width: 830)
  expect layout.rects[first_card + 1] == rect(190, 180, 640, 100)
  expect layout.areas[first_card + 1] == Area { row: 2, column: 1, columns: 3 }
  expect card_corners(layout)[2] == (190, 290) and layout.rects[foot] == rect(0, 400, 830, 40)

  dense = Grid { ..page, is_dense: true }.lay_out(items, width: 830)
  expect card_corners(dense)[2] == (406, 70) and dense.rects[foot] == rect(0, 290, 830, 40)
}

test "a card starts in its column, or as near as the gallery's width allows" {
  var items = items_with(3)
  items[first_card + 1].place = :auto(Span { column: 2 })
  expect card_corners(page.lay_out(items, width: 830)) == [(190, 70), (623, 70), (190, 180)]
  expect card_corners(page.lay_out(items, width: 809)) == [(190, 70), (504, 70), (190, 180)]
  expect card_corners(page.lay_out(items, width: 300)) == [(190, 70), (190, 180), (190, 290)]
}

test "a card that would reach past the gallery moves left just far enough" {
  var items = items_with(1)
  items[first_card].place = :auto(Span { columns: 2, column: each(2, 1 << 56) })
  layout = page.lay_out(items, width: 830)
  expect layout.rects[first_card] == rect(406, 70, 424, 100)
  expect layout.areas[first_card] == Area { row: 1, column: 2, columns: 2 }
  expect layout.columns.sizes == [180, 206, 207, 207]

  items[first_card].place = :auto(Span { columns: 5, column: 1 })
  expect page.lay_out(items, width: 830).rects[first_card] == rect(190, 70, 640, 100)
}

test "the row limit refuses a card that its column takes to a new row" {
  var items = items_with(2)
  items[first_card + 1].place = :auto(Span { column: 0 })
  expect Grid { ..page, max_rows: 3 }.lay_out(items, width: 830) fails :too_many_rows(4)
}

test "with no cards, the gallery keeps its columns and one row" {
  layout = page.lay_out(items_with(0), width: 830)
  expect layout.columns.sizes == [180, 206, 207, 207] and layout.rows.sizes == [60, 0, 40]
  expect layout.rects[foot] == rect(0, 80, 830, 40)
}

test "later rows keep their kinds, and positions refer to the declared grid" {
  grid = Grid {
    ..page,
    rows: [:fixed(60), :fit, :fraction(1), :fixed(40)],
    areas: ["head head", "side cards", "side .", "foot foot"],
  }

  var items = items_with(5)
  items[side].height = 500
  items[foot].place = :at(Area { row: 3, column: 0, columns: 2 })
  layout = grid.lay_out(items, width: 830, height: 900)
  expect layout.rows.sizes == [60, 100, 100, 560, 40]
  expect layout.rects[first_card..] == page.lay_out(items_with(5), width: 830).rects[first_card..]
  expect layout.rects[side] == rect(0, 70, 180, 780)
  expect layout.rects[foot] == rect(0, 860, 830, 40) and layout.areas[foot].row == 4
}

const narrow_page = Grid {
  columns: [:fraction(1)],
  areas: ["cards", "foot"],
  gallery: Gallery { ..gallery, least_width: 100 },
}

test "the gallery's row is repeated as the same kind of track" {
  items = List.filled(3, Item { height: 80 }) + [Item { place: :named("foot"), height: 20 }]
  fixed = Grid { ..narrow_page, rows: [:fixed(50), :fit], row_gap: 10 }.lay_out(items, width: 200)
  expect fixed.rows.sizes == [50, 50, 20] and fixed.rects[3] == rect(0, 120, 200, 20)

  grid = Grid { ..narrow_page, rows: [:fraction(1), :fraction(1)] }
  even = grid.lay_out(items, width: 200, height: 300)
  expect even.rows.sizes == [100, 100, 100] and even.rects[3].y == 200
}

test "cards that their column stacks can make the grid too large" {
  grid = Grid { ..narrow_page, areas: ["cards"] }
  tall = Item { height: 1 << 62 }
  expect grid.lay_out([tall, tall], width: 200).rects
    == [rect(0, 0, 100, 1 << 62), rect(100, 0, 100, 1 << 62)]

  stacked = Item { ..tall, place: :auto(Span { column: 0 }) }
  expect grid.lay_out([stacked, stacked], width: 200) fails :too_large
}

test "the row limit counts the footer" {
  limited = Grid { ..page, max_rows: 4 }
  expect limited.lay_out(items_with(6), width: 830).rows.sizes.size == 4
  expect limited.lay_out(items_with(7), width: 830) fails :too_many_rows(9)
}

test "the row limit refuses a card or a position before any memory is spent on it" {
  var items = items_with(1)
  most = 1 << 56
  items[first_card].place =
    each(:auto(Span { rows: most, columns: most }), :at(Area { row: most, column: 0 }))
  expect Grid { ..page, max_rows: 4 }.lay_out(items, width: 830) fails :too_many_rows(3)
}

fn with_gallery_named(name: Text) -> Grid { Grid { ..page, gallery: Gallery { ..gallery, name } } }

test "a gallery is refused after the picture's problems, and before any item's" {
  items = [Item { place: :named("missing") }]
  expect with_gallery_named("main").lay_out(items) fails :unknown_gallery("main")
  expect with_gallery_named("head").lay_out(items) fails :gallery_not_one_cell("head")
  expect with_gallery_named("side").lay_out(items) fails :gallery_not_in_fraction("side", 0)
  expect Grid { ..page, areas: ["head"] }.lay_out(items) fails :wrong_name_count(0)
}

test "an item that would cover the gallery is refused, even with no cards" {
  var items = items_with(each(0, 5))
  expect page.lay_out(items + [Item { place: :named("cards") }]) fails :covers_gallery(item)
    and item == items.size

  items[head].place = :named_to_end("head")
  expect page.lay_out(items) fails :covers_gallery(0)
}

test "a grid that's too wide to measure is refused before its cards are" {
  var items = items_with(9)
  items[first_card].width = Int.max_value()
  expect Grid { ..page, max_rows: 3 }.lay_out(items) fails :too_large
}

test "rounding may cost the gallery a column when the width grows by a unit" {
  grid = Grid { columns: [:fraction(2), :fraction(1), :fraction(2)], areas: [". cards ."], gallery }
  (width, count) = each((1997, 2), (1998, 1), (1999, 2))
  expect grid.lay_out([], width: width).columns.sizes.size == 2 + count
}

test "under spans that partly overlap, the gallery's columns follow its most even width" {
  grid = Grid {
    columns: [:fraction(1), :fraction(1), :fraction(1), :fraction(1)],
    areas: ["cards . . ."],
    gallery: Gallery { ..gallery, least_width: 100 },
  }

  spans = [
    Item { place: :at(Area { row: 1, column: 0, columns: 2 }), width: 400 },
    Item { place: :at(Area { row: 2, column: 1, columns: 2 }), width: 1000 },
  ]

  items = spans[..] + [Item {}, Item {}]
  layout = grid.lay_out(items, width: 1200)
  expect layout.columns.sizes == [100, 500, 500, 100]
  expect layout.areas[2..] == [Area { row: 0, column: 0 }, Area { row: 1, column: 0 }]

  // The gallery has one column, so the second card adds a row.
  areas = Grid { ..grid, max_rows: 4 }.lay_out(items, width: 1200).areas
  expect corners(areas) == [(2, 0), (3, 1), (0, 0), (1, 0)]
  expect Grid { ..grid, max_rows: 3 }.lay_out(items, width: 1200) fails :too_many_rows(3)
}
