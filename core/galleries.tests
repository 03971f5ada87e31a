import ./template

const card = Place.auto(Span {})
const tracks: List<Track> = [:fit, :fraction(1), :fraction(1)]
const cell = Area { row: 1, column: 1 }

fn page(max_rows: Size? = none) -> Frame {
  names = template.read_areas(["head head tall", "side cards tall", "foot foot ."], 3)
  Frame { column_count: 3, declared_rows: 3, names, max_rows }
}

fn cell_named(name: Text) -> Area { find_cell(Gallery { name, least_width: 1 }, page(), tracks) }

test "a gallery is one named cell, in a fractional column" {
  expect cell_named("cards") == cell
  expect cell_named(each("main", ".", "")) fails :unknown_gallery(_)
  expect cell_named(each("head", "tall")) fails :gallery_not_one_cell(_)
  expect cell_named("side") fails :gallery_not_in_fraction("side", 0)
}

test "in the declared grid, every card is in the gallery's cell" {
  wide = Place.auto(Span { rows: 2, columns: 9 })
  expect declared_areas([card, :named("side"), wide], page(), cell)
    == [cell, Area { row: 1, column: 0 }, cell]
}

test "no other item may cover the gallery's cell, even by running to the end" {
  place: Place = each(
    :named("cards"),
    :named_to_end("head"),
    :at(Area { row: 0, column: 0, rows: 3, columns: 3 }),
    :at_to_end(Area { row: 0, column: 1 }),
  )

  expect declared_areas([:named("head"), place], page(), cell) fails :covers_gallery(1)
}

test "an item may run to the end beside the gallery, or from below it" {
  place: Place = :named_to_end(each("side", "tall", "foot"))
  expect declared_areas([place], page(), cell).size == 1
}

test "covering the gallery comes after an item's other problems, and before a later item's" {
  expect declared_areas([:at(Area { ..cell, columns: 3 })], page(), cell) fails :outside_columns(0)
  expect declared_areas([:at(cell)], page(max_rows: 1), cell) fails :too_many_rows(0)
  expect declared_areas([:at(cell), :named("main")], page(), cell) fails :covers_gallery(0)
}

test "an item that's past the rows that a list can hold doesn't hide a later item's problem" {
  far = Place.at(Area { row: 1 << 56, column: 0 })
  expect declared_areas([far, :at(cell)], page(), cell) fails :covers_gallery(1)
}

test "cards are narrowed to the gallery, and flow from its top left" {
  places: List<Place> = [card, :named("side"), :auto(Span { columns: 5 }), card]
  cards = flow_cards(places, page(), cell, row_count: 3, column_count: 2)
  expect cards.items == [0, 2, 3] and cards.row_count == 3
  expect cards.areas == [
    Area { row: 0, column: 0 },
    Area { row: 1, column: 0, columns: 2 },
    Area { row: 2, column: 0 },
  ]
}

test "a gallery with no cards has one row, whatever the limit" {
  expect flow_cards([], page(max_rows: 0), cell, row_count: 3, column_count: 2).row_count == 1
}

fn rows_for(card_count: Size, max_rows: Size) -> Int {
  places = [Place.named("head")] + List.filled(card_count, card)
  flow_cards(places, page(max_rows), cell, row_count: 3, column_count: 1).row_count
}

test "the rows that cards add can't take the whole grid past the limit" {
  expect rows_for(2, max_rows: 4) == 2
  expect rows_for(3, max_rows: 4) fails :too_many_rows(3)
}

test "a card that adds no row only has to be inside the limit itself" {
  expect rows_for(1, max_rows: 2) == 1
  expect rows_for(2, max_rows: 2) fails :too_many_rows(2)
  expect rows_for(1, max_rows: 1) fails :too_many_rows(1)
}

test "other items grow with the gallery, or move past it" {
  places: List<Place> = [
    :named("head"),
    :named("tall"),
    card,
    :named_to_end("side"),
    :named("foot"),
  ]
  declared = declared_areas(places, page(), cell)
  cards = Cards { items: [2], areas: [Area { row: 1, column: 2 }], row_count: 2 }
  expect finished_areas(places, declared, cards, Area { ..cell, rows: 2, columns: 3 }, 4) == [
    Area { row: 0, column: 0, columns: 4 },
    Area { row: 0, column: 4, rows: 3 },
    Area { row: 2, column: 3 },
    Area { row: 1, column: 0, rows: 3 },
    Area { row: 3, column: 0, columns: 4 },
  ]
}
