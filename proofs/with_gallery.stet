// Carries what's proved of a gallery's columns and cards over to the finished layout.

part of gridtracks

// Once the picture is read, its names say whether the grid is sound.
proof fn sound_by_names(grid: Grid, gallery: Gallery, places: [Place], frame: placing.Frame) {
  spec picture = template.picture_of(grid.areas)

  require grid.gallery == gallery, frame.holds_its_names(), frame.column_count == grid.columns.size
  require template.is_well_formed(picture, grid.columns.size),
    template.has_names_of(frame.names, picture)

  claim grid.is_sound(places)
    == (frame.names.get(gallery.name) is some(cell)
      and cell.rows == 1
      and cell.columns == 1
      and grid.columns.get(cell.column) is some(:fraction(_))
      and every place in places {
        place is :auto(_)
          or (placing.asked_area(place, frame.names) is some(area)
            and area.end_column() <= grid.columns.size
            and not galleries.would_cover(place, area, cell))
      })
}

proof fn cards_stay_above(
  grid: Grid,
  gallery: Gallery,
  block: Area,
  places: [Place],
  layout: Layout,
) {
  require grid.has_gallery_in(gallery, block, places, layout),
    grid.places_around(block, places, layout)
  require grid.rects_cover_their_tracks(layout), axis.is_lined_up(layout.rows, grid.row_gap)
  claim grid.keeps_cards_above(gallery, places, layout.rects)

  spec picture = template.picture_of(grid.areas)
  prove every cell: Area {
    if template.draws(picture, gallery.name, cell) { cell.row == block.row }
  }

  prove every i, place in places {
    if grid.starts_below(place, block.row) { layout.areas[i].row >= block.end_row() }
  }
}

proof fn widths_are_held(
  grid: Grid,
  at: Size,
  items: [Item],
  declared: [Area],
  whole: [Length],
  sizes: [Length],
) {
  spec gap = grid.column_gap
  spec count = sizes.size - whole.size + 1

  require dividing.is_divided(whole, sizes, gap, at),
    whole.size == grid.columns.size,
    declared.size == items.size
  require every demand in widths_of(items, declared) {
    size_rules.is_met(grid.columns, whole, gap, demand)
  }

  require every item in items {
    if as_card(item) is some(card) { dividing.is_held_anywhere(sizes[at..at + count], gap, card) }
  }

  claim grid.holds_widths(at, items, declared, sizes)

  prove every i, area in declared {
    size_rules.is_met(grid.columns, whole, gap, widths_of(items, declared)[i])
      and span_length(
        sizes,
        gap,
        dividing.finished_line(area.column, at, count),
        dividing.finished_line(area.end_column(), at, count),
      ) == span_length(whole, gap, area.column, area.end_column())
  } by {
    dividing.spans_keep_their_lengths(whole, sizes, gap, at, area.column, area.end_column())
  }
}

proof fn content_is_held(grid: Grid, block: Area, items: [Item], declared: [Area], layout: Layout) {
  spec places = items.map(item => item.place)

  require grid.rects_cover_their_tracks(layout),
    layout.columns.sizes.size == grid.columns.size + block.columns - 1
  require grid.holds_widths(block.column, items, declared, layout.columns.sizes)
  require galleries.cards_are_inside(places, layout.areas, block)
  require every i, place in places {
    place is :auto(_)
      or galleries.is_expanded(layout.areas[i], declared[i], place, block, layout.rows.sizes.size)
  }

  require every demand in heights_of(items, layout.areas) {
    size_rules.is_met(
      grid.finished_rows(block, layout.rows.sizes.size),
      layout.rows.sizes,
      grid.row_gap,
      demand,
    )
  }

  claim grid.holds_content_around(block, items, layout)
}
