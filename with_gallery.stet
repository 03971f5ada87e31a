// Lays out a grid that has a gallery. Its columns have to be sized before its cards can be placed.

part of gridtracks

fn Grid.lay_out_with(
  self,
  gallery: Gallery,
  items: [Item],
  width: Length?,
  height: Length?,
) -> Layout {
  spec asked = items.map(item => item.place)

  claim if succeeds {
    placing.reach_the_end(asked, result.areas, result.rows.sizes.size)
  }

  claim if succeeds { placing.autos_are_alone(asked, result.areas) }
  claim if succeeds and not @is_dense { placing.autos_are_in_order(asked, result.areas) }
  claim if succeeds {
    axis.is_lined_up(result.columns, @column_gap) and axis.is_lined_up(result.rows, @row_gap)
  }

  claim if succeeds {
    result.rects.size == items.size and @rects_cover_their_tracks(result)
  }

  claim if succeeds {
    any block: Area { @follows_gallery(gallery, block, items, result) }
  }

  claim if succeeds { @keeps_cards_above(gallery, asked, result.rects) }
  claim if succeeds and width is some(space) { result.columns.length() >= space }
  claim if succeeds and @max_rows is some(most) {
    result.rows.sizes.size <= max(most, max(@rows.size, @areas.size))
  }

  places = items.map(item => item.place)
  frame = @frame()
  cell = galleries.find_cell(gallery, frame, @columns)
  declared = galleries.declared_areas(places, frame, cell)
  columns = @divided_columns(gallery, cell, items, declared, width)
  column_count = columns.sizes.size - @columns.size + 1

  var row_tracks = copy @rows
  row_tracks.grow_to(frame.rows_holding(declared), @added_rows)
  cards = galleries.flow_cards(places, frame, cell, row_tracks.size, column_count)
  copies = List.filled(cards.row_count, row_tracks[cell.row])
  row_tracks.replace_range(cell.row, cell.end_row(), copies)

  block = Area { ..cell, rows: cards.row_count, columns: column_count }
  areas = galleries.finished_areas(places, declared, cards, block, row_tracks.size)
  proof galleries.finished_areas_are_right(
    areas, places, frame, declared, cards, block, row_tracks.size,
  )
  rows = lay_out_axis(row_tracks, @row_gap, height, height_demands(items, areas))

  layout = Layout { rects: rects_of(areas, columns, rows), areas, columns, rows }
  prove @has_gallery_in(gallery, block, asked, layout)
  prove @places_around(block, asked, layout)
  prove @follows_gallery(gallery, block, items, layout)
  proof cards_stay_above(self, gallery, block, asked, layout)
  layout
}

// Sizes the declared columns, and then divides the gallery's.
fn Grid.divided_columns(
  self,
  gallery: Gallery,
  cell: Area,
  items: [Item],
  declared: [Area],
  width: Length?,
) -> Axis {
  proved require cell.columns == 1 and @columns.get(cell.column) is some(:fraction(_))
  proved require declared.size == items.size and every i, area in declared {
    area.end_column() <= @columns.size and (area == cell or items[i].place is not :auto(_))
  }

  claim if succeeds {
    result.sizes.size >= @columns.size
      and axis.is_lined_up(result, @column_gap)
      and axis.is_rising(result)
  }

  claim if succeeds and width is some(space) { result.length() >= space }

  // The cards are all in one cell, so they count as the widest of them.
  var demands = width_demands(items, declared)
  demands.push(Demand { start: cell.column, end: cell.end_column(), length: gallery.least_width })
  var sizes = lay_out_axis(@columns, @column_gap, width, demands).sizes

  needs = items.filter_map(item => card_need(item))
  parts = dividing.divide(
    sizes[cell.column],
    @column_gap,
    gallery.least_width,
    gallery.max_columns,
    needs,
  )
  spec whole = sizes
  sizes.replace_range(cell.column, cell.end_column(), parts)
  proof dividing.spans_keep_their_lengths(whole, sizes, @column_gap, cell.column, 0, whole.size)

  // The grid is no wider than it was before the column was divided.
  axis.line_up(sizes, @column_gap) catch Overflow(_) { never }
}

fn card_need(item: Item) -> dividing.Need? {
  :auto(span) = item.place else return none
  dividing.Need { columns: span.columns, width: item.width }
}

// The gallery has the cells in `block`, and the layout keeps all its rules.
spec fn Grid.follows_gallery(
  self,
  gallery: Gallery,
  block: Area,
  items: [Item],
  layout: Layout,
) -> Bool {
  places = items.map(item => item.place)
  @has_gallery_in(gallery, block, places, layout) and @places_around(block, places, layout)
}

// The block starts in the one cell that has the gallery's name. Its other tracks are all that's
// added to the declared ones, but for the rows that positioned items reach.
spec fn Grid.has_gallery_in(
  self,
  gallery: Gallery,
  block: Area,
  places: [Place],
  layout: Layout,
) -> Bool {
  template.draws(template.picture_of(@areas), gallery.name, Area {
    row: block.row,
    column: block.column,
  })
    and layout.columns.sizes.size == @columns.size + block.columns - 1
    and layout.rows.sizes.size
      == placing.pinned_rows(places, max(@rows.size, @areas.size)) + block.rows - 1
}

spec fn Grid.places_around(self, block: Area, places: [Place], layout: Layout) -> Bool {
  picture = template.picture_of(@areas)
  galleries.cards_are_inside(places, layout.areas, block)
    and galleries.cards_are_first(places, layout.areas, block, @is_dense)
    and galleries.needs_its_rows(places, layout.areas, block)
    and template.is_well_formed(picture, @columns.size)
    and any names: Map<Text, Area> {
      template.has_names_of(names, picture)
        and galleries.others_are_as_declared(
          places, names, layout.areas, block, layout.rows.sizes.size,
        )
    }
}

// No card reaches down to an item that was declared in a row below the gallery.
spec fn Grid.keeps_cards_above(self, gallery: Gallery, places: [Place], rects: [Rect]) -> Bool {
  rects.size == places.size and every cell: Area {
    every i, place in places {
      if template.draws(template.picture_of(@areas), gallery.name, cell)
          and @starts_below(place, cell.row) {
        every j, card in rects {
          if places[j] is :auto(_) { card.y + card.height <= rects[i].y }
        }
      }
    }
  }
}

spec fn Grid.starts_below(self, place: Place, row: Int) -> Bool {
  match place {
    :auto(_) => false
    :at(area) | :at_to_end(area) => area.row > row
    :named(name) | :named_to_end(name) => any area: Area {
      template.draws(template.picture_of(@areas), name, area) and area.row > row
    }
  }
}

proof fn cards_stay_above(
  grid: Grid,
  gallery: Gallery,
  block: Area,
  places: [Place],
  layout: Layout,
) {
  require grid.has_gallery_in(gallery, block, places, layout),
    grid.places_around(block, places, layout)
  require grid.rects_cover_their_tracks(layout), axis.is_lined_up(layout.rows, grid.row_gap)
  claim grid.keeps_cards_above(gallery, places, layout.rects)

  spec picture = template.picture_of(grid.areas)
  prove every cell: Area {
    if template.draws(picture, gallery.name, cell) { cell.row == block.row }
  } by {
    template.draws_one_area(picture, gallery.name, cell, Area {
      row: block.row,
      column: block.column,
    })
  }

  prove every i, place in places {
    if grid.starts_below(place, block.row) { layout.areas[i].row >= block.end_row() }
  }
}
