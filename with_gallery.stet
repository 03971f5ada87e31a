// Lays out a grid that has a gallery. Its columns have to be sized before its cards can be placed.

part of gridtracks

fn Grid.lay_out_with(
  self,
  gallery: Gallery,
  items: [Item],
  width: Length?,
  height: Length?,
) -> Layout {
  spec asked = items.map(item => item.place)

  proved require @gallery == gallery
  claim if succeeds {
    placing.reach_the_end(asked, result.areas, result.rows.sizes.size)
  }

  claim if succeeds { placing.autos_are_alone(asked, result.areas) }
  claim if succeeds and not @is_dense { placing.autos_are_in_order(asked, result.areas) }
  claim if succeeds {
    axis.is_lined_up(result.columns, @column_gap) and axis.is_lined_up(result.rows, @row_gap)
  }

  claim if succeeds {
    result.rects.size == items.size and @rects_cover_their_tracks(result)
  }

  claim if succeeds {
    any block: Area {
      @follows_gallery(gallery, block, items, width, height, result)
    }
  }

  claim if succeeds { @keeps_cards_above(gallery, asked, result.rects) }
  claim if succeeds and width is some(space) { result.columns.length() >= space }
  claim if succeeds and @max_rows is some(most) {
    result.rows.sizes.size <= max(most, max(@rows.size, @areas.size))
  }

  claim if @is_valid(asked) and @is_modest(items, width, height) { succeeds }
  claim if fails problem {
    @has_problem(asked, problem) or (problem is :too_large and not @is_modest(items, width, height))
  }

  claim if fails problem { galleries.spares_cards(asked, problem) }
  claim if succeeds { @is_sound(asked) }
  claim if fails problem and @is_sound(asked) { problem is :too_many_rows(_) | :too_large }

  places = items.map(item => item.place)
  frame = @frame()
  proof sound_by_names(self, gallery, places, frame)
  cell = galleries.find_cell(gallery, frame, @columns)
  declared = galleries.declared_areas(places, frame, cell)
  columns = @divided_columns(gallery, cell, items, declared, width)
  column_count = columns.sizes.size - @columns.size + 1

  var row_tracks = copy @rows
  row_tracks.grow_to(frame.rows_holding(declared), @added_rows)
  cards = galleries.flow_cards(places, frame, cell, row_tracks.size, column_count)
  copies = List.filled(cards.row_count, row_tracks[cell.row])
  row_tracks.replace_range(cell.row, cell.end_row(), copies)

  block = Area { ..cell, rows: cards.row_count, columns: column_count }
  areas = galleries.finished_areas(places, declared, cards, block, row_tracks.size)
  proof galleries.finished_areas_are_right(
    areas, places, frame, declared, cards, block, row_tracks.size,
  )
  prove row_tracks == @finished_rows(block, row_tracks.size)
  prove if @is_modest(items, width, height) {
    size_rules.are_modest(row_tracks, height, heights_of(items, areas))
      and row_tracks.size <= modest_track_count
  }

  rows = lay_out_axis(row_tracks, @row_gap, height, height_demands(items, areas))

  layout = Layout { rects: rects_of(areas, columns, rows), areas, columns, rows }
  prove @rects_cover_their_tracks(layout)
  prove @has_gallery_in(gallery, block, asked, layout)
  prove @places_around(block, asked, layout)
  prove declared == declared_cells(asked, frame.names, block)
  prove @sizes_rows(block, items, height, layout)
  proof content_is_held(self, block, items, declared, layout)
  prove @follows_gallery(gallery, block, items, width, height, layout)
  proof cards_stay_above(self, gallery, block, asked, layout)
  layout
}

// Sizes the declared columns, and then divides the gallery's.
fn Grid.divided_columns(
  self,
  gallery: Gallery,
  cell: Area,
  items: [Item],
  declared: [Area],
  width: Length?,
) -> Axis {
  proved require cell.columns == 1 and @columns.get(cell.column) is some(:fraction(_))
  proved require declared.size == items.size and every i, area in declared {
    area.end_column() <= @columns.size and (area == cell or items[i].place is not :auto(_))
  }

  claim if succeeds {
    result.sizes.size >= @columns.size
      and axis.is_lined_up(result, @column_gap)
      and axis.is_rising(result)
  }

  claim if succeeds and width is some(space) { result.length() >= space }
  claim if succeeds {
    @sizes_columns(gallery, cell.column, items, declared, width, result.sizes)
  }

  claim if succeeds { @holds_widths(cell.column, items, declared, result.sizes) }
  claim if fails problem { problem is :too_large }
  claim if gallery.least_width <= modest_length and @is_modest(items, width, none) { succeeds }

  // The cards are all in one cell, so they count as the widest of them.
  var demands = width_demands(items, declared)
  demands.push(Demand { start: cell.column, end: cell.end_column(), length: gallery.least_width })
  var sizes = lay_out_axis(@columns, @column_gap, width, demands).sizes

  cards = items.filter_map(item => as_card(item))
  parts = dividing.divide(
    sizes[cell.column],
    @column_gap,
    gallery.least_width,
    gallery.max_columns,
    cards,
  )
  spec whole = sizes
  spec equal = parts
  sizes.replace_range(cell.column, cell.end_column(), parts)
  proof dividing.spans_keep_their_lengths(whole, sizes, @column_gap, cell.column, 0, whole.size)
  prove are_as_many_as_fit(equal, whole[cell.column], @column_gap, gallery, items)

  proof widths_are_held(self, cell.column, items, declared, whole, sizes)

  // The grid is no wider than it was before the column was divided.
  axis.line_up(sizes, @column_gap) catch Overflow(_) { never }
}

fn as_card(item: Item) -> dividing.Card? {
  :auto(span) = item.place else return none
  dividing.Card { columns: span.columns, width: item.width }
}

// The gallery has the cells in `block`, and the layout keeps all its rules.
spec fn Grid.follows_gallery(
  self,
  gallery: Gallery,
  block: Area,
  items: [Item],
  width: Length?,
  height: Length?,
  layout: Layout,
) -> Bool {
  places = items.map(item => item.place)
  @has_gallery_in(gallery, block, places, layout)
    and @places_around(block, places, layout)
    and template.read_areas(@areas, @columns.size) returns names
    and @sizes_columns(
      gallery,
      block.column,
      items,
      declared_cells(places, names, block),
      width,
      layout.columns.sizes,
    )
    and @sizes_rows(block, items, height, layout)
    and @holds_content_around(block, items, layout)
}

// The block starts in the one cell that has the gallery's name. Its other tracks are all that's
// added to the declared ones, but for the rows that positioned items reach.
spec fn Grid.has_gallery_in(
  self,
  gallery: Gallery,
  block: Area,
  places: [Place],
  layout: Layout,
) -> Bool {
  template.draws(template.picture_of(@areas), gallery.name, Area {
    row: block.row,
    column: block.column,
  })
    and layout.columns.sizes.size == @columns.size + block.columns - 1
    and layout.rows.sizes.size
      == placing.pinned_rows(places, max(@rows.size, @areas.size)) + block.rows - 1
}

spec fn Grid.places_around(self, block: Area, places: [Place], layout: Layout) -> Bool {
  picture = template.picture_of(@areas)
  galleries.cards_are_inside(places, layout.areas, block)
    and galleries.cards_are_first(places, layout.areas, block, @is_dense)
    and galleries.needs_its_rows(places, layout.areas, block)
    and template.is_well_formed(picture, @columns.size)
    and any names: Map<Text, Area> {
      template.has_names_of(names, picture)
        and galleries.others_are_as_declared(
          places, names, layout.areas, block, layout.rows.sizes.size,
        )
    }
}

// Each item's cells in the declared grid, where every card is in the gallery's cell.
spec fn declared_cells(places: [Place], names: Map<Text, Area>, block: Area) -> [Area] {
  places.map(place => placing.asked_area(place, names)
    else Area { row: block.row, column: block.column })
}

// The `whole` columns are sized by the rules of a plain grid, with the least width as content. Then
// column `at` is divided.
spec fn Grid.sizes_columns(
  self,
  gallery: Gallery,
  at: Size,
  items: [Item],
  declared: [Area],
  width: Length?,
  sizes: [Length],
) -> Bool {
  demands =
    widths_of(items, declared) + [Demand { start: at, end: at + 1, length: gallery.least_width }]
  any whole: List<Length> {
    size_rules.keeps_fixed(@columns, whole)
      and size_rules.are_right(@columns, whole, @column_gap, width, demands)
      and dividing.is_divided(whole, sizes, @column_gap, at)
      and are_as_many_as_fit(
        sizes[at..at + sizes.size - whole.size + 1],
        whole[at],
        @column_gap,
        gallery,
        items,
      )
  }
}

// The gallery's columns are equal, none is under the least width, and no more would fit.
spec fn are_as_many_as_fit(
  parts: [Length],
  width: Int,
  gap: Int,
  gallery: Gallery,
  items: [Item],
) -> Bool {
  dividing.are_equal(parts)
    and (every part in parts { part >= gallery.least_width })
    and parts.size <= gallery.max_columns
    and every count in 1..=gallery.max_columns {
      (count <= parts.size) == cards_fit(count, width, gap, gallery, items)
    }
}

spec fn cards_fit(count: Int, width: Int, gap: Int, gallery: Gallery, items: [Item]) -> Bool {
  dividing.fits(count, width, gap, 1, gallery.least_width) and every item in items {
    if item.place is :auto(span) { dividing.fits(count, width, gap, span.columns, item.width) }
  }
}

// Each row is the kind of track that it comes from, and is sized by the rules of a plain grid.
spec fn Grid.sizes_rows(self, block: Area, items: [Item], height: Length?, layout: Layout) -> Bool {
  sizes = layout.rows.sizes
  tracks = @finished_rows(block, sizes.size)
  size_rules.keeps_fixed(tracks, sizes)
    and size_rules.are_right(tracks, sizes, @row_gap, height, heights_of(items, layout.areas))
    and if height is some(space) and (any track in tracks { track is :fraction(_) }) {
      layout.rows.length() >= space
    }
}

spec fn Grid.finished_rows(self, block: Area, count: Int) -> [Track] {
  range_list(0, count).map(row => @finished_row(block, row))
}

spec fn Grid.finished_row(self, block: Area, row: Int) -> Track {
  @rows.get(galleries.origin(row, block.row, block.rows)) else @added_rows
}

// Each rectangle is as wide and as tall as its content, unless all its tracks that way are fixed.
spec fn Grid.holds_content_around(self, block: Area, items: [Item], layout: Layout) -> Bool {
  layout.rects.size == items.size == layout.areas.size and every i, area in layout.areas {
    (layout.rects[i].width >= items[i].width or every column in area.column..area.end_column() {
      @columns.get(galleries.origin(column, block.column, block.columns)) is some(:fixed(_))
    })
      and (layout.rects[i].height >= items[i].height
        or every row in area.row..area.end_row() { @finished_row(block, row) is :fixed(_) })
  }
}

// Each card fits wherever in the gallery it starts, and each other item in its finished columns.
spec fn Grid.holds_widths(
  self,
  at: Size,
  items: [Item],
  declared: [Area],
  sizes: [Length],
) -> Bool {
  count = sizes.size - @columns.size + 1
  declared.size == items.size and every i, area in declared {
    if items[i].place is :auto(span) {
      every start in at..=at + count - min(span.columns, count) {
        span_length(sizes, @column_gap, start, start + min(span.columns, count)) >= items[i].width
      }
    } else {
      span_length(
        sizes,
        @column_gap,
        dividing.finished_line(area.column, at, count),
        dividing.finished_line(area.end_column(), at, count),
      ) >= items[i].width
        or every column in area.column..area.end_column() {
          @columns.get(column) is some(:fixed(_))
        }
    }
  }
}

// No card reaches down to an item that was declared in a row below the gallery.
spec fn Grid.keeps_cards_above(self, gallery: Gallery, places: [Place], rects: [Rect]) -> Bool {
  rects.size == places.size and every cell: Area {
    every i, place in places {
      if template.draws(template.picture_of(@areas), gallery.name, cell)
          and @starts_below(place, cell.row) {
        every j, card in rects {
          if places[j] is :auto(_) { card.y + card.height <= rects[i].y }
        }
      }
    }
  }
}

spec fn Grid.starts_below(self, place: Place, row: Int) -> Bool {
  match place {
    :auto(_) => false
    :at(area) | :at_to_end(area) => area.row > row
    :named(name) | :named_to_end(name) => any area: Area {
      template.draws(template.picture_of(@areas), name, area) and area.row > row
    }
  }
}

// The gallery's name is on one cell of a fractional column, which no other item would cover.
spec fn Grid.has_cell_for(self, gallery: Gallery, places: [Place]) -> Bool {
  picture = template.picture_of(@areas)
  any cell: Area {
    template.draws(picture, gallery.name, cell)
      and cell.rows == 1
      and cell.columns == 1
      and @columns.get(cell.column) is some(:fraction(_))
      and every place in places {
        match place {
          :auto(_) => true
          :at(area) | :at_to_end(area) => not galleries.would_cover(place, area, cell)
          :named(name) | :named_to_end(name) => every area: Area {
            if template.draws(picture, name, area) { not galleries.would_cover(place, area, cell) }
          }
        }
      }
  }
}

spec fn Grid.has_gallery_problem(
  self,
  gallery: Gallery,
  places: [Place],
  problem: Problem,
) -> Bool {
  template.read_areas(@areas, @columns.size) returns names
    and (galleries.is_bad_cell(gallery, names, @columns, problem)
      or (names.get(gallery.name) is some(cell)
        and galleries.is_covered(places, names, cell, problem)))
}

// Once the picture is read, its names say whether the grid is sound.
proof fn sound_by_names(grid: Grid, gallery: Gallery, places: [Place], frame: placing.Frame) {
  spec picture = template.picture_of(grid.areas)

  require grid.gallery == gallery, frame.holds_its_names(), frame.column_count == grid.columns.size
  require template.is_well_formed(picture, grid.columns.size),
    template.has_names_of(frame.names, picture)

  claim grid.is_sound(places)
    == (frame.names.get(gallery.name) is some(cell)
      and cell.rows == 1
      and cell.columns == 1
      and grid.columns.get(cell.column) is some(:fraction(_))
      and every place in places {
        place is :auto(_)
          or (placing.asked_area(place, frame.names) is some(area)
            and area.end_column() <= grid.columns.size
            and not galleries.would_cover(place, area, cell))
      })
}

proof fn cards_stay_above(
  grid: Grid,
  gallery: Gallery,
  block: Area,
  places: [Place],
  layout: Layout,
) {
  require grid.has_gallery_in(gallery, block, places, layout),
    grid.places_around(block, places, layout)
  require grid.rects_cover_their_tracks(layout), axis.is_lined_up(layout.rows, grid.row_gap)
  claim grid.keeps_cards_above(gallery, places, layout.rects)

  spec picture = template.picture_of(grid.areas)
  prove every cell: Area {
    if template.draws(picture, gallery.name, cell) { cell.row == block.row }
  }

  prove every i, place in places {
    if grid.starts_below(place, block.row) { layout.areas[i].row >= block.end_row() }
  }
}

proof fn widths_are_held(
  grid: Grid,
  at: Size,
  items: [Item],
  declared: [Area],
  whole: [Length],
  sizes: [Length],
) {
  spec gap = grid.column_gap
  spec count = sizes.size - whole.size + 1

  require dividing.is_divided(whole, sizes, gap, at),
    whole.size == grid.columns.size,
    declared.size == items.size
  require every demand in widths_of(items, declared) {
    size_rules.is_met(grid.columns, whole, gap, demand)
  }

  require every item in items {
    if as_card(item) is some(card) { dividing.is_held_anywhere(sizes[at..at + count], gap, card) }
  }

  claim grid.holds_widths(at, items, declared, sizes)

  prove every i, area in declared {
    size_rules.is_met(grid.columns, whole, gap, widths_of(items, declared)[i])
      and span_length(
        sizes,
        gap,
        dividing.finished_line(area.column, at, count),
        dividing.finished_line(area.end_column(), at, count),
      ) == span_length(whole, gap, area.column, area.end_column())
  } by {
    dividing.spans_keep_their_lengths(whole, sizes, gap, at, area.column, area.end_column())
  }
}

proof fn content_is_held(grid: Grid, block: Area, items: [Item], declared: [Area], layout: Layout) {
  spec places = items.map(item => item.place)

  require grid.rects_cover_their_tracks(layout),
    layout.columns.sizes.size == grid.columns.size + block.columns - 1
  require grid.holds_widths(block.column, items, declared, layout.columns.sizes)
  require galleries.cards_are_inside(places, layout.areas, block)
  require every i, place in places {
    place is :auto(_)
      or galleries.is_expanded(layout.areas[i], declared[i], place, block, layout.rows.sizes.size)
  }

  require every demand in heights_of(items, layout.areas) {
    size_rules.is_met(
      grid.finished_rows(block, layout.rows.sizes.size),
      layout.rows.sizes,
      grid.row_gap,
      demand,
    )
  }

  claim grid.holds_content_around(block, items, layout)
}
