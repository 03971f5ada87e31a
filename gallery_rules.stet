// The rules that a grid with a gallery has to keep. Only claims use these, and none of them runs.

part of gridtracks

// The gallery has the cells in `block`, and the layout keeps all its rules.
spec fn Grid.follows_gallery(
  self,
  gallery: Gallery,
  block: Area,
  items: [Item],
  width: Length?,
  height: Length?,
  layout: Layout,
) -> Bool {
  places = items.map(item => item.place)
  @has_gallery_in(gallery, block, places, layout)
    and @places_around(block, places, layout)
    and template.read_areas(@areas, @columns.size) returns names
    and @sizes_columns(
      gallery,
      block.column,
      items,
      declared_cells(places, names, block),
      width,
      layout.columns.sizes,
    )
    and @sizes_rows(block, items, height, layout)
    and @holds_content_around(block, items, layout)
}

// The block starts in the one cell that has the gallery's name. Its other tracks are all that's
// added to the declared ones, but for the rows that positioned items reach.
spec fn Grid.has_gallery_in(
  self,
  gallery: Gallery,
  block: Area,
  places: [Place],
  layout: Layout,
) -> Bool {
  template.draws(template.picture_of(@areas), gallery.name, Area {
    row: block.row,
    column: block.column,
  })
    and layout.columns.sizes.size == @columns.size + block.columns - 1
    and layout.rows.sizes.size == placing.pinned_rows(places, @declared_rows()) + block.rows - 1
}

spec fn Grid.places_around(self, block: Area, places: [Place], layout: Layout) -> Bool {
  picture = template.picture_of(@areas)
  galleries.cards_are_inside(places, layout.areas, block)
    and galleries.cards_are_first(places, layout.areas, block, @is_dense)
    and galleries.needs_its_rows(places, layout.areas, block)
    and template.is_well_formed(picture, @columns.size)
    and any names: Map<Text, Area> {
      template.has_names_of(names, picture)
        and galleries.others_are_as_declared(
          places, names, layout.areas, block, layout.rows.sizes.size,
        )
    }
}

// Each item's cells in the declared grid, where every card is in the gallery's cell.
spec fn declared_cells(places: [Place], names: Map<Text, Area>, block: Area) -> [Area] {
  places.map(place => placing.asked_area(place, names)
    else Area { row: block.row, column: block.column })
}

// The `whole` columns are sized by the rules of a plain grid, with the least width as content. Then
// column `at` is divided.
spec fn Grid.sizes_columns(
  self,
  gallery: Gallery,
  at: Size,
  items: [Item],
  declared: [Area],
  width: Length?,
  sizes: [Length],
) -> Bool {
  demands =
    widths_of(items, declared) + [Demand { start: at, end: at + 1, length: gallery.least_width }]
  any whole: List<Length> {
    size_rules.keeps_fixed(@columns, whole)
      and size_rules.are_right(@columns, whole, @column_gap, width, demands)
      and dividing.is_divided(whole, sizes, @column_gap, at)
      and are_as_many_as_fit(
        sizes[at..at + sizes.size - whole.size + 1],
        whole[at],
        @column_gap,
        gallery,
        items,
      )
  }
}

// The gallery's columns are equal, none is under the least width, and no more would fit.
spec fn are_as_many_as_fit(
  parts: [Length],
  width: Int,
  gap: Int,
  gallery: Gallery,
  items: [Item],
) -> Bool {
  dividing.are_equal(parts)
    and (every part in parts { part >= gallery.least_width })
    and parts.size <= gallery.max_columns
    and every count in 1..=gallery.max_columns {
      (count <= parts.size) == cards_fit(count, width, gap, gallery, items)
    }
}

spec fn cards_fit(count: Int, width: Int, gap: Int, gallery: Gallery, items: [Item]) -> Bool {
  dividing.fits(count, width, gap, 1, gallery.least_width) and every item in items {
    if item.place is :auto(span) { dividing.fits(count, width, gap, span.columns, item.width) }
  }
}

// Each row is the kind of track that it comes from, and is sized by the rules of a plain grid.
spec fn Grid.sizes_rows(self, block: Area, items: [Item], height: Length?, layout: Layout) -> Bool {
  sizes = layout.rows.sizes
  tracks = @finished_rows(block, sizes.size)
  size_rules.keeps_fixed(tracks, sizes)
    and size_rules.are_right(tracks, sizes, @row_gap, height, heights_of(items, layout.areas))
    and if height is some(space) and (any track in tracks { track is :fraction(_) }) {
      layout.rows.length() >= space
    }
}

spec fn Grid.finished_rows(self, block: Area, count: Int) -> [Track] {
  range_list(0, count).map(row => @finished_row(block, row))
}

spec fn Grid.finished_row(self, block: Area, row: Int) -> Track {
  @row_track(galleries.origin(row, block.row, block.rows))
}

// Each rectangle is as wide and as tall as its content, unless all its tracks that way are fixed.
spec fn Grid.holds_content_around(self, block: Area, items: [Item], layout: Layout) -> Bool {
  layout.rects.size == items.size == layout.areas.size and every i, area in layout.areas {
    (layout.rects[i].width >= items[i].width or every column in area.column..area.end_column() {
      @columns.get(galleries.origin(column, block.column, block.columns)) is some(:fixed(_))
    })
      and (layout.rects[i].height >= items[i].height
        or every row in area.row..area.end_row() { @finished_row(block, row) is :fixed(_) })
  }
}

// Each card fits wherever in the gallery it starts, and each other item in its finished columns.
spec fn Grid.holds_widths(
  self,
  at: Size,
  items: [Item],
  declared: [Area],
  sizes: [Length],
) -> Bool {
  count = sizes.size - @columns.size + 1
  declared.size == items.size and every i, area in declared {
    if items[i].place is :auto(span) {
      every start in at..=at + count - min(span.columns, count) {
        span_length(sizes, @column_gap, start, start + min(span.columns, count)) >= items[i].width
      }
    } else {
      span_length(
        sizes,
        @column_gap,
        dividing.finished_line(area.column, at, count),
        dividing.finished_line(area.end_column(), at, count),
      ) >= items[i].width
        or every column in area.column..area.end_column() {
          @columns.get(column) is some(:fixed(_))
        }
    }
  }
}

// No card reaches down to an item that was declared in a row below the gallery.
spec fn Grid.keeps_cards_above(self, gallery: Gallery, places: [Place], rects: [Rect]) -> Bool {
  rects.size == places.size and every cell: Area {
    every i, place in places {
      if template.draws(template.picture_of(@areas), gallery.name, cell)
          and @starts_below(place, cell.row) {
        every j, card in rects {
          if places[j] is :auto(_) { card.y + card.height <= rects[i].y }
        }
      }
    }
  }
}

spec fn Grid.starts_below(self, place: Place, row: Int) -> Bool {
  match place {
    :auto(_) => false
    :at(area) | :at_to_end(area) => area.row > row
    :named(name) | :named_to_end(name) => any area: Area {
      template.draws(template.picture_of(@areas), name, area) and area.row > row
    }
  }
}

// The gallery's name is on one cell of a fractional column, which no other item would cover.
spec fn Grid.has_cell_for(self, gallery: Gallery, places: [Place]) -> Bool {
  picture = template.picture_of(@areas)
  any cell: Area {
    template.draws(picture, gallery.name, cell)
      and cell.rows == 1
      and cell.columns == 1
      and @columns.get(cell.column) is some(:fraction(_))
      and every place in places {
        match place {
          :auto(_) => true
          :at(area) | :at_to_end(area) => not galleries.would_cover(place, area, cell)
          :named(name) | :named_to_end(name) => every area: Area {
            if template.draws(picture, name, area) { not galleries.would_cover(place, area, cell) }
          }
        }
      }
  }
}

spec fn Grid.has_gallery_problem(
  self,
  gallery: Gallery,
  places: [Place],
  problem: Problem,
) -> Bool {
  template.read_areas(@areas, @columns.size) returns names
    and (galleries.is_bad_cell(gallery, names, @columns, problem)
      or (names.get(gallery.name) is some(cell)
        and galleries.is_covered(places, names, cell, problem)))
}
