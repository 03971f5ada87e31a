// Lays out a grid that has a gallery. Its columns have to be sized before its cards can be placed.

part of gridtracks

fn Grid.lay_out_with_gallery(
  self,
  gallery: Gallery,
  items: [Item],
  width: Length?,
  height: Length?,
) -> Layout {
  spec asked = items.map(item => item.place)

  proved require @gallery == gallery
  claim if succeeds {
    placing.reach_the_end(asked, result.areas, result.rows.sizes.size)
  }

  claim if succeeds { placing.autos_are_alone(asked, result.areas) }
  claim if succeeds and not @is_dense { placing.autos_are_in_order(asked, result.areas) }
  claim if succeeds {
    axis.is_lined_up(result.columns, @column_gap) and axis.is_lined_up(result.rows, @row_gap)
  }

  claim if succeeds {
    result.rects.size == items.size and @rects_cover_their_tracks(result)
  }

  claim if succeeds {
    any block: Area {
      @follows_gallery(gallery, block, items, width, height, result)
    }
  }

  claim if succeeds { @keeps_cards_above(gallery, asked, result.rects) }
  claim if succeeds and width is some(space) { result.columns.length() >= space }
  claim if succeeds and @max_rows is some(most) {
    result.rows.sizes.size <= max(most, @declared_rows())
  }

  claim if @is_valid(asked) and @is_modest(items, width, height) { succeeds }
  claim if fails problem {
    @has_problem(asked, problem) or (problem is :too_large and not @is_modest(items, width, height))
  }

  claim if fails problem { galleries.spares_cards(asked, problem) }
  claim if succeeds { @is_sound(asked) }
  claim if fails problem and @is_sound(asked) { problem is :too_many_rows(_) | :too_large }

  places = items.map(item => item.place)
  frame = @frame()
  proof sound_by_names(self, gallery, places, frame)
  cell = galleries.find_cell(gallery, frame, @columns)
  declared = galleries.declared_areas(places, frame, cell)
  columns = @divided_columns(gallery, cell, items, declared, width)
  column_count = columns.sizes.size - @columns.size + 1

  var row_tracks = @tracks_for_rows(frame.rows_holding(declared))
  cards = galleries.flow_cards(places, frame, cell, row_tracks.size, column_count)
  copies = List.filled(cards.row_count, row_tracks[cell.row])
  row_tracks.replace_range(cell.row, cell.end_row(), copies)

  block = Area { ..cell, rows: cards.row_count, columns: column_count }
  areas = galleries.finished_areas(places, declared, cards, block, row_tracks.size)
  proof galleries.finished_areas_are_right(
    areas, places, frame, declared, cards, block, row_tracks.size,
  )
  prove row_tracks == @finished_rows(block, row_tracks.size)
  prove if @is_modest(items, width, height) {
    size_rules.are_modest(row_tracks, height, heights_of(items, areas))
      and row_tracks.size <= modest_track_count
  }

  rows = lay_out_axis(row_tracks, @row_gap, height, height_demands(items, areas))

  layout = Layout { rects: rects_of(areas, columns, rows), areas, columns, rows }
  prove @rects_cover_their_tracks(layout)
  prove @has_gallery_in(gallery, block, asked, layout)
  prove @places_around(block, asked, layout)
  prove declared == declared_cells(asked, frame.names, block)
  prove @sizes_rows(block, items, height, layout)
  proof content_is_held(self, block, items, declared, layout)
  prove @follows_gallery(gallery, block, items, width, height, layout)
  proof cards_stay_above(self, gallery, block, asked, layout)
  layout
}

// Sizes the declared columns, and then divides the gallery's.
fn Grid.divided_columns(
  self,
  gallery: Gallery,
  cell: Area,
  items: [Item],
  declared: [Area],
  width: Length?,
) -> Axis {
  proved require cell.columns == 1 and @columns.get(cell.column) is some(:fraction(_))
  proved require declared.size == items.size and every i, area in declared {
    area.end_column() <= @columns.size and (area == cell or items[i].place is not :auto(_))
  }

  claim if succeeds {
    result.sizes.size >= @columns.size
      and axis.is_lined_up(result, @column_gap)
      and axis.is_rising(result)
  }

  claim if succeeds and width is some(space) { result.length() >= space }
  claim if succeeds {
    @sizes_columns(gallery, cell.column, items, declared, width, result.sizes)
  }

  claim if succeeds { @holds_widths(cell.column, items, declared, result.sizes) }
  claim if fails problem { problem is :too_large }
  claim if gallery.least_width <= modest_length and @is_modest(items, width, none) { succeeds }

  // The cards are all in one cell, so they count as the widest of them.
  var demands = width_demands(items, declared)
  demands.push(Demand { start: cell.column, end: cell.end_column(), length: gallery.least_width })
  var sizes = lay_out_axis(@columns, @column_gap, width, demands).sizes

  cards = items.filter_map(item => as_card(item))
  parts = dividing.divide(
    sizes[cell.column],
    @column_gap,
    gallery.least_width,
    gallery.max_columns,
    cards,
  )
  spec whole = sizes
  spec equal = parts
  sizes.replace_range(cell.column, cell.end_column(), parts)
  proof dividing.spans_keep_their_lengths(whole, sizes, @column_gap, cell.column, 0, whole.size)
  prove are_as_many_as_fit(equal, whole[cell.column], @column_gap, gallery, items)

  proof widths_are_held(self, cell.column, items, declared, whole, sizes)

  // The grid is no wider than it was before the column was divided.
  axis.line_up(sizes, @column_gap) catch Overflow(_) { never }
}

fn as_card(item: Item) -> dividing.Card? {
  :auto(span) = item.place else return none
  dividing.Card { columns: span.columns, width: item.width }
}
