// Lays out a grid that has a gallery. Its columns have to be sized before its cards can be placed.

part of gridtracks

fn Grid.lay_out_with(
  self,
  gallery: Gallery,
  items: [Item],
  width: Length?,
  height: Length?,
) -> Layout {
  spec asked = items.map(item => item.place)

  claim if succeeds {
    placing.reach_the_end(asked, result.areas, result.rows.sizes.size)
  }

  claim if succeeds { placing.autos_are_alone(asked, result.areas) }
  claim if succeeds and not @is_dense { placing.autos_are_in_order(asked, result.areas) }
  claim if succeeds {
    axis.is_lined_up(result.columns, @column_gap) and axis.is_lined_up(result.rows, @row_gap)
  }

  claim if succeeds {
    result.rects.size == items.size and @rects_cover_their_tracks(result)
  }

  claim if succeeds and width is some(space) { result.columns.length() >= space }
  claim if succeeds and @max_rows is some(most) {
    result.rows.sizes.size <= max(most, max(@rows.size, @areas.size))
  }

  places = items.map(item => item.place)
  frame = @frame()
  cell = galleries.find_cell(gallery, frame, @columns)
  declared = galleries.declared_areas(places, frame, cell)
  columns = @divided_columns(gallery, cell, items, declared, width)
  column_count = columns.sizes.size - @columns.size + 1

  var row_tracks = copy @rows
  row_tracks.grow_to(frame.rows_holding(declared), @added_rows)
  cards = galleries.flow_cards(places, frame, cell, row_tracks.size, column_count)
  copies = List.filled(cards.row_count, row_tracks[cell.row])
  row_tracks.replace_range(cell.row, cell.end_row(), copies)

  block = Area { ..cell, rows: cards.row_count, columns: column_count }
  areas = galleries.finished_areas(places, declared, cards, block, row_tracks.size)
  proof galleries.finished_areas_are_right(
    areas, places, frame, declared, cards, block, row_tracks.size,
  )
  rows = lay_out_axis(row_tracks, @row_gap, height, height_demands(items, areas))

  Layout { rects: rects_of(areas, columns, rows), areas, columns, rows }
}

// Sizes the declared columns, and then divides the gallery's.
fn Grid.divided_columns(
  self,
  gallery: Gallery,
  cell: Area,
  items: [Item],
  declared: [Area],
  width: Length?,
) -> Axis {
  proved require cell.columns == 1 and @columns.get(cell.column) is some(:fraction(_))
  proved require declared.size == items.size and every i, area in declared {
    area.end_column() <= @columns.size and (area == cell or items[i].place is not :auto(_))
  }

  claim if succeeds {
    result.sizes.size >= @columns.size
      and axis.is_lined_up(result, @column_gap)
      and axis.is_rising(result)
  }

  claim if succeeds and width is some(space) { result.length() >= space }

  // The cards are all in one cell, so they count as the widest of them.
  var demands = width_demands(items, declared)
  demands.push(Demand { start: cell.column, end: cell.end_column(), length: gallery.least_width })
  var sizes = lay_out_axis(@columns, @column_gap, width, demands).sizes

  needs = items.filter_map(item => card_need(item))
  parts = dividing.divide(
    sizes[cell.column],
    @column_gap,
    gallery.least_width,
    gallery.max_columns,
    needs,
  )
  spec whole = sizes
  sizes.replace_range(cell.column, cell.end_column(), parts)
  proof dividing.spans_keep_their_lengths(whole, sizes, @column_gap, cell.column, 0, whole.size)

  // The grid is no wider than it was before the column was divided.
  axis.line_up(sizes, @column_gap) catch Overflow(_) { never }
}

fn card_need(item: Item) -> dividing.Need? {
  :auto(span) = item.place else return none
  dividing.Need { columns: span.columns, width: item.width }
}
