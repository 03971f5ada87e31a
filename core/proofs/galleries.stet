// Carries what's proved of the cards, as a grid of their own, over to the finished grid.

part of galleries

// These are the indexes of the automatic items, in order.
spec fn are_cards_of(places: [Place], items: [Size]) -> Bool {
  (every item in items { places.get(item) is some(:auto(_)) })
    and (every later in 0..items.size {
      every card in 0..later { items[card] < items[later] }
    })
    and every item, place in places {
      if place is :auto(_) { items.has(item) }
    }
}

pub spec fn Cards.are_for(self, places: [Place], column_count: Int, is_dense: Bool) -> Bool {
  are_cards_of(places, @items)
    and @areas.size == @items.size
    and (every card, area in @areas {
      is_narrowed(area.rows, area.columns, places[@items[card]], column_count)
        and keeps_column(area.column, area.columns, places[@items[card]], column_count)
        and area.end_column() <= column_count
        and area.end_row() <= @row_count
    })
    and (@row_count == 1 or any area in @areas { area.end_row() == @row_count })
    and (every i, area in @areas {
      every j, other in @areas { i == j or not area.overlaps(other) }
    })
    and (is_dense or every j, later in @areas {
      every i in 0..j { @areas[i].starts_before(later) }
    })
    and @leave_no_hole(places, column_count, is_dense)
}

spec fn Cards.leave_no_hole(self, places: [Place], column_count: Int, is_dense: Bool) -> Bool {
  are_cards_of(places, @items) and @areas.size == @items.size and every card, area in @areas {
    every hole: Area {
      if may_move(places[@items[card]], area, hole)
          and hole.rows == area.rows
          and hole.columns == area.columns
          and hole.end_column() <= column_count
          and hole.starts_before(area)
          and (is_dense or every j in 0..card { @areas[j].starts_before(hole) }) {
        any j in 0..card { hole.overlaps(@areas[j]) }
      }
    }
  }
}

spec fn is_moved(area: Area, inside: Area, block: Area) -> Bool {
  area.row == block.row + inside.row
    and area.column == block.column + inside.column
    and area.rows == inside.rows
    and area.columns == inside.columns
}

pub spec fn is_expanded(
  area: Area,
  declared: Area,
  place: Place,
  block: Area,
  row_count: Int,
) -> Bool {
  area.row == finished_line(declared.row, block.row, block.rows)
    and area.column == finished_line(declared.column, block.column, block.columns)
    and area.end_column() == finished_line(declared.end_column(), block.column, block.columns)
    and area.end_row()
      == if place.runs_to_end() {
        row_count
      } else {
        finished_line(declared.end_row(), block.row, block.rows)
      }
}

pub spec fn are_finished(
  areas: [Area],
  places: [Place],
  declared: [Area],
  cards: Cards,
  block: Area,
  row_count: Int,
) -> Bool {
  areas.size == places.size == declared.size
    and cards.items.size == cards.areas.size
    and (every i, place in places {
      place is :auto(_) or is_expanded(areas[i], declared[i], place, block, row_count)
    })
    and every card, item in cards.items {
      item < areas.size and is_moved(areas[item], cards.areas[card], block)
    }
}

pub proof fn finished_areas_are_right(
  areas: [Area],
  places: [Place],
  frame: Frame,
  declared: [Area],
  cards: Cards,
  block: Area,
  row_count: Int,
) {
  require are_declared(places, frame, Area { row: block.row, column: block.column }, declared)
  require cards.are_for(places, block.columns, frame.is_dense), cards.row_count == block.rows
  require are_finished(areas, places, declared, cards, block, row_count),
    block.end_row() <= row_count
  claim cards_are_inside(places, areas, block)
  claim needs_its_rows(places, areas, block)
  claim others_are_as_declared(places, frame.names, areas, block, row_count)
  claim placing.reach_the_end(places, areas, row_count)
  claim placing.autos_are_alone(places, areas)
  claim frame.is_dense or placing.autos_are_in_order(places, areas)
  claim cards_are_first(places, areas, block, frame.is_dense)

  // No other item covers the gallery's cell, so none lies on the block that it becomes.
  prove every i, area in areas { places[i] is :auto(_) or not block.overlaps(area) }

  // A hole in the block would be a hole in the cards' own grid.
  prove every card, item in cards.items {
    every hole: Area {
      if may_move(places[item], areas[item], hole)
          and is_earlier_choice(hole, areas[item], block)
          and (frame.is_dense or placing.follows_autos(hole, places, areas[..item])) {
        any j in 0..item { places[j] is :auto(_) and hole.overlaps(areas[j]) }
      }
    }
  } by {
    spec inside = Area { ..hole, row: hole.row - block.row, column: hole.column - block.column }
    prove inside.starts_before(cards.areas[card])
  }
}
