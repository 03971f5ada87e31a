// Gives every item its cells, in a grid that has a gallery.
//
// In the grid as it was declared, the gallery is one cell. In the finished grid it's a block of
// cells, which starts in the same row and column.

import ./cells { Area, Count }
import ./dividing { Width }
import ./placing { Frame, Place }
import ./problem { Problem }
import ./sizing { Track }

// A cell of the picture that holds all the automatic items, which are its cards. It's divided into
// as many columns as fit, and its row is repeated as often as the cards need.
pub data Gallery { name: Text, least_width: Width, max_columns: Count = 1000 }

// Finds the gallery's cell in the declared grid.
pub fn Gallery.find_cell(self, frame: Frame, columns: [Track]) -> Area {
  proved require frame.holds_its_names() and frame.column_count == columns.size

  cell = frame.names.get(@name) else fail Problem.unknown_gallery(@name)
  if cell.rows > 1 or cell.columns > 1 { fail Problem.gallery_not_one_cell(@name) }
  if columns[cell.column] is not :fraction(_) {
    fail Problem.gallery_not_in_fraction(@name, cell.column)
  }

  cell
}

// Returns each item's cells in the declared grid, where every card is in the gallery's cell. An
// item that runs to the end isn't stretched yet.
pub fn declared_areas(places: [Place], frame: Frame, cell: Area) -> List<Area> {
  var areas = List<Area>()
  for item, place in places {
    pinned = frame.pinned_area(place, item)
    if pinned is some(area) and covers(area, place.runs_to_end(), cell) {
      fail Problem.covers_gallery(item)
    }

    areas.push(pinned else cell)
  }

  areas
}

fn covers(area: Area, runs_to_end: Bool, cell: Area) -> Bool {
  area.column <= cell.column < area.end_column()
    and area.row <= cell.row
    and (runs_to_end or cell.row < area.end_row())
}
