// What more than one file of tests uses. It's an ordinary module, so that the scripts in test/ can
// import it too.

import gridtracks { Area, Grid, Item, Length, Rect, Track }

pub type Extent = Int where 1 <= it <= 3
pub type Extra = Int where 0 <= it <= 5

// A track for a test to draw. A `Track` drawn directly could have any length or weight, and would
// seldom be near enough to another's for rounding to matter.
pub type Sizing = fixed(u8) | fit | even | light(Extra) | heavy(u8)

// A test that needs smaller tracks gives limits, and what's drawn wraps around to stay inside them.
pub fn Sizing.track(self, most_fixed: Int = 255, most_weight: Int = 355) -> Track {
  weight = match self {
    :fixed(size) => return :fixed(size % (most_fixed + 1))
    :fit => return :fit
    :even => 1
    :light(extra) => 1 + extra
    :heavy(extra) => 100 + Int(extra)
  }

  :fraction(1 + (weight - 1) % most_weight)
}

pub fn even_columns(count: Size) -> Grid { Grid { columns: List.filled(count, Track.fraction(1)) } }

// An item in the first row that covers these two columns and those between them.
pub fn across(from: Size, to: Size, width: Length) -> Item {
  area = Area { row: 0, column: min(from, to), columns: (from - to).abs() + 1 }
  Item { place: :at(area), width }
}

// The sizes of the columns, in this space.
pub fn widths(grid: Grid, items: [Item], space: Length) -> List<Length> {
  grid.lay_out(items, width: space).columns.sizes
}

pub fn rect(x: Length, y: Length, width: Length, height: Length) -> Rect {
  Rect { x, y, width, height }
}

// The row and column where each area starts.
pub fn corners(areas: [Area]) -> List<(Int, Int)> { areas.map(area => (area.row, area.column)) }

// The row and column of each of the area's cells.
pub fn cells_of(area: Area) -> List<(Int, Int)> {
  List.filled_by(
    area.rows * area.columns,
    i => (area.row + i / area.columns, area.column + i % area.columns),
  )
}
