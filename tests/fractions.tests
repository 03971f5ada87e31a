// Checks how large fractions come out under spanning items, against shares that aren't rounded.

import gridtracks { Area, Axis, Grid, Item, Length, Track }

type Column = Int where 0 <= it <= 5
type Sizing = fixed(u8) | fit | even | light(Column) | heavy(u8)

fn Sizing.track(self) -> Track {
  match self {
    :fixed(size) => :fixed(size)
    :fit => :fit
    :even => :fraction(1)
    :light(extra) => :fraction(1 + extra)
    :heavy(extra) => :fraction(100 + Int(extra))
  }
}

fn across(from: Column, to: Column, width: Length) -> Item {
  area = Area { row: 0, column: min(from, to), columns: (from - to).abs() + 1 }
  Item { place: :at(area), width }
}

fn weight_of(track: Track) -> Int {
  if track is :fraction(weight) { weight } else { 0 }
}

// Fractions with this much weight between them get this much length.
data Rate { length: Int, weight: Int }

// The lowest rate at which the fractions would hold every item.
fn needed_rate(grid: Grid, items: [Item], sizes: [Length]) -> Rate {
  var highest = Rate { length: 0, weight: 1 }
  for item in items {
    :at(area) = item.place else continue
    var rate = Rate { length: item.width - grid.column_gap * (area.columns - 1), weight: 0 }
    for column in area.column..area.column + area.columns {
      rate.weight += weight_of(grid.columns[column])
      if grid.columns[column] is not :fraction(_) { rate.length -= sizes[column] }
    }

    if rate.weight > 0 and rate.length * highest.weight > highest.length * rate.weight {
      highest = rate
    }
  }

  highest
}

fn are_within_a_unit(tracks: [Track], columns: Axis, rate: Rate) -> Bool {
  every i, track in tracks {
    if track is :fraction(weight) {
      (columns.sizes[i] * rate.weight - rate.length * weight).abs() < rate.weight
    }
  }
}

test "with no space, fractions are the smallest that hold the content in proportion" (
  sizings: [Sizing; 6],
  spans: List<(Column, Column, u8)>,
  gap: Column,
) {
  grid = Grid { columns: sizings.map(sizing => sizing.track()), column_gap: gap }
  items = spans.map(((from, to, width)) => across(from, to, width))
  columns = grid.lay_out(items).columns
  expect are_within_a_unit(grid.columns, columns, needed_rate(grid, items, columns.sizes))
}
