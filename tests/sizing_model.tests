// Compares the tracks' sizes, as users see them, with slow and plain readings of the rules, in
// shares that aren't rounded.

import gridtracks { Area, Axis, Grid, Item, Length, Track }
import ./helpers { Sizing, across, even_columns, widths }
import ./placing_model { Wish }

type Column = Int where 0 <= it <= 5

fn weight_of(track: Track) -> Int {
  if track is :fraction(weight) { weight } else { 0 }
}

fn crosses_a_fraction(grid: Grid, item: Item) -> Bool {
  item.place is :at(area)
    and grid.columns[area.column..area.end_column()].any(track => track is :fraction(_))
}

// Fractions with this much weight between them get this much length.
data Rate { length: Int, weight: Int }

// The lowest rate at which the fractions would hold every item.
fn needed_rate(grid: Grid, items: [Item], sizes: [Length]) -> Rate {
  var highest = Rate { length: 0, weight: 1 }
  for item in items {
    :at(area) = item.place else continue
    var rate = Rate { length: item.width - grid.column_gap * (area.columns - 1), weight: 0 }
    for column in area.column..area.column + area.columns {
      rate.weight += weight_of(grid.columns[column])
      if grid.columns[column] is not :fraction(_) { rate.length -= sizes[column] }
    }

    if rate.weight > 0 and rate.length * highest.weight > highest.length * rate.weight {
      highest = rate
    }
  }

  highest
}

fn are_within_a_unit(tracks: [Track], columns: Axis, rate: Rate) -> Bool {
  every i, track in tracks {
    if track is :fraction(weight) {
      (columns.sizes[i] * rate.weight - rate.length * weight).abs() < rate.weight
    }
  }
}

test "with no space, fractions are the smallest that hold the content in proportion" (
  sizings: [Sizing; 6],
  spans: List<(Column, Column, u8)>,
  gap: Column,
) {
  grid = Grid { columns: sizings.map(sizing => sizing.track()), column_gap: gap }
  items = spans.map(((from, to, width)) => across(from, to, width))
  columns = grid.lay_out(items).columns
  expect are_within_a_unit(grid.columns, columns, needed_rate(grid, items, columns.sizes))
}

test "if their shares of the space hold the content, fractions get those and fill it exactly" (
  sizings: [Sizing; 6],
  spans: List<(Column, Column)>,
  gap: Column,
  remaining: u16,
) {
  grid = Grid { columns: sizings.map(sizing => sizing.track()), column_gap: gap }
  rate = Rate { length: remaining, weight: grid.columns.sum(track => weight_of(track)) }
  if rate.weight == 0 { return }

  // Each item is as wide as its tracks' shares allow, so any unit that rounding adds will show.
  items = spans.map(((from, to)) => {
    tracks = grid.columns[min(from, to)..max(from, to) + 1]
    share = rate.length * tracks.sum(track => weight_of(track)) / rate.weight
    across(from, to, least_length(tracks, gap) + share)
  })

  space = least_length(grid.columns, gap) + remaining
  columns = grid.lay_out(items, width: space).columns
  expect columns.length() == space and are_within_a_unit(grid.columns, columns, rate)
}

fn least_length(tracks: [Track], gap: Int) -> Int {
  tracks.sum(track => if track is :fixed(size) { size } else { 0 }) + gap * (tracks.size - 1)
}

// The least that columns `start..end` can measure, if no two items partly overlap.
fn smallest(grid: Grid, items: [Item], start: Size, end: Size) -> Int {
  var least = least_length(grid.columns[start..end], grid.column_gap)
  for cut in start + 1..end {
    parts = smallest(grid, items, start, cut) + smallest(grid, items, cut, end)
    least = max(least, parts + grid.column_gap)
  }

  if grid.columns[start..end].all(track => track is :fixed(_)) { return least }
  for item in items {
    if item.place == across(start, end - 1, 0).place { least = max(least, item.width) }
  }

  least
}

fn partly_overlap(a: Item, b: Item) -> Bool {
  a.place is :at(left)
    and b.place is :at(right)
    and left.column < right.column < left.end_column() < right.end_column()
}

test "spans that are nested or apart get the smallest grid that holds them and fills the space" (
  sizings: [Sizing; 6],
  spans: List<(Column, Column, u8)>,
  gap: Column,
  space: u8,
) {
  grid = Grid { columns: sizings.map(sizing => sizing.track()), column_gap: gap }
  var items = List<Item>()
  for (from, to, width) in spans {
    item = across(from, to, width)
    if not items.any(other => partly_overlap(item, other) or partly_overlap(other, item)) {
      items.push(item)
    }
  }

  filled = if grid.columns.any(track => track is :fraction(_)) { 3 * Int(space) } else { 0 }
  expect grid.lay_out(items, width: 3 * Int(space)).columns.length()
    == max(filled, smallest(grid, items, 0, 6))
}

// The least that the grid can measure, if only its fractions change from these sizes. Going from
// the left, each takes just what the items that have no later fraction still lack.
fn tightest(grid: Grid, items: [Item], sizes: [Length]) -> Int {
  var tight: List<Int> =
    List.filled_by(sizes.size, i => if weight_of(grid.columns[i]) > 0 { 0 } else { sizes[i] })
  for column, track in grid.columns {
    for item in items {
      :at(area) = item.place else continue
      if weight_of(track) == 0 or not (area.column <= column < area.end_column()) { continue }
      if grid.columns[column + 1..area.end_column()].any(later => weight_of(later) > 0) { continue }
      held = tight[area.column..area.end_column()].sum() + grid.column_gap * (area.columns - 1)
      tight[column] += max(0, item.width - held)
    }
  }

  tight.sum() + grid.column_gap * (sizes.size - 1)
}

test "however spans overlap, fractions pass the edge only as far as the content forces them" (
  sizings: [Sizing; 6],
  spans: List<(Column, Column, u8)>,
  gap: Column,
  spare: Column,
) {
  grid = Grid { columns: sizings.map(sizing => sizing.track()), column_gap: gap }
  if not grid.columns.any(track => track is :fraction(_)) { return }
  items = spans.map(((from, to, width)) => across(from, to, width))
  least = tightest(grid, items, grid.lay_out(items).columns.sizes)
  for space in [0, least, least + spare] {
    expect grid.lay_out(items, width: space).columns.length() == max(space, least)
  }
}

test "a fraction keeps content that's more than its share, and the others share the rest" (
  columns: List<(Sizing, u8)>,
  spare: u8,
) {
  grid = Grid { columns: columns.map(column => column.0.track()) }
  items = columns.map(column => Item { width: column.1 })
  tight = grid.lay_out(items, width: 0).columns
  sizes = grid.lay_out(items, width: tight.length() + spare).columns.sizes
  for i, (sizing, content) in columns {
    expect tight.sizes[i] == if sizing is :fixed(size) { size } else { content }
    if sizes[i] == tight.sizes[i] { continue }

    // One that got some of the spare space is no larger for its weight than any other.
    for j, other in grid.columns {
      expect (sizes[i] - 1) * weight_of(other) < (sizes[j] + 1) * weight_of(grid.columns[i])
    }
  }
}

// Each column is its entry in `sizes` divided by `scale`, so nothing is rounded.
data Exact { sizes: List<i128>, scale: i128 }

// The most even sizes that hold the items, with the other tracks as they are in `sizes`. The
// largest fraction can't be under the highest rate that an item asks of those still open, and that
// item then needs all of its own at that rate.
fn most_even(grid: Grid, items: [Item], sizes: [Length]) -> Exact {
  var open: List<Int> = grid.columns.map(track => weight_of(track))
  var exact = Exact {
    sizes: List.filled_by(sizes.size, i => if open[i] > 0 { i128(0) } else { i128(sizes[i]) }),
    scale: 1,
  }

  loop {
    var fullest: Area? = none, length: i128 = 0, weight: i128 = 1
    for item in items {
      :at(area) = item.place else continue
      own_weight = open[area.column..area.end_column()].sum()
      var own_length = exact.scale * (item.width - grid.column_gap * (area.columns - 1))
      for size in exact.sizes[area.column..area.end_column()] { own_length -= size }
      if own_weight > 0 and own_length * weight > length * own_weight {
        (fullest, length, weight) = (area, own_length, own_weight)
      }
    }

    area = fullest else return exact
    exact = Exact { sizes: exact.sizes.map(size => size * weight), scale: exact.scale * weight }
    for column in area.column..area.end_column() {
      exact.sizes[column] += length * open[column]
      open[column] = 0
    }
  }
}

// The smallest space that the most even sizes fit.
fn least_even_space(grid: Grid, items: [Item]) -> Length {
  even = most_even(grid, items, widths(grid, items, 0))
  Int((even.sizes.sum() + even.scale - 1) / even.scale) + grid.column_gap * (grid.columns.size - 1)
}

test "where the most even sizes fit the space, the fractions get them" (
  sizings: [Sizing; 6],
  spans: [(Column, Column, u8); 4],
  gap: Column,
  spare: u8,
) {
  grid = Grid { columns: sizings.map(sizing => sizing.track()), column_gap: gap }
  if not grid.columns.any(track => track is :fraction(_)) { return }
  items = spans.map(((from, to, width)) => across(from, to, 4 * Int(width)))
  others = widths(grid, items, 0)
  least = least_even_space(grid, items)

  crossing = items.filter(item => item.width > 0 and crosses_a_fraction(grid, item))
  overlap = crossing.any(a => crossing.any(b => partly_overlap(a, b)))
  for space in [least, least + spare, least + 8 * Int(spare)] {
    sizes = widths(grid, items, space)
    even = most_even(grid, items + [across(0, 5, space)], others)

    // Each span can cost a unit where they're rounded one at a time, or where it's only rounding
    // that lets the plain shares hold them.
    plain = widths(grid, items.filter(item => not crossing.has(item)), space)
    units = if overlap and sizes != plain { 1 } else { 1 + crossing.size }
    for column, size in sizes {
      expect (even.scale * size - even.sizes[column]).abs() < even.scale * units
    }
  }
}

test "no fraction keeps length that nothing needs, while an equal one has less" (
  spans: [(Column, Column, u8); 4],
  spare: u8,
) {
  items = spans.map(((from, to, width)) => across(from, to, 4 * Int(width)))
  grid = even_columns(6)
  sizes = widths(grid, items, least_even_space(grid, items) + spare)
  for rich, more in sizes {
    for poor, less in sizes {
      if more <= less + 2 { continue }
      var moved = copy sizes
      moved[rich] -= 1
      moved[poor] += 1
      expect items.any(
        item => item.place is :at(area) and moved[area.column..area.end_column()].sum() < item.width
      )
    }
  }
}

test "a fraction is within one unit of its share of what remains" (
  columns: List<(Sizing, u8)>,
  gap: u8,
  space: u16,
) {
  tracks = columns.map(column => column.0.track())
  weights: List<Int> = tracks.map(track => if track is :fraction(weight) { weight } else { 0 })
  contents: List<Length> =
    columns.map(((sizing, content)) => if sizing.track() is :fraction(_) { 0 } else { content })
  reserved: List<Int> =
    List.filled_by(tracks.size, i => if tracks[i] is :fixed(size) { size } else { contents[i] })
  remaining = max(0, space - reserved.sum() - gap * (tracks.size - 1))

  across = Grid { columns: tracks, column_gap: gap }.lay_out(
    contents.map(width => Item { width }),
    width: space,
  )
  for i, size in across.columns.sizes {
    if weights[i] == 0 {
      expect size == reserved[i]
    } else {
      expect (size * weights.sum() - remaining * weights[i]).abs() < weights.sum()
    }
  }

  // Rows follow the same rules.
  down = Grid { columns: [:fit], rows: tracks, row_gap: gap }.lay_out(
    contents.map(height => Item { height }),
    height: space,
  )
  expect down.rows == across.columns
}

// Sidebars are left out, since they could leave another item no room.
fn in_five_columns(wishes: [Wish]) -> List<Item> {
  wishes.filter(wish => wish.kind != :sidebar).map(wish => wish.item(5))
}

test "a fitted column is no wider than the widest item that crosses it" (
  sizings: [Sizing; 5],
  wishes: List<Wish>,
  gap: Column,
  space: u16?,
) {
  items = in_five_columns(wishes)
  grid = Grid { columns: sizings.map(sizing => sizing.track()), column_gap: gap }
  layout = grid.lay_out(items, width: space.map(width => Length(width)))
  for column, sizing in sizings {
    var widest = 0
    for i, area in layout.areas {
      if area.column <= column < area.column + area.columns { widest = max(widest, items[i].width) }
    }

    if sizing is :fit { expect layout.columns.sizes[column] <= widest }
  }
}

// README.md tells callers with wrapping text to rely on this.
test "heights don't affect the columns" (
  sizings: [Sizing; 5],
  wishes: List<Wish>,
  gap: Column,
  space: u16?,
) {
  items = in_five_columns(wishes)
  taller = items.map(item => Item { ..item, height: 1000 - item.width })
  grid = Grid { columns: sizings.map(sizing => sizing.track()), column_gap: gap }
  width = space.map(length => Length(length))
  expect grid.lay_out(taller, width).columns == grid.lay_out(items, width).columns
}
