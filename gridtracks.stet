// Places items on a grid, and sizes its columns and rows around them.
//
// Lengths are whole numbers, in any unit: pixels, terminal cells or 64ths of a point. Rows and
// columns count from 0, at the top left.

pub module

// No input can cause a panic, though one with enough rows can use up the memory.
must not panic

import ./core/axis
import ./core/cells
import ./core/dividing
import ./core/galleries
import ./core/placing
import ./core/problem
import ./core/size_rules
import ./core/sizing
import ./core/template
import ./core/track_types { Demand, Overflow, modest_length, modest_track_count, span_length }

part with_gallery, gallery_rules, proofs/with_gallery

pub type Length = track_types.Length
pub type Weight = track_types.Weight
pub type Track = track_types.Track
pub type Count = cells.Count
pub type Span = cells.Span
pub type Area = cells.Area
pub type Place = placing.Place
pub type Width = dividing.Width
pub type Gallery = galleries.Gallery
pub type Axis = axis.Axis
pub type Problem = problem.Problem

pub data Grid {
  columns: List<Track>,
  rows: List<Track> = [],
  added_rows: Track = :fit,  // Each row that the items need, after those in `rows`.
  column_gap: Length = 0,
  row_gap: Length = 0,

  // A picture of the first rows, with a name or a dot for each cell, as in ["head head", "side ."].
  areas: List<Text> = [],

  // Lets an automatic item go back to fill a hole, out of its reading order.
  is_dense: Bool = false,

  // How many rows the items may reach. Every row takes memory, so set this if positions or spans
  // come from someone you don't trust.
  max_rows: Size? = none,

  // A cell of `areas` that holds all the automatic items, in as many columns as fit.
  gallery: Gallery? = none,
}

// `width` and `height` are what the item's content needs.
pub data Item { place: Place = :auto(Span {}), width: Length = 0, height: Length = 0 }

pub data Rect { x: Length, y: Length, width: Length, height: Length }

// `rects` and `areas` have an entry for each item, in the order that the items were given.
pub data Layout { rects: List<Rect>, areas: List<Area>, columns: Axis, rows: Axis }

// Lays out the items. `width` and `height` are the space for fractional tracks to fill. Leave one
// out if the grid should be as large as its content that way, as on a page that scrolls.
pub fn Grid.lay_out(self, items: [Item], width: Length? = none, height: Length? = none) -> Layout
    fails Problem {
  spec asked = items.map(item => item.place)
  spec is_plain = @gallery is none

  // First come the claims about every grid.
  claim terminates
  claim if succeeds {
    placing.reach_the_end(asked, result.areas, result.rows.sizes.size)
  }

  claim if succeeds { placing.autos_are_alone(asked, result.areas) }
  claim if succeeds and not @is_dense { placing.autos_are_in_order(asked, result.areas) }
  claim if succeeds {
    axis.is_lined_up(result.columns, @column_gap) and axis.is_lined_up(result.rows, @row_gap)
  }

  claim if succeeds {
    result.rects.size == items.size and @rects_cover_their_tracks(result)
  }

  // Fractions leave none of the width unused.
  claim if succeeds and width is some(space) and @columns.any(track => track is :fraction(_)) {
    result.columns.length() >= space
  }

  // No item takes the grid past `max_rows`.
  claim if succeeds and @max_rows is some(most) {
    result.rows.sizes.size <= max(most, @declared_rows())
  }

  // A valid grid is accepted, and a refusal names a problem that's really there.
  claim if @is_valid(asked) and @is_modest(items, width, height) { succeeds }
  claim if fails problem {
    @has_problem(asked, problem) or (problem is :too_large and not @is_modest(items, width, height))
  }

  // Next come the claims about a plain grid, which has no gallery.
  claim if succeeds and is_plain {
    placing.is_as_asked(asked, template.read_areas(@areas, @columns.size), result.areas)
  }

  // An item starts in the column that it's given.
  claim if succeeds and is_plain {
    every i, place in asked {
      if place is :auto(span) and span.column is some(column) { result.areas[i].column == column }
    }
  }

  claim if succeeds and is_plain { @follows_its_picture(asked, result.areas) }
  claim if succeeds and is_plain {
    placing.autos_are_first(asked, result.areas, @columns.size, @is_dense)
  }

  // The declared rows are kept, and the last row that's added is one that an item needs.
  claim if succeeds and is_plain {
    (declared, count) = (@declared_rows(), result.rows.sizes.size)
    count == declared
      or (count > declared
        and placing.needs_row(
          asked,
          template.read_areas(@areas, @columns.size),
          result.areas,
          count,
        ))
  }

  claim if succeeds and is_plain { @keeps_fixed_tracks(result) }
  claim if succeeds and is_plain { @holds_content(items, result) }

  // Fractions leave none of the height unused.
  claim if succeeds and is_plain and height is some(space) {
    every row in 0..result.rows.sizes.size {
      if @row_track(row) is :fraction(_) { result.rows.length() >= space }
    }
  }

  // No track is larger than its content or its share of the space calls for, and the grid passes
  // the edge of the space only as far as the content forces it.
  claim if succeeds and is_plain {
    size_rules.are_right(
      @columns,
      result.columns.sizes,
      @column_gap,
      width,
      widths_of(items, result.areas),
    )
  }

  claim if succeeds and is_plain {
    sizes = result.rows.sizes
    size_rules.are_right(
      @row_tracks(sizes.size),
      sizes,
      @row_gap,
      height,
      heights_of(items, result.areas),
    )
  }

  // Last come the claims about a grid with a gallery. The first two stand in for a plain grid's.
  claim if succeeds and @gallery is some(gallery) {
    any block: Area {
      @follows_gallery(gallery, block, items, width, height, result)
    }
  }

  claim if succeeds and @gallery is some(gallery) {
    @keeps_cards_above(gallery, asked, result.rects)
  }

  // Whether a gallery is sound doesn't depend on the width, so a new width can only run into a
  // limit.
  claim if succeeds and not is_plain { @is_sound(asked) }
  claim if fails problem and not is_plain and @is_sound(asked) {
    problem is :too_many_rows(_) | :too_large
  }

  // Whatever its column, only the row limit refuses a card.
  claim if fails problem and not is_plain { galleries.spares_cards(asked, problem) }

  match @gallery {
    none => @lay_out_plain(items, width, height)
    some(gallery) => @lay_out_with_gallery(gallery, items, width, height)
  }
}

// With no gallery, the items' cells don't depend on any size, so they're found first.
fn Grid.lay_out_plain(self, items: [Item], width: Length?, height: Length?) -> Layout {
  placing.Placement { areas, row_count } =
    placing.place_all(items.map(item => item.place), @frame())
  row_tracks = @tracks_for_rows(row_count)
  columns = lay_out_axis(@columns, @column_gap, width, width_demands(items, areas))
  rows = lay_out_axis(row_tracks, @row_gap, height, height_demands(items, areas))

  Layout { rects: rects_of(areas, columns, rows), areas, columns, rows }
}

fn width_demands(items: [Item], areas: [Area]) -> List<Demand> {
  proved require areas.size == items.size
  claim result == widths_of(items, areas)

  List.filled_by(items.size, i => Demand {
    start: areas[i].column,
    end: areas[i].end_column(),
    length: items[i].width,
  })
}

fn height_demands(items: [Item], areas: [Area]) -> List<Demand> {
  proved require areas.size == items.size
  claim result == heights_of(items, areas)

  List.filled_by(items.size, i => Demand {
    start: areas[i].row,
    end: areas[i].end_row(),
    length: items[i].height,
  })
}

fn Grid.frame(self) -> placing.Frame {
  placing.Frame {
    column_count: @columns.size,
    declared_rows: max(@rows.size, @areas.size),
    names: template.read_areas(@areas, @columns.size),
    is_dense: @is_dense,
    max_rows: @max_rows,
  }
}

// The tracks of the first `count` rows: those in `rows`, and then `added_rows` for the rest.
fn Grid.tracks_for_rows(self, count: Int) -> List<Track> {
  proved require count >= @rows.size
  claim result == @row_tracks(count)

  var tracks = copy @rows
  tracks.grow_to(count, @added_rows)
  tracks
}

fn lay_out_axis(tracks: [Track], gap: Length, space: Length?, demands: [Demand]) -> Axis {
  proved require every demand in demands { demand.end <= tracks.size }

  claim if succeeds and space is some(length) and tracks.any(track => track is :fraction(_)) {
    result.length() >= length
  }

  claim if succeeds {
    size_rules.are_right(tracks, result.sizes, gap, space, demands)
  }

  claim if succeeds { axis.is_lined_up(result, gap) and axis.is_rising(result) }
  claim if succeeds {
    size_rules.keeps_fixed(tracks, result.sizes)
      and every demand in demands { size_rules.is_met(tracks, result.sizes, gap, demand) }
  }

  claim if size_rules.are_modest(tracks, space, demands)
      and gap <= modest_length
      and tracks.size <= modest_track_count {
    succeeds
  }

  claim if fails problem { problem is :too_large }

  sizes = sizing.size_tracks(tracks, gap, space, demands) catch Overflow(_) {
    fail Problem.too_large
  }

  proof if size_rules.are_modest(tracks, space, demands) {
    size_rules.sizes_are_modest(tracks, sizes, gap, space, demands)
  }

  axis.line_up(sizes, gap) catch Overflow(_) { fail Problem.too_large }
}

fn rects_of(areas: [Area], columns: Axis, rows: Axis) -> List<Rect> {
  proved require axis.is_rising(columns) and axis.is_rising(rows) and every area in areas {
    area.end_column() <= columns.sizes.size and area.end_row() <= rows.sizes.size
  }

  claim result.size == areas.size and every i, area in areas {
    result[i].x == columns.lines[area.column] and result[i].y == rows.lines[area.row]
  }

  claim every gap: Length {
    if axis.is_lined_up(columns, gap) {
      every i, area in areas {
        result[i].width == span_length(columns.sizes, gap, area.column, area.end_column())
      }
    }
  }

  claim every gap: Length {
    if axis.is_lined_up(rows, gap) {
      every i, area in areas {
        result[i].height == span_length(rows.sizes, gap, area.row, area.end_row())
      }
    }
  }

  areas.map(area => rect_of(area, columns, rows))
}

fn rect_of(area: Area, columns: Axis, rows: Axis) -> Rect {
  proved require area.end_column() <= columns.sizes.size and area.end_row() <= rows.sizes.size
  proved require axis.is_rising(columns) and axis.is_rising(rows)

  Rect {
    x: columns.lines[area.column],
    y: rows.lines[area.row],
    width: axis.measure(columns, area.column, area.end_column()),
    height: axis.measure(rows, area.row, area.end_row()),
  }
}

// A row is declared by giving it a track, or by drawing it in the picture.
spec fn Grid.declared_rows(self) -> Int { max(@rows.size, @areas.size) }

spec fn Grid.row_track(self, row: Int) -> Track { @rows.get(row) else @added_rows }

spec fn Grid.row_tracks(self, count: Int) -> [Track] {
  range_list(0, count).map(row => @row_track(row))
}

// What each item needs of its columns.
spec fn widths_of(items: [Item], areas: [Area]) -> [Demand] {
  range_list(0, min(items.size, areas.size)).map(i => Demand {
    start: areas[i].column,
    end: areas[i].column + areas[i].columns,
    length: items[i].width,
  })
}

spec fn heights_of(items: [Item], areas: [Area]) -> [Demand] {
  range_list(0, min(items.size, areas.size)).map(i => Demand {
    start: areas[i].row,
    end: areas[i].row + areas[i].rows,
    length: items[i].height,
  })
}

// The picture has a word for each column, and a named item has just the cells with its name, or if
// it runs to the end, those and the ones below.
spec fn Grid.follows_its_picture(self, places: [Place], areas: [Area]) -> Bool {
  picture = template.picture_of(@areas)
  template.is_well_formed(picture, @columns.size)
    and areas.size == places.size
    and every i, area in areas {
      match places[i] {
        :named(name) => template.draws(picture, name, area)
        :named_to_end(name) => any drawn: Area {
          template.draws(picture, name, drawn) and placing.extends_down(area, drawn)
        }
        else => true
      }
    }
}

spec fn Grid.keeps_fixed_tracks(self, layout: Layout) -> Bool {
  size_rules.keeps_fixed(@columns, layout.columns.sizes)
    and layout.rows.sizes.size >= @rows.size
    and every row, size in layout.rows.sizes {
      if @row_track(row) is :fixed(declared) { size == declared }
    }
}

// Each rectangle starts on its lines, and its size is its tracks plus the gaps between them.
spec fn Grid.rects_cover_their_tracks(self, layout: Layout) -> Bool {
  layout.rects.size == layout.areas.size and every i, area in layout.areas {
    rect = layout.rects[i]
    area.end_column() < layout.columns.lines.size
      and area.end_row() < layout.rows.lines.size
      and rect.x == layout.columns.lines[area.column]
      and rect.y == layout.rows.lines[area.row]
      and rect.width
        == span_length(layout.columns.sizes, @column_gap, area.column, area.column + area.columns)
      and rect.height == span_length(layout.rows.sizes, @row_gap, area.row, area.row + area.rows)
  }
}

// Each rectangle is as wide and as tall as its content, unless all its tracks that way are fixed.
spec fn Grid.holds_content(self, items: [Item], layout: Layout) -> Bool {
  layout.rects.size == items.size == layout.areas.size and every i, area in layout.areas {
    (layout.rects[i].width >= items[i].width or every column in area.column..area.end_column() {
      @columns.get(column) is some(:fixed(_))
    })
      and (layout.rects[i].height >= items[i].height
        or every row in area.row..area.end_row() { @row_track(row) is :fixed(_) })
  }
}

spec fn Grid.is_valid(self, places: [Place]) -> Bool {
  @is_sound(places)
    and (@max_rows is not some(most) or placing.most_rows(places, @declared_rows()) <= most)
}

// The picture is of rectangles, and every item has somewhere to go.
spec fn Grid.is_sound(self, places: [Place]) -> Bool {
  picture = template.picture_of(@areas)
  template.is_well_formed(picture, @columns.size)
    and (every name: Text {
      if template.has_name(picture, name) {
        any area: Area { template.draws(picture, name, area) }
      }
    })
    and (@gallery is not some(gallery) or @has_cell_for(gallery, places))
    and every place in places {
      match place {
        :auto(span) => @gallery is not none or any column in 0..=@columns.size - span.columns {
          span.may_start_in(column) and @stay_open(places, column, span.columns)
        }
        :at(area) | :at_to_end(area) => area.column + area.columns <= @columns.size
        :named(name) | :named_to_end(name) => template.has_name(picture, name)
      }
    }
}

// No item runs to the end in any of the `count` columns from `column` on.
spec fn Grid.stay_open(self, places: [Place], column: Int, count: Int) -> Bool {
  every place in places {
    match place {
      :at_to_end(area) => not area.is_in_columns(column, count)
      :named_to_end(name) => every area: Area {
        if template.draws(template.picture_of(@areas), name, area) {
          not area.is_in_columns(column, count)
        }
      }
      else => true
    }
  }
}

// The lengths, weights and numbers of tracks are too small to overflow.
spec fn Grid.is_modest(self, items: [Item], width: Length?, height: Length?) -> Bool {
  most_rows = placing.most_rows(items.map(item => item.place), @declared_rows())
  max(@columns.size, most_rows) <= modest_track_count
    and max(@column_gap, @row_gap) <= modest_length
    and max(width else 0, height else 0) <= modest_length
    and (every item in items { max(item.width, item.height) <= modest_length })
    and (every track in @columns { track.is_modest() })
    and (every track in @rows { track.is_modest() })
    and @added_rows.is_modest()
    and (@gallery is not some(gallery) or gallery.least_width <= modest_length)
}

// The picture has this problem, or else the gallery or the item that it names does.
spec fn Grid.has_problem(self, places: [Place], problem: Problem) -> Bool {
  template.has_problem(template.picture_of(@areas), @columns.size, problem)
    or (template.read_areas(@areas, @columns.size) returns names
      and placing.Frame {
        column_count: @columns.size,
        declared_rows: @declared_rows(),
        names,
        max_rows: @max_rows,
      }.has_problem(places, problem))
    or (@gallery is some(gallery) and @has_gallery_problem(gallery, places, problem))
}
