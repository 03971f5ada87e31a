// Draws a dashboard in the terminal: a header, a sidebar and some cards, first in reading order and
// then densely filled. A unit is one character.

import gridtracks { Grid, Item, Layout, Place, Rect, Span }

data Panel { title: Text, place: Place = :auto(Span {}) }

const panels: List<Panel> = [
  Panel { title: "Harbor Bakery", place: :named("header") },
  Panel { title: "All shops", place: :named_to_end("sidebar") },
  Panel { title: "1 Sales", place: :auto(Span { columns: 2 }) },
  Panel { title: "2 Orders", place: :auto(Span { rows: 2, columns: 2 }) },
  Panel { title: "3 Ovens" },
  Panel { title: "4 Flour" },
  Panel { title: "5 Staff" },
]

fn dashboard(is_dense: Bool) -> Layout {
  grid = Grid {
    columns: [:fit, :fraction(1), :fraction(1), :fixed(14)],
    areas: ["header header header header", "sidebar . . ."],
    column_gap: 1,
    is_dense,
  }

  // A panel needs room for its title, and a space and a border on each side.
  items =
    panels.map(panel => Item { place: panel.place, width: panel.title.char_count() + 4, height: 3 })
  grid.lay_out(items, width: 60)
}

fn draw(layout: Layout) -> Text {
  var screen = List.filled(layout.rows.length(), List.filled(layout.columns.length(), Char(' ')))
  for i, rect in layout.rects { draw_panel(edit screen, rect, panels[i].title) }
  screen.map(line => line.map(char => "{char}").join("")).join("\n")
}

fn draw_panel(edit screen: List<List<Char>>, rect: Rect, title: Str) {
  (left, right) = (rect.x, rect.x + rect.width - 1)
  (top, bottom) = (rect.y, rect.y + rect.height - 1)
  for y in [top, bottom] { screen[y][left..right].fill('─') }
  for y in top..bottom {
    for x in [left, right] { screen[y][x] = '│' }
  }

  screen[top][left] = '┌'
  screen[top][right] = '┐'
  screen[bottom][left] = '└'
  screen[bottom][right] = '┘'
  for i, char in title.char_list() { screen[top + 1][left + 2 + i] = char }
}

fn main() {
  for is_dense in [false, true] {
    layout = dashboard(is_dense)
    Console.print(if is_dense { "\nDensely filled:" } else { "In reading order:" })
    Console.print(draw(layout))
    Console.print("Column lines: {layout.columns.lines}, row lines: {layout.rows.lines}")
  }
}
