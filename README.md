# gridtracks

A Stet package for grid layout. It places items by name, by position or in the first free cells, adds rows as needed, and sizes fixed, content-fitted and fractional tracks around them. You get a rectangle for each item, and the positions of the grid lines. It draws nothing, and uses no ports.

Add it to your project, where DIR is this folder:

    stet add DIR layout/gridtracks

```stet
import layout/gridtracks { Grid, Item, Span }

fn main() {
  grid = Grid {
    columns: [:fit, :fraction(1), :fraction(1)],
    rows: [:fixed(60)],
    areas: ["header header header", "sidebar . ."],
    column_gap: 10,
    row_gap: 10,
  }

  // An item's width and height are what its content needs.
  items = [
    Item { place: :named("header") },
    Item { place: :named_to_end("sidebar"), width: 180 },
    Item { height: 100 },
    Item { height: 120 },
    Item { place: :auto(Span { columns: 2 }), height: 80 },
  ]

  layout = grid.lay_out(items, width: 800)
  for rect in layout.rects { Console.print("{rect.width} x {rect.height} at {rect.x}, {rect.y}") }
  Console.print("lines: {layout.columns.lines} and {layout.rows.lines}")
}
```
```text
800 x 60 at 0, 0
180 x 210 at 0, 70
300 x 120 at 190, 70
300 x 120 at 500, 70
610 x 80 at 190, 200
lines: [0, 190, 500, 800] and [0, 70, 200, 280]
```

demo/main.stet draws a dashboard in the terminal: `stet build demo/main.stet -o tmp/demo && tmp/demo`.

## Using it
Lengths are whole numbers in a unit of your choice, such as pixels or 64ths of one. Rows and columns count from 0.

| An item's `place` | Where it goes |
|-|-|
| `:auto(Span { rows: 2, columns: 3 })` | The first free cells after the previous automatic item, or if the grid `is_dense`, anywhere. The default is one cell. |
| `:at(Area { row: 1, column: 0, columns: 2 })` | Those cells. It may overlap other items that aren't automatic. |
| `:named("header")` | The cells with that name in the grid's `areas`, which has a line for each row and a word for each column. A dot names nothing. |
| `:at_to_end(…)`, `:named_to_end(…)` | The same, and on down to the last row, however many are added. |

| A track | Its size |
|-|-|
| `:fixed(60)` | Exactly that. Clipping larger content is up to you. |
| `:fit` | What its content needs. Added rows are like this, unless you set `added_rows`. |
| `:fraction(2)` | A share, by weight, of what remains of the `width` or `height` that you pass, but no less than its content needs. If you pass none, the fractions hold their content and keep their proportions. |

If a spanning item needs more room, its fractions grow, or its fitted tracks if it has no fraction. Content can make the grid larger than the space that you pass, so read its size from `layout.columns.length()` and `layout.rows.length()`. `layout.areas` has each item's cells. Column i starts at `layout.columns.lines[i]` and is `layout.columns.sizes[i]` wide, and the last line is the far edge.

Heights never affect the columns. So for text that wraps, lay out once, measure each item's height at its rectangle's width, and lay out again.

`lay_out` fails with a `Problem` if `areas` is malformed, a name is unknown, an item doesn't fit in the columns, or the grid's size doesn't fit in an Int. Time and memory grow with the grid's cells, and a million cards take under a second. An item at an absurd row would exhaust memory, so set `max_rows` if positions or spans come from someone you don't trust.

## What's proved
Of every layout that `lay_out` returns:
- An automatic item has the span that it asked for, stays inside the columns, and shares no cell with any other item.
- Automatic items start in reading order, unless the grid is dense.
- Every other item has the cells that it asked for, and one that runs to the end reaches the last row. Reading the names from `areas` is only tested.
- Each rectangle starts on its grid lines, and its size is exactly its tracks plus the gaps between them. Each line's position is the sum of the tracks and gaps before it.
- Fixed tracks have their declared sizes.
- An item is at least as wide and as tall as its content, unless all its tracks that way are fixed.
- If there's a fraction, the grid is at least as large as the space that you pass. Sharing a length among tracks neither loses a unit nor adds one.

It's also proved that `lay_out` never loops forever.

## What's only tested
- That an automatic item gets the *first* free cells, that no needless row is added, and that an item is refused for lack of room only when there is none. These are compared with a plain search.
- That content doesn't make tracks larger than it calls for, so that a grid with room to spare ends exactly at the edge of its space.
- That each fraction is within one unit of its share, and that heights don't affect the columns.
- Which other inputs are refused.

Some indexes and conversions are checked at run time, and not proved.
