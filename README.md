# gridtracks

gridtracks is a Stet package that works out where the parts of a screen go, so that a header, a sidebar and any number of cards line up across and down. You describe the columns and rows, which are called *tracks*, and list your items. It finds cells for the items, adds rows as they're needed, and returns a rectangle for each item. It draws nothing and uses no ports, so it suits a page, a window or a terminal.

## Lay out a screen
Add the package to your project, where DIR is this folder. That can take a minute, since Stet proves on your machine that the package can't panic.

    stet add DIR layout/gridtracks

Then put this in src/main.stet, and run it with `stet run src/main.stet`. It lays out a header, a sidebar and three cards in a width of 800.

```stet
import layout/gridtracks { Grid, Item, Span }

fn main() {
  grid = Grid {
    columns: [:fit, :fraction(1), :fraction(1)],
    rows: [:fixed(60)],
    areas: ["header header header", "sidebar . ."],
    column_gap: 10,
    row_gap: 10,
  }

  // An item's width and height are what its content needs.
  items = [
    Item { place: :named("header") },
    Item { place: :named_to_end("sidebar"), width: 180 },
    Item { height: 100 },
    Item { height: 120 },
    Item { place: :auto(Span { columns: 2 }), height: 80 },
  ]

  layout = grid.lay_out(items, width: 800)
  for rect in layout.rects { Console.print("{rect.width} x {rect.height} at {rect.x}, {rect.y}") }
  Console.print("lines: {layout.columns.lines} and {layout.rows.lines}")
}
```
```text
800 x 60 at 0, 0
180 x 210 at 0, 70
300 x 120 at 190, 70
300 x 120 at 500, 70
610 x 80 at 190, 200
lines: [0, 190, 500, 800] and [0, 70, 200, 280]
```

Lengths are whole numbers in a unit of your choice, such as pixels. Rows and columns count from 0. For a larger example, demo/main.stet draws a dashboard in the terminal.

### Describe the tracks
| Track | How it's sized |
|-|-|
| `:fixed(60)` | It has exactly that size. Clipping larger content is up to you. |
| `:fit` | It's as large as its content needs. Added rows are like this, unless you set `added_rows`. |
| `:fraction(2)` | It takes a share, by this weight, of what remains of the `width` or `height` that you pass, but no less than its content needs. If you pass none, the fractions hold their content and keep their proportions. |

If an item that spans several tracks needs more room, its fractions grow, or its fitted tracks if it has no fraction. The fractions stay as even as the content allows. So in a width of 1200, if the first two of four equal columns need 400 and the middle two need 1000, they get 100, 500, 500 and 100.

The grid's `areas` is a picture of its first rows, with a line for each row and a word for each column. The cells with the same word make a named rectangle, and a dot names nothing.

### Place the items
| `place` | Where the item goes |
|-|-|
| `:auto(Span { rows: 2, columns: 3 })` | It's *automatic*, and takes the first free cells after the previous automatic item. If you give no place, an item is automatic and takes one cell. |
| `:auto(Span { column: 1 })` | It's automatic, and starts in that column. It may span `rows` and `columns` too. |
| `:at(Area { row: 1, column: 0, columns: 2 })` | It takes those cells. It may overlap other items that aren't automatic. |
| `:named("header")` | It takes the cells that have that name in `areas`, and may overlap in the same way. |
| `:at_to_end(…)`, `:named_to_end(…)` | It takes those cells, and runs on down to the last row, however many are added. |

Automatic items keep their reading order, which can leave holes. Set the grid's `is_dense` to let later items go back and fill those.

### Read the result
`layout.rects` has each item's rectangle, and `layout.areas` has its cells, in the order that you gave the items. Column i starts at `layout.columns.lines[i]` and is `layout.columns.sizes[i]` wide, and the last line is the far edge. `layout.rows` works the same way.

Content can make the grid larger than the space that you pass, so read its size from `layout.columns.length()` and `layout.rows.length()`.

Heights never affect the columns. So for text that wraps, lay out once, measure each item's height at its rectangle's width, and lay out again.

`lay_out` fails with a `Problem` if the grid can't be laid out, as when a name is unknown or an item doesn't fit in the columns. Printing the problem says what's wrong.

## Keep an item in its column
In this form, a checkbox with no label is given a column, so that it stays among the fields. It takes the highest free row that keeps its reading order, and later items go on from it.

```stet
import layout/gridtracks { Grid, Item, Span }

fn main() {
  form = Grid { columns: [:fit, :fraction(1)], column_gap: 10, row_gap: 10 }
  label = Item { width: 80, height: 20 }
  field = Item { height: 20 }
  checkbox = Item { place: :auto(Span { column: 1 }), height: 20 }

  layout = form.lay_out([label, field, checkbox, label, field], width: 400)
  for rect in layout.rects { Console.print("{rect.width} x {rect.height} at {rect.x}, {rect.y}") }
}
```
```text
80 x 20 at 0, 0
310 x 20 at 90, 0
310 x 20 at 90, 30
80 x 20 at 0, 60
310 x 20 at 90, 60
```

## Let cards follow the width
A *gallery* is a cell that holds any number of cards, in as many equal columns as fit, and pushes down what's below it. A grid can have one. Name a single cell of `areas`, in a fractional column, and give the least width for the gallery's columns. Every automatic item is then a card, and goes only there.

```stet
import layout/gridtracks { Gallery, Grid, Item }

fn main() {
  grid = Grid {
    columns: [:fit, :fraction(1)],
    rows: [:fixed(60), :fit, :fixed(40)],
    areas: ["head head", "side cards", "foot foot"],
    column_gap: 10,
    row_gap: 10,
    gallery: Gallery { name: "cards", least_width: 200 },
  }

  var items: List<Item> = [
    Item { place: :named("head") },
    Item { place: :named("side"), width: 180 },
    Item { place: :named("foot") },
  ]

  for _ in 0..5 { items.push(Item { height: 100 }) }

  for width in [830, 809, 300] {
    layout = grid.lay_out(items, width: width)
    Console.print("in {width}: columns {layout.columns.sizes}, foot at {layout.rects[2].y}")
  }
}
```
```text
in 830: columns [180, 206, 207, 207], foot at 290
in 809: columns [180, 304, 305], foot at 400
in 300: columns [180, 200], foot at 620
```

- Your own columns are sized first, and the gallery's needs `least_width` or the width of its widest card. It's then divided into as many columns as will hold every card, up to `max_columns`, which is 1,000 unless you set it.
- The gallery's row is repeated as often as the cards need, as the same kind of track.
- A card's `column` counts from the gallery's first. A card that wouldn't fit there moves left, and one that spans too many columns is narrowed.
- You place other items as if the gallery were still one cell. An item in its column or row covers all that those become. The cells, sizes and lines that come back count the finished grid's tracks.

## What's proved
Stet proves these for every input, taking its own standard library as given. The exact wording is in the claims at the top of `lay_out`, in gridtracks.stet.

**Items go where they should.**
- An item that you place by name or position gets the cells that you asked for. One that runs to the end reaches the last row.
- An automatic item gets its span and any column that you gave it, stays inside the columns, and shares no cell with another item.
- Automatic items keep their reading order unless the grid is dense, and each takes the first free cells that it could.
- Your rows are all kept. Rows are only added as far as an item needs, and never past `max_rows`.

**Things are the right size.**
- Each rectangle starts on its grid lines, and its size is exactly its tracks plus the gaps between them. The lines and `length()` add up in the same way.
- A fixed track has the size that you declared.
- An item is at least as wide and as tall as its content, unless all its tracks that way are fixed.
- Fractions use up the space that you pass. They only take the grid past its edge if no other sizes for them would hold the content, and then by as little as they can.
- If sharing out what remains by weight would hold all the content, each fraction is within one unit of that share.
- If you pass no space, each fraction is within one unit of the smallest size that holds the content and keeps the proportions.
- A fitted track is no larger than its share, rounded up, of what some item across it needs.
- If you pass a space, a fraction is no larger than its share, rounded up, of the space or of what some item across it needs. Under two spans that partly overlap, it may take more so that the first fits exactly.

**A gallery keeps its cards.** The rules above hold with a gallery too, except that a card may be narrowed or moved left. The rules on sizes apply to your columns before the gallery's is divided, with its least width counted as content.
- Every card is inside the gallery, and above every item that you declared below it.
- A card is only narrowed or moved as far as it takes to fit, and it still holds its content.
- The gallery has as many columns as fit, up to `max_columns`. They're equal but for rounding, none is under the least width, and with their gaps they fill the gallery exactly.
- Each of the gallery's rows is the kind of track that you declared, and the other rows keep their kinds.
- Neither a new width nor a card's column can get a gallery refused, except by passing `max_rows` or making the grid too large for an Int.

**A valid grid is accepted, and a refusal has a reason.**
- A grid is accepted if its picture draws rectangles with a word for each column, its names are known, and its items fit in the columns. Without a gallery, each automatic item has to fit beside those that run to the end. A gallery has to be one cell of a fractional column, which no other item covers.
- That's proved for lengths up to 10 million, weights up to 1,000, and up to 100 million tracks each way. It assumes that `max_rows` and that count would let each automatic item have rows to itself.
- A refusal for a bad picture, name, gallery, position or column is true of the row, name or item that it gives.

**`lay_out` never panics, and never loops forever.** It can still [run out of memory](#numbers-from-outside) or [take a long time](#how-long-it-takes).

## What's only tested
- Fractions get the most even sizes that hold the content, where those fit the space. Tests compare them with exact sizes, and allow a unit for rounding. They allow a unit more for each span if no spans partly overlap, or if it's only rounding that lets plain shares hold the content.
- Where the most even sizes don't fit, only worked examples check which fractions give way.
- Spans that are nested or apart get the smallest grid that holds them.
- Heights don't affect the columns, and once items have their cells, their order doesn't affect the sizes.
- Grids that the proof of acceptance leaves out are accepted or refused correctly, such as those with a tight `max_rows` or huge lengths. Tests also check which problem is reported if there are several, and its wording.
- In reading order, automatic items of any height are given cells or refused at once.
- The examples on this page print what's shown.
- Grids of a million items, the pictures, bookings and rota in the table below, and 24 large drawn grids each take under a minute. The times below were measured by hand.

## Numbers from outside
A negative length, row or column, or a span or weight of 0, panics in your own code as you build the value. So check numbers that come from outside.

Memory grows with the grid's items and its cells, even empty ones. An item at an absurd row would exhaust it, which ends your program. So if positions or spans come from someone you don't trust, set `max_rows`, and limit the number of items too. A gallery's columns take memory as well, so don't let them choose its `max_columns`.

## How long it takes
Items with columns take about as long as items without, and cards take about as long in a gallery as without one.

| Grid | Time |
|-|-|
| A million cards of mixed spans in 12 columns, dense or not | 0.4 s |
| 8,000 pictures of up to 248 rows by 258 columns, dense in 2,048 columns | 0.4 s |
| A million bookings of 180 widths, dense in 365 columns, with columns or without | 3 s |
| A rota of a million positioned items, one to a row in 1,000 columns, and an automatic item 1,000 rows tall | 0.5 s |

Three kinds of grid are slow, since they go over the same cells or tracks again and again:
- **A very large dense grid with many different spans.** Each different span and column may search the whole grid once. So 64,000 of those pictures take about 10 seconds. That rota takes about 20 if it's dense and has 100 tall items of different heights, against half a second in reading order.
- **Many large items that overlap.** Each pays for all its cells, so 100,000 positioned items of 1,000 rows by 1,000 columns, on top of each other, take about 4 seconds.
- **Many items that each span thousands of tracks.** Sizing goes over every track of each, so 20,000 items that each span 10,000 columns take about 1.5 seconds.

## Working on the package
gridtracks.stet has all that callers use, and its `lay_out` is the place to start reading. with_gallery.stet lays out a grid that has a gallery, and core/ has a module for each step. Files whose names end in `_rules`, and those in a proofs/ folder, are only for the prover and never run.

| Where | What's tested there | How to run it |
|-|-|-|
| A .tests file beside a module | That module by itself. | `stet test` |
| tests/ | The whole package, as a caller sees it. Files whose names end in `_model` compare drawn grids with slow, plain models, and the other .tests files have worked examples. | `stet test` |
| test/ | What needs a built program. These scripts time large grids, and install the package to run this page's examples. Stet requires this name for the folder. | `stet test --scripts` |

`stet prove` checks the proofs.

NOTES.md lists the rules that must always hold, and the finer ones that this page leaves out.
