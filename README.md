# gridtracks

A Stet package for grid layout. It places items by name, by position or in the first free cells, adds rows as needed, and sizes fixed, content-fitted and fractional tracks around them. One cell can be a gallery, whose cards follow the width. You get a rectangle for each item, and the positions of the grid lines. It draws nothing, and uses no ports.

Add it to your project, where DIR is this folder:

    stet add DIR layout/gridtracks

That proves on your machine that the package can't panic, which can take a minute.

```stet
import layout/gridtracks { Grid, Item, Span }

fn main() {
  grid = Grid {
    columns: [:fit, :fraction(1), :fraction(1)],
    rows: [:fixed(60)],
    areas: ["header header header", "sidebar . ."],
    column_gap: 10,
    row_gap: 10,
  }

  // An item's width and height are what its content needs.
  items = [
    Item { place: :named("header") },
    Item { place: :named_to_end("sidebar"), width: 180 },
    Item { height: 100 },
    Item { height: 120 },
    Item { place: :auto(Span { columns: 2 }), height: 80 },
  ]

  layout = grid.lay_out(items, width: 800)
  for rect in layout.rects { Console.print("{rect.width} x {rect.height} at {rect.x}, {rect.y}") }
  Console.print("lines: {layout.columns.lines} and {layout.rows.lines}")
}
```
```text
800 x 60 at 0, 0
180 x 210 at 0, 70
300 x 120 at 190, 70
300 x 120 at 500, 70
610 x 80 at 190, 200
lines: [0, 190, 500, 800] and [0, 70, 200, 280]
```

demo/main.stet draws a dashboard in the terminal: `stet build demo/main.stet -o tmp/demo && tmp/demo`.

## Using it
Lengths are whole numbers in a unit of your choice, such as pixels or 64ths of one. Rows and columns count from 0.

| An item's `place` | Where it goes |
|-|-|
| `:auto(Span { rows: 2, columns: 3 })` | The first free cells after the previous automatic item, or if the grid `is_dense`, anywhere. The default is one cell. |
| `:auto(Span { column: 1 })` | The same, but starting in that column. It may span `rows` and `columns` too. |
| `:at(Area { row: 1, column: 0, columns: 2 })` | Those cells. It may overlap other items that aren't automatic. |
| `:named("header")` | The cells with that name in the grid's `areas`, which has a line for each row and a word for each column. A dot names nothing. |
| `:at_to_end(…)`, `:named_to_end(…)` | The same, and on down to the last row, however many are added. |

| A track | Its size |
|-|-|
| `:fixed(60)` | Exactly that. Clipping larger content is up to you. |
| `:fit` | What its content needs. Added rows are like this, unless you set `added_rows`. |
| `:fraction(2)` | A share, by weight, of what remains of the `width` or `height` that you pass, but no less than its content needs. If you pass none, the fractions hold their content and keep their proportions. |

If a spanning item needs more room, its fractions grow, or its fitted tracks if it has no fraction. Content can make the grid larger than the space that you pass, so read its size from `layout.columns.length()` and `layout.rows.length()`. `layout.areas` has each item's cells. Column i starts at `layout.columns.lines[i]` and is `layout.columns.sizes[i]` wide, and the last line is the far edge.

Given a space, the fractions get the most even sizes that hold the content and use it up. The one that's largest for its weight is as small as it can be, then the next largest, and so on, to within rounding. So in a width of 1200, if the first two of four equal columns need 400 and the middle two need 1000, they get 100, 500, 500 and 100. Where the most even sizes would pass the edge, staying inside the space comes first.

Heights never affect the columns. So for text that wraps, lay out once, measure each item's height at its rectangle's width, and lay out again.

`lay_out` fails with a `Problem` if `areas` is malformed, a name is unknown, an item doesn't fit in the columns or in `max_rows`, or the grid's size doesn't fit in an Int.

Memory grows with the grid's items and its cells, even empty ones. A million cards take under a second, and [some grids take longer](#how-long-it-takes).

An item at an absurd row would exhaust memory, which ends your program. So if positions or spans come from someone you don't trust, set `max_rows`, and limit the number of items too. A gallery's columns take memory as well, so don't let them choose its `max_columns`.

## Choosing a column
Give an automatic item a `column`, and it takes the highest row where its cells are free, starting in that column. In this form, that keeps a checkbox with no label among the fields.

```stet
import layout/gridtracks { Grid, Item, Span }

fn main() {
  form = Grid { columns: [:fit, :fraction(1)], column_gap: 10, row_gap: 10 }
  label = Item { width: 80, height: 20 }
  field = Item { height: 20 }
  checkbox = Item { place: :auto(Span { column: 1 }), height: 20 }

  layout = form.lay_out([label, field, checkbox, label, field], width: 400)
  for rect in layout.rects { Console.print("{rect.width} x {rect.height} at {rect.x}, {rect.y}") }
}
```
```text
80 x 20 at 0, 0
310 x 20 at 90, 0
310 x 20 at 90, 30
80 x 20 at 0, 60
310 x 20 at 90, 60
```

It's still an automatic item. It flows around those placed by name or position, and later ones go on from it. It also keeps its reading order, so it only goes back to a hole before the previous automatic item if the grid `is_dense`.

Without a gallery, it's refused as `outside_columns` if its column and span reach past the last column, and as `no_room` if items that run to the end shut it out. `max_rows` applies as usual.

A pattern that takes a `Span` apart has to allow for its column, as in `Span { rows, columns, .. } = span`.

## A gallery
A gallery holds any number of cards, in as many columns as fit, and pushes down what's below it. It's a name that covers one cell of `areas`, in a fractional column. Every automatic item is then a card, and goes only there.

```stet
import layout/gridtracks { Gallery, Grid, Item }

fn main() {
  grid = Grid {
    columns: [:fit, :fraction(1)],
    rows: [:fixed(60), :fit, :fixed(40)],
    areas: ["head head", "side cards", "foot foot"],
    column_gap: 10,
    row_gap: 10,
    gallery: Gallery { name: "cards", least_width: 200 },
  }

  var items: List<Item> = [
    Item { place: :named("head") },
    Item { place: :named("side"), width: 180 },
    Item { place: :named("foot") },
  ]

  for _ in 0..5 { items.push(Item { height: 100 }) }

  for width in [830, 809, 300] {
    layout = grid.lay_out(items, width: width)
    Console.print("in {width}: columns {layout.columns.sizes}, foot at {layout.rects[2].y}")
  }
}
```
```text
in 830: columns [180, 206, 207, 207], foot at 290
in 809: columns [180, 304, 305], foot at 400
in 300: columns [180, 200], foot at 620
```

- **Across,** your columns are sized first, and the gallery's needs `least_width` or its widest card. It's then divided into the most equal columns that are each at least `least_width` and hold every card, up to `max_columns`, which is 1,000 unless you set it. A card that spans more columns than that is narrowed to all of them.
- **A card's `column`** counts from the gallery's first. If the card would reach past the last, it moves left just far enough to fit, and isn't refused. Its column has no effect on how many the gallery has.
- **Down,** the gallery's row is repeated as often as the cards need, as the same kind of track.
- **Other items** are still placed in the grid as you declared it, where the gallery is one column and one row. One in that column or row covers all that it becomes. The cells, sizes and lines that come back count the finished grid's tracks.

`lay_out` also fails if the gallery's name is unknown, covers more than one cell or isn't in a fractional column, or if another item would cover its cell. `max_rows` applies to other items as you declared them. A card is refused if it reaches past that, or if the rows that it adds would take the whole grid past it.

Rounding may cost a gallery a column when the width grows by a unit. Between two fractions of 2, with no gaps, a gallery in a fraction of 1 with a `least_width` of 200 has two columns at a width of 1997, one at 1998 and two at 1999.

## How long it takes
Items with columns take about as long as items without, and cards take about as long in a gallery as without one.

| Grid | Time |
|-|-|
| A million cards of mixed spans in 12 columns, dense or not | 0.4 s |
| 8,000 pictures of up to 248 rows by 258 columns, dense in 2,048 columns | 0.4 s |
| A million bookings of 180 widths, dense in 365 columns, with columns or without | 3 s |
| A rota of a million positioned items, one to a row in 1,000 columns, and an automatic item 1,000 rows tall | 0.5 s |

Three kinds of grid are slow, since they go over the same cells or tracks again and again:
- **A very large dense grid with many different spans.** Each different span and column may search the whole grid once. So 64,000 of those pictures take about 10 seconds. That rota takes about 20 if it's dense and has 100 tall items of different heights, against half a second in reading order.
- **Many large items that overlap.** Each pays for all its cells, so 100,000 positioned items of 1,000 rows by 1,000 columns, on top of each other, take about 4 seconds.
- **Many items that each span thousands of tracks.** Sizing goes over every track of each, so 20,000 items that each span 10,000 columns take about 1.5 seconds.

## What's proved
The claims are at the top of `lay_out`, in gridtracks.stet. Those about a gallery are spelled out in with_gallery.stet.

**Where items go,** in every layout that `lay_out` returns for a grid with no gallery:
- An automatic item has the span that it asked for, stays inside the columns, and shares no cell with any other item. If you give it a column, it starts there.
- Automatic items start in reading order, unless the grid is dense.
- An automatic item has the first free cells. Anywhere earlier that its order and its column allow, it would overlap an earlier item or one that isn't automatic.
- Every other item has the cells that it asked for. For a name, those are just the cells that have it in `areas`. One that runs to the end also has those below, down to the last row.
- The declared rows are kept, and the last row that's added is one that an item needs. None is added past `max_rows`.

**How large things are,** across and down:
- Each rectangle starts on its grid lines, and its size is exactly its tracks plus the gaps between them. Each line's position is the sum of the tracks and gaps before it, and `length()` is the sum of them all.
- Fixed tracks have their declared sizes.
- An item is at least as wide and as tall as its content, unless all its tracks that way are fixed.
- A fitted track is no larger than an even share, rounded up, of what some item across it needs beyond gaps and fixed tracks. Items that cross a fraction don't count.
- If there's a fraction, the grid is at least as large as the space that you pass.
- The grid passes the edge of the space only if it has to, and only as far. With the fixed and fitted tracks as they are, no other sizes for the fractions would hold the content in less.
- If there's room for the gaps and the other tracks, and the fractions' exact shares of what remains would hold all the content, the grid ends exactly at the edge of the space. Each fraction is then within one unit of its share.
- Otherwise, with a space, only an upper limit is proved. A fraction is no larger than its share, rounded up, of what some item across it needs, or of the remaining space if the grid ends exactly at the edge. Under two spans that partly overlap, it may pass that limit if the first fits exactly.
- With no space, each fraction is within one unit of its share, at the lowest rate that holds all the content.

These limits are on each track. For fitted tracks, and for fractions with no space, they don't say that the whole grid is the smallest that holds its spans. And once content takes a fraction past its share of the space, they don't say that the sizes are the most even. That's only tested.

With a gallery, the rules for tracks apply to the finished rows, and to the columns as you declared them. There the cards and the least width count as content in the gallery's column.

**With a gallery:**
- Every card is inside the gallery, with the span that it asked for or narrowed to all the gallery's columns. It shares no cell with any other item, and has the gallery's first free cells, in its column if it has one, and in reading order unless the grid is dense.
- A card that you give a column starts there if it fits, and otherwise ends in the gallery's last column.
- Whatever its column, no refusal names a card but `too_many_rows`. The grid as a whole can still be `too_large`.
- No card's rectangle reaches down past the top of an item that you declared below the gallery.
- Every other item has just the tracks that come from those it asked for. One that runs to the end reaches the very last row.
- The gallery has one row, or else a card needs its last. Each is the same kind of track as the declared one, and the other rows keep their kinds. None is added past `max_rows`.
- The gallery has as many columns as fit, up to `max_columns`. They're equal but for rounding, none is under the least width, and with their gaps they fill the declared column exactly. Each card still holds its content after the rounding.
- If a gallery is accepted at one width, any other width can only be refused as `too_many_rows` or `too_large`.

**What's refused:**
- A valid grid is accepted. The proof covers every grid where:
  - `areas` has a word for each column and draws rectangles, names are known, and positions are inside the columns.
  - Without a gallery, each automatic item has enough adjacent columns, from its own if it's given one, that are clear of items that run to the end.
  - With a gallery, its name is on one cell of a fractional column, which no other item would cover. Any card will do.
  - Lengths are at most 10 million, weights at most 1,000, and declared columns at most 100 million.
  - The rows would stay within `max_rows` and 100 million, even if each automatic item had new rows to itself. A tighter `max_rows` is only tested.
- A refusal for a malformed picture, an unknown name, a gallery's cell, an item that would cover it, a position or a given column that reaches outside the columns, or a position past `max_rows` is true of the row, name or item that it gives.

**How a call ends.** `lay_out` never panics, and never loops forever. That leaves out:
- Time and memory. A call can run out of memory, or [take a long time](#how-long-it-takes).
- Building its arguments. A negative length, row or column, or a span or weight of 0, panics in your own code before the call. So check numbers that come from outside.

The proofs take Stet's standard library as given, including how it splits a line into words.

## What's only tested
- Just when an automatic item is refused, in a grid that the proof above doesn't cover. Tests compare that with a plain search, along with which card the row limit refuses, and which problem is reported if there are several.
- That grids beyond those lengths and weights are accepted, up to what an Int holds.
- That spans which are nested or apart get the smallest grid that holds them, fitted tracks included.
- That fractions get the most even sizes, where those fit the space. Tests compare them with exact sizes, however the spans overlap. Under spans that partly overlap, each is within a unit. Rounding can cost up to a unit more for each span where spans are nested or apart, or where it's only rounding that lets the plain shares hold the content.
- Which fractions give up length, and which take it, to keep spans that partly overlap inside the space. That has only worked examples.
- That heights don't affect the columns, and that once items have their cells, their order doesn't affect the sizes.
- The wording of each `Problem`, the examples above, and that a million items are laid out, with a gallery and without, and with columns and without.
- That the pictures, the bookings and the rota in the table above, and 24 large drawn grids, each take under a minute. The times themselves were measured, and no test compares them.
- That in reading order, automatic items of any height are given cells or refused at once.

## Working on the package
gridtracks.stet has all that callers use, and its `lay_out` is the place to start reading. with_gallery.stet lays out a grid that has a gallery, and core/ has a module for each step. Files whose names end in `_rules`, and those in a proofs/ folder, are only for the prover and never run.

| Where | What's tested there | How to run it |
|-|-|-|
| A .tests file beside a module | That module by itself. | `stet test` |
| tests/ | The whole package, as a caller sees it. Files whose names end in `_model` compare drawn grids with slow, plain models, and the other .tests files have worked examples. | `stet test` |
| test/ | What needs a built program. These scripts time large grids, and install the package to run this page's examples. Stet requires this name for the folder. | `stet test --scripts` |

`stet prove` checks the proofs.
