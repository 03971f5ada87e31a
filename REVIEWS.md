# Reviews

## 2027-01-06, at 77c8d4f
Three bugs. None was found in where items go, or in which problem is reported.

### What I tried
- From a project that installed the package, 100,000 random grids against a separate model of the tickets' rules. They mixed columns, names, positions, items that run to the end, dense filling, galleries and `max_rows`. Every cell, row count and refusal agreed. Shuffling and doubling the placed items of 33,000 of them changed no size.
- 8,000 grids of fractions, comparing those that fit their space with the most even sizes that hold the content. Spans that are nested or apart were always within a unit. For the others, see bug 1.
- Up to a million items with columns and without, in 12 to 1,000 columns. In reading order, a million always took under a second.
- The largest lengths, weights, spans and columns, a grid with no columns, and tabs and non-ASCII text in `areas`.

### Bugs, worst first
**1. A fraction gets nothing, while an equal one has length that nothing needs.**
- Input: four columns of `:fraction(1)`, no gaps and a width of 1200. One item is at `Area { row: 0, column: 0, columns: 2 }` and needs a width of 400. One is at `Area { row: 1, column: 1, columns: 2 }` and needs 1000. A third is at `Area { row: 0, column: 3 }` and needs nothing.
- Right answer: columns of 100, 500, 500 and 100. NOTES.md says that when content takes a fraction past its share, "the others share the rest", and README.md allowed only "a few units" of rounding under spans that partly overlap. Those sizes hold every item. The program gives them for the mirror image, and when the first item is left out.
- It gave 200, 500, 500 and 0, so the third item has no width. Rows do the same, with automatic items alone. In about 7% of 3,000 random grids with two to four items that fit their space, a fraction was over 10 units from the most even sizes.

**2. A dense grid of a million items with columns takes minutes, and six times as long as without.**
- Input: a year's bookings, packed into rows. There are 365 columns of `:fraction(1)`, `is_dense` and a width of 3650. Item i, of a million, spans `1 + i % 180` columns, is given column `i / 180 * 7919 % (366 - columns)`, and needs a height of 20.
- Right answer: the same layout, in seconds. TICKET.md and README.md say that a million items with columns take about as long as a million without. README.md does warn that dense filling is slower with many different spans and columns, but its example is 2 seconds. A separate program placed these items in 5 seconds, with the same 379,369 rows and the same sum of the items' rows.
- It took 410 seconds, against 70 for the same spans with no columns, and 0.8 in reading order.
- Just two kinds of item can also be slower. In 1,000 dense columns, with every thousandth item spanning them all from column 0 and the rest given column 5, a million took 4.9 seconds and over a gigabyte. With no columns they took 0.3 seconds.

**3. An item past row 2^56 hangs the call, and isn't refused.** This is minor, since it takes an absurd span, and `max_rows` prevents it.
- Input: `Grid { columns: [:fit] }`, with `[Item { place: :auto(Span { rows: 1 << 56 }) }, Item {}]`.
- Right answer: `too_large`. NOTES.md says that an automatic item that reaches past row 2^56 is refused so, and a test has these two items in the other order.
- It was still running after two minutes, in 14 MB. Before the last ticket, it ran out of memory at once.

### For the owner to decide
- **Does "programs that give no column work unchanged" cover patterns?** A caller with `Span { rows, columns } = span` ran at 0ceef72, and no longer compiles. Neither README.md nor NOTES.md says so.
- **May a gallery lose a column as the window gets wider?** Take fractions of 2, 1 and 2, no gaps, and a gallery in the middle with a least width of 200. It has two columns at 1997, one at 1998 and two at 1999. That follows the rule for rounding, but the cards would jump during a resize.
- **Should a bad number be a `Problem`?** A span of 0 or a width of -1 panics in the caller, as the value is built, before `lay_out` can refuse it.
- **May a card's column make the grid `too_large`?** Two cards 2^62 tall are accepted side by side, but refused if both are given column 0. NOTES.md allows that, though rule 15 says that only the row limit may refuse them. No real screen would meet it.
- **The open question in NOTES.md** is as it describes: items given columns 2 and then 0 go in (0, 2) and (1, 0). SPEC.md's reading order supports that.

## 2027-01-06, at ba78a41
Two more bugs, both about time, and no new wrong answer. The code hasn't changed since the review above, so its bugs still stand, and the numbers here go on from them.

### What I tried
- 60,000 grids that mix fixed, fitted and weighted tracks, with a space and without, against a model in exact fractions. With spans that are nested or apart, no track was more than 1.3 units from it.
- 60,000 more, where spans may partly overlap. Given a width, adding a unit to it or to one item's content never changed a track's size by more than a unit.
- The sizes in 40,000 random galleries, against the ticket's rule for their columns and the same tracks in grids with no gallery. All agreed exactly.
- The large tests from before each of the last two tickets, on the code then and now. The row counts were the same, and the times about the same.
- Pictures with a million names, masonry in rows of one unit with a footer and without, a million items of random sizes, and a million positioned items. None took more than a few seconds, apart from those below.
- The demo, and a web page that installed the package. The page was released, and its test got the README's gallery right, with a weight of 2^50 too.

### Bugs, worst first
**4. A few thousand items of different sizes take minutes in a fine, dense grid.**
- Input: pictures packed on a canvas, with a track for each pixel. There are 2,048 columns of `:fixed(1)`, `added_rows: :fixed(1)` and `is_dense`. Item i, of 8,000, is automatic with no column, and spans `8 + i * 7919 % 241` rows and `8 + i * 104729 % 251` columns.
- Right answer: the same layout, in seconds. A separate program placed them in 1.1 seconds, in the same 69,894 rows. For the first 2,000 I compared every item's cells, and they agreed. README.md does warn about many different spans, but its example is 2 seconds for 10,000 items.
- It took 316 seconds, against 0.08 in reading order. The first 1,000 took 2.4 seconds, 2,000 took 13, and 4,000 took 58. Unlike bug 2, this needs neither columns nor a million items.

**5. One tall automatic item can add over a minute, even in reading order.** This is minor, since it takes a very large grid.
- Input: 1,000 columns of `:fraction(1)`. Item i, of a million, is at `Area { row: i, column: i % 1000 }`, as on a rota. One more item is `:auto(Span { rows: 1000, columns: 2 })`.
- Right answer: the same layout, of 1,000,002 rows, in a few seconds. README.md names two things that take much longer, dense filling and items that overlap, and this has neither. The last item has only 2,000 cells.
- It took 74 seconds, against 0.9 without the last item. With 100,000 positioned items it took 3.7 seconds.

### For the owner to decide
- **Should a grid with no automatic items pay for its empty cells?** Take a sheet of 4,096 fixed columns, whose only item is a row of totals at `Area { row: 999_999, column: 0, columns: 4096 }`. It took 3.5 GB, though the answer is one rectangle and about a million tracks. README.md says that memory grows with the cells, but running out ends the caller's program, and a `max_rows` of a million lets this through.
