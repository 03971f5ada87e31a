# Reviews

## 2027-01-06, at 77c8d4f
Three bugs. None was found in where items go, or in which problem is reported.

### What I tried
- From a project that installed the package, 100,000 random grids against a separate model of the tickets' rules. They mixed columns, names, positions, items that run to the end, dense filling, galleries and `max_rows`. Every cell, row count and refusal agreed. Shuffling and doubling the placed items of 33,000 of them changed no size.
- 8,000 grids of fractions, comparing those that fit their space with the most even sizes that hold the content. Spans that are nested or apart were always within a unit. For the others, see bug 1.
- Up to a million items with columns and without, in 12 to 1,000 columns. In reading order, a million always took under a second.
- The largest lengths, weights, spans and columns, a grid with no columns, and tabs and non-ASCII text in `areas`.

### Bugs, worst first
**1. A fraction gets nothing, while an equal one has length that nothing needs.**
- Input: four columns of `:fraction(1)`, no gaps and a width of 1200. One item is at `Area { row: 0, column: 0, columns: 2 }` and needs a width of 400. One is at `Area { row: 1, column: 1, columns: 2 }` and needs 1000. A third is at `Area { row: 0, column: 3 }` and needs nothing.
- Right answer: columns of 100, 500, 500 and 100. NOTES.md says that when content takes a fraction past its share, "the others share the rest", and README.md allowed only "a few units" of rounding under spans that partly overlap. Those sizes hold every item. The program gives them for the mirror image, and when the first item is left out.
- It gave 200, 500, 500 and 0, so the third item has no width. Rows do the same, with automatic items alone. In about 7% of 3,000 random grids with two to four items that fit their space, a fraction was over 10 units from the most even sizes.

**2. A dense grid of a million items with columns takes minutes, and six times as long as without.**
- Input: a year's bookings, packed into rows. There are 365 columns of `:fraction(1)`, `is_dense` and a width of 3650. Item i, of a million, spans `1 + i % 180` columns, is given column `i / 180 * 7919 % (366 - columns)`, and needs a height of 20.
- Right answer: the same layout, in seconds. TICKET.md and README.md say that a million items with columns take about as long as a million without. README.md does warn that dense filling is slower with many different spans and columns, but its example is 2 seconds. A separate program placed these items in 5 seconds, with the same 379,369 rows and the same sum of the items' rows.
- It took 410 seconds, against 70 for the same spans with no columns, and 0.8 in reading order.
- Just two kinds of item can also be slower. In 1,000 dense columns, with every thousandth item spanning them all from column 0 and the rest given column 5, a million took 4.9 seconds and over a gigabyte. With no columns they took 0.3 seconds.

**3. An item past row 2^56 hangs the call, and isn't refused.** This is minor, since it takes an absurd span, and `max_rows` prevents it.
- Input: `Grid { columns: [:fit] }`, with `[Item { place: :auto(Span { rows: 1 << 56 }) }, Item {}]`.
- Right answer: `too_large`. NOTES.md says that an automatic item that reaches past row 2^56 is refused so, and a test has these two items in the other order.
- It was still running after two minutes, in 14 MB. Before the last ticket, it ran out of memory at once.

### For the owner to decide
- **Does "programs that give no column work unchanged" cover patterns?** A caller with `Span { rows, columns } = span` ran at 0ceef72, and no longer compiles. Neither README.md nor NOTES.md says so.
- **May a gallery lose a column as the window gets wider?** Take fractions of 2, 1 and 2, no gaps, and a gallery in the middle with a least width of 200. It has two columns at 1997, one at 1998 and two at 1999. That follows the rule for rounding, but the cards would jump during a resize.
- **Should a bad number be a `Problem`?** A span of 0 or a width of -1 panics in the caller, as the value is built, before `lay_out` can refuse it.
- **May a card's column make the grid `too_large`?** Two cards 2^62 tall are accepted side by side, but refused if both are given column 0. NOTES.md allows that, though rule 15 says that only the row limit may refuse them. No real screen would meet it.
- **The open question in NOTES.md** is as it describes: items given columns 2 and then 0 go in (0, 2) and (1, 0). SPEC.md's reading order supports that.
