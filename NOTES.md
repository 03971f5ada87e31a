# Notes

There are no open questions.

## Rules that must always hold
1. An item that I place by name or position is exactly where I put it, in the grid as I declared it. There a gallery is one column and one row.
2. An automatically placed item never shares a cell with any other item, and never leaves my columns.
3. An automatic item gets the first free cells that keep its reading order, or the first of all if I ask for dense filling. If I give it a column, it starts there, unless a gallery is too narrow for that. No row is added that no item needs.
4. An item's size is exactly its tracks plus the gaps between them, and it starts on its grid line.
5. A fixed track is the size that I declared, whatever is in it.
6. An item gets at least its content's size, unless all of its tracks are fixed.
7. No track is larger than its content or its share of the space calls for. If any sizes for the fractions hold the content in the space, they use all of it, and rounding neither loses a unit nor adds one. If none do, the grid passes the edge by as little as the fractions can. A gallery's least width counts as content.
8. Where the most even sizes that hold the content fit my space, my fractions get them, to within rounding. The one that's largest for its weight is as small as it can be, then the next largest, and so on.
9. Cards stay inside the gallery, and whatever I declared below it stays below every card.
10. A gallery's columns always follow its width. It has as many as fit, none under its least width, and with their gaps they fill its declared column exactly.
11. A valid grid is accepted, and no input causes a panic or an endless loop. Neither a new width nor a card's column gets a gallery refused, except through the row limit or by making the grid too large to measure.

## Other rules

### Placing
- A named area with no item in it doesn't keep its cells, so automatic items flow into it. An empty item placed there keeps them out.
- Only a single dot in `areas` names nothing. `...` is a name like any other, so `"... a ..."` is refused as not a rectangle.
- Automatic items flow around all the others, even those that come later in the list.
- Without a gallery, rows are only added at the end. So cards that don't fit above a footer in `areas` go on below it, and a sidebar that runs to the end crosses it.
- Without a gallery, columns are never added. An automatic item that's wider than the columns left free by those that run to the end is refused, unless it fits above them.
- Every declared track is kept, with its gap, even if it's empty. So is every row that `areas` draws.

### Sizing
- Without a fraction, spare space is left unused after the last track.
- A spanning item's extra length goes first to the tracks that are smallest for their weight. CSS shares it out evenly instead.
- On fitted tracks, narrow spans are sized before wide ones. Spans that cross a fraction come last. Spans that partly overlap may get a larger grid than the smallest that could hold them, if they're on fitted tracks or there's no space to fill.
- Fitted tracks don't depend on the space, and don't give way to keep the grid inside it. Items 60 and 100 wide that share the middle of three fitted columns get 30, 50 and 50, even in a space of 120.
- Where the most even sizes would pass the edge, the later fractions give way, even if more even sizes would fit. Two items 12 wide, across the first three and the last three of four equal columns, get 0, 4, 8 and 0 in a space of 12.
- When a length is shared, what's rounded off one track is carried to the next, so 100 in three is 33, 33 and 34.

### A gallery
- It needs its least width and keeps one row even with no cards, and columns that no card uses are kept.
- Its columns are counted by exact shares, before rounding. A card that spans more columns than there are counts as spanning them all, and a card's column has no effect on the count.
- Rounding may cost it a column when the width grows by a unit. Between two fractions of 2, with no gaps, a gallery in a fraction of 1 with a least width of 200 has two columns at a width of 1997, one at 1998 and two at 1999.

### Refusals
- Of several problems, one in `areas` is reported first, then the gallery's, then the first of the items that aren't automatic, and then the first automatic one. With a gallery, a grid that's too wide to measure is refused before any card is.
- A gallery is refused if its name is unknown, or else if it covers more than one cell, or else if its column isn't a fraction.
- Without a gallery, an automatic item is refused if its column and span reach past the last column, even from column 0, or else if it has no room, as when items that run to the end shut it out, or else by the row limit.
- An item that would cover the gallery's cell is refused, even by running to the end, and even with no cards. That comes after the item's other problems.
- `max_rows` limits the rows that items ask for, and has no default. Declared rows may pass it, and an item that runs to the end still covers them.
- With a gallery, `max_rows` applies to other items as they were declared. A card is refused if it reaches past the limit, or if rows that it adds would take the whole grid past it. That counts the rows that positioned items add.
- A grid whose width or height doesn't fit in an Int is refused as too large, even if it's only the cards' columns that make it so tall.
- An automatic item that reaches past row 2^56 is refused as too large, and without a gallery, so is a positioned one.
