# Notes

## Open questions
1. When the most even sizes would pass the edge, should the fractions be as even as the space allows? The ticket only says that staying inside comes first. For now they start from the most even sizes, and the later ones give way. So two items 12 wide, across the first three and the last three of four equal columns, get 0, 4, 8 and 0 in a space of 12, and not 0, 6, 6 and 0.
2. Should a gallery keep its old columns where the most even sizes change its width? The ticket asks both for those sizes and for the same cells as before, and rule 12 ties a gallery's columns to its width. For now it follows its new width, so its cards can move, and `max_rows` can then refuse other ones. That only happens under spans that partly overlap.

## Rules that must always hold
1. An item that I place by name or position is exactly where I put it, in the grid as I declared it. There a gallery is one column and one row.
2. An automatically placed item never shares a cell with any other item, and never leaves my columns.
3. Automatically placed items keep their reading order, unless I ask for dense filling.
4. An item's size is exactly its tracks plus the gaps between them, and it starts on its grid line.
5. A fixed track is the size that I declared, whatever is in it.
6. An item gets at least its content's size, unless all of its tracks are fixed.
7. Fractional tracks use all the space that remains. Rounding neither loses a unit nor adds one.
8. An automatic item gets the first free cells, in the gallery if there is one, and in its column if it has one. No row is added that no item needs.
9. No track is larger than its content or its share of the space calls for. If any sizes for the fractions hold the content in the space, the grid ends exactly at its edge. If none do, it passes the edge by as little as the fractions can. A gallery's least width counts as content.
10. A valid grid is accepted, and no input causes a panic or an endless loop.
11. Cards stay inside the gallery, and whatever I declared below it stays below every card.
12. The gallery has as many columns as fit, none under its least width, and with their gaps they fill its declared column exactly.
13. A gallery that's accepted at one width is accepted at every other, unless it passes the row limit or is too large to measure.
14. An item that I give a column starts in that column, unless a gallery is too narrow for that.
15. A card's column never gets it refused, except through the row limit or by making the whole grid too large to measure.
16. Where the most even sizes that hold the content fit my space, my fractions get them, to within rounding. The one that's largest for its weight is as small as it can be, then the next largest, and so on.

## Other rules
- A fractional track is never smaller than its content, as with `1fr` in CSS. The others share the rest, so a grid can come out larger than its space.
- A named area with no item in it doesn't keep its cells, so automatic items flow into it. An empty item placed there keeps them out.
- Items that are placed by name or position may overlap each other, so that a badge can lie on a picture.
- Fitted tracks don't depend on the space, and don't give way to keep the grid inside it. Items 60 and 100 wide that share the middle of three fitted columns get 30, 50 and 50, even in a space of 120.
- `max_rows` has no default. Without it, an item at row 2^40 ends the caller's program for lack of memory. An automatic item that reaches past row 2^56 is refused as too large, and without a gallery, so is a positioned one.
- Only a single dot in `areas` names nothing. `...` is a name like any other, so `"... a ..."` is refused as not a rectangle.
- Automatic items flow around all the others, even those that come later in the list.
- Without a gallery, rows are only added at the end. So cards that don't fit above a footer in `areas` go on below it, and a sidebar that runs to the end crosses it.
- Without a gallery, columns are never added. An automatic item that's wider than the columns left free by those that run to the end is refused, unless it fits above them.
- An automatic item with a column takes the highest row where its cells are free, after the automatic item before it unless the grid is dense. Later automatic items go on from it, as from any other.
- Without a gallery, an item whose column and span reach past the last column is refused for that, even in column 0. Or else it's refused for having no room, if items that run to the end shut it out of its columns, or else by the row limit. These are an automatic item's problems, in the order below.
- Every declared track is kept, with its gap, even if it's empty. So is every row that `areas` draws.
- `max_rows` limits the rows that items ask for. Declared rows may pass it, and an item that runs to the end still covers them.
- Of several problems, one in `areas` is reported first, then the gallery's, then the first of the items that aren't automatic, and then the first automatic one.
- Without a fraction, spare space is left unused after the last track.
- A spanning item's extra length goes first to the tracks that are smallest for their weight. CSS shares it out evenly instead.
- On fitted tracks, narrow spans are sized before wide ones. Spans that cross a fraction come last. Once items have their cells, their order doesn't affect the sizes. Spans that partly overlap may get a larger grid than the smallest that could hold them, if they're on fitted tracks or there's no space to fill.
- Staying inside the space comes before evenness. Two items 100 wide that share the middle of three even columns get 40, 60 and 40 in a space of 140, and 0, 100 and 0 in one of 100 or less.
- When a length is shared, what's rounded off one track is carried to the next, so 100 in three is 33, 33 and 34.

### With a gallery
- A grid has at most one. It's a name that covers exactly one cell, in a fractional column, with a least column width and a greatest number of columns, which is 1,000 unless it's given. Both are at least 1.
- Every automatic item is a card, and goes only in the gallery, even if other cells are empty.
- The declared columns are sized first. The cards count as one item in the gallery's cell, which needs the least width or the widest card's, whichever is more. It needs the least width even with no cards.
- The gallery's column is then divided into equal columns. Their number is the largest, up to the greatest, at which an exact share is at least the least width, and every card's span of shares and gaps holds its content. Columns that no card uses are kept.
- A card that spans more columns than the gallery has is narrowed to all of them, both for that count and when it's placed.
- A card's column counts from the gallery's first. If the narrowed card would reach past the last, it moves left just far enough to fit. Its column has no effect on how many the gallery has.
- The rows that cards' columns add count toward the grid's height like any others, so a grid that they make too tall for an Int is refused as too large to measure.
- The gallery's row is repeated as often as the cards need, and appears at least once. Each copy is the same kind of track, and later rows move down and keep their own kinds.
- Another item in the gallery's column covers all its columns, and one in its row covers all its rows. One that runs to the end reaches the very last row. The cells, sizes and lines that come back count the finished grid's tracks.
- The gallery is refused if its name is unknown, or else if it covers more than one cell, or else if its column isn't a fraction.
- An item that would cover the gallery's cell is refused, even by running to the end, and even with no cards. That comes after the item's other problems.
- `max_rows` applies to other items as they were declared. A card is refused if it reaches past the limit, or if rows that it adds would take the whole grid past it. That counts the rows that positioned items add.
- A grid that's too wide to measure is refused before any card is, since the cards' rows depend on the columns.
