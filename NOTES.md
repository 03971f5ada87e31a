# Notes

## Open questions
- **May a fractional track be smaller than its content?** SPEC.md calls it "a share of what remains", but says only of fixed tracks that they never stretch. Here it may not, as with `1fr` in CSS: it keeps its content's size, and the others share the rest. So a grid can come out larger than the space that it was given.
- **Does a named area with no item in it keep its cells?** Here it doesn't, as in CSS, so cards flow into it. An empty item placed there keeps them out.
- **May items that are placed by name or position overlap each other?** SPEC.md forbids that only for automatic ones. Here they may, so that a badge can lie on a picture.
- **Should fitted tracks give way to keep the grid inside its space, as fractions do?** Here they don't depend on the space. Items 60 and 100 wide that share the middle of three fitted columns get 30, 50 and 50, which overflows a space of 120, though their mirror image gets 50, 50 and 10. The smallest grid would be 0, 100 and 0.
- **Should `max_rows` have a default?** Here it has none, so one item at row 2^40 ends the caller's program for lack of memory. A default would turn that into a refusal, but SPEC.md gives no limit, and it would also refuse an honest grid that's longer.
- **Should a run of dots in `areas` name nothing, as in CSS?** Here only a single dot does. `...` is a name like any other, so `"... a ..."` is refused as not a rectangle.

## Rules that must always hold
1. An item that I place by name or position is exactly where I put it.
2. An automatically placed item never shares a cell with any other item, and never leaves my columns.
3. Automatically placed items keep their reading order, unless I ask for dense filling.
4. An item's size is exactly its tracks plus the gaps between them, and it starts on its grid line.
5. A fixed track is the size that I declared, whatever is in it.
6. An item gets at least its content's size, unless all of its tracks are fixed.
7. Fractional tracks use all the space that remains. Rounding neither loses a unit nor adds one.
8. An automatic item gets the first free cells, and no row is added that no item needs.
9. No track is larger than its content or its share of the space calls for. If any sizes for the fractions hold the content in the space, the grid ends exactly at its edge. If none do, it passes the edge by as little as the fractions can.
10. A valid grid is accepted, and no input causes a panic or an endless loop.

## Other rules
- Automatic items flow around all the others, even those that come later in the list.
- Rows are only added at the end. So cards that don't fit above a footer in `areas` go on below it, and a sidebar that runs to the end crosses it.
- Columns are never added. An automatic item that's wider than the columns left free by those that run to the end is refused, unless it fits above them.
- Every declared track is kept, with its gap, even if it's empty. So is every row that `areas` draws.
- `max_rows` limits the rows that items ask for. Declared rows may pass it, and an item that runs to the end still covers them.
- Of several problems, one in `areas` is reported first, then the first of the items that aren't automatic, and then the first automatic one.
- Without a fraction, spare space is left unused after the last track.
- A spanning item's extra length goes first to the tracks that are smallest for their weight. CSS shares it out evenly instead.
- Narrow spans are sized before wide ones, and those that cross a fraction come last. Once items have their cells, their order doesn't affect the sizes. Spans that partly overlap may get a larger grid than the smallest that could hold them, if they're on fitted tracks or there's no space to fill.
- Staying inside the space comes before the fractions' proportions. Two items 100 wide that share the middle of three even columns get 40, 60 and 40 in a space of 140, and 0, 100 and 0 in one of 100 or less.
- When a length is shared, what's rounded off one track is carried to the next, so 100 in three is 33, 33 and 34.
