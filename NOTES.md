# Notes

## Open questions about the spec
None.

## Rules that must always hold
The time limits are for an optimized native build on an idle machine.

1. Every cell reads back as I last painted it, and an edit changes no cell outside its area.
2. A square that appears many times is stored once: no two live nodes describe the same square.
3. A sweep never takes anything that my canvas, my snapshots or the edit I'm making still need.
4. An edit that fails leaves my picture and my snapshots as they were.
5. I'm told that the pool is full only if the edit wouldn't fit even after a sweep.
6. The pool and its lookup table fit in a megabyte, which is 1,000,000 bytes, whatever I draw.
7. A few hundred thousand edits of cells, sprites or small regions take seconds at most, even when the pool is nearly full. Starting from a blank canvas, 300,000 fills of vast regions take about a minute at most, and so do as many vast tilings with a pattern as small as 3 by 5. Larger patterns may take longer.
8. A snapshot only ever gives me the picture that it was taken of, and another canvas's snapshot changes nothing of mine.
9. A viewport over the limit is refused, and my program carries on with its picture.
10. No image or save that was prepared beforehand makes my later edits over three times slower than noise of its size does.
11. Cells, node counts and refusals are the same on every run.
12. Whatever I save comes back, cell for cell, in the picture and in every listed snapshot. Later releases still open it.
13. A save's bytes depend only on its pictures, in order. It takes at most 10 bytes for each node that they need, plus 4 for each listed snapshot, plus 64.
14. Saving changes nothing, and works in a full pool.
15. Bytes that no save could have given are refused as `:damaged`, whatever room there is. No bytes stop my program, hang it, or take memory out of proportion to their length, apart from a new canvas's megabyte.
16. An open or an import is told that the pool is full exactly when the whole save wouldn't fit, even after a sweep. A failed import leaves my picture, my snapshots and my free room as they were.
17. After an open or an import, all of these rules still hold. An opened canvas is a different canvas from every other, for rule 8.
18. Saving, opening and importing each take a tenth of a second at most, for a full pool with 1,000 snapshots.
19. A line colors exactly these cells, however long it is. If its ends are at least as many columns apart as rows, it has one cell in each column from end to end, and otherwise one in each row. That's the cell whose center is nearest to the straight line between the ends' centers, or of two that are equally near, the upper or the left one.
20. It's the same line whichever end I give first.
21. A line takes a second at most, even from corner to corner. 300,000 lines of up to 32 cells take seconds at most.
22. Tiling any region with a plain pattern takes two seconds at most, whether it fits or is refused. Its working memory is at most two bytes for each of the pattern's cells, plus 20 MB. A plain pattern is up to 16,384 by 16,384, and is all one color, or one color but for a sprite of up to 32 by 32 cells anywhere in it.
23. One fill, or one tiling with a pattern as small as 3 by 5, takes a second at most, whatever is underneath.
24. Erasing a square whose side is a power of two, from 4 up, at a multiple of that side, needs at most one node for each doubling from its side to the canvas's.

## Other rules
- Erasing needs room like any other edit. No nodes are kept in reserve for it.
- An edit or a viewport that hangs over the canvas's edge is refused whole, and never clipped.
- A region with no cells is accepted if its corner is on the canvas or its border, and an edit of it does nothing. A negative size fails with `:off_canvas`.
- A negative `max_cells` refuses every viewport, even one with no cells.
- The 19 blank squares always count as live, even if the picture has none of them.
- A released snapshot is refused from then on, and so is releasing it again. Restoring one doesn't release it, and clearing the canvas keeps them all.
- There's no limit on the number of snapshots, apart from the nodes that they need.
- `tile` has no transparent color. Only `stamp` does.
- An image with no cells may not keep its width and height when it's printed and parsed again.
- The secret hash may cost ordinary edits what it does now, which is up to about 10% against a fixed one.
- A save with a version that this release doesn't know fails with `:damaged`, like any other bytes that it couldn't have written.
- A save's picture slows later edits just as the same cells would if they were drawn. So a vast fill whose side runs through thousands of different squares is slow either way, and that isn't a breach of rule 10.
- A save doesn't record the pool's capacity, so one from a small canvas opens with the full capacity.
