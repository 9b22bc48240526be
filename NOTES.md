# Notes

## Open questions about the spec
None.

## Rules that must always hold
They hold for every canvas, including one that was opened or imported into.

1. **Cells.** Every cell reads back as I last painted it, and an edit changes no cell outside its area.
2. **Lines.** A line colors exactly these cells, however long it is and whichever end I give first. If its ends are at least as many columns apart as rows, it has one cell in each column from end to end, and otherwise one in each row. That's the cell whose center is nearest to the straight line between the ends' centers, or of two that are equally near, the upper or the left one.
3. **Sharing.** A square that appears many times is stored once: no two live nodes describe the same square.
4. **Sweeps.** A sweep never takes anything that my canvas, my snapshots or the edit I'm making still need.
5. **Failing.** An edit or an import that fails leaves my picture and my snapshots as they were, and a failed import takes none of my free room.
6. **A full pool.** I'm told that the pool is full exactly when the whole edit or save wouldn't fit, even after a sweep. Erasing a square whose side is a power of two, from 4 up, at a multiple of that side, needs at most one node for each doubling from its side to the canvas's.
7. **Snapshots.** A snapshot only ever gives me the picture that it was taken of, and another canvas's snapshot changes nothing of mine. An opened canvas is a different canvas from every other.
8. **Memory.** The pool and its lookup table fit in a megabyte, which is 1,000,000 bytes, whatever I draw. A viewport over the limit is refused, and my program carries on with its picture. Tiling with a plain pattern takes working memory of at most two bytes for each of the pattern's cells, plus 20 MB.
9. **Repeatability.** Cells, node counts and refusals are the same on every run.
10. **Saves.** Whatever I save comes back, cell for cell, in the picture and in every listed snapshot, and later releases still open it. Saving changes nothing, and works in a full pool. A save's bytes depend only on its pictures, in order. It takes at most 10 bytes for each node that they need, plus 4 for each listed snapshot, plus 64.
11. **Damaged saves.** Bytes that no save could have given are refused as `:damaged`, whatever room there is. No bytes stop my program, hang it, or take memory out of proportion to their length, apart from a new canvas's megabyte.
12. **Crafted input.** No image or save that was prepared beforehand makes my later edits over three times slower than noise of its size does.
13. **Time.** An optimized native build on an idle machine keeps to these limits. Tilings with other patterns may take longer.

    | Load | At most |
    |-|-|
    | A few hundred thousand edits of cells, sprites or small regions, even when the pool is nearly full | Seconds |
    | 300,000 lines of up to 32 cells | Seconds |
    | 300,000 fills of vast regions, or as many vast tilings with a pattern as small as 3 by 5, starting from a blank canvas | About a minute |
    | One fill, or one tiling with a pattern as small as 3 by 5, whatever is underneath | A second |
    | One line, even from corner to corner | A second |
    | Tiling any region with a plain pattern, whether it fits or is refused | Two seconds |
    | Saving, opening or importing a full pool with 1,000 snapshots | A tenth of a second |

A *plain* pattern is up to 16,384 by 16,384, and is all one color, or one color but for a sprite of up to 32 by 32 cells anywhere in it. A pattern whose sprite wraps around its edges isn't plain.

## Other rules
- A region with no cells is accepted if its corner is on the canvas or its border, and an edit of it does nothing. A negative size fails with `:off_canvas`.
- A tiling with an empty pattern fails even if its region has no cells.
- A negative `max_cells` refuses every viewport, even one with no cells.
- The 19 blank squares always count as live, even if the picture has none of them.
- Releasing a snapshot a second time is refused. Restoring one doesn't release it, and clearing the canvas keeps them all.
- There's no limit on the number of snapshots, apart from the nodes that they need.
- An image with no cells may not keep its width and height when it's printed and parsed again.
- The secret hash may make ordinary edits up to about 10% slower than a fixed one would.
- A save with a version that this release doesn't know fails with `:damaged`, like any other bytes that it couldn't have written.
- A save's picture slows later edits just as the same cells would if they were drawn. So a vast fill whose side runs through thousands of different squares is slow either way, and that doesn't break the rule on crafted input.
- A save doesn't record the pool's capacity, so one from a small canvas opens with the full capacity.
