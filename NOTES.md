# Notes

## Open questions about the spec
- Is it acceptable that the secret hash costs ordinary edits a little? Against a fixed hash, most take 2 to 7% longer, and small stamps that each take a snapshot about 10%. That's taken to be "as fast". The cheaper hashes that were tried let a prepared image crowd the table in some canvases.

## Rules that must always hold
1. Every cell reads back as I last painted it, and an edit changes no cell outside its area.
2. A square that appears many times is stored once: no two live nodes describe the same square.
3. A sweep never takes anything that my canvas, my snapshots or the edit I'm making still need.
4. An edit that fails leaves my picture and my snapshots as they were.
5. I'm told that the pool is full only if the edit wouldn't fit even after a sweep.
6. The pool and its lookup table fit in a megabyte, which is 1,000,000 bytes, whatever I draw.
7. A few hundred thousand edits of cells, sprites or small regions take seconds at most, even when the pool is nearly full. 300,000 fills of vast regions take about a minute at most, and so do as many vast tilings with a pattern as small as 3 by 5. Larger patterns may take longer.
8. A snapshot only ever gives me the picture that it was taken of, and another canvas's snapshot changes nothing of mine.
9. A viewport over the limit is refused, and my program carries on with its picture.
10. No image that was prepared beforehand makes my later edits over three times slower than noise of its size does.
11. Cells, node counts and refusals are the same on every run.

## Other rules
- Erasing needs room like any other edit. No nodes are kept in reserve for it.
- An edit or a viewport that hangs over the canvas's edge is refused whole, and never clipped.
- A region with no cells is accepted if its corner is on the canvas or its border, and an edit of it does nothing. A negative size fails with `:off_canvas`.
- A negative `max_cells` refuses every viewport, even one with no cells.
- The 19 blank squares always count as live, even if the picture has none of them.
- A released snapshot is refused from then on, and so is releasing it again. Restoring one doesn't release it, and clearing the canvas keeps them all.
- There's no limit on the number of snapshots, apart from the nodes that they need.
- `tile` has no transparent color. Only `stamp` does.
- An image with no cells may not keep its width and height when it's printed and parsed again.
