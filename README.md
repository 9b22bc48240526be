# Trillion Cell Canvas
This Stet package gives a pixel-art program a canvas of 1,048,576 by 1,048,576 cells in 16 colors, and holds it in less than a megabyte. You can draw on it, undo, read any part of it, and save it.

It fits because most pixel art repeats. The canvas is divided into squares, from 4 by 4 up, and each different square is stored once, as one *node* in a *pool* of 65,535. Tiled backgrounds, repeated sprites and large areas of one color take few nodes, especially if they repeat at multiples of a power of two.

**Artwork that doesn't repeat won't fit.** Noise fills the pool at about 880 by 880 cells, and a photograph or a detailed painting is much like noise. An edit that doesn't fit fails with `:pool_full`, and leaves the picture as it was.

## A first program
Add the package to your project with `stet add PATH_TO_THIS_FOLDER art/canvas`, and put `may use Random` below its entry in your package.stet. This program then draws, undoes, views and saves.

```stet
import art/canvas { Canvas, Image, Region, everywhere }

fn main() {
  window = Region { x: 900_000, y: 500_000, width: 8, height: 3 }

  // Cover the whole canvas with a checkerboard, and keep that picture for undo.
  var art = Canvas.new()
  art.tile(everywhere, Image.parse("1.\n.1"))
  before = art.snapshot()

  // Make a sprite and stamp it, and then paint one cell.
  var sprite = Image.filled(3, 2, 7)
  sprite.paint(1, 0, 0)
  art.stamp(900_001, 500_000, sprite, transparent: 0)
  art.paint(900_006, 500_002, 15) catch :pool_full { Console.print("There's no room for that.") }
  Console.print("Drawn:\n{art.view(window)}")

  // Save the drawing, and then undo it.
  bytes = art.save()
  art.restore(before)
  art.release(before)
  Console.print("Undone:\n{art.view(window)}")

  (opened, _) = Canvas.open(bytes)
  Console.print("Opened from {bytes.size} bytes:\n{opened.view(window)}")
}
```

It prints each cell as a hex digit, or as a period for color 0.

```text
Drawn:
17171.1.
.777.1.1
1.1.1.f.
Undone:
1.1.1.1.
.1.1.1.1
1.1.1.1.
Opened from 372 bytes:
17171.1.
.777.1.1
1.1.1.f.
```

demo/main.stet is a longer example, which you can run with `stet build demo/main.stet -o tmp/demo && tmp/demo`.

## Drawing
`Canvas.new()` makes a canvas whose cells all have color 0, with (0, 0) at the top left. `Canvas.with_capacity(node_count)` makes one with a smaller pool, so that you can test how your program copes when it's full. It takes the same memory.

| Call | What it does |
|-|-|
| `paint(x, y, color)` | Sets one cell. |
| `stamp(x, y, pattern, transparent = none)` | Draws an image once, and leaves out one color if you name it. |
| `fill(region, color)` | Covers a region of any size with one color. |
| `tile(region, pattern)` | Covers a region of any size with copies of an image, starting at its top left cell. No color is left out. |
| `draw_line(x, y, to_x, to_y, color)` | Draws a straight line between two cells, including both. |
| `clear()` | Sets every cell to color 0. |

To erase, draw with color 0. To make a pattern, use `Image.parse`, `Image.filled` or `Image.filled_by`, or take an image from `view`. `Image.paint(x, y, color)` changes one of an image's cells, and has no effect on any canvas.

A line is one cell thick, and is the same whichever end you give first. If its ends are at least as many columns apart as rows, it has one cell in each column, and otherwise one in each row. That's the cell whose center is nearest to the straight line between the ends' centers. Of two that are equally near, it's the upper or the left one. So `draw_line(0, 0, 4, 1, 7)` gives the rows `777..` and `...77`.

## Viewing
`color_at(x, y)` reads one cell, and `view(region)` reads a viewport into an `Image`. You can print an image, or read it with its `color_at`, `row` or `cells`.

A viewport takes a byte for each cell, so `view` refuses one with more cells than 16,384 by 16,384, which is `default_max_cells`. You can pass your own `max_cells`, but raise it only as far as you have memory for, since running out stops the program.

## Undoing
`snapshot()` keeps the picture as it is, without copying it. `restore(snapshot)` goes back to that picture, and `view_snapshot(snapshot, region)` reads it as `view` would. A snapshot's squares stay in the pool until you call `release(snapshot)`, so release those that you no longer need.

A snapshot belongs to the canvas that took it, and any other refuses it. A copy of a canvas has the snapshots that the original had when it was copied, and each releases them separately. The refusal relies on [random numbers](LIMITS.md#random-numbers), which matters if you test with several canvases.

## Saving
`save()` returns the picture as bytes, and leaves files to you. `save([before])` also includes the snapshots that you list. The bytes depend only on the pictures and their order, so you can compare two saves to tell whether anything changed. A save takes 9 bytes for each square that isn't blank, plus 2 for each listed snapshot, plus 30. Saving needs no room in the pool. It does need a canvas that you can edit, as `snapshot` does, though it changes nothing that you can see.

There are two ways to read a save. Each snapshot that they give keeps its nodes until you release it, even if another shows the same picture.
- `Canvas.open(bytes, node_count = capacity)` returns a new canvas, and a snapshot for each one that was listed. It shares no snapshots with any other canvas.
- `import_save(bytes)` brings a save into a canvas that's in use, and leaves its picture alone. It returns a snapshot of the saved picture, which you can `restore`, and then one for each that was listed.

[FORMAT.md](FORMAT.md) describes the bytes. Their checksum catches accidents, but doesn't show who made a save.

## When a call fails
A call that fails changes nothing that you can see. If several failures apply, you get the first in this table.

| Failure | Reason |
|-|-|
| `:unknown_snapshot` | The snapshot was released, or belongs to another canvas. |
| `:off_canvas` | Some of the edit or the viewport is off the canvas. Nothing is ever clipped. |
| `:empty_pattern` | The pattern for `tile` has no cells. |
| `:too_large` | The viewport has more cells than `max_cells`. |
| `:damaged` | No save could have given these bytes. |
| `:pool_full` | The edit or the save doesn't fit, even after unused nodes have been swept up. |

A few mistakes panic instead. A color has to be below 16, a `node_count` has to be from 19 to 65,535, and an `Image`'s own coordinates have to be inside it.

## Limits
[LIMITS.md](LIMITS.md) has the details and the measurements. These are the ones to know first.
- **In a full pool, even erasing can fail,** since an edit needs room for its new squares beside the old ones. `count_live_nodes()` says how much of the pool's `capacity` is in use. `clear`, `restore` and `release` need no room, and [erasing an aligned square](LIMITS.md#erasing-in-a-full-pool) needs very little.
- **Small edits are quick, and vast ones are slower.** 300,000 small edits take about a second. One fill or line of any size takes a second at most, but 300,000 vast fills can take minutes.
- **Tiling with a large pattern can take minutes and gigabytes,** and can't be canceled. It takes two seconds at most if the pattern is [plain](LIMITS.md#large-patterns), which means that it's up to 16,384 by 16,384, and is one color but for a sprite of up to 32 by 32 that doesn't wrap around its edges.
- **The megabyte holds only the pool and its lookup table.** Images, the list of snapshots and a call's working memory are extra.
- **Those times are for an optimized native build on an idle machine.** `stet run` is much slower, and so is JavaScript. For a browser, choose Wasm if you can.

## What's proved
These rules are proved for every call that returns or fails. The claims are in canvas.stet. None of them says that there will be room for an edit or a save.
- **Every cell reads back as last painted.** A new or cleared canvas has color 0. `paint`, `stamp`, `tile` and `fill` give each cell of their area its color, and leave every other cell alone. `color_at` and `view` return those colors, and a cell that `paint` has accepted is never lost for want of room.
- **A line colors exactly the cells that are described above,** however long it is and whichever end is first, and leaves every other cell alone.
- **A call that fails changes no cell** of the picture or of any snapshot.
- **Each failure but `:pool_full` comes only for its reason,** and a call that has such a reason always fails. A viewport that's too large is refused before any memory is taken for it. Only an edit, an open or an import can fail with `:pool_full`.
- **A snapshot keeps the picture that it was taken of** until it's released, and is then refused for good. `restore` and `view_snapshot` give that picture back.
- **A new canvas has no snapshots, and only `snapshot` and `import_save` give it any.** An opened one has just those that `open` returns. Each carries a random number with at least 2^60 possible values, and it's left to chance that no other canvas draws the same one.
- **Whatever is saved comes back, cell for cell,** when `open` or `import_save` succeeds. That's the picture and each listed snapshot, in order, with a different snapshot for each entry. Saving and importing change no cell of the picture, or of a snapshot that the canvas had.
- **Bytes are refused as `:damaged` exactly when they break one of FORMAT.md's rules for reading.** A save that's unchanged never is, and one that's cut short, added to or changed in any one byte always is. Checking the bytes can't panic or hang.
- **No two nodes in the pool describe the same square,** even after an open or an import.
- **A sweep takes nothing that the picture, a snapshot or the edit in progress needs,** and it can't panic.
- **`paint`, `stamp` and `draw_line` never allocate memory,** even when they sweep.

## What's only tested
- An edit, an open or an import succeeds whenever it fits, and a failed import leaves no room taken. A sweep frees all that it could, and `count_live_nodes` returns the right number.
- Canvases and their copies refuse each other's snapshots.
- A save's bytes depend only on its pictures, and keep to their size. FORMAT.md's rules let through only bytes that `save` could give.
- Another program that follows FORMAT.md reads the same cells from a save. The claims unpack a square's 64 bits with the package's own helpers, so they don't check the order of those bits.
- Every call ends, and none panics unless it's misused. Indexes and counts that aren't proved to be in range are checked at run time. So are the number of squares that `save` finds, and the ids of a new pool's 19 blank squares.
- An `Image` is made, printed and read by rows correctly. The proofs start and end at its `cells`.
- An image or a save can't be prepared so as to slow later edits.
- The default for `max_cells`, the pool's size, the speed and a tiling's working memory are as described.

If you're going to change the package, [TESTING.md](TESTING.md) says where its tests and proofs are.
