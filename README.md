# Trillion Cell Canvas
A Stet package for pixel art on a canvas of 1,048,576 by 1,048,576 cells in 16 colors. The picture is a quadtree in a fixed pool of 65,535 nodes, where identical squares share a node. The pool and its lookup table take less than 1,000,000 bytes.

Add it to your project with `stet add PATH_TO_THIS_FOLDER art/canvas`, and put `may use Random` below its entry in your package.stet. Then:

```stet
import art/canvas { Canvas, Image, Region, everywhere }

fn main() {
  var art = Canvas.new()
  art.tile(everywhere, Image.parse("1.\n.1"))
  before = art.snapshot()

  art.stamp(900_001, 500_000, Image.parse("7.7\n777"), transparent: 0)
  art.paint(900_005, 500_001, 15) catch :pool_full { Console.print("There's no room for that.") }

  window = Region { x: 900_000, y: 500_000, width: 6, height: 2 }
  Console.print("{art.view(window)}")  // 17171. and .777.f

  art.restore(before)
  art.release(before)
  Console.print("{art.view(window)}")  // 1.1.1. and .1.1.1
}
```

demo/main.stet is a longer example. Build and run it with `stet build demo/main.stet -o tmp/demo && tmp/demo`.

| Call | What it does |
|-|-|
| `paint(x, y, color)`, `color_at(x, y)` | Sets or reads one cell. (0, 0) is the top left, and a new canvas has color 0 |
| `stamp(x, y, pattern, transparent = none)` | Draws an image once, leaving out one color if you name it |
| `tile(region, pattern)`, `fill(region, color)` | Covers a region of any size, starting from its top left cell |
| `draw_line(x, y, to_x, to_y, color)` | Draws a straight line between two cells, including both |
| `clear()` | Sets every cell to color 0 |
| `view(region, max_cells = 268_435_456)` | Reads a viewport into an `Image`, at a byte for each cell |
| `snapshot()` | Keeps the picture as it is, without copying it |
| `restore(s)`, `view_snapshot(s, region, max_cells = 268_435_456)`, `release(s)` | Goes back to a snapshot, reads it, or gives it up |
| `save(listed = [])` | Gives the picture, and the snapshots that you list, as bytes |
| `Canvas.open(bytes, node_count = capacity)` | Makes a new canvas from a save, and gives it with a snapshot for each that was listed |
| `import_save(bytes)` | Brings a save into this canvas, as a snapshot of its picture and then one for each that was listed |
| `count_live_nodes()` | Says how much of the pool's `capacity` is needed |

Make an `Image` with `Image.parse`, `Image.filled` or `Image.filled_by`, or take one from `view`. Read it with `color_at`, `row` or `cells`.

A call fails with `:off_canvas`, `:pool_full`, `:empty_pattern`, `:unknown_snapshot`, `:too_large` or `:damaged`, and then changes nothing that you can see.

A viewport with more cells than `max_cells` fails with `:too_large`. The default, `default_max_cells`, allows 16,384 by 16,384. Raise it only as far as you have memory for, since running out stops the program. If several failures apply, `:unknown_snapshot` comes first, then `:off_canvas`, then `:too_large`.

A snapshot belongs to the canvas that took it, and any other refuses it with `:unknown_snapshot`. A copy of a canvas has the snapshots that the original had when it was copied, and each releases them separately. The refusal rests on chance: every snapshot carries a random number, so a canvas takes another's snapshot for its own about 1 time in 2^63. In a test with parameters, Stet's `Random` often repeats itself, so if yours mixes canvases, give it `with Random = FakeRandom.new()`.

## Lines
A line is one cell thick, and is the same whichever end you give first. If its ends are at least as many columns apart as rows, it has one cell in each column, and otherwise one in each row. That's the cell whose center is nearest to the straight line between the ends' centers. Of two that are equally near, it's the upper or the left one. So `art.draw_line(0, 0, 4, 1, 7)` gives:

```
777..
...77
```

Color 0 erases. If either end is off the canvas, the call fails with `:off_canvas`, and nothing is drawn.

## Saving
These calls give and take bytes, and leave files to you.

```stet
bytes = art.save([before])

// Later, or in another run. `history` has one snapshot, which shows what `before` did.
var (opened, history) = Canvas.open(bytes)

// Or go back to the saved picture in a canvas that's in use, in a way that can be undone.
undo = art.snapshot()
imported = art.import_save(bytes)
art.restore(imported[0])
```

The bytes depend only on the pictures and their order, so you can compare two saves to tell whether anything changed. A save takes 9 bytes for each square that isn't blank, plus 2 for each listed snapshot, plus 30. [FORMAT.md](FORMAT.md) describes it in full. `save` needs no room in the pool. It does need a canvas that you can edit, as `snapshot` does, though it changes nothing that you can see.

An opened canvas is a new one, and no copy, so it shares no snapshots with any other. Each snapshot that `open` or `import_save` gives keeps its nodes until you release it, even if another shows the same picture.

Bytes that no save could have given fail with `:damaged`, and that comes before `:pool_full`. The checksum is there to catch accidents. It doesn't show who made a save, since anyone can write a true one of any picture.

## What fits
Each different square takes a node, from the 4 by 4 leaves up to the whole canvas. Squares are aligned to their own size, so a repeat saves most when it falls on a multiple of a power of two.

| Picture | Nodes |
|-|-|
| Blank | 19 |
| The demo's 8 by 4 bricks, everywhere | 39 |
| A diagonal from corner to corner | 38 |
| A line that crosses the canvas and rises 700,000 rows | 17,697 |
| A random 67 by 67 tile, everywhere | about 59,000 |
| Noise | The pool is full at about 880 by 880 cells |

An edit needs room for its new squares beside the old ones, so in a full pool even erasing can fail. `clear`, `restore` and `release` need no room.

**To erase your way out of a full pool,** erase a square whose side is a power of two, at an x and a y that are multiples of that side, as in `art.fill(Region { x: 1024, y: 512, width: 512, height: 512 }, 0)`. For a side of 4 or more, that needs at most one node for each doubling from the square's side to the canvas's: 18 for a side of 4, 11 for 512, and none for the whole canvas. So it can work where erasing one cell, or 500 by 500, is refused. No nodes are kept in reserve for erasing, so the room is `capacity` less `count_live_nodes()`. If that's too little, erase a larger square. What you erase is freed only if no snapshot, and no other part of the picture, has it.

Images and the list of snapshots are outside the megabyte. So is the working memory of a call: `view` keeps 8 rows of its viewport, and `tile` and `fill` keep tables that grow with the pattern's area and with the variety of squares along the region's sides. A 1001 by 1001 pattern over the whole canvas takes about 20 MB, and [Large patterns](#large-patterns) has the most. Saving, opening and importing take working memory in proportion to the save's length, and `save` takes 128 KB more. The most is for a save that's all snapshots: 10 million of them are 20 MB as bytes, and take about 450 MB once they're opened.

## Speed
All of this package's time limits are for an optimized native build on an idle machine. [A build for a browser](#in-a-browser) is slower, and can miss them.

These were measured on one core of a Xeon server with AVX-512. The first comes from test/editor_session.stet, the last three from bench/timings.stet, and the rest from test/full_size.stet.

| Load | Time |
|-|-|
| A session in an editor: 300,000 mixed edits with undo, 130,000 viewports of 64 by 64 and 600 of 1920 by 1080 | 0.8 s |
| 300,000 cells painted at random, whether the pool is roomy, nearly full or refusing them | 0.2 to 0.4 s |
| 300,000 stamps of 16 by 16, each with a snapshot | 0.35 s |
| 300,000 fills of up to 32 by 32 | 0.55 s |
| 300,000 lines of up to 32 cells, whether the pool is roomy or refusing them | 0.9 s |
| A 1001 by 1001 pattern tiled over the whole canvas | 0.7 s |
| A 1920 by 1080 viewport | 0.2 ms |
| A line across the whole canvas, or refusing it for want of room | 30 to 100 ms |
| Saving a full pool with 1,000 snapshots | 3 to 6 ms |
| Opening or importing that, or refusing it for want of room | 1 to 5 ms |

A fill or a tiling takes time for each different square along its sides. One fill, or one tiling with a pattern as small as 3 by 5, takes a second at most over any picture. The slowest that was found takes about 30 ms, over thousands of different squares that were laid along its sides. 300,000 vast ones take a minute at most if they start from a blank canvas, but longer over a varied picture:

| Picture at the start | Edit | Each | 300,000 |
|-|-|-|-|
| Blank | Overlapping fills of any size, all over the canvas | 0.04 ms | 12 s |
| Blank | The same, as 3 by 5 tilings | 0.1 ms | 35 s |
| A random 31 by 31 tile, everywhere | Vast 3 by 5 tilings, each of which is undone | 0.6 to 0.8 ms | 3 to 4 minutes |
| 16 upright stripes that repeat every 1,001 columns | Fills of all but the outermost rows and columns | 2 ms | 10 to 12 minutes |

The last two totals are scaled up from shorter runs.

Each new or opened canvas draws a secret seed for its hash, which its copies share, so an image or a save can't be prepared to collide in it. The seed has no effect on cells, node counts, refusals or saves.

Cells that are painted near each other, with no snapshot or other edit between them, are several times quicker than scattered ones. Up to 64 wait beside the tree, while the pool is sure to have room for them, and go in together. Every read includes them.

test/timings.sh builds and runs bench/timings.stet. It fails if 30,000 vast fills or 3 by 5 tilings from a blank canvas take over 12 s, or get about three times slower compared with small ones. It also fails if saving, opening or importing a full pool takes over a tenth of a second, or if a line across the canvas, or one vast fill or 3 by 5 tiling over a varied picture, takes over a second.

To time the session, run `stet build test/editor_session.stet -o tmp/session && tmp/session 5`. Time only what `stet build` or a release makes. `stet run` and `--dev` use no vectors, and take up to 20 times as long as this.

### Large patterns
A *plain* pattern is up to 16,384 by 16,384, and is all one color, or one color but for a sprite of up to 32 by 32 cells anywhere in it. Tiling any region with one takes two seconds at most, whether it fits or is refused. Its working memory is at most two bytes for each of the pattern's cells, plus 20 MB. test/plain_patterns.sh checks both limits, with patterns of many shapes.

**Any other large pattern can hold you up for minutes,** and the call can't be canceled. That's one with a larger sprite, with marks that are far apart, or with a sprite that wraps around its edges. A tiling takes time and memory for each way that the rectangle around the pattern's marks meets the tree. That's most when the region is vast and the pattern's sides are odd, and least when they're powers of two.

| Pattern, over the whole canvas | Time | Working memory |
|-|-|-|
| 16,383 by 16,383, blank but for a 16 by 16 sprite | 0.25 s | 270 MB |
| 67 by 67, random | 3 ms | under 1 MB |
| 16,384 by 16,384, one color but for two opposite corners | 0.4 s | 280 MB |
| 16,383 by 16,383, one color but for two opposite corners | 100 s | 2.6 GB |
| The worst that was measured: 16,383 by 16,383, made of a random 43 by 43 tile, and refused for want of one node | 230 s | 2.6 GB |

### In a browser
A Wasm build takes up to 3 times as long as a native one. A JavaScript build takes 6 to 30 times as long for edits, and up to 140 times for viewports and for opening a save. So choose Wasm if you can. These were built with `--lib wasm` and `--lib js`, and timed under node 22.

| Load | Native | Wasm | JavaScript |
|-|-|-|-|
| 300,000 cells painted at random | 0.07 s | 0.11 s | 1.8 s |
| 300,000 fills of up to 32 by 32 | 0.5 s | 0.7 s | 12 s |
| 300,000 lines of up to 32 cells | 0.4 s | 0.8 s | 10 s |
| Refusing a line across the whole canvas | 50 ms | 140 ms | 800 ms |
| 3,000 vast 3 by 5 tilings | 0.26 s | 0.4 s | 3.5 s |
| Tiling the canvas with a plain 16,383 by 16,383 pattern | 0.17 s | 0.2 s | 1.1 s |
| A 1920 by 1080 viewport | 0.12 ms | 0.3 ms | 16 ms |
| Opening a nearly full pool with 1,000 snapshots | 1.2 ms | 2.4 ms | 35 to 160 ms |

## What's proved, and what's tested
These rules are proved for every call that returns or fails. None of them says that there will be room: that an edit, an open or an import succeeds whenever it fits is only tested. The claims are in canvas.stet, and the lemmas are in tree/proofs/ and saves/.
- **Every cell reads back as last painted.** A new or cleared canvas has color 0. `paint`, `stamp`, `tile` and `fill` give each cell of their area its color, and leave every other cell alone. `color_at` and `view` return those colors, even for a cell that was only just painted.
- **A line colors exactly the cells that are described above,** however long it is, and leaves every other cell alone. They're the same cells whichever end is first. They include both ends, with just one in each column between them, or in each row if the line is steep.
- **A call that fails changes no cell** of the picture or of any snapshot.
- **A call fails with `:off_canvas`, `:empty_pattern`, `:unknown_snapshot`, `:too_large` or `:damaged` only for that reason,** and always fails if it has such a reason. The only other failure is `:pool_full`, from an edit, an open or an import.
- **A viewport with more than `max_cells` is refused** before any memory is taken for it.
- **A snapshot keeps the picture that it was taken of** until it's released. `restore` and `view_snapshot` give that picture back. Once it's released it's refused for good, however many others are taken.
- **A new canvas has no snapshots, and only `snapshot` and `import_save` give it any.** An opened one has just those that `open` returns. Each snapshot carries a random number of its own, with at least 2^60 possible values. That no other canvas draws the same one is left to chance.
- **Whatever is saved comes back, cell for cell,** when `open` or `import_save` succeeds. That's the picture and each listed snapshot, in order, with a different snapshot for each entry. A save that's unchanged is never refused as `:damaged`.
- **Saving and importing change no cell** of the picture, or of a snapshot that the canvas had.
- **Bytes are refused as `:damaged` exactly when they break one of FORMAT.md's rules for reading,** whatever room there is. So a save that's cut short, added to or changed in any one byte is always refused. Checking the bytes can't panic or hang.
- **No two nodes in the pool describe the same square,** even after an open or an import.
- **A sweep takes nothing that the picture, a snapshot or the edit in progress needs,** and it can't panic.
- **A cell that `paint` has accepted is never lost for want of room,** even if it's still waiting to go into the tree.
- `paint`, `stamp` and `draw_line` never allocate memory, even when they sweep.

Only tested:
- That canvases and their copies refuse each other's snapshots. tests/documents.tests compares them with a model of who owns each one.
- That `:pool_full` comes only when an edit can't fit, that a sweep frees all that it could, and the number that `count_live_nodes` returns. tests/small_pool.tests and tests/scattered.tests compare these with simple models that count their distinct squares. The second has full sets of waiting cells far apart, and a full-size pool whose buckets overflow. tests/vast_regions.tests tries vast fills and tilings in a pool that's just large enough, and in one that's a node short, tests/plain_patterns.tests does that with large, mostly plain patterns, and tests/lines.tests with a line across the canvas. tests/erasing.tests checks the room that erasing an aligned square needs.
- That an open or an import gets `:pool_full` exactly when the save can't fit, that a failed import leaves no room taken, and that a save's bytes depend only on its pictures and keep to their size. tests/small_pool.tests compares these with a model that writes its own saves from the cells.
- That another program which follows FORMAT.md reads the same cells from a save. The claims unpack a square's 64 bits with the package's own helpers, so they don't check the order of those bits. tests/saves.tests checks FORMAT.md's example byte for byte.
- That the rules in FORMAT.md let through only bytes that `save` could give. tests/bad_saves.tests forges saves, and checks that any which opens is saved as the same bytes again. tests/saves.tests keeps a save of version 1, which later releases have to open.
- That every call ends, and that none panics outside a sweep or the check of a save's bytes. Indexes and counts that aren't proved to be in range are checked at run time.
- Making an `Image`, printing it and reading its rows. The proofs start and end at an image's `cells`.
- That a prepared image or save doesn't slow later edits. tree/pool.tests measures the longest search among leaves that were chosen to collide, and bench/timings.stet times painting over a crafted image that was stamped, opened or imported.
- The default for `max_cells`, the pool's size, the speed, and a tiling's working memory.

tests/vast_regions.tests, tests/viewports.tests and tests/lines.tests compare the cells with simple models too, which share nothing with the claims. test/editor_session.stet checks that a whole session gives the answers that it did before the package was tuned, with a new seed on each run.

Checked at run time, with a panic: that a color is below 16, that a `node_count` is from 19 to 65,535, that an `Image`'s own coordinates are in range, that `save` finds no more squares than a pool can hold, and that a new pool gives its 19 blank squares the ids that the code expects.
