# Room, memory and speed
This page has the measurements behind the limits in [README.md](README.md), and the details that a large program may need.

## What fits
Each different square takes a node, from the 4 by 4 leaves up to the whole canvas. Squares are aligned to their own size, so a repeat saves most when it falls on a multiple of a power of two.

| Picture | Nodes |
|-|-|
| Blank | 19 |
| The demo's 8 by 4 bricks, everywhere | 39 |
| A diagonal from corner to corner | 38 |
| A line that crosses the canvas and rises 700,000 rows | 17,697 |
| A random 67 by 67 tile, everywhere | about 59,000 |
| Noise | The pool is full at about 880 by 880 cells |

### Erasing in a full pool
An edit needs room for its new squares beside the old ones, so in a full pool even erasing can fail. `clear`, `restore` and `release` need no room.

To erase your way out of a full pool, erase a square whose side is a power of two, at an x and a y that are multiples of that side, as in `art.fill(Region { x: 1024, y: 512, width: 512, height: 512 }, 0)`. For a side of 4 or more, that needs at most one node for each doubling from the square's side to the canvas's: 18 for a side of 4, 11 for 512, and none for the whole canvas. So it can work where erasing one cell, or 500 by 500, is refused. No nodes are kept in reserve for erasing, so the room is `capacity` less `count_live_nodes()`. If that's too little, erase a larger square. What you erase is freed only if no snapshot, and no other part of the picture, has it.

## Working memory
Images and the list of snapshots are outside the megabyte. So is the working memory of a call: `view` keeps 8 rows of its viewport, and `tile` and `fill` keep tables that grow with the pattern's area and with the variety of squares along the region's sides. A 1001 by 1001 pattern over the whole canvas takes about 20 MB, and [Large patterns](#large-patterns) has the most. Saving, opening and importing take working memory in proportion to the save's length, and `save` takes 128 KB more. The most is for a save that's all snapshots: 10 million of them are 20 MB as bytes, and take about 450 MB once they're opened.

## Speed
All of this package's time limits are for an optimized native build on an idle machine. [A build for a browser](#in-a-browser) is slower, and can miss them. Time only what `stet build` or a release makes. `stet run` and `--dev` use no vectors, and take up to 20 times as long.

These were measured on one core of a Xeon server with AVX-512. The first comes from test/editor_session.stet, the last three from bench/timings.stet, and the rest from test/full_size.stet. [TESTING.md](TESTING.md) says how to run them.

| Load | Time |
|-|-|
| A session in an editor: 300,000 mixed edits with undo, 130,000 viewports of 64 by 64 and 600 of 1920 by 1080 | 0.8 s |
| 300,000 cells painted at random, whether the pool is roomy, nearly full or refusing them | 0.2 to 0.4 s |
| 300,000 stamps of 16 by 16, each with a snapshot | 0.35 s |
| 300,000 fills of up to 32 by 32 | 0.55 s |
| 300,000 lines of up to 32 cells, whether the pool is roomy or refusing them | 0.9 s |
| A 1001 by 1001 pattern tiled over the whole canvas | 0.7 s |
| A 1920 by 1080 viewport | 0.2 ms |
| A line across the whole canvas, or refusing it for want of room | 30 to 100 ms |
| Saving a full pool with 1,000 snapshots | 3 to 6 ms |
| Opening or importing that, or refusing it for want of room | 1 to 5 ms |

A fill or a tiling takes time for each different square along its sides. One fill, or one tiling with a pattern as small as 3 by 5, takes a second at most over any picture. The slowest that was found takes about 30 ms, over thousands of different squares that were laid along its sides. 300,000 vast ones take a minute at most if they start from a blank canvas, but longer over a varied picture:

| Picture at the start | Edit | Each | 300,000 |
|-|-|-|-|
| Blank | Overlapping fills of any size, all over the canvas | 0.04 ms | 12 s |
| Blank | The same, as 3 by 5 tilings | 0.1 ms | 35 s |
| A random 31 by 31 tile, everywhere | Vast 3 by 5 tilings, each of which is undone | 0.6 to 0.8 ms | 3 to 4 minutes |
| 16 upright stripes that repeat every 1,001 columns | Fills of all but the outermost rows and columns | 2 ms | 10 to 12 minutes |

The last two totals are scaled up from shorter runs.

Cells that are painted near each other, with no snapshot or other edit between them, are several times quicker than scattered ones. Up to 64 wait beside the tree, while the pool is sure to have room for them, and go in together. Every read includes them.

### Large patterns
A *plain* pattern is up to 16,384 by 16,384, and is all one color, or one color but for a sprite of up to 32 by 32 cells anywhere in it. Tiling any region with one takes two seconds at most, whether it fits or is refused. Its working memory is at most two bytes for each of the pattern's cells, plus 20 MB.

**Any other large pattern can hold you up for minutes,** and the call can't be canceled. That's one with a larger sprite, with marks that are far apart, or with a sprite that wraps around its edges. A tiling takes time and memory for each way that the rectangle around the pattern's marks meets the tree. That's most when the region is vast and the pattern's sides are odd, and least when they're powers of two.

| Pattern, over the whole canvas | Time | Working memory |
|-|-|-|
| 16,383 by 16,383, blank but for a 16 by 16 sprite | 0.25 s | 270 MB |
| 67 by 67, random | 3 ms | under 1 MB |
| 16,384 by 16,384, one color but for two opposite corners | 0.4 s | 280 MB |
| 16,383 by 16,383, one color but for two opposite corners | 100 s | 2.6 GB |
| The worst that was measured: 16,383 by 16,383, made of a random 43 by 43 tile, and refused for want of one node | 230 s | 2.6 GB |

### In a browser
A Wasm build takes up to 3 times as long as a native one. A JavaScript build takes 6 to 30 times as long for edits, and up to 140 times for viewports and for opening a save. So choose Wasm if you can. These were built with `--lib wasm` and `--lib js`, and timed under node 22.

| Load | Native | Wasm | JavaScript |
|-|-|-|-|
| 300,000 cells painted at random | 0.07 s | 0.11 s | 1.8 s |
| 300,000 fills of up to 32 by 32 | 0.5 s | 0.7 s | 12 s |
| 300,000 lines of up to 32 cells | 0.4 s | 0.8 s | 10 s |
| Refusing a line across the whole canvas | 50 ms | 140 ms | 800 ms |
| 3,000 vast 3 by 5 tilings | 0.26 s | 0.4 s | 3.5 s |
| Tiling the canvas with a plain 16,383 by 16,383 pattern | 0.17 s | 0.2 s | 1.1 s |
| A 1920 by 1080 viewport | 0.12 ms | 0.3 ms | 16 ms |
| Opening a nearly full pool with 1,000 snapshots | 1.2 ms | 2.4 ms | 35 to 160 ms |

## Random numbers
A canvas uses `Random` for two things, and neither affects its cells, node counts or saves.

Each new or opened canvas draws a secret seed for its hash, which its copies share, so an image or a save can't be prepared to collide in it. The seed doesn't change which edits are refused.

Each snapshot carries a random number, which is how other canvases know to refuse it. So a canvas takes another's snapshot for its own about 1 time in 2^63. In a test with parameters, Stet's `Random` often repeats itself, so if yours mixes canvases, give it `with Random = FakeRandom.new()`.
