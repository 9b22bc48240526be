# Reviews

## 2027-01-07, at a274191
One bug, which is about speed. No wrong cell, wrong refusal or lost data was found.

### Bug: vast fills and tilings over a striped background take 5 to 14 minutes, where rule 7 allows about one
Input, in a program made by `stet build`:

```stet
var art = Canvas.new()
art.tile(everywhere, Image.filled_by(1001, 1, (x, _) => u8(x * 16 / 1001)))  // 7,003 nodes
inset = Region { x: 1, y: 1, width: side - 2, height: side - 2 }
for i in 0..300_000 { art.fill(inset, u8(i % 16)) }
```

The right answer is about a minute at most. Rule 7 in NOTES.md gives that for 300,000 vast fills, or tilings with a 3 by 5 pattern, and makes no exception for what's underneath.

It took **655 s**, against 3 s without the stripes. No fill was refused, and the pool ended with 14,073 live nodes.

The same happens when each edit is between two random cells, and is then undone by `restore`, as when a rectangle is previewed:

| Background | Edit | Time for 300,000 |
|-|-|-|
| Blank | Fill | 3 s |
| The stripes above | Fill | 337 s |
| The stripes above | The 3 by 5 tiling from bench/timings.stet | 845 s, scaled from 30,000 |
| A random 67 by 67 tile, everywhere | Fill | 134 s |

No single edit in those runs took over 20 ms. bench/timings.stet passes on the same machine, where its vast fills take 0.9 s and its tilings 2.3 s. It starts them on a blank canvas. README.md and NOTES.md both say that such fills are slow, but NOTES.md only excuses them from rule 10. So the owner may prefer to narrow rule 7.

### Known gaps, for the owner to decide
Each is documented, and each was tried.
- **A full pool can refuse to erase.** With 880 by 880 cells of noise and scattered cells, making 65,522 nodes, erasing one cell failed with `:pool_full`, and so did erasing 500 by 500 at (0, 0). Erasing 512 by 512 there worked, and freed a third of the pool. An artist is unlikely to guess that.
- **A large pattern with odd sides holds up the caller, with no limit.** Tiling the canvas with a pattern that's blank but for one cell was refused after 9 s at 4001 by 4001, and after 28 s and 670 MB at 8191 by 8191. At 10,000 by 10,000 it succeeded in 0.3 s.
- **Raising `max_cells` too far stops the program,** and unsaved work goes with it. `view(everywhere, Int.max_value())` ran out of memory.

### What was tried, and held
All of it was through a separate project that had added the package with `stet add`.
- 2.1 million random calls, compared with a Python model that was written from the documents. It checked cells, node counts, every `:pool_full`, and each save's length and checksum. The calls mixed every edit with snapshots, copies, opens and imports, in pools of 19 to 65,535 nodes, at the canvas's edges, and with the least and greatest Ints. 255,000 of them were run in a `--dev` build too.
- 60,000 altered saves with correct checksums, compared with a reader that was written from FORMAT.md. Both accepted the same 6,964.
- 300,000 cells, stamps, short lines, small fills and small tilings, over tilings and in nearly full pools. Each load took 1.2 s at most. Of about 18,000 lines across the canvas, the slowest took 39 ms.
- 101 images aimed at the hash. Painting over the slowest took twice as long as over noise.
- Viewports, stamps and patterns of 1,048,576 by 1 and by 256, both ways round.
- `Image.parse` with CR LF, blank lines, capitals and non-ASCII text, README.md's examples, and canvases in four tasks at once.

## 2027-01-07, at 2db75bd
No new bug was found. The code hasn't changed since the review above, so its bug is still open.

### Gaps, for the owner to decide
- **A build for JavaScript misses the limits on time in rules 18 and 21.** Its answers are right. In four runs of `stet build --js` under node, opening a full pool with 1,000 snapshots took 165 to 223 ms, where 100 are allowed. Refusing the ticket's case 6 line in a pool of 17,696 nodes took 0.9 to 1.1 s, where 1 is allowed. 300,000 short lines took 13 to 17 s, against 0.6 s natively. Wasm took 5 ms, 0.2 s and 1 s. Nothing promises JavaScript, so this isn't counted as a bug. But README.md names only `stet run` and `--dev` as slow, and an editor in a browser is a likely caller.
- **A tiling with odd sides is slow even when it changes nothing.** Fill the canvas with 3, read 16,383 by 16,383 cells with `view`, which the default limit allows, and tile the canvas with them. That took 79 s and 2.8 GB, and left the same 38 nodes. It's the known gap about large patterns, at about its worst for a pattern from `view`.
- **A caller's test with parameters can see another canvas's snapshot accepted,** as README.md warns. That was seen. Plain tests, `each` and `simulate` all refused it.

### What was tried, and held
Most of it was through a separate project that had added the package.
- **Other builds.** 96,000 random steps were compared with a plain grid, in builds for AVX-512, for AVX2 alone, with `--min`, for Wasm and for JavaScript. All five gave the same cells, node counts, refusals and saves. So did a stack of 128 KB. A build for arm64 compiles, but wasn't run. `stet release` passes, and a caller sees the failures' messages.
- **Many snapshots.** Hundreds of thousands, of three pictures, were saved, opened, imported and released in random order. Each gave its own picture's color, and 19 nodes were live at the end.
- **Extreme saves,** from a writer that was made from FORMAT.md. They had 49,072 squares that share a part, 65,419 different pictures, 3,445 chains from root to leaf, or two pictures with interleaved leaves. Each opened, imported and saved as the same bytes in 6 ms at most, and none made painting slower than noise did. 65,516 squares opened, and 65,517 were `:damaged`.
- **Memory and wear.** A full canvas adds about 1,005,000 bytes to the process, counting its waiting cells and the allocator's share. 100,000 rounds of making, copying, saving and failing to open one leaked nothing. 50 million cells in a nearly full pool were as quick at the end as at the start.
- **Rule 7 from a blank canvas,** with 41 loads: fills and tilings of many sizes, bars across the canvas, nested and dragged rectangles, 100 steps of undo, and sprites of up to 128 by 128. The slowest was vast 3 by 5 tilings, at 32 s for 300,000. With three loads running at once, it was on course for 61 s.
- **The guards** that `stet review --guards` lists were read, and no input was found that fails one, apart from a caller's own mistakes with an `Image`.
