# Reviews

## 2027-01-07, at a274191
One bug, which is about speed. No wrong cell, wrong refusal or lost data was found.

### Bug: vast fills and tilings over a striped background take 5 to 14 minutes, where rule 7 allows about one
Input, in a program made by `stet build`:

```stet
var art = Canvas.new()
art.tile(everywhere, Image.filled_by(1001, 1, (x, _) => u8(x * 16 / 1001)))  // 7,003 nodes
inset = Region { x: 1, y: 1, width: side - 2, height: side - 2 }
for i in 0..300_000 { art.fill(inset, u8(i % 16)) }
```

The right answer is about a minute at most. Rule 7 in NOTES.md gives that for 300,000 vast fills, or tilings with a 3 by 5 pattern, and makes no exception for what's underneath.

It took **655 s**, against 3 s without the stripes. No fill was refused, and the pool ended with 14,073 live nodes.

The same happens when each edit is between two random cells, and is then undone by `restore`, as when a rectangle is previewed:

| Background | Edit | Time for 300,000 |
|-|-|-|
| Blank | Fill | 3 s |
| The stripes above | Fill | 337 s |
| The stripes above | The 3 by 5 tiling from bench/timings.stet | 845 s, scaled from 30,000 |
| A random 67 by 67 tile, everywhere | Fill | 134 s |

No single edit in those runs took over 20 ms. bench/timings.stet passes on the same machine, where its vast fills take 0.9 s and its tilings 2.3 s. It starts them on a blank canvas. README.md and NOTES.md both say that such fills are slow, but NOTES.md only excuses them from rule 10. So the owner may prefer to narrow rule 7.

### Known gaps, for the owner to decide
Each is documented, and each was tried.
- **A full pool can refuse to erase.** With 880 by 880 cells of noise and scattered cells, making 65,522 nodes, erasing one cell failed with `:pool_full`, and so did erasing 500 by 500 at (0, 0). Erasing 512 by 512 there worked, and freed a third of the pool. An artist is unlikely to guess that.
- **A large pattern with odd sides holds up the caller, with no limit.** Tiling the canvas with a pattern that's blank but for one cell was refused after 9 s at 4001 by 4001, and after 28 s and 670 MB at 8191 by 8191. At 10,000 by 10,000 it succeeded in 0.3 s.
- **Raising `max_cells` too far stops the program,** and unsaved work goes with it. `view(everywhere, Int.max_value())` ran out of memory.

### What was tried, and held
All of it was through a separate project that had added the package with `stet add`.
- 2.1 million random calls, compared with a Python model that was written from the documents. It checked cells, node counts, every `:pool_full`, and each save's length and checksum. The calls mixed every edit with snapshots, copies, opens and imports, in pools of 19 to 65,535 nodes, at the canvas's edges, and with the least and greatest Ints. 255,000 of them were run in a `--dev` build too.
- 60,000 altered saves with correct checksums, compared with a reader that was written from FORMAT.md. Both accepted the same 6,964.
- 300,000 cells, stamps, short lines, small fills and small tilings, over tilings and in nearly full pools. Each load took 1.2 s at most. Of about 18,000 lines across the canvas, the slowest took 39 ms.
- 101 images aimed at the hash. Painting over the slowest took twice as long as over noise.
- Viewports, stamps and patterns of 1,048,576 by 1 and by 256, both ways round.
- `Image.parse` with CR LF, blank lines, capitals and non-ASCII text, README.md's examples, and canvases in four tasks at once.
