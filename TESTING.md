# Working on the package
[README.md](README.md) says what's proved and what's only tested, and [NOTES.md](NOTES.md) has the rules that must always hold. This page says where to find the checks, and where to add one.

`stet test` runs the tests. Before a change lands, run `stet prove --thorough` and then `stet test --thorough --scripts`, which also runs the scripts.

## What goes where
| Place | What belongs there |
|-|-|
| NAME.tests, beside NAME.stet | Tests of one module, which may look at its private names |
| tests/ | Tests that use the package as a caller does, and the simple models that they compare it with |
| test/ | Scripts, which `stet test --scripts` runs. These are loads that are too large for a test, and shell scripts that build and run another program. Stet chooses this folder's name |
| bench/ | Checks of time and memory that only mean something in an optimized build. A .stet script in test/ isn't optimized, so each of these has a shell script there that builds it |
| support/ | Helpers that several of those share, such as `noise` and `verify`. The package itself never imports them |

The claims about the public calls are in canvas.stet, and their terms are in parts/terms.stet. The lemmas that they rest on are in tree/proofs/ and saves/proofs/. Stet keeps the proofs that took a long search in proofs/found/.

Some spec functions and models look like copies of the code that they check, such as `is_framed`, `overlaps_at`, `ModelLine`, and the tests' own counters of squares and writers of saves. Leave them separate, so that one slip can't change both.

## Finding a test
| Subject | Files |
|-|-|
| Each call's basic behavior | canvas.tests, and tests/edge_cases.tests |
| Cells, compared with models that share nothing with the claims | tests/vast_regions.tests, tests/viewports.tests and tests/lines.tests |
| Node counts and `:pool_full`, compared with models that count their distinct squares | tests/small_pool.tests, and tests/scattered.tests for cells that are far apart and buckets that overflow |
| A pool that's just large enough, or a node short | tests/vast_regions.tests, tests/plain_patterns.tests, tests/lines.tests and tests/erasing.tests |
| Which canvas owns a snapshot | tests/documents.tests |
| Saves | tests/saves.tests has FORMAT.md's example, which later releases have to open. tests/bad_saves.tests forges saves, and tests/small_pool.tests writes its own from the cells |
| Squares that were chosen to collide in the hash | tree/pool.tests measures the longest search, and bench/timings.stet times painting over them |
| The README's example | test/readme.sh |

## Timed checks
test/full_size.stet makes 300,000 edits of each kind on a full-size pool. To time them, run `stet build test/full_size.stet -o tmp/full_size && tmp/full_size`.

test/editor_session.stet checks that a whole session gives the answers that it did before the package was tuned, with a new seed for the hash on each run. To time it, run `stet build test/editor_session.stet -o tmp/session && tmp/session 5`.

test/timings.sh builds and runs bench/timings.stet. It fails if 30,000 vast fills or 3 by 5 tilings from a blank canvas take over 12 s, or get about three times slower compared with small ones. It also fails if saving, opening or importing a full pool takes over a tenth of a second, or if a line across the canvas, or one vast fill or 3 by 5 tiling over a varied picture, takes over a second.

test/plain_patterns.sh builds and runs bench/plain_patterns.stet, which checks the time and the memory of tilings with plain patterns of many shapes.
