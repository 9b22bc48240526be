// Compares edits that lie far apart, in pools of up to the full size, with a simple map of cells.
// As in small_pool.tests, the model counts its distinct squares, so it knows which edits should
// fit. It shares no code with the package. The hash is only used to choose squares that collide.
import canvas { Canvas, Color, Image, Region, Snapshot, side }
import random { Rng }
import ../support/samples { nonblank_noise }
import ../tree/lookup

// The 4 by 4 squares that have been drawn in, by their column and row.
type Picture = Map<(Int, Int), [Color; 16]>

// Counts the distinct squares of all sizes in some pictures and a blank canvas. At each size, a
// square gets a number for its parts, and the blank one is 0.
fn count_squares(pictures: [Picture]) -> Int {
  var leaves = Map<[Color; 16], Int>(), numbers = Map<(Int, Int, Int), Int>()
  leaves[[0; 16]] = 0
  for i, picture in pictures {
    for (x, y), cells in picture {
      numbers[(i, x, y)] = leaves.get_or_insert(cells, leaves.size)
    }
  }

  var total = leaves.size
  for _ in 0..18 {
    var parents = Map<(Int, Int, Int), [Int; 4]>(), seen = Map<[Int; 4], Int>()
    seen[[0; 4]] = 0
    for (i, x, y), number in numbers {
      parents.get_or_insert((i, x / 2, y / 2), [0; 4])[x % 2 + y % 2 * 2] = number
    }

    numbers.clear()
    for place, parts in parents { numbers[place] = seen.get_or_insert(parts, seen.size) }
    total += seen.size
  }

  total
}

fn draw(edit picture: Picture, x: Int, y: Int, image: Image) {
  for i, color in image.cells {
    (column, row) = (x + i % image.width, y + i / image.width)
    picture.get_or_insert((column / 4, row / 4), [0; 16])[row % 4 * 4 + column % 4] = color
  }
}

// A canvas, beside the model of its picture and of at most one snapshot.
type Pair {
  art: Canvas,
  capacity: Int,
  picture: Picture = Map(),
  snapshot: Snapshot? = none,
  saved: Picture = Map(),
}

fn Pair.new(capacity: Int) -> Pair { Pair { art: Canvas.with_capacity(capacity), capacity } }

// Makes an edit that has to fit, without counting squares.
fn Pair.draw(edit self, x: Int, y: Int, image: Image) {
  if image.cells is [color] { @art.paint(x, y, color) } else { @art.stamp(x, y, image) }
  draw(edit @picture, x, y, image)
}

// Makes an edit, and expects it to fail exactly when the model says that it can't fit.
fn Pair.try_to_draw(edit self, x: Int, y: Int, image: Image) -> Bool {
  var after = copy @picture
  draw(edit after, x, y, image)
  fits = count_squares([@picture, @saved, after]) <= @capacity
  if fits { @draw(x, y, image) } else { expect @draw(x, y, image) fails :pool_full }
  fits
}

fn Pair.replace_snapshot(edit self) {
  if @snapshot is some(earlier) { @art.release(earlier) }
  (@snapshot, @saved) = (@art.snapshot(), @picture)
}

fn Pair.expect_same_cells(self) {
  for (x, y), cells in @picture { expect @art.view(square_at(x, y)).cells == cells }
  snapshot = @snapshot else return
  for (x, y), cells in @saved {
    expect @art.view_snapshot(snapshot, square_at(x, y)).cells == cells
  }
}

// This moves the waiting cells into the tree and sweeps, so the cells are read on both sides of it.
fn Pair.expect_same(edit self) {
  @expect_same_cells()
  expect @art.count_live_nodes() == count_squares([@picture, @saved])
  @expect_same_cells()
}

fn square_at(column: Int, row: Int) -> Region {
  Region { x: 4 * column, y: 4 * row, width: 4, height: 4 }
}

test "a full set of waiting cells goes in, even if each takes a node at every level" {
  // Each cell lands in its own patch of noise, and in another quarter of the canvas than the last.
  var rng = random.new(1), patches = Picture()
  places =
    List.filled_by(70, n => (n % 2 * side / 2 + 4 * rng.below(side / 8), 4 * rng.below(side / 4)))
  squares = places.map(_ => nonblank_noise(edit rng, 4, 4))
  for n, (x, y) in places { draw(edit patches, x, y, squares[n]) }

  // The pool has about enough room for one waiting cell, for half of a set, or for all of it.
  room = 19 * each(1, 32, 64) + each(-1, 0, 19)
  var pair = Pair.new(count_squares([patches]) + room)
  for n, (x, y) in places { pair.draw(x, y, squares[n]) }
  pair.replace_snapshot()
  pair.expect_same()

  for (x, y) in places { _ = pair.try_to_draw(x, y, Image.filled(1, 1, 0)) }
  pair.expect_same()
}

test "cells all over the canvas fit exactly when they should" (seed: u32) {
  set_time_limit(120s)
  var rng = random.new(seed)
  var pair = Pair.new(rng.between(1250, 1500)), refusals = 0
  while refusals < 3 {
    if rng.below(60) == 0 { pair.replace_snapshot() }
    if not pair.try_to_draw(rng.below(side), rng.below(side), nonblank_noise(edit rng, 1, 1)) {
      refusals += 1
    }
  }

  pair.expect_same()
}

// Returns squares that all belong in the table's last bucket, and so spill over into its first.
fn colliding_squares(edit rng: Rng, seed: u64, count: Size) -> List<Image> {
  var squares = List<Image>(), word = u64(rng.below(1 << 60))
  while squares.size < count {
    word += 1
    if lookup.home_of(seed, word) == lookup.bucket_count - 1 {
      squares.push(Image.filled_by(4, 4, (x, y) => u8((word >> (16 * y + 4 * x)) & 15)))
    }
  }

  squares
}

test "a full-size pool whose buckets overflow holds exactly what it should" {
  set_time_limit(120s)
  var rng = random.new(1), pair = Pair.new(canvas.capacity)

  // The only number that a new canvas draws is its hash's seed.
  [some(seed)] =
    Random.below.calls.map(call => call.result) else panic("a new canvas draws one number")
  colliding = colliding_squares(edit rng, u64(seed), 100)
  for n, square in colliding { pair.draw(4 * n, 0, square) }
  pair.draw(1001, 500_000, nonblank_noise(edit rng, 870, 870))
  while pair.art.count_live_nodes() < canvas.capacity - 60 {
    pair.draw(rng.below(side - 4), rng.below(side - 4), nonblank_noise(edit rng, 4, 4))
  }

  pair.expect_same()

  // Colliding squares are erased, swept, and drawn again elsewhere, while noise keeps the pool
  // full.
  var refusals = 0
  for _ in 0..6 {
    _ = pair.try_to_draw(16 * rng.below(25), 0, Image.filled(16, 4, 0))
    _ = pair.try_to_draw(4 * rng.below(100), 4, colliding[rng.below(100)])
    if not pair.try_to_draw(rng.below(side - 9), 9000, nonblank_noise(edit rng, 9, 9)) {
      refusals += 1
    }
  }

  expect 0 < refusals < 6
  pair.expect_same()
}
