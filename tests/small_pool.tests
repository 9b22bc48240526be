// Compares a canvas whose pool keeps filling up with plain grids of cells. The model counts the
// distinct squares in its grids, so it knows exactly how many nodes should be live, and which edits
// should fit. It shares no code with the tree or the pool.
import canvas { Canvas, Color, Image, Region, Snapshot }
import random { Rng }

type Grid = List<Color>

// All the drawing is done in a square window whose top left cell is at (origin, origin). The rest
// of the canvas stays blank.
type Model { window: Size, origin: Int, grid: Grid, saved: List<(Snapshot, Grid)> }

fn Model.color_at(self, grid: Grid, x: Int, y: Int) -> Color {
  (column, row) = (x - @origin, y - @origin)
  if 0 <= column < @window and 0 <= row < @window { grid[row * @window + column] } else { 0 }
}

// Returns a number that's the same for squares of the same size and cells.
fn Model.number_square(
  self,
  edit seen: Map<List<Int>, Int>,
  grid: Grid,
  x: Int,
  y: Int,
  size: Int,
) -> Int {
  // The first 19 numbers are for the blank squares, from 4 by 4 up.
  is_outside = min(x, y) + size <= @origin or max(x, y) >= @origin + @window
  if is_outside { return size.trailing_zeros() - 2 }

  half = size / 2
  parts = if size == 4 {
    List.filled_by(16, i => Int(@color_at(grid, x + i % 4, y + i / 4)))
  } else {
    List.filled_by(
      4,
      i => @number_square(edit seen, grid, x + i % 2 * half, y + i / 2 * half, half),
    )
  }

  seen.get_or_insert(parts, seen.size)
}

// Counts the distinct squares in the picture, the snapshots, a blank canvas and one more grid.
fn Model.squares_with(self, extra: Grid) -> Int {
  var seen = Map<List<Int>, Int>()
  seen[List.filled(16, 0)] = 0
  for number in 1..19 { seen[List.filled(4, number - 1)] = number }
  for grid in @saved.map(pair => pair.1) + [@grid, extra] {
    _ = @number_square(edit seen, grid, 0, 0, canvas.side)
  }

  seen.size
}

// Returns the picture with a pattern repeated over a region.
fn Model.drawn(self, region: Region, pattern: Image, transparent: Color?) -> Grid {
  var grid = @grid
  for y in 0..region.height {
    for x in 0..region.width {
      color = pattern.cells[y % pattern.height * pattern.width + x % pattern.width]
      place = (region.y + y - @origin) * @window + region.x + x - @origin
      if color != transparent { grid[place] = color }
    }
  }

  grid
}

// With few colors, squares often repeat, and swept squares often come back.
fn random_image(edit rng: Rng, width: Int, height: Int) -> Image {
  palette: [Color; 3] = [0, 1, 15]
  colors = 1 + rng.below(3)
  Image.filled_by(width, height, (_, _) => palette[rng.below(colors)])
}

// Makes a random edit, and expects it to fail exactly when the model says that it can't fit.
fn draw(edit rng: Rng, edit art: Canvas, edit model: Model, capacity: Int) {
  (kind, window) = (rng.below(4), model.window)
  (x, y) = (rng.below(window), rng.below(window))
  (width, height) = if kind == 0 {
    (1, 1)
  } else {
    (1 + rng.below(window - x), 1 + rng.below(window - y))
  }

  region = Region { x: model.origin + x, y: model.origin + y, width, height }
  transparent: Color? = if kind == 1 and rng.chance(0.5) { 0 } else { none }
  pattern = match kind {
    1 => random_image(edit rng, width, height)
    2 => random_image(edit rng, 1 + rng.below(window * 3 / 10), 1 + rng.below(window * 3 / 10))
    else => Image.filled(1, 1, u8(rng.below(16)))
  }

  var did_fit = true
  {
    match kind {
      0 => art.paint(region.x, region.y, pattern.cells[0])
      1 => art.stamp(region.x, region.y, pattern, transparent)
      2 => art.tile(region, pattern)
      else => art.fill(region, pattern.cells[0])
    }
  } catch :pool_full {
    did_fit = false
  }

  after = model.drawn(region, pattern, transparent)
  expect did_fit == (model.squares_with(after) <= capacity)
  if did_fit { model.grid = after }
}

fn compare_with_model(edit rng: Rng, window: Size, capacity: Int, steps: Int) {
  origin = [0, 1001, canvas.side / 2 - 9, canvas.side - window][rng.below(4)]
  visible = Region { x: origin, y: origin, width: window, height: window }
  blank: Grid = List.filled(window * window, 0)
  var art = Canvas.with_capacity(capacity), model = Model { window, origin, grid: blank, saved: [] }

  for _ in 0..steps {
    pick = rng.below(max(model.saved.size, 1))
    match rng.below(20) {
      0 | 1 => model.saved.push((art.snapshot(), model.grid))
      2 | 3 => if not model.saved.is_empty() { art.release(model.saved.remove(pick).0) }
      4 => if model.saved.get(pick) is some((snapshot, grid)) {
        art.restore(snapshot)
        model.grid = grid
      }
      5 => {
        art.clear()
        model.grid = blank
      }
      // Counting sweeps the pool, so it's left out of most steps to let dead nodes build up.
      6 => expect art.count_live_nodes() == model.squares_with(blank)
      else => draw(edit rng, edit art, edit model, capacity)
    }

    expect art.view(visible).cells == model.grid
    for (snapshot, grid) in model.saved {
      expect art.view_snapshot(snapshot, visible).cells == grid
    }
  }

  expect art.count_live_nodes() == model.squares_with(blank)
}

test "a canvas with a small pool agrees with plain grids" (seed: u32) {
  set_time_limit(120s)
  var rng = random.new(seed)
  capacity = 60 + rng.below(240)
  compare_with_model(edit rng, window: 20, capacity, steps: 100)
}

test "so do edits that are large enough to have repeating squares" (seed: u32) {
  set_time_limit(120s)
  var rng = random.new(seed)
  capacity = 100 + rng.below(900)
  compare_with_model(edit rng, window: 170, capacity, steps: 6)
}
