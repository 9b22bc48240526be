// Compares a canvas whose pool keeps filling up with simple grids of cells. The model counts the
// distinct squares in its grids, so it knows exactly how many nodes should be live, and which edits
// should fit. It shares no code with the tree or the pool.
import canvas { Canvas, Color, Image, Region, Snapshot }
import crc
import random { Rng }
import ./model_line { ModelLine }

type Grid = List<Color>

// All the drawing is done in a square window whose top left cell is at (origin, origin). The rest
// of the canvas stays blank.
type Model { window: Size, origin: Int, grid: Grid, saved: List<(Snapshot, Grid)> }

fn Model.color_at(self, grid: Grid, x: Int, y: Int) -> Color {
  (column, row) = (x - @origin, y - @origin)
  if 0 <= column < @window and 0 <= row < @window { grid[row * @window + column] } else { 0 }
}

// Returns a number that's the same for squares of the same size and cells.
fn Model.number_square(
  self,
  edit seen: Map<List<Int>, Int>,
  grid: Grid,
  x: Int,
  y: Int,
  size: Int,
) -> Int {
  // The first 19 numbers are for the blank squares, from 4 by 4 up.
  is_outside = min(x, y) + size <= @origin or max(x, y) >= @origin + @window
  if is_outside { return size.trailing_zeros() - 2 }

  half = size / 2
  parts = if size == 4 {
    List.filled_by(16, i => Int(@color_at(grid, x + i % 4, y + i / 4)))
  } else {
    List.filled_by(
      4,
      i => @number_square(edit seen, grid, x + i % 2 * half, y + i / 2 * half, half),
    )
  }

  seen.get_or_insert(parts, seen.size)
}

fn Model.grids(self) -> List<Grid> { @saved.map(pair => pair.1) + [@grid] }

// Counts the distinct squares in the picture, the snapshots, a blank canvas and one more grid.
fn Model.squares_with(self, extra: Grid) -> Int { @squares_in(@grids() + [extra]) }

// Counts the distinct squares in some grids and a blank canvas.
fn Model.squares_in(self, grids: [Grid]) -> Int {
  var seen = Map<List<Int>, Int>()
  seen[List.filled(16, 0)] = 0
  for number in 1..19 { seen[List.filled(4, number - 1)] = number }
  for grid in grids { _ = @number_square(edit seen, grid, 0, 0, canvas.side) }

  seen.size
}

// Returns the picture with a pattern repeated over a region.
fn Model.drawn(self, region: Region, pattern: Image, transparent: Color?) -> Grid {
  var grid = @grid
  for y in 0..region.height {
    for x in 0..region.width {
      color = pattern.cells[y % pattern.height * pattern.width + x % pattern.width]
      place = (region.y + y - @origin) * @window + region.x + x - @origin
      if color != transparent { grid[place] = color }
    }
  }

  grid
}

// With few colors, squares often repeat, and swept squares often come back.
fn random_image(edit rng: Rng, width: Int, height: Int) -> Image {
  palette: [Color; 3] = [0, 1, 15]
  colors = 1 + rng.below(3)
  Image.filled_by(width, height, (_, _) => palette[rng.below(colors)])
}

// Makes a random edit, and expects it to fail exactly when the model says that it can't fit.
fn draw(edit rng: Rng, edit art: Canvas, edit model: Model, capacity: Int) {
  (kind, window) = (rng.below(4), model.window)
  (x, y) = (rng.below(window), rng.below(window))
  (width, height) = if kind == 0 {
    (1, 1)
  } else {
    (1 + rng.below(window - x), 1 + rng.below(window - y))
  }

  region = Region { x: model.origin + x, y: model.origin + y, width, height }
  transparent: Color? = if kind == 1 and rng.chance(0.5) { 0 } else { none }
  pattern = match kind {
    1 => random_image(edit rng, width, height)
    2 => random_image(edit rng, 1 + rng.below(window * 3 / 10), 1 + rng.below(window * 3 / 10))
    else => Image.filled(1, 1, u8(rng.below(16)))
  }

  var did_fit = true
  {
    match kind {
      0 => art.paint(region.x, region.y, pattern.cells[0])
      1 => art.stamp(region.x, region.y, pattern, transparent)
      2 => art.tile(region, pattern)
      else => art.fill(region, pattern.cells[0])
    }
  } catch :pool_full {
    did_fit = false
  }

  after = model.drawn(region, pattern, transparent)
  expect did_fit == (model.squares_with(after) <= capacity)
  if did_fit { model.grid = after }
}

// The same, for a line between two random cells of the window.
fn draw_line(edit rng: Rng, edit art: Canvas, edit model: Model, capacity: Int) {
  (origin, window) = (model.origin, model.window)
  (x, y) = (origin + rng.below(window), origin + rng.below(window))
  (to_x, to_y) = (origin + rng.below(window), origin + rng.below(window))
  color: Color = if rng.chance(0.3) { 0 } else { u8(rng.below(16)) }
  var after = copy model.grid
  for (column, row) in ModelLine { x, y, to_x, to_y }.cells() {
    after[(row - origin) * window + column - origin] = color
  }

  if model.squares_with(after) <= capacity {
    art.draw_line(x, y, to_x, to_y, color)
    model.grid = after
  } else {
    expect art.draw_line(x, y, to_x, to_y, color) fails :pool_full
  }
}

// A save, with the grids of its picture and then of its listed snapshots.
data File { bytes: List<u8>, grids: List<Grid> }

// Writes a save as FORMAT.md says to, from the cells alone.
fn Model.bytes_of(self, grids: [Grid]) -> List<u8> {
  // These are the numbers of one level's squares, by their grid and their top left cell.
  var numbers = Map<(Int, Int, Int), Int>(), squares = List<u8>()
  for level in 2..=20 {
    (size, half) = (1 << level, 1 << (level - 1))
    var words = Map<(Int, Int, Int), u64>()
    for i, grid in grids {
      for y in @origin / size * size..@origin + @window by size {
        for x in @origin / size * size..@origin + @window by size {
          fields = if level == 2 {
            List.filled_by(16, k => Int(@color_at(grid, x + k % 4, y + k / 4)))
          } else {
            List.filled_by(4, k => numbers.get((i, x + k % 2 * half, y + k / 2 * half)) else 0)
          }

          var word: u64 = 0
          for k, field in fields { word |= u64(field) << (64 / fields.size * k) }
          if word != 0 { words[(i, x, y)] = word }
        }
      }
    }

    var number_of = Map<u64, Int>()
    for word in Set.of(words.values()).keys().sorted() {
      squares += concat([[u8(level)], word.le_bytes()])
      number_of[word] = squares.size / 9
    }

    numbers = Map.of_pairs(words.map((place, word) => (place, number_of[word])))
  }

  counts = concat([u32(squares.size / 9).le_bytes(), u64(grids.size - 1).le_bytes()])
  var bytes = concat(["TCCANVAS", [1, 0, 0, 0], counts, squares])
  for i in 0..grids.size { bytes.put_le16(u16(numbers.get((i, 0, 0)) else 0)) }
  bytes + crc.crc32(0, bytes).le_bytes()
}

// Saves the picture with a few of the snapshots, in any order and perhaps with repeats.
fn save(edit rng: Rng, edit art: Canvas, model: Model) -> File {
  count = rng.below(min(model.saved.size, 3) + 1)
  listed = List.filled_by(count, _ => model.saved[rng.below(model.saved.size)])
  file = File {
    bytes: art.save(listed.map(pair => pair.0)),
    grids: [model.grid] + listed.map(pair => pair.1),
  }

  expect file.bytes == model.bytes_of(file.grids)
  expect file.bytes.size <= 10 * model.squares_in(file.grids) + 4 * count + 64
  file
}

// Replaces the canvas with an opened one, which needs exactly the nodes that the model counts.
fn open(file: File, edit art: Canvas, edit model: Model, capacity: Int) {
  needed = model.squares_in(file.grids)
  expect Canvas.open(file.bytes, needed) succeeds
  if needed > 19 { expect Canvas.open(file.bytes, needed - 1) fails :pool_full }

  (opened, listed) = Canvas.open(file.bytes, capacity)
  expect listed.size == file.grids.size - 1
  art = opened
  model.grid = file.grids[0]
  model.saved = List.filled_by(listed.size, i => (listed[i], file.grids[i + 1]))
}

fn import_file(file: File, edit art: Canvas, edit model: Model, capacity: Int) {
  if model.squares_in(model.grids() + file.grids) > capacity {
    expect art.import_save(file.bytes) fails :pool_full
    return
  }

  imported = art.import_save(file.bytes)
  expect imported.size == file.grids.size
  for i, snapshot in imported { model.saved.push((snapshot, file.grids[i])) }
}

fn use_files(
  edit rng: Rng,
  edit art: Canvas,
  edit model: Model,
  edit files: List<File>,
  capacity: Int,
) {
  match if files.is_empty() { 0 } else { rng.below(5) } {
    0 | 1 => files.push(save(edit rng, edit art, model))
    2 => open(files[rng.below(files.size)], edit art, edit model, capacity)
    else => import_file(files[rng.below(files.size)], edit art, edit model, capacity)
  }
}

fn compare_with_model(
  edit rng: Rng,
  window: Size,
  capacity: Int,
  steps: Int,
  has_files: Bool = false,
) {
  origin = [0, 1001, canvas.side / 2 - 9, canvas.side - window][rng.below(4)]
  visible = Region { x: origin, y: origin, width: window, height: window }
  blank: Grid = List.filled(window * window, 0)
  var art = Canvas.with_capacity(capacity), model = Model { window, origin, grid: blank, saved: [] }
  var files = List<File>()

  for _ in 0..steps {
    pick = rng.below(max(model.saved.size, 1))
    match rng.below(if has_files { 34 } else { 24 }) {
      0 | 1 => model.saved.push((art.snapshot(), model.grid))
      2 | 3 => if not model.saved.is_empty() { art.release(model.saved.remove(pick).0) }
      4 => if model.saved.get(pick) is some((snapshot, grid)) {
        art.restore(snapshot)
        model.grid = grid
      }
      5 => {
        art.clear()
        model.grid = blank
      }
      // Counting sweeps the pool, so it's left out of most steps to let dead nodes build up.
      6 => expect art.count_live_nodes() == model.squares_with(blank)
      20..=23 => draw_line(edit rng, edit art, edit model, capacity)
      24..=33 => use_files(edit rng, edit art, edit model, edit files, capacity)
      else => draw(edit rng, edit art, edit model, capacity)
    }

    expect art.view(visible).cells == model.grid
    for (snapshot, grid) in model.saved {
      expect art.view_snapshot(snapshot, visible).cells == grid
    }
  }

  expect art.count_live_nodes() == model.squares_with(blank)
}

test "a canvas with a small pool agrees with simple grids" (seed: u32) {
  set_time_limit(120s)
  var rng = random.new(seed)
  capacity = 60 + rng.below(240)
  compare_with_model(edit rng, window: 20, capacity, steps: 100)
}

test "edits that are large enough to have repeating squares agree with simple grids" (seed: u32) {
  set_time_limit(120s)
  var rng = random.new(seed)
  capacity = 100 + rng.below(900)
  compare_with_model(edit rng, window: 170, capacity, steps: 6)
}

test "a canvas that's saved, opened and imported into agrees with simple grids" (seed: u32) {
  set_time_limit(120s)
  var rng = random.new(seed)
  capacity = 60 + rng.below(240)
  compare_with_model(edit rng, window: 20, capacity, steps: 60, has_files: true)
}
