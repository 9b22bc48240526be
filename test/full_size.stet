// Times a few hundred thousand edits of each kind on a full-size pool, and checks what they leave.
import canvas { Canvas, CanvasError, Image, Region, Snapshot, everywhere, side }
import random { Rng }
import ../support/checks { verify }
import ../support/samples { noise }

const edit_count = 300_000

// The spec asks for "seconds". This is far more than a load takes, to allow for a busy machine.
const time_limit = 20s

// Paints random cells of a square. If it's large they fill the pool, and most are then refused.
fn paint_cells(edit art: Canvas, edit rng: Rng, size: Size) {
  var expected = Image.filled(size, size, 0)
  corner = (side - size) / 2
  for _ in 0..edit_count {
    (x, y, color) = (rng.below(size), rng.below(size), u8(rng.below(16)))
    art.paint(corner + x, corner + y, color) catch :pool_full { continue }
    expected.paint(x, y, color)
  }

  visible = Region { x: corner, y: corner, width: size, height: size }
  verify(art.view(visible) == expected, "painted cells read back")
}

// Leaves room for about two edits, so that the pool is swept all the time.
fn paint_when_nearly_full(edit art: Canvas, edit rng: Rng) {
  art.paint(0, 0, 1)
  while art.count_live_nodes() < canvas.capacity - 60 {
    art.paint(rng.below(side), rng.below(side), 1)
  }

  for _ in 0..edit_count {
    (x, y, color) = (rng.below(4), rng.below(4), u8(rng.below(16)))
    art.paint(x, y, color)
    verify(art.color_at(x, y) == color, "a cell reads back from a nearly full pool")
  }
}

// Lays sprites on a tiled background, with 100 steps of undo.
fn stamp_sprites(edit art: Canvas, edit rng: Rng) {
  sprites = List.filled_by(32, _ => noise(edit rng, 16, 16))
  var undo = Deque<(Snapshot, Region, Int)>()
  art.tile(everywhere, noise(edit rng, 8, 8))
  for _ in 0..edit_count {
    (x, y, pick) = (16 * rng.below(256), 16 * rng.below(256), rng.below(sprites.size))
    art.stamp(x, y, sprites[pick])
    undo.push_back((art.snapshot(), Region { x, y, width: 16, height: 16 }, pick))
    if undo.size > 100 and undo.pop_front() is some((oldest, place, stamped)) {
      verify(art.view_snapshot(oldest, place) == sprites[stamped], "a snapshot keeps its sprite")
      art.release(oldest)
    }
  }
}

fn fill_rectangles(edit art: Canvas, edit rng: Rng) {
  for _ in 0..edit_count {
    (width, height) = (rng.between(1, 32), rng.between(1, 32))
    (x, y, color) = (rng.below(512), rng.below(512), u8(rng.below(16)))
    art.fill(Region { x, y, width, height }, color)
    verify(art.color_at(x + width - 1, y + height - 1) == color, "a fill reaches its far corner")
  }
}

// Draws random lines of up to 32 cells in a square. If it's large they fill the pool, and most are
// then refused.
fn draw_lines(edit art: Canvas, edit rng: Rng, size: Size) {
  for _ in 0..edit_count {
    (x, y, color) = (31 + rng.below(size), 31 + rng.below(size), u8(rng.below(16)))
    (to_x, to_y) = (x + rng.between(-31, 31), y + rng.between(-31, 31))
    art.draw_line(x, y, to_x, to_y, color) catch :pool_full { continue }
    verify(art.color_at(x, y) == color and art.color_at(to_x, to_y) == color, "a line has its ends")
  }
}

// The pattern's sides are odd, so it meets the tree in all of its million alignments.
fn tile_large_pattern(edit art: Canvas) {
  stripe = Image.filled_by(1001, 1001, (x, y) => if (x + y) % 1001 < 40 { 1 } else { 2 })
  art.tile(everywhere, stripe)
  far = Region { x: 1001 * 1000, y: 1001 * 777, width: 1001, height: 1001 }
  verify(art.view(far) == stripe, "a large pattern repeats")
}

fn view_screens(edit art: Canvas, edit rng: Rng) {
  pattern = noise(edit rng, 24, 24)
  art.tile(everywhere, pattern)
  for _ in 0..100 {
    (x, y) = (rng.below(side - 1920), rng.below(side - 1080))
    screen = art.view(Region { x, y, width: 1920, height: 1080 })
    verify(screen.color_at(0, 0) == pattern.color_at(x % 24, y % 24), "a screen shows the tiles")
  }
}

// Reads the largest viewport that's allowed by default, and then one with a column more.
fn view_at_the_limit(edit art: Canvas) {
  art.paint(16_383, 16_383, 7)
  kept = art.snapshot()
  largest = Region { x: 0, y: 0, width: 16_384, height: 16_384 }
  verify(is_read(() => art.view(largest)), "the largest viewport is read")
  verify(is_read(() => art.view_snapshot(kept, largest)), "a snapshot's largest viewport is read")

  wider = Region { ..largest, width: 16_385 }
  verify(not is_read(() => art.view(wider)), "a wider viewport is refused")
  verify(not is_read(() => art.view_snapshot(kept, wider)), "a snapshot's wider one is refused")

  raised = 268_451_840
  verify(is_read(() => art.view(wider, max_cells: raised)), "the limit can be raised")
  verify(is_read(() => art.view_snapshot(kept, wider, max_cells: raised)), "a snapshot's can too")
}

fn is_read(view: fn() -> Image fails CanvasError) -> Bool {
  viewport = view() catch :too_large { return false }
  verify(viewport.color_at(16_383, 16_383) == 7, "a large viewport shows its last row")
  true
}

fn time<E>(name: Str, load: fn(edit Canvas, edit Rng) fails E) {
  var art = Canvas.new(), rng = random.new(1)
  start = Clock.monotonic()
  load(edit art, edit rng)
  elapsed = Clock.monotonic() - start
  Console.print("{name}: {elapsed.ms()} ms, {art.count_live_nodes()} live nodes")
  verify(elapsed < time_limit, "{name} takes only seconds")
}

fn main() {
  time("paint", (edit art, edit rng) => paint_cells(edit art, edit rng, 512))
  time("paint until refused", (edit art, edit rng) => paint_cells(edit art, edit rng, 2048))
  time("paint when nearly full", paint_when_nearly_full)
  time("stamp with undo", stamp_sprites)
  time("fill", fill_rectangles)
  time("lines", (edit art, edit rng) => draw_lines(edit art, edit rng, 512))
  time("lines until refused", (edit art, edit rng) => draw_lines(edit art, edit rng, 2048))
  time("tile a large pattern", (edit art, edit _rng) => tile_large_pattern(edit art))
  time("view 100 screens", view_screens)
  time("view at the limit", (edit art, edit _rng) => view_at_the_limit(edit art))
}
