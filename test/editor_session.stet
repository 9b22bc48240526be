// Plays a long session in a pixel-art editor, and checks that it gives the answers it always has.
//
// With a number as its argument, it plays that many different sessions, for timing. With
// `--every-cell`, the checksum covers all of each viewport, instead of a few of its cells.
import canvas { Canvas, Color, Image, Region, Snapshot, everywhere }
import random { Rng }
import ../support/samples { noise }

const edit_count = 300_000

// The pool is kept nearly full for this many edits at the end.
const crowded_edit_count = 30_000
const undo_depth = 100

const patch_side = 256
const patch_corners = [(20_000, 30_016), (900_032, 70_400), (150_016, 987_648)]

data Sprite { image: Image, transparent: Color? }

// What a caller can see of a session.
data Outcome { checksum: u64 = 0, refused: Int = 0, live_nodes: Int = 0 }

type Editor {
  art: Canvas,
  rng: Rng,
  sprites: List<Sprite>,
  patterns: List<Image>,
  checks_every_cell: Bool,
  undo: Deque<Snapshot> = Deque(),
  edits: Int = 0,
  clutter_count: Int = 0,
  outcome: Outcome = Outcome {},
}

// Returns a round figure in a few colors, on a background of color 0.
fn figure(edit rng: Rng, size: Size) -> Image {
  colors = List.filled_by(4, _ => u8(rng.between(1, 15)))
  Image.filled_by(size, size, (x, y) => {
    (dx, dy) = (2 * x + 1 - size, 2 * y + 1 - size)
    if dx * dx + dy * dy > size * size { 0 } else { colors[rng.below(4)] }
  })
}

fn Editor.new(seed: Int, checks_every_cell: Bool) -> Editor {
  var rng = random.new(seed)
  sprites = List.filled_by(64, i => Sprite {
    image: figure(edit rng, if i % 2 == 0 { 16 } else { 32 }),
    transparent: if i % 4 < 2 { 0 } else { none },
  })

  patterns = List.filled_by(16, _ => noise(edit rng, rng.between(8, 24), rng.between(8, 24)))
  Editor { art: Canvas.new(), rng, sprites, patterns, checks_every_cell }
}

fn Editor.play(edit self) {
  @art.tile(everywhere, noise(edit @rng, 8, 8))
  var patch = 0, next_screen = 500
  while @edits < edit_count {
    if @rng.below(20) == 0 { patch = @rng.below(patch_corners.size) }
    (left, top) = patch_corners[patch]
    (x, y) = (left + @rng.below(patch_side), top + @rng.below(patch_side))

    @draw(x, y)
    @keep_for_undo()
    @look_at(x, y, 64, 64)

    if @edits >= next_screen {
      next_screen += 500
      @look_at(x, y, 1920, 1080)
      if @edits >= edit_count - crowded_edit_count { @crowd_the_pool() }
    }
  }

  @outcome.live_nodes = @art.count_live_nodes()
}

// A stroke has 20 cells on average, so these odds make 60% of the edits painted cells, 25% stamps,
// 10% fills and 5% tilings.
fn Editor.draw(edit self, x: Int, y: Int) {
  kind = @rng.below(43)
  if kind < 3 { return @stroke(x, y) }

  @edits += 1
  {
    if kind < 28 {
      sprite = @sprites[@rng.below(@sprites.size)]
      grid = if @rng.below(2) == 0 { sprite.image.width } else { 1 }
      @art.stamp(x.round_down(grid), y.round_down(grid), sprite.image, sprite.transparent)
    } else if kind < 38 {
      @art.fill(rectangle(edit @rng, x, y), u8(@rng.below(16)))
    } else {
      @art.tile(rectangle(edit @rng, x, y), @patterns[@rng.below(@patterns.size)])
    }
  } catch :pool_full {
    @outcome.refused += 1
  }
}

fn Editor.stroke(edit self, start_x: Int, start_y: Int) {
  color = u8(@rng.below(16))
  var x = start_x, y = start_y, dx = 1, dy = 0
  for step in 0..@rng.between(5, 35) {
    if step % 6 == 0 {
      (dx, dy) = [(1, 0), (1, 1), (0, 1), (-1, 1), (-1, 0), (1, -1)][@rng.below(6)]
    }

    (x, y) = (x + dx, y + dy)
    @edits += 1
    @art.paint(x, y, color) catch :pool_full { @outcome.refused += 1 }
  }
}

// One in fifty is up to 3,000 cells on a side. Most of those only reach a little way into the
// patch.
fn rectangle(edit rng: Rng, x: Int, y: Int) -> Region {
  longest = if rng.below(50) == 0 { 3000 } else { 64 }
  (width, height) = (rng.between(1, longest), rng.between(1, longest))
  Region { x: x - width * rng.below(2), y: y - height * rng.below(2), width, height }
}

fn Editor.keep_for_undo(edit self) {
  @undo.push_back(@art.snapshot())
  if @undo.size > undo_depth and @undo.pop_front() is some(oldest) { @art.release(oldest) }
  if @rng.below(200) == 0 { @art.restore(@undo[@rng.below(@undo.size)]) }
}

// Reads the viewport that has (x, y) in its middle.
fn Editor.look_at(edit self, x: Int, y: Int, width: Int, height: Int) {
  image = @art.view(Region { x: x - width / 2, y: y - height / 2, width, height })
  if @checks_every_cell {
    for color in image.cells { @outcome.add(color) }
  } else {
    for i in 0..4 {
      @outcome.add(image.color_at(width / 2 + 9 * i, height / 2 + 7 * i))
    }
  }
}

fn Outcome.add(edit self, color: Color) { @checksum = @checksum *% 1_000_003 +% u64(color) }

// Stamps noise, far from the patches, until there's room for only 3,000 more nodes.
fn Editor.crowd_the_pool(edit self) {
  while @art.count_live_nodes() < canvas.capacity - 3000 {
    @art.stamp(32 * @clutter_count, 0, noise(edit @rng, 32, 32))
    @clutter_count += 1
  }
}

// What the first session gave before the package was tuned.
const first_outcome = Outcome {
  checksum: 15_111_352_657_497_444_842,
  refused: 5849,
  live_nodes: 65_526,
}

fn play_session(seed: Int, checks_every_cell: Bool) -> Outcome {
  start = Clock.monotonic()
  var editor = Editor.new(seed, checks_every_cell)
  editor.play()
  Log.line("session {seed}: {(Clock.monotonic() - start).ms()} ms")
  Console.print("{editor.outcome}")
  editor.outcome
}

fn main() -> u8 {
  args = Env.args()
  if args.first()?.to_int() is some(sessions) {
    for seed in 0..sessions { _ = play_session(seed, args.has("--every-cell")) }
    return 0
  }

  if play_session(0, checks_every_cell: true) == first_outcome { 0 } else { 1 }
}
