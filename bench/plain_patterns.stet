// Checks the time and the memory that it takes to tile with a large pattern that's plain, or plain
// but for a sprite. A process only knows its highest use of memory so far, so each run has one
// case. test/plain_patterns.sh runs them all.
import canvas { Canvas, Image, Region, everywhere, side }
import random { Rng }
import unix { Process }
import ../support/checks { Failed, verify }
import ../support/samples { noise }

const time_limit = 2s

// A tiling that's late is tried again, so that a busy moment on the machine doesn't fail the check.
const tries = 3

fn peak_memory() -> Int {
  :ok(_, _, bytes) = Process.resource_usage() else fail Failed { what: "memory can be measured" }
  bytes
}

// Tiles a region within the limits, and returns whether it fit. If a case tiles twice, both count
// their memory from before the first, whose peak would otherwise hide the second's.
fn tile(edit art: Canvas, region: Region, pattern: Image, since: Int? = none) -> Bool {
  memory_before = since else peak_memory()
  for _ in 0..tries {
    var trial = copy art, did_fit = true
    start = Clock.monotonic()
    trial.tile(region, pattern) catch :pool_full { did_fit = false }
    (elapsed, memory) = (Clock.monotonic() - start, peak_memory() - memory_before)

    name = "{if did_fit { "tile" } else { "refuse" }} {pattern.width} by {pattern.height}"
    Console.print("{name}: {elapsed.ms()} ms, {memory / 1_000_000} MB")
    verify(memory <= 2 * pattern.cells.size + 20_000_000, "{name} takes 2 bytes a cell, plus 20 MB")
    if elapsed <= time_limit {
      art = trial
      return did_fit
    }
  }

  fail Failed { what: "a tiling takes two seconds at most" }
}

fn verify_cells(art: Canvas, color: Int, cells: [(Int, Int)]) {
  for (x, y) in cells {
    verify(art.color_at(x, y) == color, "({x}, {y}) has color {color}")
  }
}

fn spaced(size: Size) -> Image {
  var pattern = Image.filled(size, size, 0)
  for y in 100..116 {
    for x in 100..116 { pattern.paint(x, y, 7) }
  }

  pattern
}

fn check_too_many_sprites() {
  var art = Canvas.new()
  verify(not tile(edit art, everywhere, spaced(4001)), "it's refused")
  verify_cells(art, 0, [(100, 100)])
  verify(art.count_live_nodes() == 19, "it leaves no room taken")
}

fn check_widest_spacing() {
  var art = Canvas.new()
  verify(tile(edit art, everywhere, spaced(16_383)), "it fits")
  verify(art.count_live_nodes() == 43_837, "it takes 43,837 nodes")
  verify_cells(art, 7, [(100, 100), (16_483, 16_498), (1_032_244, 1_032_244)])
  verify_cells(art, 0, [(16_482, 16_498), (1_032_245, 1_032_244)])
}

fn check_tight_pool() {
  pattern = spaced(16_383)
  var exact = Canvas.with_capacity(43_837), short = Canvas.with_capacity(43_836)
  since = peak_memory()
  verify(tile(edit exact, everywhere, pattern, since), "it fits exactly")
  verify(not tile(edit short, everywhere, pattern, since), "it's refused with a node less")
  verify(short.count_live_nodes() == 19, "it leaves no room taken")
}

fn check_no_change() {
  var art = Canvas.new()
  art.fill(everywhere, 3)
  saved = art.save()
  verify(tile(edit art, everywhere, Image.filled(16_383, 16_383, 3)), "it fits")
  verify(art.count_live_nodes() == 38 and art.save() == saved, "it changes nothing")
}

fn check_last_cell() {
  var art = Canvas.new(), pattern = Image.filled(8191, 8191, 2)
  pattern.paint(8190, 8190, 9)
  verify(tile(edit art, Region { x: 5, y: 7, width: 100_000, height: 50_000 }, pattern), "it fits")
  verify_cells(art, 9, [(8195, 8197), (98_296, 49_152)])
  verify_cells(art, 2, [(5, 7), (8196, 8197), (100_004, 50_006)])
  verify_cells(art, 0, [(4, 7), (100_005, 50_006)])
}

const max_pattern_side = 16_384
const max_sprite_side = 32

fn random_side(edit rng: Rng) -> Size {
  match rng.below(6) {
    0 => rng.between(1, 2 * max_sprite_side)
    1 => rng.between(1, 2000)
    2 => (1 << rng.between(8, 14)) - rng.below(3)
    3 => max_pattern_side - rng.below(4)
    else => rng.between(1, max_pattern_side)
  }
}

// Returns where a sprite starts along one side of a pattern, and its size, which may be 0.
fn random_place(edit rng: Rng, length: Size) -> (Int, Int) {
  size = min(if rng.chance(0.5) { max_sprite_side } else { rng.below(max_sprite_side) }, length)
  room = length - size
  ([0, room / 2, room, rng.below(room + 1)][rng.below(4)], size)
}

// Returns a pattern, and the part of it that its sprite takes.
fn random_pattern(edit rng: Rng) -> (Image, Region) {
  var pattern = Image.filled(random_side(edit rng), random_side(edit rng), u8(rng.below(16)))
  (x, width) = random_place(edit rng, pattern.width)
  (y, height) = random_place(edit rng, pattern.height)

  // A sprite may be missing, have only a few cells, or be noise or solid throughout.
  (density, lowest_color) = ([0.0, 0.005, 1.0, 1.0][rng.below(4)], [0, 15][rng.below(2)])
  for row in y..y + height {
    for column in x..x + width {
      if rng.chance(density) {
        pattern.paint(column, row, u8(rng.between(lowest_color, 15)))
      }
    }
  }

  (pattern, Region { x, y, width, height })
}

// Returns a start and a size. Most are vast, since those are the slow ones.
fn random_span(edit rng: Rng) -> (Int, Int) {
  size = match rng.below(5) {
    0 => rng.between(1, 1 << rng.between(1, 20))
    1 => side
    else => side - rng.below(1000)
  }

  (rng.below(side - size + 1), size)
}

fn random_background(edit rng: Rng) -> Image {
  (width, height) = [(1, 1), (31, 31), (1001, 1)][rng.below(3)]
  noise(edit rng, width, height)
}

fn repeated(pattern: Image, x: Int, y: Int) -> Int {
  pattern.color_at(x % pattern.width, y % pattern.height)
}

// Tiles any region of any background with any pattern of this kind. If that fits, it's also tried
// in a pool that's a node short, which is the slowest way to be refused.
fn check_drawn(seed: Int) {
  var rng = random.new(seed), art = Canvas.new()
  ((pattern, sprite), background) = (random_pattern(edit rng), random_background(edit rng))
  ((x, width), (y, height)) = (random_span(edit rng), random_span(edit rng))
  region = Region { x, y, width, height }
  art.tile(everywhere, background)
  (saved, count_before) = (art.save(), art.count_live_nodes())
  _ = art.snapshot()

  since = peak_memory()
  if not tile(edit art, region, pattern, since) {
    return verify(art.save() == saved, "a refusal changes nothing")
  }

  // These cells are in and around copies of the sprite, including those that the region cuts off.
  for _ in 0..10_000 {
    dx = rng.below(width / pattern.width + 2) * pattern.width + sprite.x + rng.between(-8, 40)
    dy = rng.below(height / pattern.height + 2) * pattern.height + sprite.y + rng.between(-8, 40)
    if not (0 <= x + dx < side and 0 <= y + dy < side) { continue }

    is_inside = 0 <= dx < width and 0 <= dy < height
    color = if is_inside { repeated(pattern, dx, dy) } else { repeated(background, x + dx, y + dy) }
    verify_cells(art, color, [(x + dx, y + dy)])
  }

  needed = art.count_live_nodes()
  if needed > count_before {
    art = Canvas.open(saved, needed - 1).0
    verify(not tile(edit art, region, pattern, since), "it's refused with a node less")
  }
}

fn main() {
  match Env.args() {
    ["too-many-sprites"] => check_too_many_sprites()
    ["widest-spacing"] => check_widest_spacing()
    ["tight-pool"] => check_tight_pool()
    ["no-change"] => check_no_change()
    ["last-cell"] => check_last_cell()
    ["drawn", number] if number.to_int() is some(seed) => check_drawn(seed)
    else => fail Failed { what: "the argument names a case" }
  }
}
