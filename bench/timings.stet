// Checks the speeds that only mean something in an optimized build. test/timings.sh runs it.
import canvas { Canvas, Color, Image, Region, Snapshot, everywhere, side }
import random { Rng }
import ../support/checks { verify }
import ../support/samples { multiples_of, noise }

// Each load is timed this many times, and its best time counts, so that a busy moment on the
// machine doesn't fail the check.
const rounds = 5

// Calls a function that times a load, and returns its best time.
fn best_time<E>(time: fn() -> Duration fails E) -> Duration {
  var best = 24h
  for _ in 0..rounds { best = min(best, time()) }
  best
}

// The same for two loads, which take turns so that they can be compared.
fn best_in_turns<E>(
  time_one: fn() -> Duration fails E,
  time_other: fn() -> Duration fails E,
) -> (Duration, Duration) {
  var one = 24h, other = 24h
  for _ in 0..rounds {
    (one, other) = (min(one, time_one()), min(other, time_other()))
  }

  (one, other)
}

const image_side = 860

// How an image gets onto a canvas.
type Arrival = stamped | opened | imported

fn canvas_with(image: Image, arrival: Arrival) -> Canvas {
  var art = Canvas.new()
  art.stamp(0, 0, image)
  match arrival {
    :stamped => art
    :opened => Canvas.open(art.save()).0
    :imported => {
      var other = Canvas.new()
      snapshot = other.import_save(art.save())[0]
      other.restore(snapshot)
      other.release(snapshot)
      other
    }
  }
}

// Times 300,000 random cells, which are the same at each call.
fn time_painting_over(image: Image, arrival: Arrival) -> Duration {
  var art = canvas_with(image, arrival), rng = random.new(1), expected = copy image

  start = Clock.monotonic()
  for _ in 0..300_000 {
    (x, y, color) = (rng.below(image_side), rng.below(image_side), u8(rng.below(16)))
    art.paint(x, y, color)
    expected.paint(x, y, color)
  }

  elapsed = Clock.monotonic() - start
  visible = Region { x: 0, y: 0, width: image_side, height: image_side }
  verify(art.view(visible) == expected, "painted cells read back")
  elapsed
}

fn check_crafted_image(arrival: Arrival) {
  // The first factor undoes a multiplication by 2^64 over the golden ratio, which the hash uses.
  crafted = multiples_of(0xf1de_83e1_9937_733d, image_side)
  ordinary = multiples_of(0xd6e8_feb8_6659_fd93, image_side)
  (over_crafted, over_ordinary) = best_in_turns(
    () => time_painting_over(crafted, arrival),
    () => time_painting_over(ordinary, :stamped),
  )

  Console.print("paint over a crafted image, {arrival.name}: {over_crafted.ms()} ms")
  Console.print("paint over an ordinary image: {over_ordinary.ms()} ms")
  verify(over_crafted <= over_ordinary * 3, "a crafted image is at most three times as slow")
}

// Returns the region between two random cells of a square at the canvas's top left.
fn random_region(edit rng: Rng, size: Size) -> Region {
  (x, y, other_x, other_y) = (rng.below(size), rng.below(size), rng.below(size), rng.below(size))
  Region {
    x: min(x, other_x),
    y: min(y, other_y),
    width: (x - other_x).abs() + 1,
    height: (y - other_y).abs() + 1,
  }
}

// An edit of a region, which is a fill or a tiling with `small_pattern`.
type Cover = fill(Color) | tile

const small_pattern = Image.filled_by(3, 5, (x, y) => u8(1 + x + 3 * y))

fn Cover.draw(self, edit art: Canvas, region: Region) {
  match self {
    :fill(color) => art.fill(region, color)
    :tile => art.tile(region, small_pattern)
  }
}

// Returns the color that it gives a cell, counting from its region's top left.
fn Cover.color_at(self, x: Int, y: Int) -> Color {
  match self {
    :fill(color) => color
    :tile => small_pattern.color_at(x % small_pattern.width, y % small_pattern.height)
  }
}

// Times 30,000 edits of random regions in a square of this size.
fn time_random_edits(size: Size, next_cover: pure fn(edit Rng) -> Cover) -> Duration {
  var art = Canvas.new(), rng = random.new(1)

  start = Clock.monotonic()
  for _ in 0..30_000 {
    (region, cover) = (random_region(edit rng, size), next_cover(edit rng))
    cover.draw(edit art, region)
    (dx, dy) = (region.width - 1, region.height - 1)
    far_corner = art.color_at(region.x + dx, region.y + dy)
    verify(far_corner == cover.color_at(dx, dy), "an edit reaches its far corner")
  }

  Clock.monotonic() - start
}

// From a blank canvas, 300,000 vast edits may take a minute. This is twice their share of that, so
// that a busy machine doesn't fail the check.
const vast_time_limit = 12s

// On a fast machine, vast edits could get ten times slower and still be within that limit. So they
// may also take only `max_ratio` times as long as small ones.
fn check_vast_edits(name: Str, max_ratio: Int, next_cover: pure fn(edit Rng) -> Cover) {
  (vast, small) = best_in_turns(
    () => time_random_edits(side, next_cover),
    () => time_random_edits(256, next_cover),
  )

  Console.print("{name} vast regions: {vast.ms()} ms")
  Console.print("{name} small regions: {small.ms()} ms")
  verify(vast <= small * max_ratio, "vast edits keep pace with small ones")
  verify(vast <= vast_time_limit, "30,000 vast edits take 12 s at most")
}

// One fill, or one tiling with a small pattern, may take this long over any picture.
const inset_time_limit = 1s

// All of the canvas but its outermost rows and columns, which has the longest sides that a region
// can.
const inset: Region = Region { x: 1, y: 1, width: side - 2, height: side - 2 }

// Makes one edit of the inset within the limit, and returns how long it took.
fn check_inset_edit(edit art: Canvas, cover: Cover, should_fit: Bool = true) -> Duration {
  original = copy art
  best = best_time(() => {
    art = copy original
    var did_fit = true
    start = Clock.monotonic()
    cover.draw(edit art, inset) catch :pool_full { did_fit = false }
    elapsed = Clock.monotonic() - start
    verify(did_fit == should_fit, "a vast edit fits if there's room for it")
    elapsed
  })

  verify(best <= inset_time_limit, "a vast edit takes a second at most, whatever is underneath")
  best
}

fn check_fills_over_stripes() {
  var art = Canvas.new(), slowest = 0s
  art.tile(everywhere, Image.filled_by(1001, 1, (x, _) => u8(16 * x / 1001)))
  verify(art.count_live_nodes() == 7003, "the stripes take 7,003 nodes")
  for color in 0..16 {
    slowest = max(slowest, check_inset_edit(edit art, :fill(u8(color))))
  }

  Console.print("fill over stripes: {slowest.micros()} us")
  verify(art.color_at(1, 1) == 15, "the last fill is on top")
  verify(art.color_at(1000, 0) == 15 and art.color_at(500, 0) == 7, "the top row keeps its stripes")
}

// Times a fill and a tiling over a picture, and then each in a pool that's a node short of it.
fn check_edits_over(name: Str, edit art: Canvas) {
  saved = art.save()
  _ = art.snapshot()
  for (verb, cover) in [("fill", Cover.fill(9)), ("tile", Cover.tile)] {
    var roomy = copy art
    accepted = check_inset_edit(edit roomy, cover)
    var short = Canvas.open(saved, roomy.count_live_nodes() - 1).0
    refused = check_inset_edit(edit short, cover, should_fit: false)
    Console.print("{verb} over {name}: {accepted.micros()} us, or {refused.micros()} us to refuse")
  }
}

fn check_varied_pictures() {
  check_fills_over_stripes()

  var art = Canvas.new(), rng = random.new(1)
  art.tile(everywhere, noise(edit rng, 31, 31))
  check_edits_over("a random tiling", edit art)

  // Most of the pool is in squares along the inset's sides. The edit covers what sets them apart,
  // so it has to visit them all, and doesn't run out of room on the way.
  art = Canvas.new()
  (across, down) = (noise(edit rng, 1301, 1), noise(edit rng, 1, 1301))
  for at in [1, side - 2] {
    art.tile(Region { ..inset, y: at, height: 1 }, across)
    art.tile(Region { ..inset, x: at, width: 1 }, down)
  }

  check_edits_over("a frame of noise", edit art)
}

const line_time_limit = 1s

// Times one line from the canvas's left side to its right.
fn time_line(take art: Canvas, y: Int, to_y: Int, should_fit: Bool) -> Duration {
  var did_fit = true
  start = Clock.monotonic()
  art.draw_line(0, y, side - 1, to_y, 15) catch :pool_full { did_fit = false }
  elapsed = Clock.monotonic() - start
  verify(did_fit == should_fit, "a long line fits if there's room for it")
  verify((art.color_at(side - 1, to_y) == 15) == did_fit, "a long line reaches its far end")
  elapsed
}

fn check_line(name: Str, art: Canvas, y: Int, to_y: Int, should_fit: Bool = true) {
  best = best_time(() => time_line(copy art, y, to_y, should_fit))
  Console.print("{name}: {best.ms()} ms")
  verify(best <= line_time_limit, "{name} takes a second at most")
}

fn check_long_lines() {
  var art = Canvas.new()
  check_line("a level line", art, 7, 7)
  check_line("a line from corner to corner", art, 0, side - 1)
  check_line("a slanting line", art, side - 1, 348_575)

  // This is the slowest kind, which is built twice and runs out of room at its last node.
  check_line("a refused line", Canvas.with_capacity(17_696), side - 1, 348_575, should_fit: false)

  art.tile(everywhere, small_pattern)
  check_line("a line over a tiling", art, 3, side - 1)
}

const save_time_limit = 100ms

fn check_call<E>(name: Str, call: fn() fails E) {
  best = best_time(() => {
    start = Clock.monotonic()
    call()
    Clock.monotonic() - start
  })

  Console.print("{name}: {best.micros()} us")
  verify(best <= save_time_limit, "{name} takes a tenth of a second at most")
}

fn check_saves(name: Str, edit art: Canvas, listed: [Snapshot]) {
  saved = art.save(listed)
  check_call("save {name}", () => verify(art.save(listed) == saved, "a save is the same each time"))
  check_call("open {name}", () => verify(Canvas.open(saved).1.size == 1000, "snapshots come back"))
  check_call("import {name}", () => verify(art.import_save(saved).size == 1001, "all are imported"))

  // This is the slowest import, which nearly fills the pool twice and is swept away each time.
  var crowded = Canvas.new()
  crowded.stamp(1, 1, multiples_of(0x9e37_79b9_7f4a_7c15, 64))
  check_call("refuse {name}", () => {
    _ = crowded.import_save(saved) catch :pool_full { return }
    verify(false, "a full pool's save doesn't fit beside another picture")
  })
}

// Most of its nodes are leaves, and all of its snapshots are alike.
fn check_saving_noise() {
  var art = Canvas.new()
  art.stamp(0, 0, multiples_of(0xd6e8_feb8_6659_fd93, 884))
  listed = List.filled_by(1000, _ => art.snapshot())
  check_saves("noise", edit art, listed)
}

// Most of its nodes are branches, and all of its snapshots differ.
fn check_saving_history() {
  var art = Canvas.new(), rng = random.new(1), listed = List<Snapshot>()
  loop {
    art.paint(rng.below(side), rng.below(side), u8(1 + rng.below(15))) catch :pool_full { break }
    if listed.size < 1000 { listed.push(art.snapshot()) }
  }

  check_saves("a history", edit art, listed)
}

fn main() {
  for arrival in Arrival.all { check_crafted_image(arrival) }
  check_saving_noise()
  check_saving_history()
  check_long_lines()
  check_varied_pictures()

  // These are about three times the ratios that were measured.
  check_vast_edits("fill", max_ratio: 24, (edit rng) => :fill(u8(rng.below(16))))
  check_vast_edits("tile", max_ratio: 42, (edit _rng) => :tile)
}
