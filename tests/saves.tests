// Saves canvases, and opens and imports them again, as a caller would.
import canvas { Canvas, Color, Image, Region, Snapshot, everywhere, side }
import codec
import ../support/samples { checkered_save, multiples_of }

const last = side - 1

// This is the example in FORMAT.md. Another program wrote it, from that description. Saves are kept
// for years, so it must never be changed.
const example_hex = """
  544343414e564153 01000000 25000000 0100000000000000
  02 3333333333333333  02 3333333333333393  03 0100010001000100  03 0100010001000200
  04 0300030003000300  04 0300030003000400  05 0500050005000500  05 0500050005000600
  06 0700070007000700  06 0700070007000800  07 0900090009000900  07 0900090009000a00
  08 0b000b000b000b00  08 0b000b000b000c00  09 0d000d000d000d00  09 0d000d000d000e00
  0a 0f000f000f000f00  0a 0f000f000f001000  0b 1100110011001100  0b 1100110011001200
  0c 1300130013001300  0c 1300130013001400  0d 1500150015001500  0d 1500150015001600
  0e 1700170017001700  0e 1700170017001800  0f 1900190019001900  0f 1900190019001a00
  10 1b001b001b001b00  10 1b001b001b001c00  11 1d001d001d001d00  11 1d001d001d001e00
  12 1f001f001f001f00  12 1f001f001f002000  13 2100210021002100  13 2100210021002200
  14 2300230023002400
  2500 0000 ec42f742
  """

fn example() -> List<u8> {
  codec.from_hex(example_hex.words().list().join("")) else panic("the example is in hex")
}

test "the example in FORMAT.md is written byte for byte" {
  var art = Canvas.new()
  blank = art.snapshot()
  art.fill(everywhere, 3)
  art.paint(last, last, 9)
  expect art.save([blank]) == example()
}

test "the bytes depend on the picture, and not on how it was drawn" {
  var a = Canvas.new(), b = Canvas.with_capacity(200)
  a.fill(Region { x: 0, y: 0, width: 8, height: 8 }, 3)
  a.paint(last, last, 9)

  b.paint(500, 500, 4)
  _ = b.snapshot()
  b.clear()
  b.paint(last, last, 9)
  for n in 0..64 { b.paint(n % 8, n / 8, 3) }

  saved = a.save()
  expect b.save() == saved
  var (opened, _) = Canvas.open(saved)
  expect opened.count_live_nodes() == 56

  b.paint(0, 0, 2)
  expect b.save() != saved
  b.paint(0, 0, 3)
  expect b.save() == saved
}

test "a released or foreign snapshot can't be saved" {
  var art = Canvas.new(), other = Canvas.new()
  (one, two) = (art.snapshot(), art.snapshot())
  art.release(two)
  art.paint(0, 0, 4)
  expect art.save([one, two]) fails :unknown_snapshot
  expect art.save([other.snapshot(), one]) fails :unknown_snapshot
  expect art.color_at(0, 0) == 4
}

test "a full pool is saved like any other, and stays as it was" {
  var full = Canvas.with_capacity(38), roomy = Canvas.new()
  full.paint(0, 0, 1)
  roomy.paint(0, 0, 1)
  expect full.save() == roomy.save()
  expect full.color_at(0, 0) == 1 and full.count_live_nodes() == 38
}

test "the example in FORMAT.md still opens" {
  (art, listed) = Canvas.open(example())
  expect "{art.view(Region { x: last - 1, y: last - 1, width: 2, height: 2 })}" == "33\n39"
  expect art.color_at(0, 0) == 3 and corners(art, listed) == [0]
}

// Returns each snapshot's color at (0, 0).
fn corners(art: Canvas, snapshots: [Snapshot]) -> List<Color> {
  corner = Region { x: 0, y: 0, width: 1, height: 1 }
  snapshots.map(snapshot => art.view_snapshot(snapshot, corner).cells[0])
}

test "a trillion cells are saved in a few hundred bytes, and come back" {
  saved = checkered_save()
  expect saved.size <= 634

  var (art, listed) = Canvas.open(saved)
  expect "{art.view(Region { x: 900_000, y: 500_000, width: 6, height: 2 })}" == "17171.\n.777.f"
  expect art.color_at(last, last) == 1 and art.count_live_nodes() == 57
  expect listed.is_empty() and art.save() == saved
}

test "a blank canvas is saved, and opens in the smallest pool" {
  var blank = Canvas.new()
  var (art, _) = Canvas.open(blank.save(), 19)
  expect art.color_at(0, 0) == 0 and art.count_live_nodes() == 19
}

test "listed snapshots come back in order, and each is released separately" {
  var original = Canvas.new()
  [one, two, three] = List.filled_by(3, n => {
    original.paint(0, 0, u8(n + 1))
    original.snapshot()
  }) else panic("three were taken")

  original.paint(0, 0, 4)
  saved = original.save([three, one, three])

  var (art, listed) = Canvas.open(saved)
  expect art.color_at(0, 0) == 4 and corners(art, listed) == [3, 1, 3]
  expect art.count_live_nodes() == 76
  art.release(listed[0])
  expect corners(art, listed[1..]) == [1, 3] and art.count_live_nodes() == 76
  art.release(listed[2])
  expect art.count_live_nodes() == 57

  var (twin, twins_listed) = Canvas.open(saved)
  expect art.restore(one) fails :unknown_snapshot
  expect art.restore(twins_listed[1]) fails :unknown_snapshot
  expect original.restore(listed[1]) fails :unknown_snapshot
  expect twin.restore(listed[1]) fails :unknown_snapshot

  original.release(two)
  expect original.save([one, two]) fails :unknown_snapshot
}

test "a save opens only in a pool that has room for all of it" {
  var full = Canvas.with_capacity(38)
  full.paint(0, 0, 1)
  saved = full.save()
  expect Canvas.open(saved, 37) fails :pool_full

  var (small, _) = Canvas.open(saved, 38)
  expect small.color_at(0, 0) == 1
  expect small.paint(0, 0, 2) fails :pool_full

  var (roomy, _) = Canvas.open(saved)
  roomy.paint(0, 0, 2)
}

test "a full canvas imports its own save, whose squares need no room" {
  var art = Canvas.with_capacity(38)
  art.paint(0, 0, 1)
  imported = art.import_save(art.save())
  expect corners(art, imported) == [1] and art.count_live_nodes() == 38
}

// Its picture has 1 at (0, 0), and its one snapshot has 3.
fn save_with_history() -> List<u8> {
  var art = Canvas.new()
  art.paint(0, 0, 3)
  earlier = art.snapshot()
  art.paint(0, 0, 1)
  art.save([earlier])
}

test "an import leaves the picture alone, and fits exactly once the pool has been swept" {
  var art = Canvas.with_capacity(76)
  art.paint(0, 0, 5)
  has_garbage = each(false, true)
  if has_garbage { art.release(art.snapshot()) }
  art.paint(0, 0, 2)

  imported = art.import_save(save_with_history())
  expect art.color_at(0, 0) == 2 and corners(art, imported) == [1, 3]
  expect art.count_live_nodes() == 76
  art.restore(imported[0])
  expect art.color_at(0, 0) == 1
}

test "an import that's a node short fails, and adds nothing" {
  var art = Canvas.with_capacity(75)
  art.paint(0, 0, 5)
  art.paint(0, 0, 2)
  expect art.import_save(save_with_history()) fails :pool_full
  expect art.color_at(0, 0) == 2 and art.count_live_nodes() == 38
}

test "reverting to a save can be undone" {
  var art = Canvas.new()
  art.paint(0, 0, 1)
  saved = art.save()
  art.paint(0, 0, 2)
  undo = art.snapshot()

  art.restore(art.import_save(saved)[0])
  expect art.color_at(0, 0) == 1
  art.restore(undo)
  expect art.color_at(0, 0) == 2
}

test "a save can list more snapshots of one picture than a u16 counts" {
  var original = Canvas.new()
  original.paint(0, 0, 1)
  saved = original.save(List.filled(70_000, original.snapshot()))

  var (art, listed) = Canvas.open(saved)
  all = listed + art.import_save(saved)
  expect all.size == 140_001
  art.clear()
  for snapshot in all[1..] { art.release(snapshot) }
  expect corners(art, all[..1]) == [1] and art.count_live_nodes() == 38
  art.release(all[0])
  expect art.count_live_nodes() == 19
}

test "a nearly full pool is saved, opened and imported with 1,000 snapshots" {
  set_time_limit(120s)
  image = multiples_of(0xd6e8_feb8_6659_fd93, 884)
  var original = Canvas.new()
  original.stamp(0, 0, image)
  taken = List.filled_by(1000, _ => original.snapshot())
  saved = original.save(taken)
  expect saved.size <= 657_834

  var (art, listed) = Canvas.open(saved)
  visible = Region { x: 0, y: 0, width: 884, height: 884 }
  expect art.view(visible) == image and art.view_snapshot(listed[999], visible) == image
  expect listed.size == 1000 and art.count_live_nodes() == 65_377

  expect original.import_save(saved).size == 1001
  expect original.count_live_nodes() == 65_377
}
