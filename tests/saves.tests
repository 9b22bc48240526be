// Saves canvases, and opens and imports them again, as a caller would.
import canvas { Canvas, Color, Image, Region, Snapshot, everywhere, side }
import codec

const last = side - 1

// This is the example in FORMAT.md. Another program wrote it, from that description. Saves are kept
// for years, so it must never be changed.
const example_hex = """
  544343414e564153 01000000 25000000 0100000000000000
  02 3333333333333333  02 3333333333333393  03 0100010001000100  03 0100010001000200
  04 0300030003000300  04 0300030003000400  05 0500050005000500  05 0500050005000600
  06 0700070007000700  06 0700070007000800  07 0900090009000900  07 0900090009000a00
  08 0b000b000b000b00  08 0b000b000b000c00  09 0d000d000d000d00  09 0d000d000d000e00
  0a 0f000f000f000f00  0a 0f000f000f001000  0b 1100110011001100  0b 1100110011001200
  0c 1300130013001300  0c 1300130013001400  0d 1500150015001500  0d 1500150015001600
  0e 1700170017001700  0e 1700170017001800  0f 1900190019001900  0f 1900190019001a00
  10 1b001b001b001b00  10 1b001b001b001c00  11 1d001d001d001d00  11 1d001d001d001e00
  12 1f001f001f001f00  12 1f001f001f002000  13 2100210021002100  13 2100210021002200
  14 2300230023002400
  2500 0000 ec42f742
  """

fn example() -> List<u8> {
  codec.from_hex(example_hex.words().list().join("")) else panic("the example is in hex")
}

test "the example in FORMAT.md is written byte for byte" {
  var art = Canvas.new()
  blank = art.snapshot()
  art.fill(everywhere, 3)
  art.paint(last, last, 9)
  expect art.save([blank]) == example()
}

test "the bytes depend on the picture, and not on how it was drawn" {
  var a = Canvas.new(), b = Canvas.with_capacity(200)
  a.fill(Region { x: 0, y: 0, width: 8, height: 8 }, 3)
  a.paint(last, last, 9)

  b.paint(500, 500, 4)
  _ = b.snapshot()
  b.clear()
  b.paint(last, last, 9)
  for n in 0..64 { b.paint(n % 8, n / 8, 3) }

  saved = a.save()
  expect b.save() == saved
  b.paint(0, 0, 2)
  expect b.save() != saved
  b.paint(0, 0, 3)
  expect b.save() == saved
}

test "a released or foreign snapshot can't be saved" {
  var art = Canvas.new(), other = Canvas.new()
  (one, two) = (art.snapshot(), art.snapshot())
  art.release(two)
  art.paint(0, 0, 4)
  expect art.save([one, two]) fails :unknown_snapshot
  expect art.save([other.snapshot(), one]) fails :unknown_snapshot
  expect art.color_at(0, 0) == 4
}

test "a full pool is saved like any other, and stays as it was" {
  var full = Canvas.with_capacity(38), roomy = Canvas.new()
  full.paint(0, 0, 1)
  roomy.paint(0, 0, 1)
  expect full.save() == roomy.save()
  expect full.color_at(0, 0) == 1 and full.count_live_nodes() == 38
}
