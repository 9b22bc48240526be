import random
import ./support/samples { seeded_noise }

const last = side - 1

test "a cell reads back as last painted, and its neighbors stay blank" {
  var art = Canvas.new()
  x = each(1, 3, 4, side / 2 - 1, side / 2, last - 1)
  y = each(1, 4, side / 2, last - 1)
  art.paint(x, y, 3)
  art.paint(x, y, 12)
  for row in y - 1..=y + 1 {
    for column in x - 1..=x + 1 {
      expect art.color_at(column, row) == if column == x and row == y { 12 } else { 0 }
    }
  }
}

test "the four corners are different cells" {
  var art = Canvas.new()
  corners = [(0, 0), (last, 0), (0, last), (last, last)]
  for i, (x, y) in corners { art.paint(x, y, u8(i + 1)) }
  for i, (x, y) in corners { expect art.color_at(x, y) == i + 1 }
}

test "a cell outside the canvas is refused" {
  var art = Canvas.new()
  n = each(-1, side, Int.min_value(), Int.max_value())
  expect art.paint(n, 0, 1) fails :off_canvas
  expect art.paint(0, n, 1) fails :off_canvas
  expect art.color_at(n, 0) fails :off_canvas
  expect art.color_at(0, n) fails :off_canvas
}

test "the same picture has the same root, however it was drawn" {
  var art = Canvas.new()
  art.paint(5, 5, 1)
  art.settle()
  one_dot = art.root
  art.paint(900_000, 17, 2)
  art.settle()
  art.paint(900_000, 17, 0)
  art.settle()
  expect art.root == one_dot
}

test "a cell that doesn't fit leaves the picture as it was" {
  // A lone cell takes one node at each of the 19 levels.
  var art = Canvas.with_capacity(pool.blank_count + 19)
  art.paint(5, 5, 1)
  expect art.paint(6, 5, 2) fails :pool_full
  expect art.color_at(5, 5) == 1 and art.color_at(6, 5) == 0
}

test "a pool with room for two versions of a picture takes any number of edits" {
  var art = Canvas.with_capacity(pool.blank_count + 2 * 19)
  for n in 0..1000 {
    art.paint(n % 4, 0, u8(n % 15 + 1))
    expect art.color_at(n % 4, 0) == n % 15 + 1
  }

  expect art.count_live_nodes() == pool.blank_count + 19
}

test "clearing works when the pool is full, and makes room" {
  var art = Canvas.with_capacity(pool.blank_count + 19)
  art.paint(5, 5, 1)
  expect art.paint(last, last, 2) fails :pool_full
  art.clear()
  art.paint(last, last, 2)
  expect art.color_at(5, 5) == 0 and art.color_at(last, last) == 2
}

test "a stroke reads back at every step, however long it is and wherever it doubles back" {
  var art = Canvas.new(), rng = random.new(1), expected = Image.filled(12, 12, 0)
  corner = each(0, side / 2 - 6)
  visible = region(corner, corner, 12, 12)
  for _ in 0..200 {
    (x, y, color) = (rng.below(12), rng.below(12), u8(rng.below(16)))
    art.paint(corner + x, corner + y, color)
    expected.paint(x, y, color)
    expect art.color_at(corner + x, corner + y) == color and art.view(visible) == expected
  }

  kept = art.snapshot()
  expect art.view_snapshot(kept, visible) == expected
}

test "cells that were just painted go when the picture is replaced, and only then" {
  var art = Canvas.new()
  (kept, released) = (art.snapshot(), art.snapshot())
  art.paint(5, 5, 1)
  art.release(released)
  expect art.restore(released) fails :unknown_snapshot
  expect art.color_at(5, 5) == 1 and art.view_snapshot(kept, region(5, 5, 1, 1)).cells == [0]

  if each(true, false) { art.restore(kept) } else { art.clear() }
  expect art.color_at(5, 5) == 0 and art.count_live_nodes() == pool.blank_count
}

fn region(x: Int, y: Int, width: Int, height: Int) -> Region { Region { x, y, width, height } }

test "a viewport shows the cells in it, at any alignment" {
  var art = Canvas.new()
  (x, y) = (each(1, 2, side / 2 - 2, side - 4), each(1, 3, side / 2 - 1, side - 3))
  art.paint(x, y, 1)
  art.paint(x + 2, y + 1, 15)
  art.paint(x - 1, y, 7)
  art.paint(x, y + 2, 7)
  expect "{art.view(region(x, y, 3, 2))}" == "1..\n..f"
}

test "a viewport can be empty, but can't leave the canvas" {
  art = Canvas.new()
  expect art.view(region(side, side, 0, 0)).cells.is_empty()
  expect art.view(region(last, last, 1, 1)).cells == [0]

  (start, size) = each((-1, 2), (last, 2), (5, -1), (1, Int.max_value()), (Int.min_value(), 1))
  expect art.view(region(start, 0, size, 1)) fails :off_canvas
  expect art.view(region(0, start, 1, size)) fails :off_canvas
}

test "a stamp reads back at any alignment, and paints nothing around it" {
  var art = Canvas.new()
  (x, y) = (each(1, 2, 3, 4, side / 2 - 5), each(1, 4, side - 8))
  pattern = seeded_noise(11, 7, 1)
  art.stamp(x, y, pattern)
  expect art.view(region(x - 1, y - 1, 13, 9)) == Image.filled_by(13, 9, (column, row) => {
    if 1 <= column <= 11 and 1 <= row <= 7 { pattern.color_at(column - 1, row - 1) } else { 0 }
  })
}

test "a stamp's transparent color lets the picture show through" {
  var art = Canvas.new()
  art.stamp(3, 3, Image.parse("1111\n1111"))
  art.stamp(3, 3, Image.parse("2.\n.2"), transparent: 0)
  art.stamp(5, 3, Image.parse("2.\n.2"))
  expect "{art.view(region(3, 3, 4, 2))}" == "212.\n12.2"
}

test "a stamp that hangs over the edge is refused whole" {
  var art = Canvas.new()
  expect art.stamp(last, 0, Image.parse("12")) fails :off_canvas
  expect art.stamp(0, -1, Image.parse("1\n2")) fails :off_canvas
  expect art.root == blank_root
}

test "an aligned copy of a sprite shares the first one's nodes" {
  var art = Canvas.new()
  art.stamp(0, 0, seeded_noise(32, 32, 1))
  before = art.count_live_nodes()
  art.stamp(32, 0, seeded_noise(32, 32, 1))
  expect art.count_live_nodes() == before
}

test "a stamp that fills the pool partway through is finished after a sweep" {
  // A 32 by 32 sprite takes 100 nodes, so the pool has room for two, but not for three.
  var art = Canvas.with_capacity(pool.blank_count + 250)
  for seed in 0..5 {
    art.stamp(0, 0, seeded_noise(32, 32, seed))
    expect art.view(region(0, 0, 32, 32)) == seeded_noise(32, 32, seed)
  }
}

test "a stamp that doesn't fit leaves the picture as it was, and takes up no room" {
  var art = Canvas.with_capacity(pool.blank_count + 250)
  art.stamp(0, 0, seeded_noise(32, 32, 1))
  before = art.view(region(0, 0, 64, 64))
  expect art.stamp(0, 0, seeded_noise(64, 64, 2)) fails :pool_full
  expect art.view(region(0, 0, 64, 64)) == before
  art.stamp(32, 32, seeded_noise(32, 32, 3))
}

test "a tiling starts at its region's corner, and is cut to fit" {
  var art = Canvas.new()
  art.fill(region(0, 0, 9, 5), 9)
  art.tile(region(1, 1, 7, 3), Image.parse("12.\n456"))
  expect art.view(region(0, 0, 10, 5)) == Image.parse("""
    999999999.
    912.12.19.
    945645649.
    912.12.19.
    999999999.
    """)
}

test "a trillion cells of one aligned tile take a node for each level" {
  var art = Canvas.new()
  art.tile(everywhere, Image.parse("12\n34"))
  expect art.count_live_nodes() == pool.blank_count + 19
  expect "{art.view(region(last - 2, last - 1, 3, 2))}" == "212\n434"
}

test "a vast tiling that's out of step with the tree is right at its corners, sides and middle" {
  var art = Canvas.new()
  (under, over) = (seeded_noise(3, 5, 1), seeded_noise(each(1, 6, 7), each(3, 8), 2))
  (left, top, right, bottom) = (13, 22, side - 19, side - 9)
  art.tile(everywhere, under)
  art.tile(region(left, top, right - left, bottom - top), over)

  for y in [top, side / 2, 777_777, bottom] {
    for x in [left, side / 2, 333_333, right] {
      expect art.view(region(x - 8, y - 8, 16, 16)) == Image.filled_by(16, 16, (dx, dy) => {
        (column, row) = (x - 8 + dx, y - 8 + dy)
        if left <= column < right and top <= row < bottom {
          over.color_at((column - left) % over.width, (row - top) % over.height)
        } else {
          under.color_at(column % under.width, row % under.height)
        }
      })
    }
  }
}

test "a tiling with too many alignments fails, and leaves the picture as it was" {
  var art = Canvas.new()
  art.paint(5, 5, 1)
  art.settle()
  before = art.root
  expect art.tile(everywhere, seeded_noise(101, 101, 1)) fails :pool_full
  expect art.root == before and art.color_at(5, 5) == 1
  expect art.count_live_nodes() == pool.blank_count + 19
}

test "an empty region is left alone, and an empty pattern is refused" {
  var art = Canvas.new()
  art.fill(region(5, 5, 0, 100), 1)
  expect art.tile(everywhere, Image.filled(0, 3, 1)) fails :empty_pattern
  expect art.fill(region(1, 0, side, 1), 1) fails :off_canvas
  expect art.root == blank_root
}

test "a snapshot outlasts any number of edits and sweeps" {
  var art = Canvas.with_capacity(pool.blank_count + 300)
  sprite = region(0, 0, 32, 32)
  art.stamp(0, 0, seeded_noise(32, 32, 0))
  first = art.snapshot()
  for seed in 1..10 { art.stamp(0, 0, seeded_noise(32, 32, seed)) }

  expect art.view_snapshot(first, sprite) == seeded_noise(32, 32, 0)
  expect art.view(sprite) == seeded_noise(32, 32, 9)
  art.restore(first)
  art.release(first)
  expect art.count_live_nodes() == pool.blank_count + 100
  expect art.view(sprite) == seeded_noise(32, 32, 0)
}

test "releasing a snapshot makes room for an edit that didn't fit" {
  var art = Canvas.with_capacity(pool.blank_count + 2 * 19)
  art.paint(0, 0, 1)
  kept = art.snapshot()
  art.paint(0, 0, 2)
  expect art.paint(0, 0, 3) fails :pool_full
  art.release(kept)
  art.paint(0, 0, 3)
}

test "a released snapshot is refused, even after others are taken" {
  var art = Canvas.new()
  released = art.snapshot()
  art.release(released)
  expect art.snapshot() != released
  expect art.restore(released) fails :unknown_snapshot
  expect art.view_snapshot(released, region(0, 0, 1, 1)) fails :unknown_snapshot
  expect art.release(released) fails :unknown_snapshot
}

test "one picture can have more snapshots than a u16 counts" {
  var art = Canvas.new()
  art.paint(0, 0, 1)
  taken = List.filled_by(70_000, _ => art.snapshot())
  art.clear()
  for snapshot in taken[1..] { art.release(snapshot) }
  expect art.count_live_nodes() == pool.blank_count + 19
  art.release(taken[0])
  expect art.count_live_nodes() == pool.blank_count
}

type Refusal =
  | paint
  | stamp
  | tile
  | fill
  | line
  | long_line
  | empty_pattern
  | large_stamp
  | restore
  | release
  | save
  | damaged
  | large_save

test "a call that's refused keeps the cells that are waiting, and the snapshots" {
  var art = Canvas.with_capacity(2000), expected = Image.filled(8, 8, 1)
  visible = region(0, 0, 8, 8)
  art.fill(visible, 1)
  (kept, released) = (art.snapshot(), art.snapshot())
  art.release(released)
  waiting = each(1, 64)
  for n in 0..waiting {
    art.paint(n % 8, n / 8, 2)
    expected.paint(n % 8, n / 8, 2)
  }

  expect art.pending.dots().size == waiting
  outside = region(1, 0, side, 1)
  match each(Refusal.all) {
    :paint => expect art.paint(side, 0, 3) fails :off_canvas
    :stamp => expect art.stamp(last, 0, Image.parse("33")) fails :off_canvas
    :tile => expect art.tile(outside, Image.parse("3")) fails :off_canvas
    :fill => expect art.fill(outside, 3) fails :off_canvas
    :line => expect art.draw_line(0, 0, side, 0, 3) fails :off_canvas
    :long_line => expect art.draw_line(0, 0, last, 700_000, 3) fails :pool_full
    :empty_pattern => expect art.tile(visible, Image.parse("")) fails :empty_pattern
    :large_stamp => expect art.stamp(0, 0, seeded_noise(200, 200, 1)) fails :pool_full
    :restore => expect art.restore(released) fails :unknown_snapshot
    :release => expect art.release(released) fails :unknown_snapshot
    :save => expect art.save([kept, released]) fails :unknown_snapshot
    :damaged => expect art.import_save("not a save") fails :damaged
    :large_save => {
      var large = Canvas.new()
      large.stamp(0, 0, seeded_noise(200, 200, 1))
      expect art.import_save(large.save()) fails :pool_full
    }
  }

  expect art.view(visible) == expected
  _ = art.count_live_nodes()
  expect art.view(visible) == expected
  expect art.view_snapshot(kept, visible) == Image.filled(8, 8, 1)
}

test "an import that doesn't fit leaves no room taken, even before the next sweep" {
  var large = Canvas.new(), art = Canvas.with_capacity(pool.blank_count + 250)
  large.stamp(0, 0, seeded_noise(64, 64, 2))
  art.stamp(0, 0, seeded_noise(32, 32, 1))
  kept = art.snapshot()
  room = art.nodes.room()

  expect art.import_save(large.save()) fails :pool_full
  expect art.nodes.room() == room
  expect art.view_snapshot(kept, region(0, 0, 32, 32)) == seeded_noise(32, 32, 1)
}
