// Passes snapshots between several canvases, as an editor with several documents might.
import canvas { Canvas, Region, Snapshot }

const corner = Region { x: 0, y: 0, width: 1, height: 1 }

fn expect_refusal(edit art: Canvas, snapshot: Snapshot) {
  expect art.restore(snapshot) fails :unknown_snapshot
  expect art.view_snapshot(snapshot, corner) fails :unknown_snapshot
  expect art.release(snapshot) fails :unknown_snapshot
}

test "another canvas's snapshot is refused, and changes nothing" {
  var a = Canvas.new(), b = Canvas.new()
  a.paint(0, 0, 1)
  from_a = a.snapshot()
  b.paint(0, 0, 2)
  from_b = b.snapshot()
  b.paint(0, 0, 3)

  expect_refusal(edit b, from_a)
  expect b.color_at(0, 0) == 3
  b.restore(from_b)
  expect b.color_at(0, 0) == 2
  expect a.view_snapshot(from_a, corner).cells == [1]
}

test "two blank canvases refuse each other's snapshots" {
  is_small = each(false, true)
  var a = if is_small { Canvas.with_capacity(100) } else { Canvas.new() }
  var b = if is_small { Canvas.with_capacity(100) } else { Canvas.new() }
  (from_a, from_b) = (a.snapshot(), b.snapshot())
  expect_refusal(edit a, from_b)
  expect_refusal(edit b, from_a)
}

test "a copy has the snapshots from before it was made, and none from after" {
  var a = Canvas.new()
  a.paint(0, 0, 1)
  before = a.snapshot()
  var b = copy a
  a.paint(0, 0, 2)
  from_a = a.snapshot()
  b.paint(0, 0, 3)
  from_b = b.snapshot()
  b.paint(0, 0, 4)

  expect_refusal(edit b, from_a)
  expect b.color_at(0, 0) == 4
  expect_refusal(edit a, from_b)
  expect a.color_at(0, 0) == 2

  a.release(before)
  expect_refusal(edit a, before)
  b.restore(before)
  expect b.color_at(0, 0) == 1
}
