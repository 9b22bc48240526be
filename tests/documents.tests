// Passes snapshots between several canvases, as an editor with several documents might.
import canvas { Canvas, Color, Region, Snapshot }
import clock { FakeRandom }
import random

const corner = Region { x: 0, y: 0, width: 1, height: 1 }

fn expect_refusal(edit art: Canvas, snapshot: Snapshot) {
  expect art.restore(snapshot) fails :unknown_snapshot
  expect art.view_snapshot(snapshot, corner) fails :unknown_snapshot
  expect art.release(snapshot) fails :unknown_snapshot
}

test "another canvas's snapshot is refused, and changes nothing" {
  var a = Canvas.new(), b = Canvas.new()
  a.paint(0, 0, 1)
  from_a = a.snapshot()
  b.paint(0, 0, 2)
  from_b = b.snapshot()
  b.paint(0, 0, 3)

  expect_refusal(edit b, from_a)
  expect b.color_at(0, 0) == 3
  b.restore(from_b)
  expect b.color_at(0, 0) == 2
  expect a.view_snapshot(from_a, corner).cells == [1]
}

test "two blank canvases refuse each other's snapshots" {
  is_small = each(false, true)
  var a = if is_small { Canvas.with_capacity(100) } else { Canvas.new() }
  var b = if is_small { Canvas.with_capacity(100) } else { Canvas.new() }
  (from_a, from_b) = (a.snapshot(), b.snapshot())
  expect_refusal(edit a, from_b)
  expect_refusal(edit b, from_a)
}

test "a copy has the snapshots from before it was made, and none from after" {
  var a = Canvas.new()
  a.paint(0, 0, 1)
  before = a.snapshot()
  var b = copy a
  a.paint(0, 0, 2)
  from_a = a.snapshot()
  b.paint(0, 0, 3)
  from_b = b.snapshot()
  b.paint(0, 0, 4)

  expect_refusal(edit b, from_a)
  expect b.color_at(0, 0) == 4
  expect_refusal(edit a, from_b)
  expect a.color_at(0, 0) == 2

  a.release(before)
  expect_refusal(edit a, before)
  b.restore(before)
  expect b.color_at(0, 0) == 1
}

// A canvas beside its model: the corner's color, and which of all the snapshots taken are its own.
data Document { art: Canvas, color: Color = 0, owned: Set<Int> = Set() }

data Taken { snapshot: Snapshot, color: Color }

fn Document.expect_same(edit self, taken: [Taken]) {
  for i, Taken { snapshot, color } in taken {
    if @owned.has(i) {
      expect @art.view_snapshot(snapshot, corner).cells == [color]
    } else {
      expect_refusal(edit @art, snapshot)
    }
  }

  expect @art.color_at(0, 0) == @color
}

// A test with parameters gets generated answers from `Random`, which favor a few small numbers. The
// fake's are evenly spread, as the system's are.
with Random = FakeRandom.new()

test "each canvas has just the snapshots that it took or was copied with" (seed: u32) {
  set_time_limit(120s)
  var rng = random.new(seed), taken = List<Taken>()
  var documents = List.filled_by(3, _ => Document { art: Canvas.new() })
  for _ in 0..60 {
    (at, pick) = (rng.below(3), rng.below(max(taken.size, 1)))
    match rng.below(12) {
      0 => documents[at] = Document { art: Canvas.new() }
      1 | 2 => documents[at] = documents[rng.below(3)]
      else => {}
    }

    edit document = documents[at]
    match rng.below(4) {
      0 => {
        document.color = u8(rng.below(16))
        document.art.paint(0, 0, document.color)
      }
      1 => {
        document.owned.add(taken.size)
        taken.push(Taken { snapshot: document.art.snapshot(), color: document.color })
      }
      2 => if document.owned.has(pick) {
        document.art.restore(taken[pick].snapshot)
        document.color = taken[pick].color
      }
      else => if document.owned.swap_remove(pick) { document.art.release(taken[pick].snapshot) }
    }

    for edit other in documents { other.expect_same(taken) }
  }
}
