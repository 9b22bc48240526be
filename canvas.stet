// A canvas of 1,048,576 by 1,048,576 cells in 16 colors, which is held in less than a megabyte.
//
// The picture is a quadtree whose identical squares share a node, so what matters is how many
// different squares it has, and not how much of the canvas it covers.

pub module

import ./image
import ./tree/filling
import ./tree/geometry { Area, Coordinate }
import ./tree/leaf
import ./tree/pool { NodeId, Pool }
import ./tree/reading
import ./tree/snapshots { Snapshots }
import ./tree/stamping
import ./tree/stroke { Dot, Stroke }
import ./tree/tiling

// The canvas's width and height. Cell (0, 0) is at the top left.
pub const side = geometry.side

// How many distinct squares the pool can hold, of all sizes from 4 by 4 up to the whole canvas.
pub const capacity = pool.max_capacity

// A number of nodes, from 19 to `capacity`.
pub type Capacity = pool.Capacity

// A number from 0 to 15. A new canvas has color 0 throughout.
pub type Color = leaf.Color

pub type Region = geometry.Region
pub type Image = image.Image
pub type ParseError = image.ParseError
pub type Snapshot = snapshots.Snapshot

pub const everywhere: Region = Region { x: 0, y: 0, width: side, height: side }

// A call that fails leaves the picture and the snapshots as they were.
pub type CanvasError = off_canvas | pool_full | empty_pattern | unknown_snapshot

CanvasError is Shown {
  fn text(self) -> Text {
    match self {
      :off_canvas => "that isn't a place on the canvas"
      :pool_full => "the pool has no room for the edit's new squares"
      :empty_pattern => "a pattern with no cells can't tile a region"
      :unknown_snapshot => "the canvas has no such snapshot, or it has been released"
    }
  }
}

const blank_root = pool.blank(pool.root_level)

// The picture is the tree at `root`, with the cells in `pending` on top. The pool always has room
// for those, and they're moved into the tree before anything else makes a node.
pub type Canvas { nodes: Box<Pool>, root: NodeId, pending: Stroke, snapshots: Snapshots }

pub fn Canvas.new() -> Canvas { Canvas.with_capacity(capacity) }

// Makes a canvas whose pool fills sooner, for testing how a program copes with that. It takes the
// same memory. A blank canvas needs 19 nodes.
pub fn Canvas.with_capacity(node_count: Capacity) -> Canvas {
  var nodes = Pool.new(node_count)
  nodes.hold(blank_root)
  Canvas { nodes, root: blank_root, pending: Stroke.new(), snapshots: Snapshots.new() }
}

pub fn Canvas.color_at(self, x: Int, y: Int) -> Color fails CanvasError {
  (column, row) = (coordinate(x), coordinate(y))
  @pending.color_at(column, row) else reading.color_at(@nodes.value, @root, column, row)
}

// Reads out a viewport. The image takes a byte for each cell, outside the pool, so the region has
// to be small enough for memory. All of the canvas would take a terabyte.
pub fn Canvas.view(self, region: Region) -> Image fails CanvasError {
  area = area_of(region)
  var viewport = reading.view(@nodes.value, @root, area)
  @pending.show_on(edit viewport, area)
  viewport
}

pub fn Canvas.paint(edit self, x: Int, y: Int, color: Color) fails CanvasError {
  claim never allocates
  claim if fails { @has_roots_of(old self) }

  dot = Dot { x: coordinate(x), y: coordinate(y), color }
  if @pending.add(dot, @nodes.room()) { return }
  @apply((edit nodes, root) => stroke.paint(edit nodes, root, [dot]))
}

// Draws a pattern once, with its top left cell at (x, y). Where the pattern has the `transparent`
// color, the canvas keeps what it had.
pub fn Canvas.stamp(edit self, x: Int, y: Int, pattern: Image, transparent: Color? = none)
    fails CanvasError {
  claim never allocates
  claim if fails { @has_roots_of(old self) }

  area = area_of(Region { x, y, width: pattern.width, height: pattern.height })
  @apply((edit nodes, root) => stamping.stamp(edit nodes, root, area, pattern, transparent))
}

// Covers a region with copies of a pattern, starting at the region's top left cell. The copies at
// the right and the bottom are cut to fit. A pattern whose sides are powers of two repeats in step
// with the tree, and so takes the fewest nodes for its size.
pub fn Canvas.tile(edit self, region: Region, pattern: Image) fails CanvasError {
  claim if fails { @has_roots_of(old self) }

  area = area_of(region)
  if pattern.cells.is_empty() { fail :empty_pattern }
  @apply((edit nodes, root) => tiling.tile(edit nodes, root, area, pattern))
}

pub fn Canvas.fill(edit self, region: Region, color: Color) fails CanvasError {
  claim if fails { @has_roots_of(old self) }

  area = area_of(region)
  @apply((edit nodes, root) => filling.fill(edit nodes, root, area, color))
}

// Sets every cell to color 0. This needs no new nodes, so it works even when the pool is full.
pub fn Canvas.clear(edit self) { @set_root(blank_root) }

// Keeps the picture as it is now, without copying it. Its nodes stay in the pool until the snapshot
// is released.
pub fn Canvas.snapshot(edit self) -> Snapshot {
  @settle()
  @snapshots.add(edit @nodes.value, @root)
}

// Puts a snapshot's picture back, and keeps the snapshot. This works even when the pool is full.
pub fn Canvas.restore(edit self, snapshot: Snapshot) fails CanvasError {
  @set_root(@root_of(snapshot))
}

pub fn Canvas.view_snapshot(self, snapshot: Snapshot, region: Region) -> Image fails CanvasError {
  reading.view(@nodes.value, @root_of(snapshot), area_of(region))
}

// Gives up a snapshot, so that the nodes that only it needs can be swept up.
pub fn Canvas.release(edit self, snapshot: Snapshot) fails CanvasError {
  if not @snapshots.remove(edit @nodes.value, snapshot) { fail :unknown_snapshot }
}

// Returns how many nodes the picture and the snapshots need, out of `capacity`. It sweeps the pool
// to find out.
pub fn Canvas.count_live_nodes(edit self) -> Int {
  @settle()
  @nodes.sweep()
  @nodes.used()
}

// Makes an edit. `draw` builds the new tree beside the old one, and the root is switched last.
inline fn Canvas.apply(edit self, draw: fn(edit Pool, NodeId) -> NodeId?) {
  @settle()

  // With less room than a single cell can take, an attempt would nearly always be wasted.
  if @nodes.room() >= stroke.nodes_per_dot and draw(edit @nodes.value, @root) is some(root) {
    return @set_root(root)
  }

  // An edit only sweeps here, outside any attempt, so no node can be taken from under `draw`. The
  // sweep frees what a first attempt made, and this one starts again from the old root.
  @nodes.sweep()
  @set_root(draw(edit @nodes.value, @root) else fail CanvasError.pool_full)
}

// Moves the pending cells into the tree.
inline fn Canvas.settle(edit self) {
  if @pending.is_empty() { return }

  root = stroke.paint(edit @nodes.value, @root, @pending.dots())
  @set_root(root else panic("a cell is only left pending if there's room for it"))
}

// Replaces the whole picture.
fn Canvas.set_root(edit self, root: NodeId) {
  @pending.clear()
  @nodes.hold(root)
  @nodes.release(replace(edit @root, root))
}

// Whether each snapshot has the same root in both, and the picture does too unless it had cells
// pending. That the nodes below a held root never change is tested, and isn't proved.
spec fn Canvas.has_roots_of(self, earlier: Canvas) -> Bool {
  identical(@snapshots, earlier.snapshots)
    and (not earlier.pending.is_empty() or (@pending.is_empty() and @root == earlier.root))
}

fn Canvas.root_of(self, snapshot: Snapshot) -> NodeId {
  @snapshots.root_of(snapshot) else fail CanvasError.unknown_snapshot
}

fn coordinate(n: Int) -> Coordinate { Coordinate.of(n) else fail CanvasError.off_canvas }

fn area_of(region: Region) -> Area { Area.of(region) else fail CanvasError.off_canvas }
