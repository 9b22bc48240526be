// A canvas of 1,048,576 by 1,048,576 cells in 16 colors, which is held in less than a megabyte.
//
// The picture is a quadtree whose identical squares share a node, so what matters is how many
// different squares it has, and not how much of the canvas it covers.
//
// Each call's claims say what it's proved to do. Their terms, such as `cell` and `is_in`, are
// defined in parts/terms.stet.

pub module

import ./image
import ./saves/contents { Contents }
import ./saves/encoding
import ./saves/packing
import ./saves/unpacking
import ./tree/filling { Fill }
import ./tree/geometry { Area }
import ./tree/layer { Edit }
import ./tree/leaf
import ./tree/line { Line }
import ./tree/pool { NodeId, Pool }
import ./tree/reading
import ./tree/snapshots { Snapshots }
import ./tree/stamping { Stamp }
import ./tree/stroke { Dot, Stroke }
import ./tree/tiling { Tile }
import ./tree/tracing { Trace }

part parts/internals, parts/terms

// The canvas's width and height. Cell (0, 0) is at the top left.
pub const side = geometry.side

// How many distinct squares the pool can hold, of all sizes from 4 by 4 up to the whole canvas.
pub const capacity = pool.max_capacity

// A number of nodes, from 19 to `capacity`.
pub type Capacity = pool.Capacity

// A number from 0 to 15. A new canvas has color 0 throughout.
pub type Color = leaf.Color

// A column or a row of the canvas.
pub type Coordinate = geometry.Coordinate

pub type Region = geometry.Region
pub type Image = image.Image
pub type ParseError = image.ParseError
pub type Snapshot = snapshots.Snapshot

pub const everywhere: Region = Region { x: 0, y: 0, width: side, height: side }

// The most cells that a viewport may have, unless the call gives its own `max_cells`.
pub const default_max_cells = 16_384 * 16_384

// A call that fails leaves the picture and the snapshots as they were.
pub type CanvasError =
  | off_canvas
  | pool_full
  | empty_pattern
  | unknown_snapshot
  | too_large
  | damaged

CanvasError is Shown {
  fn text(self) -> Text {
    match self {
      :off_canvas => "that isn't a place on the canvas"
      :pool_full => "the pool has no room for the edit's new squares"
      :empty_pattern => "a pattern with no cells can't tile a region"
      :unknown_snapshot => "the canvas has no such snapshot, or it has been released"
      :too_large => "the viewport has more cells than max_cells allows"
      :damaged => "the save is damaged, or isn't one that this release can read"
    }
  }
}

// The picture is the tree at `root`, with the cells in `pending` on top. The pool always has room
// for those, and they're moved into the tree before anything else makes a node.
pub type Canvas { nodes: Box<Pool>, root: NodeId, pending: Stroke, snapshots: Snapshots }
  claim @nodes.has_root(@root), @nodes.has_blank_root()
  // The picture, the snapshots and the blank canvas are held, and nothing else is.
  claim every id: NodeId {
    @nodes.holds(id) == @snapshots.holds(id) + Int(id == @root) + Int(id == blank_root)
  }
  claim @pending.is_empty() or @nodes.room() >= stroke.nodes_per_dot * @pending.dots().size
  // A call that fails changes no cell of the picture or of any snapshot.
  claim every pub method {
    if fails { @has_picture_of(old self) and @has_snapshots_of(old self) }
  }
  // No edit or sweep changes a snapshot.
  claim every method except [snapshot, release, import_save, keep_all] {
    @has_snapshots_of(old self)
  }
  // A snapshot that has been released is refused from then on.
  claim every pub method { @has_releases_of(old self) }

pub fn Canvas.new() -> Canvas uses Random.below {
  claim every x: Coordinate {
    every y: Coordinate { result.cell(x, y) == 0 }
  }

  claim every snapshot: Snapshot { not result.has(snapshot) }

  Canvas.with_capacity(capacity)
}

// Makes a canvas whose pool fills sooner, for testing how a program copes with that. It takes the
// same memory. A blank canvas needs 19 nodes.
pub fn Canvas.with_capacity(node_count: Capacity) -> Canvas uses Random.below {
  claim every x: Coordinate {
    every y: Coordinate { result.cell(x, y) == 0 }
  }

  claim every snapshot: Snapshot { not result.has(snapshot) }
  claim result.pending.is_empty()

  var nodes = Pool.new(node_count)
  nodes.hold(blank_root)
  Canvas { nodes, root: blank_root, pending: Stroke.new(), snapshots: Snapshots.new() }
}

pub fn Canvas.color_at(self, x: Int, y: Int) -> Color fails CanvasError {
  claim if is_in(everywhere, x, y) { succeeds and result == @cell(x, y) } else { fails :off_canvas }

  (column, row) = (coordinate(x), coordinate(y))
  @pending.color_at(column, row) else reading.color_at(@nodes.value, @root, column, row)
}

// Reads out a viewport. The image takes a byte for each cell, outside the pool, so a region with
// more than `max_cells` is refused. All of the canvas would take a terabyte.
pub fn Canvas.view(self, region: Region, max_cells: Int = default_max_cells) -> Image
    fails CanvasError {
  claim if not is_on_canvas(region) {
    fails :off_canvas
  } else if region.width * region.height > max_cells {
    fails :too_large
  } else {
    succeeds
  }

  // A refusal comes before the image's memory is taken.
  claim before reading.view(_, _, wanted) { wanted.width() * wanted.height() <= max_cells }

  claim if succeeds {
    result.width == region.width
      and result.height == region.height
      and (every y in 0..region.height {
        every x in 0..region.width { result.cell(x, y) == @cell(region.x + x, region.y + y) }
      })
  }

  area = viewport_area(region, max_cells)
  var viewport = reading.view(@nodes.value, @root, area)
  @pending.show_on(edit viewport, area)
  viewport
}

pub fn Canvas.paint(edit self, x: Int, y: Int, color: Color) fails CanvasError {
  claim never allocates
  claim if is_in(everywhere, x, y) { succeeds or fails :pool_full } else { fails :off_canvas }
  claim if succeeds {
    every column: Coordinate {
      every row: Coordinate {
        @cell(column, row)
          == if column == x and row == y { color } else { (old self).cell(column, row) }
      }
    }
  }

  dot = Dot { x: coordinate(x), y: coordinate(y), color }
  if @pending.add(dot, @nodes.room()) { return }
  @apply(dot)
}

// Draws a pattern once, with its top left cell at (x, y). Where the pattern has the `transparent`
// color, the canvas keeps what it had.
pub fn Canvas.stamp(edit self, x: Int, y: Int, pattern: Image, transparent: Color? = none)
    fails CanvasError {
  spec region = Region { x, y, width: pattern.width, height: pattern.height }

  claim never allocates
  claim if is_on_canvas(region) { succeeds or fails :pool_full } else { fails :off_canvas }
  claim if succeeds {
    every column: Coordinate {
      every row: Coordinate {
        color = pattern.cell(column - x, row - y)
        is_drawn = is_in(region, column, row) and color != transparent
        @cell(column, row) == if is_drawn { color } else { (old self).cell(column, row) }
      }
    }
  }

  area = area_of(Region { x, y, width: pattern.width, height: pattern.height })
  @apply(Stamp { image: pattern, area, transparent })
}

// Covers a region with copies of a pattern, starting at the region's top left cell. The copies at
// the right and the bottom are cut to fit. A pattern whose sides are powers of two repeats in step
// with the tree, and so takes the fewest nodes for its size.
pub fn Canvas.tile(edit self, region: Region, pattern: Image) fails CanvasError {
  claim if not is_on_canvas(region) {
    fails :off_canvas
  } else if pattern.cells.is_empty() {
    fails :empty_pattern
  } else {
    succeeds or fails :pool_full
  }

  claim if succeeds {
    every x: Coordinate {
      every y: Coordinate {
        @cell(x, y)
          == if is_in(region, x, y) {
            pattern.cell((x - region.x) % pattern.width, (y - region.y) % pattern.height)
          } else {
            (old self).cell(x, y)
          }
      }
    }
  }

  area = area_of(region)
  if pattern.cells.is_empty() { fail :empty_pattern }
  @apply(Tile { area, pattern })
}

pub fn Canvas.fill(edit self, region: Region, color: Color) fails CanvasError {
  claim if is_on_canvas(region) { succeeds or fails :pool_full } else { fails :off_canvas }
  claim if succeeds {
    every x: Coordinate {
      every y: Coordinate {
        @cell(x, y) == if is_in(region, x, y) { color } else { (old self).cell(x, y) }
      }
    }
  }

  @apply(Fill { area: area_of(region), color })
}

// Draws a straight line that's one cell thick, and includes both (x, y) and (to_x, to_y). It has
// the same cells whichever end comes first.
pub fn Canvas.draw_line(edit self, x: Int, y: Int, to_x: Int, to_y: Int, color: Color)
    fails CanvasError {
  claim never allocates
  claim if is_in(everywhere, x, y) and is_in(everywhere, to_x, to_y) {
    succeeds or fails :pool_full
  } else {
    fails :off_canvas
  }

  claim if succeeds {
    every column: Coordinate {
      every row: Coordinate {
        @cell(column, row)
          == if is_on_line(x, y, to_x, to_y, column, row) {
            color
          } else {
            (old self).cell(column, row)
          }
      }
    }
  }

  straight = Line.between(coordinate(x), coordinate(y), coordinate(to_x), coordinate(to_y))
  @apply(Trace { line: straight, color })
}

// Sets every cell to color 0. This needs no new nodes, so it works even when the pool is full.
pub fn Canvas.clear(edit self) {
  claim every x: Coordinate {
    every y: Coordinate { @cell(x, y) == 0 }
  }

  @set_root(blank_root)
}

// Keeps the picture as it is now, without copying it. Its nodes stay in the pool until the snapshot
// is released. Other canvases refuse it, apart from copies that are made of this one while it has
// it.
pub fn Canvas.snapshot(edit self) -> Snapshot uses Random.below {
  claim @has_picture_of(old self), not (old self).has(result)
  claim every x: Coordinate {
    every y: Coordinate { @saved_cell(result, x, y) == @cell(x, y) }
  }

  claim every other: Snapshot { other == result or @agrees_on(other, old self) }

  @settle()
  @snapshots.add(edit @nodes.value, @root)
}

// Puts a snapshot's picture back, and keeps the snapshot. This works even when the pool is full.
pub fn Canvas.restore(edit self, snapshot: Snapshot) fails CanvasError {
  claim if @has(snapshot) { succeeds } else { fails :unknown_snapshot }
  claim if succeeds {
    every x: Coordinate {
      every y: Coordinate { @saved_cell(snapshot, x, y) == @cell(x, y) }
    }
  }

  @set_root(@root_of(snapshot))
}

pub fn Canvas.view_snapshot(
  self,
  snapshot: Snapshot,
  region: Region,
  max_cells: Int = default_max_cells,
) -> Image fails CanvasError {
  claim if not @has(snapshot) {
    fails :unknown_snapshot
  } else if not is_on_canvas(region) {
    fails :off_canvas
  } else if region.width * region.height > max_cells {
    fails :too_large
  } else {
    succeeds
  }

  claim before reading.view(_, _, wanted) { wanted.width() * wanted.height() <= max_cells }

  claim if succeeds {
    result.width == region.width
      and result.height == region.height
      and (every y in 0..region.height {
        every x in 0..region.width {
          @saved_cell(snapshot, region.x + x, region.y + y) == result.cell(x, y)
        }
      })
  }

  reading.view(@nodes.value, @root_of(snapshot), viewport_area(region, max_cells))
}

// Gives up a snapshot, so that the nodes that only it needs can be swept up.
pub fn Canvas.release(edit self, snapshot: Snapshot) fails CanvasError {
  claim if (old self).has(snapshot) { succeeds } else { fails :unknown_snapshot }
  claim @has_picture_of(old self), not @has(snapshot), fails or @has_released(snapshot)
  claim every other: Snapshot { other == snapshot or @agrees_on(other, old self) }

  if not @snapshots.remove(edit @nodes.value, snapshot) { fail :unknown_snapshot }
}

// Returns how many nodes the picture and the snapshots need, out of `capacity`. It sweeps the pool
// to find out.
pub fn Canvas.count_live_nodes(edit self) -> Int {
  claim @has_picture_of(old self)

  @settle()
  @sweep()
  @nodes.used()
}

// Returns the picture and the listed snapshots' pictures as bytes, which depend on nothing else.
// FORMAT.md describes them. This needs no room, and changes nothing that you can see.
pub fn Canvas.save(edit self, listed: [Snapshot] = []) -> List<u8> fails CanvasError {
  claim if listed.all(snapshot => @has(snapshot)) { succeeds } else { fails :unknown_snapshot }
  claim @has_picture_of(old self)
  claim if succeeds { is_save(result) and @agrees_with_save(listed, result, 1) }
  claim if succeeds {
    every x: Coordinate {
      every y: Coordinate { cell_in_save(result, 0, x, y) == @cell(x, y) }
    }
  }

  listed_roots = listed.map(snapshot => @root_of(snapshot))
  @settle()
  encoding.encode(packing.pack(@nodes.value, [@root] + listed_roots))
}

// Makes a new canvas from a save, and returns it with a new snapshot for each one that was listed.
pub fn Canvas.open(bytes: [u8], node_count: Capacity = capacity) -> (Canvas, List<Snapshot>)
    fails CanvasError uses Random.below {
  claim if is_save(bytes) { succeeds or fails :pool_full } else { fails :damaged }
  claim if succeeds {
    every x: Coordinate {
      every y: Coordinate { result.0.cell(x, y) == cell_in_save(bytes, 0, x, y) }
    }
  }

  claim if succeeds {
    result.0.agrees_with_save(result.1, bytes, 1) and are_distinct(result.1)
  }

  claim if succeeds {
    every other: Snapshot { result.1.has(other) or not result.0.has(other) }
  }

  saved = contents_of(bytes)
  var art = Canvas.with_capacity(node_count)
  roots = art.try_unpack(saved) else fail :pool_full
  art.set_root(roots[0])
  listed = art.keep_all(roots[1..])
  prove every i, snapshot in listed { art.snapshots.root_of(snapshot) == roots[i + 1] }
  prove contents.shows_all(art.nodes.value, roots, saved.squares, saved.pictures)
  (art, listed)
}

// Brings in a save, and returns a new snapshot of its picture and then of each one that was listed.
// The canvas's own picture stays as it is, and squares that it already has need no room.
pub fn Canvas.import_save(edit self, bytes: [u8]) -> List<Snapshot> fails CanvasError
    uses Random.below {
  claim if is_save(bytes) { succeeds or fails :pool_full } else { fails :damaged }
  claim @has_picture_of(old self)
  claim if succeeds {
    @agrees_with_save(result, bytes, 0) and @has_gained(result, old self)
  }

  saved = contents_of(bytes)
  @settle()

  // A first attempt may fail only for the garbage that was in the pool. The second has none.
  roots = @try_unpack(saved) else @try_unpack(saved) else fail :pool_full
  @keep_all(roots)
}
