// What an edit is meant to do, in the words that claims use.
import ../image { Image }
import ./geometry { Area, Coordinate, Square }
import ./leaf { Color }
import ./line { Line }
import ./pool { NodeId, Pool }

pub trait Edit {
  spec intent(self) -> Layer

  // Builds the new tree beside the old one, and returns its root, or none if the pool runs out.
  build(self, edit nodes: Pool, root: NodeId) -> NodeId?
    proved require nodes.has_root(root)
    claim nodes.is_valid(), nodes.extends(old nodes)
    claim if result is some(after) { @intent().is_on(nodes, root, after) }
}

// The optional color is the transparent one.
pub spec type Ink = solid(Color) | stamp(Image, Color?) | tiles(Image) | line(Line, Color)

pub spec data Layer { area: Area, ink: Ink }

// The color that a layer gives a cell, or none if it leaves the cell alone.
pub spec fn Layer.color(self, x: Int, y: Int) -> Color? {
  if not @area.has(x, y) { return none }

  (column, row) = (x - @area.left, y - @area.top)
  match @ink {
    :solid(color) => color
    :stamp(image, transparent) => if image.cell(column, row) == transparent {
      none
    } else {
      image.cell(column, row)
    }
    :tiles(pattern) => pattern.cell(wrapped(column, pattern.width), wrapped(row, pattern.height))
    :line(line, color) => if line.band_has(x, y) { color } else { none }
  }
}

// How far into a pattern an offset is.
pub spec fn wrapped(offset: Int, period: Int) -> Int {
  opaque

  claim period <= 0 or 0 <= result < period
  claim if 0 <= offset < period { result == offset }

  if period > 0 { offset.floor_mod(period) } else { 0 }
}

// `after` is the picture at `root` with the layer on top.
pub spec fn Layer.is_on(self, nodes: Pool, root: NodeId, after: NodeId) -> Bool {
  nodes.has_root(after)
    and (every x: Coordinate {
      every y: Coordinate {
        nodes.color(after, x, y) == (@color(x, y) else nodes.color(root, x, y))
      }
    })
}

// The same, for two nodes that stand for one square.
pub spec fn Layer.is_on_square(
  self,
  nodes: Pool,
  before: NodeId,
  after: NodeId,
  square: Square,
) -> Bool {
  nodes.level_of(before) == square.level
    and nodes.level_of(after) == square.level
    and (every x: Coordinate {
      every y: Coordinate {
        if square.has(x, y) {
          nodes.color(after, x, y) == (@color(x, y) else nodes.color(before, x, y))
        }
      }
    })
}

// A node has the layer's colors, throughout a square.
pub spec fn Layer.is_shown_by(self, nodes: Pool, node: NodeId, square: Square) -> Bool {
  nodes.level_of(node) == square.level
    and (every x: Coordinate {
      every y: Coordinate {
        if square.has(x, y) { @color(x, y) == nodes.color(node, x, y) }
      }
    })
}

// A square of the tree that the layer touches, and a node that could be there.
pub spec fn Layer.can_go_on(self, nodes: Pool, before: NodeId, square: Square) -> Bool {
  nodes.is_valid() and nodes.level_of(before) == square.level and @area.touches(square)
}

// Within its area, the layer is opaque and repeats every so many columns and rows.
pub spec fn Layer.repeats(self, width: Int, height: Int) -> Bool {
  match @ink {
    :solid(_) => true
    :stamp(_, _) | :line(_, _) => false
    :tiles(pattern) =>
      width == min(pattern.width, @area.width()) and height == min(pattern.height, @area.height())
  }
}

// Two squares lie alike along one axis of an area: they start together, or they're both inside it
// and start equally far into the pattern.
pub spec fn lie_alike(a: Int, b: Int, side: Int, length: Int, period: Int) -> Bool {
  a == b
    or (min(a, b) >= 0 and max(a, b) + side <= length and wrapped(a, period) == wrapped(b, period))
}

// What was drawn for one square is right for another that lies alike, if it had the same node
// before, or if the layer hides all that it had.
pub proof fn draws_alike(
  layer: Layer,
  width: Int,
  height: Int,
  nodes: Pool,
  after: NodeId,
  before: NodeId,
  square: Square,
  other_before: NodeId,
  other: Square,
) {
  spec area = layer.area
  spec side = geometry.side_at(square.level)

  require layer.repeats(width, height),
    width > 0,
    height > 0,
    layer.is_on_square(nodes, before, after, square)
  require square.is_aligned(),
    other.is_aligned(),
    other.level == square.level,
    nodes.level_of(other_before) == other.level
  require other_before == before or area.covers(square)
  require lie_alike(square.x - area.left, other.x - area.left, side, area.width(), width)
  require lie_alike(square.y - area.top, other.y - area.top, side, area.height(), height)

  claim layer.is_on_square(nodes, other_before, after, other)

  prove every x: Coordinate {
    every y: Coordinate {
      if other.has(x, y) {
        nodes.color(after, x, y) == (layer.color(x, y) else nodes.color(other_before, x, y))
      }
    }
  } by {
    (column, row) = (x - other.x + square.x, y - other.y + square.y)
    geometry.same_start(square.level, square.x, column)
    geometry.same_start(square.level, square.y, row)
    geometry.same_start(square.level, other.x, x)
    geometry.same_start(square.level, other.y, y)
    pool.same_anywhere(nodes, nodes.word(after), square.level, x, y, column, row)
    pool.same_anywhere(nodes, nodes.word(before), square.level, x, y, column, row)
    wraps_on(square.x - area.left, x - other.x, width)
    wraps_on(other.x - area.left, x - other.x, width)
    wraps_on(square.y - area.top, y - other.y, height)
    wraps_on(other.y - area.top, y - other.y, height)
    prove nodes.color(after, column, row)
      == (layer.color(column, row) else nodes.color(before, column, row))
  }
}

pub proof fn wraps_on(offset: Int, step: Int, period: Int) {
  require period > 0
  claim wrapped(offset + step, period) == wrapped(wrapped(offset, period) + step, period)

  wraps_whole_turns(wrapped(offset, period) + step, offset.floor_div(period), period)
}

pub proof fn wraps_whole_turns(offset: Int, turns: Int, period: Int) {
  require period > 0
  claim wrapped(offset + turns * period, period) == wrapped(offset, period)
}
