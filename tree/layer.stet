// What an edit of an area is meant to do, in the words that claims use. None of this is built.
import ../image { Image }
import ./geometry { Area, Coordinate, Square }
import ./leaf { Color }
import ./pool { NodeId, Pool }

// The optional color is the transparent one.
pub spec type Ink = solid(Color) | stamp(Image, Color?) | tiles(Image)

pub spec data Layer { area: Area, ink: Ink }

// The color that a layer gives a cell, or none if it leaves the cell alone.
pub spec fn Layer.color(self, x: Int, y: Int) -> Color? {
  if not @area.has(x, y) { return none }

  (column, row) = (x - @area.left, y - @area.top)
  match @ink {
    :solid(color) => color
    :stamp(image, transparent) => if image.cell(column, row) == transparent {
      none
    } else {
      image.cell(column, row)
    }
    :tiles(pattern) => pattern.cell(wrapped(column, pattern.width), wrapped(row, pattern.height))
  }
}

// How far into a pattern an offset is.
pub spec fn wrapped(offset: Int, period: Int) -> Int {
  opaque

  claim period <= 0 or 0 <= result < period
  claim if 0 <= offset < period { result == offset }

  if period > 0 { offset.floor_mod(period) } else { 0 }
}

// `after` is the picture at `root` with the layer on top.
pub spec fn Layer.is_on(self, nodes: Pool, root: NodeId, after: NodeId) -> Bool {
  nodes.has_root(after)
    and (every x: Coordinate {
      every y: Coordinate {
        nodes.color(after, x, y) == (@color(x, y) else nodes.color(root, x, y))
      }
    })
}

// The same, for two nodes that stand for one square.
pub spec fn Layer.is_on_square(
  self,
  nodes: Pool,
  before: NodeId,
  after: NodeId,
  square: Square,
) -> Bool {
  nodes.level_of(before) == square.level
    and nodes.level_of(after) == square.level
    and (every x: Coordinate {
      every y: Coordinate {
        if square.has(x, y) {
          nodes.color(after, x, y) == (@color(x, y) else nodes.color(before, x, y))
        }
      }
    })
}

// A square of the tree that the layer touches, and a node that could be there.
pub spec fn Layer.can_go_on(self, nodes: Pool, before: NodeId, square: Square) -> Bool {
  nodes.is_valid() and nodes.level_of(before) == square.level and @area.touches(square)
}
