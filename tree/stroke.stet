// Paints single cells, several at a time.
//
// A cell changes a node at every level, and the next cell of a brush stroke would replace most of
// those again. Painted together, they only rebuild each square as the stroke leaves it.
import ../image { Image }
import ./geometry { Area, Coordinate, quadrant_of }
import ./leaf { Color }
import ./pool { Level, NodeId, Pool, root_level }

pub data Dot { x: Coordinate, y: Coordinate, color: Color }

// A dot makes at most one node at each level.
pub const nodes_per_dot = root_level - leaf.level + 1
const max_dots = 64

// Cells that have been painted and aren't in the tree yet, oldest first.
pub type Stroke { all: [Dot; max_dots] = [Dot { x: 0, y: 0, color: 0 }; max_dots], count: Size = 0 }
  where count <= max_dots

pub fn Stroke.new() -> Stroke { Stroke {} }

pub inline fn Stroke.dots(self) -> [Dot] { @all[..@count] }
pub inline fn Stroke.is_empty(self) -> Bool { @count == 0 }
pub inline fn Stroke.clear(edit self) { @count = 0 }

// Returns false unless this much room is sure to be enough for the whole stroke, with the new dot.
pub inline fn Stroke.add(edit self, dot: Dot, room: Int) -> Bool {
  if @count == max_dots or room < nodes_per_dot * (@count + 1) { return false }

  @all[@count] = dot
  @count += 1
  true
}

pub fn Stroke.color_at(self, x: Coordinate, y: Coordinate) -> Color? {
  @dots().last_where(dot => dot.x == x and dot.y == y)?.color
}

// Paints the stroke on an image of an area.
pub inline fn Stroke.show_on(self, edit viewport: Image, area: Area) {
  for Dot { x, y, color } in @dots() {
    if area.left <= x < area.right and area.top <= y < area.bottom {
      viewport.paint(x - area.left, y - area.top, color)
    }
  }
}

// Returns the new root, or none if the pool runs out. A stroke that comes back to a square leaves
// garbage behind, but a single dot makes only nodes that the new tree has.
pub simd fn paint(edit nodes: Pool, root: NodeId, dots: [Dot]) -> NodeId? {
  // The squares that the brush is in, by level: each one's old node, and its word so far.
  var before = [root; root_level + 1], words = [nodes.word(root); root_level + 1]
  var top: Level = root_level
  for i, Dot { x, y, color } in dots {
    for level in reverse leaf.level..top {
      before[level] = pool.child_in(words[level + 1], quadrant_of(level + 1, x, y))
      words[level] = nodes.word(before[level])
    }

    words[leaf.level] = leaf.with_color(words[leaf.level], x % leaf.side, y % leaf.side, color)

    // Finish the squares that the next dot isn't in.
    top = if dots.get(i + 1) is some(next) {
      geometry.common_level(x, y, next.x, next.y)
    } else {
      root_level
    }

    for level in leaf.level..top {
      if words[level] == nodes.word(before[level]) { continue }

      node = try if level == leaf.level {
        nodes.leaf(words[level])
      } else {
        nodes.branch(words[level])
      }

      words[level + 1] = pool.with_child(words[level + 1], quadrant_of(level + 1, x, y), node)
    }
  }

  nodes.branch(words[root_level])
}
