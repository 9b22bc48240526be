// Paints single cells, several at a time.
//
// A cell changes a node at every level, and the next cell of a brush stroke would replace most of
// those again. Painted together, they only rebuild each square as the stroke leaves it.
import ../image { Image }
import ./geometry { Area, Coordinate, meeting_level, quadrant_at, quadrant_of }
import ./layer { Edit, Layer }
import ./leaf { Color }
import ./pool { Level, NodeId, Pool, root_level }

part proofs/stroke

pub data Dot { x: Coordinate, y: Coordinate, color: Color }

pub Dot is Edit {
  spec fn intent(self) -> Layer {
    Layer { area: Area { left: @x, top: @y, right: @x + 1, bottom: @y + 1 }, ink: :solid(@color) }
  }

  inline fn build(self, edit nodes: Pool, root: NodeId) -> NodeId? {
    paint(edit nodes, root, [self])
  }
}

// A dot makes at most one node at each level.
pub const nodes_per_dot = root_level - leaf.level + 1
const max_dots = 64

// Cells that have been painted and aren't in the tree yet, oldest first.
pub type Stroke { all: [Dot; max_dots] = [Dot { x: 0, y: 0, color: 0 }; max_dots], count: Size = 0 }
  where count <= max_dots

pub fn Stroke.new() -> Stroke { Stroke {} }

pub inline fn Stroke.dots(self) -> [Dot] { @all[..@count] }
pub inline fn Stroke.is_empty(self) -> Bool { @count == 0 }
pub inline fn Stroke.clear(edit self) { @count = 0 }

// Returns false unless this much room is sure to be enough for the whole stroke, with the new dot.
pub inline fn Stroke.add(edit self, dot: Dot, room: Int) -> Bool {
  if @count == max_dots or room < nodes_per_dot * (@count + 1) { return false }

  @all[@count] = dot
  @count += 1
  true
}

// The color of the last of these dots that's on a cell.
pub spec fn last_color(dots: [Dot], x: Int, y: Int) -> Color? {
  claim result == dots.last_where(dot => dot.x == x and dot.y == y)?.color

  last = dots.last() else return none
  if last.x == x and last.y == y { last.color } else { last_color(dots[..dots.size - 1], x, y) }
}

pub fn Stroke.color_at(self, x: Coordinate, y: Coordinate) -> Color? {
  claim result == last_color(@dots(), x, y)

  @dots().last_where(dot => dot.x == x and dot.y == y)?.color
}

// Paints the stroke on an image of an area.
pub inline fn Stroke.show_on(self, edit viewport: Image, area: Area) {
  proved require viewport.width == area.width(), viewport.height == area.height()
  claim has_dots(viewport, old viewport, area, @dots())

  for Dot { x, y, color } in @dots() {
    if area.left <= x < area.right and area.top <= y < area.bottom {
      viewport.paint(x - area.left, y - area.top, color)
    }
  }
}

// The squares that the brush is in, by level: each one's old node, and its word so far.
data Brush { before: [NodeId; root_level + 1], words: [u64; root_level + 1] }

// Returns the new root, or none if the pool runs out. A stroke that comes back to a square leaves
// garbage behind, but a single dot makes only nodes that the new tree has.
pub simd fn paint(edit nodes: Pool, root: NodeId, dots: [Dot]) -> NodeId? {
  proved require nodes.has_root(root)
  claim nodes.is_valid(), nodes.extends(old nodes)
  claim if dots.size > 0 and (old nodes).room() >= nodes_per_dot * dots.size { result is not none }
  claim if result is some(painted) {
    nodes.has_root(painted)
      and (every x: Coordinate {
        every y: Coordinate {
          nodes.color(painted, x, y) == (last_color(dots, x, y) else (old nodes).color(root, x, y))
        }
      })
  }

  var brush = Brush { before: [root; root_level + 1], words: [nodes.word(root); root_level + 1] }
  var top: Level = root_level
  spec var at = dots.first() else Dot { x: 0, y: 0, color: 0 }
  for i, Dot { x, y, color } in dots {
    invariant nodes.room() >= (old nodes).room() - (nodes_per_dot - 1) * i
    invariant i == dots.size or at == dots[i], i < dots.size or top == root_level
    invariant every column: Coordinate {
      every row: Coordinate {
        brush.color(nodes, top, at.x, at.y, column, row)
          == (last_color(dots[..i], column, row) else (old nodes).color(root, column, row))
      }
    }

    brush.enter(nodes, top, x, y)
    brush.dab(nodes, x, y, color)

    // Finish the squares that the next dot isn't in.
    top = if dots.get(i + 1) is some(next) {
      geometry.common_level(x, y, next.x, next.y)
    } else {
      root_level
    }

    if not brush.leave(edit nodes, top, x, y) { return none }
    spec at = dots.get(i + 1) else at
    proof moves_freely(brush, nodes, top, x, y, at.x, at.y)
  }

  proof brush_level(brush, nodes, root_level, at.x, at.y)
  spec earlier = nodes
  painted = try nodes.branch(brush.words[root_level])
  proof pool.words_keep_colors(nodes, earlier)
  painted
}

// Goes down from a square to the leaf that has a cell.
inline fn Brush.enter(edit self, nodes: Pool, top: Level, x: Coordinate, y: Coordinate) {
  proved require nodes.is_valid(), @is_at(nodes, top, x, y)
  claim @is_at(nodes, leaf.level, x, y), @matches(nodes, leaf.level, old self, nodes, top, x, y)

  for level in reverse leaf.level..top {
    invariant @is_at(nodes, level, x, y), @matches(nodes, level, old self, nodes, top, x, y)

    @before[level] = pool.child_in(@words[level + 1], quadrant_of(level + 1, x, y))
    @words[level] = nodes.word(@before[level])
    proof {
      pool.colors_of(nodes, @words[level + 1], level + 1)
      geometry.meet_by_quadrant(level + 1, x, y)
    }
  }
}

inline fn Brush.dab(edit self, nodes: Pool, x: Coordinate, y: Coordinate, color: Color) {
  proved require @is_at(nodes, leaf.level, x, y)
  claim @is_at(nodes, leaf.level, x, y)
  claim every column: Coordinate {
    every row: Coordinate {
      @color(nodes, leaf.level, x, y, column, row)
        == if column == x and row == y {
          color
        } else {
          (old self).color(nodes, leaf.level, x, y, column, row)
        }
    }
  } by {
    geometry.meet_by_shift(leaf.level, x, y, column, row)
    pool.colors_of(nodes, (old @words)[leaf.level], leaf.level)
    pool.colors_of(nodes, @words[leaf.level], leaf.level)

    prove leaf.color_at(@words[leaf.level], column % 4, row % 4)
      == if column % 4 == x % 4 and row % 4 == y % 4 {
        color
      } else {
        leaf.color_at((old @words)[leaf.level], column % 4, row % 4)
      }
  }

  @words[leaf.level] = leaf.with_color(@words[leaf.level], x % leaf.side, y % leaf.side, color)
}

// Goes back up, giving each square on the way a node. Returns false if the pool runs out.
inline fn Brush.leave(
  edit self,
  edit nodes: Pool,
  top: Level,
  x: Coordinate,
  y: Coordinate,
) -> Bool {
  proved require nodes.is_valid(), @is_at(nodes, leaf.level, x, y)
  claim nodes.is_valid(),
    nodes.extends(old nodes),
    nodes.room() > (old nodes).room() - nodes_per_dot
  claim if result {
    @is_at(nodes, top, x, y) and @matches(nodes, top, old self, old nodes, leaf.level, x, y)
  } else {
    (old nodes).room() < nodes_per_dot
  }

  for level in leaf.level..top {
    invariant nodes.is_valid(),
      nodes.extends(old nodes),
      nodes.room() >= (old nodes).room() - (level - leaf.level)
    invariant @is_at(nodes, level, x, y),
      @matches(nodes, level, old self, old nodes, leaf.level, x, y)

    if not @leave_square(edit nodes, level, x, y) { return false }
  }

  true
}

inline fn Brush.leave_square(
  edit self,
  edit nodes: Pool,
  level: Level,
  x: Coordinate,
  y: Coordinate,
) -> Bool {
  proved require nodes.is_valid(), level < root_level, @is_at(nodes, level, x, y)
  claim nodes.is_valid(), nodes.extends(old nodes), nodes.room() >= (old nodes).room() - 1
  claim if result {
    @is_at(nodes, level + 1, x, y) and @matches(nodes, level + 1, old self, old nodes, level, x, y)
  } else {
    (old nodes).room() == 0
  }

  proof {
    brush_level(self, nodes, level, x, y)
    brush_level(self, nodes, level + 1, x, y)
    geometry.meet_by_quadrant(level + 1, x, y)
  }

  word = @words[level]
  if word == nodes.word(@before[level]) { return true }

  node = (if level == leaf.level { nodes.leaf(word) } else { nodes.branch(word) }) else return false
  proof pool.words_keep_colors(nodes, old nodes)
  proof pool.graft(nodes, @words[level + 1], level + 1, node, x, y)
  @words[level + 1] = pool.with_child(@words[level + 1], quadrant_of(level + 1, x, y), node)
  true
}
