// Reads a viewport in panes of 64 by 64 cells, which suits one that's only a few panes wide.
//
// A pane takes the same steps however it lies on the tree, so there are no branches to mispredict.
// It goes down a level at a time, so the reads of each level's nodes overlap.
import ./geometry { Area, Coordinate, quadrant_of }
import ./leaf { Color, Leaf }
import ./pool { NodeId, Pool }
import ./subtree { Subtree }

const level = 6
pub const side = 1 << level

// The nodes of one level that are under a pane, and perhaps a row or a column more.
type Grid = [[NodeId; 10]; 10]

// A pane can lie across 17 leaves each way, which come in 9 pairs.
type Leaves = [[Leaf; 18]; 18]

// The last pane in each direction is moved back to end at the area's edge, so none has to be cut.
pub simd fn read(nodes: Pool, root: NodeId, area: Area) -> List<Color> {
  require area.width() >= side, area.height() >= side
  proved require nodes.has_root(root)

  tree = subtree.around(nodes, root, area, level)
  (width, height) = (area.width(), area.height())
  var cells: List<Color> = List.filled(width * height, 0), leaves: Leaves = [[0; 18]; 18]
  for row in 0..height by side {
    for column in 0..width by side {
      (x, y) = (min(column, width - side), min(row, height - side))
      find_leaves(nodes, tree, area.left + x, area.top + y, edit leaves)
      unpack(leaves, area.left + x, area.top + y, edit cells[y * width + x..], width)
    }
  }

  cells
}

// Finds the leaves under the pane that starts at (x, y).
inline fn find_leaves(
  nodes: Pool,
  tree: Subtree,
  x: Coordinate,
  y: Coordinate,
  edit leaves: Leaves,
) {
  (right, bottom): (Coordinate, Coordinate) = (x + side - 1, y + side - 1)
  var a = tree.node, b = tree.node, c = tree.node, d = tree.node
  for above in reverse level + 1..=tree.level {
    a = nodes.child(a, quadrant_of(above, x, y))
    b = nodes.child(b, quadrant_of(above, right, y))
    c = nodes.child(c, quadrant_of(above, x, bottom))
    d = nodes.child(d, quadrant_of(above, right, bottom))
  }

  // The grids are named for the size of their squares.
  of_64 = [[a, b], [c, d]]
  of_32 = split(nodes, 2, (row, column) => of_64[row][column])
  of_16 = split(nodes, 3, (row, column) => of_32[row + y / 32 % 2][column + x / 32 % 2])
  of_8 = split(nodes, 5, (row, column) => of_16[row + y / 16 % 2][column + x / 16 % 2])
  for row in 0..9 {
    for column in 0..9 {
      children = nodes.children(of_8[row + y / 8 % 2][column + x / 8 % 2])
      for q in 0..4 {
        leaves[2 * row + q / 2][2 * column + q % 2] = nodes.word(children[q])
      }
    }
  }
}

// Returns the children of `count` by `count` parents.
inline fn split(nodes: Pool, count: Int, parent_at: fn(Int, Int) -> NodeId) -> Grid {
  var grid: Grid = [[0; 10]; 10]
  for row in 0..count {
    for column in 0..count {
      children = nodes.children(parent_at(row, column))
      for q in 0..4 { grid[2 * row + q / 2][2 * column + q % 2] = children[q] }
    }
  }

  grid
}

// Writes the pane at (x, y) to the start of `out`, whose rows are `stride` cells apart.
inline fn unpack(leaves: Leaves, x: Coordinate, y: Coordinate, edit out: [Color], stride: Size) {
  require out.size >= (side - 1) * stride + side

  (first_column, first_row) = (x / leaf.side % 2, y / leaf.side % 2)
  var above = slide_row(leaves[first_row], first_column, x % leaf.side)
  for row in 0..16 {
    below = slide_row(leaves[first_row + row + 1], first_column, x % leaf.side)
    var aligned = [Leaf(0); 16]
    for k in 0..16 {
      aligned[k] = leaf.slide_down(above[k], below[k], y % leaf.side)
    }

    leaf.unpack(aligned, edit out, leaf.side * row * stride, stride)
    above = copy below
  }
}

// Returns 16 leaves' worth of a row, starting some cells into one of its leaves.
inline fn slide_row(row: [Leaf; 18], first: Int, cells: leaf.Offset) -> [Leaf; 16] {
  var slid = [Leaf(0); 16]
  for k in 0..16 {
    slid[k] = leaf.slide_right(row[first + k], row[first + k + 1], cells)
  }

  slid
}
