// Reads a viewport in panes of 64 by 64 cells, which suits one that's only a few panes wide.
//
// A pane takes the same steps however it lies on the tree, so there are no branches to mispredict.
// It goes down a level at a time, so the reads of each level's nodes overlap.
import ../image { cell_in }
import ./geometry { Area, Coordinate, quadrant_of }
import ./leaf { Color, Leaf }
import ./pool { Level, NodeId, Pool }
import ./subtree { Subtree, are_read, stands_at }

const level = 6
pub const side = 1 << level

// The nodes of one level that are under a pane, and perhaps a row or a column more.
type Grid = [[NodeId; 10]; 10]

// A pane can lie across 17 leaves each way, which come in 9 pairs.
type Leaves = [[Leaf; 18]; 18]

// A column or a row that a pane can start at.
type Start = Int where 0 <= it <= geometry.side - side

// The last pane in each direction is moved back to end at the area's edge, so none has to be cut.
pub simd fn read(nodes: Pool, root: NodeId, area: Area) -> List<Color> {
  require area.width() >= side, area.height() >= side
  proved require nodes.has_root(root)
  claim are_read(result, nodes, root, area, area.height())

  tree = subtree.around(nodes, root, area, level)
  (width, height) = (area.width(), area.height())
  var cells: List<Color> = List.filled(width * height, 0), leaves: Leaves = [[0; 18]; 18]
  for row in 0..height.ceil_div(side) {
    invariant are_read(cells, nodes, root, area, side * row)

    for column in 0..width.ceil_div(side) {
      invariant every y in 0..height {
        every x in 0..width {
          if y < side * row or (y < side * (row + 1) and x < side * column) {
            cell_in(cells, width, x, y) == nodes.color(root, area.left + x, area.top + y)
          }
        }
      }

      (x, y) = (min(side * column, width - side), min(side * row, height - side))
      find_leaves(
        nodes,
        proof_only(root),
        proof_only(area),
        tree,
        area.left + x,
        area.top + y,
        edit leaves,
      )
      unpack(
        leaves,
        area.left + x,
        area.top + y,
        edit cells,
        y * width + x,
        width,
        proof_only((x, y)),
      )
    }
  }

  cells
}

// A cell of the canvas, as the leaves under the pane at (x, y) have it.
spec fn color_under(leaves: Leaves, x: Start, y: Start, column: Int, row: Int) -> Color {
  opaque
  if not (x <= column < x + side and y <= row < y + side) { return 0 }

  leaf.color_at(leaves[row / 4 - y / 8 * 2][column / 4 - x / 8 * 2], column % 4, row % 4)
}

// A grid has the picture's squares of one level, from the `first` column and row to the `last`.
spec fn has_squares(
  grid: Grid,
  nodes: Pool,
  root: NodeId,
  of_level: Level,
  first: (Int, Int),
  last: (Int, Int),
) -> Bool {
  every row in 0..min(last.1 - first.1 + 1, 10) {
    every column in 0..min(last.0 - first.0 + 1, 10) {
      stands_at(nodes, root, grid[row][column], of_level, first.0 + column, first.1 + row)
    }
  }
}

// The same for those under a pane, starting from the first child of the first of their parents.
spec fn is_under(
  grid: Grid,
  nodes: Pool,
  root: NodeId,
  of_level: Level,
  x: Start,
  y: Start,
) -> Bool {
  first = (2 * (x >> (of_level + 1)), 2 * (y >> (of_level + 1)))
  has_squares(
    grid,
    nodes,
    root,
    of_level,
    first,
    ((x + side - 1) >> of_level, (y + side - 1) >> of_level),
  )
}

// Finds the leaves under the pane that starts at (x, y).
inline fn find_leaves(
  nodes: Pool,
  root: ProofOnly<NodeId>,
  area: ProofOnly<Area>,
  tree: Subtree,
  x: Start,
  y: Start,
  edit leaves: Leaves,
) {
  proved require tree.has(nodes, root, area),
    tree.level >= level,
    area.has(x, y),
    area.has(x + side - 1, y + side - 1)
  claim every row in y..y + side {
    every column in x..x + side {
      color_under(leaves, x, y, column, row) == nodes.color(root, column, row)
    }
  }

  // The grids are named for the size of their squares.
  of_64 = corners(nodes, root, area, tree, x, y)
  of_32 = split(nodes, 2, of_64, 0, 0)
  prove is_under(of_32, nodes, root, 5, x, y) by {
    splits(of_32, of_64, 2, 0, 0, nodes, root, 5, (x / 64, y / 64), ((x + 63) / 32, (y + 63) / 32))
  }

  of_16 = split(nodes, 3, of_32, x / 32 % 2, y / 32 % 2)
  prove is_under(of_16, nodes, root, 4, x, y) by {
    splits(
      of_16,
      of_32,
      3,
      x / 32 % 2,
      y / 32 % 2,
      nodes,
      root,
      4,
      (x / 32, y / 32),
      ((x + 63) / 16, (y + 63) / 16),
    )
  }

  of_8 = split(nodes, 5, of_16, x / 16 % 2, y / 16 % 2)
  prove is_under(of_8, nodes, root, 3, x, y) by {
    splits(
      of_8,
      of_16,
      5,
      x / 16 % 2,
      y / 16 % 2,
      nodes,
      root,
      3,
      (x / 16, y / 16),
      ((x + 63) / 8, (y + 63) / 8),
    )
  }

  split_blocks(nodes, of_8, x / 8 % 2, y / 8 % 2, edit leaves)
  prove every row in y..y + side {
    every column in x..x + side {
      color_under(leaves, x, y, column, row) == nodes.color(root, column, row)
    }
  } by {
    finds_a_cell(leaves, of_8, nodes, root, x, y, column, row)
  }
}

// Returns the squares of the pane's own size that its four corners are in.
inline fn corners(
  nodes: Pool,
  root: ProofOnly<NodeId>,
  area: ProofOnly<Area>,
  tree: Subtree,
  x: Start,
  y: Start,
) -> Grid {
  proved require tree.has(nodes, root, area),
    tree.level >= level,
    area.has(x, y),
    area.has(x + side - 1, y + side - 1)
  claim has_squares(result, nodes, root, level, (x / 64, y / 64), ((x + 63) / 64, (y + 63) / 64))

  (right, bottom): (Coordinate, Coordinate) = (x + side - 1, y + side - 1)
  proof {
    subtree.has_cell(tree, nodes, root, area, x, y)
    subtree.has_cell(tree, nodes, root, area, right, y)
    subtree.has_cell(tree, nodes, root, area, x, bottom)
    subtree.has_cell(tree, nodes, root, area, right, bottom)
  }

  var a = tree.node, b = tree.node, c = tree.node, d = tree.node
  for below in reverse level..tree.level {
    invariant stands_at(nodes, root, a, below, x >> below, y >> below)
    invariant stands_at(nodes, root, b, below, right >> below, y >> below)
    invariant stands_at(nodes, root, c, below, x >> below, bottom >> below)
    invariant stands_at(nodes, root, d, below, right >> below, bottom >> below)

    a = child_at(nodes, root, a, below, x, y)
    b = child_at(nodes, root, b, below, right, y)
    c = child_at(nodes, root, c, below, x, bottom)
    d = child_at(nodes, root, d, below, right, bottom)
  }

  var grid: Grid = [[0; 10]; 10]
  (grid[0][0], grid[0][1], grid[1][0], grid[1][1]) = (a, b, c, d)
  grid
}

inline fn child_at(
  nodes: Pool,
  root: ProofOnly<NodeId>,
  parent: NodeId,
  below: Level,
  x: Coordinate,
  y: Coordinate,
) -> NodeId {
  proved require below < pool.root_level,
    stands_at(nodes, root, parent, below + 1, x >> (below + 1), y >> (below + 1))
  claim stands_at(nodes, root, result, below, x >> below, y >> below)

  proof geometry.quadrant_by_halves(below + 1, x, y)
  proof subtree.child_stands(nodes, root, parent, below, x >> below, y >> below)
  nodes.child(parent, quadrant_of(below + 1, x, y))
}

// How many of a grid's first columns or rows aren't under the pane.
type Skip = Int where 0 <= it <= 1

// One of the children of a grid's nodes, as they lie.
spec fn child_in_grid(
  nodes: Pool,
  parents: Grid,
  left: Skip,
  top: Skip,
  column: Int,
  row: Int,
) -> NodeId {
  require 0 <= column < 18, 0 <= row < 18

  nodes.child(parents[row / 2 + top][column / 2 + left], column % 2 + 2 * (row % 2))
}

spec fn is_split(
  grid: Grid,
  nodes: Pool,
  count: Int,
  parents: Grid,
  left: Skip,
  top: Skip,
) -> Bool {
  count <= 5
    and (every y in 0..2 * count {
      every x in 0..2 * count { grid[y][x] == child_in_grid(nodes, parents, left, top, x, y) }
    })
}

// Returns the children of `count` by `count` parents.
inline fn split(nodes: Pool, count: Int, parents: Grid, left: Skip, top: Skip) -> Grid {
  require 0 <= count <= 5
  claim is_split(result, nodes, count, parents, left, top)

  var grid: Grid = [[0; 10]; 10]
  for row in 0..count {
    invariant every y in 0..2 * row {
      every x in 0..2 * count { grid[y][x] == child_in_grid(nodes, parents, left, top, x, y) }
    }

    for column in 0..count {
      invariant every y in 0..2 * row + 2 {
        every x in 0..2 * count {
          if y < 2 * row or x < 2 * column {
            grid[y][x] == child_in_grid(nodes, parents, left, top, x, y)
          }
        }
      }

      children = nodes.children(parents[row + top][column + left])
      for q in 0..4 { grid[2 * row + q / 2][2 * column + q % 2] = children[q] }
    }
  }

  grid
}

// The same for 9 by 9 blocks, but it gives the children's cells.
inline fn split_blocks(nodes: Pool, blocks: Grid, left: Skip, top: Skip, edit leaves: Leaves) {
  claim has_leaves(leaves, nodes, blocks, left, top, 9, 0)

  for row in 0..9 {
    invariant has_leaves(leaves, nodes, blocks, left, top, row, 0)

    for column in 0..9 {
      invariant has_leaves(leaves, nodes, blocks, left, top, row, column)

      children = nodes.children(blocks[row + top][column + left])
      for q in 0..4 {
        leaves[2 * row + q / 2][2 * column + q % 2] = nodes.word(children[q])
      }
    }
  }
}

// The blocks before this row and column have been split.
spec fn has_leaves(
  leaves: Leaves,
  nodes: Pool,
  blocks: Grid,
  left: Skip,
  top: Skip,
  row: Int,
  column: Int,
) -> Bool {
  every y in 0..18 {
    every x in 0..18 {
      if y / 2 < row or (y / 2 == row and x / 2 < column) {
        leaves[y][x] == nodes.word(child_in_grid(nodes, blocks, left, top, x, y))
      }
    }
  }
}

// Writes the pane at (x, y) to `out`, whose rows are `stride` cells apart. `corner` is the column
// and the row of `start`.
inline fn unpack(
  leaves: Leaves,
  x: Start,
  y: Start,
  edit out: [Color],
  start: Size,
  stride: Size,
  corner: ProofOnly<(Int, Int)>,
) {
  require out.size >= start + (side - 1) * stride + side
  proved require start == corner.1 * stride + corner.0,
    0 <= corner.0 <= stride - side,
    0 <= corner.1 <= geometry.side
  claim has_pane(out, old out, stride, corner, leaves, x, y, side)

  (first_column, first_row) = (x / leaf.side % 2, y / leaf.side % 2)
  var above = slide_row(leaves[first_row], first_column, x % leaf.side)
  for row in 0..16 {
    invariant is_slid(above, leaves[first_row + row], first_column, x % leaf.side)
    invariant has_pane(out, old out, stride, corner, leaves, x, y, leaf.side * row)

    below = slide_row(leaves[first_row + row + 1], first_column, x % leaf.side)
    var aligned = [Leaf(0); 16]
    for k in 0..16 {
      aligned[k] = leaf.slide_down(above[k], below[k], y % leaf.side)
    }

    prove every k in 0..16 { aligned[k] == leaf.slide_down(above[k], below[k], y % 4) }
    prove every dy in 0..4 {
      every dx in 0..side {
        leaf.color_at(aligned[dx / 4], dx % 4, dy)
          == color_under(leaves, x, y, x + dx, y + 4 * row + dy)
      }
    } by {
      slides_a_cell(leaves, x, y, dx, 4 * row + dy, above[dx / 4], below[dx / 4])
    }

    leaf.unpack(
      aligned,
      edit out,
      start + leaf.side * row * stride,
      stride,
      proof_only((corner.0, corner.1 + leaf.side * row)),
    )
    above = copy below
  }
}

// The first rows of a pane are in `out`, and its other cells are as they were.
spec fn has_pane(
  out: [Color],
  earlier: [Color],
  stride: Int,
  corner: (Int, Int),
  leaves: Leaves,
  x: Start,
  y: Start,
  rows: Int,
) -> Bool {
  every row: Size {
    every column in 0..stride {
      (dx, dy) = (column - corner.0, row - corner.1)
      cell_in(out, stride, column, row)
        == if 0 <= dx < side and 0 <= dy < rows {
          color_under(leaves, x, y, x + dx, y + dy)
        } else {
          cell_in(earlier, stride, column, row)
        }
    }
  }
}

// Returns 16 leaves' worth of a row, starting some cells into one of its leaves.
inline fn slide_row(row: [Leaf; 18], first: Skip, cells: leaf.Offset) -> [Leaf; 16] {
  claim is_slid(result, row, first, cells)

  var slid = [Leaf(0); 16]
  for k in 0..16 {
    slid[k] = leaf.slide_right(row[first + k], row[first + k + 1], cells)
  }

  slid
}

spec fn is_slid(slid: [Leaf; 16], row: [Leaf; 18], first: Skip, cells: leaf.Offset) -> Bool {
  every k in 0..16 {
    slid[k] == leaf.slide_right(row[first + k], row[first + k + 1], cells)
  }
}

proof fn slides_right(left: Leaf, right: Leaf, cells: leaf.Offset, x: leaf.Offset, y: leaf.Offset) {
  claim leaf.color_at(leaf.slide_right(left, right, cells), x, y)
    == leaf.color_at(if x + cells < 4 { left } else { right }, (x + cells) % 4, y)
}

// Sliding four leaves right and then down brings a cell to its place in the pane.
proof fn slides_a_cell(
  leaves: Leaves,
  x: Start,
  y: Start,
  dx: Int,
  dy: Int,
  above: Leaf,
  below: Leaf,
) {
  spec row = y / 4 % 2 + dy / 4
  spec column = x / 4 % 2 + dx / 4

  require 0 <= dx < side, 0 <= dy < side
  require above == leaf.slide_right(leaves[row][column], leaves[row][column + 1], x % 4)
  require below == leaf.slide_right(leaves[row + 1][column], leaves[row + 1][column + 1], x % 4)

  claim leaf.color_at(leaf.slide_down(above, below, y % 4), dx % 4, dy % 4)
    == color_under(leaves, x, y, x + dx, y + dy)

  (right, down) = (Int(dx % 4 + x % 4 >= 4), Int(dy % 4 + y % 4 >= 4))
  prove (x + dx) / 4 - x / 8 * 2 == column + right, (y + dy) / 4 - y / 8 * 2 == row + down
  prove (x + dx) % 4 == (dx % 4 + x % 4) % 4, (y + dy) % 4 == (dy % 4 + y % 4) % 4
  (left_leaf, right_leaf) = (leaves[row + down][column], leaves[row + down][column + 1])
  slid = if down == 0 { above } else { below }
  prove slid == leaf.slide_right(left_leaf, right_leaf, x % 4)
  slides_right(left_leaf, right_leaf, x % 4, dx % 4, (y + dy) % 4)
  prove leaf.color_at(leaf.slide_down(above, below, y % 4), dx % 4, dy % 4)
    == leaf.color_at(slid, dx % 4, (y + dy) % 4)
  prove leaf.color_at(slid, dx % 4, (y + dy) % 4)
    == leaf.color_at(leaves[row + down][column + right], (x + dx) % 4, (y + dy) % 4)
  unfold color_under(leaves, x, y, x + dx, y + dy)
}

// Splitting the parents from `first` on gives the squares one level down, up to `last`.
proof fn splits(
  grid: Grid,
  parents: Grid,
  count: Int,
  left: Skip,
  top: Skip,
  nodes: Pool,
  root: NodeId,
  below: Level,
  first: (Int, Int),
  last: (Int, Int),
) {
  require below < level,
    is_split(grid, nodes, count, parents, left, top),
    min(first.0, first.1) >= 0
  require has_squares(
    parents,
    nodes,
    root,
    below + 1,
    (first.0 - left, first.1 - top),
    (last.0 / 2, last.1 / 2),
  )
  require last.0 < 2 * (first.0 + count), last.1 < 2 * (first.1 + count)
  claim has_squares(grid, nodes, root, below, (2 * first.0, 2 * first.1), last)

  prove every y in 0..last.1 - 2 * first.1 + 1 {
    every x in 0..last.0 - 2 * first.0 + 1 {
      stands_at(nodes, root, grid[y][x], below, 2 * first.0 + x, 2 * first.1 + y)
    }
  } by {
    subtree.child_stands(
      nodes,
      root,
      parents[y / 2 + top][x / 2 + left],
      below,
      2 * first.0 + x,
      2 * first.1 + y,
    )
  }
}

proof fn finds_a_cell(
  leaves: Leaves,
  blocks: Grid,
  nodes: Pool,
  root: NodeId,
  x: Start,
  y: Start,
  column: Coordinate,
  row: Coordinate,
) {
  require is_under(blocks, nodes, root, 3, x, y),
    has_leaves(leaves, nodes, blocks, x / 8 % 2, y / 8 % 2, 9, 0)
  require x <= column < x + side, y <= row < y + side
  claim color_under(leaves, x, y, column, row) == nodes.color(root, column, row)

  block = blocks[row / 8 - y / 16 * 2][column / 8 - x / 16 * 2]
  node = nodes.child(block, column / 4 % 2 + 2 * (row / 4 % 2))
  subtree.child_stands(nodes, root, block, leaf.level, column / 4, row / 4)
  subtree.leaf_stands(nodes, root, node, column, row)
  prove node == child_in_grid(
    nodes,
    blocks,
    x / 8 % 2,
    y / 8 % 2,
    column / 4 - x / 8 * 2,
    row / 4 - y / 8 * 2,
  )
  unfold color_under(leaves, x, y, column, row)
}
