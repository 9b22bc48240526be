// What the grids and the leaves hold, while a viewport is read in panes.
part of panes

// A cell of the canvas, as the leaves under the pane at (x, y) have it.
spec fn color_under(leaves: Leaves, x: Start, y: Start, column: Int, row: Int) -> Color {
  opaque
  if not (x <= column < x + side and y <= row < y + side) { return 0 }

  leaf.color_at(leaves[row / 4 - y / 8 * 2][column / 4 - x / 8 * 2], column % 4, row % 4)
}

// A grid has the picture's squares of one level, from the `first` column and row to the `last`.
spec fn has_squares(
  grid: Grid,
  nodes: Pool,
  root: NodeId,
  of_level: Level,
  first: (Int, Int),
  last: (Int, Int),
) -> Bool {
  every row in 0..min(last.1 - first.1 + 1, 10) {
    every column in 0..min(last.0 - first.0 + 1, 10) {
      stands_at(nodes, root, grid[row][column], of_level, first.0 + column, first.1 + row)
    }
  }
}

// The same for those under a pane, starting from the first child of the first of their parents.
spec fn is_under(
  grid: Grid,
  nodes: Pool,
  root: NodeId,
  of_level: Level,
  x: Start,
  y: Start,
) -> Bool {
  first = (2 * (x >> (of_level + 1)), 2 * (y >> (of_level + 1)))
  has_squares(
    grid,
    nodes,
    root,
    of_level,
    first,
    ((x + side - 1) >> of_level, (y + side - 1) >> of_level),
  )
}

// One of the children of a grid's nodes, as they lie.
spec fn child_in_grid(
  nodes: Pool,
  parents: Grid,
  left: Skip,
  top: Skip,
  column: Int,
  row: Int,
) -> NodeId {
  require 0 <= column < 18, 0 <= row < 18

  nodes.child(parents[row / 2 + top][column / 2 + left], column % 2 + 2 * (row % 2))
}

spec fn is_split(
  grid: Grid,
  nodes: Pool,
  count: Int,
  parents: Grid,
  left: Skip,
  top: Skip,
) -> Bool {
  count <= 5
    and (every y in 0..2 * count {
      every x in 0..2 * count { grid[y][x] == child_in_grid(nodes, parents, left, top, x, y) }
    })
}

// The blocks before this row and column have been split.
spec fn has_leaves(
  leaves: Leaves,
  nodes: Pool,
  blocks: Grid,
  left: Skip,
  top: Skip,
  row: Int,
  column: Int,
) -> Bool {
  every y in 0..18 {
    every x in 0..18 {
      if y / 2 < row or (y / 2 == row and x / 2 < column) {
        leaves[y][x] == nodes.word(child_in_grid(nodes, blocks, left, top, x, y))
      }
    }
  }
}

// The first rows of a pane are in `out`, and its other cells are as they were.
spec fn has_pane(
  out: [Color],
  earlier: [Color],
  stride: Int,
  corner: (Int, Int),
  leaves: Leaves,
  x: Start,
  y: Start,
  rows: Int,
) -> Bool {
  every row: Size {
    every column in 0..stride {
      (dx, dy) = (column - corner.0, row - corner.1)
      cell_in(out, stride, column, row)
        == if 0 <= dx < side and 0 <= dy < rows {
          color_under(leaves, x, y, x + dx, y + dy)
        } else {
          cell_in(earlier, stride, column, row)
        }
    }
  }
}

spec fn is_slid(slid: [Leaf; 16], row: [Leaf; 18], first: Skip, cells: leaf.Offset) -> Bool {
  every k in 0..16 {
    slid[k] == leaf.slide_right(row[first + k], row[first + k + 1], cells)
  }
}

proof fn slides_right(left: Leaf, right: Leaf, cells: leaf.Offset, x: leaf.Offset, y: leaf.Offset) {
  claim leaf.color_at(leaf.slide_right(left, right, cells), x, y)
    == leaf.color_at(if x + cells < 4 { left } else { right }, (x + cells) % 4, y)
}

// Sliding four leaves right and then down brings a cell to its place in the pane.
proof fn slides_a_cell(
  leaves: Leaves,
  x: Start,
  y: Start,
  dx: Int,
  dy: Int,
  above: Leaf,
  below: Leaf,
) {
  spec row = y / 4 % 2 + dy / 4
  spec column = x / 4 % 2 + dx / 4

  require 0 <= dx < side, 0 <= dy < side
  require above == leaf.slide_right(leaves[row][column], leaves[row][column + 1], x % 4)
  require below == leaf.slide_right(leaves[row + 1][column], leaves[row + 1][column + 1], x % 4)

  claim leaf.color_at(leaf.slide_down(above, below, y % 4), dx % 4, dy % 4)
    == color_under(leaves, x, y, x + dx, y + dy)

  (right, down) = (Int(dx % 4 + x % 4 >= 4), Int(dy % 4 + y % 4 >= 4))
  (left_leaf, right_leaf) = (leaves[row + down][column], leaves[row + down][column + 1])
  slid = if down == 0 { above } else { below }
  slides_right(left_leaf, right_leaf, x % 4, dx % 4, (y + dy) % 4)
  prove leaf.color_at(leaf.slide_down(above, below, y % 4), dx % 4, dy % 4)
    == leaf.color_at(slid, dx % 4, (y + dy) % 4)
}

// Splitting the parents from `first` on gives the squares one level down, up to `last`.
proof fn splits(
  grid: Grid,
  parents: Grid,
  count: Int,
  left: Skip,
  top: Skip,
  nodes: Pool,
  root: NodeId,
  below: Level,
  first: (Int, Int),
  last: (Int, Int),
) {
  require below < level,
    is_split(grid, nodes, count, parents, left, top),
    min(first.0, first.1) >= 0
  require has_squares(
    parents,
    nodes,
    root,
    below + 1,
    (first.0 - left, first.1 - top),
    (last.0 / 2, last.1 / 2),
  )
  require last.0 < 2 * (first.0 + count), last.1 < 2 * (first.1 + count)
  claim has_squares(grid, nodes, root, below, (2 * first.0, 2 * first.1), last)

  prove every y in 0..last.1 - 2 * first.1 + 1 {
    every x in 0..last.0 - 2 * first.0 + 1 {
      stands_at(nodes, root, grid[y][x], below, 2 * first.0 + x, 2 * first.1 + y)
    }
  } by {
    subtree.child_stands(
      nodes,
      root,
      parents[y / 2 + top][x / 2 + left],
      below,
      2 * first.0 + x,
      2 * first.1 + y,
    )
  }
}

proof fn finds_a_cell(
  leaves: Leaves,
  blocks: Grid,
  nodes: Pool,
  root: NodeId,
  x: Start,
  y: Start,
  column: Coordinate,
  row: Coordinate,
) {
  require is_under(blocks, nodes, root, 3, x, y),
    has_leaves(leaves, nodes, blocks, x / 8 % 2, y / 8 % 2, 9, 0)
  require x <= column < x + side, y <= row < y + side
  claim color_under(leaves, x, y, column, row) == nodes.color(root, column, row)

  block = blocks[row / 8 - y / 16 * 2][column / 8 - x / 16 * 2]
  node = nodes.child(block, column / 4 % 2 + 2 * (row / 4 % 2))
  subtree.child_stands(nodes, root, block, leaf.level, column / 4, row / 4)
  subtree.leaf_stands(nodes, root, node, column, row)
}
