// Reads a viewport in panes of 64 by 64 cells, which suits one that's only a few panes wide.
//
// A pane takes the same steps however it lies on the tree, so there are no branches to mispredict.
// It goes down a level at a time, so the reads of each level's nodes overlap.
import ../image { cell_in }
import ./geometry { Area, Coordinate, quadrant_of }
import ./leaf { Color, Leaf }
import ./pool { Level, NodeId, Pool }
import ./subtree { Subtree, are_read, stands_at }

part proofs/panes

const level = 6
pub const side = 1 << level

// The nodes of one level that are under a pane, and perhaps a row or a column more.
type Grid = [[NodeId; 10]; 10]

// A pane can lie across 17 leaves each way, which come in 9 pairs.
type Leaves = [[Leaf; 18]; 18]

// A column or a row that a pane can start at.
type Start = Int where 0 <= it <= geometry.side - side

// The last pane in each direction is moved back to end at the area's edge, so none has to be cut.
pub simd fn read(nodes: Pool, root: NodeId, area: Area) -> List<Color> {
  require area.width() >= side, area.height() >= side
  proved require nodes.has_root(root)
  claim are_read(result, nodes, root, area, area.height())

  tree = subtree.around(nodes, root, area, level)
  (width, height) = (area.width(), area.height())
  var cells: List<Color> = List.filled(width * height, 0), leaves: Leaves = [[0; 18]; 18]
  for row in 0..height.ceil_div(side) {
    for column in 0..width.ceil_div(side) {
      invariant every y in 0..height {
        every x in 0..width {
          if y < side * row or (y < side * (row + 1) and x < side * column) {
            cell_in(cells, width, x, y) == nodes.color(root, area.left + x, area.top + y)
          }
        }
      }

      (x, y) = (min(side * column, width - side), min(side * row, height - side))
      find_leaves(
        nodes,
        proof_only(root),
        proof_only(area),
        tree,
        area.left + x,
        area.top + y,
        edit leaves,
      )
      unpack(
        leaves,
        area.left + x,
        area.top + y,
        edit cells,
        y * width + x,
        width,
        proof_only((x, y)),
      )
    }
  }

  cells
}

// Finds the leaves under the pane that starts at (x, y).
inline fn find_leaves(
  nodes: Pool,
  root: ProofOnly<NodeId>,
  area: ProofOnly<Area>,
  tree: Subtree,
  x: Start,
  y: Start,
  edit leaves: Leaves,
) {
  proved require tree.has(nodes, root, area),
    tree.level >= level,
    area.has(x, y),
    area.has(x + side - 1, y + side - 1)
  claim every row in y..y + side {
    every column in x..x + side {
      color_under(leaves, x, y, column, row) == nodes.color(root, column, row)
    }
  }

  // The grids are named for the size of their squares.
  of_64 = corners(nodes, root, area, tree, x, y)
  of_32 = split(nodes, 2, of_64, 0, 0)
  prove is_under(of_32, nodes, root, 5, x, y) by {
    splits(of_32, of_64, 2, 0, 0, nodes, root, 5, (x / 64, y / 64), ((x + 63) / 32, (y + 63) / 32))
  }

  of_16 = split(nodes, 3, of_32, x / 32 % 2, y / 32 % 2)
  prove is_under(of_16, nodes, root, 4, x, y) by {
    splits(
      of_16,
      of_32,
      3,
      x / 32 % 2,
      y / 32 % 2,
      nodes,
      root,
      4,
      (x / 32, y / 32),
      ((x + 63) / 16, (y + 63) / 16),
    )
  }

  of_8 = split(nodes, 5, of_16, x / 16 % 2, y / 16 % 2)
  prove is_under(of_8, nodes, root, 3, x, y) by {
    splits(
      of_8,
      of_16,
      5,
      x / 16 % 2,
      y / 16 % 2,
      nodes,
      root,
      3,
      (x / 16, y / 16),
      ((x + 63) / 8, (y + 63) / 8),
    )
  }

  split_blocks(nodes, of_8, x / 8 % 2, y / 8 % 2, edit leaves)
  prove every row in y..y + side {
    every column in x..x + side {
      color_under(leaves, x, y, column, row) == nodes.color(root, column, row)
    }
  } by {
    finds_a_cell(leaves, of_8, nodes, root, x, y, column, row)
  }
}

// Returns the squares of the pane's own size that its four corners are in.
inline fn corners(
  nodes: Pool,
  root: ProofOnly<NodeId>,
  area: ProofOnly<Area>,
  tree: Subtree,
  x: Start,
  y: Start,
) -> Grid {
  proved require tree.has(nodes, root, area),
    tree.level >= level,
    area.has(x, y),
    area.has(x + side - 1, y + side - 1)
  claim has_squares(result, nodes, root, level, (x / 64, y / 64), ((x + 63) / 64, (y + 63) / 64))

  (right, bottom): (Coordinate, Coordinate) = (x + side - 1, y + side - 1)

  var a = tree.node, b = tree.node, c = tree.node, d = tree.node
  for below in reverse level..tree.level {
    a = child_at(nodes, root, a, below, x, y)
    b = child_at(nodes, root, b, below, right, y)
    c = child_at(nodes, root, c, below, x, bottom)
    d = child_at(nodes, root, d, below, right, bottom)
  }

  var grid: Grid = [[0; 10]; 10]
  (grid[0][0], grid[0][1], grid[1][0], grid[1][1]) = (a, b, c, d)
  grid
}

inline fn child_at(
  nodes: Pool,
  root: ProofOnly<NodeId>,
  parent: NodeId,
  below: Level,
  x: Coordinate,
  y: Coordinate,
) -> NodeId {
  proved require below < pool.root_level,
    stands_at(nodes, root, parent, below + 1, x >> (below + 1), y >> (below + 1))
  claim stands_at(nodes, root, result, below, x >> below, y >> below)

  proof geometry.quadrant_by_halves(below + 1, x, y)
  proof subtree.child_stands(nodes, root, parent, below, x >> below, y >> below)
  nodes.child(parent, quadrant_of(below + 1, x, y))
}

// How many of a grid's first columns or rows aren't under the pane.
type Skip = Int where 0 <= it <= 1

// Returns the children of `count` by `count` parents.
inline fn split(nodes: Pool, count: Int, parents: Grid, left: Skip, top: Skip) -> Grid {
  require 0 <= count <= 5
  claim is_split(result, nodes, count, parents, left, top)

  var grid: Grid = [[0; 10]; 10]
  for row in 0..count {
    invariant every y in 0..2 * row {
      every x in 0..2 * count { grid[y][x] == child_in_grid(nodes, parents, left, top, x, y) }
    }

    for column in 0..count {
      invariant every y in 0..2 * row + 2 {
        every x in 0..2 * count {
          if y < 2 * row or x < 2 * column {
            grid[y][x] == child_in_grid(nodes, parents, left, top, x, y)
          }
        }
      }

      children = nodes.children(parents[row + top][column + left])
      for q in 0..4 { grid[2 * row + q / 2][2 * column + q % 2] = children[q] }
    }
  }

  grid
}

// The same for 9 by 9 blocks, but it gives the children's cells.
inline fn split_blocks(nodes: Pool, blocks: Grid, left: Skip, top: Skip, edit leaves: Leaves) {
  claim has_leaves(leaves, nodes, blocks, left, top, 9, 0)

  for row in 0..9 {
    for column in 0..9 {
      invariant has_leaves(leaves, nodes, blocks, left, top, row, column)

      children = nodes.children(blocks[row + top][column + left])
      for q in 0..4 {
        leaves[2 * row + q / 2][2 * column + q % 2] = nodes.word(children[q])
      }
    }
  }
}

// Writes the pane at (x, y) to `out`, whose rows are `stride` cells apart. `corner` is the column
// and the row of `start`.
inline fn unpack(
  leaves: Leaves,
  x: Start,
  y: Start,
  edit out: [Color],
  start: Size,
  stride: Size,
  corner: ProofOnly<(Int, Int)>,
) {
  require out.size >= start + (side - 1) * stride + side
  proved require start == corner.1 * stride + corner.0,
    0 <= corner.0 <= stride - side,
    0 <= corner.1 <= geometry.side
  claim has_pane(out, old out, stride, corner, leaves, x, y, side)

  (first_column, first_row) = (x / leaf.side % 2, y / leaf.side % 2)
  var above = slide_row(leaves[first_row], first_column, x % leaf.side)
  for row in 0..16 {
    invariant is_slid(above, leaves[first_row + row], first_column, x % leaf.side)

    below = slide_row(leaves[first_row + row + 1], first_column, x % leaf.side)
    var aligned = [Leaf(0); 16]
    for k in 0..16 {
      aligned[k] = leaf.slide_down(above[k], below[k], y % leaf.side)
    }

    prove every dy in 0..4 {
      every dx in 0..side {
        leaf.color_at(aligned[dx / 4], dx % 4, dy)
          == color_under(leaves, x, y, x + dx, y + 4 * row + dy)
      }
    } by {
      slides_a_cell(leaves, x, y, dx, 4 * row + dy, above[dx / 4], below[dx / 4])
    }

    leaf.unpack(
      aligned,
      edit out,
      start + leaf.side * row * stride,
      stride,
      proof_only((corner.0, corner.1 + leaf.side * row)),
    )
    above = copy below
  }
}

// Returns 16 leaves' worth of a row, starting some cells into one of its leaves.
inline fn slide_row(row: [Leaf; 18], first: Skip, cells: leaf.Offset) -> [Leaf; 16] {
  claim is_slid(result, row, first, cells)

  var slid = [Leaf(0); 16]
  for k in 0..16 {
    slid[k] = leaf.slide_right(row[first + k], row[first + k + 1], cells)
  }

  slid
}
