// Reads cells out of a tree.
//
// A viewport is read in panes of 64 by 64 cells. A pane takes the same steps however it lies on the
// tree, so there are no branches to mispredict, and its cells are unpacked a vector at a time.
import ../image { Image }
import ./geometry { Area, Coordinate, quadrant_of }
import ./leaf { Color, Leaf }
import ./pool { Level, NodeId, Pool, root_level }

const pane_level = 6
const pane_side = 1 << pane_level

// Up to this many cells are quicker to read one by one than as a pane.
const few_cells = 32

pub fn color_at(nodes: Pool, root: NodeId, x: Coordinate, y: Coordinate) -> Color {
  Subtree { node: root, level: root_level }.color_at(nodes, x, y)
}

pub simd fn view(nodes: Pool, root: NodeId, area: Area) -> Image {
  (width, height) = (area.width(), area.height())
  if width == 0 or height == 0 { return Image.filled(width, height, 0) }

  tree = subtree_around(nodes, root, area)
  if width * height <= few_cells {
    return Image.filled_by(
      width,
      height,
      (x, y) => tree.color_at(nodes, area.left + x, area.top + y),
    )
  }

  cells = if min(width, height) >= pane_side {
    read_whole_panes(nodes, tree, area)
  } else {
    read_cut_panes(nodes, tree, area)
  }

  image.of_cells(width, height, cells)
}

// A node, and the level that it's at.
data Subtree { node: NodeId, level: Level }

inline fn Subtree.descend(self, nodes: Pool, x: Coordinate, y: Coordinate, level: Level) -> NodeId {
  var node = @node
  for above in reverse level + 1..=@level { node = nodes.child(node, quadrant_of(above, x, y)) }
  node
}

inline fn Subtree.color_at(self, nodes: Pool, x: Coordinate, y: Coordinate) -> Color {
  leaf.color_at(nodes.cells(@descend(nodes, x, y, leaf.level)), x % leaf.side, y % leaf.side)
}

// Returns the smallest square that has all of an area, and is no smaller than a pane.
inline fn subtree_around(nodes: Pool, root: NodeId, area: Area) -> Subtree {
  level = max(area.enclosing_level(), pane_level)
  whole = Subtree { node: root, level: root_level }
  Subtree { node: whole.descend(nodes, area.left, area.top, level), level }
}

// The last pane in each direction is moved back to end at the area's edge, so none has to be cut.
simd fn read_whole_panes(nodes: Pool, tree: Subtree, area: Area) -> List<Color> {
  (width, height) = (area.width(), area.height())
  var cells = List<Color>(), pane = Pane {}
  cells.reserve_exact(width * height)
  for band in 0..height by pane_side {
    y = min(band, height - pane_side)

    // Growing a band at a time zeroes its memory while that can still stay in the cache.
    cells.grow_to((y + pane_side) * width, 0)
    for column in 0..width by pane_side {
      x = min(column, width - pane_side)
      pane.move_to(nodes, tree, area, area.left + x, area.top + y)
      pane.unpack(edit cells[y * width + x..], width)
    }
  }

  cells
}

simd fn read_cut_panes(nodes: Pool, tree: Subtree, area: Area) -> List<Color> {
  (width, height) = (area.width(), area.height())
  var cells: List<Color> = List.filled(width * height, 0), pane = Pane {}
  var uncut: [Color; pane_side * pane_side] = [0; pane_side * pane_side]
  for y in 0..height by pane_side {
    for x in 0..width by pane_side {
      pane.move_to(nodes, tree, area, area.left + x, area.top + y)
      pane.unpack(edit uncut, pane_side)
      columns = min(width - x, pane_side)
      for row in 0..min(height - y, pane_side) {
        start = (y + row) * width + x
        cells[start..start + columns].copy_from(uncut[row * pane_side..][..columns])
      }
    }
  }

  cells
}

// The leaves under a pane. It can lie across 17 of them each way, which come in 9 pairs.
type Pane {
  leaves: [[Leaf; 18]; 18] = [[0; 18]; 18],

  // Where the pane starts in the top left of the four squares of its own size that it lies across.
  x: PaneOffset = 0,
  y: PaneOffset = 0,
  squares: [NodeId; 4] = [pool.no_node; 4],
}

type PaneOffset = Int where 0 <= it < pane_side

// The nodes of one level that are under a pane, and perhaps a row or a column more.
type Grid = [[NodeId; 10]; 10]

inline fn Pane.move_to(
  edit self,
  nodes: Pool,
  tree: Subtree,
  area: Area,
  left: Coordinate,
  top: Coordinate,
) {
  right: Coordinate = min(left + pane_side, area.right) - 1
  bottom: Coordinate = min(top + pane_side, area.bottom) - 1
  var squares = [tree.node; 4]
  for level in reverse pane_level + 1..=tree.level {
    squares = [
      nodes.child(squares[0], quadrant_of(level, left, top)),
      nodes.child(squares[1], quadrant_of(level, right, top)),
      nodes.child(squares[2], quadrant_of(level, left, bottom)),
      nodes.child(squares[3], quadrant_of(level, right, bottom)),
    ]
  }

  // On a plain or papered background, one pane is often the same as the last.
  (x, y) = (left % pane_side, top % pane_side)
  if squares == @squares and x == @x and y == @y { return }
  (@squares, @x, @y) = (squares, x, y)

  var of_32: Grid = [[0; 10]; 10], of_16: Grid = [[0; 10]; 10], of_8: Grid = [[0; 10]; 10]
  split(nodes, 2, edit of_32, (row, column) => squares[2 * row + column])
  split(nodes, 3, edit of_16, (row, column) => of_32[row + y / 32][column + x / 32])
  split(nodes, 5, edit of_8, (row, column) => of_16[row + y / 16 % 2][column + x / 16 % 2])
  for row in 0..9 {
    for column in 0..9 {
      [a, b, c, d] = nodes.children(of_8[row + y / 8 % 2][column + x / 8 % 2])
      @leaves[2 * row][2 * column] = nodes.cells(a)
      @leaves[2 * row][2 * column + 1] = nodes.cells(b)
      @leaves[2 * row + 1][2 * column] = nodes.cells(c)
      @leaves[2 * row + 1][2 * column + 1] = nodes.cells(d)
    }
  }
}

// Fills a grid with the children of `count` by `count` parents.
inline fn split(nodes: Pool, count: Int, edit grid: Grid, parent_at: fn(Int, Int) -> NodeId) {
  for row in 0..count {
    for column in 0..count {
      [a, b, c, d] = nodes.children(parent_at(row, column))
      grid[2 * row][2 * column] = a
      grid[2 * row][2 * column + 1] = b
      grid[2 * row + 1][2 * column] = c
      grid[2 * row + 1][2 * column + 1] = d
    }
  }
}

// Writes the pane's cells to the start of `out`, whose rows are `stride` cells apart.
inline fn Pane.unpack(self, edit out: [Color], stride: Size) {
  require out.size >= (pane_side - 1) * stride + pane_side

  (first_column, first_row) = (@x / leaf.side % 2, @y / leaf.side % 2)
  (dx, dy) = (@x % leaf.side, @y % leaf.side)
  for half in 0..2 {
    column = first_column + 8 * half
    var above = [Leaf(0); 8]
    for k in 0..8 {
      above[k] =
        leaf.slide_right(@leaves[first_row][column + k], @leaves[first_row][column + k + 1], dx)
    }

    for row in 0..16 {
      var below = [Leaf(0); 8], aligned = [Leaf(0); 8]
      for k in 0..8 {
        below[k] = leaf.slide_right(
          @leaves[first_row + row + 1][column + k],
          @leaves[first_row + row + 1][column + k + 1],
          dx,
        )
      }

      for k in 0..8 { aligned[k] = leaf.slide_down(above[k], below[k], dy) }
      above = copy below

      var bytes = [u8(0); 64]
      for k in 0..64 { bytes[k] = u8.wrap(aligned[k / 8] >> (8 * (k % 8))) }
      for line in 0..4 {
        var pairs = [u8(0); 16], colors = [u8(0); 32]
        for k in 0..16 { pairs[k] = bytes[k / 2 * 8 + 2 * line + k % 2] }
        for k in 0..16 {
          colors[2 * k] = pairs[k]
          colors[2 * k + 1] = pairs[k] >> 4
        }

        edit target = out[(4 * row + line) * stride + 32 * half..][..32]
        for k in 0..32 { target[k] = colors[k] & 0xf }
      }
    }
  }
}
