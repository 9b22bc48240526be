// Reads a viewport of any shape, in strips of 8 rows.
//
// Each strip is unpacked into a buffer that lines up with the tree, and its rows are then appended
// to the image. So a large image is written just once and in order, and whatever a strip has in
// common with the one above is in the buffer already.
import ./block
import ./geometry { Area, Coordinate }
import ./leaf { Color, Leaf }
import ./pool { NodeId, Pool }
import ./subtree { Subtree }

// The tree is walked a row of 32 by 32 squares at a time. Each square has a piece of four strips.
const square_level = 5
const square_side = 1 << square_level

// A piece is four blocks side by side, whose ids are packed in a word.
type Piece = u64

// What's known of one column of squares.
data Column { square: NodeId = pool.no_node, pieces: [Piece; 4] = [0; 4], in_buffer: Piece = 0 }

pub simd fn read(nodes: Pool, root: NodeId, area: Area) -> List<Color> {
  proved require nodes.has_root(root)

  tree = subtree.around(nodes, root, area, square_level)
  (width, margin) = (area.width(), area.left % square_side)
  var columns = List.filled((margin + width).ceil_div(square_side), Column {})
  stride = columns.size * square_side
  var buffer: List<Color> = List.filled(block.side * stride, 0), cells = List<Color>()
  cells.reserve_exact(width * area.height())

  for y in area.top.round_down(block.side)..area.bottom by block.side {
    if y <= area.top or y % square_side == 0 { find_pieces(nodes, tree, area, y, edit columns) }

    unpack_strip(nodes, edit columns, y / block.side % 4, edit buffer, cells)
    for row in max(area.top - y, 0)..min(area.bottom - y, block.side) {
      cells.extend(buffer[row * stride + margin..][..width])
    }
  }

  cells
}

// Moves the columns to the row of squares that has `y`.
simd fn find_pieces(nodes: Pool, tree: Subtree, area: Area, y: Coordinate, edit columns: [Column]) {
  // Each level's nodes replace their parents. Going from the right, no parent is lost too soon.
  columns[0].square = tree.node
  for level in reverse square_level..tree.level {
    (first, last) = (area.left >> level, (area.right - 1) >> level)
    for x in reverse first..=last {
      parent = columns[x / 2 - first / 2].square
      columns[x - first].square = nodes.child(parent, (x & 1) + 2 * ((y >> level) & 1))
    }
  }

  for edit column in columns {
    quarters = nodes.children(column.square)
    for half in 0..2 {
      (left, right) = (nodes.word(quarters[2 * half]), nodes.word(quarters[2 * half + 1]))
      column.pieces[2 * half] = (left & 0xffff_ffff) | (right <<% 32)
      column.pieces[2 * half + 1] = (left >> 32) | (right & 0xffff_ffff_0000_0000)
    }
  }
}

simd fn unpack_strip(
  nodes: Pool,
  edit columns: [Column],
  strip: Int,
  edit buffer: [Color],
  cells: [Color],
) {
  require 0 <= strip < 4, buffer.size == block.side * square_side * columns.size

  stride = square_side * columns.size
  for i in 0..columns.size {
    // The memory that this strip will be appended to is fetched while there's other work to do.
    for line in 0..4 { cells.prefetch(cells.size + 256 * i + 64 * line) }

    piece = columns[i].pieces[strip]
    if piece == columns[i].in_buffer { continue }

    columns[i].in_buffer = piece
    blocks = [
      nodes.word(u16.wrap(piece)),
      nodes.word(u16.wrap(piece >> 16)),
      nodes.word(u16.wrap(piece >> 32)),
      nodes.word(u16.wrap(piece >> 48)),
    ]
    for half in 0..2 {
      var leaves = [Leaf(0); 8]
      for k in 0..8 {
        leaves[k] = nodes.word(pool.child_in(blocks[k / 2], 2 * half + k % 2))
      }

      leaf.unpack(leaves, edit buffer, leaf.side * half * stride + square_side * i, stride)
    }
  }
}
