// Reads a viewport of any shape, in strips of 8 rows.
//
// Each strip is unpacked into a buffer that lines up with the tree, and its rows are then appended
// to the image. So a large image is written just once and in order, and whatever a strip has in
// common with the one above is in the buffer already.
import ../image { cell_in }
import ./block
import ./geometry { Area, Coordinate }
import ./leaf { Color, Leaf }
import ./pool { Level, NodeId, Pool }
import ./subtree { Subtree, are_read, stands_at }

part proofs/strips

// The tree is walked a row of 32 by 32 squares at a time. Each square has a piece of four strips.
const square_level = 5
const square_side = 1 << square_level

// A piece is four blocks side by side, whose ids are packed in a word.
type Piece = u64

// What's known of one column of squares.
data Column { square: NodeId = pool.no_node, pieces: [Piece; 4] = [0; 4], in_buffer: Piece = 0 }

// Which of a square's strips is meant, from the top.
type Strip = Int where 0 <= it < 4

pub simd fn read(nodes: Pool, root: NodeId, area: Area) -> List<Color> {
  proved require nodes.has_root(root), area.width() > 0, area.height() > 0
  claim are_read(result, nodes, root, area, area.height())

  tree = subtree.around(nodes, root, area, square_level)
  (width, margin) = (area.width(), area.left % square_side)
  var columns = List.filled((margin + width).ceil_div(square_side), Column {})
  stride = columns.size * square_side
  var buffer: List<Color> = List.filled(block.side * stride, 0), cells = List<Color>()
  cells.reserve_exact(width * area.height())

  for strip in area.top / block.side..area.bottom.ceil_div(block.side) {
    spec done = min(max(block.side * strip - area.top, 0), area.height())

    invariant cells.size == done * width, are_read(cells, nodes, root, area, done)
    invariant done == 0 or have_pieces(columns, nodes, root, area, (strip - 1) / 4, columns.size)

    y = block.side * strip
    if y <= area.top or strip % 4 == 0 {
      find_pieces(nodes, proof_only(root), tree, area, max(y, area.top), edit columns)
    }

    unpack_strip(nodes, edit columns, strip % 4, edit buffer, cells)
    prove every row in 0..block.side {
      every x in 0..width {
        cell_in(buffer, stride, margin + x, row) == nodes.color(root, area.left + x, y + row)
      }
    } by {
      buffers_a_cell(buffer, stride, columns, nodes, root, area, area.left + x, y + row)
    }

    for row in max(area.top - y, 0)..min(area.bottom - y, block.side) {
      invariant cells.size == (y + row - area.top) * width,
        are_read(cells, nodes, root, area, y + row - area.top)

      append_row(edit cells, proof_only(y + row - area.top), width, buffer, stride, margin, row)
    }
  }

  cells
}

inline fn append_row(
  edit cells: List<Color>,
  done: ProofOnly<Int>,
  width: Int,
  buffer: [Color],
  stride: Int,
  margin: Int,
  row: Int,
) {
  proved require cells.size == done * width
  claim cells.size == (done + 1) * width, image.has_rows_of(cells, old cells, width, done)
  claim every x in 0..width {
    cell_in(cells, width, x, done) == cell_in(buffer, stride, margin + x, row)
  }

  cells.extend(buffer[row * stride + margin..][..width])
}

// Moves the columns to the row of squares that has `y`.
simd fn find_pieces(
  nodes: Pool,
  root: ProofOnly<NodeId>,
  tree: Subtree,
  area: Area,
  y: Coordinate,
  edit columns: [Column],
) {
  proved require tree.has(nodes, root, area),
    tree.level >= square_level,
    area.has(area.left, y),
    spans(columns, area)
  claim have_pieces(columns, nodes, root, area, y / square_side, columns.size),
    have_same_buffer(columns, old columns)

  columns[0].square = tree.node
  for level in reverse square_level..tree.level {
    go_down(nodes, root, area, y, level, edit columns)
  }

  for i in 0..columns.size {
    proof cuts_pieces(nodes, root, columns[i].square, area.left / square_side + i, y / square_side)
    columns[i].pieces = pieces_of(nodes, columns[i].square)
  }
}

// A level's nodes replace their parents. Going from the right, no parent is lost too soon.
inline fn go_down(
  nodes: Pool,
  root: ProofOnly<NodeId>,
  area: Area,
  y: Coordinate,
  level: Level,
  edit columns: [Column],
) {
  proved require square_level <= level < pool.root_level, area.width() > 0, spans(columns, area)
  proved require have_squares(columns, nodes, root, area, y, level + 1)
  claim have_squares(columns, nodes, root, area, y, level), have_same_buffer(columns, old columns)

  proof geometry.quadrant_by_halves(level + 1, area.left, y)
  proof geometry.quadrant_by_halves(level + 1, area.right - 1, y)
  (first, last, row) = (area.left >> level, (area.right - 1) >> level, y >> level)
  for x in reverse first..last + 1 {
    invariant every i in 0..x - first { columns[i].square == (old columns)[i].square }
    invariant every i in x - first..last - first + 1 {
      stands_at(nodes, root, columns[i].square, level, first + i, row)
    }

    parent = columns[x / 2 - first / 2].square
    proof subtree.child_stands(nodes, root, parent, level, x, row)
    columns[x - first].square = nodes.child(parent, (x & 1) + 2 * (row & 1))
  }
}

inline fn pieces_of(nodes: Pool, square: NodeId) -> [Piece; 4] {
  claim every strip: Strip {
    every k: pool.Quadrant {
      pool.child_in(result[strip], k)
        == nodes.child(nodes.child(square, k / 2 + strip / 2 * 2), k % 2 + strip % 2 * 2)
    }
  } by {
    cases strip, k
  }

  quarters = nodes.children(square)
  var pieces: [Piece; 4] = [0; 4]
  for half in 0..2 {
    (left, right) = (nodes.word(quarters[2 * half]), nodes.word(quarters[2 * half + 1]))
    pieces[2 * half] = (left & 0xffff_ffff) | (right <<% 32)
    pieces[2 * half + 1] = (left >> 32) | (right & 0xffff_ffff_0000_0000)
  }

  pieces
}

simd fn unpack_strip(
  nodes: Pool,
  edit columns: [Column],
  strip: Strip,
  edit buffer: [Color],
  cells: [Color],
) {
  require buffer.size == block.side * square_side * columns.size
  proved require is_buffered(buffer, square_side * columns.size, columns, nodes)
  claim is_buffered(buffer, square_side * columns.size, columns, nodes)
  claim every i, column in columns {
    column.pieces == (old columns)[i].pieces and column.in_buffer == column.pieces[strip]
  }

  stride = square_side * columns.size
  for i in 0..columns.size {
    // The memory that this strip will be appended to is fetched while there's other work to do.
    for cache_line in 0..4 { cells.prefetch(cells.size + 256 * i + 64 * cache_line) }

    piece = columns[i].pieces[strip]
    if piece == columns[i].in_buffer { continue }

    columns[i].in_buffer = piece
    unpack_piece(nodes, piece, edit buffer, square_side * i, stride)
  }
}

inline fn unpack_piece(nodes: Pool, piece: Piece, edit buffer: [Color], left: Size, stride: Size) {
  proved require left + square_side <= stride
  claim has_piece(buffer, old buffer, stride, left, nodes, piece, block.side)

  blocks = [
    nodes.word(pool.child_in(piece, 0)),
    nodes.word(pool.child_in(piece, 1)),
    nodes.word(pool.child_in(piece, 2)),
    nodes.word(pool.child_in(piece, 3)),
  ]
  for half in 0..2 {
    invariant has_piece(buffer, old buffer, stride, left, nodes, piece, leaf.side * half)

    var leaves = [Leaf(0); 8]
    for k in 0..8 {
      leaves[k] = nodes.word(pool.child_in(blocks[k / 2], 2 * half + k % 2))
    }

    prove every y in 0..4 {
      every x in 0..square_side {
        leaf.color_at(leaves[x / 4], x % 4, y) == color_in(nodes, piece, x, 4 * half + y)
      }
    }

    leaf.unpack(
      leaves,
      edit buffer,
      leaf.side * half * stride + left,
      stride,
      proof_only((left, leaf.side * half)),
    )
  }
}
