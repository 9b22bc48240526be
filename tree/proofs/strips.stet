// What the columns and the buffer hold, while a viewport is read in strips.
part of strips

spec fn spans(columns: [Column], area: Area) -> Bool {
  columns.size == (area.right - 1) / square_side - area.left / square_side + 1
}

// The first columns have the squares of one level that an area crosses, at row `y` of the canvas.
spec fn have_squares(
  columns: [Column],
  nodes: Pool,
  root: NodeId,
  area: Area,
  y: Coordinate,
  level: Level,
) -> Bool {
  every i, column in columns {
    x = (area.left >> level) + i
    if x <= (area.right - 1) >> level {
      stands_at(nodes, root, column.square, level, x, y >> level)
    }
  }
}

spec fn have_pieces(
  columns: [Column],
  nodes: Pool,
  root: NodeId,
  area: Area,
  row: Int,
  count: Int,
) -> Bool {
  every i, column in columns {
    if i < count {
      are_pieces(column.pieces, nodes, root, area.left / square_side + i, row)
    }
  }
}

// These are the pieces of the square in one column and row.
spec fn are_pieces(pieces: [Piece; 4], nodes: Pool, root: NodeId, column: Int, row: Int) -> Bool {
  opaque
  every strip: Strip {
    every k: pool.Quadrant {
      stands_at(
        nodes,
        root,
        pool.child_in(pieces[strip], k),
        block.level,
        4 * column + k,
        4 * row + strip,
      )
    }
  }
}

spec fn have_same_buffer(columns: [Column], earlier: [Column]) -> Bool {
  columns.size == earlier.size
    and (every i, column in columns { column.in_buffer == earlier[i].in_buffer })
}

// The buffer has the cells of each piece that a column says it has. No real piece is 0.
spec fn is_buffered(buffer: [Color], stride: Int, columns: [Column], nodes: Pool) -> Bool {
  every y in 0..block.side {
    every x in 0..square_side * columns.size {
      piece = columns[x / square_side].in_buffer
      piece == 0 or cell_in(buffer, stride, x, y) == color_in(nodes, piece, x % square_side, y)
    }
  }
}

spec fn color_in(nodes: Pool, piece: Piece, x: Int, y: Int) -> Color {
  opaque
  if not (0 <= x < square_side and 0 <= y < block.side) { return 0 }

  node = nodes.child(pool.child_in(piece, x / 8), x / 4 % 2 + 2 * (y / 4))
  leaf.color_at(nodes.word(node), x % 4, y % 4)
}

// The first rows of a piece are in the buffer, and its other cells are as they were.
spec fn has_piece(
  buffer: [Color],
  earlier: [Color],
  stride: Int,
  left: Int,
  nodes: Pool,
  piece: Piece,
  rows: Int,
) -> Bool {
  every y in 0..block.side {
    every x in 0..stride {
      cell_in(buffer, stride, x, y)
        == if left <= x < left + square_side and y < rows {
          color_in(nodes, piece, x - left, y)
        } else {
          cell_in(earlier, stride, x, y)
        }
    }
  }
}

proof fn cuts_pieces(nodes: Pool, root: NodeId, square: NodeId, column: Size, row: Size) {
  require stands_at(nodes, root, square, square_level, column, row)
  claim are_pieces(pieces_of(nodes, square), nodes, root, column, row)

  pieces = pieces_of(nodes, square)
  prove every strip: Strip {
    every k: pool.Quadrant {
      stands_at(
        nodes,
        root,
        pool.child_in(pieces[strip], k),
        block.level,
        4 * column + k,
        4 * row + strip,
      )
    }
  } by {
    subtree.child_stands(nodes, root, square, 4, 2 * column + k / 2, 2 * row + strip / 2)
    quarter = nodes.child(square, k / 2 + strip / 2 * 2)
    subtree.child_stands(nodes, root, quarter, block.level, 4 * column + k, 4 * row + strip)
  }
}

proof fn buffers_a_cell(
  buffer: [Color],
  stride: Int,
  columns: [Column],
  nodes: Pool,
  root: NodeId,
  area: Area,
  x: Coordinate,
  y: Coordinate,
) {
  spec at = x - area.left / square_side * square_side

  require spans(columns, area),
    is_buffered(buffer, stride, columns, nodes),
    area.left <= x < area.right
  require have_pieces(columns, nodes, root, area, y / square_side, columns.size)
  require every column in columns { column.in_buffer == column.pieces[y / 8 % 4] }

  claim cell_in(buffer, stride, at, y % 8) == nodes.color(root, x, y)

  Column { pieces, in_buffer, .. } = columns[at / square_side]
  node = pool.child_in(in_buffer, x / 8 % 4)

  prove in_buffer != 0

  subtree.child_stands(nodes, root, node, leaf.level, x / 4, y / 4)
  subtree.leaf_stands(nodes, root, nodes.child(node, x / 4 % 2 + 2 * (y / 4 % 2)), x, y)
  prove cell_in(buffer, stride, at, y % 8) == color_in(nodes, in_buffer, x % square_side, y % 8)
}
