// Reads cells out of a tree.
import ../image { Image }
import ./geometry { Area, Coordinate, Square, quadrant_of, whole_canvas }
import ./leaf { Color }
import ./pool { NodeId, Pool, root_level }

pub fn color_at(nodes: Pool, root: NodeId, x: Coordinate, y: Coordinate) -> Color {
  var node = root
  for level in reverse leaf.level + 1..=root_level {
    node = nodes.child(node, quadrant_of(level, x, y))
  }

  leaf.color_at(nodes.cells(node), x % leaf.side, y % leaf.side)
}

pub fn view(nodes: Pool, root: NodeId, area: Area) -> Image {
  var image = Image.filled(area.width(), area.height(), 0)
  copy_square(nodes, root, whole_canvas, area, edit image)
  image
}

fn copy_square(nodes: Pool, node: NodeId, square: Square, area: Area, edit image: Image) {
  decreases square.level

  // The image starts out blank, so blank squares can be skipped.
  if not area.touches(square) or node == pool.blank(square.level) { return }

  if square.level == leaf.level {
    cells = nodes.cells(node)
    area.each_cell_in(square, (column, row) => {
      (x, y) = (square.x + column - area.left, square.y + row - area.top)
      image.paint(x, y, leaf.color_at(cells, column, row))
    })

    return
  }

  for quadrant, child in nodes.children(node) {
    copy_square(nodes, child, square.child(quadrant), area, edit image)
  }
}
