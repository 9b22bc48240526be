// Reads cells out of a tree.
import ../image { Image }
import ./geometry { Area, Coordinate }
import ./leaf { Color }
import ./panes
import ./pool { NodeId, Pool }
import ./strips
import ./subtree

// A wider viewport is quicker to read in strips, which write to memory in order.
const max_width_for_panes = 128

pub fn color_at(nodes: Pool, root: NodeId, x: Coordinate, y: Coordinate) -> Color {
  proved require nodes.has_root(root)
  claim result == nodes.color(root, x, y)

  node = subtree.at(nodes, root, x, y, leaf.level).node
  leaf.color_at(nodes.word(node), x % leaf.side, y % leaf.side)
}

pub fn view(nodes: Pool, root: NodeId, area: Area) -> Image {
  proved require nodes.has_root(root)
  claim result.width == area.width(), result.height == area.height()
  claim subtree.are_read(result.cells, nodes, root, area, area.height())

  (width, height) = (area.width(), area.height())
  if width == 0 or height == 0 { return Image.filled(width, height, 0) }

  cells = if panes.side <= width <= max_width_for_panes and height >= panes.side {
    panes.read(nodes, root, area)
  } else {
    strips.read(nodes, root, area)
  }

  image.of_cells(width, height, cells)
}
