// Builds the tree for an edited picture, which shares all that it can with the old tree and leaves
// that one as it was. Each function returns the new root, or none if the pool runs out.
import ../image { Image }
import ./geometry { Area, Coordinate, Square, quadrant_of }
import ./leaf { Color }
import ./pool { NodeId, Pool, root_level }

pub simd fn paint(
  edit nodes: Pool,
  root: NodeId,
  x: Coordinate,
  y: Coordinate,
  color: Color,
) -> NodeId? {
  // Go down to the cell's leaf, and note the node at each level.
  var path = [root; root_level + 1]
  for level in reverse leaf.level + 1..=root_level {
    path[level - 1] = nodes.child(path[level], quadrant_of(level, x, y))
  }

  before = nodes.cells(path[leaf.level])
  after = leaf.with_color(before, x % leaf.side, y % leaf.side, color)
  if after == before { return root }

  // Come back up, with one child replaced at each level.
  var node = try nodes.leaf(after)
  for level in leaf.level + 1..=root_level {
    node = try nodes.with_child(path[level], quadrant_of(level, x, y), node)
  }

  node
}

// An image and the area that it's to cover, which is the same size.
pub data Stamp { image: read Image, area: Area, transparent: Color? }

pub simd fn Stamp.draw(self, edit nodes: Pool, node: NodeId, square: Square) -> NodeId? {
  decreases square.level

  if not @area.touches(square) { return node }

  if square.level == leaf.level {
    var cells = nodes.cells(node)
    @area.each_cell_in(square, (column, row) => {
      color = @image.color_at(square.x + column - @area.left, square.y + row - @area.top)
      if color != @transparent { cells = leaf.with_color(cells, column, row, color) }
    })

    return nodes.leaf(cells)
  }

  var children = nodes.children(node)
  for quadrant in 0..4 {
    children[quadrant] = try @draw(edit nodes, children[quadrant], square.child(quadrant))
  }

  nodes.branch(pool.pack(children))
}
