// Builds the tree for an edited picture, which shares all that it can with the old tree and leaves
// that one as it was. Each function returns the new root, or none if the pool runs out.
import ../image { Image }
import ./block
import ./rebuilding
import ./geometry { Area, Coordinate, Square, quadrant_of }
import ./leaf { Color }
import ./pool { NodeId, Pool, root_level }

pub simd fn paint(
  edit nodes: Pool,
  root: NodeId,
  x: Coordinate,
  y: Coordinate,
  color: Color,
) -> NodeId? {
  // Go down to the cell's leaf, and note the node at each level.
  var path = [root; root_level + 1]
  for level in reverse leaf.level + 1..=root_level {
    path[level - 1] = nodes.child(path[level], quadrant_of(level, x, y))
  }

  before = nodes.cells(path[leaf.level])
  after = leaf.with_color(before, x % leaf.side, y % leaf.side, color)
  if after == before { return root }

  // Come back up, with one child replaced at each level.
  var node = try nodes.leaf(after)
  for level in leaf.level + 1..=root_level {
    node = try nodes.with_child(path[level], quadrant_of(level, x, y), node)
  }

  node
}

// An image and the area that it's to cover, which is the same size.
pub data Stamp { image: read Image, area: Area, transparent: Color? }

pub simd fn Stamp.draw(self, edit nodes: Pool, root: NodeId) -> NodeId? {
  rebuilding.around(
    edit nodes,
    root,
    @area,
    (edit into, node, square) => @draw_square(edit into, node, square),
  )
}

simd fn Stamp.draw_square(self, edit nodes: Pool, before: NodeId, square: Square) -> NodeId? {
  touched = @area.quadrants_in(square)
  rebuilding.children(edit nodes, before, square, touched, (edit into, node, child) => {
    // allow(may-not-terminate): each call is for a square one level down.
    if child.level > block.level { return @draw_square(edit into, node, child) }

    cells = block.read_overhanging(@image, child.x - @area.left, child.y - @area.top)
    var mask = block.covered_by(@area, child)
    if @transparent is some(color) { mask = block.without_color(mask, cells, color) }
    rebuilding.paint_block(edit into, node, cells, mask)
  })
}
