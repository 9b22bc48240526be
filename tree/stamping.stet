// Draws an image once.
import ../image { Image }
import ./block
import ./geometry { Area, Square }
import ./leaf { Color }
import ./pool { NodeId, Pool }
import ./rebuilding

// An image and the area that it's to cover, which is the same size.
pub data Stamp { image: read Image, area: Area, transparent: Color? }

// Returns the new root, or none if the pool runs out.
pub simd fn Stamp.draw(self, edit nodes: Pool, root: NodeId) -> NodeId? {
  rebuilding.around(
    edit nodes,
    root,
    @area,
    (edit into, node, square) => @draw_square(edit into, node, square),
  )
}

simd fn Stamp.draw_square(self, edit nodes: Pool, before: NodeId, square: Square) -> NodeId? {
  touched = @area.quadrants_in(square)
  rebuilding.children(edit nodes, before, square, touched, (edit into, node, child) => {
    // allow(may-not-terminate): each call is for a square one level down.
    if child.level > block.level { return @draw_square(edit into, node, child) }

    cells = block.read_overhanging(@image, child.x - @area.left, child.y - @area.top)
    var mask = block.covered_by(@area, child)
    if @transparent is some(color) { mask = block.without_color(mask, cells, color) }
    rebuilding.paint_block(edit into, node, cells, mask)
  })
}
