// Builds the tree for an edited picture, which shares all that it can with the old tree and leaves
// that one as it was. Each function returns the new root, or none if the pool runs out.
import ./geometry { Coordinate, quadrant_of }
import ./leaf { Color }
import ./pool { NodeId, Pool, root_level }

pub fn paint(
  edit nodes: Pool,
  root: NodeId,
  x: Coordinate,
  y: Coordinate,
  color: Color,
) -> NodeId? {
  // Go down to the cell's leaf, and note the node at each level.
  var path = [root; root_level + 1]
  for level in reverse leaf.level + 1..=root_level {
    path[level - 1] = nodes.child(path[level], quadrant_of(level, x, y))
  }

  before = nodes.cells(path[leaf.level])
  after = leaf.with_color(before, x % leaf.side, y % leaf.side, color)
  if after == before { return root }

  // Come back up, with one child replaced at each level.
  var node = try nodes.leaf(after)
  for level in leaf.level + 1..=root_level {
    var children = nodes.children(path[level])
    children[quadrant_of(level, x, y)] = node
    node = try nodes.branch(level, children)
  }

  node
}
