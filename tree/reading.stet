// Reads cells out of a tree.
import ./geometry { Coordinate, quadrant_of }
import ./leaf { Color }
import ./pool { NodeId, Pool, root_level }

pub fn color_at(nodes: Pool, root: NodeId, x: Coordinate, y: Coordinate) -> Color {
  var node = root
  for level in reverse leaf.level + 1..=root_level {
    node = nodes.child(node, quadrant_of(level, x, y))
  }

  leaf.color_at(nodes.cells(node), x % leaf.side, y % leaf.side)
}
