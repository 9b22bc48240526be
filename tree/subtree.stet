// Finds the node for a square of the picture.
import ../image
import ./geometry { Area, Coordinate, quadrant_of }
import ./leaf
import ./pool { Level, NodeId, Pool, root_level }

part proofs/subtree

pub data Subtree { node: NodeId, level: Level }

// Returns the square of one level that has a cell.
pub inline fn at(nodes: Pool, root: NodeId, x: Coordinate, y: Coordinate, level: Level) -> Subtree {
  proved require nodes.has_root(root)
  claim result.level == level, nodes.level_of(result.node) == level
  claim nodes.is_part_of(nodes.word(result.node), level, root, x, y)

  var node = root
  for above in reverse level + 1..root_level + 1 {
    invariant nodes.level_of(node) == above - 1,
      nodes.is_part_of(nodes.word(node), above - 1, root, x, y)

    proof pool.step_down(nodes, node, root, x, y)
    node = nodes.child(node, quadrant_of(above, x, y))
  }

  Subtree { node, level }
}

// Returns the smallest square, from one level up, that has all of an area.
pub inline fn around(nodes: Pool, root: NodeId, area: Area, min_level: Level) -> Subtree {
  proved require nodes.has_root(root)
  claim result.level >= min_level, result.has(nodes, root, area)

  square = area.enclosing_square(min_level)
  tree = at(nodes, root, square.x, square.y, square.level)
  spec level = square.level
  prove every x: Coordinate {
    every y: Coordinate {
      if x >> level == square.x >> level and y >> level == square.y >> level {
        nodes.color(tree.node, x, y) == nodes.color(root, x, y)
      } else {
        not area.has(x, y)
      }
    }
  } by {
    geometry.cells_of(square)
    geometry.meet_by_shift(level, square.x, square.y, x, y)
  }

  tree
}
