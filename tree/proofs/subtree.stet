// Which node stands where in a picture, for the proofs of the viewports.
part of subtree

pub spec fn Subtree.has(self, nodes: Pool, root: NodeId, area: Area) -> Bool {
  opaque
  every x: Coordinate {
    every y: Coordinate {
      if area.has(x, y) {
        x >> @level == area.left >> @level
          and stands_at(nodes, root, @node, @level, x >> @level, y >> @level)
      }
    }
  }
}

pub proof fn has_cell(
  tree: Subtree,
  nodes: Pool,
  root: NodeId,
  area: Area,
  x: Coordinate,
  y: Coordinate,
) {
  require tree.has(nodes, root, area), area.has(x, y)
  claim x >> tree.level == area.left >> tree.level
  claim stands_at(nodes, root, tree.node, tree.level, x >> tree.level, y >> tree.level)
}

// A node is the picture's square in this column and row of the squares of its level.
pub spec fn stands_at(
  nodes: Pool,
  root: NodeId,
  node: NodeId,
  level: Level,
  column: Int,
  row: Int,
) -> Bool {
  opaque
  nodes.is_valid()
    and nodes.level_of(node) == level
    and (every x: Coordinate {
      every y: Coordinate {
        if x >> level == column and y >> level == row {
          nodes.color(node, x, y) == nodes.color(root, x, y)
        }
      }
    })
}

pub proof fn child_stands(
  nodes: Pool,
  root: NodeId,
  parent: NodeId,
  level: Level,
  column: Int,
  row: Int,
) {
  require level < root_level,
    column >= 0,
    row >= 0,
    stands_at(nodes, root, parent, level + 1, column / 2, row / 2)
  claim stands_at(nodes, root, nodes.child(parent, column % 2 + 2 * (row % 2)), level, column, row)

  child = nodes.child(parent, column % 2 + 2 * (row % 2))
  unfold stands_at(nodes, root, parent, level + 1, column / 2, row / 2)
  pool.parts_of(nodes, parent)
  prove every x: Coordinate {
    every y: Coordinate {
      if x >> level == column and y >> level == row {
        nodes.color(child, x, y) == nodes.color(root, x, y)
      }
    }
  } by {
    geometry.quadrant_by_halves(level + 1, x, y)
  }
}

pub proof fn leaf_stands(nodes: Pool, root: NodeId, node: NodeId, x: Coordinate, y: Coordinate) {
  require stands_at(nodes, root, node, leaf.level, x / 4, y / 4)
  claim leaf.color_at(nodes.word(node), x % 4, y % 4) == nodes.color(root, x, y)

  pool.colors_of(nodes, nodes.word(node), leaf.level)
}

// The first rows of an area's cells have the picture's colors.
pub spec fn are_read(
  cells: [leaf.Color],
  nodes: Pool,
  root: NodeId,
  area: Area,
  rows: Int,
) -> Bool {
  every y in 0..min(rows, area.height()) {
    every x in 0..area.width() {
      image.cell_in(cells, area.width(), x, y) == nodes.color(root, area.left + x, area.top + y)
    }
  }
}
