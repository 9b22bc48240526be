// The terms and lemmas for the proofs of the rebuilding steps.
part of rebuilding

spec fn leads_to(
  path: Path,
  nodes: Pool,
  root: NodeId,
  level: Int,
  x: Coordinate,
  y: Coordinate,
) -> Bool {
  level >= 0
    and (every above in level + 1..root_level + 1 {
      nodes.has_parts(path[above], above) and nodes.is_part_of(path[above], above, root, x, y)
    })
}

// A node around a square has the colors of `new` in that square, and the root's elsewhere.
spec fn is_patched(
  nodes: Pool,
  node: NodeId,
  level: Int,
  root: NodeId,
  square: Square,
  new: NodeId,
) -> Bool {
  nodes.level_of(node) == level
    and (every x: Coordinate {
      every y: Coordinate {
        meeting = meeting_level(square.x, square.y, x, y)
        if meeting <= level {
          nodes.color(node, x, y)
            == if meeting <= square.level {
              nodes.color(new, x, y)
            } else {
              nodes.color(root, x, y)
            }
        }
      }
    })
}

spec fn is_blend(
  color: leaf.Color,
  under: leaf.Color,
  cells: Block,
  mask: Block,
  x: Coordinate,
  y: Coordinate,
) -> Bool {
  (block.color_in(mask, x % 8, y % 8) != 15 or color == block.color_in(cells, x % 8, y % 8))
    and (block.color_in(mask, x % 8, y % 8) != 0 or color == under)
}

spec fn has_leaves(nodes: Pool, id: NodeId, leaves: [Leaf; 4]) -> Bool {
  nodes.level_of(id) == block.level
    and (every q: Quadrant { nodes.word(nodes.child(id, q)) == leaves[q] })
}

spec fn color_among(leaves: [Leaf; 4], x: Coordinate, y: Coordinate) -> leaf.Color {
  leaf.color_at(leaves[y % 8 / 4 * 2 + x % 8 / 4], x % 4, y % 4)
}

proof fn colors_of_block(nodes: Pool, id: NodeId, leaves: [Leaf; 4]) {
  require nodes.is_valid(), has_leaves(nodes, id, leaves)
  claim every x: Coordinate {
    every y: Coordinate { nodes.color(id, x, y) == color_among(leaves, x, y) }
  } by {
    prove quadrant_at(block.level, x, y) == y % 8 / 4 * 2 + x % 8 / 4
  }
}
