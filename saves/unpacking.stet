// Puts a save's squares in a pool. Each is looked up first, so those that it has are shared.
import arrays
import ../tree/leaf
import ../tree/pool { Level, NodeId, Pool, no_node, root_level }
import ./contents { Contents, Number, Square, blank }

// The nodes of the blank squares, by level, and of the listed ones so far, in order.
data Placed { blanks: [NodeId; root_level + 1], ids: List<NodeId> }

// Returns each picture's root, or none if the pool runs out. It makes only nodes that the pictures
// need. None of them is held, so the caller mustn't sweep until it has held the roots.
pub fn unpack(edit nodes: Pool, saved: Contents) -> List<NodeId>? {
  var placed = Placed { blanks: [no_node; root_level + 1], ids: [] }
  for level in leaf.level..root_level + 1 {
    placed.blanks[level] = try placed.node_for(edit nodes, 0, level)
  }

  for Square { level, word } in saved.squares {
    placed.ids.push(try placed.node_for(edit nodes, word, level))
  }

  saved.pictures.map(number => placed.id_of(number, root_level))
}

// Finds or makes the node for a square whose parts have been placed.
fn Placed.node_for(self, edit nodes: Pool, word: u64, level: Level) -> NodeId? {
  if level == leaf.level { return nodes.leaf(word) }

  children = arrays.map([0, 1, 2, 3], quadrant => @id_of(pool.child_in(word, quadrant), level - 1))
  nodes.branch(pool.pack(children))
}

fn Placed.id_of(self, number: Number, level: Level) -> NodeId {
  if number == blank { @blanks[level] } else { @ids[number - 1] }
}
