// Puts a save's squares in a pool. Each is looked up first, so those that it has are shared.
import ../tree/leaf
import ../tree/pool { Level, NodeId, Pool, no_node, root_level }
import ./contents { Contents, Number, SavedSquare, blank, has_parts, names, shows, word_of }

// The nodes of the blank squares, by level, and of the listed ones so far, in order.
data Placed { blanks: [NodeId; root_level + 1], ids: List<NodeId> }

// Returns each picture's root, or none if the pool runs out. It makes only nodes that the pictures
// need. None of them is held, so the caller mustn't sweep until it has held the roots.
pub fn unpack(edit nodes: Pool, saved: Contents) -> List<NodeId>? {
  spec squares = saved.squares

  proved require nodes.is_valid(), contents.follows_rules(squares, saved.pictures)
  claim nodes.is_valid(), nodes.extends(old nodes)
  claim if result is some(roots) { contents.shows_all(nodes, roots, squares, saved.pictures) }

  var placed = Placed { blanks: [no_node; root_level + 1], ids: [] }
  for level in leaf.level..root_level + 1 {
    invariant nodes.is_valid(), nodes.extends(old nodes), placed.ids.is_empty()

    placed.blanks[level] = try placed.node_for(edit nodes, proof_only(squares), 0, level)
  }

  for i, SavedSquare { level, word } in saved.squares {
    invariant nodes.is_valid(), nodes.extends(old nodes), placed.ids.size == i
    invariant placed.is_right(nodes, squares, root_level + 1)

    placed.ids.push(try placed.node_for(edit nodes, proof_only(squares), word, level))
  }

  saved.pictures.map(number => placed.id_of(number, root_level))
}

// Finds or makes the node for a square whose parts have been placed.
fn Placed.node_for(
  self,
  edit nodes: Pool,
  squares: ProofOnly<List<SavedSquare>>,
  word: u64,
  level: Level,
) -> NodeId? {
  proved require nodes.is_valid(),
    @is_right(nodes, squares, level),
    has_parts(squares, @ids.size, word, level)
  claim nodes.is_valid(), nodes.extends(old nodes)
  claim if result is some(id) { shows(nodes, id, squares, word, level) } by {
    if result is some(id) { contents.shows_by_parts(nodes, id, squares, word, level) }
  }

  if level == leaf.level { return nodes.leaf(word) }

  var children = [no_node; 4]
  for quadrant in 0..4 {
    children[quadrant] = @id_of(pool.child_in(word, quadrant), level - 1)
  }

  prove every q in 0..4 {
    shows(nodes, children[q], squares, word_of(squares, pool.child_in(word, q)), level - 1)
  }

  nodes.branch(pool.pack(children))
}

// Each node shows its square, for the listed ones so far and the blank ones below a level.
spec fn Placed.is_right(self, nodes: Pool, squares: [SavedSquare], below: Int) -> Bool {
  @ids.size <= squares.size
    and below <= root_level + 1
    and (every level in leaf.level..below { shows(nodes, @blanks[level], squares, 0, level) })
    and (every i, id in @ids {
      squares[i].level >= leaf.level
        and shows(nodes, id, squares, squares[i].word, squares[i].level)
    })
}

fn Placed.id_of(self, number: Number, level: Level) -> NodeId {
  if number == blank { @blanks[level] } else { @ids[number - 1] }
}
