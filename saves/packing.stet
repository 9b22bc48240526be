// Lists the squares that some of a pool's pictures need, in the order of a save.
import arrays
import ../tree/leaf
import ../tree/pool { Level, NodeId, Pool, root_level }
import ./contents { Contents, Number, Square, blank }

// The number of each node's square, by its id.
type Numbers = [Number; 1 << 16]

data Entry { word: u64, id: NodeId }

pub fn pack(nodes: Pool, roots: [NodeId]) -> Contents {
  var squares = List<Square>(), numbers = Box.of([blank; 1 << 16])
  add_trees(edit squares, edit numbers.value, nodes, roots, root_level)
  Contents { squares, pictures: roots.map(root => numbers.value[root]) }
}

// Lists and numbers some nodes of one level, after everything that's below them.
fn add_trees(
  edit squares: List<Square>,
  edit numbers: Numbers,
  nodes: Pool,
  ids: [NodeId],
  level: Level,
) {
  decreases level

  row = without_repeats(ids)
  if level > leaf.level {
    add_trees(edit squares, edit numbers, nodes, children_of(nodes, row), level - 1)
  }

  var entries = row.map(id => Entry { word: saved_word(nodes.word(id), level, numbers), id })
  entries.sort_by(entry => entry.word)
  add_row(edit squares, edit numbers, entries, level)
}

fn without_repeats(ids: [NodeId]) -> List<NodeId> {
  var row = copy ids
  row.sort_by_int(id => id)
  row.dedup()
  row
}

fn children_of(nodes: Pool, row: [NodeId]) -> List<NodeId> {
  List.filled_by(4 * row.size, i => nodes.child(row[i / 4], i % 4))
}

// Returns a node's word, with numbers in place of its children's ids.
fn saved_word(word: u64, level: Level, numbers: Numbers) -> u64 {
  if level == leaf.level { return word }

  pool.pack(arrays.map([0, 1, 2, 3], quadrant => numbers[pool.child_in(word, quadrant)]))
}

// Lists one level's squares, which are in order of their words. Only a blank square has the word 0.
fn add_row(edit squares: List<Square>, edit numbers: Numbers, entries: [Entry], level: Level) {
  var last_word: u64 = 0, number = blank
  for Entry { word, id } in entries {
    if word != last_word {
      squares.push(Square { level: u8(level), word })
      (last_word, number) = (word, u16(squares.size))
    }

    numbers[id] = number
  }
}
