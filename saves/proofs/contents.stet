// The rules of a save's squares, and how they stand for a pool's nodes.
part of contents

// A number is blank, or is that of one of the first `count` squares, which has this level.
pub spec fn names(squares: [SavedSquare], count: Int, number: Number, level: Int) -> Bool {
  number == blank or (number <= count <= squares.size and squares[number - 1].level == level)
}

// A square of this level could have this word, and come after the first `count` squares.
pub spec fn has_parts(squares: [SavedSquare], count: Int, word: u64, level: Int) -> Bool {
  level == leaf.level
    or (leaf.level < level <= root_level
      and (every q: Quadrant { names(squares, count, child_in(word, q), level - 1) }))
}

pub spec fn is_closed(squares: [SavedSquare]) -> Bool {
  every i, square in squares { has_parts(squares, i, square.word, square.level) }
}

pub spec fn is_ordered(squares: [SavedSquare]) -> Bool {
  every i, square in squares {
    square.word != 0
      and (i == 0
        or squares[i - 1].level < square.level
        or (squares[i - 1].level == square.level and squares[i - 1].word < square.word))
  }
}

pub spec fn are_pictures(squares: [SavedSquare], pictures: [Number]) -> Bool {
  every number in pictures { names(squares, squares.size, number, root_level) }
}

pub spec fn SavedSquare.has_part(self, number: Number) -> Bool {
  @level != leaf.level
    and (child_in(@word, 0) == number
      or child_in(@word, 1) == number
      or child_in(@word, 2) == number
      or child_in(@word, 3) == number)
}

// One of the first `count` squares has this part.
pub spec fn is_part(squares: [SavedSquare], count: Int, number: Number) -> Bool {
  any i in 0..min(count, squares.size) { squares[i].has_part(number) }
}

pub spec fn are_used(squares: [SavedSquare], pictures: [Number]) -> Bool {
  every number: Number {
    if 1 <= number <= squares.size {
      pictures.has(number) or is_part(squares, squares.size, number)
    }
  }
}

// A node has the same level and cells as the square with this word.
pub spec fn shows(nodes: Pool, id: NodeId, squares: [SavedSquare], word: u64, level: Int) -> Bool {
  nodes.level_of(id) == level
    and (every x: Coordinate {
      every y: Coordinate {
        nodes.color(id, x, y) == color_in(squares, word, level, x, y)
      }
    })
}

pub spec fn shows_all(
  nodes: Pool,
  roots: [NodeId],
  squares: [SavedSquare],
  pictures: [Number],
) -> Bool {
  roots.size == pictures.size
    and (every i, root in roots {
      shows(nodes, root, squares, word_of(squares, pictures[i]), root_level)
    })
}

// A node shows a square if they're the same leaf, or if its children show the square's parts.
pub proof fn shows_by_parts(
  nodes: Pool,
  id: NodeId,
  squares: [SavedSquare],
  word: u64,
  level: Level,
) {
  require nodes.is_valid(), nodes.level_of(id) == level
  require if level == leaf.level {
    nodes.word(id) == word
  } else {
    every q: Quadrant {
      shows(nodes, nodes.child(id, q), squares, word_of(squares, child_in(word, q)), level - 1)
    }
  }

  claim shows(nodes, id, squares, word, level)

  pool.colors_of(nodes, nodes.word(id), level)
}
