// What's true of the squares that have been listed, from the leaves up to some level.
part of packing

spec fn are_at(nodes: Pool, ids: [NodeId], level: Int) -> Bool {
  every id in ids { nodes.level_of(id) == level }
}

spec fn is_listing(squares: [SavedSquare], level: Int) -> Bool {
  contents.is_closed(squares)
    and contents.is_ordered(squares)
    and (every square in squares { square.level <= level })
}

// Each node's number is that of a square with the same cells.
spec fn are_numbered(
  nodes: Pool,
  ids: [NodeId],
  level: Int,
  numbers: Numbers,
  squares: [SavedSquare],
) -> Bool {
  every id in ids {
    names(squares, squares.size, numbers[id], level)
      and shows(nodes, id, squares, word_of(squares, numbers[id]), level)
  }
}

// Each square is a part of another, or else is one of these nodes.
spec fn are_needed(squares: [SavedSquare], ids: [NodeId], numbers: Numbers) -> Bool {
  every number: Number {
    if 1 <= number <= squares.size {
      is_part(squares, squares.size, number) or (any id in ids { numbers[id] == number })
    }
  }
}

spec fn is_renumbered(saved: u64, word: u64, level: Int, numbers: Numbers) -> Bool {
  if level == leaf.level { return saved == word }
  every q: Quadrant { child_in(saved, q) == numbers[child_in(word, q)] }
}

spec fn is_number_of(number: Number, word: u64, listed: [u64], first: Int) -> Bool {
  if word == 0 { return number == blank }
  0 <= number - first < listed.size and listed[number - first] == word
}

// Listing more squares doesn't change the cells of one that's made of the earlier ones.
proof fn keeps_colors(squares: [SavedSquare], longer: [SavedSquare], word: u64, level: Level) {
  require contents.is_closed(squares), squares.is_prefix_of(longer)
  require has_parts(squares, squares.size, word, level)
  claim every x: Coordinate {
    every y: Coordinate {
      contents.color_in(longer, word, level, x, y) == contents.color_in(squares, word, level, x, y)
    }
  } by {
    keeps_color(squares, longer, word, level, x, y)
  }
}

proof fn keeps_color(
  squares: [SavedSquare],
  longer: [SavedSquare],
  word: u64,
  level: Level,
  x: Coordinate,
  y: Coordinate,
) {
  require contents.is_closed(squares), squares.is_prefix_of(longer)
  require has_parts(squares, squares.size, word, level)
  decreases level
  claim contents.color_in(longer, word, level, x, y)
    == contents.color_in(squares, word, level, x, y)

  if level > leaf.level {
    part = child_in(word, quadrant_at(level, x, y))
    keeps_color(squares, longer, word_of(squares, part), level - 1, x, y)
  }
}
