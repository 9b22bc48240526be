// Lists the squares that some of a pool's pictures need, in the order of a save.
import ../tree/geometry { Coordinate, quadrant_at }
import ../tree/leaf
import ../tree/pool { Level, NodeId, Pool, Quadrant, child_in, root_level }
import ./contents {
  Contents, Number, SavedSquare, blank, has_parts, is_part, names, shows, word_of,
}

part proofs/packing

// The number of each node's square, by its id.
type Numbers = [Number; 1 << 16]

pub fn pack(nodes: Pool, roots: [NodeId]) -> Contents {
  proved require nodes.is_valid(), are_at(nodes, roots, root_level)
  claim contents.follows_rules(result.squares, result.pictures)
  claim contents.shows_all(nodes, roots, result.squares, result.pictures)

  var numbers = Box.of([blank; 1 << 16])
  squares = list_trees(nodes, roots, root_level, edit numbers.value)
  if squares.size > contents.max_squares { panic("a pool always has its 19 blank squares too") }
  Contents { squares, pictures: roots.map(root => numbers.value[root]) }
}

// Lists some nodes of one level, after everything that's below them, and gives each its number.
fn list_trees(
  nodes: Pool,
  ids: [NodeId],
  level: Level,
  edit numbers: Numbers,
) -> List<SavedSquare> {
  proved require nodes.is_valid(), are_at(nodes, ids, level)
  decreases level
  claim is_listing(result, level), are_numbered(nodes, ids, level, numbers, result)
  claim are_needed(result, ids, numbers)

  row = in_order(ids)
  var squares = List<SavedSquare>()
  if level > leaf.level {
    squares = list_trees(nodes, children_of(nodes, row, level), level - 1, edit numbers)
  }

  words = saved_words(nodes, row, level, numbers)
  spec (below, below_numbers) = (squares, numbers)
  prove every i, id in row {
    has_parts(below, below.size, words[i], level) and shows(nodes, id, below, words[i], level)
  } by {
    contents.shows_by_parts(nodes, id, below, words[i], level)
  }

  add_row(edit squares, edit numbers, row, words, level)
  prove every i, id in row { shows(nodes, id, squares, words[i], level) } by {
    keeps_colors(below, squares, words[i], level)
  }

  // A square that was no other's part is a child of one in this row, which is therefore listed.
  prove every number: Number {
    if 1 <= number <= below.size { is_part(squares, squares.size, number) }
  } by {
    if not is_part(below, below.size, number) {
      children = children_of(nodes, row, level)
      k = children.find_where(child => below_numbers[child] == number) else 0
      prove k < children.size and below_numbers[children[k]] == number
      prove child_in(words[k / 4], k % 4) == number
      parent = numbers[row[k / 4]]
      prove 1 <= parent <= squares.size and squares[parent - 1].has_part(number)
    }
  }

  prove every number: Number {
    if below.size < number <= squares.size {
      any id in ids { numbers[id] == number }
    }
  }

  squares
}

// Sorts some values, and drops the repeats.
fn in_order<T: Copy + Ordered + Equal>(values: [T]) -> List<T> {
  claim every j in 0..result.size {
    every i in 0..j { result[i] < result[j] }
  }

  claim every value in values { result.has(value) }
  claim every value in result { values.has(value) }

  var sorted = values.sorted()
  sorted.dedup()
  sorted
}

fn children_of(nodes: Pool, row: [NodeId], level: Level) -> List<NodeId> {
  proved require nodes.is_valid(), level > leaf.level, are_at(nodes, row, level)
  claim are_at(nodes, result, level - 1), result.size == 4 * row.size
  claim every k, child in result { child == nodes.child(row[k / 4], k % 4) }
  claim every i, id in row {
    every q: Quadrant { result[4 * i + q] == nodes.child(id, q) }
  }

  prove every id in row { nodes.has_parts(nodes.word(id), level) }
  List.filled_by(4 * row.size, i => nodes.child(row[i / 4], i % 4))
}

// Returns each node's word, with numbers in place of its children's ids.
fn saved_words(nodes: Pool, row: [NodeId], level: Level, numbers: Numbers) -> List<u64> {
  claim result.size == row.size
  claim every i, id in row { is_renumbered(result[i], nodes.word(id), level, numbers) }

  row.map(id => if level == leaf.level {
    nodes.word(id)
  } else {
    renumber(nodes.word(id), numbers)
  })
}

fn renumber(word: u64, numbers: Numbers) -> u64 {
  claim every q: Quadrant { child_in(result, q) == numbers[child_in(word, q)] }

  var parts = [blank; 4]
  for quadrant in 0..4 { parts[quadrant] = numbers[child_in(word, quadrant)] }
  pool.pack(parts)
}

// Lists one level's squares in order of their words. Only a blank square has the word 0.
fn add_row(
  edit squares: List<SavedSquare>,
  edit numbers: Numbers,
  row: [NodeId],
  words: [u64],
  level: Level,
) {
  spec below = old squares

  proved require is_listing(squares, level - 1), words.size == row.size
  proved require every word in words { has_parts(squares, squares.size, word, level) }
  proved require every j in 0..row.size {
    every i in 0..j { row[i] < row[j] }
  }

  claim is_listing(squares, level), below.is_prefix_of(squares)
  claim every i, id in row {
    names(squares, squares.size, numbers[id], level) and word_of(squares, numbers[id]) == words[i]
  }

  claim every k in below.size..squares.size {
    any id in row { numbers[id] == k + 1 }
  }

  listed = in_order(words.filter(word => word != 0))
  first = squares.size + 1
  squares.append(listed.map(word => SavedSquare { level: u8(level), word }))
  for i, word in words {
    invariant every k in 0..i { is_number_of(numbers[row[k]], words[k], listed, first) }

    numbers[row[i]] = number_of(word, listed, first)
  }

  prove every k in below.size..squares.size {
    any id in row { numbers[id] == k + 1 }
  } by {
    word = listed[k - below.size]
    prove words.has(word) and word != 0
  }
}

// The listed words are in order, and their numbers start from `first`.
fn number_of(word: u64, listed: [u64], first: Size) -> Number {
  proved require word == 0 or listed.has(word)
  proved require every j in 0..listed.size {
    every i in 0..j { listed[i] < listed[j] }
  }

  claim is_number_of(result, word, listed, first)

  if word == 0 { blank } else { u16(first + listed.partition_point(other => other < word)) }
}
