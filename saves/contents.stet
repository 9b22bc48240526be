// What a save holds, apart from how it's laid out in bytes. FORMAT.md describes both.
//
// It's a quadtree like the pool's, but its squares are numbered in an order that depends only on
// their cells, where the pool's ids depend on how the picture was drawn.
import ../tree/geometry { Coordinate, quadrant_at }
import ../tree/leaf { Color }
import ../tree/pool { Level, NodeId, Pool, Quadrant, child_in, root_level }

part proofs/contents

// A square's place in the list, counting from 1, or else `blank`.
pub type Number = u16

// This stands for the blank square of any level, which isn't listed.
pub const blank: Number = 0

// An entry in a save's list. It says what a square looks like, and not where on the canvas it is.
// The word has a leaf's cells, or the numbers of a branch's four parts.
pub data SavedSquare { level: u8, word: u64 }

// The first picture is the canvas's own, and the rest are the listed snapshots'.
pub data Contents { squares: List<SavedSquare>, pictures: List<Number> }

// Every canvas has the blank squares too, so none has room for more than this.
pub const max_squares = 65_516

// The word of the square that has a number.
pub spec fn word_of(squares: [SavedSquare], number: Number) -> u64 {
  if 1 <= number <= squares.size { squares[number - 1].word } else { 0 }
}

// A cell's color, if the square of this level around it has this word.
pub spec fn color_in(
  squares: [SavedSquare],
  word: u64,
  level: Int,
  x: Coordinate,
  y: Coordinate,
) -> Color {
  opaque

  decreases max(level, 0)

  if not (leaf.level < level <= root_level) { return leaf.color_at(word, x % 4, y % 4) }
  color_in(squares, word_of(squares, child_in(word, quadrant_at(level, x, y))), level - 1, x, y)
}

// A cell's color in one of the pictures.
pub spec fn cell(
  squares: [SavedSquare],
  pictures: [Number],
  picture: Int,
  x: Coordinate,
  y: Coordinate,
) -> Color {
  color_in(squares, word_of(squares, pictures.get(picture) else blank), root_level, x, y)
}

// These are rules 4 to 9 of FORMAT.md.
pub spec fn follows_rules(squares: [SavedSquare], pictures: [Number]) -> Bool {
  squares.size <= max_squares
    and is_closed(squares)
    and is_ordered(squares)
    and are_pictures(squares, pictures)
    and are_used(squares, pictures)
}

// Returns whether saving some canvas would give exactly this.
pub fn Contents.is_canonical(self) -> Bool {
  claim result == follows_rules(@squares, @pictures)
  claim never panics

  @squares.size <= max_squares and @has_all_parts() and @is_in_order() and @uses_every_square()
}

// Each square is made of earlier ones of the right size, and each picture is a whole canvas.
fn Contents.has_all_parts(self) -> Bool {
  claim result == (is_closed(@squares) and are_pictures(@squares, @pictures))

  for i, SavedSquare { level, word } in @squares {
    if not (leaf.level <= level <= root_level) { return false }
    if level == leaf.level { continue }

    for quadrant in 0..4 {
      if not names_square(@squares, i, child_in(word, quadrant), level - 1) { return false }
    }
  }

  @pictures.all(number => names_square(@squares, @squares.size, number, root_level))
}

// A number is blank, or is that of one of the first `count` squares, which has this level.
fn names_square(squares: [SavedSquare], count: Size, number: Number, level: Int) -> Bool {
  require count <= squares.size
  claim result == names(squares, count, number, level)

  number == blank or (number <= count and squares[number - 1].level == level)
}

// The order is strict, so it finds a repeat with no hash table for a stranger to crowd.
fn Contents.is_in_order(self) -> Bool {
  claim result == is_ordered(@squares)

  for i, square in @squares {
    if square.word == 0 or (i > 0 and not @squares[i - 1].comes_before(square)) { return false }
  }

  true
}

fn SavedSquare.comes_before(self, other: SavedSquare) -> Bool {
  @level < other.level or (@level == other.level and @word < other.word)
}

fn Contents.uses_every_square(self) -> Bool {
  proved require @squares.size <= max_squares,
    is_closed(@squares),
    are_pictures(@squares, @pictures)
  claim result == are_used(@squares, @pictures)

  var is_used = List.filled(@squares.size + 1, false)
  for number in @pictures { is_used[number] = true }

  for i, SavedSquare { level, word } in @squares {
    invariant every n: Number {
      n > @squares.size or is_used[n] == (@pictures.has(n) or is_part(@squares, i, n))
    }

    if level == leaf.level { continue }
    for quadrant in 0..4 { is_used[child_in(word, quadrant)] = true }
  }

  for number in 1..is_used.size {
    if not is_used[number] { return false }
  }

  true
}
