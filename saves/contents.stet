// What a save holds, apart from how it's laid out in bytes. FORMAT.md describes both.
//
// It's a quadtree like the pool's, but its squares are numbered in an order that depends only on
// their cells, where the pool's ids depend on how the picture was drawn.
import ../tree/leaf
import ../tree/pool { child_in, root_level }

// A square's place in the list, counting from 1, or else `blank`.
pub type Number = u16

// This stands for the blank square of any level, which isn't listed.
pub const blank: Number = 0

// The word has a leaf's cells, or the numbers of a branch's four parts.
pub data Square { level: u8, word: u64 }

// The first picture is the canvas's own, and the rest are the listed snapshots'.
pub data Contents { squares: List<Square>, pictures: List<Number> }

// Every canvas has the blank squares too, so none has room for more than this.
pub const max_squares = 65_516

// Returns whether saving some canvas would give exactly this.
pub fn Contents.is_canonical(self) -> Bool {
  @squares.size <= max_squares and @has_all_parts() and @is_in_order() and @uses_every_square()
}

// Each square is made of earlier ones of the right size, and each picture is a whole canvas.
fn Contents.has_all_parts(self) -> Bool {
  for i, Square { level, word } in @squares {
    if not (leaf.level <= level <= root_level) { return false }
    if level == leaf.level { continue }

    for quadrant in 0..4 {
      if not names_square(@squares, i, child_in(word, quadrant), level - 1) { return false }
    }
  }

  @pictures.all(number => names_square(@squares, @squares.size, number, root_level))
}

// A number is blank, or is that of one of the first `count` squares, which has this level.
fn names_square(squares: [Square], count: Size, number: Number, level: Int) -> Bool {
  number == blank or (number <= count and squares[number - 1].level == level)
}

// The order is strict, so it finds a repeat with no hash table for a stranger to crowd.
fn Contents.is_in_order(self) -> Bool {
  var previous = Square { level: 0, word: 0 }
  for square in @squares {
    if square.word == 0 or not previous.comes_before(square) { return false }
    previous = square
  }

  true
}

fn Square.comes_before(self, other: Square) -> Bool {
  @level < other.level or (@level == other.level and @word < other.word)
}

fn Contents.uses_every_square(self) -> Bool {
  var is_used = List.filled(@squares.size + 1, false)
  for number in @pictures { is_used[number] = true }
  for Square { level, word } in @squares {
    if level == leaf.level { continue }
    for quadrant in 0..4 { is_used[child_in(word, quadrant)] = true }
  }

  is_used[1..].all(used => used)
}
