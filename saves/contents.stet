// What a save holds, apart from how it's laid out in bytes. FORMAT.md describes both.
//
// It's a quadtree like the pool's, but its squares are numbered in an order that depends only on
// their cells, where the pool's ids depend on how the picture was drawn.

// A square's place in the list, counting from 1, or else `blank`.
pub type Number = u16

// This stands for the blank square of any level, which isn't listed.
pub const blank: Number = 0

// The word has a leaf's cells, or the numbers of a branch's four parts.
pub data Square { level: u8, word: u64 }

// The first picture is the canvas's own, and the rest are the listed snapshots'.
pub data Contents { squares: List<Square>, pictures: List<Number> }
