// The steps that every edit of an area takes to build its tree. The new tree shares all that it can
// with the old one, which is left as it was. Each function returns a node of the new tree, or none
// if the pool runs out.
//
// No step makes a node that the finished tree won't have, or an edit that fits could be refused.
import ./block { Block }
import ./geometry { Area, Coordinate, Square, quadrant_of }
import ./leaf
import ./pool { NodeId, Pool, Quadrant, root_level }

// Calls `draw` on the smallest square that has all of an area, and returns the new root.
pub inline fn around(
  edit nodes: Pool,
  root: NodeId,
  area: Area,
  draw: fn(edit Pool, NodeId, Square) -> NodeId?,
) -> NodeId? {
  if area.width() == 0 or area.height() == 0 { return root }

  level = max(area.enclosing_level(), block.level + 1)
  (x, y): (Coordinate, Coordinate) = (area.left >> level << level, area.top >> level << level)
  var path = [u64(0); root_level + 1], before = root
  for above in reverse level + 1..=root_level {
    path[above] = nodes.word(before)
    before = pool.child_in(path[above], quadrant_of(above, x, y))
  }

  var node = try draw(edit nodes, before, Square { level, x, y })
  if node == before { return root }

  for above in level + 1..=root_level {
    node = try nodes.branch(pool.with_child(path[above], quadrant_of(above, x, y), node))
  }

  node
}

// Calls `draw` on each child of a square that has a bit in `quadrants`.
pub inline fn children(
  edit nodes: Pool,
  before: NodeId,
  square: Square,
  quadrants: u32,
  draw: fn(edit Pool, NodeId, Square) -> NodeId?,
) -> NodeId? {
  old_word = nodes.word(before)
  var word = old_word, touched = quadrants
  while touched != 0 {
    quadrant: Quadrant = touched.trailing_zeros()
    touched &= touched - 1
    child = pool.child_in(old_word, quadrant)
    drawn = try draw(edit nodes, child, square.child(quadrant))
    word ^= u64(child ^ drawn) << (16 * quadrant)
  }

  if word == old_word { before } else { nodes.branch(word) }
}

// Paints the cells of a block that are in a mask.
pub inline fn paint_block(edit nodes: Pool, before: NodeId, cells: Block, mask: Block) -> NodeId? {
  (new_leaves, masks) = (block.leaves_of(cells), block.leaves_of(mask))
  old_word = nodes.word(before)
  var old_leaves = [u64(0); 4], leaves = [u64(0); 4], changed: u32 = 0
  for q in 0..4 { old_leaves[q] = nodes.word(pool.child_in(old_word, q)) }
  for q in 0..4 {
    leaves[q] = leaf.blend(old_leaves[q], new_leaves[q], masks[q])
  }

  for q in 0..4 {
    changed |= if leaves[q] != old_leaves[q] { u32(1) << q } else { 0 }
  }

  if changed == 0 { return before }

  // The four lookups' reads of memory overlap, even if a branch between them is mispredicted.
  for q in 0..4 { nodes.prefetch(leaves[q]) }
  var word = old_word
  while changed != 0 {
    q: Quadrant = changed.trailing_zeros()
    changed &= changed - 1
    word = pool.with_child(word, q, try nodes.leaf(leaves[q]))
  }

  nodes.branch(word)
}
