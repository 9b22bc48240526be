// The steps that every edit of an area takes to build its tree. The new tree shares all that it can
// with the old one, which is left as it was. Each function returns a node of the new tree, or none
// if the pool runs out.
//
// No step makes a node that the finished tree won't have, or an edit that fits could be refused.
import ./block { Block }
import ./borders { Borders }
import ./geometry { Area, Coordinate, Square, meeting_level, quadrant_at, quadrant_of }
import ./layer { Layer }
import ./leaf { Leaf }
import ./pool { NodeId, Pool, Quadrant, root_level }

part proofs/rebuilding

// An edit that's in progress.
pub trait Painter {
  spec layer(self) -> Layer

  // Whatever it has worked out or remembered so far is right.
  spec is_sound(self, nodes: Pool) -> Bool

  // The rectangle outside which it changes nothing.
  area(self) -> Area
    claim result == @layer().area

  // Draws on a square that's a block or larger.
  draw(edit self, edit nodes: Pool, before: NodeId, square: Square) -> NodeId?
    proved require @is_sound(nodes),
      @layer().can_go_on(nodes, before, square),
      square.level >= block.level
    claim nodes.is_valid(), nodes.extends(old nodes), identical(@layer(), (old self).layer())
    claim if result is some(after) {
      @is_sound(nodes) and @layer().is_on_square(nodes, before, after, square)
    }

  // A painter whose layer repeats keeps the squares on its area's sides, to draw each just once.
  inline borders(self) -> read Borders? { none }
  inline remember_border(edit self, _key: u64?, _node: NodeId) {}
}

// The words of the squares that lead down to a cell, by level.
type Path = [u64; root_level + 1]

// Draws on the smallest square that has all of a painter's area, and returns the new root.
pub inline fn around<P: Painter>(edit painter: P, edit nodes: Pool, root: NodeId) -> NodeId? {
  spec layer = (old painter).layer()

  proved require nodes.has_root(root), painter.is_sound(nodes)
  claim nodes.is_valid(), nodes.extends(old nodes)
  claim if result is some(after) { layer.is_on(nodes, root, after) }

  area = painter.area()
  if area.width() == 0 or area.height() == 0 { return root }

  square = area.enclosing_square(block.level + 1)
  var path: Path = [0; root_level + 1]
  before = go_down(nodes, root, square, edit path)
  proof geometry.cells_of(square)
  node = try painter.draw(edit nodes, before, square)
  if node == before { return root }

  prove leads_to(path, nodes, root, square.level, square.x, square.y) by {
    pool.words_keep_colors(nodes, old nodes)
  }

  go_up(edit nodes, proof_only(root), square, path, node)
}

// Returns the node of a square, and notes the way there.
inline fn go_down(nodes: Pool, root: NodeId, square: Square, edit path: Path) -> NodeId {
  proved require nodes.has_root(root)
  claim nodes.level_of(result) == square.level,
    leads_to(path, nodes, root, square.level, square.x, square.y)
  claim nodes.is_part_of(nodes.word(result), square.level, root, square.x, square.y)

  Square { level, x, y } = square
  var node = root
  for above in reverse level + 1..root_level + 1 {
    invariant nodes.level_of(node) == above - 1,
      nodes.is_part_of(nodes.word(node), above - 1, root, x, y)

    proof pool.step_down(nodes, node, root, x, y)
    path[above] = nodes.word(node)
    node = pool.child_in(path[above], quadrant_of(above, x, y))
  }

  node
}

// Returns the root of a picture that has a new node in one square.
inline fn go_up(
  edit nodes: Pool,
  root: ProofOnly<NodeId>,
  square: Square,
  path: Path,
  new: NodeId,
) -> NodeId? {
  proved require nodes.has_root(root), nodes.level_of(new) == square.level
  proved require leads_to(path, nodes, root, square.level, square.x, square.y)
  claim nodes.is_valid(), nodes.extends(old nodes)
  claim if result is some(after) { is_patched(nodes, after, root_level, root, square, new) }

  Square { level, x, y } = square
  var node = new
  for above in level + 1..root_level + 1 {
    invariant nodes.is_valid(), nodes.extends(old nodes)

    prove nodes.has_parts(path[above], above), nodes.is_part_of(path[above], above, root, x, y) by {
      pool.words_keep_colors(nodes, old nodes)
    }

    node = try replace_child(edit nodes, path[above], above, node, x, y)
  }

  node
}

// Returns the node of a word, once the child that has (x, y) has been replaced.
inline fn replace_child(
  edit nodes: Pool,
  word: u64,
  level: pool.Level,
  child: NodeId,
  x: Coordinate,
  y: Coordinate,
) -> NodeId? {
  proved require nodes.is_valid(),
    level > leaf.level,
    nodes.has_parts(word, level),
    nodes.level_of(child) == level - 1
  claim nodes.is_valid(), nodes.extends(old nodes)
  claim if result is some(parent) {
    nodes.level_of(parent) == level
      and (every column: Coordinate {
        every row: Coordinate {
          meeting = meeting_level(x, y, column, row)
          if meeting <= level {
            nodes.color(parent, column, row)
              == if meeting < level {
                (old nodes).color(child, column, row)
              } else {
                (old nodes).color_in(word, level, column, row)
              }
          }
        }
      })
  } by {
    pool.words_keep_colors(nodes, old nodes)
  }

  proof pool.graft(nodes, word, level, child, x, y)
  nodes.branch(pool.with_child(word, quadrant_of(level, x, y), child))
}

// Draws on a square that's larger than a block, unless the painter remembers one just like it.
pub simd fn draw_children<P: Painter>(
  edit painter: P,
  edit nodes: Pool,
  before: NodeId,
  square: Square,
) -> NodeId? {
  spec layer = (old painter).layer()

  proved require painter.is_sound(nodes), layer.can_go_on(nodes, before, square)
  proved require square.level > block.level
  claim nodes.is_valid(), nodes.extends(old nodes), identical(painter.layer(), layer)
  claim if result is some(after) { layer.is_on_square(nodes, before, after, square) }
  claim result is none or painter.is_sound(nodes)

  key = painter.borders()?.key_of(painter.area(), before, square)
  if painter.borders()?.recall(key) is some(known) { return known }

  node = try each_child(edit painter, edit nodes, before, square)
  spec earlier = painter.borders()
  painter.remember_border(key, node)
  proof {
    if painter.borders() is some(now) and earlier is some(then) {
      borders.remembering_is_sound(now, then, key, node, nodes, layer, before, square)
    }
  }

  node
}

// Draws on each child of a square that the painter's area touches. Its loop is slow to prove, so it
// has a contract of its own, which keeps the borders out of that proof.
inline fn each_child<P: Painter>(
  edit painter: P,
  edit nodes: Pool,
  before: NodeId,
  square: Square,
) -> NodeId? {
  spec layer = (old painter).layer()

  proved require painter.is_sound(nodes), layer.can_go_on(nodes, before, square)
  proved require square.level > block.level
  claim nodes.is_valid(), nodes.extends(old nodes), identical(painter.layer(), layer)
  claim if result is some(after) { layer.is_on_square(nodes, before, after, square) }
  claim result is none or painter.is_sound(nodes)

  quadrants = painter.area().quadrants_in(square)
  proof pool.parts_of(nodes, before)
  old_word = nodes.word(before)
  proof pool.colors_of(nodes, old_word, square.level)
  proof geometry.quadrants_of(square)
  var word = old_word, touched = quadrants
  while touched != 0 {
    invariant nodes.is_valid(),
      nodes.extends(old nodes),
      identical(painter.layer(), layer),
      painter.is_sound(nodes)
    invariant touched < 16, nodes.has_parts(word, square.level)
    invariant every q: Quadrant {
      if has_bit32(touched, q) {
        has_bit32(quadrants, q) and pool.child_in(word, q) == pool.child_in(old_word, q)
      }
    }

    invariant every x: Coordinate {
      every y: Coordinate {
        q = quadrant_at(square.level, x, y)
        if square.has(x, y) and not has_bit32(touched, q) {
          nodes.color(pool.child_in(word, q), x, y)
            == (layer.color(x, y) else (old nodes).color(before, x, y))
        }
      }
    }

    quadrant = take_quadrant(edit touched)
    (child, part) = (pool.child_in(old_word, quadrant), square.child(quadrant))
    proof geometry.child_is_aligned(square, quadrant, part)

    // allow(may-not-terminate): each call is for a square one level down.
    drawn = try painter.draw(edit nodes, child, part)
    prove every x: Coordinate {
      every y: Coordinate {
        if square.has(x, y) and quadrant_at(square.level, x, y) == quadrant {
          part.has(x, y) and nodes.color(child, x, y) == (old nodes).color(before, x, y)
        }
      }
    }

    word = swap_child(word, quadrant, child, drawn)
  }

  proof pool.colors_of(nodes, word, square.level)
  if word == old_word { return before }

  node = try nodes.branch(word)
  proof pool.colors_of(nodes, word, square.level)
  node
}

// Removes the first quadrant from a set that has a bit for each.
inline fn take_quadrant(edit quadrants: u32) -> Quadrant {
  proved require 0 < quadrants < 16
  claim quadrants < old quadrants, has_bit32(old quadrants, result)
  claim every q: Quadrant {
    has_bit32(quadrants, q) == (q != result and has_bit32(old quadrants, q))
  }

  first = quadrants.trailing_zeros()
  quadrants &= quadrants - 1
  first
}

// This is quicker than `with_child`, where the old child is at hand.
inline fn swap_child(word: u64, quadrant: Quadrant, child: NodeId, new: NodeId) -> u64 {
  proved require pool.child_in(word, quadrant) == child
  claim every q in 0..4 {
    pool.child_in(result, q) == if q == quadrant { new } else { pool.child_in(word, q) }
  } by bits

  word ^ (u64(child ^ new) << (16 * quadrant))
}

// Paints the cells of a block that are in a mask.
pub inline fn paint_block(edit nodes: Pool, before: NodeId, cells: Block, mask: Block) -> NodeId? {
  proved require nodes.is_valid(), nodes.level_of(before) == block.level
  claim nodes.is_valid(), nodes.extends(old nodes)
  claim if result is some(after) {
    nodes.level_of(after) == block.level
      and (every x: Coordinate {
        every y: Coordinate {
          is_blend(nodes.color(after, x, y), (old nodes).color(before, x, y), cells, mask, x, y)
        }
      })
  }

  (new_leaves, masks) = (block.leaves_of(cells), block.leaves_of(mask))
  old_word = nodes.word(before)
  var old_leaves = [u64(0); 4], leaves = [u64(0); 4]
  for q in 0..4 { old_leaves[q] = nodes.word(pool.child_in(old_word, q)) }
  for q in 0..4 {
    leaves[q] = leaf.blend(old_leaves[q], new_leaves[q], masks[q])
  }

  proof colors_of_block(nodes, before, old_leaves)
  prove every x: Coordinate {
    every y: Coordinate {
      is_blend(color_among(leaves, x, y), color_among(old_leaves, x, y), cells, mask, x, y)
    }
  } by {
    prove color_among(masks, x, y) == block.color_in(mask, x % 8, y % 8)
    prove color_among(new_leaves, x, y) == block.color_in(cells, x % 8, y % 8)
  }

  replace_leaves(edit nodes, before, old_leaves, leaves)
}

inline fn replace_leaves(
  edit nodes: Pool,
  before: NodeId,
  old_leaves: [Leaf; 4],
  leaves: [Leaf; 4],
) -> NodeId? {
  proved require nodes.is_valid(), has_leaves(nodes, before, old_leaves)
  claim nodes.is_valid(), nodes.extends(old nodes)
  claim if result is some(after) { has_leaves(nodes, after, leaves) }
  claim if result is some(after) {
    every x: Coordinate {
      every y: Coordinate { nodes.color(after, x, y) == color_among(leaves, x, y) }
    }
  } by {
    if result is some(after) { colors_of_block(nodes, after, leaves) }
  }

  var changed: u32 = 0
  for q in 0..4 {
    changed |= if leaves[q] != old_leaves[q] { u32(1) << q } else { 0 }
  }

  prove changed < 16, every q: Quadrant { has_bit32(changed, q) == (leaves[q] != old_leaves[q]) }
  if changed == 0 { return before }

  // The four lookups' reads of memory overlap, even if a branch between them is mispredicted.
  for q in 0..4 { nodes.prefetch(leaves[q]) }
  var word = nodes.word(before)
  while changed != 0 {
    invariant nodes.is_valid(),
      nodes.extends(old nodes),
      changed < 16,
      nodes.has_parts(word, block.level)
    invariant every k: Quadrant {
      has_bit32(changed, k) or nodes.word(pool.child_in(word, k)) == leaves[k]
    }

    q = take_quadrant(edit changed)
    word = pool.with_child(word, q, try nodes.leaf(leaves[q]))
  }

  nodes.branch(word)
}
