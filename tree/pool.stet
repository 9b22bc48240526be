// A fixed pool of quadtree nodes, in which each distinct square is stored once.
//
// A node is a level and one 64-bit word, which holds either a leaf's cells or the ids of four
// children. It never changes once it's made. Every node is looked up before it's made, so two
// squares look the same exactly when their ids are equal.
//
// A node that nothing reaches stays in the table, where it can be found and used again, until a
// sweep frees it. The sweep goes by reference counts, which are exact because a tree has no cycles.
// So its work depends on how much it frees. Marking all the live nodes instead would cost as much
// to free twenty nodes as to free them all, and a nearly full pool is swept on nearly every edit.
import ./leaf { Leaf }

pub type NodeId = u16

// A square at level n has 2^n cells on a side, and its children are at level n - 1.
pub const root_level = 20
pub type Level = Int where leaf.level <= it <= root_level

// In the order top left, top right, bottom left, bottom right.
pub type Children = [NodeId; 4]
pub type Quadrant = Int where 0 <= it < 4

// Each array has an entry for every u16, so looking up an id needs no range check.
const slot_count = 1 << 16

// This id ends a list, and is never given to a node.
pub const no_node: NodeId = 0

// The level of a slot that has no node in it.
const vacant: u8 = 0

// A blank square of each level is always in the pool.
pub const blank_count = root_level - leaf.level + 1
pub const max_capacity = slot_count - 1
pub type Capacity = Int where blank_count <= it <= max_capacity

pub type Pool {
  words: [u64; slot_count] = [0; slot_count],
  levels: [u8; slot_count] = [vacant; slot_count],

  // How many nodes have this one as a child, or for a root, how many holds it has. A parent counts
  // once even if it has the same child several times, which is why a u16 is enough.
  references: [u16; slot_count] = [0; slot_count],

  // A bit for each node that has been made or released since the last sweep. A node with no
  // references is always one of these.
  suspects: [u64; slot_count / 64] = [0; slot_count / 64],

  // The lookup table. Each bucket starts a list of the nodes that hash to it.
  buckets: [NodeId; slot_count] = [no_node; slot_count],

  // Links a node to the next in its bucket, and a free slot to the next free slot.
  next: [NodeId; slot_count] = [no_node; slot_count],
  first_free: NodeId = no_node,
  pub readonly used: Int = 0,
}

pub fn Pool.new(capacity: Capacity) -> Box<Pool> {
  var pool = Box.of(Pool {})
  pool.set_up(capacity)
  pool
}

fn Pool.set_up(edit self, capacity: Capacity) {
  // The slots are handed out in order at first, which gives the ids that `blank` expects.
  for id in 1..capacity { @next[id] = u16(id + 1) }
  @first_free = 1

  _ = @leaf(0)
  for level in leaf.level + 1..=root_level { _ = @branch(level, [blank(level - 1); 4]) }
  @hold(blank(root_level))
}

// Returns the square that has color 0 throughout.
pub inline fn blank(level: Level) -> NodeId { u16(level - leaf.level + 1) }

pub inline fn Pool.cells(self, id: NodeId) -> Leaf { @words[id] }

pub inline fn Pool.child(self, id: NodeId, quadrant: Quadrant) -> NodeId {
  u16.wrap(@words[id] >> (16 * quadrant))
}

pub inline fn Pool.children(self, id: NodeId) -> Children { unpack(@words[id]) }

inline fn unpack(word: u64) -> Children {
  [u16.wrap(word), u16.wrap(word >> 16), u16.wrap(word >> 32), u16.wrap(word >> 48)]
}

// Returns the node with these cells, or none if it's new and there's no room for it.
pub inline fn Pool.leaf(edit self, cells: Leaf) -> NodeId? {
  @find(leaf.level, cells) else @add(leaf.level, cells)
}

// Returns the node with these children, or none if it's new and there's no room for it.
pub inline fn Pool.branch(edit self, level: Level, children: Children) -> NodeId? {
  [a, b, c, d] = children
  word = u64(a) | (u64(b) << 16) | (u64(c) << 32) | (u64(d) << 48)
  @find(level, word) else @add_branch(level, word)
}

// Returns the node that's like `parent` apart from one child, or none if there's no room for it.
pub inline fn Pool.with_child(
  edit self,
  parent: NodeId,
  quadrant: Quadrant,
  child: NodeId,
) -> NodeId? {
  (level, shift) = (@levels[parent], 16 * quadrant)
  word = (@words[parent] & ~(u64(0xffff) << shift)) | (u64(child) << shift)

  // If the child has no parents, as when it has just been made, the lookup would find nothing.
  if @references[child] != 0 and @find(level, word) is some(existing) { return existing }
  @add_branch(level, word)
}

inline fn Pool.add_branch(edit self, level: Level, word: u64) -> NodeId? {
  id = try @add(level, word)
  each_distinct(unpack(word), child => { @references[child] += 1 })
  id
}

// Keeps a root, and all that it reaches, from being swept until it has been released.
pub inline fn Pool.hold(edit self, root: NodeId) { @references[root] += 1 }

pub inline fn Pool.release(edit self, root: NodeId) {
  @references[root] -= 1
  @suspect(root)
}

// Frees every node that no held root reaches. Any other id that the caller has is then invalid.
pub fn Pool.sweep(edit self) {
  for group in 0..@suspects.size {
    var bits = @suspects[group]
    if bits == 0 { continue }

    @suspects[group] = 0
    while bits != 0 {
      id = u16(64 * group + bits.trailing_zeros())
      bits &= bits - 1

      // It may have been freed already, along with a parent.
      if @references[id] == 0 and @levels[id] != vacant { @free(id) }
    }
  }
}

// Frees a node, and any of its descendants that nothing else refers to.
fn Pool.free(edit self, id: NodeId) {
  @remove_from_table(id)
  @next[id] = replace(edit @first_free, id)
  @used -= 1

  level = replace(edit @levels[id], vacant)
  if level == leaf.level { return }
  each_distinct(@children(id), child => {
    @references[child] -= 1

    // allow(may-not-terminate): a child is one level below its parent, and there are 19 levels.
    if @references[child] == 0 { @free(child) }
  })
}

inline fn Pool.remove_from_table(edit self, id: NodeId) {
  bucket = bucket_of(@words[id])
  var previous = @buckets[bucket]
  if previous == id {
    @buckets[bucket] = @next[id]
    return
  }

  while @next[previous] != id { previous = @next[previous] }
  @next[previous] = @next[id]
}

inline fn Pool.suspect(edit self, id: NodeId) { @suspects[id / 64] |= u64(1) << (id % 64) }

inline fn each_distinct(children: Children, visit: fn(NodeId)) {
  [a, b, c, d] = children
  visit(a)
  if b != a { visit(b) }
  if c != a and c != b { visit(c) }
  if d != a and d != b and d != c { visit(d) }
}

inline fn Pool.find(self, level: Level, word: u64) -> NodeId? {
  var id = @buckets[bucket_of(word)]
  while id != no_node {
    // A leaf's cells can have the same bits as a branch's children, so the level matters too.
    if @words[id] == word and @levels[id] == level { return id }
    id = @next[id]
  }

  none
}

inline fn Pool.add(edit self, level: Level, word: u64) -> NodeId? {
  id = @first_free
  if id == no_node { return none }
  @first_free = @next[id]
  @used += 1

  @words[id] = word
  @levels[id] = u8(level)
  @next[id] = replace(edit @buckets[bucket_of(word)], id)
  @suspect(id)
  id
}

// The factor is 2^64 over the golden ratio. The fold lets the word's top bits reach the whole hash.
inline fn bucket_of(word: u64) -> u16 {
  u16(((word ^ (word >> 29)) *% 0x9e37_79b9_7f4a_7c15) >> 48)
}
