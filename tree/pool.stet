// A fixed pool of quadtree nodes, in which each distinct square is stored once.
//
// A node is one 64-bit word, which holds either a leaf's cells or the ids of four children. It
// never changes once it's made. Every node is looked up before it's made, so two squares look the
// same exactly when their ids are equal.
//
// A node that nothing reaches stays in the table, where it can be found and used again, until a
// sweep frees it. The sweep goes by reference counts, which are exact because a tree has no cycles.
// So its work depends on how much it frees. Marking all the live nodes instead would cost as much
// to free twenty nodes as to free them all, and a nearly full pool is swept on nearly every edit.
import masks
import ./geometry { Coordinate, quadrant_at }
import ./leaf { Color, Leaf }
import ./lookup { Lookup }

part sweeping, proofs/colors, proofs/pool, proofs/sweeping

pub type NodeId = u16

// A square at level n has 2^n cells on a side, and its children are at level n - 1.
pub const root_level = 20
pub type Level = Int where leaf.level <= it <= root_level

// In the order top left, top right, bottom left, bottom right.
pub type Children = [NodeId; 4]
pub type Quadrant = Int where 0 <= it < 4

// Each array has an entry for every u16, so looking up an id needs no range check.
const slot_count = 1 << 16

// This id is never given to a node.
pub const no_node: NodeId = 0

// Slots are handed out and checked for garbage in groups of 64, which have a word in each bitmap.
const group_count = slot_count / 64
type Group = Int where 0 <= it < group_count
type GroupSet = [u64; group_count / 64]

type Words = [u64; slot_count]
type Counts = [u16; slot_count]
type SlotSet = [u64; group_count]

// Each node's level, or `unused` for a slot that has no node.
type Levels = [Int; slot_count]
pub const unused = 0

// A blank square of each level is always in the pool.
pub const blank_count = root_level - leaf.level + 1
pub const max_capacity = slot_count - 1
pub type Capacity = Int where blank_count <= it <= max_capacity

pub type Pool {
  words: Words = [0; slot_count],

  // How many nodes have this one as a child, or for a root, how many holds it has. A parent counts
  // once even if it has the same child several times, which is why a u16 is enough.
  references: Counts = [0; slot_count],

  // A large Box starts on a cache line, and so do the table's buckets while this comes next.
  table: Lookup = Lookup {},

  // A bit for each free slot, apart from those in `ready`, and how many there are.
  free: SlotSet = [0; group_count],
  free_count: Int = 0,

  // A bit for each word of `free` that isn't 0.
  groups_with_room: GroupSet = [0; group_count / 64],

  // The free slots of the group that's being handed out. The groups before it have none.
  ready: u64 = 0,
  ready_group: Group = 0,

  // A bit for each group in which a node has been made or released since the last sweep. A node
  // with no references is always in one of these.
  suspects: GroupSet = [0; group_count / 64],

  // A sweep's stack of nodes to free.
  waiting: Stack = [no_node; max_waiting],
  capacity: Capacity = max_capacity,
  levels: ProofOnly<Levels> = proof_only([unused; slot_count]),
}

pub fn Pool.new(capacity: Capacity) -> Box<Pool> {
  claim result.is_valid(), result.has_blank_root()
  claim every id: NodeId { result.holds(id) == Int(id == blank(root_level)) }

  var pool = Box.of(Pool {})

  // With a seed of its own, no image can be prepared whose squares collide. Ids don't depend on it.
  pool.table.seed = u64(Random.below(Int.max_value()))
  pool.free_slots(capacity)
  pool.add_blanks()
  pool
}

fn Pool.free_slots(edit self, capacity: Capacity) {
  proved require @is_zeroed()
  claim @is_valid(), every id: NodeId { @level_of(id) == unused }

  for group in 0..capacity / 64 + 1 { @free[group] = bits_up_to(capacity - 64 * group) }

  proof lookup.starts_valid(@table)
  @free[0] &= ~1
  (@capacity, @free_count) = (capacity, @free.sum(word => word.count_ones()))
  @groups_with_room = groups_in(@free)

  // Slots that aren't to be used have a reference, so that a sweep doesn't take them for garbage.
  @references[no_node] = 1
  for id in capacity + 1..slot_count { @references[id] = 1 }

  prove every id: NodeId { parent_count(@words, @levels, id) == 0 } by {
    has_no_parent(@words, @levels, id)
  }
}

inline fn bits_up_to(last: Size) -> u64 {
  claim every k in 0..64 { has_bit(result, k) == (k <= last) } by bits

  u64.max_value() >> max(63 - last, 0)
}

fn Pool.add_blanks(edit self) {
  proved require @is_valid(), every id: NodeId { @holds(id) == 0 }
  claim @is_valid(), @has_blank_root()
  claim every id: NodeId { @holds(id) == Int(id == blank(root_level)) }

  // The slots are handed out in order, which gives the ids that `blank` expects.
  for level in leaf.level..root_level + 1 {
    invariant level == leaf.level or @is_solid(blank(level - 1), 0)
    invariant level == leaf.level or @level_of(blank(level - 1)) == level - 1

    node = if level == leaf.level { @leaf(0) } else { @branch(pack([blank(level - 1); 4])) }
    if node != blank(level) { panic("a new pool hands out its slots in order") }
    proof colors_of(self, @word(blank(level)), level)
  }

  @hold(blank(root_level))
}

// Returns the square that has color 0 throughout.
pub inline fn blank(level: Level) -> NodeId { u16(level - leaf.level + 1) }

// Returns how many more nodes can be made before a sweep.
pub inline fn Pool.room(self) -> Int { @free_count + @ready.count_ones() }

pub inline fn Pool.used(self) -> Int { @capacity - @room() }

pub inline fn Pool.word(self, id: NodeId) -> u64 { @words[id] }

pub inline fn Pool.child(self, id: NodeId, quadrant: Quadrant) -> NodeId {
  child_in(@words[id], quadrant)
}

pub inline fn Pool.children(self, id: NodeId) -> Children { unpack(@words[id]) }

pub inline fn child_in(word: u64, quadrant: Quadrant) -> NodeId {
  u16.wrap(word >> (16 * quadrant))
}

pub inline fn with_child(word: u64, quadrant: Quadrant, child: NodeId) -> u64 {
  claim every q in 0..4 {
    child_in(result, q) == if q == quadrant { child } else { child_in(word, q) }
  } by bits

  (word & ~(u64(0xffff) << (16 * quadrant))) | (u64(child) << (16 * quadrant))
}

pub inline fn pack(children: Children) -> u64 {
  claim every q in 0..4 { child_in(result, q) == children[q] }

  [a, b, c, d] = children
  u64(a) | (u64(b) << 16) | (u64(c) << 32) | (u64(d) << 48)
}

inline fn unpack(word: u64) -> Children {
  claim every q in 0..4 { result[q] == child_in(word, q) }

  [u16.wrap(word), u16.wrap(word >> 16), u16.wrap(word >> 32), u16.wrap(word >> 48)]
}

// Starts to fetch the part of the table that a lookup of this word will need.
pub inline fn Pool.prefetch(self, word: u64) { @table.prefetch(word) }

// Returns the node with these cells, or none if it's new and there's no room for it.
pub inline fn Pool.leaf(edit self, cells: Leaf) -> NodeId? {
  proved require @is_valid()
  claim @is_valid(), @room() >= (old self).room() - 1
  claim @extends(old self) by { same_words_same_colors(self, old self) }
  claim if result is some(id) {
    @level_of(id) == leaf.level and @word(id) == cells
  } else {
    (old self).room() == 0
  }

  key = lookup.key_of(@table.seed, cells, is_leaf: true)
  @find(key, cells, proof_only(leaf.level)) else @add(key, cells, proof_only(leaf.level))
}

// Returns the node with these packed children, or none if it's new and there's no room for it.
pub inline fn Pool.branch(edit self, word: u64) -> NodeId? {
  spec level = (old self).level_of(child_in(word, 0)) + 1

  proved require @is_valid(), leaf.level < level <= root_level, @has_parts(word, level)
  claim @is_valid(), @room() >= (old self).room() - 1
  claim @extends(old self) by { same_words_same_colors(self, old self) }
  claim if result is some(id) {
    @level_of(id) == level and @word(id) == word
  } else {
    (old self).room() == 0
  }

  key = lookup.key_of(@table.seed, word, is_leaf: false)
  if @find(key, word, proof_only(level)) is some(existing) { return existing }

  id = try @add(key, word, proof_only(level))
  count_parent(edit @references, word)
  id
}

inline fn count_parent(edit references: Counts, word: u64) {
  claim every id: NodeId {
    references[id] == (old references)[id] + Int(has_child(word, id))
  }

  // All four counts are read before any is written, so a child that's repeated counts once.
  [a, b, c, d] = unpack(word)
  counts = [Int(references[a]), Int(references[b]), Int(references[c]), Int(references[d])]
  references[a] = u16(counts[0] + 1)
  references[b] = u16(counts[1] + 1)
  references[c] = u16(counts[2] + 1)
  references[d] = u16(counts[3] + 1)
}

inline fn Pool.find(self, key: lookup.Key, word: u64, level: ProofOnly<Level>) -> NodeId? {
  proved require @is_valid(), key == key_at(@table.seed, word, level), @has_parts(word, level)
  claim if result is some(id) {
    @levels[id] == level and @words[id] == word
  } else {
    @lacks(word, level)
  }

  @table.find(key, id => @words[id] == word)
}

// Stores a new node. It's left to the caller to count it as a parent.
inline fn Pool.add(edit self, key: lookup.Key, word: u64, level: ProofOnly<Level>) -> NodeId? {
  proved require @is_valid(),
    key == key_at(@table.seed, word, level),
    @has_parts(word, level),
    @lacks(word, level)
  claim @has_sound_nodes(), @knows_free_slots(), @room() >= (old self).room() - 1
  claim @references == old @references, @capacity == old @capacity, @has_words_of(old self)
  claim if result is some(id) {
    (old @levels)[id] == unused
      and @references[id] == 0
      and @words[id] == word
      and @levels == with_level(old @levels, id, level)
  } else {
    identical(self, old self) and @room() == 0
  }

  claim if result is not none {
    every id: NodeId {
      parent_count(@words, @levels, id)
        == parent_count(old @words, old @levels, id)
          + Int(level > leaf.level and has_child(word, id))
    }
  }

  id = try @take_slot()
  proof has_no_parent(@words, @levels, id)
  @words[id] = word
  @table.insert(key, id)
  @levels = proof_only(with_level(@levels, id, level))
  prove every child: NodeId {
    parent_count(@words, @levels, child)
      == parent_count(old @words, old @levels, child)
        + Int(level > leaf.level and has_child(word, child))
  } by {
    one_parent_differs(old @words, old @levels, @words, @levels, id, child)
  }

  prove is_indexed(@table, @words, @levels)
  prove is_closed(@words, @levels)
  prove is_distinct(@words, @levels)
  id
}

inline fn Pool.take_slot(edit self) -> NodeId? {
  proved require @has_sound_slots()
  claim @has_sound_slots(), @has_contents_of(old self)
  claim if result is some(id) {
    (old self).is_free(id)
      and @room() == (old self).room() - 1
      and (every other: NodeId {
        @is_free(other) == (other != id and (old self).is_free(other))
      })
  } else {
    identical(self, old self) and @room() == 0
  }

  if @ready == 0 and not @open_next_group() { return none }

  u16(64 * @ready_group + take_first_bit(edit @ready))
}

// Returns false if there are no free slots.
simd fn Pool.open_next_group(edit self) -> Bool {
  proved require @has_sound_slots(), @ready == 0
  claim @has_sound_slots(), @has_contents_of(old self), @room() == (old self).room()
  claim every id: NodeId { @is_free(id) == (old self).is_free(id) }
  claim if result { @ready != 0 } else { identical(self, old self) and @room() == 0 }
  claim never panics

  if @free_count == 0 { return false }

  spec open = group_with_room(@free)
  var i = @ready_group / 64
  while @groups_with_room[i] == 0 {
    invariant 0 <= i <= open / 64
    invariant every group: Group { group / 64 >= i or @free[group] == 0 }

    i += 1
  }

  @ready_group = 64 * i + take_first_bit(edit @groups_with_room[i])
  @ready = replace(edit @free[@ready_group], 0)
  @free_count -= @ready.count_ones()
  suspect(edit @suspects, @ready_group)
  true
}

// Clears a mask's lowest bit, and returns its position.
inline fn take_first_bit(edit mask: u64) -> Int {
  proved require mask != 0
  claim 0 <= result < 64,
    has_bit(old mask, result),
    mask.count_ones() == (old mask).count_ones() - 1
  claim every k in 0..64 { has_bit(old mask, k) == (k == result or has_bit(mask, k)) }
  claim every k in 0..64 { k > result or not has_bit(mask, k) }

  first = mask.trailing_zeros()
  mask = masks.clear_first_set_bit(mask)
  first
}

// Keeps a root, and all that it reaches, from being swept until it has been released.
pub inline fn Pool.hold(edit self, root: NodeId) {
  proved require @is_valid(), @level_of(root) == root_level
  claim @is_valid(), @room() == (old self).room()
  claim @keeps_nodes_of(old self)
  claim every id: NodeId { @holds(id) == (old self).holds(id) + Int(id == root) }

  @references[root] += 1
}

pub inline fn Pool.holds_on(self, root: NodeId) -> Int {
  claim if @level_of(root) == root_level { result == @holds(root) }

  @references[root]
}

pub inline fn Pool.release(edit self, root: NodeId) {
  proved require @is_valid(), @holds(root) > 0
  claim @is_valid(), @room() == (old self).room()
  claim @keeps_nodes_of(old self)
  claim every id: NodeId { @holds(id) == (old self).holds(id) - Int(id == root) }

  @references[root] -= 1
  suspect(edit @suspects, root / 64)
}

inline fn suspect(edit suspects: GroupSet, group: Group) {
  suspects[group / 64] |= u64(1) << (group % 64)
}

// Returns the groups that have any of these slots.
simd fn groups_in(slots: SlotSet) -> GroupSet {
  claim summarizes(result, slots)

  var groups: GroupSet = [0; group_count / 64]
  for i in 0..groups.size { groups[i] = masks.bitmask_x64(k => slots[64 * i + k] != 0) }

  groups
}
