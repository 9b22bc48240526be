// Frees the nodes that nothing refers to.
part of pool

// A sweep frees this many nodes at a time, so that their reads of memory overlap.
const batch_size = 64

// The sweep starts on fewer than two batches of nodes. Each of the 18 generations below those has
// no more than one batch's children waiting, since the youngest are freed first.
const max_waiting = 2 * batch_size + 18 * 4 * batch_size

type Stack = [NodeId; max_waiting]
type Batch = [NodeId; batch_size]
type Offspring = [NodeId; 4 * batch_size]

// Frees every node that no held root reaches. Any other id that the caller has is then invalid.
pub simd fn Pool.sweep(edit self) {
  proved require @is_valid()

  // Each root keeps its holds, and each node that's left is as it was and still has its children.
  claim @is_valid(), (old self).extends(self) by { same_words_same_colors(old self, self) }

  // Above all, the stack never overflows.
  claim never panics

  @put_back_ready()
  var count: Size = 0
  for i in 0..@suspects.size {
    invariant @is_sweeping(count), (old self).includes(self)
    invariant count < batch_size, are_below(@waiting, count, 64 * 64 * i)

    var groups = replace(edit @suspects[i], 0)
    spec var next = 0
    while groups != 0 {
      invariant @is_sweeping(count), (old self).includes(self), starts_from(groups, next)
      invariant count < batch_size, are_below(@waiting, count, 64 * (64 * i + next))

      bit = take_first_bit(edit groups)
      spec next = bit + 1
      count = @find_garbage(64 * i + bit, count)
      if count >= batch_size { @free_waiting(replace(edit count, 0)) }
    }
  }

  @free_waiting(count)
  @groups_with_room = groups_in(@free)
}

inline fn Pool.put_back_ready(edit self) {
  proved require @is_valid()
  claim @is_sweeping(0), (old self).includes(self)
  claim never panics

  prove @free[@ready_group] | @ready == if @ready == 0 { @free[@ready_group] } else { @ready }
  @free[@ready_group] |= @ready
  @free_count += @ready.count_ones()
  (@ready, @ready_group) = (0, 0)
  prove every id: NodeId { has_slot(@free, id) == (old self).is_free(id) }
}

// Adds a group's unreferenced nodes to those that are waiting, and returns how many that makes.
inline fn Pool.find_garbage(edit self, group: Group, first_count: Size) -> Size {
  proved require @is_sweeping(first_count),
    first_count < batch_size,
    are_below(@waiting, first_count, 64 * group)
  claim @is_sweeping(result), (old self).includes(self)
  claim result < 2 * batch_size, are_below(@waiting, result, 64 * (group + 1))
  claim never panics

  var garbage = unreferenced_in(@references, group, @free[group]), count = first_count
  spec var next = 0
  while garbage != 0 {
    invariant starts_from(garbage, next), count <= first_count + next
    invariant every k in 0..64 {
      if has_bit(garbage, k) {
        @references[64 * group + k] == 0 and not has_bit(@free[group], k)
      }
    }

    invariant are_garbage(@waiting, count, @references, @levels),
      are_below(@waiting, count, 64 * group + next)

    bit = take_first_bit(edit garbage)
    spec next = bit + 1
    @waiting[count] = u16(64 * group + bit)
    count += 1
  }

  count
}

inline fn unreferenced_in(references: Counts, group: Group, free: u64) -> u64 {
  claim every k in 0..64 {
    has_bit(result, k) == (references[64 * group + k] == 0 and not has_bit(free, k))
  }

  masks.bitmask_x64(k => references[64 * group + k] == 0) & ~free
}

// Frees the first nodes in `waiting`, and any of their descendants that nothing else refers to.
simd fn Pool.free_waiting(edit self, first_count: Size) {
  proved require @is_sweeping(first_count), first_count <= 2 * batch_size
  claim @is_sweeping(0), (old self).includes(self)
  claim never panics

  var count = first_count, branches = [no_node; batch_size], children = [no_node; 4 * batch_size]
  while count > 0 {
    // A node's level limits how far up the stack it can be, which is what bounds the stack.
    invariant @is_sweeping(count), (old self).includes(self), are_shallow(@waiting, count, @levels)

    count = @free_batch(count, edit branches, edit children)
  }
}

// Replaces the last batch of waiting nodes with the children that die, and returns the new count.
// Which nodes are branches and which children die can't be predicted, so each is written to a list
// regardless, and the list only grows if it belongs there.
inline fn Pool.free_batch(
  edit self,
  count: Size,
  edit branches: Batch,
  edit children: Offspring,
) -> Size {
  proved require count > 0, @is_sweeping(count), are_shallow(@waiting, count, @levels)
  claim @is_sweeping(result), (old self).includes(self), are_shallow(@waiting, result, @levels)
  claim never panics

  start = count - min(count, batch_size)
  batch = @waiting[start..count]
  prove every id in batch {
    @levels[id] != unused
      and @references[id] == 0
      and 1 <= id <= @capacity
      and start < stack_limit(@levels[id])
  }

  prove every id in batch { parent_count(@words, @levels, id) == 0 } by {
    if @levels[id] == root_level { has_no_parent(@words, @levels, id) }
  }

  @free_count += batch.size
  mark_free(edit @free, @table, @words, batch)
  branch_count = remove_nodes(edit @table, edit @levels, @words, batch, edit branches)
  prove are_free(@free, @levels, @capacity)
  prove every id: NodeId {
    @levels[id] == (old @levels)[id] or (@levels[id] == unused and @references[id] == 0)
  }

  list_children(@words, branches, branch_count, edit children)
  prove every k in 0..4 * branch_count {
    children[k] == no_node or is_in_reach(@levels[children[k]], start)
  } by {
    has_a_parent(@words, old @levels, branches[k / 4], k % 4)
  }

  prove every id: NodeId {
    id == no_node
      or occurrences(children, 4 * branch_count, id)
        == parents_among(@words, branches, branch_count, id)
  } by {
    lists_each_child_once(@words, branches, branch_count, children, id)
  }

  prove branch_count == 0 or (batch.has(branches[0]) and start + 4 * batch_size <= max_waiting)

  end = drop_references(edit @references, children, 4 * branch_count, edit @waiting, start, @levels)
  prove is_counted(@references, @words, @levels, @capacity)
  end
}

inline fn mark_free(edit free: SlotSet, table: Lookup, words: Words, batch: [NodeId]) {
  proved require are_distinct(batch, batch.size), every id in batch { not has_slot(free, id) }
  claim size_of(free) == size_of(old free) + batch.size
  claim every id: NodeId {
    has_slot(free, id) == (has_slot(old free, id) or batch.has(id))
  }

  for i, id in batch {
    invariant size_of(free) == size_of(old free) + i
    invariant every other: NodeId {
      has_slot(free, other) == (has_slot(old free, other) or batch[..i].has(other))
    }

    table.prefetch(words[id])
    add_slot(edit free, id)
  }
}

inline fn add_slot(edit slots: SlotSet, id: NodeId) {
  proved require not has_slot(slots, id)
  claim size_of(slots) == size_of(old slots) + 1
  claim every other: NodeId {
    has_slot(slots, other) == (other == id or has_slot(old slots, other))
  }

  slots[id / 64] |= u64(1) << (id % 64)
}

// Takes nodes out of the table, lists those that were branches, and returns how many were.
inline fn remove_nodes(
  edit table: Lookup,
  edit levels: ProofOnly<Levels>,
  words: Words,
  batch: [NodeId],
  edit branches: Batch,
) -> Size {
  proved require are_sound(table, words, levels),
    batch.size <= batch_size,
    are_distinct(batch, batch.size)
  proved require every id in batch {
    levels[id] != unused and parent_count(words, levels, id) == 0
  }

  proved require levels[no_node] == unused
  claim are_sound(table, words, levels), result <= batch.size
  claim every id: NodeId {
    levels[id] == if batch.has(id) { unused } else { (old levels)[id] }
  }

  claim every k in 0..result {
    batch.has(branches[k]) and (old levels)[branches[k]] > leaf.level
  }

  claim are_lost_parents(words, old levels, levels, branches, result)
  claim never panics

  var count: Size = 0
  for i, id in batch {
    invariant every other: NodeId {
      levels[other] == if batch[..i].has(other) { unused } else { (old levels)[other] }
    }

    invariant are_lost_parents(words, old levels, levels, branches, count)

    spec earlier = branches
    branches[count] = id
    prove every child: NodeId {
      parents_among(words, branches, count, child) == parents_among(words, earlier, count, child)
    }

    prove levels[id] == (old levels)[id]
    count += Int(remove_node(edit table, edit levels, words, id))
  }

  count
}

// Returns whether the node was a branch.
inline fn remove_node(
  edit table: Lookup,
  edit levels: ProofOnly<Levels>,
  words: Words,
  id: NodeId,
) -> Bool {
  proved require are_sound(table, words, levels), levels[no_node] == unused
  proved require levels[id] != unused, parent_count(words, levels, id) == 0
  claim are_sound(table, words, levels), levels == with_level(old levels, id, unused)
  claim result == ((old levels)[id] > leaf.level)
  claim every child: NodeId {
    parent_count(words, levels, child)
      == parent_count(words, old levels, child) - Int(result and has_child(words[id], child))
  } by {
    one_parent_differs(words, old levels, words, levels, id, child)
  }

  claim never panics

  proof is_nobodys_child(words, levels, id)
  levels = proof_only(with_level(levels, id, unused))
  table.remove(words[id], id)
}

inline fn list_children(words: Words, branches: Batch, count: Size, edit children: Offspring) {
  proved require count <= batch_size
  claim are_children(words, branches, count, children)
  claim never panics

  for four in 0..(count + 3) / 4 {
    var parents = [u64(0); 4]
    for k in 0..4 { parents[k] = words[branches[4 * four + k]] }
    distinct = distinct_children(parents)
    for k in 0..16 { children[16 * four + k] = distinct[k] }
  }
}

// Returns four branches' children, with `no_node` for each that's like an earlier sibling.
inline fn distinct_children(words: [u64; 4]) -> [NodeId; 16] {
  claim every k in 0..16 { result[k] == distinct_child(words[k / 4], k % 4) }

  var ids = [no_node; 16]
  for k in 0..16 { ids[k] = child_in(words[k / 4], k % 4) }
  var distinct = copy ids
  blank_repeats(ids, 1, edit distinct)
  blank_repeats(ids, 2, edit distinct)
  blank_repeats(ids, 3, edit distinct)
  distinct
}

inline fn blank_repeats(ids: [NodeId; 16], back: Quadrant, edit distinct: [NodeId; 16]) {
  claim every k in 0..16 {
    distinct[k]
      == if ids[k] == (if k % 4 >= back { ids[k - back] } else { no_node }) {
        no_node
      } else {
        (old distinct)[k]
      }
  }

  var earlier = [no_node; 16]
  for k in 0..16 {
    earlier[k] = if k % 4 >= back { ids[k - back] } else { no_node }
  }

  for k in 0..16 {
    distinct[k] = if ids[k] == earlier[k] { no_node } else { distinct[k] }
  }
}

// Takes a reference from each child. Those left with none go on the stack, whose new size is
// returned.
inline fn drop_references(
  edit references: Counts,
  children: Offspring,
  count: Size,
  edit waiting: Stack,
  start: Size,
  levels: ProofOnly<Levels>,
) -> Size {
  proved require count <= 4 * batch_size, start + count <= max_waiting, levels[no_node] == unused
  proved require are_garbage(waiting, start, references, levels),
    are_shallow(waiting, start, levels)
  proved require every k in 0..count {
    children[k] == no_node or is_in_reach(levels[children[k]], start)
  }

  proved require every id: NodeId {
    id == no_node
      or levels[id] == unused
      or levels[id] == root_level
      or references[id] >= occurrences(children, count, id)
  }

  claim are_garbage(waiting, result, references, levels), are_shallow(waiting, result, levels)
  claim references[no_node] > 0, has_dropped(references, old references, children, count, levels)
  claim never panics

  // The repeats count down from here, and never reach 0.
  references[no_node] = 4 * batch_size + 1
  var end = start
  for i, child in children[..count] {
    invariant start <= end <= start + i, references[no_node] > 4 * batch_size - i
    invariant has_dropped(references, old references, children, i, levels)

    remaining = Int(references[child]) - 1
    references[child] = u16(remaining)
    waiting[end] = child
    end += Int(remaining == 0)
  }

  end
}
