// What's true of a pool partway through a sweep.
part of pool

// The pool is valid but for `groups_with_room`, and this many nodes are waiting to be freed.
spec fn Pool.is_sweeping(self, count: Int) -> Bool {
  @has_sound_nodes()
    and is_counted(@references, @words, @levels, @capacity)
    and @ready == 0
    and @ready_group == 0
    and @free_count == size_of(@free)
    and are_free(@free, @levels, @capacity)
    and are_garbage(@waiting, count, @references, @levels)
}

spec fn are_free(free: SlotSet, levels: Levels, capacity: Int) -> Bool {
  every id: NodeId {
    if 1 <= id <= capacity {
      has_slot(free, id) == (levels[id] == unused)
    } else {
      not has_slot(free, id) and levels[id] == unused
    }
  }
}

spec fn are_garbage(waiting: Stack, count: Int, references: Counts, levels: Levels) -> Bool {
  are_distinct(waiting, count)
    and (every i in 0..count { levels[waiting[i]] != unused and references[waiting[i]] == 0 })
}

spec fn are_distinct(ids: [NodeId], count: Int) -> Bool {
  0 <= count <= ids.size
    and (every j in 0..count {
      every i in 0..j { ids[i] != ids[j] }
    })
}

spec fn are_below(waiting: Stack, count: Int, limit: Int) -> Bool {
  count <= max_waiting and (every i in 0..count { waiting[i] < limit })
}

// How far up the stack a node of this level can be.
spec fn stack_limit(level: Int) -> Int { 2 * batch_size + (root_level - level) * 4 * batch_size }

spec fn are_shallow(waiting: Stack, count: Int, levels: Levels) -> Bool {
  count <= max_waiting and (every i in 0..count { i < stack_limit(levels[waiting[i]]) })
}

// A batch's children of this level would be within their limit, if they went on from `start`.
spec fn is_in_reach(level: Int, start: Int) -> Bool {
  leaf.level <= level < root_level and start + 4 * batch_size <= stack_limit(level)
}

spec fn starts_from(mask: u64, first: Int) -> Bool {
  0 <= first <= 64 and (every k in 0..64 { k >= first or not has_bit(mask, k) })
}

spec fn parents_among(words: Words, branches: Batch, count: Int, child: NodeId) -> Int {
  claim result >= 0

  if not (0 < count <= batch_size) { return 0 }
  parents_among(words, branches, count - 1, child)
    + Int(has_child(words[branches[count - 1]], child))
}

spec fn are_lost_parents(
  words: Words,
  before: Levels,
  after: Levels,
  branches: Batch,
  count: Int,
) -> Bool {
  every id: NodeId {
    parent_count(words, before, id)
      == parent_count(words, after, id) + parents_among(words, branches, count, id)
  }
}

spec fn distinct_child(word: u64, quadrant: Quadrant) -> NodeId {
  child = child_in(word, quadrant)
  is_repeat = (quadrant > 0 and child == child_in(word, 0))
    or (quadrant > 1 and child == child_in(word, 1))
    or (quadrant > 2 and child == child_in(word, 2))
  if is_repeat { no_node } else { child }
}

spec fn are_children(words: Words, branches: Batch, count: Int, children: Offspring) -> Bool {
  0 <= count <= batch_size
    and (every k in 0..4 * count { children[k] == distinct_child(words[branches[k / 4]], k % 4) })
}

spec fn occurrences(children: Offspring, count: Int, id: NodeId) -> Int {
  claim result >= 0

  if not (0 < count <= 4 * batch_size) { return 0 }
  occurrences(children, count - 1, id) + Int(children[count - 1] == id)
}

spec fn has_dropped(
  references: Counts,
  earlier: Counts,
  children: Offspring,
  count: Int,
  levels: Levels,
) -> Bool {
  every id: NodeId {
    if id != no_node {
      references[id] == earlier[id] - occurrences(children, count, id)
        and (leaf.level <= levels[id] < root_level or references[id] == earlier[id])
    }
  }
}

proof fn is_nobodys_child(words: Words, levels: Levels, id: NodeId) {
  require parent_count(words, levels, id) == 0
  claim every parent: NodeId {
    parent == no_node or not is_parent(words, levels, parent, id)
  } by {
    if parent != no_node { prove range_list(1, slot_count)[parent - 1] == parent }
  }
}

proof fn has_a_parent(words: Words, levels: Levels, parent: NodeId, quadrant: Quadrant) {
  require is_closed(words, levels), parent != no_node, levels[parent] > leaf.level
  claim parent_count(words, levels, child_in(words[parent], quadrant)) > 0
  claim levels[child_in(words[parent], quadrant)] == levels[parent] - 1,
    levels[parent] <= root_level

  child = child_in(words[parent], quadrant)
  prove has_child(words[parent], child)
  if parent_count(words, levels, child) == 0 { is_nobodys_child(words, levels, child) }
}

proof fn lists_each_child_once(
  words: Words,
  branches: Batch,
  count: Int,
  children: Offspring,
  id: NodeId,
) {
  require are_children(words, branches, count, children)
  claim id == no_node
    or occurrences(children, 4 * count, id) == parents_among(words, branches, count, id)

  if count > 0 {
    lists_each_child_once(words, branches, count - 1, children, id)
  }
}
