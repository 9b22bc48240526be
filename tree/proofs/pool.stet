// What's always true of a pool, between one call and the next.
part of pool

pub spec fn Pool.level_of(self, id: NodeId) -> Int { @levels[id] }

// Only a root can be held.
pub spec fn Pool.holds(self, id: NodeId) -> Int {
  opaque

  claim result >= 0, result == 0 or @level_of(id) == root_level

  if @levels[id] == root_level { @references[id] } else { 0 }
}

// A node of this level could have this word: it's a leaf, or its children are in the pool.
pub spec fn Pool.has_parts(self, word: u64, level: Int) -> Bool { has_parts(@levels, word, level) }

spec fn Pool.has_words_of(self, other: Pool) -> Bool {
  every id: NodeId {
    if other.level_of(id) != unused {
      @level_of(id) == other.level_of(id) and @word(id) == other.word(id)
    }
  }
}

// This pool has all of the other's nodes, and the same holds.
spec fn Pool.includes(self, other: Pool) -> Bool {
  @has_words_of(other) and (every id: NodeId { @holds(id) == other.holds(id) })
}

pub spec fn Pool.is_valid(self) -> Bool {
  opaque
  @has_sound_nodes() and @knows_free_slots() and is_counted(@references, @words, @levels, @capacity)
}

spec fn Pool.has_sound_nodes(self) -> Bool { are_sound(@table, @words, @levels) }

spec fn are_sound(table: Lookup, words: Words, levels: Levels) -> Bool {
  table.is_valid()
    and is_indexed(table, words, levels)
    and is_closed(words, levels)
    and is_distinct(words, levels)
}

// The table has each node under its key, and nothing else.
spec fn is_indexed(table: Lookup, words: Words, levels: Levels) -> Bool {
  every id: NodeId {
    if levels[id] == unused {
      not table.has_id(id)
    } else {
      table.entries[id].key == key_at(table.seed, words[id], levels[id])
    }
  }
}

spec fn key_at(seed: u64, word: u64, level: Int) -> lookup.Key {
  opaque

  claim result.home == lookup.home_of(seed, word),
    result.tag != 0,
    (result.tag & 1 == 1) == (level != leaf.level)

  lookup.key_of(seed, word, level == leaf.level)
}

// Every branch's children are in the pool, one level down.
spec fn is_closed(words: Words, levels: Levels) -> Bool {
  every id: NodeId {
    levels[id] == unused or has_parts(levels, words[id], levels[id])
  }
}

spec fn has_parts(levels: Levels, word: u64, level: Int) -> Bool {
  level == leaf.level
    or (leaf.level < level <= root_level
      and (every q: Quadrant { levels[child_in(word, q)] == level - 1 }))
}

// No two nodes of one level have the same word.
spec fn is_distinct(words: Words, levels: Levels) -> Bool {
  opaque
  every a: NodeId {
    every b: NodeId {
      a == b or levels[a] == unused or levels[a] != levels[b] or words[a] != words[b]
    }
  }
}

spec fn Pool.lacks(self, word: u64, level: Int) -> Bool {
  every id: NodeId { @levels[id] != level or @words[id] != word }
}

// Each count of references is exact, apart from a root's, which counts its holds.
spec fn is_counted(references: Counts, words: Words, levels: Levels, capacity: Int) -> Bool {
  every id: NodeId {
    if 1 <= id <= capacity {
      levels[id] == root_level or references[id] == parent_count(words, levels, id)
    } else {
      references[id] > 0
    }
  }
}

spec fn has_child(word: u64, id: NodeId) -> Bool {
  child_in(word, 0) == id
    or child_in(word, 1) == id
    or child_in(word, 2) == id
    or child_in(word, 3) == id
}

spec fn is_parent(words: Words, levels: Levels, parent: Int, child: NodeId) -> Bool {
  0 <= parent < slot_count and levels[parent] > leaf.level and has_child(words[parent], child)
}

spec fn parent_count(words: Words, levels: Levels, child: NodeId) -> Int {
  opaque

  claim 0 <= result < slot_count

  range_list(1, slot_count).count(parent => is_parent(words, levels, parent, child))
}

// A slot is free exactly when it's within the capacity and has no node.
spec fn Pool.knows_free_slots(self) -> Bool {
  @has_sound_slots()
    and (every id: NodeId {
      if 1 <= id <= @capacity {
        @is_free(id) == (@levels[id] == unused)
      } else {
        not @is_free(id) and @levels[id] == unused
      }
    })
}

spec fn Pool.is_free(self, id: NodeId) -> Bool {
  has_slot(@free, id) or (id / 64 == @ready_group and has_bit(@ready, id % 64))
}

// The count and the summaries of the free slots agree with their bits.
spec fn Pool.has_sound_slots(self) -> Bool {
  @free_count == size_of(@free)
    and summarizes(@groups_with_room, @free)
    and (every group: Group { group >= @ready_group or @free[group] == 0 })
    and (@ready == 0 or @free[@ready_group] == 0)
}

spec fn has_slot(slots: SlotSet, id: NodeId) -> Bool { has_bit(slots[id / 64], id % 64) }

spec fn has_group(groups: GroupSet, group: Group) -> Bool {
  has_bit(groups[group / 64], group % 64)
}

spec fn size_of(slots: SlotSet) -> Int {
  claim 0 <= result <= slot_count

  slots.sum(word => word.count_ones())
}

spec fn summarizes(groups: GroupSet, slots: SlotSet) -> Bool {
  every group: Group { has_group(groups, group) == (slots[group] != 0) }
}

spec fn group_with_room(slots: SlotSet) -> Group {
  opaque

  claim size_of(slots) == 0 or slots[result] != 0

  slots.find_where(word => word != 0) else 0
}

// The two differ only in which slots they have ready or free.
spec fn Pool.has_contents_of(self, other: Pool) -> Bool {
  identical(@words, other.words)
    and identical(@levels, other.levels)
    and identical(@table, other.table)
    and identical(@references, other.references)
    and @capacity == other.capacity
}

spec fn Pool.is_zeroed(self) -> Bool {
  @table.is_zeroed()
    and @ready == 0
    and @ready_group == 0
    and (every group: Group { @free[group] == 0 })
    and (every id: NodeId { @levels[id] == unused and @references[id] == 0 })
}

spec fn with_level(levels: Levels, id: NodeId, level: Int) -> Levels {
  require 0 <= level <= root_level

  var changed = levels
  changed[id] = level
  changed
}

proof fn has_no_parent(words: Words, levels: Levels, id: NodeId) {
  require is_closed(words, levels), levels[id] == unused or levels[id] == root_level
  claim parent_count(words, levels, id) == 0
}

proof fn one_parent_differs(
  words: Words,
  levels: Levels,
  new_words: Words,
  new_levels: Levels,
  id: NodeId,
  child: NodeId,
) {
  require id != no_node
  require every other: NodeId {
    other == id or (words[other] == new_words[other] and levels[other] == new_levels[other])
  }

  claim parent_count(new_words, new_levels, child)
      - Int(is_parent(new_words, new_levels, id, child))
    == parent_count(words, levels, child) - Int(is_parent(words, levels, id, child))

  count_differs_at(
    range_list(1, slot_count),
    id - 1,
    parent => is_parent(words, levels, parent, child),
    parent => is_parent(new_words, new_levels, parent, child),
  )
}
