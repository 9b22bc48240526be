// Frees the nodes that nothing refers to.
part of pool

// A sweep frees this many nodes at a time, so that their reads of memory overlap.
const batch_size = 64

// The sweep starts on fewer than two batches of nodes. Each of the 18 generations below those has
// no more than one batch's children waiting, since the youngest are freed first.
const max_waiting = 2 * batch_size + 18 * 4 * batch_size

// Frees every node that no held root reaches. Any other id that the caller has is then invalid.
pub simd fn Pool.sweep(edit self) {
  @free[@ready_group] |= @ready
  @free_count += @ready.count_ones()
  (@ready, @ready_group) = (0, 0)

  var count = 0
  for i in 0..@suspects.size {
    each_bit(replace(edit @suspects[i], 0), bit => {
      group: Group = 64 * i + bit
      unreferenced = masks.bitmask_x64(k => @references[64 * group + k] == 0)
      each_bit(unreferenced & ~@free[group], k => {
        @waiting[count] = u16(64 * group + k)
        count += 1
      })

      if count >= batch_size { @free_waiting(replace(edit count, 0)) }
    })
  }

  @free_waiting(count)
  @groups_with_room = groups_in(@free)
}

// Frees the first nodes in `waiting`, and any of their descendants that nothing else refers to.
// Which nodes are branches and which children die can't be predicted, so each is written to a list
// regardless, and the list only grows if it belongs there.
simd fn Pool.free_waiting(edit self, first_count: Size) {
  var count = first_count, branches = [no_node; batch_size], children = [no_node; 4 * batch_size]
  while count > 0 {
    size = min(count, batch_size)
    count -= size
    @free_count += size

    batch = @waiting[count..count + size]
    for id in batch {
      @table.prefetch(@words[id])
      @free[id / 64] |= u64(1) << (id % 64)
    }

    var branch_count = 0
    for id in batch {
      branches[branch_count] = id
      branch_count += Int(@table.remove(@words[id], id))
    }

    for i in 0..branch_count by 4 {
      var words = [u64(0); 4], ids = [no_node; 16]
      for k in 0..4 { words[k] = @words[branches[i + k]] }
      for k in 0..16 { ids[k] = u16.wrap(words[k / 4] >> (16 * (k % 4))) }
      distinct = without_repeats(ids)
      for k in 0..16 { children[4 * i + k] = distinct[k] }
    }

    // The repeats count down from here, and never reach 0.
    @references[no_node] = 4 * batch_size
    edit dead = @waiting[count..count + 4 * branch_count]
    var dead_count = 0
    for child in children[..4 * branch_count] {
      remaining = Int(@references[child]) - 1
      @references[child] = u16(remaining)
      dead[dead_count] = child
      dead_count += Int(remaining == 0)
    }

    count += dead_count
  }
}

// Takes four branches' children, and replaces each that's like an earlier sibling with `no_node`.
inline fn without_repeats(ids: [NodeId; 16]) -> [NodeId; 16] {
  var distinct = copy ids
  for back in 1..4 {
    var earlier = [no_node; 16]
    for k in 0..16 {
      earlier[k] = if k % 4 >= back { ids[k - back] } else { no_node }
    }

    for k in 0..16 {
      distinct[k] = if ids[k] == earlier[k] { no_node } else { distinct[k] }
    }
  }

  distinct
}

inline fn each_bit(mask: u64, visit: fn(Int)) {
  var rest = mask
  while rest != 0 {
    visit(rest.trailing_zeros())
    rest = masks.clear_first_set_bit(rest)
  }
}
