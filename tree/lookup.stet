// The pool's lookup table, which finds a node's id from its word.
//
// Entries are kept in buckets of 20. Each has a tag of one byte from its hash, so one vector
// comparison searches a bucket, and the pool's words are seldom read except to confirm a match. An
// entry whose bucket is full goes in the next one that has room.
import masks

// With every node in use, a bucket has 13 entries on average.
pub const bucket_count = 5070
const bucket_size = 20

type Bucket = Int where 0 <= it < bucket_count

// A leaf's cells can have the same bits as a branch's children, so they're told apart by their
// tags. A leaf's is even, and a branch's is odd.
const vacant: u8 = 0

// A bucket fills one cache line. It starts with its tags, and ends with its ids. Between them is
// a count of the entries that had to go past it, since a search can stop where none has.
pub type Line = [u8; 64]
const passed_at = bucket_size
const ids_at = 64 - 2 * bucket_size
const all_slots: u32 = (1 << bucket_size) - 1

// This is `data` so that the pool can zero it in place. A value that came from a function would be
// copied from 324,000 zeros in the program's file.
pub data Lookup { lines: [Line; bucket_count] = [[0; 64]; bucket_count] }

pub type Key { home: Bucket, tag: u8 }

pub inline fn key_of(word: u64, is_leaf: Bool) -> Key {
  byte = u8.wrap(hash_of(word) >> 43)
  Key { home: home_of(word), tag: if is_leaf { max(byte & 0xfe, 2) } else { byte | 1 } }
}

// The factor is 2^64 over the golden ratio.
inline fn hash_of(word: u64) -> u64 { word *% 0x9e37_79b9_7f4a_7c15 }

pub inline fn home_of(word: u64) -> Bucket { Int(hash_of(word).mul_high(bucket_count)) }

inline fn next_after(bucket: Bucket) -> Bucket {
  if bucket == bucket_count - 1 { 0 } else { bucket + 1 }
}

inline fn Lookup.tagged(self, bucket: Bucket, tag: u8) -> u32 {
  masks.bitmask_x32(k => @lines[bucket][k] == tag) & all_slots
}

inline fn Lookup.passed(self, bucket: Bucket) -> u16 { @lines[bucket].load_le16(passed_at) }

pub inline fn Lookup.prefetch(self, word: u64) { @lines[home_of(word)].prefetch(0) }

// Returns the first id under a key that `is_match` accepts.
pub inline fn Lookup.find(self, key: Key, is_match: fn(u16) -> Bool) -> u16? {
  var bucket = key.home
  for _ in 0..bucket_count {
    var candidates = @tagged(bucket, key.tag)
    while candidates != 0 {
      id = @lines[bucket].load_le16(ids_at + 2 * candidates.trailing_zeros())
      if is_match(id) { return id }
      candidates &= candidates - 1
    }

    if @passed(bucket) == 0 { break }
    bucket = next_after(bucket)
  }

  none
}

// The table has more slots than the pool has ids, so there's always a vacancy. No id is 0.
pub inline fn Lookup.insert(edit self, key: Key, id: u16) {
  var bucket = key.home
  loop {
    vacancies = @tagged(bucket, vacant)
    if vacancies != 0 {
      @lines[bucket][vacancies.trailing_zeros()] = key.tag
      @lines[bucket].store_le16(ids_at + 2 * vacancies.trailing_zeros(), id)
      return
    }

    @lines[bucket].store_le16(passed_at, @passed(bucket) + 1)
    bucket = next_after(bucket)
  }
}

// Removes a node that's in the table, and returns whether it was a branch.
pub inline fn Lookup.remove(edit self, word: u64, id: u16) -> Bool {
  var bucket = home_of(word)
  loop {
    var halves = [u16(0); 32]
    for k in 0..32 { halves[k] = @lines[bucket].load_le16(2 * k) }
    found = masks.bitmask_x32(k => halves[k] == id) >> (ids_at / 2)
    if found != 0 {
      @lines[bucket].store_le16(ids_at + 2 * found.trailing_zeros(), 0)
      return replace(edit @lines[bucket][found.trailing_zeros()], vacant) & 1 == 1
    }

    @lines[bucket].store_le16(passed_at, @passed(bucket) - 1)
    bucket = next_after(bucket)
  }
}
