// The pool's lookup table, which finds a node's id from its word.
//
// Entries are kept in buckets of 16. Each has a tag of one byte from its hash, so one vector
// comparison searches a bucket, and the pool's words are seldom read except to confirm a match. An
// entry whose bucket is full goes in the next one that has room.
import masks

// With every node in use, a bucket has 10 entries on average.
pub const bucket_count = 6500
const bucket_size = 16

type Bucket = Int where 0 <= it < bucket_count

// A leaf's cells can have the same bits as a branch's children, so they're told apart by their
// tags. A leaf's is odd, and a branch's is even.
const vacant: u8 = 0

pub type Lookup {
  tags: [[u8; bucket_size]; bucket_count] = [[vacant; bucket_size]; bucket_count],
  ids: [[u16; bucket_size]; bucket_count] = [[0; bucket_size]; bucket_count],

  // How many entries had to go past each bucket. A search can stop at one that none has passed.
  passed: [u16; bucket_count] = [0; bucket_count],
}

pub const empty = Lookup {}

pub type Key { home: Bucket, tag: u8 }

pub inline fn key_of(word: u64, is_leaf: Bool) -> Key {
  hash = hash_of(word)
  byte = u8.wrap(hash >> 40)
  Key { home: home_of(word), tag: if is_leaf { byte | 1 } else { max(byte & 0xfe, 2) } }
}

// The factor is 2^64 over the golden ratio. The fold lets the word's top bits reach the whole hash.
inline fn hash_of(word: u64) -> u64 { (word ^ (word >> 29)) *% 0x9e37_79b9_7f4a_7c15 }

pub inline fn home_of(word: u64) -> Bucket { Int(((hash_of(word) >> 32) * bucket_count) >> 32) }

inline fn next_after(bucket: Bucket) -> Bucket {
  if bucket == bucket_count - 1 { 0 } else { bucket + 1 }
}

inline fn Lookup.tagged(self, bucket: Bucket, tag: u8) -> u16 {
  masks.bitmask_x16(k => @tags[bucket][k] == tag)
}

pub inline fn Lookup.find(self, key: Key, is_match: fn(u16) -> Bool) -> u16? {
  var bucket = key.home
  for _ in 0..bucket_count {
    var candidates = @tagged(bucket, key.tag)
    while candidates != 0 {
      id = @ids[bucket][candidates.trailing_zeros()]
      if is_match(id) { return id }
      candidates &= candidates - 1
    }

    if @passed[bucket] == 0 { break }
    bucket = next_after(bucket)
  }

  none
}

pub inline fn Lookup.insert(edit self, key: Key, id: u16) {
  var bucket = key.home
  loop {
    vacancies = @tagged(bucket, vacant)
    if vacancies != 0 {
      @tags[bucket][vacancies.trailing_zeros()] = key.tag
      @ids[bucket][vacancies.trailing_zeros()] = id
      return
    }

    @passed[bucket] += 1
    bucket = next_after(bucket)
  }
}

// Returns whether the node was a leaf.
pub inline fn Lookup.remove(edit self, word: u64, id: u16) -> Bool {
  var bucket = home_of(word)
  loop {
    found = masks.bitmask_x16(k => @ids[bucket][k] == id)
    if found != 0 {
      @ids[bucket][found.trailing_zeros()] = 0
      return replace(edit @tags[bucket][found.trailing_zeros()], vacant) & 1 == 1
    }

    @passed[bucket] -= 1
    bucket = next_after(bucket)
  }
}
