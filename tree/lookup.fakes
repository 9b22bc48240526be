// Lets tests see where a table has put its entries.

pub fn ids_in(table: Lookup, bucket: Int) -> List<u16> {
  List.filled_by(bucket_size, slot => read_id(table.buckets[bucket], slot)).filter(id => id != 0)
}

// Returns the most buckets that any search has to read.
pub fn longest_search(table: Lookup) -> Int {
  var longest = 1, length = 1

  // It goes around twice, since a search can wrap from the last bucket to the first.
  for i in 0..2 * bucket_count {
    length = if read_passed(table.buckets[i % bucket_count]) > 0 { length + 1 } else { 1 }
    longest = max(longest, length)
  }

  longest
}
