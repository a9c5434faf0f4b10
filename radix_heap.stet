// A monotone priority queue: no key may be pushed that's below the last one removed, as none is in
// Dijkstra's algorithm. All of its memory is allocated when it's made.
//
// An entry waits in the bucket for the highest bit in which its key differs from the last key
// removed. It only ever moves to a lower bucket, so it's moved at most 32 times.

pub module

import ./chunk_pool { Chain, ChunkPool, chunks_needed, empty_chain }

// One bucket for each bit of a key, and bucket 0 for keys that equal the last one removed.
const bucket_count = 33

pub type Entry = chunk_pool.Entry
pub type Refusal = below_last_key | full

Refusal is Shown {
  fn text(self) -> Text {
    match self {
      :below_last_key => "the key is below the last one that was removed"
      :full => "the queue is full"
    }
  }
}

// Keeping the least key saves a pass over the bucket when it's time to spread it.
type Bucket { chain: Chain = empty_chain, least_key: u32 = u32.max_value() }

pub type RadixHeap {
  pub readonly capacity: Size,
  pub readonly size: Size,
  pub readonly last_key: u32,  // This is 0 until an entry has been removed.
  occupied: u64,               // Bit i is set if bucket i has an entry.
  buckets: [Bucket; bucket_count],
  pool: ChunkPool,
}

// Makes a queue with room for `capacity` entries. It takes about eight bytes for each, and 17 KB
// more for the chunks that are held back, since a removal can leave every bucket a partial chunk.
pub fn RadixHeap.new(capacity: Size) -> RadixHeap {
  claim result.capacity == capacity and result.size == 0 and result.last_key == 0
  tested claim result.is_sound()

  RadixHeap {
    capacity,
    size: 0,
    last_key: 0,
    occupied: 0,
    buckets: [Bucket {}; bucket_count],
    pool: ChunkPool(chunks_needed(capacity, bucket_count)),
  }
}

// Adds an entry. If both reasons for a refusal apply, it fails with `below_last_key`.
pub fn RadixHeap.push(edit self, key: u32, value: u32) fails Refusal {
  claim (fails :below_last_key) == (key < old @last_key)
  claim (fails :full) == (key >= old @last_key and old @size >= @capacity)
  claim if fails { identical(self, old self) } else { @size == old @size + 1 }
  claim @last_key == old @last_key and @capacity == old @capacity
  tested claim if succeeds and (old self).is_sound() {
    @is_sound() and is_permutation(@entries(), (old self).entries() + [Entry { key, value }])
  }

  claim never allocates

  if key < @last_key { fail :below_last_key }
  if @size >= @capacity { fail :full }
  @place(Entry { key, value })
  @size += 1
}

// Removes an entry with the smallest key, or returns none if the queue is empty. Entries with equal
// keys come out in no particular order.
pub fn RadixHeap.pop(edit self) -> Entry? {
  claim (result is none) == (old @size == 0)
  claim if result is none { identical(self, old self) } else { @size == old @size - 1 }
  claim @capacity == old @capacity
  tested claim if result is some(entry) and (old self).is_sound() {
    @is_sound()
      and is_permutation(@entries() + [entry], (old self).entries())
      and old @last_key <= entry.key == @last_key
  }

  claim never allocates

  if @size == 0 { return none }
  if @buckets[0].chain.is_empty() { @spread_lowest_bucket() }
  entry = @pool.pop(edit @buckets[0].chain)
  if @buckets[0].chain.is_empty() { @occupied &= ~u64(1) }
  @size -= 1
  entry
}

// Moves `last_key` up to the smallest key in the queue, and spreads that key's bucket among those
// below it. The higher buckets stay as they are, since the new `last_key` has the same higher bits.
fn RadixHeap.spread_lowest_bucket(edit self) {
  lowest = @occupied.trailing_zeros()
  @occupied &= @occupied - 1
  var bucket = replace(edit @buckets[lowest], Bucket {})
  @last_key = bucket.least_key
  while not bucket.chain.is_empty() { @place(@pool.pop(edit bucket.chain)) }
}

inline fn RadixHeap.place(edit self, entry: Entry) {
  index = bucket_for(entry.key, @last_key)
  edit bucket = @buckets[index]
  @pool.push(edit bucket.chain, entry)
  bucket.least_key = min(bucket.least_key, entry.key)
  @occupied |= u64(1) << index
}

fn bucket_for(key: u32, last_key: u32) -> Int { (key ^ last_key).bit_width() }

spec fn RadixHeap.entries_in(self, bucket: Bucket) -> [Entry] {
  @pool.entries(bucket.chain, @size) else []
}

spec fn RadixHeap.entries(self) -> [Entry] { @buckets.flat_map(bucket => @entries_in(bucket)) }

// Every entry is counted and is in the right bucket, and no key is below the last one removed.
// Bucket 0 is never spread, so its least key isn't kept up.
spec fn RadixHeap.is_sound(self) -> Bool {
  @entries().size == @size and every index, bucket in @buckets {
    keys = @entries_in(bucket).map(entry => entry.key)
    (every key in keys { key >= @last_key and bucket_for(key, @last_key) == index })
      and ((@occupied >> index) & 1) == (if keys.is_empty() { 0 } else { 1 })
      and (index == 0 or bucket.least_key == (keys.min() else u32.max_value()))
  }
}

// The smallest key is in the lowest bucket that's occupied.
pub proof fn lower_buckets_have_smaller_keys(last_key: u32, a: u32, b: u32) {
  require last_key <= a, last_key <= b
  claim if bucket_for(a, last_key) < bucket_for(b, last_key) { a < b } by bits
}

// When `least` becomes the last key, the keys in its bucket move down and no others have to move.
pub proof fn spreading_moves_one_bucket_down(last_key: u32, least: u32, key: u32) {
  require last_key < least <= key
  claim if bucket_for(key, last_key) == bucket_for(least, last_key) {
    bucket_for(key, least) < bucket_for(key, last_key)
  } else {
    bucket_for(key, least) == bucket_for(key, last_key)
  } by bits
}
