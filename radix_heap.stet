// A monotone priority queue: no key may be pushed that's below the last one removed, as none is in
// Dijkstra's algorithm. All of its memory is allocated when it's made.
//
// An entry waits in the bucket for the highest bit in which its key differs from the last key
// removed. A spread moves it once for each bit at most, so 32 times in all. Buckets are chains of
// chunks, but once a spread has left only a few entries in the lowest ones, those are kept together
// in one sorted run, and aren't spread again unless pushes overflow it.

pub module

import ./chunk_pool { Batch, ChunkPool }
import ./chunk_slots
import ./sorted_run { SortedRun, max_count }

// One bucket for each bit of a key, and bucket 0 for keys that equal the last one removed.
const bucket_count = 33

pub type Entry = chunk_slots.Entry
internal type LowBits = Int where 0 <= it < 32
pub type Refusal = below_last_key | full

Refusal is Shown {
  fn text(self) -> Text {
    match self {
      :below_last_key => "the key is below the last one that was removed"
      :full => "the queue is full"
    }
  }
}

pub type RadixHeap {
  pub readonly capacity: Size,
  pub readonly size: Size,
  pub readonly last_key: u32,  // This is 0 until an entry has been removed.
  occupied: u64,  // Bit i is set if chain i has an entry.
  sorted_buckets: Size,  // This many of the lowest buckets are in `sorted`, and not in chains.
  sorted: SortedRun,  // If `sorted_buckets` is 0, it can still hold part of bucket 0.
  pool: ChunkPool,
}

// Makes a queue with room for `capacity` entries. It takes about eight bytes for each, and up to
// 74 KB for the chunks that are held back, since a removal can leave every bucket a partial chunk.
pub fn RadixHeap.new(capacity: Size) -> RadixHeap {
  claim result.capacity == capacity and result.size == 0 and result.last_key == 0
  tested claim result.is_sound()

  RadixHeap {
    capacity,
    size: 0,
    last_key: 0,
    occupied: 0,
    sorted_buckets: 0,
    sorted: SortedRun(),
    pool: ChunkPool(capacity),
  }
}

// Adds an entry. If both reasons for a refusal apply, it fails with `below_last_key`.
pub inline fn RadixHeap.push(edit self, key: u32, value: u32) fails Refusal {
  claim (fails :below_last_key) == (key < old @last_key)
  claim (fails :full) == (key >= old @last_key and old @size >= @capacity)
  claim if fails { identical(self, old self) } else { @size == old @size + 1 }
  claim @last_key == old @last_key and @capacity == old @capacity
  tested claim if succeeds and (old self).is_sound() {
    @is_sound() and is_permutation(@entries(), (old self).entries() + [Entry { key, value }])
  }

  claim never allocates

  if key < @last_key { fail :below_last_key }
  if @size >= @capacity { fail :full }
  entry = Entry { key, value }
  if bucket_for(key, @last_key) < @sorted_buckets { @insert(entry) } else { @add_to_chain(entry) }
  @size += 1
}

// Removes an entry with the smallest key, or returns none if the queue is empty. Entries with equal
// keys come out in no particular order.
pub inline fn RadixHeap.pop(edit self) -> Entry? {
  claim (result is none) == (old @size == 0)
  claim if result is none { identical(self, old self) } else { @size == old @size - 1 }
  claim @capacity == old @capacity
  tested claim if result is some(entry) and (old self).is_sound() {
    @is_sound()
      and is_permutation(@entries() + [entry], (old self).entries())
      and old @last_key <= entry.key == @last_key
  }

  claim never allocates

  if @size == 0 { return none }
  if @sorted.count == 0 { @spread_lowest_bucket() }
  entry = @sorted.pop()
  @last_key = entry.key
  @size -= 1
  entry
}

// The next two calls remove many entries at once, for the search. They go straight to the chains,
// so they're only for a queue whose `pop` is never called.

// Removes up to `most` entries whose keys equal the smallest but for their low `bits`. `last_key`
// becomes the smallest key with those bits cleared.
internal inline fn RadixHeap.pop_near_least(edit self, bits: LowBits, most: Size) -> Batch {
  require @sorted.count == 0, @size > 0

  var bucket = @occupied.trailing_zeros()
  if bucket > bits {
    _ = @gather_lowest(few: 1, close_enough: bits)
    @last_key = (@pool.newest_key(0) >> bits) << bits
    bucket = 0
  }

  batch = @pop_from(bucket, most)
  @size -= batch.count
  batch
}

// Removes some entries, whatever their keys.
internal inline fn RadixHeap.pop_any(edit self) -> Batch {
  require @sorted.count == 0, @size > 0

  batch = @pop_from(@occupied.trailing_zeros(), chunk_pool.chunk_size)
  @size -= batch.count
  batch
}

internal inline fn RadixHeap.keys_in(self, batch: Batch) -> [u32] {
  @pool.keys_in(batch)[..batch.count]
}

internal inline fn RadixHeap.values_in(self, batch: Batch) -> [u32] {
  @pool.values_in(batch)[..batch.count]
}

// Lets an empty queue take any key again.
internal fn RadixHeap.rewind(edit self) {
  require @size == 0

  @last_key = 0
}

inline fn RadixHeap.pop_from(edit self, bucket: Int, most: Size) -> Batch {
  batch = @pool.pop_many(bucket, most)
  if @pool.is_empty(bucket) { @occupied &= ~(u64(1) << bucket) }
  batch
}

inline fn RadixHeap.add_to_chain(edit self, entry: Entry) {
  bucket = bucket_for(entry.key, @last_key)
  @pool.push(bucket, entry)
  @occupied |= u64(1) << bucket
}

// If the run has no room, its buckets go back to being chains.
inline fn RadixHeap.insert(edit self, entry: Entry) {
  if @sorted.has_room() { return @sorted.insert(entry) }
  while @sorted.count > 0 { @add_to_chain(@sorted.pop()) }
  @add_to_chain(entry)
  @sorted_buckets = 0
}

// Spreads the lowest bucket that's occupied among those below it, as they'll be once its smallest
// key is `last_key`. The higher buckets stay as they are, since that key has the same higher bits.
fn RadixHeap.spread_lowest_bucket(edit self) {
  // A push into the run is slow, so it mustn't cover much of a small queue.
  width = @gather_lowest(few: min(24 + @size / 8, sorted_run.max_count), close_enough: 0)
  batch = @pop_from(0, sorted_run.max_count)
  @sorted.fill(@pool.keys_in(batch)[..max_count], @pool.values_in(batch)[..max_count], batch.count)
  @sorted_buckets = if width == 0 { 0 } else { width + 1 }
}

// Moves the smallest keys to chain 0, and returns the number of low bits in which they may differ.
// Either that's `close_enough`, or they're `few` and can be sorted. The spread goes a bit at a
// time, from the top: the keys that have the bit set fill one bucket, and the rest go on.
inline fn RadixHeap.gather_lowest(edit self, few: Size, close_enough: LowBits) -> Int {
  lowest = @occupied.trailing_zeros()
  @pool.swap(0, lowest)
  @occupied = (@occupied & (@occupied - 1)) | 1
  var width = max(0, lowest - 1)
  while width > close_enough and (width > sorted_run.max_width or not @pool.holds_at_most(0, few)) {
    @pool.split(0, u32(1) << (width - 1), to: width)
    if @pool.is_empty(0) or @pool.is_empty(width) {
      // The keys are bunched together, so skip all the bits that they share.
      if @pool.is_empty(0) { @pool.swap(0, width) }
      width = @pool.varying_bits(0).bit_width()
    } else {
      @occupied |= u64(1) << width
      width -= 1
    }
  }

  width
}

fn bucket_for(key: u32, last_key: u32) -> Int { (key ^ last_key).bit_width() }

spec fn RadixHeap.entries(self) -> [Entry] {
  @sorted.entries() + @pool.entries.flat_map(chain => chain)
}

// Every entry is counted and is in the right bucket, no key is below the last one removed, and
// the pool is large enough.
spec fn RadixHeap.is_sound(self) -> Bool {
  sorted_keys = @sorted.entries().map(entry => entry.key)
  @entries().size == @size
    and @pool.capacity == @capacity
    and @sorted_buckets <= sorted_run.max_width + 1
    and (every key in sorted_keys {
      key >= @last_key and bucket_for(key, @last_key) < max(1, @sorted_buckets)
    })
    and every index, chain in @pool.entries {
      keys = chain.map(entry => entry.key)
      (every key in keys { key >= @last_key and bucket_for(key, @last_key) == index })
        and ((@occupied >> index) & 1) == (if keys.is_empty() { 0 } else { 1 })
        and (index >= @sorted_buckets or keys.is_empty())
    }
}

// The smallest key is in the lowest bucket that's occupied.
pub proof fn lower_buckets_have_smaller_keys(last_key: u32, a: u32, b: u32) {
  require last_key <= a, last_key <= b
  claim if bucket_for(a, last_key) < bucket_for(b, last_key) { a < b } by bits
}

// When `least` becomes the last key, the keys in its bucket move down and no others have to move.
pub proof fn spreading_moves_one_bucket_down(last_key: u32, least: u32, key: u32) {
  require last_key < least <= key
  claim if bucket_for(key, last_key) == bucket_for(least, last_key) {
    bucket_for(key, least) < bucket_for(key, last_key)
  } else {
    bucket_for(key, least) == bucket_for(key, last_key)
  } by bits
}
