// A monotone priority queue: no key may be pushed that's below the last one removed, as none is in
// Dijkstra's algorithm. All of its memory is allocated when it's made.
//
// An entry waits in the bucket for the highest bit in which its key differs from the last key
// removed. A spread moves it once for each bit at most, so 32 times in all. Buckets are chains of
// chunks, but once a spread has left only a few entries in the lowest ones, those are kept together
// in one sorted run, and aren't spread again unless pushes overflow it.

pub module

import ./buckets { Buckets, bucket_for }
import ./chunk_slots
import ./sorted_run { SortedRun, max_count }

pub type Entry = chunk_slots.Entry
pub type Refusal = below_last_key | full

Refusal is Shown {
  fn text(self) -> Text {
    match self {
      :below_last_key => "the key is below the last one that was removed"
      :full => "the queue is full"
    }
  }
}

pub type RadixHeap {
  pub readonly capacity: Size,
  pub readonly size: Size,
  pub readonly last_key: u32,  // This is 0 until an entry has been removed.
  sorted_buckets: Size,  // This many of the lowest buckets are in `sorted`, and not in chains.
  sorted: SortedRun,  // If `sorted_buckets` is 0, it can still hold part of bucket 0.
  buckets: Buckets,
}

// Makes a queue with room for `capacity` entries. It takes about eight bytes for each, and up to
// 74 KB for the chunks that are held back, since a removal can leave every bucket a partial chunk.
pub fn RadixHeap.new(capacity: Size) -> RadixHeap {
  claim result.capacity == capacity and result.size == 0 and result.last_key == 0
  tested claim result.is_sound()

  RadixHeap {
    capacity,
    size: 0,
    last_key: 0,
    sorted_buckets: 0,
    sorted: SortedRun(),
    buckets: Buckets(capacity),
  }
}

// Adds an entry. If both reasons for a refusal apply, it fails with `below_last_key`.
pub inline fn RadixHeap.push(edit self, key: u32, value: u32) fails Refusal {
  claim (fails :below_last_key) == (key < old @last_key)
  claim (fails :full) == (key >= old @last_key and old @size >= @capacity)
  claim if fails { identical(self, old self) } else { @size == old @size + 1 }
  claim @last_key == old @last_key and @capacity == old @capacity
  tested claim if succeeds and (old self).is_sound() {
    @is_sound() and is_permutation(@entries(), (old self).entries() + [Entry { key, value }])
  }

  claim never allocates

  if key < @last_key { fail :below_last_key }
  if @size >= @capacity { fail :full }
  entry = Entry { key, value }
  if bucket_for(key, @last_key) < @sorted_buckets {
    @insert(entry)
  } else {
    @buckets.add(entry, @last_key)
  }

  @size += 1
}

// Removes an entry with the smallest key, or returns none if the queue is empty. Entries with equal
// keys come out in no particular order.
pub inline fn RadixHeap.pop(edit self) -> Entry? {
  claim (result is none) == (old @size == 0)
  claim if result is none { identical(self, old self) } else { @size == old @size - 1 }
  claim @capacity == old @capacity
  tested claim if result is some(entry) and (old self).is_sound() {
    @is_sound()
      and is_permutation(@entries() + [entry], (old self).entries())
      and old @last_key <= entry.key == @last_key
  }

  claim never allocates

  if @size == 0 { return none }
  if @sorted.count == 0 { @spread_lowest_bucket() }
  entry = @sorted.pop()
  @last_key = entry.key
  @size -= 1
  entry
}

// If the run has no room, its buckets go back to being chains.
inline fn RadixHeap.insert(edit self, entry: Entry) {
  if @sorted.has_room() { return @sorted.insert(entry) }
  while @sorted.count > 0 { @buckets.add(@sorted.pop(), @last_key) }
  @buckets.add(entry, @last_key)
  @sorted_buckets = 0
}

// Spreads the lowest bucket that's occupied among those below it, as they'll be once its smallest
// key is `last_key`. The higher buckets stay as they are, since that key has the same higher bits.
fn RadixHeap.spread_lowest_bucket(edit self) {
  // A push into the run is slow, so it mustn't cover much of a small queue.
  width = @buckets.spread(
    few: min(24 + @size / 8, sorted_run.max_count),
    close_enough: 0,
    base: @last_key,
  )
  batch = @buckets.pop_from(0, sorted_run.max_count)
  (keys, values) = @buckets.pool.read(batch, max_count)
  @sorted.fill(keys, values, batch.count)
  @sorted_buckets = if width == 0 { 0 } else { width + 1 }
}

spec fn RadixHeap.entries(self) -> [Entry] {
  @sorted.entries() + @buckets.pool.entries.flat_map(chain => chain)
}

// Every entry is counted and is in the right bucket, no key is below the last one removed, and
// the pool is large enough.
spec fn RadixHeap.is_sound(self) -> Bool {
  sorted_keys = @sorted.entries().map(entry => entry.key)
  @entries().size == @size
    and @buckets.pool.capacity == @capacity
    and @sorted_buckets <= sorted_run.max_width + 1
    and (every key in sorted_keys {
      key >= @last_key and bucket_for(key, @last_key) < max(1, @sorted_buckets)
    })
    and every index, chain in @buckets.pool.entries {
      keys = chain.map(entry => entry.key)
      (every key in keys { key >= @last_key and bucket_for(key, @last_key) == index })
        and (index >= @sorted_buckets or keys.is_empty())
    }
}
