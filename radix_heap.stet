// A monotone priority queue: no key may be pushed that's below the last one removed, as none is in
// Dijkstra's algorithm. All of its memory is allocated when it's made.
//
// An entry waits in the bucket for the highest bit in which its key differs from the last key
// removed. A spread moves it once for each bit at most, so 32 times in all. Buckets are chains of
// chunks, but once a spread has left only a few entries in the lowest ones, those are kept together
// in one sorted run, and aren't spread again unless pushes overflow it.
//
// A look can't spread a bucket, since keys below the one that it finds may still be pushed. So it
// reads the lowest bucket's keys, and the smallest is kept up to date until that bucket is spread.

pub module

import ./buckets {
  Buckets, are_near, are_placed, bucket_for, keeps_chains_above, lower_buckets_have_smaller_keys,
  none_is_below, stay_near, stay_placed,
}
import ./chunk_links { chain_count }
import ./chunk_pool { ChainId, ChunkPool }
import ./chunk_slots { is_least }
import ./sorted_run { SortedRun, low_bits, max_count, max_width }

pub type Entry = chunk_slots.Entry
pub type Refusal = below_last_key | full

Refusal is Shown {
  fn text(self) -> Text {
    match self {
      :below_last_key => "the key is below the last one that was removed"
      :full => "the queue is full"
    }
  }
}

// Only bucket 0 can have this key. No key is smaller, so a push leaves it as it is.
const unknown: u32 = 0

pub type RadixHeap {
  pub readonly capacity: Size,
  pub readonly size: Size,
  pub readonly last_key: u32,  // This is 0 until an entry has been removed.
  sorted_buckets: Size,  // This many of the lowest buckets are in `sorted`, and not in chains.
  sorted: SortedRun,  // If `sorted_buckets` is 0, it can still hold part of bucket 0.
  buckets: Buckets,
  least_keys: [u32; chain_count],  // Each chain's smallest, or `unknown` until a look needs it.
  tracks_least: Bool,  // Until a look has needed one, a push saves time by skipping them.
}
  // Every entry is counted, and the pool is large enough.
  claim @size == @sorted.count + @buckets.pool.size()
    and @size <= @capacity == @buckets.pool.capacity
  // Each entry is in its right bucket, and no key is below the last one removed.
  claim @sorted_buckets <= max_width + 1
  claim are_placed(@buckets.pool.entries, @last_key, max(@sorted_buckets - 1, 0))
  claim every entry in @buckets.pool.entries[0] { @sorted_buckets == 0 and entry.key == @last_key }
  claim are_near(@sorted.entries(), @last_key, max(@sorted_buckets - 1, 0))
  claim every entry in @sorted.entries() { entry.key >= @last_key }
  // What a look has remembered is never stale.
  claim are_least(@least_keys, @buckets.pool.entries)
  claim @tracks_least or every key in @least_keys { key == unknown }

spec fn are_least(keys: [u32], chains: [List<Entry>]) -> Bool {
  keys.size == chains.size and every bucket, key in keys {
    key == unknown or (bucket > 0 and is_least(key, chains[bucket]))
  }
}

// How many times the queue holds this entry.
pub spec fn RadixHeap.count_of(self, entry: Entry) -> Int {
  @sorted.entries().count_of(entry) + @buckets.pool.count_of(entry)
}

// Some entry in the queue has this key, and none has a smaller one.
pub spec fn RadixHeap.has_least_key(self, key: u32) -> Bool {
  (any entry: Entry { entry.key == key and @count_of(entry) > 0 }) and every entry: Entry {
    if entry.key < key { @count_of(entry) == 0 }
  }
}

// Makes a queue with room for `capacity` entries. It takes about eight bytes for each, and up to
// 74 KB for the chunks that are held back, since a removal can leave every bucket a partial chunk.
pub fn RadixHeap.new(capacity: Size) -> RadixHeap {
  claim result.capacity == capacity and result.size == 0 and result.last_key == 0
  claim every entry: Entry { result.count_of(entry) == 0 }

  RadixHeap {
    capacity,
    size: 0,
    last_key: 0,
    sorted_buckets: 0,
    sorted: SortedRun(),
    buckets: Buckets(capacity),
    least_keys: [unknown; chain_count],
    tracks_least: false,
  }
}

// Adds an entry. If both reasons for a refusal apply, it fails with `below_last_key`.
pub inline fn RadixHeap.push(edit self, key: u32, value: u32) fails Refusal {
  claim (fails :below_last_key) == (key < old @last_key)
  claim (fails :full) == (key >= old @last_key and old @size >= @capacity)
  claim if fails { identical(self, old self) } else { @size == old @size + 1 }
  claim @last_key == old @last_key and @capacity == old @capacity

  // It adds that entry once, and keeps the others.
  claim if succeeds {
    every entry: Entry {
      @count_of(entry) == (old self).count_of(entry) + Int(entry == Entry { key, value })
    }
  }

  claim never allocates
  claim never panics
  claim terminates

  if key < @last_key { fail :below_last_key }
  if @size >= @capacity { fail :full }
  entry = Entry { key, value }
  bucket = bucket_for(key, @last_key)
  if bucket < @sorted_buckets {
    if @sorted.has_room() { return @insert(entry) }
    @give_up_run()
  }

  @buckets.add(entry, @last_key)
  if @tracks_least { @least_keys[bucket] = min(@least_keys[bucket], key) }
  @size += 1
}

// Returns the smallest key and leaves its entry there, or returns none if the queue is empty. It
// only edits the queue to remember what it found, and any push that was allowed still is.
pub inline fn RadixHeap.peek_key(edit self) -> u32? {
  claim (result is none) == (@size == 0)
  claim if result is some(key) { @has_least_key(key) }

  // It keeps every entry, and the floor for a push.
  claim @size == old @size and @last_key == old @last_key and @capacity == old @capacity
  claim every entry: Entry { @count_of(entry) == (old self).count_of(entry) }
  claim never allocates
  claim never panics
  claim terminates

  if @sorted.count > 0 {
    key = @sorted.least_key()
    proof run_has_least_key(self, key)
    return key
  }

  if @size == 0 { return none }
  lowest = @buckets.lowest()
  if lowest == 0 {
    proof lowest_has_least_key(self, lowest, @last_key)
    return @last_key
  }

  if @least_keys[lowest] == unknown {
    @least_keys[lowest] = @buckets.pool.least_key(lowest)
    @tracks_least = true
  }

  proof lowest_has_least_key(self, lowest, @least_keys[lowest])
  @least_keys[lowest]
}

// Removes an entry with the smallest key, or returns none if the queue is empty. Entries with equal
// keys come out in no particular order.
pub inline fn RadixHeap.pop(edit self) -> Entry? {
  claim (result is none) == (old @size == 0)
  claim if result is none { identical(self, old self) } else { @size == old @size - 1 }
  claim @capacity == old @capacity

  // It removes that entry once and keeps the others, none of which has a smaller key.
  claim if result is some(removed) {
    every entry: Entry {
      @count_of(entry) + Int(entry == removed) == (old self).count_of(entry)
    }
  }

  claim if result is some(removed) {
    every entry: Entry {
      if entry.key < removed.key { @count_of(entry) == 0 }
    }
  }

  // Keys come out in order.
  claim if result is some(removed) { old @last_key <= removed.key == @last_key }
  claim never allocates
  claim never panics
  claim terminates

  if @size == 0 { return none }
  if @sorted.count == 0 {
    @least_keys[@buckets.lowest()] = unknown
    @sorted_buckets = sort_lowest(edit @buckets, edit @sorted, @last_key, @size)
  }

  spec (run, width) = (@sorted.entries(), max(@sorted_buckets - 1, 0))
  spec near = if old @sorted.count == 0 { run[0].key } else { @last_key }
  entry = @sorted.pop()
  proof becomes_last_key(@buckets.pool, @sorted.entries(), entry, near, width)
  @last_key = entry.key
  @size -= 1
  entry
}

inline fn RadixHeap.insert(edit self, entry: Entry) {
  proved require @size < @capacity, @sorted.has_room()
  proved require entry.key >= @last_key, bucket_for(entry.key, @last_key) < @sorted_buckets
  claim every other: Entry {
    @count_of(other) == (old self).count_of(other) + Int(other == entry)
  }

  claim @size == old @size + 1

  @sorted.insert(entry)
  @size += 1
}

// The run's buckets go back to being chains.
fn RadixHeap.give_up_run(edit self) {
  proved require @sorted_buckets > 0
  claim @sorted_buckets == 0
    and every entry: Entry { @count_of(entry) == (old self).count_of(entry) }

  while @sorted.count > 0 {
    invariant @size == @sorted.count + @buckets.pool.size() and @capacity == @buckets.pool.capacity
    invariant are_placed(@buckets.pool.entries, @last_key, 0)
      and are_near(@buckets.pool.entries[0], @last_key, 0)
    invariant every entry in @sorted.entries() { entry.key >= @last_key }
    invariant are_near(@sorted.entries(), @last_key, @sorted_buckets - 1)
    invariant keeps_chains_above(
      @sorted_buckets - 1,
      (old @buckets).pool.entries,
      @buckets.pool.entries,
    )
    invariant every entry: Entry {
      @sorted.entries().count_of(entry) + @buckets.pool.count_of(entry)
        == (old self).count_of(entry)
    }

    @buckets.add(@sorted.pop(), @last_key)
  }

  @sorted_buckets = 0
}

// Spreads the lowest bucket, and moves its smallest keys to the run. Returns how many buckets that
// covers, as they'll be once one of its keys is `last_key`.
fn sort_lowest(edit chains: Buckets, edit sorted: SortedRun, last_key: u32, size: Size) -> Size {
  proved require 0 < size == chains.pool.size()
  proved require are_placed(chains.pool.entries, last_key, 0),
    are_near(chains.pool.entries[0], last_key, 0)
  claim sorted.count > 0 and sorted.count + chains.pool.size() == size and result <= max_width + 1
  claim chains.pool.capacity == (old chains).pool.capacity
  claim keeps_chains_above((old chains).lowest(), (old chains).pool.entries, chains.pool.entries)
  claim every entry: Entry {
    sorted.entries().count_of(entry) + chains.pool.count_of(entry)
      == (old chains).pool.count_of(entry)
  }

  claim every entry in sorted.entries() { entry.key >= last_key }
  claim are_near(sorted.entries(), sorted.entries()[0].key, max(result - 1, 0))
  claim are_placed(chains.pool.entries, sorted.entries()[0].key, max(result - 1, 0))
  claim every entry in chains.pool.entries[0] {
    result == 0 and entry.key == sorted.entries()[0].key
  }

  proof none_is_below(chains.pool, last_key)

  // A push into the run is slow, so it mustn't cover much of a small queue.
  width = chains.spread(few: min(24 + size / 8, max_count), close_enough: 0, base: last_key)
  spec lowest = chains.pool.entries[0]
  spec near = lowest[lowest.size - 1].key
  batch = chains.pop_from(0, max_count)
  prove are_near(chains.pool.entries_in(batch), near, width)
    and are_near(chains.pool.entries[0], near, width)
  (keys, values) = chains.pool.read(batch, max_count)
  sorted.fill(keys, values, batch.count)

  proof stay_near(sorted.entries(), near, sorted.entries()[0].key, width)
  proof stay_placed(chains.pool.entries, near, sorted.entries()[0].key, width)
  if width == 0 { 0 } else { width + 1 }
}

// Once the run's smallest key has been removed, every other entry is in its bucket for that key.
proof fn becomes_last_key(pool: ChunkPool, run: [Entry], least: Entry, near: u32, width: Int) {
  require 0 <= width <= max_width,
    are_near(run + [least], near, width),
    are_placed(pool.entries, near, width)
  require every entry in pool.entries[0] { width == 0 and entry.key == near }
  require every entry in run { low_bits(least.key) <= low_bits(entry.key) }
  claim are_near(run, least.key, width) and are_placed(pool.entries, least.key, width)
  claim every entry in pool.entries[0] { entry.key == least.key }
  claim every entry in run { entry.key >= least.key }
  claim every entry: Entry {
    if entry.key < least.key { run.count_of(entry) + pool.count_of(entry) == 0 }
  }

  stay_near(run, near, least.key, width)
  stay_placed(pool.entries, near, least.key, width)
  prove every entry in run { entry.key >= least.key } by { low_bits_decide(entry.key, least.key) }
}

// The run's buckets are below all the chains that have entries.
proof fn run_has_least_key(queue: RadixHeap, key: u32) {
  run = queue.sorted.entries()

  require run.size > 0, run[run.size - 1].key == key
  require every entry in run { low_bits(key) <= low_bits(entry.key) }

  claim queue.has_least_key(key)

  (rest, least) = (run[..run.size - 1], run[run.size - 1])
  becomes_last_key(
    queue.buckets.pool,
    rest,
    least,
    queue.last_key,
    max(queue.sorted_buckets - 1, 0),
  )
}

proof fn lowest_has_least_key(queue: RadixHeap, lowest: ChainId, key: u32) {
  chains = queue.buckets.pool.entries

  require queue.sorted.count == 0, every bucket in 0..lowest { chains[bucket].size == 0 }
  require is_least(key, chains[lowest])

  claim queue.has_least_key(key)

  prove every bucket in 0..chains.size {
    every entry in chains[bucket] { key <= entry.key }
  } by {
    lower_buckets_have_smaller_keys(queue.last_key, key, entry.key)
  }

  if chains[lowest].first_where(entry => entry.key == key) is some(least) {
    prove chains[lowest].count_of(least) > 0
  }
}

proof fn low_bits_decide(key: u32, least: u32) {
  claim if bucket_for(key, least) <= max_width and low_bits(least) <= low_bits(key) {
    least <= key
  } by bits
}
