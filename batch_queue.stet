// The radix heap as the search uses it. It gives out many entries at once, whose keys are the
// smallest but for their low `bits`, so it has no need of a sorted run.

import ./buckets { Buckets, LowBits, are_placed, bucket_for, none_is_below, stay_placed }
import ./chunk_pool { Batch, chunk_size }
import ./chunk_slots { Entry, zipped }

pub type BatchQueue {
  pub readonly capacity: Size,
  pub readonly bits: LowBits,
  pub readonly size: Size = 0,
  pub readonly floor: u32 = 0,
  buckets: Buckets,
}
  claim @size == @buckets.pool.size() and @capacity == @buckets.pool.capacity
  claim are_placed(@buckets.pool.entries, @floor, 0) and @floor == rounded_down(@floor, @bits)
  claim every entry in @buckets.pool.entries[0] { rounded_down(entry.key, @bits) == @floor }

// How many times the queue holds this entry.
pub spec fn BatchQueue.count_of(self, entry: Entry) -> Int { @buckets.pool.count_of(entry) }

pub spec fn BatchQueue.entries_in(self, batch: Batch) -> [Entry] { @buckets.pool.entries_in(batch) }

// The batch has just those entries that the queue no longer has.
pub spec fn has_given(before: BatchQueue, queue: BatchQueue, batch: Batch) -> Bool {
  batch.count > 0 and queue.size == before.size - batch.count and every entry: Entry {
    queue.count_of(entry) + queue.entries_in(batch).count_of(entry) == before.count_of(entry)
  }
}

pub inline fn rounded_down(key: u32, bits: LowBits) -> u32 {
  claim result <= key < result + (1 << bits) by bits

  (key >> bits) << bits
}

pub fn BatchQueue.new(capacity: Size, bits: LowBits) -> BatchQueue {
  claim result.capacity == capacity
    and result.bits == bits
    and result.size == 0
    and result.floor == 0
  claim every entry: Entry { result.count_of(entry) == 0 }

  BatchQueue { capacity, bits, buckets: Buckets(capacity) }
}

pub inline fn BatchQueue.push(edit self, entry: Entry) {
  require entry.key >= @floor, @size < @capacity
  claim every other: Entry {
    @count_of(other) == (old self).count_of(other) + Int(other == entry)
  }

  claim @size == old @size + 1 and @floor == old @floor
  claim never allocates

  @buckets.add(entry, @floor)
  @size += 1
}

// Removes up to `most` entries, and raises the floor to their keys, rounded down.
pub inline fn BatchQueue.pop_near_least(edit self, most: Size) -> Batch {
  require @size > 0, 0 < most <= chunk_size
  claim has_given(old self, self, result) and result.count <= most

  // Batches come out in order, but for their keys' low bits.
  claim every entry in @entries_in(result) { rounded_down(entry.key, @bits) == @floor }
  claim every entry: Entry {
    if entry.key < @floor { @count_of(entry) == 0 }
  }

  claim never allocates

  var bucket = @buckets.lowest()
  if bucket > @bits {
    @raise_floor()
    bucket = 0
  }

  prove every entry in @buckets.pool.entries[bucket] {
    rounded_down(entry.key, @bits) == @floor
  } by {
    is_near_floor(entry.key, @floor, @bits)
  }

  batch = @pop_from(bucket, most)
  proof none_is_below(@buckets.pool, @floor)
  batch
}

// Removes some entries, whatever their keys.
pub inline fn BatchQueue.pop_any(edit self) -> Batch {
  require @size > 0
  claim has_given(old self, self, result)
  claim never allocates

  @pop_from(@buckets.lowest(), chunk_size)
}

// Returns the keys and values of the batch that was just removed.
pub inline fn BatchQueue.read(self, batch: Batch) -> ([u32], [u32]) {
  claim result.0.size == batch.count and result.1.size == batch.count
  claim zipped(result.0, result.1, batch.count) == @entries_in(batch)

  @buckets.pool.read(batch, batch.count)
}

// Lets an empty queue take any key again.
pub fn BatchQueue.rewind(edit self) {
  require @size == 0
  claim @size == 0 and @floor == 0

  @floor = 0
}

inline fn BatchQueue.raise_floor(edit self) {
  proved require @size > 0, every bucket in 0..@bits + 1 { @buckets.pool.entries[bucket].size == 0 }
  claim @buckets.pool.entries[0].size > 0
  claim every entry: Entry { @count_of(entry) == (old self).count_of(entry) }

  _ = @buckets.spread(few: 1, close_enough: @bits, base: @floor)
  newest = @buckets.pool.newest_key(0)
  @floor = rounded_down(newest, @bits)
  proof is_near_floor(newest, @floor, @bits)
  proof stay_placed(@buckets.pool.entries, newest, @floor, @bits)
  prove every entry in @buckets.pool.entries[0] { rounded_down(entry.key, @bits) == @floor } by {
    is_near_floor(entry.key, newest, @bits)
  }
}

inline fn BatchQueue.pop_from(edit self, bucket: chunk_pool.ChainId, most: Size) -> Batch {
  spec chain = (old @buckets).pool.entries[bucket]
  proved require chain.size > 0, 0 < most <= chunk_size
  claim has_given(old self, self, result) and result.count <= most
  claim every entry in @entries_in(result) { chain.has(entry) }

  batch = @buckets.pop_from(bucket, most)
  @size -= batch.count
  batch
}

proof fn is_near_floor(key: u32, floor: u32, bits: LowBits) {
  claim (bucket_for(key, floor) <= bits)
    == (rounded_down(key, bits) == rounded_down(floor, bits)) by bits
  claim rounded_down(rounded_down(key, bits), bits) == rounded_down(key, bits) by bits
}
