// A radix heap's buckets, each of which is a chain in one pool.
//
// An entry waits in the bucket for the highest bit in which its key differs from a *base*, which no
// key is below. A spread moves it once for each bit at most, so 32 times in all.

import ./chunk_links { chain_count }
import ./chunk_pool { Batch, ChainId, ChunkPool, chunk_size, is_split }
import ./chunk_slots { Entry }
import ./sorted_run { max_width }

part proofs/buckets

// A number of low bits in which some keys may differ.
pub type LowBits = Int where 0 <= it < 32

pub type Buckets {
  occupied: u64,  // Bit i is set if chain i has an entry.
  pub readonly pool: ChunkPool,
}
  claim marks(@occupied, @pool.entries)

// Bucket 0 is for keys that equal the base.
pub inline fn bucket_for(key: u32, base: u32) -> ChainId {
  claim (result == 0) == (key == base)

  (key ^ base).bit_width()
}

// These keys equal `base` but for their low `width` bits.
pub spec fn are_near(entries: [Entry], base: u32, width: Int) -> Bool {
  every entry in entries { bucket_for(entry.key, base) <= width }
}

// Apart from those in chain 0, each entry is in its own bucket, and that's above `width`.
pub spec fn are_placed(chains: [List<Entry>], base: u32, width: Int) -> Bool {
  every bucket in 1..chains.size {
    every entry in chains[bucket] {
      bucket > width and entry.key > base and bucket_for(entry.key, base) == bucket
    }
  }
}

pub fn Buckets.new(capacity: Size) -> Buckets {
  claim result.pool.capacity == capacity and every chain in result.pool.entries { chain.size == 0 }

  Buckets { occupied: 0, pool: ChunkPool(capacity) }
}

pub inline fn Buckets.add(edit self, entry: Entry, base: u32) {
  spec before = old @pool.entries
  spec home = bucket_for(entry.key, base)
  proved require @pool.size() < @pool.capacity
  claim identical(@pool.entries, before.with_item_at(home, before[home] + [entry]))
  claim every other: Entry {
    @pool.count_of(other) == (old @pool).count_of(other) + Int(other == entry)
  }

  claim @pool.size() == (old @pool).size() + 1

  bucket = bucket_for(entry.key, base)
  @pool.push(bucket, entry)
  @occupied = with_bit(@occupied, bucket)
}

pub inline fn Buckets.lowest(self) -> ChainId {
  proved require @pool.size() > 0
  claim @pool.entries[result].size > 0
    and every bucket in 0..result { @pool.entries[bucket].size == 0 }

  proof finds_lowest_bit(@occupied)
  @occupied.trailing_zeros()
}

// Removes up to `most` of a bucket's entries.
pub inline fn Buckets.pop_from(edit self, bucket: ChainId, most: Size) -> Batch {
  spec before = old @pool.entries
  proved require before[bucket].size > 0, 0 < most <= chunk_size
  claim 0 < result.count <= most <= @pool.room_at(result)
  claim if before[bucket].size <= most { @pool.entries[bucket].size == 0 }
  claim before[bucket] == @pool.entries[bucket] + @pool.entries_in(result)
  claim identical(@pool.entries, before.with_item_at(bucket, @pool.entries[bucket]))
  claim every entry: Entry {
    @pool.count_of(entry) + @pool.entries_in(result).count_of(entry) == (old @pool).count_of(entry)
  }

  claim @pool.size() == (old @pool).size() - result.count

  batch = @pool.pop_many(bucket, most)
  if @pool.is_empty(bucket) { @occupied = without_bit(@occupied, bucket) }
  batch
}

// Spreads the lowest bucket that's occupied among those below it, as they'll be once its smallest
// key is the base. The higher buckets stay as they are, since that key has the same higher bits.
//
// It leaves the smallest keys in chain 0, and returns the number of low bits in which they may
// differ. Either that's `close_enough`, or they're `few` and can be sorted.
pub inline fn Buckets.spread(edit self, few: Size, close_enough: LowBits, base: u32) -> LowBits {
  proved require @pool.size() > 0, few <= chunk_size
  proved require are_near(@pool.entries[0], base, 0), are_placed(@pool.entries, base, 0)
  claim is_spread(@pool.entries, result) and has_same_entries(@pool, old @pool)
  claim result <= close_enough or (result <= max_width and @pool.entries[0].size <= few)
  claim fills_none_up_to(close_enough, old @pool.entries, @pool.entries)
  claim keeps_chains_above((old self).lowest(), old @pool.entries, @pool.entries)

  var width = @bring_down_lowest(base)
  while width > close_enough and (width > max_width or not @pool.holds_at_most(0, few)) {
    // Each pass narrows chain 0, and loses nothing.
    invariant is_spread(@pool.entries, width) and has_same_entries(@pool, old @pool)
    decreases width

    width = @spread_top_bit(width)
  }

  width
}

// Chain 0 has the smallest keys, and any of them would do as the base.
pub spec fn is_spread(chains: [List<Entry>], width: Int) -> Bool {
  chains.size > 0
    and chains[0].last() is some(newest)
    and are_near(chains[0], newest.key, width)
    and are_placed(chains, newest.key, width)
}

// Those of chains 1 to `last` that were empty still are.
pub spec fn fills_none_up_to(last: Int, before: [List<Entry>], chains: [List<Entry>]) -> Bool {
  last < before.size == chains.size
    and every bucket in 1..last + 1 { before[bucket].size > 0 or chains[bucket].size == 0 }
}

// The chains after `last` are as they were.
pub spec fn keeps_chains_above(last: Int, before: [List<Entry>], chains: [List<Entry>]) -> Bool {
  before.size == chains.size and every bucket in 0..chains.size {
    bucket <= last or identical(chains[bucket], before[bucket])
  }
}

pub spec fn has_same_entries(pool: ChunkPool, other: ChunkPool) -> Bool {
  pool.capacity == other.capacity
    and pool.size() == other.size()
    and every entry: Entry { pool.count_of(entry) == other.count_of(entry) }
}

inline fn Buckets.bring_down_lowest(edit self, _base: u32) -> LowBits {
  proved require @pool.size() > 0
  proved require are_near(@pool.entries[0], _base, 0), are_placed(@pool.entries, _base, 0)
  claim is_spread(@pool.entries, result) and has_same_entries(@pool, old @pool)
  claim fills_none_up_to(chain_count - 1, old @pool.entries, @pool.entries)
  claim result <= (old self).lowest()
    and keeps_chains_above((old self).lowest(), old @pool.entries, @pool.entries)

  lowest = @lowest()
  proof lowest_bucket_is_near(@pool.entries, _base, lowest)
  @pool.swap(0, lowest)
  @occupied = with_bit(without_bit(@occupied, lowest), 0)
  max(0, lowest - 1)
}

// Those of chain 0's keys that have their top bit set fill one bucket, and the rest stay.
inline fn Buckets.spread_top_bit(edit self, width: LowBits) -> LowBits {
  proved require width > 0, is_spread(@pool.entries, width)
  claim result < width and keeps_chains_above(width, old @pool.entries, @pool.entries)
  claim fills_none_up_to(width - 1, old @pool.entries, @pool.entries)
  claim is_spread(@pool.entries, result) and has_same_entries(@pool, old @pool)

  spec before = @pool.entries
  @pool.split(0, u32(1) << (width - 1), to: width)
  proof split_narrows(before, width, @pool.entries[0], @pool.entries[width])
  if not @pool.is_empty(0) and not @pool.is_empty(width) {
    @occupied = with_bit(@occupied, width)
    return width - 1
  }

  // The keys are bunched together, so skip all the bits that they share.
  if @pool.is_empty(0) { @pool.swap(0, width) }
  prove is_spread(@pool.entries, width - 1)
  varying = @pool.varying_bits(0)
  proof skips_shared_bits(@pool.entries, width - 1, varying)
  min(varying.bit_width(), width - 1)
}

inline fn with_bit(bits: u64, bucket: ChainId) -> u64 {
  claim every i in 0..64 { has_bit(result, i) == (i == bucket or has_bit(bits, i)) } by bits

  bits | (u64(1) << bucket)
}

inline fn without_bit(bits: u64, bucket: ChainId) -> u64 {
  claim every i in 0..64 { has_bit(result, i) == (i != bucket and has_bit(bits, i)) } by bits

  bits & ~(u64(1) << bucket)
}
