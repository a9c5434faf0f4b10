// Stacks of entries, each kept as a chain of chunks from one pool. A chain gives a chunk back the
// moment that it's empty, so only the chain's newest chunk can be partly filled.
//
// A chunk is two runs of slots, the first for keys and the second for their values, so that they
// can be handled a vector at a time. Each run starts with a vector of spare slots. A vector that's
// stored near the end of a run spills into those of the next, and harms no entry.

import ./vectors { Row, chosen, lanes }

const run = 256
const slots_per_chunk = 2 * run

// This is how many entries a chunk holds.
pub const chunk_size = run - lanes

pub data Entry { key: u32, value: u32 }

// Entries that have just been removed. They can be read from the pool until it next changes.
pub type Batch { start: Size, pub readonly count: Size }

// `end` is the slot after the chain's newest key, or 0 if it has none. So a chain needs another
// chunk exactly when `end` is a multiple of a run, whether it's empty or its chunk is full.
pub type Chain { end: Size }

pub const empty_chain = Chain { end: 0 }

pub fn Chain.is_empty(self) -> Bool { @end == 0 }

// These two are about the newest chunk.
fn Chain.chunk(self) -> Int { @end / slots_per_chunk }
fn Chain.start(self) -> Int { @chunk() * slots_per_chunk + lanes }

pub type ChunkPool {
  slots: List<u32>,
  rests: List<Chain>,  // For each chunk, the part of its chain that comes after it.
  free: Chain,         // The unused chunks, linked as if they were full.
}

pub fn ChunkPool.new(chunk_count: Size) -> ChunkPool {
  ChunkPool {
    slots: List.filled(chunk_count * slots_per_chunk + lanes, u32(0)),
    rests: List.filled_by(chunk_count, chunk => full_chunk(chunk - 1)),
    free: full_chunk(chunk_count - 1),
  }
}

fn full_chunk(chunk: Int) -> Chain { Chain { end: max(0, chunk * slots_per_chunk + run) } }

// A split reads one chunk while it fills two others.
const chunks_for_a_split = 3

// Returns a number of chunks that's enough for this many entries, however they're shared among the
// chains, and for a split. Each chain can leave all but one slot of a chunk unused.
pub fn chunks_needed(entry_count: Size, chain_count: u8) -> Size {
  min(entry_count, (entry_count + Int(chain_count) * (chunk_size - 1)) / chunk_size)
    + chunks_for_a_split
}

// Chains of any sizes fit, as long as they hold no more entries than the pool was sized for.
pub proof fn chains_fit(sizes: [Size], entry_count: Size, chain_count: u8) {
  require sizes.size == chain_count, sizes.sum() <= entry_count
  claim sizes.sum(size => size.ceil_div(chunk_size)) + chunks_for_a_split
    <= chunks_needed(entry_count, chain_count)
}

// Links an unused chunk in front of `rest`, and returns its first slot.
inline fn ChunkPool.take_chunk(edit self, rest: Chain) -> Size {
  if @free.is_empty() { panic("the pool was sized for every entry that it's given") }
  taken = @free
  @free = replace(edit @rests[taken.chunk()], rest)
  taken.start()
}

// Frees a chain's newest chunk, and returns the rest of the chain.
inline fn ChunkPool.free_chunk(edit self, chain: Chain) -> Chain {
  rest = replace(edit @rests[chain.chunk()], @free)
  @free = full_chunk(chain.chunk())
  rest
}

// Adds an entry to a chain. The caller has to have sized the pool by `chunks_needed`.
pub inline fn ChunkPool.push(edit self, edit chain: Chain, entry: Entry) {
  var slot = chain.end
  if slot % run == 0 { slot = @take_chunk(chain) }
  @slots[slot + run] = entry.value
  @slots[slot] = entry.key
  chain.end = slot + 1
}

pub inline fn ChunkPool.holds_at_most(self, chain: Chain, count: Size) -> Bool {
  require not chain.is_empty(), count <= chunk_size

  (chain.end - chain.start() <= count) & @rests[chain.chunk()].is_empty()
}

// Removes up to `most` of a chain's newest entries, all from one chunk.
pub inline fn ChunkPool.pop_many(edit self, edit chain: Chain, most: Size) -> Batch {
  require not chain.is_empty(), 0 < most <= chunk_size

  start = max(chain.start(), chain.end - most)
  count = chain.end - start
  if start == chain.start() { chain = @free_chunk(chain) } else { chain.end = start }
  Batch { start, count }
}

// These two have at least as many items as were asked for, and those past the count are junk.
pub inline fn ChunkPool.keys_in(self, batch: Batch) -> [u32] { @slots[batch.start..] }

pub inline fn ChunkPool.values_in(self, batch: Batch) -> [u32] { @slots[batch.start + run..] }

pub inline fn ChunkPool.newest_key(self, chain: Chain) -> u32 { @slots[chain.end - 1] }

// Returns the bits in which any two of a chain's keys differ.
pub simd fn ChunkPool.varying_bits(self, chain: Chain) -> u32 {
  require not chain.is_empty()

  var source = chain, varying: u32 = 0
  sample = @newest_key(chain)
  while not source.is_empty() {
    for key in @slots[source.start()..source.end] { varying |= key ^ sample }
    source = @rests[source.chunk()]
  }

  varying
}

// Shares a chain's entries between two new chains. The first gets those whose keys have `bit`
// clear. While it works, each of the two always has a free slot, even if that takes an empty chunk.
pub simd fn ChunkPool.split(edit self, chain: Chain, bit: u32) -> (Chain, Chain) {
  var source = chain, low = @take_chunk(empty_chain), high = @take_chunk(empty_chain)
  while not source.is_empty() {
    var at: Size = source.start()
    while at < source.end {
      edit slots = @slots[..]
      (rows_end, low_last, high_last) = (source.end - lanes + 1, low | (run - 1), high | (run - 1))

      // Testing this here leaves the inner loop with no guards.
      if max(source.end, max(low_last, high_last)) + run + lanes > slots.size {
        panic("every chunk is inside the pool")
      }

      while at < rows_end and low <= low_last and high <= high_last {
        split_row(edit slots, at, bit, 255, edit low, edit high)
        at += lanes
      }

      if at < source.end and low <= low_last and high <= high_last {
        split_row(edit slots, at, bit, u8((1 << (source.end - at)) - 1), edit low, edit high)
        at = source.end
      }

      if low > low_last { low = @carry_over(low) }
      if high > high_last { high = @carry_over(high) }
    }

    source = @free_chunk(source)
  }

  (@finish(low), @finish(high))
}

// Moves the entries in the lanes that are `used` to the ends of the two chains.
inline fn split_row(
  edit slots: [u32],
  at: Size,
  bit: u32,
  used: u8,
  edit low: Size,
  edit high: Size,
) {
  (keys, values) = load(slots, at)
  var is_low: u32 = 0
  for k in 0..lanes {
    is_low |= if keys[k] & bit == 0 { u32(1) << k } else { 0 }
  }

  append(edit slots, edit low, keys, values, used & u8.wrap(is_low))
  append(edit slots, edit high, keys, values, used & ~u8.wrap(is_low))
}

inline fn append(edit slots: [u32], edit end: Size, keys: Row, values: Row, mask: u8) {
  store(edit slots, end, chosen(keys, mask), chosen(values, mask))
  end += mask.count_ones()
}

// Moves what spilled past the end of a full chunk into a new one, and returns the chain's new end.
inline fn ChunkPool.carry_over(edit self, end: Size) -> Size {
  spilled = end % run
  (keys, values) = load(@slots, end - spilled)
  start = @take_chunk(Chain { end: end - spilled })
  store(edit @slots, start, keys, values)
  start + spilled
}

inline fn load(slots: [u32], at: Size) -> (Row, Row) {
  require at + run + lanes <= slots.size

  var keys = [u32(0); lanes], values = [u32(0); lanes]
  for k in 0..lanes { keys[k] = slots[at + k] }
  for k in 0..lanes { values[k] = slots[at + run + k] }
  (keys, values)
}

inline fn store(edit slots: [u32], at: Size, keys: Row, values: Row) {
  require at + run + lanes <= slots.size

  for k in 0..lanes { slots[at + k] = keys[k] }
  for k in 0..lanes { slots[at + run + k] = values[k] }
}

inline fn ChunkPool.finish(edit self, end: Size) -> Chain {
  chain = Chain { end }
  if end == chain.start() { @free_chunk(chain) } else { chain }
}

// A chain's entries, oldest first. It's none if the chain leaves the pool or has more than
// `max_chunks` chunks, as one that runs in a circle does.
pub spec fn ChunkPool.entries(self, chain: Chain, max_chunks: Int) -> [Entry]? {
  if chain.end == 0 { return [] }
  if max_chunks <= 0 or chain.end + run > @slots.size or chain.chunk() >= @rests.size {
    return none
  }

  if not 0 < chain.end - chain.start() <= chunk_size { return none }
  older = try @entries(@rests[chain.chunk()], max_chunks - 1)
  older + List.filled_by(chain.end - chain.start(), i => {
    Entry { key: @slots[chain.start() + i], value: @slots[chain.start() + i + run] }
  })
}

// Every chunk is either free or in one of these chains, and is there just once.
pub spec fn ChunkPool.is_shared_among(self, chains: [Chain]) -> Bool {
  count = @rests.size
  linked = @chunks_in(@free, count + 1) + chains.flat_map(chain => @chunks_in(chain, count + 1))
  @slots.size == count * slots_per_chunk + lanes
    and linked.sorted() == List.filled_by(count, chunk => chunk)
}

// It stops after `max_chunks`, or at a chunk that's outside the pool.
spec fn ChunkPool.chunks_in(self, chain: Chain, max_chunks: Int) -> [Int] {
  if chain.is_empty() or max_chunks <= 0 { return [] }
  if chain.chunk() >= @rests.size { return [chain.chunk()] }
  [chain.chunk()] + @chunks_in(@rests[chain.chunk()], max_chunks - 1)
}
