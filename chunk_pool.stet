// Stacks of entries, each kept as a chain of chunks from one pool. A chain gives a chunk back the
// moment that it's empty, so only the chain's newest chunk can be partly filled.

// A chunk is 512 bytes, or eight cache lines.
pub const chunk_size = 64

pub data Entry { key: u32, value: u32 }

// `end` is the slot after the chain's newest entry, or 0 if it has none. So a chain needs another
// chunk exactly when `end` is a multiple of the chunk size, whether it's empty or its chunk is
// full.
pub type Chain { end: Size }

pub const empty_chain = Chain { end: 0 }

pub fn Chain.is_empty(self) -> Bool { @end == 0 }

pub type ChunkPool {
  slots: List<Entry>,
  rests: List<Chain>,  // For each chunk, the part of its chain that comes after it.
  free: Chain,         // The unused chunks, linked as if they were full.
}

pub fn ChunkPool.new(chunk_count: Size) -> ChunkPool {
  ChunkPool {
    slots: List.filled(chunk_count * chunk_size, Entry { key: 0, value: 0 }),
    rests: List.filled_by(chunk_count, chunk => Chain { end: chunk * chunk_size }),
    free: Chain { end: chunk_count * chunk_size },
  }
}

// Returns a number of chunks that's enough for this many entries, however they're shared among the
// chains. Each chain can leave all but one slot of a chunk unused.
pub fn chunks_needed(entry_count: Size, chain_count: u8) -> Size {
  (entry_count + Int(chain_count) * (chunk_size - 1)) / chunk_size
}

// Chains of any sizes fit, as long as they hold no more entries than the pool was sized for.
pub proof fn chains_fit(sizes: [Size], entry_count: Size, chain_count: u8) {
  require sizes.size == chain_count, sizes.sum() <= entry_count
  claim sizes.sum(size => size.ceil_div(chunk_size)) <= chunks_needed(entry_count, chain_count)
}

// Adds an entry to a chain. The caller has to have sized the pool by `chunks_needed`.
pub inline fn ChunkPool.push(edit self, edit chain: Chain, entry: Entry) {
  var slot = chain.end
  if slot % chunk_size == 0 {
    if @free.is_empty() { panic("the pool was sized for every entry that it's given") }
    slot = @free.end - chunk_size
    @free = replace(edit @rests[slot / chunk_size], chain)
  }

  @slots[slot] = entry
  chain.end = slot + 1
}

// Removes a chain's newest entry.
pub inline fn ChunkPool.pop(edit self, edit chain: Chain) -> Entry {
  require not chain.is_empty()

  slot = chain.end - 1
  if slot % chunk_size == 0 {
    chain = replace(edit @rests[slot / chunk_size], @free)
    @free = Chain { end: slot + chunk_size }
  } else {
    chain.end = slot
  }

  @slots[slot]
}

// A chain's entries, oldest first. It's none if the chain leaves the pool or has more than
// `max_chunks` chunks, as one that runs in a circle does.
pub spec fn ChunkPool.entries(self, chain: Chain, max_chunks: Int) -> [Entry]? {
  if chain.end == 0 { return [] }
  chunk = (chain.end - 1) / chunk_size
  if max_chunks <= 0 or chain.end > @slots.size or chunk >= @rests.size { return none }
  older = try @entries(@rests[chunk], max_chunks - 1)
  older + @slots[chunk * chunk_size..chain.end]
}
