// Stacks of entries, each kept as a chain of chunks from one pool. A chain gives a chunk back the
// moment that it's empty, so only the chain's newest chunk can be partly filled.

import ./chunk_links {
  Chain, ChunkLinks, being_split, chain_count, empty_chain, full_end, run, slots_per_chunk, unused,
}
import ./chunk_slots {
  Entry, chunk_of, differ_only_in, entry_at, is_least, load, side, span, split_span, store, zipped,
}
import ./vectors { lanes }

part proofs/chunk_pool

// This is how many entries a chunk holds.
pub const chunk_size = run - lanes

pub type ChainId = Int where 0 <= it < chain_count

// Entries that have just been removed. They can be read from the pool until it next changes.
pub type Batch { start: Size, pub readonly count: Size }

pub type ChunkPool {
  slots: List<u32>,
  links: ChunkLinks,
  chains: [Chain; chain_count],
  pub readonly capacity: Size,
  pub readonly entries: ProofOnly<List<List<Entry>>>,  // Each chain's, oldest first.
}
  // The pool has the chunks that its capacity needs, and is within that capacity.
  claim @links.count() == chunks_needed(@capacity)
  claim @slots.size == @links.count() * slots_per_chunk + lanes
  claim @entries.size == chain_count and @entries.sum(chain => chain.size) <= @capacity
  // Each chain's chunks hold its entries, and all but the newest are full.
  claim every id in 0..chain_count {
    is_chain(@links.chunks[id], @chains[id].end)
      and @entries[id] == stored(@slots, @links.chunks[id], @chains[id].end)
  }
  claim @links.chunks[being_split].size == 0

pub spec fn ChunkPool.size(self) -> Int { @entries.sum(chain => chain.size) }

pub spec fn ChunkPool.count_of(self, entry: Entry) -> Int {
  @entries.sum(chain => chain.count_of(entry))
}

pub spec fn ChunkPool.entries_in(self, batch: Batch) -> [Entry] {
  span(@slots, batch.start, batch.start + batch.count)
}

// This many slots can be read from the start of a batch.
pub inline fn ChunkPool.room_at(self, batch: Batch) -> Int { @slots.size - run - batch.start }

pub fn ChunkPool.new(capacity: Size) -> ChunkPool {
  claim result.capacity == capacity and every chain in result.entries { chain.size == 0 }

  count = chunks_needed(capacity)
  ChunkPool {
    slots: List.filled(count * slots_per_chunk + lanes, u32(0)),
    links: ChunkLinks(count),
    chains: [empty_chain; chain_count],
    capacity,
    entries: proof_only(range_list(0, chain_count).map(_ => span([], 0, 0))),
  }
}

// A split reads one chunk while it fills two others.
const chunks_for_a_split = 3

// Returns a number of chunks that's enough for this many entries, however they're shared among the
// chains, and for a split. Each chain can leave all but one slot of a chunk unused.
fn chunks_needed(entry_count: Size) -> Size {
  min(entry_count, (entry_count + chain_count * (chunk_size - 1)) / chunk_size) + chunks_for_a_split
}

pub inline fn ChunkPool.is_empty(self, id: ChainId) -> Bool {
  claim result == (@entries[id].size == 0)

  @chains[id].is_empty()
}

pub inline fn ChunkPool.holds_at_most(self, id: ChainId, count: Size) -> Bool {
  proved require @entries[id].size > 0, count <= chunk_size
  claim result == (@entries[id].size <= count)

  chain = @chains[id]
  (chain.end - chain.start() <= count) & @links.rest_of(chain).is_empty()
}

pub inline fn ChunkPool.newest_key(self, id: ChainId) -> u32 {
  proved require @entries[id].size > 0
  claim result == @entries[id][@entries[id].size - 1].key

  @slots[@chains[id].end - 1]
}

pub inline fn ChunkPool.push(edit self, id: ChainId, entry: Entry) {
  proved require @size() < @capacity
  claim @entries[id] == (old @entries)[id] + [entry]
  claim identical(@entries, (old @entries).with_item_at(id, @entries[id]))

  proof has_chunks_to_spare(self)
  var slot = @chains[id].end
  if slot % run == 0 { slot = @links.take_chunk(id, @chains[id]) }
  prove stored(@slots, @links.chunks[id], slot) == @entries[id]
  @slots[slot + run] = entry.value
  @slots[slot] = entry.key
  @chains[id].end = slot + 1
  proof others_are_kept(@links, old @slots, @slots, id, id)
  spec start = newest_start(@links.chunks[id])
  prove span(@slots, start, slot + 1) == span(old @slots, start, slot) + [entry]
  @entries = proof_only(@entries.with_item_at(id, @entries[id] + [entry]))
}

// Removes up to `most` of a chain's newest entries, all from one chunk.
pub inline fn ChunkPool.pop_many(edit self, id: ChainId, most: Size) -> Batch {
  proved require @entries[id].size > 0, 0 < most <= chunk_size
  claim 0 < result.count <= most <= @room_at(result)
  claim if (old @entries)[id].size <= most { @entries[id].size == 0 }
  claim (old @entries)[id] == @entries[id] + @entries_in(result)
  claim identical(@entries, (old @entries).with_item_at(id, @entries[id]))

  chain = @chains[id]
  start = max(chain.start(), chain.end - most)
  prove span(@slots, chain.start(), chain.end)
    == span(@slots, chain.start(), start) + span(@slots, start, chain.end)
  @chains[id] = if start == chain.start() {
    @links.free_chunk(id, chain)
  } else {
    Chain { end: start }
  }

  @entries =
    proof_only(@entries.with_item_at(id, stored(@slots, @links.chunks[id], @chains[id].end)))
  Batch { start, count: chain.end - start }
}

// Returns a batch's keys and its values. Any that are past its count are junk.
pub inline fn ChunkPool.read(self, batch: Batch, count: Size) -> ([u32], [u32]) {
  require batch.count <= count <= @room_at(batch)
  claim result.0.size == count and result.1.size == count
  claim zipped(result.0, result.1, batch.count) == @entries_in(batch)

  (@slots[batch.start..][..count], @slots[batch.start + run..][..count])
}

pub inline fn ChunkPool.swap(edit self, a: ChainId, b: ChainId) {
  claim identical(@entries, (old @entries).swapped(a, b))

  @chains.swap(a, b)
  @links.swap(a, b)
  @entries = proof_only(@entries.swapped(a, b))
}

// Returns the bits in which any two of a chain's keys differ.
pub simd fn ChunkPool.varying_bits(self, id: ChainId) -> u32 {
  spec all = @entries[id]
  proved require all.size > 0
  claim every entry in all { entry.key ^ all[all.size - 1].key <= result }

  @survey(id).varying
}

// Returns the smallest of a chain's keys.
pub simd fn ChunkPool.least_key(self, id: ChainId) -> u32 {
  spec all = @entries[id]
  proved require all.size > 0
  claim is_least(result, all)

  @survey(id).least
}

data Survey { least: u32, varying: u32 }

// Reads all of a chain's keys. It's inlined, so a caller only pays for the answer that it uses.
inline fn ChunkPool.survey(self, id: ChainId) -> Survey {
  spec all = @entries[id]
  proved require all.size > 0
  claim is_least(result.least, all)
  claim every entry in all { entry.key ^ all[all.size - 1].key <= result.varying }

  newest = @newest_key(id)
  var source = @chains[id], least = newest, varying: u32 = 0
  spec var chunks = @links.chunks[id]
  while not source.is_empty() {
    spec rest = stored(@slots, chunks, source.end)

    invariant chunks.is_prefix_of(@links.chunks[id]) and is_chain(chunks, source.end)
    invariant rest.is_prefix_of(all)
    invariant any entry in all { entry.key == least }
    invariant every i in rest.size..all.size { least <= all[i].key }
    invariant every i in rest.size..all.size { all[i].key ^ newest <= varying }
    decreases chunks.size

    keys = @slots[source.start()..source.end]
    least = least_of(least, keys)
    varying = with_differences(varying, keys, newest)
    spec start = newest_start(chunks)
    spec older = (chunks.size - 1) * chunk_size
    prove every i in start..source.end { least <= @slots[i] }
    prove every i in start..source.end { @slots[i] ^ newest <= varying }
    prove every i in older..rest.size { all[i].key == @slots[start + i - older] }
    prove every i in start..source.end { @slots[i] == all[older + i - start].key }
    source = @links.rest_of(source)
    spec chunks = chunks[..chunks.size - 1]
  }

  Survey { least, varying }
}

inline fn with_differences(bits: u32, keys: [u32], sample: u32) -> u32 {
  claim result >= bits and every key in keys { key ^ sample <= result }

  var varying = bits
  for key in keys { varying |= key ^ sample }
  varying
}

inline fn least_of(first: u32, keys: [u32]) -> u32 {
  claim result == first or keys.has(result)
  claim result <= first and every key in keys { result <= key }

  var least = first
  for key in keys { least = min(least, key) }
  least
}

// Moves those of a chain's entries whose keys have `bit` set to another chain, which was empty.
// While it works, each of the two always has a free slot, even if that takes an empty chunk.
pub simd fn ChunkPool.split(edit self, id: ChainId, bit: u32, to: ChainId) {
  spec all = (old @entries)[id]
  proved require id != to, @entries[to].size == 0
  claim is_split(all, bit, @entries[id], @entries[to], [])
  claim identical(
    @entries,
    (old @entries).with_item_at(id, @entries[id]).with_item_at(to, @entries[to]),
  )

  proof has_chunks_to_spare(self)
  @links.swap(id, being_split)
  var source = @chains[id]
  var low = @links.take_chunk(id, empty_chain)
  var high = @links.take_chunk(to, empty_chain)
  var at: Size = source.start()
  while not source.is_empty() {
    spec chunks = @links.chunks
    spec left = unread(@slots, chunks[being_split], at, source.end)

    invariant @links.count() == (old @links).count() and @slots.size == old @slots.size
    invariant is_chain(chunks[being_split], source.end)
    invariant source.is_empty() or source.start() <= at < source.end
    invariant has_free_slot(chunks[id], low) and has_free_slot(chunks[to], high)
    invariant is_split(
      all,
      bit,
      stored(@slots, chunks[id], low),
      stored(@slots, chunks[to], high),
      left,
    )
    invariant chunks[unused].size + chunks[being_split].size + chunks[id].size + chunks[to].size
      >= all.size / chunk_size + chunks_for_a_split
    invariant every other in 0..chain_count {
      other == id
        or other == to
        or (identical(chunks[other], (old @links).chunks[other])
          and @entries[other] == stored(@slots, chunks[other], @chains[other].end))
    }

    decreases left.size

    spec (from, was, lows, highs) =
      (at, @slots, stored(@slots, chunks[id], low), stored(@slots, chunks[to], high))
    split_some(edit @slots, @links, id, to, edit at, source.end, bit, edit low, edit high)
    proof stays_split(all, bit, lows, highs, was, @links.chunks[being_split], from, at, source.end)
    if low % slots_per_chunk >= run { low = carry_over(edit @slots, edit @links, id, low) }
    if high % slots_per_chunk >= run { high = carry_over(edit @slots, edit @links, to, high) }
    prove is_split(
      all,
      bit,
      stored(@slots, @links.chunks[id], low),
      stored(@slots, @links.chunks[to], high),
      unread(@slots, @links.chunks[being_split], at, source.end),
    )
    if at == source.end {
      source = @links.free_chunk(being_split, source)
      at = source.start()
    }
  }

  @chains[id] = finish(@slots, edit @links, id, low)
  @chains[to] = finish(@slots, edit @links, to, high)
  @entries =
    proof_only(@entries.with_item_at(id, stored(@slots, @links.chunks[id], @chains[id].end)))
  @entries =
    proof_only(@entries.with_item_at(to, stored(@slots, @links.chunks[to], @chains[to].end)))
}

// Each of `all` is on its side, or has yet to be read.
pub spec fn is_split(all: [Entry], bit: u32, low: [Entry], high: [Entry], left: [Entry]) -> Bool {
  low.size + high.size + left.size == all.size
    and (every entry in low { entry.key & bit == 0 })
    and (every entry in high { entry.key & bit != 0 })
    and every entry: Entry {
      low.count_of(entry) + high.count_of(entry) + left.count_of(entry) == all.count_of(entry)
    }
}

// This is `split_span`, with claims about whole chains.
inline fn split_some(
  edit slots: [u32],
  _links: ChunkLinks,
  _id: ChainId,
  _to: ChainId,
  edit at: Size,
  end: Size,
  bit: u32,
  edit low: Size,
  edit high: Size,
) {
  spec chunks = _links.chunks
  proved require _id != _to, slots.size == _links.count() * slots_per_chunk + lanes
  proved require has_free_slot(chunks[_id], low), has_free_slot(chunks[_to], high)
  proved require is_chain(chunks[being_split], end), newest_start(chunks[being_split]) <= at < end
  claim old at < at <= end
  claim old low <= low < newest_start(chunks[_id]) + run
    and old high <= high < newest_start(chunks[_to]) + run
  claim stored(slots, chunks[_id], low)
    == stored(old slots, chunks[_id], old low) + side(span(old slots, old at, at), bit, false)
  claim stored(slots, chunks[_to], high)
    == stored(old slots, chunks[_to], old high) + side(span(old slots, old at, at), bit, true)
  claim keeps_chains_but(_links, old slots, slots, _id, _to)

  split_span(edit slots, edit at, end, bit, edit low, edit high)
  proof others_are_kept(_links, old slots, slots, _id, _to)
}

// Moves what spilled past the end of a full chunk into a new one, and returns the chain's new end.
inline fn carry_over(edit slots: [u32], edit links: ChunkLinks, id: ChainId, end: Size) -> Size {
  spec before = (old links).chunks
  proved require slots.size == links.count() * slots_per_chunk + lanes
  proved require before[unused].size > 0, before[id].size > 0
  proved require chunk_size <= end - newest_start(before[id]) < run
  claim has_free_slot(links.chunks[id], result) and links.count() == (old links).count()
  claim stored(slots, links.chunks[id], result) == stored(old slots, before[id], end)
  claim links.chunks[id].size == before[id].size + 1
    and links.chunks[unused].size == before[unused].size - 1
  claim every other in 0..unused { other == id or identical(links.chunks[other], before[other]) }
  claim keeps_chains_but(links, old slots, slots, id, id)

  spilled = end % run
  (keys, values) = load(slots, end - spilled)
  start = links.take_chunk(id, Chain { end: end - spilled })
  store(edit slots, start, keys, values)
  proof others_are_kept(links, old slots, slots, id, id)
  spec first = newest_start(before[id])
  prove span(old slots, first, end)
    == span(old slots, first, end - spilled) + span(slots, start, start + spilled)
  start + spilled
}

// Gives back a chain's newest chunk if it's empty.
inline fn finish(_slots: [u32], edit links: ChunkLinks, id: ChainId, end: Size) -> Chain {
  spec before = (old links).chunks
  proved require has_free_slot(before[id], end)
  claim is_chain(links.chunks[id], result.end) and links.count() == (old links).count()
  claim stored(_slots, links.chunks[id], result.end) == stored(_slots, before[id], end)
  claim every other in 0..unused { other == id or identical(links.chunks[other], before[other]) }

  chain = Chain { end }
  if end == chain.start() { links.free_chunk(id, chain) } else { chain }
}
