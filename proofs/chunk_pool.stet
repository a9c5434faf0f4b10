// What a chain's chunks hold, and the lemmas that the pool's proofs use.

part of chunk_pool

// The first slot of a chain's newest chunk.
spec fn newest_start(chunks: [Int]) -> Int {
  if chunks.size == 0 { lanes } else { chunks[chunks.size - 1] * slots_per_chunk + lanes }
}

// The chain is empty, or ends in its newest chunk, which isn't.
spec fn is_chain(chunks: [Int], end: Int) -> Bool {
  if chunks.size == 0 { end == 0 } else { 0 < end - newest_start(chunks) <= chunk_size }
}

spec fn has_free_slot(chunks: [Int], end: Int) -> Bool {
  chunks.size > 0 and 0 <= end - newest_start(chunks) < chunk_size
}

// The entries in chunks that are all full.
spec fn in_full(slots: [u32], chunks: [Int]) -> [Entry] {
  claim result.size == chunks.size * chunk_size

  if chunks.size == 0 { return [] }
  start = newest_start(chunks)
  in_full(slots, chunks[..chunks.size - 1]) + span(slots, start, start + chunk_size)
}

// A chain's entries, apart from those of its newest chunk that come before `at`.
spec fn unread(slots: [u32], chunks: [Int], at: Int, end: Int) -> [Entry] {
  if chunks.size == 0 {
    []
  } else {
    in_full(slots, chunks[..chunks.size - 1]) + span(slots, at, end)
  }
}

spec fn stored(slots: [u32], chunks: [Int], end: Int) -> [Entry] {
  unread(slots, chunks, newest_start(chunks), end)
}

// The chain has the same entries in both, wherever in its newest chunk it ends.
spec fn keeps_chain(before: [u32], after: [u32], chunks: [Int]) -> Bool {
  start = newest_start(chunks)
  every at in start..start + run {
    every end in 0..start + run {
      unread(after, chunks, at, end) == unread(before, chunks, at, end)
    }
  }
}

spec fn keeps_chains_but(links: ChunkLinks, before: [u32], after: [u32], a: Int, b: Int) -> Bool {
  every id in 0..unused {
    id == a or id == b or keeps_chain(before, after, links.chunks[id])
  }
}

proof fn full_chunks_are_kept(before: [u32], after: [u32], chunks: [Int], a: Int, b: Int) {
  require differ_only_in(before, after, a, b),
    every chunk in chunks { chunk >= 0 and chunk != a and chunk != b }
  decreases chunks.size
  claim in_full(after, chunks) == in_full(before, chunks)

  if chunks.size > 0 {
    full_chunks_are_kept(before, after, chunks[..chunks.size - 1], a, b)
    start = newest_start(chunks)
    prove span(after, start, start + chunk_size) == span(before, start, start + chunk_size)
  }
}

proof fn chain_is_kept(before: [u32], after: [u32], chunks: [Int], a: Int, b: Int) {
  require differ_only_in(before, after, a, b),
    every chunk in chunks { chunk >= 0 and chunk != a and chunk != b }
  claim keeps_chain(before, after, chunks)
}

// Writing in two chains' newest chunks harms neither their older ones nor any other chain.
proof fn others_are_kept(links: ChunkLinks, before: [u32], after: [u32], a: ChainId, b: ChainId) {
  (first, second) = (links.chunks[a], links.chunks[b])

  require first.size > 0, second.size > 0
  require differ_only_in(before, after, first[first.size - 1], second[second.size - 1])

  claim keeps_chains_but(links, before, after, a, b)
  claim in_full(after, first[..first.size - 1]) == in_full(before, first[..first.size - 1])
  claim in_full(after, second[..second.size - 1]) == in_full(before, second[..second.size - 1])

  (x, y) = (first[first.size - 1], second[second.size - 1])
  full_chunks_are_kept(before, after, first[..first.size - 1], x, y)
  prove every id in 0..unused {
    if id != a and id != b { keeps_chain(before, after, links.chunks[id]) }
  } by {
    chain_is_kept(before, after, links.chunks[id], x, y)
  }
}

// Chains that each have at most one partial chunk waste no more than that.
proof fn chains_fit(chunks: [List<Int>], entries: [List<Entry>], count: Int) {
  require 0 <= count <= min(chunks.size, entries.size)
  require every id in 0..count { (chunks[id].size - 1) * chunk_size < entries[id].size }
  decreases count
  claim chunks[..count].sum(chain => chain.size) <= entries[..count].sum(chain => chain.size)
  claim chunks[..count].sum(chain => chain.size) * chunk_size
    <= entries[..count].sum(chain => chain.size) + count * (chunk_size - 1)

  if count > 0 { chains_fit(chunks, entries, count - 1) }
}

// However a pool's entries lie, and even if it's full, it has enough unused chunks for a split.
proof fn has_chunks_to_spare(pool: ChunkPool) {
  claim pool.links.chunks[unused].size >= chunks_for_a_split

  chunks = pool.links.chunks
  chains_fit(chunks, pool.entries, chain_count)
}

proof fn sides_share(entries: [Entry], bit: u32) {
  claim is_split(entries, bit, side(entries, bit, false), side(entries, bit, true), [])
}

proof fn stays_split(
  all: [Entry],
  bit: u32,
  low: [Entry],
  high: [Entry],
  slots: [u32],
  chunks: [Int],
  from: Int,
  at: Int,
  end: Int,
) {
  moved = span(slots, from, at)

  require chunks.size > 0, from <= at <= end
  require is_split(all, bit, low, high, unread(slots, chunks, from, end))

  claim is_split(
    all,
    bit,
    low + side(moved, bit, false),
    high + side(moved, bit, true),
    unread(slots, chunks, at, end),
  )

  sides_share(moved, bit)
  prove span(slots, from, end) == moved + span(slots, at, end)
}
