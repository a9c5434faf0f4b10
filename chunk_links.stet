// Links a pool's chunks into chains, and keeps the unused ones in a chain of their own.

import ./vectors { lanes }

// A chunk is two runs of slots, and each run starts with a vector of spare ones (chunk_slots.stet).
pub const run = 256
pub const slots_per_chunk = 2 * run

// `end` is the slot after the chain's newest key, or 0 if it has none. So a chain needs another
// chunk exactly when `end` is a multiple of a run, whether it's empty or its chunk is full.
pub data Chain { end: Size }

pub const empty_chain = Chain { end: 0 }

pub fn Chain.is_empty(self) -> Bool { @end == 0 }

// These two are about the newest chunk.
pub fn Chain.chunk(self) -> Int { @end / slots_per_chunk }
pub fn Chain.start(self) -> Int { @chunk() * slots_per_chunk + lanes }

// Proofs know a chain by its number. After a pool's own come one that's being split, and the unused
// chunks.
pub const chain_count = 33
pub const being_split = chain_count
pub const unused = chain_count + 1

pub type Owner = Int where 0 <= it < unused

spec data Place { owner: Int, depth: Int }

pub type ChunkLinks {
  rests: List<Chain>,  // For each chunk, the part of its chain that comes after it.
  pub readonly free: Chain,  // The unused chunks, linked as if they were full.
  pub readonly chunks: ProofOnly<List<List<Int>>>,  // Each chain's chunks, oldest first.
  places: ProofOnly<List<Place>>,
}
  // No chunk is lost or shared, and each is linked to the one before it.
  claim @chunks.size == unused + 1 and @places.size == @rests.size
  claim @chunks.sum(chain => chain.size) == @rests.size
  claim every owner in 0..@chunks.size { are_linked(@rests, @places, owner, @chunks[owner]) }
  claim @free.end == full_end(@chunks[unused], @chunks[unused].size)

spec fn are_linked(rests: [Chain], places: [Place], owner: Int, chunks: [Int]) -> Bool {
  every depth, chunk in chunks {
    0 <= chunk < rests.size
      and chunk < places.size
      and places[chunk].owner == owner
      and places[chunk].depth == depth
      and rests[chunk].end == full_end(chunks, depth)
  }
}

// The end of a chain that has the first `count` of these chunks, all full.
pub spec fn full_end(chunks: [Int], count: Int) -> Int {
  if 0 < count <= chunks.size { chunks[count - 1] * slots_per_chunk + run } else { 0 }
}

pub spec fn ChunkLinks.count(self) -> Int { @rests.size }

pub fn ChunkLinks.new(count: Size) -> ChunkLinks {
  claim result.count() == count
  claim every owner in 0..unused { result.chunks[owner].size == 0 }

  spec chunks = range_list(0, unused).map(_ => range_list(0, 0)) + [range_list(0, count)]
  ChunkLinks {
    rests: List.filled_by(count, chunk => full_chunk(chunk - 1)),
    free: full_chunk(count - 1),
    chunks: proof_only(chunks),
    places: proof_only(range_list(0, count).map(depth => Place { owner: unused, depth })),
  }
}

fn full_chunk(chunk: Int) -> Chain { Chain { end: max(0, chunk * slots_per_chunk + run) } }

// Links an unused chunk in front of `rest`, and returns its first slot.
pub inline fn ChunkLinks.take_chunk(edit self, _owner: Owner, rest: Chain) -> Size {
  spec before = old @chunks
  proved require before[unused].size > 0
  proved require rest.end == full_end(before[_owner], before[_owner].size)
  claim result % slots_per_chunk == lanes and @count() == (old self).count()
  claim @chunks[_owner] == before[_owner] + [result / slots_per_chunk]
  claim @chunks[unused].size == before[unused].size - 1
  claim every other in 0..unused { other == _owner or identical(@chunks[other], before[other]) }
  claim never panics

  taken = @free
  spec chunk = taken.chunk()
  spec fewer = before.with_item_at(unused, before[unused][..before[unused].size - 1])
  @free = replace(edit @rests[taken.chunk()], rest)
  @places =
    proof_only(@places.with_item_at(chunk, Place { owner: _owner, depth: before[_owner].size }))
  @chunks = proof_only(fewer.with_item_at(_owner, before[_owner] + [chunk]))
  taken.start()
}

// Frees a chain's newest chunk, and returns the rest of the chain.
pub inline fn ChunkLinks.free_chunk(edit self, _owner: Owner, chain: Chain) -> Chain {
  spec before = old @chunks
  proved require before[_owner].last() == chain.chunk()
  claim @chunks[_owner] == before[_owner][..before[_owner].size - 1]
  claim result.end == full_end(@chunks[_owner], @chunks[_owner].size)
  claim @chunks[unused].size == before[unused].size + 1 and @count() == (old self).count()
  claim every other in 0..unused { other == _owner or identical(@chunks[other], before[other]) }

  spec chunk = chain.chunk()
  spec fewer = before.with_item_at(_owner, before[_owner][..before[_owner].size - 1])
  rest = replace(edit @rests[chain.chunk()], @free)
  @free = full_chunk(chain.chunk())
  @places =
    proof_only(@places.with_item_at(chunk, Place { owner: unused, depth: before[unused].size }))
  @chunks = proof_only(fewer.with_item_at(unused, before[unused] + [chunk]))
  rest
}

// Returns the part of a chain that comes after the chunk in which `part` ends.
pub inline fn ChunkLinks.rest_of(self, part: Chain) -> Chain {
  claim every owner in 0..unused {
    every depth, chunk in @chunks[owner] {
      if chunk == part.chunk() { result.end == full_end(@chunks[owner], depth) }
    }
  }

  @rests[part.chunk()]
}

// Exchanges the numbers by which proofs know two chains.
pub inline fn ChunkLinks.swap(edit self, _a: Owner, _b: Owner) {
  claim identical(@chunks, (old @chunks).swapped(_a, _b)) and @count() == (old self).count()

  @chunks = proof_only(@chunks.swapped(_a, _b))
  @places = proof_only(
    @places.map(place => Place {
      owner: if place.owner == _a { _b } else if place.owner == _b { _a } else { place.owner },
      depth: place.depth,
    })
  )
}
