// Returns a chain's chunks, newest first.
fn ChunkPool.chunks_of(self, chain: Chain) -> List<Int> {
  var chunks = List<Int>(), rest = chain
  while not rest.is_empty() {
    chunk = (rest.end - 1) / chunk_size
    chunks.push(chunk)
    rest = @rests[chunk]
  }

  chunks
}

type Which = Int where 0 <= it < 3
type Step = push(Which, u8) | pop(Which, u8)

// A step moves up to 255 entries, so that it often crosses from one chunk to the next.
test "chains act as separate stacks, and each chunk is in exactly one" (steps: List<Step>) {
  capacity = 300
  chunk_count = chunks_needed(capacity, 3)
  var pool = ChunkPool(chunk_count), chains = [empty_chain; 3]
  var model = List.filled(3, List<Entry>()), serial: u32 = 0
  for step in steps {
    match step {
      :push(which, count) => for _ in 0..min(Int(count), capacity - model.sum(each => each.size)) {
        serial += 1
        entry = Entry { key: serial, value: ~serial }
        pool.push(edit chains[which], entry)
        model[which].push(entry)
      }
      :pop(which, count) => for _ in 0..min(Int(count), model[which].size) {
        expect pool.pop(edit chains[which]) == model[which].pop()
      }
    }

    var seen = pool.chunks_of(pool.free)
    for which, chain in chains {
      expect pool.chunks_of(chain).size == model[which].size.ceil_div(chunk_size)
      seen.append(pool.chunks_of(chain))
    }

    expect seen.sorted() == List.filled_by(chunk_count, chunk => chunk)
  }
}

test "the worst sharing of entries takes every chunk that was asked for" {
  sizes = [1, chunk_size + 1, 2 * chunk_size + 1]
  var pool = ChunkPool(chunks_needed(sizes.sum(), 3)), chains = [empty_chain; 3]
  for which, size in sizes {
    for _ in 0..size { pool.push(edit chains[which], Entry { key: 0, value: 0 }) }
  }

  expect pool.free.is_empty()
}
