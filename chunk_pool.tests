// Returns a chain's chunks, newest first.
fn ChunkPool.chunks_of(self, chain: Chain) -> List<Int> {
  var chunks = List<Int>(), rest = chain
  while not rest.is_empty() {
    chunk = rest.chunk()
    chunks.push(chunk)
    rest = @links.rest_of(rest)
  }

  chunks
}

type Which = Int where 0 <= it < 3
type Bit = Int where 0 <= it < 12
type Step = push(Which, u8) | pop(Which, u8) | split(Which, Bit)

// A step moves up to 255 entries, so that it often crosses from one chunk to the next.
test "chains act as separate stacks, and each chunk is in exactly one" (steps: List<Step>) {
  capacity = 4 * chunk_size
  chunk_count = chunks_needed(capacity)
  var pool = ChunkPool(capacity)
  var model = List.filled(3, List<Entry>()), serial: u32 = 0
  for step in steps {
    match step {
      :push(which, count) => for _ in 0..min(Int(count), capacity - model.sum(each => each.size)) {
        serial += 1
        entry = Entry { key: serial, value: ~serial }
        pool.push(which, entry)
        model[which].push(entry)
      }
      :pop(which, count) => if model[which].size > 0 {
        most = 1 + count % chunk_size
        in_newest_chunk = 1 + (model[which].size - 1) % chunk_size
        expected = model[which].split_off(model[which].size - min(Int(most), in_newest_chunk))
        batch = pool.pop_many(which, most)
        expect pool.list(batch) == expected
      }
      :split(which, bit) => if model[(which + 1) % 3].is_empty() {
        (other, mask) = ((which + 1) % 3, u32(1) << bit)
        pool.split(which, mask, to: other)

        // A split goes through the chunks from the newest.
        entries = model[which].chunks(chunk_size).list().reversed().flat_map(chunk => chunk.list())
        model[which] = entries.filter(entry => entry.key & mask == 0)
        model[other] = entries.filter(entry => entry.key & mask != 0)
      }
    }

    var seen = pool.chunks_of(pool.links.free)
    for which, chain in pool.chains[..3] {
      expect pool.chunks_of(chain).size == model[which].size.ceil_div(chunk_size)
      seen.append(pool.chunks_of(chain))
    }

    expect seen.sorted() == List.filled_by(chunk_count, chunk => chunk)
  }
}

test "the worst sharing of entries takes every chunk but those that a split needs" {
  sizes = List.filled_by(chain_count, which => which % 3 * chunk_size + 1)
  var pool = ChunkPool(sizes.sum())
  for which, size in sizes {
    for _ in 0..size { pool.push(which, Entry { key: 0, value: 0 }) }
  }

  expect pool.chunks_of(pool.links.free).size == chunks_for_a_split
}

test "a long chain can be split in a pool with no more than that to spare" {
  (size, bit) = (chunk_size * each(1, 3) + each(0, 1), each(u32(1), 256, 1 << 31))
  var pool = ChunkPool(size + chain_count - 2)
  for other in 2..chain_count { pool.push(other, Entry { key: 0, value: 0 }) }
  entries = List.filled_by(size, i => Entry { key: u32(i), value: ~u32(i) })
  for entry in entries { pool.push(0, entry) }
  expect pool.chunks_of(pool.links.free).size == chunks_for_a_split + Int(size % chunk_size == 0)
  expect pool.varying_bits(0) == (1 << (size - 1).bit_width()) - 1

  pool.split(0, bit, to: 1)
  expect pool.pop_all(0) == entries.filter(entry => entry.key & bit == 0)
  expect pool.pop_all(1) == entries.filter(entry => entry.key & bit != 0)
}

// Returns the entries in order of their keys.
fn ChunkPool.pop_all(edit self, id: ChainId) -> List<Entry> {
  var entries = List<Entry>()
  while not @is_empty(id) {
    batch = @pop_many(id, chunk_size)
    entries.append(@list(batch))
  }

  entries.sorted_by(entry => entry.key)
}

fn ChunkPool.list(self, batch: Batch) -> List<Entry> {
  (keys, values) = @read(batch, batch.count)
  List.filled_by(batch.count, i => Entry { key: keys[i], value: values[i] })
}
