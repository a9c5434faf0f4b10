import random

type Width = Int where 0 <= it <= 32

fn BatchQueue.list(self, batch: Batch) -> List<Entry> {
  List.filled_by(batch.count, i => Entry { key: @read(batch).0[i], value: @read(batch).1[i] })
}

test "entries that are moved in bulk come out once each, and in order but for their low bits" (
  counts: [u8; 6],
  spread: Width,
  bits: LowBits,
  seed: u32,
) {
  var queue = BatchQueue(3060, bits), rng = random.new(seed)
  var pushed = List<Entry>(), popped = List<Entry>()
  for round, count in counts {
    room = min(1 << spread, Int(u32.max_value() - queue.floor) + 1)
    offered = List.filled_by(2 * Int(count), i => {
      Entry { key: queue.floor + u32(rng.below(room)), value: u32(1000 * round + i) }
    })

    for entry in offered { queue.push(entry) }
    pushed.append(offered)
    if queue.size == 0 { continue }
    least = pushed.filter(entry => not popped.has(entry)).min_by(entry => entry.key)?.key
    batch = queue.pop_near_least(most: 1 + rng.below(chunk_size))
    near = queue.list(batch)
    expect near.size > 0 and queue.floor == least.map(key => (key >> bits) << bits)
    expect near.all(entry => entry.key >> bits == queue.floor >> bits)
    popped.append(near)
    expect queue.size == pushed.size - popped.size
  }

  while queue.size > 0 {
    batch = queue.pop_any()
    popped.append(queue.list(batch))
  }

  queue.rewind()
  expect queue.size == 0 and queue.floor == 0
  expect popped.sorted_by(entry => entry.value) == pushed.sorted_by(entry => entry.value)
}
