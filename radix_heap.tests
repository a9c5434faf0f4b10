import random
import ./chunk_links { chain_count }
import ./chunk_pool { chunk_size }

fn RadixHeap.pop_all(edit self) -> List<Entry> {
  var entries = List<Entry>()
  while @pop() is some(entry) { entries.push(entry) }
  entries
}

test "keys come out in order, with their values" {
  var queue = RadixHeap(4)
  queue.push(70, 1)
  queue.push(u32.max_value(), 2)
  queue.push(0, 3)
  queue.push(9, 4)
  expect queue.pop_all().map(entry => entry.value) == [3, 4, 1, 2]
  expect queue.pop() is none and queue.last_key == u32.max_value()
}

test "a key may equal the last one removed, but not be below it, even in an empty queue" {
  var queue = RadixHeap(4)
  queue.push(10, 1)
  _ = queue.pop()
  expect queue.push(9, 2) fails :below_last_key
  queue.push(10, 3)
  expect queue.pop_all() == [Entry { key: 10, value: 3 }]
}

test "a full queue refuses a push until an entry is removed" {
  var queue = RadixHeap(1)
  queue.push(5, 1)
  expect queue.push(6, 2) fails :full
  expect queue.pop() == Entry { key: 5, value: 1 }
  queue.push(6, 3)
  expect queue.pop_all() == [Entry { key: 6, value: 3 }]
}

test "a push that's too low and into a full queue is refused as too low" {
  var queue = RadixHeap(1)
  queue.push(10, 1)
  _ = queue.pop()
  queue.push(12, 2)
  expect queue.push(9, 3) fails :below_last_key
  expect queue.push(11, 4) fails :full
  expect queue.peek_key() == 12
  expect queue.pop() == Entry { key: 12, value: 2 }
}

test "a queue with no room refuses everything" {
  var queue = RadixHeap(0)
  expect queue.push(0, 0) fails :full
  expect queue.pop() is none
}

test "a refusal says why" {
  expect "{Refusal.full}" == "the queue is full"
  expect "{Refusal.below_last_key}" == "the key is below the last one that was removed"
}

fn queue_of(keys: [u32], capacity: Size) -> RadixHeap {
  var queue = RadixHeap(capacity)
  for key in keys { queue.push(key, 0) }
  queue
}

test "a look at a new queue gives none" {
  var queue = RadixHeap(each(10, 0))
  expect queue.peek_key() is none
}

test "a look gives the smallest key, and leaves its entry" {
  var queue = queue_of([30, 10, 20], capacity: 10)
  expect queue.peek_key() == 10
  expect queue.peek_key() == 10
  expect queue.size == 3
  expect queue.pop()?.key == 10
  expect queue.peek_key() == 20
  expect queue.pop()?.key == 20
  expect queue.peek_key() == 30
  expect queue.pop()?.key == 30
  expect queue.peek_key() is none
}

test "a full queue can be looked at" {
  var queue = queue_of([7, 9, 7], capacity: 3)
  expect queue.peek_key() == 7
  _ = queue.pop()
  expect queue.peek_key() == 7
  _ = queue.pop()
  expect queue.peek_key() == 9
}

test "a look gives the least and the greatest keys that there are" {
  var queue = queue_of([4_294_967_295, 0], capacity: 2)
  expect queue.peek_key() == 0
  _ = queue.pop()
  expect queue.peek_key() == 4_294_967_295
}

test "looks let a caller take just the entries that are due" {
  var queue = queue_of([3_600_001, 1_800_000, 7_200_000, 3_600_000], capacity: 4)
  var taken = List<u32>()
  while queue.peek_key() is some(key) and key <= 3_600_000 and queue.pop() is some(entry) {
    taken.push(entry.key)
  }

  expect taken == [1_800_000, 3_600_000] and queue.size == 2
  expect queue.peek_key() == 3_600_001
}

test "a key below the one that was seen can still be pushed, and is seen next" {
  var queue = queue_of([10, 3 << 30], capacity: 4)
  _ = queue.pop()
  expect queue.peek_key() == 3 << 30
  expect queue.push(9, 0) fails :below_last_key
  key = each(u32(10), 11, 1 << 30, (3 << 30) - 1)
  queue.push(key, 0)
  expect queue.peek_key() == key
  expect queue.last_key == 10 and queue.pop_all().map(entry => entry.key) == [key, 3 << 30]
}

test "a refused key isn't seen" {
  var queue = queue_of([7], capacity: 1)
  expect queue.peek_key() == 7
  expect queue.push(6, 0) fails :full
  expect queue.peek_key() == 7
}

test "a look finds the smallest key in any chunk of its bucket" {
  var keys = List.filled(2 * chunk_size + 3, u32(900))
  keys[each(0, chunk_size - 1, chunk_size, 2 * chunk_size, 2 * chunk_size + 2)] = 899
  var queue = queue_of(keys, keys.size)
  expect queue.peek_key() == 899
}

// The keys all start in the top bucket. The first removal spreads them over every other bucket,
// and leaves each of those with a chunk that has just one entry.
test "a full queue can be emptied when a removal scatters its entries" {
  copies = each(1, chunk_size + 1)
  top = u32(1) << 31
  var keys = List.filled(copies, top)
  for bit in 0..31 { keys.grow_by(copies, top + (u32(1) << bit)) }

  var queue = RadixHeap(keys.size)
  for key in keys { queue.push(key, 0) }
  expect queue.push(top, 0) fails :full
  expect queue.pop_all().map(entry => entry.key) == keys
}

test "a queue holds its capacity with an entry in every bucket" {
  keys = List.filled_by(chain_count, width => u32((1 << width) - 1))
  var queue = RadixHeap(keys.size)
  for key in reverse keys { queue.push(key, 0) }
  expect queue.pop_all().map(entry => entry.key) == keys
}

// Every higher bucket has just one entry, and both halves of the lowest spill as it's split.
test "a full queue can be emptied when its chunks are as empty as they can be" {
  var keys = List<u32>()
  for i in 0..2 * chunk_size { keys.push(u32(2 + i % 2)) }
  for bit in 2..32 { keys.push(u32(1) << bit) }

  var queue = RadixHeap(keys.size)
  for key in keys { queue.push(key, 0) }
  expect queue.pop_all().map(entry => entry.key) == keys.sorted()
}

// The plain version is a list that's searched for its smallest key.
type Model {
  capacity: Size,
  always_looks: Bool,  // There's a look before every push and removal.
  last_key: u32 = 0,
  entries: List<Entry> = [],
  pushes: u32 = 0,
}

fn look_at_both(edit queue: RadixHeap, model: Model) {
  expect queue.peek_key() == model.entries.min_by(entry => entry.key)?.key
}

// Every entry gets a value of its own, so one that's lost or duplicated can't pass for another.
fn push_both(edit queue: RadixHeap, edit model: Model, key: u32) {
  if model.always_looks { look_at_both(edit queue, model) }
  model.pushes += 1
  if key < model.last_key {
    expect queue.push(key, model.pushes) fails :below_last_key
  } else if model.entries.size == model.capacity {
    expect queue.push(key, model.pushes) fails :full
  } else {
    expect queue.push(key, model.pushes) succeeds
    model.entries.push(Entry { key, value: model.pushes })
  }
}

fn pop_both(edit queue: RadixHeap, edit model: Model) {
  if model.always_looks { look_at_both(edit queue, model) }
  popped = queue.pop()
  expect popped?.key == model.entries.min_by(entry => entry.key)?.key
  entry = popped else return
  _ = model.entries.swap_remove(model.entries.find(entry) else panic("no such entry is queued"))
  model.last_key = entry.key
}

type Width = Int where 0 <= it <= 32

type Step =
  | push(u32)
  | push_near(i8)         // This key is just above or below the last one removed.
  | push_many(u8, Width)  // These keys are above it by numbers of up to this many bits.
  | pop(u8)
  | look

type Steps = List<Step> where it.size <= 24

test "the queue agrees with a plain list" (
  capacity: u8,
  steps: Steps,
  seed: u32,
  always_looks: Bool,
) {
  var queue = RadixHeap(capacity), model = Model { capacity, always_looks }, rng = random.new(seed)
  for step in steps {
    match step {
      :push(key) => push_both(edit queue, edit model, key)
      :push_near(offset) => if u32.of(Int(model.last_key) + offset) is some(key) {
        push_both(edit queue, edit model, key)
      }
      :push_many(count, width) => for _ in 0..count {
        room = Int(u32.max_value() - model.last_key) + 1
        push_both(edit queue, edit model, model.last_key + u32(rng.below(min(1 << width, room))))
      }
      :pop(count) => for _ in 0..count { pop_both(edit queue, edit model) }
      :look => look_at_both(edit queue, model)
    }

    expect queue.size == model.entries.size and queue.last_key == model.last_key
  }

  for _ in 0..=capacity { pop_both(edit queue, edit model) }
}

// These keys all land in the sorted run that the first removal leaves, until it overflows.
test "many pushes just above the last key removed come out in order" {
  var queue = RadixHeap(1000), model = Model { capacity: 1000, always_looks: each(false, true) }
  for key in [u32(1) << 20, 3 << 19] { push_both(edit queue, edit model, key) }
  pop_both(edit queue, edit model)
  for i in 0..300 {
    push_both(edit queue, edit model, u32((1 << 20) + i * 7919 % 1000))
  }

  for _ in 0..=301 { pop_both(edit queue, edit model) }
}

// A width of 0 makes every key the same.
test "buckets of several chunks are spread, however closely their keys are bunched" {
  (width, capacity) = (each(0, 1, 4, 12, 27), 4 * chunk_size)
  var queue = RadixHeap(capacity), rng = random.new(1)
  var model = Model { capacity, always_looks: each(false, true) }
  for _ in 0..3 {
    while queue.size < capacity {
      push_both(edit queue, edit model, max(model.last_key, 5 << 28) + u32(rng.below(1 << width)))
    }

    for _ in 0..capacity / 2 { pop_both(edit queue, edit model) }
  }

  for _ in 0..=capacity / 2 { pop_both(edit queue, edit model) }
}

// The pool has only 36 chunks, so a chunk that leaked would soon be missed.
test "a queue that's kept full loses nothing as its chunks are recycled" {
  capacity = 200
  var queue = RadixHeap(capacity), rng = random.new(1)
  var model = Model { capacity, always_looks: each(false, true) }
  for _ in 0..10_000 {
    while queue.size < capacity {
      push_both(edit queue, edit model, model.last_key + u32(rng.below(1 << rng.below(24))))
    }

    pop_both(edit queue, edit model)
  }

  expect queue.pop_all().sorted_by(entry => entry.value) == model.entries.sorted_by(e => e.value)
}
