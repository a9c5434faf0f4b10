// Passes ten million entries through a full queue at each of several sizes. The keys have to come
// out as they do from std's binary heap, and every value exactly once. It prints what each took.
import random
import ../radix_heap { Entry, RadixHeap }

const entry_count = 10_000_000

fn is_lower(a: Entry, b: Entry) -> Bool { a.key < b.key }

// Each entry's key is the last one removed plus its delay, and its value is its position.
fn through_radix_heap(delays: [u32], capacity: Size) -> List<Entry> {
  var queue = RadixHeap(capacity), removed = List<Entry>()
  for value, delay in delays {
    if queue.size == capacity and queue.pop() is some(entry) { removed.push(entry) }
    queue.push(queue.last_key + delay, u32(value))
  }

  while queue.pop() is some(entry) { removed.push(entry) }
  removed
}

fn through_binary_heap(delays: [u32], capacity: Size) -> List<Entry> {
  var queue = Heap<Entry>(), removed = List<Entry>()
  for value, delay in delays {
    if queue.size == capacity and queue.pop(is_lower) is some(entry) { removed.push(entry) }
    queue.push(Entry { key: (removed.last()?.key else 0) + delay, value: u32(value) }, is_lower)
  }

  while queue.pop(is_lower) is some(entry) { removed.push(entry) }
  removed
}

// Ties may come out in either order, so the entries are compared once they're sorted by value.
fn are_equivalent(take actual: List<Entry>, take expected: List<Entry>) -> Bool {
  if actual.map(entry => entry.key) != expected.map(entry => entry.key) { return false }
  actual.sort_by_int(entry => entry.value)
  expected.sort_by_int(entry => entry.value)
  actual == expected
}

fn main() -> u8 {
  var rng = random.new(1)
  for capacity in [100, 10_000, 1_000_000] {
    // With this range of delays, the keys end up using all 32 bits at every size.
    delays = List.filled_by(entry_count, _ => u32(rng.below(600 * capacity)))

    began = Clock.monotonic()
    actual = through_radix_heap(delays, capacity)
    halfway = Clock.monotonic()
    expected = through_binary_heap(delays, capacity)
    Console.print(
      "{capacity} queued: radix heap {halfway - began}, binary heap {Clock.monotonic() - halfway}"
    )

    if not are_equivalent(actual, expected) {
      Log.line("the two heaps gave different entries")
      return 1
    }
  }

  0
}
