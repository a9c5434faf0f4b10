// Looks at queues of a million entries. Every look has to give the right key, and a million looks
// have to take under a second.
import random
import ../radix_heap { RadixHeap }

const million = 1_000_000
const far: u32 = 3_000_000_000

// This is for jobs that also push and remove millions of entries, and may be built unoptimized. If
// each look read its bucket, they'd take many minutes.
const time_allowed = 20s

fn far_keys(room: Size) -> RadixHeap {
  var queue = RadixHeap(million + room)
  for i in reverse 0..million { queue.push(far + u32(i), 0) }
  queue
}

fn only_looks(edit queue: RadixHeap) -> Bool {
  for _ in 0..million {
    if queue.peek_key() != far { return false }
  }

  true
}

// Each removal leaves the million as the lowest bucket, and the next push goes below them.
fn passes_below(edit queue: RadixHeap) -> Bool {
  for _ in 0..million {
    key = queue.last_key + 1000
    if queue.peek_key() != far { return false }
    queue.push(key, 0)
    if queue.peek_key() != key or queue.pop()?.key != key { return false }
  }

  true
}

// Each push goes into the bucket that was just looked at, and is its smallest.
fn undercuts(edit queue: RadixHeap) -> Bool {
  for i in 0..million {
    if queue.peek_key() != far - u32(i) { return false }
    queue.push(far - u32(i + 1), 0)
  }

  true
}

fn churns(edit queue: RadixHeap, spread: Int) -> Bool {
  var rng = random.new(1)
  for turn in 0..3 * million {
    seen = queue.peek_key()
    if queue.pop()?.key != seen { return false }
    if turn >= 2 * million { continue }
    next = queue.peek_key() else return false
    key = queue.last_key + u32(rng.below(spread))
    queue.push(key, 0)
    if queue.peek_key() != min(next, key) { return false }
  }

  queue.peek_key() is none
}

fn is_right_and_quick<E>(
  name: Str,
  take queue: RadixHeap,
  job: fn(edit RadixHeap) -> Bool fails E,
  limit: Duration = time_allowed,
) -> Bool fails E {
  began = Clock.monotonic()
  is_right = job(edit queue)
  elapsed = Clock.monotonic() - began
  Console.print("{name}: {elapsed}")
  if not is_right { Log.line("a look gave the wrong key") }
  if elapsed >= limit { Log.line("that should take under {limit}") }
  is_right and elapsed < limit
}

fn main() -> u8 {
  var equal_keys = RadixHeap(million)
  for _ in 0..million { equal_keys.push(far, 0) }

  passed = is_right_and_quick("a million looks", far_keys(room: 0), only_looks, limit: 1s)
    and is_right_and_quick("pushes and removals below", far_keys(room: 1), passes_below)
    and is_right_and_quick("ever smaller pushes", far_keys(room: million), undercuts)
    and is_right_and_quick("scattered keys", far_keys(room: 0), (edit q) => churns(edit q, 1 << 27))
    and is_right_and_quick("equal keys", equal_keys, (edit q) => churns(edit q, 1))
  if passed { 0 } else { 1 }
}
