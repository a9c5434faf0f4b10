// Times the queue with and without a look before every push and removal, on keys of many kinds.
// Keys are made beforehand, so that little but the queue is timed. Each time is the best of five.
import random
import contour/radix_heap { RadixHeap }

const entry_count = 4_000_000
const million = 1_000_000

// Its first keys are pushed, and then an entry for each delay, with a removal first if it's full.
data Job { capacity: Size, first_keys: List<u32> = [], delays: List<u32> = [] }

fn main() {
  var rng = random.new(1)
  for capacity in [1, 10, 100, 10_000, million] {
    for spread in [1, 10, 600 * capacity] {
      delays = List.filled_by(entry_count, _ => u32(rng.below(spread)))
      compare("{capacity} waiting, keys within {spread}", Job { capacity, delays })
    }
  }

  // About half of these are the smallest so far, and there's no telling which.
  falling = List.filled_by(million, i => u32(4_000_000_000 - 10 * i - rng.below(60)))
  scattered = List.filled_by(million, _ => u32(3_000_000_000 + rng.below(1_000_000_000)))
  compare("only pushing falling keys", Job { capacity: million, first_keys: falling })
  compare("only pushing scattered keys", Job { capacity: million, first_keys: scattered })

  // Each removal leaves the million as the lowest bucket, and the next push goes below them.
  delays = List.filled_by(entry_count, _ => u32(rng.below(100)))
  compare("1 waiting below a million", Job { capacity: million + 1, first_keys: scattered, delays })
}

fn compare(name: Str, job: Job) {
  var without = 1h, with_looks = 1h, digest = 0
  for _ in 0..5 {
    began = Clock.monotonic()
    digest +%= run<0>(job)
    halfway = Clock.monotonic()
    digest +%= run<1>(job)
    without = min(without, halfway - began)
    with_looks = min(with_looks, Clock.monotonic() - halfway)
  }

  ratio = with_looks.float_seconds() / without.float_seconds()
  Console.print("{name}: {digest}")
  Log.line("{without.ms()} ms, or {ratio.to_fixed(2)} times that with looks, for {name}")
}

// `looks` is 0 or 1, and each gets its own copy of the code.
fn run<looks>(job: Job) -> Int {
  var queue = RadixHeap(job.capacity), digest = 0
  for key in job.first_keys {
    digest +%= look<looks>(edit queue)
    queue.push(key, 0)
  }

  for delay in job.delays {
    if queue.size == queue.capacity {
      digest +%= look<looks>(edit queue)
      _ = queue.pop()
    }

    digest +%= look<looks>(edit queue)
    queue.push(queue.last_key + delay, 0)
  }

  digest +% Int(queue.last_key)
}

inline fn look<looks>(edit queue: RadixHeap) -> Int {
  if looks > 0 and queue.peek_key() is some(key) { key } else { 0 }
}
