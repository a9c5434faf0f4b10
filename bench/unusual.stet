// Times inputs that are tiny or unlike main.stet's, so that tuning for those doesn't slow these.
// Answers go to standard output, and times to standard error.
import contour { Cell, Terrain }
import random
import contour/mountains
import contour/radix_heap { RadixHeap }
import contour/terrain { Height }

fn main() {
  timed("1 waiting", () => churn(waiting: 1, spread: 100))
  timed("10 waiting", () => churn(waiting: 10, spread: 1000))
  timed("100 waiting, keys within 10", () => churn(waiting: 100, spread: 10))
  timed("100,000 waiting, keys within 1,000", () => churn(waiting: 100_000, spread: 1000))
  timed("100,000 waiting, keys all equal", () => churn(waiting: 100_000, spread: 1))
  timed("100,000 new queues", () => repeated(100_000, () => churn(4, 1 << 20, entry_count: 4)))

  tiny = Terrain(8, 8, 10, cell => Height(cell.column * cell.row))
  timed("10,000 searches of 8 by 8", () => repeated(10_000, () => cover(tiny)))
  small = mountains.generate(300, 300, cell_size: 30, seed: 2)
  timed("100 searches of 300 by 300", () => repeated(100, () => cover(small)))

  var rng = random.new(1)
  time_search("a plain", 2000, 2000, _ => 0)
  time_search("a boulder field", 2000, 2000, _ => Height(rng.below(160)))
  time_search("a marsh", 2000, 2000, cell => {
    if cell.row > 0 and rng.below(100) < 35 { none } else { 0 }
  })

  time_search("a zigzag of causeways", 2000, 2000, cell => {
    gap = if cell.row % 4 == 1 { 1999 } else { 0 }
    if cell.row % 2 == 0 or cell.column == gap { 0 } else { none }
  })

  time_search("a path from north to south", 1, 500_000, _ => 0)
}

fn churn(waiting: Size, spread: Int, entry_count: Size = 3_000_000) -> Int {
  var queue = RadixHeap(waiting), rng = random.new(1), keys = 0
  for value in 0..entry_count + waiting {
    if value >= waiting and queue.pop() is some(entry) { keys = keys *% 31 +% Int(entry.key) }
    if value < entry_count {
      queue.push(queue.last_key + u32(rng.below(spread)), u32(value))
    }
  }

  keys
}

fn cover(land: Terrain) -> Int {
  times = contour.search(land, Cell { column: 0, row: 0 })
  times.count_within(contour.max_limit) + times.contour(1h).size
}

fn time_search(name: Str, columns: Size, rows: Size, height_of: fn(Cell) -> Height?) {
  timed(name, () => cover(Terrain(columns, rows, 10, height_of)))
}

fn repeated<E>(count: Size, job: fn() -> Int fails E) -> Int fails E {
  var total = 0
  for _ in 0..count { total +%= job() }
  total
}

fn timed<E>(name: Str, job: fn() -> Int fails E) fails E {
  began = Clock.monotonic()
  Console.print("{name}: {job()}")
  Log.line("{(Clock.monotonic() - began).ms()} ms for {name}")
}
