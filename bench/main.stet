// Times a planner's work on one range, bare and with cover, and then the queue by itself. Answers
// go to standard output, so that two builds can be compared, and times go to standard error. To run
// just one part, pass `planner`, `cover` or `queue`.
import contour { Cell, Terrain, TravelTimes }
import random
import contour/mountains
import contour/radix_heap { RadixHeap }

const side = 4500
const entries_per_size = 10_000_000

fn main() {
  parts = Env.args()
  if parts.is_empty() or parts.any(part => part == "planner") { plan() }
  if parts.is_empty() or parts.any(part => part == "cover") { plan_with_cover() }
  if parts.is_empty() or parts.any(part => part == "queue") {
    for waiting in [100, 10_000, 1_000_000] { churn(waiting) }
  }
}

fn plan() {
  var began = Clock.monotonic()
  land = mountains.generate(side, side, cell_size: 10, seed: 1)
  lap(edit began, "making the range")
  time_searches(land, "")
}

fn plan_with_cover() {
  var land = mountains.generate(side, side, cell_size: 10, seed: 1)
  var began = Clock.monotonic(), rng = random.new(2)
  land.set_cover((_, height) => if height < 9000 { 250 } else { 150 })
  lap(edit began, "giving the range its cover")

  // Each path has about 300 cells.
  var water = 0
  for _ in 0..1000 {
    var points = List.filled(1, somewhere_on(land, edit rng))
    for i in 0..9 {
      (east, south) = (rng.between(-50, 50), rng.between(-50, 50))
      points.push(Cell { column: points[i].column + east, row: points[i].row + south })
    }

    water += land.lay_path(points, 100).size
  }

  Console.print("{water} cells of water on the paths")
  lap(edit began, "laying 1,000 paths")
  time_searches(land, " with cover")
}

fn time_searches(land: Terrain, label: Str) {
  var began = Clock.monotonic(), rng = random.new(1)
  for start in [Cell { column: side / 2, row: side / 2 }, Cell { column: 300, row: 4000 }] {
    report(contour.search(land, start))
  }

  lap(edit began, "2 searches of the whole range{label}")
  for _ in 0..20 {
    report(contour.search(land, somewhere_on(land, edit rng), limit: 3h))
  }

  lap(edit began, "20 searches of three hours{label}")
}

fn somewhere_on(land: Terrain, edit rng: random.Rng) -> Cell {
  loop {
    cell = Cell { column: rng.below(land.columns), row: rng.below(land.rows) }
    if land.height_at(cell) is not none { return cell }
  }
}

fn report(times: TravelTimes) {
  for hours in 1..=3 {
    edge = times.contour(hours * 1h)
    var digest = 0
    for cell in edge { digest = digest *% 31 +% (cell.row * side + cell.column) }
    Console.print("{hours} h: {times.count_within(hours * 1h)} cells, {edge.size} on edge {digest}")
  }
}

// With this spread of keys, they end up using all 32 bits at every size.
fn churn(waiting: Size) {
  var began = Clock.monotonic(), rng = random.new(1)
  var queue = RadixHeap(waiting), keys = 0, values = 0
  for value in 0..entries_per_size + waiting {
    if value >= waiting and queue.pop() is some(entry) {
      keys = keys *% 31 +% Int(entry.key)
      values += entry.value
    }

    if value < entries_per_size {
      queue.push(queue.last_key + u32(rng.below(600 * waiting)), u32(value))
    }
  }

  Console.print("{waiting} waiting: keys {keys}, values {values}")
  lap(edit began, "the queue with {waiting} waiting")
}

fn lap(edit began: MonotonicTime, job: Str) {
  now = Clock.monotonic()
  Log.line("{(now - began).ms()} ms for {job}")
  began = now
}
