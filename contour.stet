// Finds how soon a walker could reach each cell of a terrain, by Dijkstra's algorithm on a radix
// heap. A step goes to one of the eight cells around, and takes the time that walking.stet gives.

pub module

import ./radix_heap { RadixHeap }
import ./terrain { index_of, stride, water }
import ./walking { StepTable }

pub type Cell = terrain.Cell
pub type Terrain = terrain.Terrain

// Times are kept as 32 bits of milliseconds.
pub const max_limit: Duration = 49 * 24h

// The queue only holds the search's front, which is far smaller than this on natural terrain.
pub const default_queue_capacity = 1 << 20

const unreached = u32.max_value()

pub type Problem = start_off_map | start_in_water | limit_out_of_range | queue_full

Problem is Shown {
  fn text(self) -> Text {
    match self {
      :start_off_map => "the start is off the map"
      :start_in_water => "the start is in water"
      :limit_out_of_range => "the limit has to be from 0 to 49 days"
      :queue_full => "the search's front outgrew its queue, so it needs a larger queue_capacity"
    }
  }
}

// `ms` is laid out as a Terrain's heights are, with the same border.
pub type TravelTimes {
  pub readonly columns: Size,
  pub readonly rows: Size,
  pub readonly limit: Duration,
  ms: List<u32>,
}

// Finds the quickest time from `start` to every cell that can be reached within `limit`. If the
// queue fills up the search fails, since a map with places missing would mislead.
pub fn search(
  land: Terrain,
  start: Cell,
  limit: Duration = max_limit,
  queue_capacity: Size = default_queue_capacity,
) -> TravelTimes fails Problem {
  claim (fails :start_off_map) == not land.has(start)
  claim (fails :start_in_water) == (land.has(start) and land.height_at(start) is none)
  claim (fails :limit_out_of_range)
    == (land.height_at(start) is not none and not 0s <= limit <= max_limit)

  if not land.has(start) { fail :start_off_map }
  if land.height_at(start) is none { fail :start_in_water }
  if not 0s <= limit <= max_limit { fail :limit_out_of_range }

  side = 10.0 * F64(land.cell_size)
  straight = StepTable(side)
  diagonal = StepTable(side * 2.0.sqrt())
  var front = Front {
    // A cell is queued at most once by each neighbor, so a small map needs only a small pool.
    queue: RadixHeap(min(queue_capacity, 8 * land.heights.size)),
    ms: List.filled(land.heights.size, unreached),
    limit_ms: u32(limit.ms()),
    tick_bits: TickBits(min(straight.quickest_ms(), diagonal.quickest_ms()).bit_width() - 1),
  }

  front.reach(index_of(start, land.columns), 0)
  front.advance(land, straight, diagonal)
  TravelTimes { columns: land.columns, rows: land.rows, limit, ms: take front.ms }
}

// A search in progress. The queue's keys are *ticks* of 2^tick_bits ms, and no step is shorter than
// a tick. So no cell can be the way to another in the same tick, and they can come out in any order
// without changing a time. With so few distinct keys, an entry seldom has to change buckets.
type Front { queue: RadixHeap, ms: List<u32>, limit_ms: u32, tick_bits: TickBits }
type TickBits = Int where 0 <= it < 32

// Steps out from each cell in turn, until there are none left within the limit.
fn Front.advance(edit self, land: Terrain, straight: StepTable, diagonal: StepTable) {
  claim never allocates

  heights = land.heights[..]
  south = stride(land.columns)
  while @queue.pop() is some(entry) {
    here = Int(entry.value)
    now = Int(@ms[here])
    if (now >> @tick_bits) < entry.key { continue }  // It was queued again, for an earlier tick.

    height = Int(heights[here])
    for offset in [-south, -1, 1, south] {
      next = here + offset
      @reach(next, now + straight.ms(heights[next] - height))
    }

    for down in [-south, south] {
      for across in [-1, 1] {
        // Otherwise a walker could slip through a river that runs diagonally.
        if heights[here + down] == water and heights[here + across] == water { continue }
        next = here + down + across
        @reach(next, now + diagonal.ms(heights[next] - height))
      }
    }
  }
}

// Records a way to a cell, if it's within the limit and the quickest so far.
inline fn Front.reach(edit self, index: Int, time: Int) {
  known = @ms[index]
  if time >= known or time > @limit_ms { return }
  @ms[index] = u32(time)

  tick = u32(time) >> @tick_bits
  is_queued = known != unreached and tick == (known >> @tick_bits)
  if is_queued { return }
  @queue.push(tick, u32(index)) catch refusal {
    match refusal {
      :full => fail Problem.queue_full
      :below_last_key => panic("a step never goes back in time")
    }
  }
}

// Returns none if the cell can't be reached within the search's limit, or is off the map.
pub fn TravelTimes.time_to(self, cell: Cell) -> Duration? {
  if not (0 <= cell.column < @columns and 0 <= cell.row < @rows) { return none }
  ms = @ms[index_of(cell, @columns)]
  if ms == unreached { none } else { Duration.from_ms(ms) }
}

// Counts the cells that can be reached within `time`. The search knows nothing past its limit.
pub fn TravelTimes.count_within(self, time: Duration) -> Size {
  require 0s <= time <= @limit

  latest = time.ms()
  @ms.count(ms => ms <= latest)
}

// Returns the edge of the area that can be reached within `time`, row by row. That's each cell in
// it that shares a side with one that isn't, so it also runs along shores, cliffs and the map's
// edge.
pub fn TravelTimes.contour(self, time: Duration) -> List<Cell> {
  require 0s <= time <= @limit

  latest = time.ms()
  south = stride(@columns)
  var edge = List<Cell>()
  for row in 0..@rows {
    for column in 0..@columns {
      cell = Cell { column, row }
      index = index_of(cell, @columns)
      if @ms[index] > latest { continue }
      if [-south, -1, 1, south].any(offset => @ms[index + offset] > latest) { edge.push(cell) }
    }
  }

  edge
}
