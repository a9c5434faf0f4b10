// Finds how soon a walker could reach each cell of a terrain, by Dijkstra's algorithm on a radix
// heap. A step goes to one of the eight cells around, and takes the time that walking.stet gives.

pub module

import ./dijkstra { Front, QueueFull, Rules, Searcher }
import ./radix_heap { Entry }
import ./terrain { index_of, stride }

pub type Cell = terrain.Cell
pub type Terrain = terrain.Terrain

// Times are kept as 32 bits of milliseconds.
pub const max_limit: Duration = 49 * 24h

// The queue only holds the search's front, which is far smaller than this on natural terrain.
pub const default_queue_capacity = 1 << 20

pub type Problem = start_off_map | start_in_water | limit_out_of_range | queue_full

Problem is Shown {
  fn text(self) -> Text {
    match self {
      :start_off_map => "the start is off the map"
      :start_in_water => "the start is in water"
      :limit_out_of_range => "the limit has to be from 0 to 49 days"
      :queue_full => "the search's front outgrew its queue, so it needs a larger queue_capacity"
    }
  }
}

// `ms` is laid out as a Terrain's heights are, with the same border. A cell that wasn't reached has
// a time past the limit.
pub type TravelTimes {
  pub readonly columns: Size,
  pub readonly rows: Size,
  pub readonly limit: Duration,
  ms: List<u32>,
}

// Finds the quickest time from `start` to every cell that can be reached within `limit`. If the
// queue fills up the search fails, since a map with places missing would mislead.
pub fn search(
  land: Terrain,
  start: Cell,
  limit: Duration = max_limit,
  queue_capacity: Size = default_queue_capacity,
) -> TravelTimes fails Problem {
  claim (fails :start_off_map) == not land.has(start)
  claim (fails :start_in_water) == (land.has(start) and land.height_at(start) is none)
  claim (fails :limit_out_of_range)
    == (land.height_at(start) is not none and not 0s <= limit <= max_limit)

  if not land.has(start) { fail :start_off_map }
  if land.height_at(start) is none { fail :start_in_water }
  if not 0s <= limit <= max_limit { fail :limit_out_of_range }

  rules = Rules(land.cell_size, limit, queue_capacity)
  var searcher = Searcher(), front = Front { ms: List.filled(land.heights.size, rules.unreached) }
  front.arrivals.push(Entry { key: 0, value: u32(index_of(start, land.columns)) })
  searcher.advance(edit front, land.heights, stride(land.columns), rules) catch QueueFull(_) {
    fail Problem.queue_full
  }

  TravelTimes { columns: land.columns, rows: land.rows, limit, ms: take front.ms }
}

// Returns none if the cell can't be reached within the search's limit, or is off the map.
pub fn TravelTimes.time_to(self, cell: Cell) -> Duration? {
  if not (0 <= cell.column < @columns and 0 <= cell.row < @rows) { return none }
  ms = @ms[index_of(cell, @columns)]
  if ms > @limit.ms() { none } else { Duration.from_ms(ms) }
}

// Counts the cells that can be reached within `time`. The search knows nothing past its limit.
pub fn TravelTimes.count_within(self, time: Duration) -> Size {
  require 0s <= time <= @limit

  latest = time.ms()
  @ms.count(ms => ms <= latest)
}

// Returns the edge of the area that can be reached within `time`, row by row. That's each cell in
// it that shares a side with one that isn't, so it also runs along shores, cliffs and the map's
// edge.
pub fn TravelTimes.contour(self, time: Duration) -> List<Cell> {
  require 0s <= time <= @limit

  latest = time.ms()
  south = stride(@columns)
  var edge = List<Cell>()
  for row in 0..@rows {
    for column in 0..@columns {
      cell = Cell { column, row }
      index = index_of(cell, @columns)
      if @ms[index] > latest { continue }
      if [-south, -1, 1, south].any(offset => @ms[index + offset] > latest) { edge.push(cell) }
    }
  }

  edge
}
