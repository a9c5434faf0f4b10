// Compares all that a search can be asked with the plain search's answers.
import ../../contour { Cell, Terrain, TravelTimes }
import ./plain_search

// The plain search's times on `land`. The map that's compared with them may have `offset` more
// columns and rows of water to the west and north, which the plain search needn't go through.
pub type Expected { land: read Terrain, limit: Duration, offset: Size, pub readonly ms: List<Int?> }

pub fn Expected.new(
  land: Terrain,
  start: Cell,
  limit: Duration = contour.max_limit,
  offset: Size = 0,
) -> Expected {
  Expected { land, limit, offset, ms: plain_search.travel_ms(land, start) }
}

// Describes the first thing that differs, or returns none. It compares each cell's time, the border
// time, and the count and contour at the limit and at each of `earlier`.
pub fn Expected.difference(self, found: TravelTimes, earlier: [Duration] = []) -> Text? {
  for index, ms in @ms {
    cell = @on_map(Cell { column: index % @land.columns, row: index / @land.columns })
    time = if ms is some(n) and n * 1ms <= @limit { some(n * 1ms) } else { none }
    if found.time_to(cell) != time {
      return "the times differ at column {cell.column}, row {cell.row}"
    }
  }

  if found.border_time() != plain_search.border_time(@land, @ms, @limit, @offset) {
    return "the border times differ"
  }

  for time in [@limit] + earlier {
    if found.count_within(time) != plain_search.count_within(@ms, time) {
      return "the counts differ at {time}"
    }

    if found.contour(time) != plain_search.contour(@land, @ms, time).map(cell => @on_map(cell)) {
      return "the contours differ at {time}"
    }
  }

  none
}

fn Expected.on_map(self, cell: Cell) -> Cell {
  Cell { column: cell.column + @offset, row: cell.row + @offset }
}
