// The search written the obvious way, from README.md's rules, on std's binary heap. It reads the
// terrain's heights and slownesses, and shares no other code with the package.
import arrays
import ../../terrain { Cell, Terrain }

data Visit { ms: Int, cell: Cell }

fn is_sooner(a: Visit, b: Visit) -> Bool { a.ms < b.ms }

// Returns the milliseconds to each cell, row by row, with no limit on the time. A step goes at most
// `reach` columns and rows, so 1 leaves just the short steps.
pub fn travel_ms(land: Terrain, start: Cell, reach: Int = 2) -> List<Int?> {
  var best = List<Int?>.filled(land.columns * land.rows, none), queue = Heap<Visit>()
  best[start.row * land.columns + start.column] = 0
  queue.push(Visit { ms: 0, cell: start }, is_sooner)
  while queue.pop(is_sooner) is some(visit) {
    from = visit.cell
    if best[from.row * land.columns + from.column] != visit.ms { continue }
    for row in from.row - reach..=from.row + reach {
      for column in from.column - reach..=from.column + reach {
        to = Cell { column, row }
        if not land.has(to) { continue }
        edit known = best[row * land.columns + column]
        if known is some(settled) and settled <= visit.ms { continue }
        ms = visit.ms + (step_ms(land, from, to) else continue)
        if known is some(sooner) and sooner <= ms { continue }
        known = ms
        queue.push(Visit { ms, cell: to }, is_sooner)
      }
    }
  }

  best
}

fn step_ms(land: Terrain, from: Cell, to: Cell) -> Int? {
  if not (is_short_step(land, from, to) or is_long_step(land, from, to)) { return none }
  run = run_meters(land, from, to)
  km_per_hour = 6.0 * (-3.5 * ((try rise_meters(land, from, to)) / run + 0.05).abs()).exp()
  ms = (run / km_per_hour * 3600.0).round()

  // These numbers are small enough that a float has a half exactly.
  slowed = ms * (try mean_slowness(land, from, to)) / 100.0
  (slowed + 0.5).floor().to_int() else panic("a step takes a finite time")
}

fn mean_slowness(land: Terrain, from: Cell, to: Cell) -> F64? {
  ends = (try land.slowness_at(from)) + (try land.slowness_at(to))
  if are_neighbors(from, to) { return F64(ends) / 2.0 }
  crossed = crossed_cells(from, to)
  F64(ends + (try land.slowness_at(crossed[0])) + (try land.slowness_at(crossed[1]))) / 4.0
}

fn are_neighbors(a: Cell, b: Cell) -> Bool {
  max((b.column - a.column).abs(), (b.row - a.row).abs()) == 1
}

fn is_short_step(land: Terrain, from: Cell, to: Cell) -> Bool {
  (columns, rows) = ((to.column - from.column).abs(), (to.row - from.row).abs())
  if not are_neighbors(from, to) or not is_walkable(land, from, to) { return false }
  corners = [Cell { ..from, row: to.row }, Cell { ..from, column: to.column }]
  columns != rows or corners.any(corner => land.height_at(corner) is not none)
}

fn is_long_step(land: Terrain, from: Cell, to: Cell) -> Bool {
  (east, south) = (to.column - from.column, to.row - from.row)
  if (east * south).abs() != 2 or not is_walkable(land, from, to) { return false }
  crossed_cells(from, to)
    .all(cell => is_short_step(land, from, cell) and is_short_step(land, cell, to))
}

fn crossed_cells(from: Cell, to: Cell) -> [Cell; 2] {
  (east, south) = (to.column - from.column, to.row - from.row)
  if east.abs() == 2 {
    arrays.map([from.row, to.row], row => Cell { column: from.column + east / 2, row })
  } else {
    arrays.map([from.column, to.column], column => Cell { column, row: from.row + south / 2 })
  }
}

// Both ends are land, and the slope between them is 45 degrees at most.
fn is_walkable(land: Terrain, from: Cell, to: Cell) -> Bool {
  rise_meters(land, from, to) is some(rise) and rise.abs() <= run_meters(land, from, to)
}

fn rise_meters(land: Terrain, from: Cell, to: Cell) -> F64? {
  F64((try land.height_at(to)) - (try land.height_at(from))) / 10.0
}

fn run_meters(land: Terrain, from: Cell, to: Cell) -> F64 {
  (east, south) = (to.column - from.column, to.row - from.row)
  F64(land.cell_size) * F64(east * east + south * south).sqrt()
}

pub fn count_within(plain_ms: [Int?], time: Duration) -> Int {
  plain_ms.count(ms => ms is some(n) and n <= time.ms())
}

// The map has `offset` more columns and rows of water to the west and north of `land`.
pub fn border_time(land: Terrain, plain_ms: [Int?], limit: Duration, offset: Size) -> Duration? {
  var times = List<Int>()
  for index, ms in plain_ms {
    (column, row) = (index % land.columns, index / land.columns)
    is_border =
      offset + column < 2 or offset + row < 2 or column >= land.columns - 2 or row >= land.rows - 2
    if is_border and ms is some(n) and n <= limit.ms() { times.push(n) }
  }

  times.min().map(ms => Duration.from_ms(ms))
}

pub fn contour(land: Terrain, plain_ms: [Int?], time: Duration) -> List<Cell> {
  var edge = List<Cell>()
  for row in 0..land.rows {
    for column in 0..land.columns {
      if not is_inside(land, plain_ms, time, column, row) { continue }
      sides = [(column - 1, row), (column + 1, row), (column, row - 1), (column, row + 1)]
      if sides.any(((x, y)) => not is_inside(land, plain_ms, time, x, y)) {
        edge.push(Cell { column, row })
      }
    }
  }

  edge
}

fn is_inside(land: Terrain, plain_ms: [Int?], time: Duration, column: Int, row: Int) -> Bool {
  land.has(Cell { column, row })
    and plain_ms[row * land.columns + column] is some(ms)
    and ms <= time.ms()
}
