// The search written the obvious way, from README.md's rules, on std's binary heap. It reads the
// terrain's heights, and shares no other code with the package.
import ../../terrain { Cell, Terrain }

data Visit { ms: Int, cell: Cell }

fn is_sooner(a: Visit, b: Visit) -> Bool { a.ms < b.ms }

// Returns the milliseconds to each cell, row by row, with no limit on the time.
pub fn travel_ms(land: Terrain, start: Cell) -> List<Int?> {
  var best = List<Int?>.filled(land.columns * land.rows, none), queue = Heap<Visit>()
  best[start.row * land.columns + start.column] = 0
  queue.push(Visit { ms: 0, cell: start }, is_sooner)
  while queue.pop(is_sooner) is some(visit) {
    from = visit.cell
    if best[from.row * land.columns + from.column] != visit.ms { continue }
    for row in from.row - 1..=from.row + 1 {
      for column in from.column - 1..=from.column + 1 {
        to = Cell { column, row }
        ms = visit.ms + (step_ms(land, from, to) else continue)
        edit known = best[row * land.columns + column]
        if known is some(sooner) and sooner <= ms { continue }
        known = ms
        queue.push(Visit { ms, cell: to }, is_sooner)
      }
    }
  }

  best
}

fn step_ms(land: Terrain, from: Cell, to: Cell) -> Int? {
  if from == to { return none }
  rise_meters = F64((try land.height_at(to)) - (try land.height_at(from))) / 10.0
  var run_meters = F64(land.cell_size)
  if from.column != to.column and from.row != to.row {
    corners = [Cell { ..from, row: to.row }, Cell { ..from, column: to.column }]
    if corners.all(corner => land.height_at(corner) is none) { return none }
    run_meters *= 2.0.sqrt()
  }

  if rise_meters.abs() > run_meters { return none }
  km_per_hour = 6.0 * (-3.5 * (rise_meters / run_meters + 0.05).abs()).exp()
  (run_meters / km_per_hour * 3600.0).round().to_int() else panic("a step takes a finite time")
}

// Returns the first cell whose time differs from the plain search's, cut off at the limit.
pub fn first_difference(
  land: Terrain,
  plain_ms: [Int?],
  limit: Duration,
  time_to: fn(Cell) -> Duration?,
) -> Cell? {
  for index, ms in plain_ms {
    cell = Cell { column: index % land.columns, row: index / land.columns }
    time = ms.map(n => Duration.from_ms(n))
    expected = if time is some(t) and t <= limit { time } else { none }
    if time_to(cell) != expected { return cell }
  }

  none
}

pub fn count_within(plain_ms: [Int?], time: Duration) -> Int {
  plain_ms.count(ms => ms is some(n) and n <= time.ms())
}

pub fn contour(land: Terrain, plain_ms: [Int?], time: Duration) -> List<Cell> {
  var edge = List<Cell>()
  for row in 0..land.rows {
    for column in 0..land.columns {
      if not is_inside(land, plain_ms, time, column, row) { continue }
      sides = [(column - 1, row), (column + 1, row), (column, row - 1), (column, row + 1)]
      if sides.any(((x, y)) => not is_inside(land, plain_ms, time, x, y)) {
        edge.push(Cell { column, row })
      }
    }
  }

  edge
}

fn is_inside(land: Terrain, plain_ms: [Int?], time: Duration, column: Int, row: Int) -> Bool {
  land.has(Cell { column, row })
    and plain_ms[row * land.columns + column] is some(ms)
    and ms <= time.ms()
}
