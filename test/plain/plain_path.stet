// A path's places, on or off the map, the water that it meets and its breaks, worked out the
// obvious way from README.md's rules.
import ../../terrain { Break, Cell, Terrain }

pub fn places(points: [Cell]) -> List<Cell> {
  var found = copy points.first_items(1)
  for i in 1..points.size {
    (from, to) = (points[i - 1], points[i])
    n = max((to.column - from.column).abs(), (to.row - from.row).abs())
    for k in 1..=n {
      found.push(Cell {
        column: nearest(from.column * (n - k) + to.column * k, n),
        row: nearest(from.row * (n - k) + to.row * k, n),
      })
    }
  }

  found
}

pub fn water_met(land: Terrain, points: [Cell]) -> List<Cell> {
  path = places(points)
  var wet = List<Cell>()
  for i, cell in path {
    if is_water(land, cell) { wet.push_unique(cell) }
    next = path.get(i + 1) else break
    if land.height_at(cell) is none or land.height_at(next) is none { continue }

    // Two cells share a side with both just if these two touch only at a corner.
    beside = sides_of(cell).filter(side => sides_of(next).has(side))
    if beside.size == 2 and beside.all(side => is_water(land, side)) {
      for side in beside.sorted_by(side => side.row) { wet.push_unique(side) }
    }
  }

  wet
}

pub fn breaks(land: Terrain, points: [Cell]) -> List<Break> {
  path = places(points)
  var found = List<Break>()
  for i, from in path {
    if not land.has(from) { continue }
    skipped = path[i + 1..].find_where(cell => land.has(cell)) else break
    to = path[i + 1 + skipped]
    if skipped > 0 or is_steep(land, from, to) { found.push(Break { from, to }) }
  }

  found
}

fn is_steep(land: Terrain, from: Cell, to: Cell) -> Bool {
  (east, south) = (to.column - from.column, to.row - from.row)
  run_meters = F64(land.cell_size) * F64(east * east + south * south).sqrt()
  land.height_at(from) is some(start)
    and land.height_at(to) is some(end)
    and F64(end - start).abs() / 10.0 > run_meters
}

fn is_water(land: Terrain, cell: Cell) -> Bool { land.has(cell) and land.height_at(cell) is none }

fn sides_of(cell: Cell) -> List<Cell> {
  [(-1, 0), (1, 0), (0, 1), (0, -1)].map(((east, south)) => Cell {
    column: cell.column + east,
    row: cell.row + south,
  })
}

fn nearest(numerator: Int, denominator: Int) -> Int {
  (F64(numerator) / F64(denominator) + 0.5).floor().to_int() else panic("a place is finite")
}
