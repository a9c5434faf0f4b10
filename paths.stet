// Which cells lie on a path that's given as a line through some points.

import ./tiling { Cell, Tiling }

// A point may be this many columns or rows outside the map.
pub const max_overhang = 1_000_000

pub fn is_near(tiles: Tiling, point: Cell) -> Bool {
  -max_overhang <= point.column < tiles.columns + max_overhang
    and -max_overhang <= point.row < tiles.rows + max_overhang
}

// Returns the map's cells that are on the line between two points, in order.
pub fn cells_between(tiles: Tiling, from: Cell, to: Cell) -> List<Cell> {
  require is_near(tiles, from), is_near(tiles, to)

  (east, south) = (to.column - from.column, to.row - from.row)
  steps = max(east.abs(), south.abs())

  // Each step moves one line the longer way, so the steps that are off the map that way are skipped
  // at no cost.
  (first, last) = if steps == east.abs() {
    steps_within(from.column, to.column, tiles.columns)
  } else {
    steps_within(from.row, to.row, tiles.rows)
  }

  var cells = List<Cell>()
  for step in first..last + 1 {
    column = from.column + part_of(east, step, steps)
    row = from.row + part_of(south, step, steps)
    if 0 <= column < tiles.columns and 0 <= row < tiles.rows { cells.push(Cell { column, row }) }
  }

  cells
}

// Going one line at a time, these are the first and last steps that are in `0..line_count`.
fn steps_within(from: Int, to: Int, line_count: Size) -> (Int, Int) {
  if from <= to {
    (max(-from, 0), min(to, line_count - 1) - from)
  } else {
    (max(from - (line_count - 1), 0), from - max(to, 0))
  }
}

// This is `distance * step / steps` to the nearest whole number, and a half goes to the larger.
fn part_of(distance: Int, step: Int, steps: Int) -> Int {
  if steps == 0 { 0 } else { (distance * step + steps / 2).floor_div(steps) }
}
