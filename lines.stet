// Which cells lie on the straight line between two points.

import ./tiling { Cell, Tiling }

// A point may be this many columns or rows outside the map.
pub const max_overhang = 1_000_000

pub fn is_near(tiles: Tiling, point: Cell) -> Bool {
  -max_overhang <= point.column < tiles.columns + max_overhang
    and -max_overhang <= point.row < tiles.rows + max_overhang
}

// The cell is one of the n + 1 evenly spaced places between two points.
pub spec fn is_on_line(cell: Cell, from: Cell, to: Cell) -> Bool {
  any step in 0..steps_between(from, to) + 1 { is_place(cell, from, to, step) }
}

// `b` is the place after `a` on the line between two points.
pub spec fn are_successive(a: Cell, b: Cell, from: Cell, to: Cell) -> Bool {
  any step in 1..steps_between(from, to) + 1 {
    is_place(a, from, to, step - 1) and is_place(b, from, to, step)
  }
}

pub spec fn touch(a: Cell, b: Cell) -> Bool {
  max((a.column - b.column).abs(), (a.row - b.row).abs()) == 1
}

pub spec fn touch_at_a_corner(a: Cell, b: Cell) -> Bool {
  (a.column - b.column).abs() == 1 and (a.row - b.row).abs() == 1
}

// `b` comes just after `a` in the list.
pub spec fn has_pair(cells: [Cell], a: Cell, b: Cell) -> Bool {
  any i in 1..cells.size { cells[i - 1] == a and cells[i] == b }
}

// The list has just the line's cells on the map, and just its steps between them.
pub spec fn lists_line(cells: [Cell], tiles: Tiling, from: Cell, to: Cell) -> Bool {
  (every cell: Cell {
    cells.has(cell) == (tiles.has(cell) and is_on_line(cell, from, to))
  })
    and every a: Cell {
      every b: Cell {
        if touch(a, b) {
          has_pair(cells, a, b)
            == (tiles.has(a) and tiles.has(b) and are_successive(a, b, from, to))
        }
      }
    }
}

pub proof fn a_line_is_the_same_both_ways(cell: Cell, from: Cell, to: Cell) {
  claim if is_on_line(cell, from, to) { is_on_line(cell, to, from) }

  steps = steps_between(from, to)
  prove every step in 0..steps + 1 {
    is_place(cell, from, to, step) == is_place(cell, to, from, steps - step)
  } by {
    // Columns and rows are rounded by the same rule.
    rounds_alike_both_ways(to.column - from.column, step, steps)
    rounds_alike_both_ways(to.row - from.row, step, steps)
  }
}

proof fn rounds_alike_both_ways(distance: Int, step: Int, steps: Int) {
  claim if steps > 0 {
    nearest(distance, step, steps) == distance + nearest(-distance, steps - step, steps)
  }
}

spec fn steps_between(from: Cell, to: Cell) -> Int {
  max((to.column - from.column).abs(), (to.row - from.row).abs())
}

spec fn is_place(cell: Cell, from: Cell, to: Cell, step: Int) -> Bool {
  steps = steps_between(from, to)
  cell.column == from.column + nearest(to.column - from.column, step, steps)
    and cell.row == from.row + nearest(to.row - from.row, step, steps)
}

// This is `distance * step / steps` plus a half, rounded down.
spec fn nearest(distance: Int, step: Int, steps: Int) -> Int {
  opaque

  claim if steps > 0 and distance == steps { result == step }
  claim if steps > 0 and distance == -steps { result == -step }
  claim if steps == 0 { result == 0 }

  if steps <= 0 { 0 } else { (2 * distance * step + steps).floor_div(2 * steps) }
}

// Returns the map's cells that are on the line between two points, in order.
pub fn cells_between(tiles: Tiling, from: Cell, to: Cell) -> List<Cell> {
  require is_near(tiles, from), is_near(tiles, to)
  claim lists_line(result, tiles, from, to)

  (east, south) = (to.column - from.column, to.row - from.row)
  steps = max(east.abs(), south.abs())

  // Each step moves one line the longer way, so the steps that are off the map that way are skipped
  // at no cost.
  (first, last) = if steps == east.abs() {
    steps_within(from.column, to.column, tiles.columns)
  } else {
    steps_within(from.row, to.row, tiles.rows)
  }

  var cells = List<Cell>()
  for step in first..last + 1 {
    invariant every cell: Cell {
      cells.has(cell)
        == (tiles.has(cell) and any done in first..step { is_place(cell, from, to, done) })
    }

    invariant every cell: Cell {
      if step > first and tiles.has(cell) and is_place(cell, from, to, step - 1) {
        cells.last() == cell
      }
    }

    invariant every a: Cell {
      every b: Cell {
        if touch(a, b) {
          has_pair(cells, a, b)
            == (tiles.has(a) and tiles.has(b) and any done in first + 1..step {
              is_place(a, from, to, done - 1) and is_place(b, from, to, done)
            })
        }
      }
    }

    column = from.column + part_of(east, step, steps)
    row = from.row + part_of(south, step, steps)
    if 0 <= column < tiles.columns and 0 <= row < tiles.rows { cells.push(Cell { column, row }) }
  }

  cells
}

// Going one line at a time, these are the first and last steps that are in `0..line_count`.
fn steps_within(from: Int, to: Int, line_count: Size) -> (Int, Int) {
  if from <= to {
    (max(-from, 0), min(to, line_count - 1) - from)
  } else {
    (max(from - (line_count - 1), 0), from - max(to, 0))
  }
}

// This is `distance * step / steps` to the nearest whole number, and a half goes to the larger.
fn part_of(distance: Int, step: Int, steps: Size) -> Int {
  claim result == nearest(distance, step, steps)

  if steps == 0 { 0 } else { (distance * step + steps / 2).floor_div(steps) }
}
