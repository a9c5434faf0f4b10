// Patterns of ground that make a search work hardest, for the scripts beside this file.
import ../terrain { Cell, Height }
import ../tiling { pitch }

// How far a column or a row is past the nearest line between tiles.
pub fn from_line(position: Int) -> Int { (position + pitch / 2) % pitch - pitch / 2 }

// The cell is on a path that swings `swing` cells to each side of the two lines that tiles share.
pub fn is_on_zigzag(cell: Cell, swing: Int) -> Bool {
  from_line(cell.column) == wave(cell.row, swing) or from_line(cell.row) == wave(cell.column, swing)
}

fn wave(position: Int, swing: Int) -> Int {
  width = 2 * swing + 1
  (position % (2 * width) - width).abs() - swing
}

// With cells of 1 meter, every step on this pattern is at 45 degrees, or is a cliff.
pub fn steep_height(cell: Cell) -> Height {
  Height([0, 10, -10, 20][cell.column % 2 + 2 * (cell.row % 2)])
}
