// A grid of square cells, each of which is either land at some height or water.

pub module

import parallel

// Columns count from the west and rows from the north, both from 0.
pub data Cell { column: Int, row: Int }

// Decimeters above the sea. 12 km either way covers all the land on Earth.
pub type Height = i32 where -120_000 <= it <= 120_000

// The side of a cell, in meters. On a coarser grid, slopes would say nothing about a walker's pace.
pub type CellSize = Int where 1 <= it <= 1000

// This is so far below any land that a step into water is a step off a cliff.
internal const water = i32.min_value()

// `heights` goes row by row, and has a border of water one cell wide, so that a search never has to
// look for the edge. A position in it is a cell's *index*.
pub type Terrain {
  pub readonly columns: Size,
  pub readonly rows: Size,
  pub readonly cell_size: CellSize,
  internal readonly heights: List<i32>,
}

// A queue's entry has 32 bits for a cell's index.
pub data TooLarge {}

TooLarge is Shown {
  fn text(self) -> Text {
    "a terrain can have at most 2^32 cells, counting a border around it"
  }
}

// Makes a terrain by asking for the height of each cell, row by row. None stands for water.
pub fn Terrain.new(
  columns: Size,
  rows: Size,
  cell_size: CellSize,
  height_of: fn(Cell) -> Height?,
) -> Terrain fails TooLarge {
  claim fails == ((columns + 2) * (rows + 2) > 1 << 32)

  if i128(columns + 2) * i128(rows + 2) > 1 << 32 { fail TooLarge {} }
  var heights = List.filled((columns + 2) * (rows + 2), water)
  for row in 0..rows {
    for column in 0..columns {
      cell = Cell { column, row }
      if height_of(cell) is some(height) { heights[index_of(cell, columns)] = height }
    }
  }

  Terrain { columns, rows, cell_size, heights }
}

// Makes a terrain on all cores. `fill` is given a cell, and writes the heights from there eastward.
internal fn from_rows(
  columns: Size,
  rows: Size,
  cell_size: CellSize,
  fill: pure fn(Cell, edit [i32]),
) -> Terrain fails TooLarge {
  if i128(columns + 2) * i128(rows + 2) > 1 << 32 { fail TooLarge {} }
  var heights = List.filled((columns + 2) * (rows + 2), i32(0))
  width = stride(columns)
  parallel.each_index(rows + 2, y => {
    edit line = heights.chunk(y, width)
    line.fill(water)
    if 1 <= y <= rows {
      fill(Cell { column: 0, row: y - 1 }, edit line[1..columns + 1])
    }
  })

  Terrain { columns, rows, cell_size, heights }
}

pub fn Terrain.has(self, cell: Cell) -> Bool {
  0 <= cell.column < @columns and 0 <= cell.row < @rows
}

// Returns none for water, or for a cell that's off the map.
pub fn Terrain.height_at(self, cell: Cell) -> Height? {
  if not @has(cell) { return none }
  Height.of(@heights[index_of(cell, @columns)])
}

// The distance from a cell's index to that of the cell south of it.
internal fn stride(columns: Size) -> Int { columns + 2 }

internal fn index_of(cell: Cell, columns: Size) -> Int {
  (cell.row + 1) * stride(columns) + cell.column + 1
}
