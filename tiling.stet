// Divides a map into square tiles, each small enough to stay in one core's cache. Neighbors share
// the two lines of cells between them, so that every step lies wholly inside some tile.

import ./layout { x_at, y_at }

// Columns count from the west and rows from the north, both from 0.
pub data Cell { column: Int, row: Int }

// With its padding, a tile's times then just fit in 256 KB. Larger tiles leave cores idle in a
// short search, and smaller ones have too few cells in a tick.
pub const max_side = 252

// Neighbors share this many lines, which is as far as a long step goes.
pub const overlap = 2

// The distance from a tile's first cell to the next tile's.
pub const pitch = max_side - overlap

pub type Side = Int where 1 <= it <= max_side

pub const max_stride = max_side + 2
pub type Stride = Int where 3 <= it <= max_stride

// A terrain is refused if it has more than this many cells, counting one more line on each side.
pub const max_cells = 1 << 32

// Tiles are numbered row by row, and there are `across` in each row.
pub type Tiling {
  pub readonly columns: Size,
  pub readonly rows: Size,
  pub readonly across: Size,
  pub readonly down: Size,
}
  claim @across == tiles_along(@columns) and @down == tiles_along(@rows)
  claim max(@columns, @rows) <= max_cells

pub fn Tiling.new(columns: Size, rows: Size) -> Tiling {
  require max(columns, rows) <= max_cells

  Tiling { columns, rows, across: tiles_along(columns), down: tiles_along(rows) }
}

fn tiles_along(cells: Size) -> Size {
  if cells <= overlap { min(cells, 1) } else { (cells - overlap).ceil_div(pitch) }
}

pub fn Tiling.count(self) -> Size { @across * @down }

pub spec fn Tiling.has(self, cell: Cell) -> Bool {
  0 <= cell.column < @columns and 0 <= cell.row < @rows
}

// What's kept for a tile goes row by row, and has *padding* around it, so that a search never has
// to look for the edge. A position in that is a cell's *index*. The padding has two rows above and
// below. One column on each side is enough, since the end of one row lies next to the start of
// another. layout.stet has a picture.
pub data Tile { number: Size, first: Cell, columns: Side, rows: Side }

pub spec fn Tile.has(self, cell: Cell) -> Bool {
  0 <= cell.column - @first.column < @columns and 0 <= cell.row - @first.row < @rows
}

pub fn Tiling.tile(self, number: Size) -> Tile { @tile_at(number % @across, number / @across) }

pub inline fn Tiling.tile_at(self, x: Int, y: Int) -> Tile {
  Tile {
    number: y * @across + x,
    first: Cell { column: x * pitch, row: y * pitch },
    columns: min(max_side, @columns - x * pitch),
    rows: min(max_side, @rows - y * pitch),
  }
}

// A shared cell is *owned* by the tile that's furthest to the south and east.
pub inline fn Tiling.owner_of(self, cell: Cell) -> Tile {
  require 0 <= cell.column < @columns, 0 <= cell.row < @rows
  claim result.number < @count() and result == @tile(result.number) and result.has(cell)

  @tile_at(min(cell.column / pitch, @across - 1), min(cell.row / pitch, @down - 1))
}

// Returns how many of a tile's columns and rows it owns.
pub fn Tiling.owned_by(self, tile: Tile) -> (Side, Side) {
  claim if tile.columns == min(max_side, @columns - tile.first.column)
      and tile.rows == min(max_side, @rows - tile.first.row) {
    every cell: Cell {
      @owns(tile, cell)
        == (0 <= cell.column - tile.first.column < result.0
          and 0 <= cell.row - tile.first.row < result.1)
    }
  }

  (
    if tile.first.column + tile.columns < @columns { pitch } else { tile.columns },
    if tile.first.row + tile.rows < @rows { pitch } else { tile.rows },
  )
}

pub spec fn Tiling.owns(self, tile: Tile, cell: Cell) -> Bool {
  tile.has(cell)
    and (cell.column < tile.first.column + pitch or tile.first.column + tile.columns == @columns)
    and (cell.row < tile.first.row + pitch or tile.first.row + tile.rows == @rows)
}

pub proof fn each_cell_has_one_owner(tiles: Tiling, cell: Cell, number: Size) {
  require tiles.has(cell), number < tiles.count()
  claim tiles.owns(tiles.tile(number), cell) == (tiles.owner_of(cell).number == number)
}

// That tile has all the cells between the step's ends, so it also has the two that a diagonal step
// passes between, or that a long step crosses.
pub proof fn each_step_is_inside_a_tile(tiles: Tiling, from: Cell, to: Cell) {
  require tiles.has(from), tiles.has(to)
  require -2 <= to.column - from.column <= 2, -2 <= to.row - from.row <= 2

  corner = Cell { column: min(from.column, to.column), row: min(from.row, to.row) }
  claim tiles.owner_of(corner).has(from) and tiles.owner_of(corner).has(to)
}

// The distance from a cell's index to that of the cell south of it.
pub fn Tile.stride(self) -> Stride { @columns + 2 }

// This has one to spare, so that four cells can be read from any that has a line of three.
pub fn Tile.size(self) -> Size { (@rows + 4) * @stride() + 1 }

pub inline fn Tile.index_of(self, cell: Cell) -> Int {
  // No two cells share an index, and each has room for the sixteen steps from it.
  claim if @has(cell) and max(cell.column, cell.row) < max_cells {
    @cell_at(result) == cell and 2 * @stride() < result < @size() - 2 * @stride() - 2
  }

  (cell.row - @first.row + 2) * @stride() + cell.column - @first.column + 1
}

// The index of the first cell in one of the tile's rows.
pub fn Tile.row_start(self, y: Int) -> Int { (y + 2) * @stride() + 1 }

// The index is a cell's, and not the padding's.
pub spec fn Tile.is_inside(self, index: Int) -> Bool {
  0 <= x_at(@stride(), index) < @columns and 0 <= y_at(@stride(), index) < @rows
}

pub inline fn Tile.cell_at(self, index: Int) -> Cell {
  Cell { column: @first.column + index % @stride() - 1, row: @first.row + index / @stride() - 2 }
}

// A step that leaves a tile ends in its padding, and never wraps around to one of its other cells.
pub proof fn steps_end_on_their_cell_or_the_padding(tile: Tile, from: Cell, east: Int, south: Int) {
  require tile.has(from), max(from.column, from.row) < max_cells
  require -2 <= east <= 2, -2 <= south <= 2, east.abs() + south.abs() <= 3

  index = tile.index_of(from) + south * tile.stride() + east
  (x, y) = (from.column - tile.first.column + east, from.row - tile.first.row + south)
  claim 0 <= index < tile.size()
  claim if 0 <= x < tile.columns and 0 <= y < tile.rows {
    index == tile.row_start(y) + x
  } else {
    not tile.is_inside(index)
  }
}

pub type Direction = north | west | east | south

// Returns the tile on one side of this one, if there is one and it shares the cell.
pub inline fn Tiling.sharing(self, tile: Tile, cell: Cell, side: Direction) -> Tile? {
  (x, y) = (tile.first.column / pitch, tile.first.row / pitch)
  match side {
    :north if cell.row < y * pitch + overlap and y > 0 => @tile_at(x, y - 1)
    :west if cell.column < x * pitch + overlap and x > 0 => @tile_at(x - 1, y)
    :east if cell.column >= (x + 1) * pitch and x + 1 < @across => @tile_at(x + 1, y)
    :south if cell.row >= (y + 1) * pitch and y + 1 < @down => @tile_at(x, y + 1)
    else => none
  }
}

// A cell's time is sent to a tile beside this one exactly when that tile has the cell too.
pub proof fn neighbors_hear_of_shared_cells(
  tiles: Tiling,
  x: Size,
  y: Size,
  cell: Cell,
  side: Direction,
) {
  require x < tiles.across, y < tiles.down, tiles.tile_at(x, y).has(cell)

  other_x = x + Int(side == :east) - Int(side == :west)
  other_y = y + Int(side == :south) - Int(side == :north)
  claim if 0 <= other_x < tiles.across
      and 0 <= other_y < tiles.down
      and tiles.tile_at(other_x, other_y).has(cell) {
    tiles.sharing(tiles.tile_at(x, y), cell, side) == tiles.tile_at(other_x, other_y)
  } else {
    tiles.sharing(tiles.tile_at(x, y), cell, side) is none
  }
}

// A search finds the cells to send by looking for the padding two cells away.
pub proof fn shared_cells_are_near_the_padding(
  tiles: Tiling,
  x: Size,
  y: Size,
  cell: Cell,
  side: Direction,
) {
  require x < tiles.across, y < tiles.down, tiles.tile_at(x, y).has(cell)

  tile = tiles.tile_at(x, y)
  east = Int(side == :east) - Int(side == :west)
  south = Int(side == :south) - Int(side == :north)
  claim if tiles.sharing(tile, cell, side) is not none {
    not tile.is_inside(tile.index_of(cell) + 2 * south * tile.stride() + 2 * east)
  }
}
