// A grid of square cells, each of which is either water, or land with a height and a slowness.
// paths.stet lays paths on it.

pub module

import parallel
import ./cover { Cover }
import ./lines { are_successive, has_pair, is_on_line, lists_line, touch, touch_at_a_corner }
import ./tile_heights { TileHeights, water }
import ./tiling { Tile, Tiling, overlap, pitch }

part paths, proofs/paths

// Columns count from the west and rows from the north, both from 0.
pub type Cell = tiling.Cell

// Decimeters above the sea. 12 km either way covers all the land on Earth.
pub type Height = i32 where -120_000 <= it <= 120_000

// The side of a cell, in meters. On a coarser grid, slopes would say nothing about a walker's pace.
pub type CellSize = Int where 1 <= it <= 1000

// How long a cell takes to cross, as a percentage of its time with no cover, from 100 to 10,000.
pub type Slowness = cover.Slowness

pub type Terrain {
  pub readonly columns: Size,
  pub readonly rows: Size,
  pub readonly cell_size: CellSize,
  internal readonly tiles: Tiling,
  internal readonly heights: List<TileHeights>,
  internal readonly cover: Cover,
}
  claim @columns == @tiles.columns and @rows == @tiles.rows and @cover.tiles == @tiles
  // Every tile has heights, of the kind that the claims on a search's steps are about.
  claim @heights.size == @tiles.across * @tiles.down
  claim every number, heights in @heights {
    heights.is_sound() and heights.size() == @tiles.tile(number).size()
  }

pub data TooLarge {}

TooLarge is Shown {
  fn text(self) -> Text {
    "a terrain can have at most 2^32 cells, counting a border around it"
  }
}

// Makes a terrain by asking for the height of each cell, row by row. None stands for water.
pub fn Terrain.new(
  columns: Size,
  rows: Size,
  cell_size: CellSize,
  height_of: fn(Cell) -> Height?,
) -> Terrain fails TooLarge {
  claim fails == ((columns + 2) * (rows + 2) > 1 << 32)

  if is_too_large(columns, rows) { fail TooLarge {} }
  tiles = Tiling(columns, rows)
  var heights = List<TileHeights>(), band = List<i32>()
  band.reserve_exact(columns * min(rows, tiling.max_side))
  for row in 0..rows {
    invariant heights.size
      == tiles.across * if row == rows { tiles.down } else { max(row - overlap, 0) / pitch }

    for column in 0..columns { band.push(height_of(Cell { column, row }) else water) }
    ends_band = (row >= overlap and row % pitch == overlap - 1) or row == rows - 1
    if not ends_band { continue }
    spec before = heights.size
    for x in 0..tiles.across {
      invariant heights.size == before + x

      tile = tiles.tile(heights.size)
      heights.push(TileHeights(tile, band[tile.first.column..], columns))
    }

    // The last two rows are the next band's first.
    if row < rows - 1 { band.remove_range(0, pitch * columns) }
  }

  Terrain { columns, rows, cell_size, tiles, heights, cover: Cover(tiles) }
}

inline fn is_too_large(columns: Size, rows: Size) -> Bool {
  i128(columns + 2) * i128(rows + 2) > tiling.max_cells
}

// Makes a terrain a tile at a time, on all cores. Tiles have to agree on the cells that they share.
// `grid_of` returns a tile's heights row by row, and the distance from one row to the next.
internal fn from_tiles(
  columns: Size,
  rows: Size,
  cell_size: CellSize,
  grid_of: pure fn(Tile) -> (List<i32>, Size),
) -> Terrain fails TooLarge {
  if is_too_large(columns, rows) { fail TooLarge {} }
  tiles = Tiling(columns, rows)
  heights = parallel.filled_by(tiles.count(), number => {
    tile = tiles.tile(number)
    (grid, stride) = grid_of(tile)
    TileHeights(tile, grid, stride)
  })

  Terrain { columns, rows, cell_size, tiles, heights, cover: Cover(tiles) }
}

pub fn Terrain.has(self, cell: Cell) -> Bool {
  0 <= cell.column < @columns and 0 <= cell.row < @rows
}

// Returns none for water, or for a cell that's off the map.
pub fn Terrain.height_at(self, cell: Cell) -> Height? {
  if not @has(cell) { return none }
  tile = @tiles.owner_of(cell)
  height = @heights[tile.number].at(tile.index_of(cell))
  if height == water { none } else { Height(height) }
}

// Returns none for water, or for a cell that's off the map.
pub fn Terrain.slowness_at(self, cell: Cell) -> Slowness? {
  claim if @height_at(cell) is none { result is none } else { result == @cover.of(cell) }

  if @height_at(cell) is none { none } else { @cover.at(cell) }
}

// Replaces all earlier cover and paths, by asking for the slowness of each land cell, row by row.
// `slowness_of` is given the cell's height too.
pub fn Terrain.set_cover(edit self, slowness_of: fn(Cell, Height) -> Slowness) {
  claim identical(@heights, old @heights)

  var fresh = Cover(@tiles)
  for row in 0..@rows {
    for column in 0..@columns {
      cell = Cell { column, row }
      if @height_at(cell) is some(height) { fresh.set(cell, slowness_of(cell, height)) }
    }
  }

  @cover = fresh
}
