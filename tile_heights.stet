// The heights of one tile's cells, in decimeters, with a border of water.

import ./tiling { Tile }

// This is so far below any land that a step into water is a step off a cliff.
pub const water = i32.min_value()

pub type TileHeights = List<i32>

// `grid` starts at the tile's first cell, and has rows of `grid_stride` cells.
pub fn from_grid(tile: Tile, grid: [i32], grid_stride: Size) -> TileHeights {
  var heights = List.filled(tile.size(), water)
  for y in 0..tile.rows {
    heights[tile.row_start(y)..][..tile.columns].copy_from(grid[y * grid_stride..][..tile.columns])
  }

  heights
}
