// The heights of one tile's cells, in decimeters, with a border of water.

import ./tiling { Tile }

// This is so far below any land that a step into water is a step off a cliff.
pub const water = i32.min_value()

// A *level* is a height above the tile's lowest land, in half the space. Water's is so far above
// any land that it's a cliff too.
pub const max_land_level = (1 << 15) - 1
pub const water_level = u16.max_value()

// A tile has levels unless its land spans too much height for them.
pub type TileHeights = levels(i32, List<u16>) | heights(List<i32>)

// `grid` starts at the tile's first cell, and has rows of `grid_stride` cells.
pub simd fn TileHeights.new(tile: Tile, grid: [i32], grid_stride: Size) -> TileHeights {
  var lowest = i32.max_value(), highest = water
  for y in 0..tile.rows {
    for height in grid[y * grid_stride..][..tile.columns] {
      lowest = min(lowest, if height == water { i32.max_value() } else { height })
      highest = max(highest, height)
    }
  }

  if Int(highest) - Int(lowest) > max_land_level {
    return :heights(laid_out(tile, grid, grid_stride, water, height => height))
  }

  // The test above shows that these differences fit.
  levels = laid_out(tile, grid, grid_stride, water_level, height => {
    if height == water { water_level } else { u16.wrap(height -% lowest) }
  })

  :levels(lowest, levels)
}

inline fn laid_out<T: Plain>(
  tile: Tile,
  grid: [i32],
  grid_stride: Size,
  border: T,
  convert: fn(i32) -> T,
) -> List<T> {
  var cells = List.filled(tile.size(), border)
  for y in 0..tile.rows {
    from = grid[y * grid_stride..][..tile.columns]
    edit to = cells[tile.row_start(y)..][..tile.columns]
    for x in 0..tile.columns { to[x] = convert(from[x]) }
  }

  cells
}

// Returns `water` for water.
pub inline fn TileHeights.at(self, index: Int) -> i32 {
  match self {
    :levels(lowest, levels) => if levels[index] == water_level {
      water
    } else {
      lowest + i32(levels[index])
    }
    :heights(heights) => heights[index]
  }
}
