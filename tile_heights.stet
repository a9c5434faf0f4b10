// The heights of one tile's cells, in decimeters, with water as its padding.

import ./layout { x_at, y_at }
import ./tiling { Tile }

// This is so far below any land that a step into water is a step off a cliff.
pub const water = i32.min_value()

// A *level* is a height above the tile's lowest land, in half the space. Water's is so far above
// any land that it's a cliff too.
pub const max_land_level = (1 << 15) - 1
pub const water_level = u16.max_value()

// A tile has levels unless its land spans too much height for them.
pub type TileHeights = levels(i32, List<u16>) | heights(List<i32>)

// Each level is either land or water.
pub spec fn are_levels(levels: [u16]) -> Bool {
  every level in levels { level <= max_land_level or level == water_level }
}

pub spec fn TileHeights.is_sound(self) -> Bool {
  if self is :levels(_, levels) { are_levels(levels) } else { true }
}

pub spec fn TileHeights.size(self) -> Int {
  match self {
    :levels(_, levels) => levels.size
    :heights(heights) => heights.size
  }
}

// The height in a grid that belongs at one of a tile's indexes.
spec fn given(tile: Tile, grid: [i32], grid_stride: Int, index: Int) -> i32 {
  (x, y) = (x_at(tile.stride(), index), y_at(tile.stride(), index))
  if 0 <= x < tile.columns and 0 <= y < tile.rows {
    grid_at(grid, grid_stride, x, y)
  } else {
    water
  }
}

spec fn grid_at(grid: [i32], grid_stride: Int, x: Int, y: Int) -> i32 {
  opaque
  grid.get(y * grid_stride + x) else water
}

// `grid` starts at the tile's first cell, and has rows of `grid_stride` cells.
pub simd fn TileHeights.new(tile: Tile, grid: [i32], grid_stride: Size) -> TileHeights {
  // Each cell gives back exactly its height, and the padding is water.
  claim every index in 0..tile.size() { result.at(index) == given(tile, grid, grid_stride, index) }
  claim result.is_sound() and result.size() == tile.size()

  (lowest, highest) = span_of_land(tile, grid, grid_stride)
  if Int(highest) - Int(lowest) > max_land_level {
    return :heights(laid_out(tile, grid, grid_stride, height => height))
  }

  // The test above shows that these differences fit.
  levels = laid_out(tile, grid, grid_stride, height => {
    if height == water { water_level } else { u16.wrap(height -% lowest) }
  })

  :levels(lowest, levels)
}

inline fn span_of_land(tile: Tile, grid: [i32], grid_stride: Size) -> (i32, i32) {
  claim rows_lie_between(grid, grid_stride, tile.columns, tile.rows, result.0, result.1)

  var lowest = i32.max_value(), highest = water
  for y in 0..tile.rows {
    row = grid[y * grid_stride..][..tile.columns]
    for height in row {
      lowest = min(lowest, if height == water { i32.max_value() } else { height })
      highest = max(highest, height)
    }
  }

  (lowest, highest)
}

spec fn rows_lie_between(
  grid: [i32],
  grid_stride: Int,
  columns: Int,
  rows: Int,
  lowest: i32,
  highest: i32,
) -> Bool {
  every y in 0..rows {
    every x in 0..columns {
      height = grid_at(grid, grid_stride, x, y)
      height == water or lowest <= height <= highest
    }
  }
}

inline fn laid_out<T: Plain>(
  tile: Tile,
  grid: [i32],
  grid_stride: Size,
  convert: pure fn(i32) -> T,
) -> List<T> {
  claim result.size == tile.size()
  claim every index, cell in result {
    identical(cell, convert(given(tile, grid, grid_stride, index)))
  }

  var cells = List.filled(tile.size(), convert(water))
  for y in 0..tile.rows {
    invariant every index, cell in cells {
      identical(
        cell,
        convert(
          if y_at(tile.stride(), index) < y { given(tile, grid, grid_stride, index) } else { water }
        ),
      )
    }

    convert_row(
      edit cells[tile.row_start(y)..][..tile.columns],
      grid[y * grid_stride..][..tile.columns],
      convert,
    )
  }

  cells
}

inline fn convert_row<T: Plain>(edit to: [T], from: [i32], convert: pure fn(i32) -> T) {
  require to.size == from.size
  claim every x in 0..to.size { identical(to[x], convert(from[x])) }

  for x in 0..to.size { to[x] = convert(from[x]) }
}

// Returns `water` for water.
pub inline fn TileHeights.at(self, index: Int) -> i32 {
  match self {
    :levels(lowest, levels) => if levels[index] == water_level {
      water
    } else {
      lowest + i32(levels[index])
    }
    :heights(heights) => heights[index]
  }
}
