// Makes up a mountain range, with ridges, crags and lakes, for demonstrations and timings.

pub module

import ./terrain { CellSize, Height, Terrain, TooLarge }
import ./tile_heights { water }
import ./tiling { Tile }

// All of these are in meters.
const ridge_spacing = 7000.0
const relief = 2400.0
const lake_level = 380.0

// Each layer of noise has twice the detail of the last, down to bumps about 100 meters across.
const layer_count = 7

// The same seed gives the same range, and a larger or finer grid shows more of it.
pub fn generate(columns: Size, rows: Size, cell_size: CellSize, seed: u32) -> Terrain
    fails TooLarge {
  terrain.from_tiles(columns, rows, cell_size, tile => grid_of(tile, cell_size, seed))
}

// The cells of a square *patch* are worked out side by side, each in its own lane.
const patch_side = 4
const lanes = patch_side * patch_side
type Row = [F64; lanes]

simd fn grid_of(tile: Tile, cell_size: CellSize, seed: u32) -> (List<i32>, Size) {
  var squares = [square_at(0.0, 0.0, 0); layer_count]
  for layer in 0..layer_count { squares[layer] = square_at(0.0, 0.0, salt_for(seed, layer)) }

  stride = tile.columns.round_up(patch_side)
  var grid = List.filled(stride * tile.rows.round_up(patch_side), i32(0))
  for y in 0..tile.rows by patch_side {
    for x in 0..tile.columns by patch_side {
      var east = [0.0; lanes], south = [0.0; lanes]
      (column, row) = (F64(tile.first.column + x), F64(tile.first.row + y))
      for k in 0..lanes { east[k] = (column + F64(k % patch_side)) * F64(cell_size) }
      for k in 0..lanes { south[k] = (row + F64(k / patch_side)) * F64(cell_size) }
      heights = as_heights(elevations(east, south, seed, edit squares))
      for line in 0..patch_side {
        edit to = grid[(y + line) * stride + x..][..patch_side]
        for k in 0..patch_side { to[k] = heights[line * patch_side + k] }
      }
    }
  }

  (grid, stride)
}

// Testing the range apart from the conversion lets both be done a vector at a time.
inline fn as_heights(meters: Row) -> [i32; lanes] {
  var heights = [i32(0); lanes], too_high: u32 = 0
  for k in 0..lanes {
    too_high |= if meters[k] <= 12_000.0 { 0 } else { u32(1) << k }
  }

  if too_high != 0 { panic("no mountain is higher than a Height can say") }
  for k in 0..lanes {
    height = Height((10.0 * meters[k]).to_int_clamped(0, 120_000))
    heights[k] = if meters[k] < lake_level { water } else { height }
  }

  heights
}

// Folding noise at zero makes a sharp ridge. Each layer is weighted by those before it, so that
// the tops are rugged and the valleys smooth.
inline fn elevations(east: Row, south: Row, seed: u32, edit squares: [Square; layer_count]) -> Row {
  var x = [0.0; lanes], y = [0.0; lanes]
  var total = [0.0; lanes], weight = [1.0; lanes], amplitude = relief / 2.0
  for k in 0..lanes {
    (x[k], y[k]) = (east[k] / ridge_spacing, south[k] / ridge_spacing)
  }

  for layer in 0..layer_count {
    noises = noise_row(x, y, salt_for(seed, layer), edit squares[layer])
    for k in 0..lanes {
      ridge = 1.0 - noises[k].abs()
      total[k] += amplitude * weight[k] * ridge * ridge * ridge
      weight[k] *= ridge

      // Turning each layer keeps the ridges from lining up with the grid.
      (x[k], y[k]) = (1.6 * x[k] - 1.2 * y[k] + 0.37, 1.2 * x[k] + 1.6 * y[k] + 0.61)
    }

    amplitude *= 0.55
  }

  total
}

inline fn salt_for(seed: u32, layer: Int) -> u64 {
  ((u64(seed) << 8) | u64(layer)) *% 0x1656_67b1_9e37_79f9
}

// Perlin's gradient noise, which varies smoothly between about -1 and 1. In the coarser layers, a
// whole patch usually lies in the square where the last one ended, and then needs no hashing.
inline fn noise_row(x: Row, y: Row, salt: u64, edit last: Square) -> Row {
  var columns = [0.0; lanes], rows = [0.0; lanes], noises = [0.0; lanes], outside: u32 = 0
  for k in 0..lanes { (columns[k], rows[k]) = (x[k].floor(), y[k].floor()) }
  for k in 0..lanes {
    outside |= if (columns[k] != last.column) | (rows[k] != last.row) { u32(1) << k } else { 0 }
  }

  if outside == 0 {
    for k in 0..lanes { noises[k] = last.noise(x[k], y[k]) }
  } else {
    for k in 0..lanes {
      noises[k] = square_at(columns[k], rows[k], salt).noise(x[k], y[k])
    }

    last = square_at(columns[lanes - 1], rows[lanes - 1], salt)
  }

  noises
}

// A square of the noise's lattice. Each corner has a plane through it that's tilted at random.
type Square {
  column: F64,
  row: F64,
  north_west: Tilt,
  north_east: Tilt,
  south_west: Tilt,
  south_east: Tilt,
}

// These slopes are in 32,768ths.
type Tilt { east: F64, south: F64 }

const hash_per_column: u64 = 0x9e37_79b9_7f4a_7c15
const hash_per_row: u64 = 0xc2b2_ae3d_27d4_eb4f

inline fn square_at(column: F64, row: F64, salt: u64) -> Square {
  corner = (as_integer(column) *% hash_per_column) +% (as_integer(row) *% hash_per_row) +% salt
  Square {
    column,
    row,
    north_west: tilt_for(corner),
    north_east: tilt_for(corner +% hash_per_column),
    south_west: tilt_for(corner +% hash_per_row),
    south_east: tilt_for(corner +% hash_per_row +% hash_per_column),
  }
}

// Adding 1.5 * 2^52 leaves a whole number in a float's low bits, and unlike a conversion it has a
// vector instruction on every processor. It's exact below 2^51, and no position reaches 2^37.
inline fn as_integer(whole: F64) -> u64 {
  shifter = F64(3 << 51)
  (whole + shifter).bits() -% shifter.bits()
}

inline fn tilt_for(corner: u64) -> Tilt {
  hash = i32.wrap(((corner ^ (corner >> 32)) *% 0xd6e8_feb8_6659_fd93) >> 32)
  Tilt { east: F64(hash >> 16), south: F64((hash <<% 16) >> 16) }
}

inline fn Square.noise(self, x: F64, y: F64) -> F64 {
  (dx, dy) = (x - @column, y - @row)
  upper = blend(@north_west.height(dx, dy), @north_east.height(dx - 1.0, dy), dx)
  lower = blend(@south_west.height(dx, dy - 1.0), @south_east.height(dx - 1.0, dy - 1.0), dx)
  1.5 / 32_768.0 * blend(upper, lower, dy)
}

inline fn Tilt.height(self, dx: F64, dy: F64) -> F64 { @east * dx + @south * dy }

inline fn blend(a: F64, b: F64, t: F64) -> F64 { a + (b - a) * t * t * (3.0 - 2.0 * t) }
