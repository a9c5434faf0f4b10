// The made-up range, worked out the obvious way, one cell at a time.
import ../../terrain { Cell, CellSize, Height }

// All of these are in meters.
const ridge_spacing = 7000.0
const relief = 2400.0
const lake_level = 380.0

// Each layer of noise has twice the detail of the last, down to bumps about 100 meters across.
const layer_count = 7

pub fn height_at(cell: Cell, cell_size: CellSize, seed: u32) -> Height? {
  meters = elevation(F64(cell.column * cell_size), F64(cell.row * cell_size), seed)
  if meters < lake_level { return none }
  Height((10.0 * meters).to_int() else panic("an elevation is finite"))
}

// Folding noise at zero makes a sharp ridge. Each layer is weighted by those before it, so that
// the tops are rugged and the valleys smooth.
fn elevation(east: F64, south: F64, seed: u32) -> F64 {
  var x = east / ridge_spacing, y = south / ridge_spacing
  var total = 0.0, amplitude = relief / 2.0, weight = 1.0
  for layer in 0..layer_count {
    ridge = 1.0 - noise(x, y, (u64(seed) << 8) | u64(layer)).abs()
    total += amplitude * weight * ridge * ridge * ridge
    weight *= ridge
    amplitude *= 0.55

    // Turning each layer keeps the ridges from lining up with the grid.
    (x, y) = (1.6 * x - 1.2 * y + 0.37, 1.2 * x + 1.6 * y + 0.61)
  }

  total
}

// Perlin's gradient noise, which varies smoothly between about -1 and 1.
inline fn noise(x: F64, y: F64, salt: u64) -> F64 {
  column = x.floor().to_int() else panic("a position is finite")
  row = y.floor().to_int() else panic("a position is finite")
  (dx, dy) = (x - F64(column), y - F64(row))
  upper = blend(slope(column, row, salt, dx, dy), slope(column + 1, row, salt, dx - 1.0, dy), dx)
  lower = blend(
    slope(column, row + 1, salt, dx, dy - 1.0),
    slope(column + 1, row + 1, salt, dx - 1.0, dy - 1.0),
    dx,
  )
  1.5 * blend(upper, lower, dy)
}

// The height, at an offset from a lattice point, of a plane through it that's tilted at random.
inline fn slope(column: Int, row: Int, salt: u64, dx: F64, dy: F64) -> F64 {
  var hash = (u64.wrap(column) *% 0x9e37_79b9_7f4a_7c15) +% (u64.wrap(row) *% 0xc2b2_ae3d_27d4_eb4f)
  hash +%= salt *% 0x1656_67b1_9e37_79f9
  hash = (hash ^ (hash >> 32)) *% 0xd6e8_feb8_6659_fd93
  (F64(i16.wrap(hash >> 48)) * dx + F64(i16.wrap(hash >> 32)) * dy) / 32_768.0
}

inline fn blend(a: F64, b: F64, t: F64) -> F64 { a + (b - a) * t * t * (3.0 - 2.0 * t) }
