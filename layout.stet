// Where a tile's cells are among its indexes, as the claims see it. None of this is built. Tile's
// methods work out the same places, and share no code with it.
//
// This is a tile of three columns and two rows, whose stride is 5. The dots are its padding:
//
//      .  .  .  .  .
//      .  .  .  .  .
//      . 11 12 13  .
//      . 16 17 18  .
//      .  .  .  .  .
//      .  .  .  .  .  .

const rows_above = 2
const columns_beside = 1

// The distance from one row to the next, in a tile of this many columns.
pub spec fn stride_for(columns: Int) -> Int { columns + 2 * columns_beside }

// `x` and `y` count from the tile's first cell, so they're negative in the padding before it.
pub spec fn index_at(stride: Int, x: Int, y: Int) -> Int {
  (y + rows_above) * stride + columns_beside + x
}

pub spec fn x_at(stride: Int, index: Int) -> Int {
  require stride > 0

  index % stride - columns_beside
}

pub spec fn y_at(stride: Int, index: Int) -> Int {
  require stride > 0

  index / stride - rows_above
}
