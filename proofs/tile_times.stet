// Why a tile's times can be read as one run, padding and all.

part of tile_times

spec fn reached_in(times: [u32], from: Int, to: Int, latest: u32) -> Int {
  if 0 <= from <= to <= times.size { times[from..to].count(ms => ms <= latest) } else { 0 }
}

// Counts the cells that are reached in the first `rows`, from this column on.
spec fn past_column(ms: [u32], tile: Tile, column: Int, rows: Int, latest: u32) -> Int {
  if rows <= 0 { return 0 }
  start = index_at(tile.stride(), 0, rows - 1)
  past_column(ms, tile, column, rows - 1, latest)
    + reached_in(ms, start + column, start + tile.columns, latest)
}

proof fn counts_row(times: TileTimes, stride: Size, columns: Size, y: Size, latest: u32) {
  start = index_at(stride, 0, y)

  require start + columns <= times.ms.size
  decreases columns

  claim times.count_in_row(stride, columns, y, latest)
    == reached_in(times.ms, start, start + columns, latest)

  if columns > 0 { counts_row(times, stride, columns - 1, y, latest) }
}

proof fn counts_rows(times: TileTimes, tile: Tile, columns: Side, rows: Size, latest: u32) {
  (ms, stride) = (times.ms, tile.stride())
  end = index_at(stride, 0, rows)
  applies =
    times.is_sound(tile, latest) and ms.size > 0 and columns <= tile.columns and rows <= tile.rows

  decreases rows

  claim if applies {
    reached_in(ms, 0, end, latest)
      == times.count_in(stride, columns, rows, latest)
        + past_column(ms, tile, columns, rows, latest)
  }

  if applies and rows > 0 {
    counts_rows(times, tile, columns, rows - 1, latest)
    counts_row(times, stride, columns, rows - 1, latest)
    prove not tile.is_inside(end - 2) and not tile.is_inside(end - 1)
  }
}

spec fn has_bit(bits: u32, i: Int) -> Bool { 0 <= i < 32 and (bits >> i) & 1 == 1 }
