// Why the tiles' counts add up to the map's.

part of contour

// The first column and row of the tiles at a position, or the map's end if it's past them all.
spec fn TravelTimes.column_at(self, x: Int) -> Int {
  if x < @tiles.across { x * pitch } else { @columns }
}

spec fn TravelTimes.row_at(self, y: Int) -> Int {
  if y < @tiles.down { y * pitch } else { @rows }
}

spec fn TravelTimes.count_in_row(self, left: Int, right: Int, row: Int, latest: Int) -> Int {
  range_list(left, right).count(column => @ms_at(column, row) <= latest)
}

spec fn TravelTimes.count_in(
  self,
  left: Int,
  right: Int,
  top: Int,
  bottom: Int,
  latest: Int,
) -> Int {
  range_list(top, bottom).sum(row => @count_in_row(left, right, row, latest))
}

proof fn adds_columns(map: TravelTimes, left: Int, right: Int, top: Int, bottom: Int, latest: Int) {
  require 0 <= left <= right, top <= bottom
  decreases bottom - top
  claim map.count_in(0, right, top, bottom, latest)
    == map.count_in(0, left, top, bottom, latest) + map.count_in(left, right, top, bottom, latest)

  if top < bottom { adds_columns(map, left, right, top, bottom - 1, latest) }
}

proof fn adds_rows(map: TravelTimes, top: Int, bottom: Int, latest: Int) {
  require 0 <= top <= bottom
  claim map.count_in(0, map.columns, 0, bottom, latest)
    == map.count_in(0, map.columns, 0, top, latest)
      + map.count_in(0, map.columns, top, bottom, latest)
}

proof fn counts_none(times: TileTimes, stride: Int, columns: Int, rows: Int, latest: u32) {
  is_later = latest < u32.max_value() and every ms in times.ms { ms > latest }
  claim if is_later { times.count_in(stride, columns, rows, latest) == 0 }

  if is_later {
    prove every y in 0..rows { times.count_in_row(stride, columns, y, latest) == 0 }
  }
}

proof fn counts_same_row(
  map: TravelTimes,
  times: TileTimes,
  stride: Int,
  left: Int,
  row: Int,
  columns: Size,
  y: Int,
  latest: Int,
) {
  require every x in 0..columns { map.ms_at(left + x, row) == times.ms_at(stride, x, y) }
  decreases columns
  claim map.count_in_row(left, left + columns, row, latest)
    == times.count_in_row(stride, columns, y, latest)

  if columns > 0 {
    counts_same_row(map, times, stride, left, row, columns - 1, y, latest)
  }
}

proof fn counts_in_owner(map: TravelTimes, x: Size, y: Size, rows: Size, latest: Int) {
  (left, right, top) = (x * pitch, map.column_at(x + 1), y * pitch)

  require x < map.tiles.across, y < map.tiles.down, y * map.tiles.across + x < map.times.size
  require top + rows <= map.row_at(y + 1)

  (times, stride) =
    (map.times[y * map.tiles.across + x], min(tiling.max_side, map.columns - left) + 2)

  decreases rows

  claim map.count_in(left, right, top, top + rows, latest)
    == times.count_in(stride, right - left, rows, latest)

  if rows > 0 {
    counts_in_owner(map, x, y, rows - 1, latest)
    prove min((top + rows - 1) / pitch, map.tiles.down - 1) == y
    prove every i in 0..right - left {
      map.ms_at(left + i, top + rows - 1) == times.ms_at(stride, i, rows - 1)
    } by {
      prove min((left + i) / pitch, map.tiles.across - 1) == x
    }

    counts_same_row(map, times, stride, left, top + rows - 1, right - left, rows - 1, latest)
  }
}
