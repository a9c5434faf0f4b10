// Why the tiles' counts, contours and border times add up to the map's.

part of contour

// The first column and row of the tiles at a position, or the map's end if it's past them all.
spec fn TravelTimes.column_at(self, x: Int) -> Int {
  if x < @tiles.across { x * pitch } else { @columns }
}

spec fn TravelTimes.row_at(self, y: Int) -> Int {
  if y < @tiles.down { y * pitch } else { @rows }
}

spec fn TravelTimes.count_in_row(self, left: Int, right: Int, row: Int, latest: Int) -> Int {
  range_list(left, right).count(column => @ms_at(column, row) <= latest)
}

spec fn TravelTimes.count_in(
  self,
  left: Int,
  right: Int,
  top: Int,
  bottom: Int,
  latest: Int,
) -> Int {
  range_list(top, bottom).sum(row => @count_in_row(left, right, row, latest))
}

proof fn adds_columns(map: TravelTimes, left: Int, right: Int, top: Int, bottom: Int, latest: Int) {
  require 0 <= left <= right, top <= bottom
  decreases bottom - top
  claim map.count_in(0, right, top, bottom, latest)
    == map.count_in(0, left, top, bottom, latest) + map.count_in(left, right, top, bottom, latest)

  if top < bottom { adds_columns(map, left, right, top, bottom - 1, latest) }
}

proof fn counts_none(times: TileTimes, stride: Int, columns: Int, rows: Int, latest: u32) {
  is_later = latest < u32.max_value() and every ms in times.ms { ms > latest }
  claim if is_later { times.count_in(stride, columns, rows, latest) == 0 }
}

proof fn counts_same_row(
  map: TravelTimes,
  times: TileTimes,
  stride: Int,
  left: Int,
  row: Int,
  columns: Size,
  y: Int,
  latest: Int,
) {
  require every x in 0..columns { map.ms_at(left + x, row) == times.ms_at(stride, x, y) }
  decreases columns
  claim map.count_in_row(left, left + columns, row, latest)
    == times.count_in_row(stride, columns, y, latest)

  if columns > 0 {
    counts_same_row(map, times, stride, left, row, columns - 1, y, latest)
  }
}

proof fn counts_in_owner(map: TravelTimes, x: Size, y: Size, rows: Size, latest: Int) {
  (left, right, top) = (x * pitch, map.column_at(x + 1), y * pitch)

  require x < map.tiles.across, y < map.tiles.down, y * map.tiles.across + x < map.times.size
  require top + rows <= map.row_at(y + 1)

  (times, stride) =
    (map.times[y * map.tiles.across + x], stride_for(min(tiling.max_side, map.columns - left)))

  decreases rows

  claim map.count_in(left, right, top, top + rows, latest)
    == times.count_in(stride, right - left, rows, latest)

  if rows > 0 {
    counts_in_owner(map, x, y, rows - 1, latest)

    counts_same_row(map, times, stride, left, top + rows - 1, right - left, rows - 1, latest)
  }
}

// The list has just those of the first `count` tiles that have a time by `latest`.
spec fn TravelTimes.lists_reached(self, reached: [Tile], count: Int, latest: u32) -> Bool {
  count <= @times.size
    and (every tile in reached { tile.number < count and tile == @tiles.tile(tile.number) })
    and every number in 0..count {
      @times[number].earliest > latest or any tile in reached { tile.number == number }
    }
}

spec fn TravelTimes.is_sound_in(self, tile: Tile, latest: u32) -> Bool {
  @is_sound()
    and latest <= @limit.ms()
    and tile.number < @times.size
    and tile == @tiles.tile(tile.number)
}

spec fn TravelTimes.is_in_piece(self, cell: Cell, tile: Tile, latest: u32) -> Bool {
  @tiles.owns(tile, cell) and @is_on_contour(cell, latest)
}

spec fn TravelTimes.is_piece(self, piece: [Cell], tile: Tile, latest: u32) -> Bool {
  every cell: Cell { piece.has(cell) == @is_in_piece(cell, tile, latest) }
}

spec fn is_in_any(pieces: [List<Cell>], cell: Cell) -> Bool {
  any piece in pieces { piece.has(cell) }
}

spec fn has_taken(edge: [Cell], pieces: [List<Cell>], taken: [Int]) -> Bool {
  taken.size == pieces.size
    and (every cell in edge { is_in_any(pieces, cell) })
    and every i, piece in pieces {
      every k, cell in piece { k >= taken[i] or edge.has(cell) }
    }
}

spec fn index_in(tile: Tile, cell: Cell) -> u32 {
  claim if tile.has(cell) {
    x_at(tile.stride(), result) == cell.column - tile.first.column
      and y_at(tile.stride(), result) == cell.row - tile.first.row
  }

  if not tile.has(cell) { return 0 }
  u32(index_at(tile.stride(), cell.column - tile.first.column, cell.row - tile.first.row))
}

proof fn edge_matches_contour(map: TravelTimes, tile: Tile, cell: Cell, latest: u32) {
  (x, y, index, stride) = (
    cell.column - tile.first.column,
    cell.row - tile.first.row,
    index_in(tile, cell),
    tile.stride(),
  )
  applies = map.is_sound_in(tile, latest) and map.tiles.owns(tile, cell)
  claim if applies {
    index_at(stride, 0, 0) <= index < index_at(stride, tile.columns, tile.rows - 1)
      and is_edge(map.times[tile.number].ms, stride, index, latest)
        == if x > 0 and y > 0 {
          map.is_on_contour(cell, latest)
        } else {
          map.ms_at(cell.column, cell.row) <= latest
        }
  }

  if applies {
    sees_map(map, tile, x, y - 1, latest)
    sees_map(map, tile, x - 1, y, latest)
    sees_map(map, tile, x + 1, y, latest)
    sees_map(map, tile, x, y + 1, latest)
  }
}

// A tile shows a cell as reached if the map does, unless the cell is in its padding.
proof fn sees_map(map: TravelTimes, tile: Tile, x: Int, y: Int, latest: u32) {
  require map.is_sound_in(tile, latest), -1 <= x <= tile.columns, -1 <= y <= tile.rows

  is_inside = 0 <= x < tile.columns and 0 <= y < tile.rows
  claim (map.times[tile.number].ms_at(tile.stride(), x, y) <= latest)
    == (is_inside and map.ms_at(tile.first.column + x, tile.first.row + y) <= latest)
}

spec fn TravelTimes.has_border_at(self, ms: Int) -> Bool {
  any cell: Cell { @is_in_border(cell) and @ms_at(cell.column, cell.row) == ms }
}

// If the cell is in the border and was reached, that wasn't before `ms`.
spec fn TravelTimes.is_no_sooner(self, cell: Cell, ms: Int) -> Bool {
  own = @ms_at(cell.column, cell.row)
  not @is_in_border(cell) or own > @limit.ms() or own >= ms
}
