// Finds how soon a walker could reach each cell of a terrain, by Dijkstra's algorithm on a radix
// heap. A short step goes to one of the eight cells around, and a long one goes two cells one way
// and one the other. Each takes the time that walking.stet gives for its slope and its cover.

pub module

import parallel
import ./dijkstra { QueueFull, Rules }
import ./layout { index_at, stride_for, x_at, y_at }
import ./rounds
import ./terrain
import ./tile_times { TileTimes, is_edge }
import ./tiling { Tile, Tiling, pitch }

part proofs/contour

pub type Cell = terrain.Cell
pub type Terrain = terrain.Terrain

// Times are kept as 32 bits of milliseconds.
pub const max_limit: Duration = 49 * 24h

// This limits the search's front. That's a thin ring on bare ground, but where quick paths run
// through slow ground it can be most of the map, so there's room for all of twenty million cells.
// A search's queues are only made as large as they need to be.
pub const default_queue_capacity = 1 << 25

pub type Problem = start_off_map | start_in_water | limit_out_of_range | queue_full

Problem is Shown {
  fn text(self) -> Text {
    match self {
      :start_off_map => "the start is off the map"
      :start_in_water => "the start is in water"
      :limit_out_of_range => "the limit has to be from 0 to 49 days"
      :queue_full => "the search's front outgrew its queue, so it needs a larger queue_capacity"
    }
  }
}

pub type TravelTimes {
  pub readonly columns: Size,
  pub readonly rows: Size,
  pub readonly limit: Duration,
  internal readonly visits: Int,  // How many times the search stepped out from a cell.
  tiles: Tiling,
  times: List<TileTimes>,
}
  claim @columns == @tiles.columns and @rows == @tiles.rows and 0s <= @limit <= max_limit

// The time that a cell's owner has for it, which is past the limit if there's none.
spec fn TravelTimes.ms_at(self, column: Int, row: Int) -> u32 {
  opaque

  if not (0 <= column < @columns and 0 <= row < @rows) { return u32.max_value() }
  (x, y) = (min(column / pitch, @tiles.across - 1), min(row / pitch, @tiles.down - 1))
  times = @times.get(y * @tiles.across + x) else return u32.max_value()
  stride = stride_for(min(tiling.max_side, @columns - x * pitch))
  times.ms_at(stride, column - x * pitch, row - y * pitch)
}

// Counts, contours and the border time rely on this. That a search leaves its times this way is
// only tested.
spec fn TravelTimes.is_sound(self) -> Bool {
  @times.size == @tiles.count() and every number, times in @times {
    times.is_sound(@tiles.tile(number), @limit.ms()) and @agrees_with(@tiles.tile(number), times)
  }
}

// Up to the limit, the tile has the same times as its cells' owners.
spec fn TravelTimes.agrees_with(self, tile: Tile, times: TileTimes) -> Bool {
  every y in 0..tile.rows {
    every x in 0..tile.columns {
      (own, owners) =
        (times.ms_at(tile.stride(), x, y), @ms_at(tile.first.column + x, tile.first.row + y))
      own == owners or min(own, owners) > @limit.ms()
    }
  }
}

spec fn TravelTimes.is_on_contour(self, cell: Cell, latest: Int) -> Bool {
  (column, row) = (cell.column, cell.row)
  @ms_at(column, row) <= latest
    and (@ms_at(column, row - 1) > latest
      or @ms_at(column - 1, row) > latest
      or @ms_at(column + 1, row) > latest
      or @ms_at(column, row + 1) > latest)
}

// Finds the quickest time from `start` to every cell that can be reached within `limit`. If the
// queue fills up the search fails, since a map with places missing would mislead.
pub fn search(
  land: Terrain,
  start: Cell,
  limit: Duration = max_limit,
  queue_capacity: Size = default_queue_capacity,
) -> TravelTimes fails Problem {
  claim (fails :start_off_map) == not land.has(start)
  claim (fails :start_in_water) == (land.has(start) and land.height_at(start) is none)
  claim (fails :limit_out_of_range)
    == (land.height_at(start) is not none and not 0s <= limit <= max_limit)
  tested claim if succeeds { result.is_sound() }

  if not land.has(start) { fail :start_off_map }
  if land.height_at(start) is none { fail :start_in_water }
  if not 0s <= limit <= max_limit { fail :limit_out_of_range }

  rules = Rules(land, limit, queue_capacity)
  (times, visits) = rounds.search(land, start, rules) catch QueueFull(_) { fail Problem.queue_full }
  TravelTimes { columns: land.columns, rows: land.rows, limit, visits, tiles: land.tiles, times }
}

// Returns none if the cell can't be reached within the search's limit, or is off the map.
pub fn TravelTimes.time_to(self, cell: Cell) -> Duration? {
  spec found = @ms_at(cell.column, cell.row)
  claim if found <= @limit.ms() { result == Duration.from_ms(found) } else { result is none }

  ms = @ms_to(cell)
  if ms > @limit.ms() { none } else { Duration.from_ms(ms) }
}

// This is past the limit for a cell that wasn't reached, or is off the map.
inline fn TravelTimes.ms_to(self, cell: Cell) -> u32 {
  claim result == @ms_at(cell.column, cell.row)

  if not (0 <= cell.column < @columns and 0 <= cell.row < @rows) { return u32.max_value() }
  tile = @tiles.owner_of(cell)
  @times[tile.number].at(tile.index_of(cell))
}

fn TravelTimes.tiles_reached(self, latest: u32) -> List<Tile> {
  claim @lists_reached(result, @times.size, latest)

  var reached = List<Tile>()
  for number, times in @times {
    if times.earliest <= latest { reached.push(@tiles.tile(number)) }
  }

  reached
}

// Counts the cells that can be reached within `time`. The search knows nothing past its limit.
pub fn TravelTimes.count_within(self, time: Duration) -> Size {
  require 0s <= time <= @limit
  claim if @is_sound() {
    result == range_list(0, @rows)
      .sum(row => range_list(0, @columns).count(column => @ms_at(column, row) <= time.ms()))
  }

  claim never allocates

  latest = u32(time.ms())
  var count = 0
  for y in 0..@tiles.down {
    invariant if @is_sound() { count == @count_in(0, @columns, 0, @row_at(y), latest) }

    for x in 0..@tiles.across {
      invariant if @is_sound() {
        count
          == @count_in(0, @columns, 0, @row_at(y), latest)
            + @count_in(0, @column_at(x), @row_at(y), @row_at(y + 1), latest)
      }

      count += @count_in_tile(x, y, latest)
      proof adds_columns(self, @column_at(x), @column_at(x + 1), @row_at(y), @row_at(y + 1), latest)
    }
  }

  count
}

// Counts the cells that the tile at this position owns.
inline fn TravelTimes.count_in_tile(self, x: Size, y: Size, latest: u32) -> Int {
  proved require x < @tiles.across, y < @tiles.down, latest <= @limit.ms()
  claim if @is_sound() {
    result == @count_in(@column_at(x), @column_at(x + 1), @row_at(y), @row_at(y + 1), latest)
  }

  tile = @tiles.tile_at(x, y)
  times = @times[tile.number]
  (columns, rows) = @tiles.owned_by(tile)
  prove tile == @tiles.tile(tile.number)
    and @column_at(x + 1) == @column_at(x) + columns
    and @row_at(y + 1) == @row_at(y) + rows
  proof counts_in_owner(self, x, y, rows, latest)
  if times.earliest > latest {
    proof counts_none(times, tile.stride(), columns, rows, latest)
    return 0
  }

  times.count_within(tile, columns, rows, latest)
}

// The map's border is this many columns and rows on each side, since a long step from any of them
// could leave the map.
const border_width = 2

// Returns the earliest time of any cell in the map's border, or none if none is reached within the
// limit. After that time the walker may have left the map, so its contours can be too small.
pub fn TravelTimes.border_time(self) -> Duration? {
  claim if @is_sound() and result is some(time) { time <= @limit and @has_border_at(time.ms()) }
  claim if @is_sound() {
    every cell: Cell {
      ms = @ms_at(cell.column, cell.row)
      if @is_in_border(cell) and ms <= @limit.ms() { result is some(time) and time.ms() <= ms }
    }
  }

  var reached = @tiles_reached(u32(@limit.ms()))
  reached.retain(tile => @has_border_in(tile))

  // The tile that was reached first usually rules out most of the others.
  first = try reached.min_by(tile => @times[tile.number].earliest)
  var soonest = @border_ms_in(first)
  for at, tile in reached {
    invariant if @is_sound() and soonest <= @limit.ms() { @has_border_at(soonest) }
    invariant if @is_sound() {
      every done in [first] + reached[..at] {
        every cell: Cell {
          if @tiles.owns(done, cell) { @is_no_sooner(cell, soonest) }
        }
      }
    }

    if tile != first and @times[tile.number].earliest < soonest {
      soonest = min(soonest, @border_ms_in(tile))
    }
  }

  prove every cell: Cell {
    if @is_sound() { @is_no_sooner(cell, soonest) }
  } by {
    if @tiles.has(cell) { prove @tiles.owns(@tiles.owner_of(cell), cell) }
  }

  if soonest > @limit.ms() { none } else { Duration.from_ms(soonest) }
}

spec fn TravelTimes.is_in_border(self, cell: Cell) -> Bool {
  @tiles.has(cell) and not (2 <= cell.column < @columns - 2 and 2 <= cell.row < @rows - 2)
}

fn TravelTimes.has_border_in(self, tile: Tile) -> Bool {
  min(tile.first.column, tile.first.row) < border_width
    or tile.first.column + tile.columns > @columns - border_width
    or tile.first.row + tile.rows > @rows - border_width
}

// The earliest time in a tile's part of the map's border. It's past the limit if there's none.
fn TravelTimes.border_ms_in(self, tile: Tile) -> u32 {
  spec applies = @is_sound_in(tile, u32(@limit.ms()))
  claim if applies and result <= @limit.ms() { @has_border_at(result) }
  claim every cell: Cell {
    if applies and tile.has(cell) { @is_no_sooner(cell, result) }
  }

  times = @times[tile.number]

  // In the tile's own columns and rows, the rest of the map lies between these.
  (left, right) = (border_width - tile.first.column, @columns - border_width - tile.first.column)
  (top, bottom) = (border_width - tile.first.row, @rows - border_width - tile.first.row)
  north = times.soonest_in(tile, 0, tile.columns, 0, top)
  south = times.soonest_in(tile, 0, tile.columns, bottom, tile.rows)
  west = times.soonest_in(tile, 0, left, 0, tile.rows)
  east = times.soonest_in(tile, right, tile.columns, 0, tile.rows)
  min(min(north, south), min(west, east))
}

// Returns the edge of the area that can be reached within `time`, row by row. That's each cell in
// it that shares a side with one that isn't, so it also runs along shores, cliffs and the map's
// edge.
pub fn TravelTimes.contour(self, time: Duration) -> List<Cell> {
  require 0s <= time <= @limit
  claim if @is_sound() {
    every cell: Cell { result.has(cell) == @is_on_contour(cell, time.ms()) }
  }

  latest = u32(time.ms())
  reached = @tiles_reached(latest)
  pieces = parallel.map(reached, tile => @contour_in(tile, latest))
  prove if @is_sound() {
    every cell: Cell { is_in_any(pieces, cell) == @is_on_contour(cell, latest) }
  }

  merged(reached, pieces)
}

// Each tile's piece is in order, so a row of tiles is merged by taking one row from each in turn.
fn merged(tiles: [Tile], pieces: [List<Cell>]) -> List<Cell> {
  claim every cell: Cell { result.has(cell) == is_in_any(pieces, cell) }

  var edge = List<Cell>(), taken = List.filled(pieces.size, 0), first = 0
  edge.reserve_exact(pieces.sum(piece => piece.size))
  for band in tiles.chunks_by(tile => tile.first.row) {
    invariant has_taken(edge, pieces, taken)

    for row in band[0].first.row..band[0].first.row + band[0].rows {
      for i in first..first + band.size {
        while pieces[i].get(taken[i]) is some(cell) and cell.row == row {
          edge.push(cell)
          taken[i] += 1
        }
      }
    }

    first += band.size
  }

  for i, piece in pieces {
    if taken[i] != piece.size { panic("each piece is in order") }
  }

  edge
}

// The part of a contour that a tile owns.
fn TravelTimes.contour_in(self, tile: Tile, latest: u32) -> List<Cell> {
  spec applies = @is_sound_in(tile, latest)
  claim if applies { @is_piece(result, tile, latest) }

  (columns, rows) = @tiles.owned_by(tile)
  edge = @times[tile.number].edge(tile, latest)
  var piece = List<Cell>()
  for at, index in edge {
    invariant if applies {
      every cell in piece { @is_in_piece(cell, tile, latest) }
    }

    invariant if applies {
      every cell: Cell {
        if @is_in_piece(cell, tile, latest) and edge[..at].has(index_in(tile, cell)) {
          piece.has(cell)
        }
      }
    }

    cell = tile.cell_at(index)
    (x, y) = (cell.column - tile.first.column, cell.row - tile.first.row)

    proof edge_matches_contour(self, tile, cell, latest)

    // The tile can't see past its first row and column, so those cells need a second look.
    if x < columns and y < rows and ((x > 0 and y > 0) or @is_beside_unreached(cell, latest)) {
      piece.push(cell)
    }
  }

  prove every cell: Cell {
    if applies and @is_in_piece(cell, tile, latest) { edge.has(index_in(tile, cell)) }
  } by {
    edge_matches_contour(self, tile, cell, latest)
  }

  piece
}

fn TravelTimes.is_beside_unreached(self, cell: Cell, latest: u32) -> Bool {
  claim if @ms_at(cell.column, cell.row) <= latest { result == @is_on_contour(cell, latest) }

  [(0, -1), (-1, 0), (1, 0), (0, 1)].any(((east, south)) => {
    @ms_to(Cell { column: cell.column + east, row: cell.row + south }) > latest
  })
}
