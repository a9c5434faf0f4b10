// A grid of square cells, each of which is either water, or land with a height and a slowness.

pub module

import parallel
import ./cover { Cover }
import ./paths {
  are_successive, has_pair, is_on_line, is_on_path, is_step_of_path, lists_line, touch,
  touch_at_a_corner,
}
import ./tile_heights { TileHeights, water }
import ./tiling { Tile, Tiling, overlap, pitch }

// Columns count from the west and rows from the north, both from 0.
pub type Cell = tiling.Cell

// Decimeters above the sea. 12 km either way covers all the land on Earth.
pub type Height = i32 where -120_000 <= it <= 120_000

// The side of a cell, in meters. On a coarser grid, slopes would say nothing about a walker's pace.
pub type CellSize = Int where 1 <= it <= 1000

// How long a cell takes to cross, as a percentage of its time with no cover, from 100 to 10,000.
pub type Slowness = cover.Slowness

pub type Terrain {
  pub readonly columns: Size,
  pub readonly rows: Size,
  pub readonly cell_size: CellSize,
  internal readonly tiles: Tiling,
  internal readonly heights: List<TileHeights>,
  internal readonly cover: Cover,
}
  claim @columns == @tiles.columns and @rows == @tiles.rows and @cover.tiles == @tiles
  // Every tile has heights, of the kind that the claims on a search's steps are about.
  claim @heights.size == @tiles.across * @tiles.down
  claim every number, heights in @heights {
    heights.is_sound() and heights.size() == @tiles.tile(number).size()
  }

pub data TooLarge {}

TooLarge is Shown {
  fn text(self) -> Text {
    "a terrain can have at most 2^32 cells, counting a border around it"
  }
}

// Makes a terrain by asking for the height of each cell, row by row. None stands for water.
pub fn Terrain.new(
  columns: Size,
  rows: Size,
  cell_size: CellSize,
  height_of: fn(Cell) -> Height?,
) -> Terrain fails TooLarge {
  claim fails == ((columns + 2) * (rows + 2) > 1 << 32)

  if is_too_large(columns, rows) { fail TooLarge {} }
  tiles = Tiling(columns, rows)
  var heights = List<TileHeights>(), band = List<i32>()
  band.reserve_exact(columns * min(rows, tiling.max_side))
  for row in 0..rows {
    invariant heights.size
      == tiles.across * if row == rows { tiles.down } else { max(row - overlap, 0) / pitch }

    for column in 0..columns { band.push(height_of(Cell { column, row }) else water) }
    ends_band = (row >= overlap and row % pitch == overlap - 1) or row == rows - 1
    if not ends_band { continue }
    spec before = heights.size
    for x in 0..tiles.across {
      invariant heights.size == before + x

      tile = tiles.tile(heights.size)
      heights.push(TileHeights(tile, band[tile.first.column..], columns))
    }

    // The last two rows are the next band's first.
    if row < rows - 1 { band.remove_range(0, pitch * columns) }
  }

  Terrain { columns, rows, cell_size, tiles, heights, cover: Cover(tiles) }
}

inline fn is_too_large(columns: Size, rows: Size) -> Bool {
  i128(columns + 2) * i128(rows + 2) > tiling.max_cells
}

// Makes a terrain a tile at a time, on all cores. Tiles have to agree on the cells that they share.
// `grid_of` returns a tile's heights row by row, and the distance from one row to the next.
internal fn from_tiles(
  columns: Size,
  rows: Size,
  cell_size: CellSize,
  grid_of: pure fn(Tile) -> (List<i32>, Size),
) -> Terrain fails TooLarge {
  if is_too_large(columns, rows) { fail TooLarge {} }
  tiles = Tiling(columns, rows)
  heights = parallel.filled_by(tiles.count(), number => {
    tile = tiles.tile(number)
    (grid, stride) = grid_of(tile)
    TileHeights(tile, grid, stride)
  })

  Terrain { columns, rows, cell_size, tiles, heights, cover: Cover(tiles) }
}

pub fn Terrain.has(self, cell: Cell) -> Bool {
  0 <= cell.column < @columns and 0 <= cell.row < @rows
}

// Returns none for water, or for a cell that's off the map.
pub fn Terrain.height_at(self, cell: Cell) -> Height? {
  if not @has(cell) { return none }
  tile = @tiles.owner_of(cell)
  height = @heights[tile.number].at(tile.index_of(cell))
  if height == water { none } else { Height(height) }
}

// Returns none for water, or for a cell that's off the map.
pub fn Terrain.slowness_at(self, cell: Cell) -> Slowness? {
  claim if @height_at(cell) is none { result is none } else { result == @cover.of(cell) }

  if @height_at(cell) is none { none } else { @cover.at(cell) }
}

// Replaces all earlier cover and paths, by asking for the slowness of each land cell, row by row.
// `slowness_of` is given the cell's height too.
pub fn Terrain.set_cover(edit self, slowness_of: fn(Cell, Height) -> Slowness) {
  claim identical(@heights, old @heights)

  var fresh = Cover(@tiles)
  for row in 0..@rows {
    for column in 0..@columns {
      cell = Cell { column, row }
      if @height_at(cell) is some(height) { fresh.set(cell, slowness_of(cell, height)) }
    }
  }

  @cover = fresh
}

pub data PointTooFar { point: Cell }

PointTooFar is Shown {
  fn text(self) -> Text {
    "a path's point ({@point.column}, {@point.row}) is over a million columns or rows off the map"
  }
}

// Lays a path along straight lines from each point to the next, which may run off the map. Each
// land cell on it gets the lower of its own slowness and the path's. Returns the water cells on it,
// and each pair that it passes between on a diagonal from land to land, the smaller row first. They
// come once each, in the order first met.
pub fn Terrain.lay_path(edit self, points: [Cell], slowness: Slowness) -> List<Cell>
    fails PointTooFar {
  claim fails == any point in points { @is_too_far(point) }
  claim if fails { identical(self, old self) }
  claim identical(@heights, old @heights)

  // No path slows any cell.
  claim every cell: Cell { @cover.of(cell) <= (old @cover).of(cell) }

  claim if succeeds {
    every cell: Cell {
      @has_laid(cell, is_on_path(cell, points), slowness, old @cover)
    }
  }

  claim if succeeds {
    every cell: Cell { result.has(cell) == (old self).is_met(cell, points) }
  }

  refuse_far_points(@tiles, points)

  var wet = Set<Cell>()
  for i, point in points {
    invariant every cell: Cell {
      @has_laid(cell, is_on_path(cell, points[..i]), slowness, old @cover)
    }

    invariant every cell: Cell { wet.has(cell) == (old self).is_met(cell, points[..i]) }

    // The first line is from the first point to itself, so that a single point gives its cell.
    from = points[max(i - 1, 0)]
    line = paths.cells_between(@tiles, from, point)
    spec earlier = wet
    for at, cell in line {
      invariant every other: Cell {
        @has_laid(
          other,
          is_on_path(other, points[..i]) or line[..at].has(other),
          slowness,
          old @cover,
        )
      }

      invariant every other: Cell {
        wet.has(other) == (earlier.has(other) or (old self).is_met_along(other, line, at))
      }

      if at > 0 and @water_between(line[at - 1], cell) is some((north, south)) {
        wet.add(north)
        wet.add(south)
      }

      match @slowness_at(cell) {
        none => wet.add(cell)
        some(own) => @cover.set(cell, min(own, slowness))
      }
    }

    prove every cell: Cell {
      (old self).is_met_along(cell, line, line.size) == (old self).is_met_on_line(cell, from, point)
    } by {
      meets_what_its_cells_do(old self, cell, line, from, point)
    }
  }

  wet.keys()
}

// If two cells of land touch only at a corner, and the two that share a side with both are water,
// returns those, the smaller row first.
fn Terrain.water_between(self, from: Cell, to: Cell) -> (Cell, Cell)? {
  claim every cell: Cell {
    @is_beside(cell, from, to)
      == (result is some((north, south)) and (cell == north or cell == south))
  }

  claim if result is some((north, south)) { north.row < south.row }

  if (to.column - from.column).abs() != 1 or (to.row - from.row).abs() != 1 { return none }
  (one, other) = (Cell { ..from, column: to.column }, Cell { ..from, row: to.row })
  if @height_at(one) is not none or @height_at(other) is not none { return none }
  if @height_at(from) is none or @height_at(to) is none { return none }
  if one.row < other.row { (one, other) } else { (other, one) }
}

// Two of a path's cells, in the order that it comes to them, between which it can't be followed.
pub data Break { from: Cell, to: Cell }

// Returns the breaks in the path through these points, in order, each time that they're met. One is
// a step from land to land that's steeper than 45 degrees, or goes from the last cell before the
// path leaves the map to the cell where it comes back. Water is for `lay_path` to report.
pub fn Terrain.breaks_in(self, points: [Cell]) -> List<Break> fails PointTooFar {
  claim fails == any point in points { @is_too_far(point) }

  // No cliff on the path goes unreported.
  claim if succeeds { @reports_cliffs(result, points) }

  refuse_far_points(@tiles, points)

  var breaks = List<Break>(), last_on_map: Cell? = none
  for i, point in points {
    from = points[max(i - 1, 0)]
    line = paths.cells_between(@tiles, from, point)

    // A straight line that leaves the map stays off it, so only one that starts off it comes back.
    if not @has(from) and last_on_map is some(left) and line.first() is some(back) {
      breaks.push(Break { from: left, to: back })
    }

    for at in 1..line.size {
      invariant @reports_cliffs(breaks, points[..i])
      invariant every k in 1..at {
        if @is_steep(line[k - 1], line[k]) { breaks.has(Break { from: line[k - 1], to: line[k] }) }
      }

      if @is_cliff(line[at - 1], line[at]) {
        breaks.push(Break { from: line[at - 1], to: line[at] })
      }
    }

    last_on_map = line.last() else last_on_map
  }

  breaks
}

// Both cells are land, and the short step between them is steeper than 45 degrees.
fn Terrain.is_cliff(self, from: Cell, to: Cell) -> Bool {
  claim if touch(from, to) { result == @is_steep(from, to) }

  start = @height_at(from) else return false
  end = @height_at(to) else return false

  // Squares keep a diagonal's length exact. Both are in decimeters.
  (rise, side) = (Int(end - start), 10 * @cell_size)
  is_diagonal = from.column != to.column and from.row != to.row
  rise * rise > side * side * if is_diagonal { 2 } else { 1 }
}

fn refuse_far_points(tiles: Tiling, points: [Cell]) fails PointTooFar {
  for point in points {
    if not paths.is_near(tiles, point) { fail PointTooFar { point } }
  }
}

spec fn Terrain.is_too_far(self, point: Cell) -> Bool {
  max(-point.column, point.column - (@columns - 1)) > 1_000_000
    or max(-point.row, point.row - (@rows - 1)) > 1_000_000
}

// The cells are land, and a short step between them rises or falls by more than its length.
spec fn Terrain.is_steep(self, a: Cell, b: Cell) -> Bool {
  opaque

  claim if result { touch(a, b) and @has(a) and @has(b) }

  (east, south) = (10 * @cell_size * (b.column - a.column), 10 * @cell_size * (b.row - a.row))
  touch(a, b)
    and @height_at(a) is some(start)
    and @height_at(b) is some(end)
    and (end - start) * (end - start) > east * east + south * south
}

spec fn Terrain.reports_cliffs(self, breaks: [Break], points: [Cell]) -> Bool {
  every from: Cell {
    every to: Cell {
      if @is_steep(from, to) and is_step_of_path(from, to, points) {
        breaks.has(Break { from, to })
      }
    }
  }
}

// Land on the path has the lower slowness, and the rest is as it was.
spec fn Terrain.has_laid(self, cell: Cell, is_on: Bool, slowness: Int, before: Cover) -> Bool {
  is_land = @height_at(cell) is not none
  @cover.of(cell)
    == if is_on and is_land { min(before.of(cell), slowness) } else { before.of(cell) }
}

spec fn Terrain.is_water(self, cell: Cell) -> Bool { @has(cell) and @height_at(cell) is none }

// The cell is water that the path through these points meets.
spec fn Terrain.is_met(self, cell: Cell, points: [Cell]) -> Bool {
  any i in 0..points.size { @is_met_on_line(cell, points[max(i - 1, 0)], points[i]) }
}

spec fn Terrain.is_met_on_line(self, cell: Cell, from: Cell, to: Cell) -> Bool {
  opaque

  (@is_water(cell) and is_on_line(cell, from, to)) or any a: Cell {
    any b: Cell { are_successive(a, b, from, to) and @is_beside(cell, a, b) }
  }
}

// The cell is one of two of water that a diagonal step from land to land would go between.
spec fn Terrain.is_beside(self, cell: Cell, a: Cell, b: Cell) -> Bool {
  corners = [Cell { column: a.column, row: b.row }, Cell { column: b.column, row: a.row }]
  touch_at_a_corner(a, b)
    and @height_at(a) is not none
    and @height_at(b) is not none
    and @is_water(corners[0])
    and @is_water(corners[1])
    and (cell == corners[0] or cell == corners[1])
}

// The cell is water that's met on the way through the first `count` of a line's cells.
spec fn Terrain.is_met_along(self, cell: Cell, line: [Cell], count: Int) -> Bool {
  any k in 0..min(count, line.size) {
    (cell == line[k] and @is_water(cell)) or (k > 0 and @is_beside(cell, line[k - 1], line[k]))
  }
}

proof fn meets_what_its_cells_do(land: Terrain, cell: Cell, line: [Cell], from: Cell, to: Cell) {
  require lists_line(line, land.tiles, from, to)
  claim land.is_met_along(cell, line, line.size) == land.is_met_on_line(cell, from, to)

  prove every k in 1..line.size { has_pair(line, line[k - 1], line[k]) }
}
