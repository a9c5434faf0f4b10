import sim
import tasks
import ./step_tables { Steps }
import ./test/plain/plain_path

type Side = Int where 0 <= it <= 5

test "each cell keeps its height, and there's nothing off the map" (
  columns: Side,
  rows: Side,
  heights: [[Height?; 5]; 5],
) {
  land = Terrain(columns, rows, 10, cell => heights[cell.row][cell.column])
  for row in -3..8 {
    for column in -3..8 {
      is_on_map = 0 <= column < columns and 0 <= row < rows
      expect land.has(Cell { column, row }) == is_on_map
      expect land.height_at(Cell { column, row })
        == if is_on_map { heights[row][column] } else { none }
    }
  }

  expect land.height_at(Cell { column: Int.max_value(), row: Int.min_value() }) is none
}

test "a terrain that's too large is refused before any memory is taken" {
  (columns, rows) = each((65_535, 65_534), (1 << 56, 1 << 56), (0, 1 << 31))
  expect Terrain(columns, rows, 10, _ => 0) fails TooLarge {}
  expect "{TooLarge {}}".contains("2^32 cells")
}

test "cells are asked for once each, row by row, and keep their heights from tile to tile" {
  length = 2 * pitch + each(1, 2, 3)
  (columns, rows) = each((length, 2), (1, length), (pitch + 4, pitch + 4))
  var asked = 0
  land = Terrain(columns, rows, 10, _ => {
    asked += 1
    Height(asked)
  })

  for i in 0..columns * rows {
    expect land.height_at(Cell { column: i % columns, row: i / columns }) == Height(i + 1)
  }
}

test "heights are kept exactly, whether or not their span fits in levels" {
  span = each(0, tile_heights.max_land_level, tile_heights.max_land_level + 1, 65_535, 240_000)
  heights: [Height?; 3] = [-120_000, none, Height(span - 120_000)]
  land = Terrain(3, 1, 10, cell => heights[cell.column])
  for column, height in heights { expect land.height_at(Cell { column, row: 0 }) == height }
}

test "land has a slowness of 100 until it's given another, and nothing else has any" (
  columns: Side,
  rows: Side,
  heights: [[Height?; 5]; 5],
  covers: List<[[Slowness; 5]; 5]>,
) {
  var land = Terrain(columns, rows, 10, cell => heights[cell.row][cell.column])
  for given in covers { land.set_cover((cell, _) => given[cell.row][cell.column]) }
  for row in -3..8 {
    for column in -3..8 {
      height = if 0 <= column < columns and 0 <= row < rows { heights[row][column] } else { none }
      expect land.height_at(Cell { column, row }) == height
      expect land.slowness_at(Cell { column, row })
        == height.map(_ => covers.last().map(given => given[row][column]) else 100)
    }
  }

  expect land.slowness_at(Cell { column: Int.max_value(), row: Int.min_value() }) is none
}

test "a slowness is from 100 to 10,000" {
  expect Slowness.of(each(-100, 0, 99, 10_001, 65_636)) is none
  expect Slowness.of(100) == 100 and Slowness.of(10_000) == 10_000
}

test "any other slowness panics, as cover or as a path's" {
  sim.allow_panics(2)
  wrong = each(99, 10_001, 65_636)
  expect tasks.isolated(() => {
    var land = marsh()
    land.set_cover((_, _) => wrong)
  }) fails tasks.StopReport { .. }

  expect tasks.isolated(() => {
    var land = marsh()
    land.lay_path([Cell { column: 0, row: 0 }], wrong)
  }) fails tasks.StopReport { .. }
}

test "cover is asked for once for each land cell, row by row, with the cell's height" {
  (columns, rows) = each((2 * pitch + 3, 2), (2, 2 * pitch + 3))
  var land = Terrain(columns, rows, 10, cell => {
    i = cell.row * columns + cell.column
    if i % 7 == 0 { none } else { Height(i) }
  })

  var asked = List<Int>()
  land.set_cover((cell, height) => {
    asked.push(height)
    100 + cell.row * columns + cell.column
  })

  expect asked == List.filled_by(columns * rows, i => i).filter(i => i % 7 != 0)
  for i in asked {
    expect land.slowness_at(Cell { column: i % columns, row: i / columns }) == 100 + i
  }
}

test "only the tiles that have some cover take memory for it" {
  var land = Terrain(3 * pitch, 1, 10, _ => 0)
  expect land.cover.by_tile.all(packed => packed.is_empty())
  land.set_cover((cell, _) => if cell.column == pitch + 1 { 101 } else { 100 })
  expect land.cover.by_tile.map(packed => packed.is_empty()) == [false, false, true]
  land.set_cover((_, _) => 100)
  expect land.cover.by_tile.all(packed => packed.is_empty())
}

type Line = Int where -12 <= it <= 17
data Path { points: List<(Line, Line)>, slowness: Slowness }

fn Path.cells(self) -> List<Cell> { @points.map(((column, row)) => Cell { column, row }) }

fn Terrain.grid(self) -> List<Cell> {
  List.filled_by(@columns * @rows, i => Cell { column: i % @columns, row: i / @columns })
}

fn Terrain.slownesses(self) -> List<Slowness?> { @grid().map(cell => @slowness_at(cell)) }

fn expect_plain_path(edit land: Terrain, points: [Cell], slowness: Slowness) {
  before = copy land
  on_map = plain_path.places(points).filter(cell => before.has(cell))
  breaks = plain_path.breaks(before, points)
  expect land.breaks_in(points) == breaks
  expect land.lay_path(points, slowness) == plain_path.water_met(before, points)
  expect land.breaks_in(points) == breaks
  for cell in land.grid() {
    expect land.height_at(cell) == before.height_at(cell)
    expect land.slowness_at(cell) == before.slowness_at(cell)
      .map(own => if on_map.has(cell) { min(own, slowness) } else { own })
  }
}

test "paths have the plain version's cells, whatever their order and direction" (
  columns: Side,
  rows: Side,
  heights: [[Height?; 5]; 5],
  given: [[Slowness; 5]; 5],
  laid: List<Path>,
) {
  var land = Terrain(columns, rows, 10, cell => heights[cell.row][cell.column])
  land.set_cover((cell, _) => given[cell.row][cell.column])
  var backward = copy land
  for path in laid { expect_plain_path(edit land, path.cells(), path.slowness) }
  for path in laid.reversed() {
    _ = backward.lay_path(path.cells().reversed(), path.slowness)
  }

  expect backward.slownesses() == land.slownesses()
}

fn marsh() -> Terrain {
  var land = Terrain(5, 3, 10, cell => if (cell.column + cell.row) % 3 == 2 { none } else { 0 })
  land.set_cover((_, _) => 500)
  land
}

test "every line between two points near the map has the plain version's cells" {
  (land, from) = (marsh(), Cell { column: each(-2..7), row: each(-2..5) })
  for column in -2..7 {
    for row in -2..5 {
      var laid = copy land
      expect_plain_path(edit laid, [from, Cell { column, row }], 100)
    }
  }
}

test "a single point gives its cell, and no points give nothing" {
  var land = marsh()
  expect land.lay_path([], 100) == [] and land.slownesses() == marsh().slownesses()
  expect land.lay_path([Cell { column: 2, row: 0 }], 100) == [Cell { column: 2, row: 0 }]
  expect land.lay_path([Cell { column: 1, row: 0 }], 100) == []
  expect land.grid().filter(cell => land.slowness_at(cell) == 100) == [Cell { column: 1, row: 0 }]
}

test "a point may be a million columns and rows off the map" {
  var land = marsh()
  corners = [
    Cell { column: -1_000_000, row: -1_000_000 },
    Cell { column: 1_000_004, row: 1_000_002 },
  ]
  expect land.lay_path(corners, 100).map(cell => (cell.column, cell.row))
    == [(2, 0), (1, 1), (3, 2)]
  expect land.grid()
      .filter(cell => land.slowness_at(cell) == 100)
      .map(cell => (cell.column, cell.row))
    == [(1, 0), (2, 1)]
  expect land.breaks_in(corners) == []
}

test "a point that's any further refuses the whole path" {
  var land = marsh()
  (column, row) = each(
    (-1_000_001, 0),
    (1_000_005, 0),
    (0, -1_000_001),
    (0, 1_000_003),
    (Int.min_value(), Int.max_value()),
  )

  point = Cell { column, row }
  expect land.lay_path([Cell { column: 0, row: 0 }, point], 100) fails PointTooFar { point }
  expect land.breaks_in([Cell { column: 0, row: 0 }, point]) fails PointTooFar { point }
  expect land.slownesses() == marsh().slownesses()
  expect "{PointTooFar { point }}".contains("({column}, {row})")
}

type Place = (Int, Int)

fn Terrain.breaks_at(self, places: [Place]) -> List<(Place, Place)> {
  @breaks_in(places.map(((column, row)) => Cell { column, row }))
    .map(gap => ((gap.from.column, gap.from.row), (gap.to.column, gap.to.row)))
}

test "a path breaks at a cliff, each time that it meets it" {
  land = Terrain(100, 100, 10, cell => if cell.column < 50 { 0 } else { 300 })
  up = ((49, 50), (50, 50))
  down = ((50, 50), (49, 50))
  expect land.breaks_at([(0, 50), (99, 50)]) == [up]
  expect land.breaks_at([(0, 50), (99, 50), (0, 50)]) == [up, down]
  expect land.breaks_at([(0, 50), (50, 50), (50, 50), (49, 50), (99, 50)]) == [up, down, up]
  expect land.breaks_at([(0, 50), (49, 50)]) == []
}

test "a step of 45 degrees isn't a break, and a steeper one is" {
  (rows, height, is_break) = each((1, 100, false), (1, 101, true), (2, 141, false), (2, 142, true))
  end = (1, rows - 1)
  land =
    Terrain(2, rows, 10, cell => if (cell.column, cell.row) == end { Height(height) } else { 0 })
  expect land.breaks_at([(0, 0), end]) == if is_break { [((0, 0), end)] } else { [] }
}

test "for every cell size, a path breaks at just the slopes that a search can't step on" {
  for cell_size in 1..=1000 {
    steps = Steps(cell_size, is_large_map: false)
    for (row, table) in [(0, steps.straight), (1, steps.diagonal)] {
      for rise in [table.max_rise, table.max_rise + 1, -table.max_rise, -table.max_rise - 1] {
        land = Terrain(2, 2, cell_size, cell => Height(rise * cell.column))
        expect land.breaks_at([(0, 0), (1, row)]).is_empty() == table.allows(rise)
      }
    }
  }
}

test "a path breaks where it leaves the map and comes back, but not at water or its ends" {
  var land = Terrain(10, 10, 10, cell => if cell.column == 5 { none } else { 0 })
  around = [(3, 2), (3, -2), (7, -2), (7, 2)]
  expect land.lay_path(around.map(((column, row)) => Cell { column, row }), 100) == []
  expect land.breaks_at(around) == [((3, 0), (7, 0))]
  expect land.breaks_at([(3, 2), (3, -2), (3, 2)]) == [((3, 0), (3, 0))]
  expect land.breaks_at([(5, 0), (5, -1), (5, 20)]) == [((5, 0), (5, 0))]

  across = [Cell { column: -5, row: 2 }, Cell { column: 20, row: 2 }]
  expect land.lay_path(across, 100) == [Cell { column: 5, row: 2 }] and land.breaks_in(across) == []
  expect land.breaks_at([(3, 2)]) == [] and land.breaks_at([]) == []
  expect land.breaks_at([(-1_000_001, 0)]) fails PointTooFar { .. }
}

// Some of the steps from land to land are cliffs, and some are only just short of that.
test "every path through three points near the map has the plain version's breaks" {
  heights: [[Height?; 3]; 2] = [[0, 10, 25], [14, none, 11]]
  land = Terrain(3, 2, 1, cell => heights[cell.row][cell.column])
  near = List.filled_by(7 * 6, i => Cell { column: i % 7 - 2, row: i / 7 - 2 })
  first = near[each(0..near.size)]
  for second in near {
    for third in near {
      points = [first, second, third]
      expect land.breaks_in(points) == plain_path.breaks(land, points)
    }
  }
}
