import random
import sim
import tasks
import ./terrain { Break, CellSize, Height, Slowness }
import ./test/plain/comparison { Expected }
import ./test/plain/plain_path
import ./test/plain/plain_search
import ./tiling { pitch }

fn at(column: Int, row: Int) -> Cell { Cell { column, row } }

// A digit is a height in meters, ^ is a crag, and ~ is water. Cells are 10 meters across.
fn drawn(rows: [Str]) -> Terrain {
  Terrain(rows[0].size, rows.size, 10, cell => match rows[cell.row][cell.column] {
    '~' => none
    '^' => 500
    digit => Height(10 * Int(digit - '0'))
  })
}

fn expect_plain_times(land: Terrain, start: Cell, limit: Duration) {
  expect Expected(land, start, limit).difference(search(land, start, limit), [limit / 3]) is none
}

test "on the level, a walker makes about 5 km/h" {
  times = search(drawn(["000", "000"]), at(0, 0))
  expect times.time_to(at(0, 0)) == 0s
  expect times.time_to(at(2, 0)) == 2 * 7147ms
  expect times.time_to(at(2, 1)) == 15_982ms
  expect times.time_to(each(at(3, 0), at(0, 2), at(-2, 1), at(0, -9))) is none
}

test "a long step goes two cells one way and one the other" {
  times = search(Terrain(5, 5, 10, _ => 0), at(2, 2))
  for (column, row) in [(1, 0), (3, 0), (0, 1), (4, 1), (0, 3), (4, 3), (1, 4), (3, 4)] {
    expect times.time_to(at(column, row)) == 15_982ms
  }

  expect times.time_to(at(3, 2)) == 7147ms and times.time_to(at(3, 3)) == 10_108ms
  expect times.time_to(at(4, 4)) == 20_216ms
  expect times.count_within(15_982ms) == 21 and times.count_within(15_981ms) == 13
}

test "long steps cross a hillside on the level" {
  land = Terrain(21, 11, 10, cell => Height(40 * cell.row - 20 * cell.column))
  expect search(land, at(0, 0)).time_to(at(20, 10)) == 159_820ms
}

test "a long step is timed by the heights of its ends" {
  land = drawn(["024", "024"])
  expect search(land, at(0, 0)).time_to(at(2, 1)) == 29_892ms
  expect search(land, at(2, 1)).time_to(at(0, 0)) == 21_064ms
}

test "a long step can pass water, but not cross it" {
  land = each(drawn(["0~0", "000"]), drawn(["000", "0~0"]))
  expect search(land, at(0, 0)).time_to(at(2, 1)) == 17_255ms
  expect search(drawn(["00~", "~00"]), at(0, 0)).time_to(at(2, 1)) == 15_982ms
}

test "a long step crosses a cell only if short steps could go through it" {
  (crossed, sign) = (each(at(1, 0), at(1, 1)), each(1, -1))
  (height, time) = each((100, 15_982ms), (101, 17_255ms))
  land = Terrain(3, 2, 10, cell => if cell == crossed { Height(sign * height) } else { 0 })
  expect search(land, at(0, 0)).time_to(at(2, 1)) == time
}

test "a cell can be in reach while those crossed on the way to it aren't" {
  times = search(drawn(["090", "090"]), at(0, 0), limit: 15_982ms)
  expect times.time_to(at(2, 1)) == 15_982ms
  expect times.time_to(each(at(1, 0), at(1, 1))) is none
}

test "no long step jumps a river or a wall" {
  land = each(
    Terrain(9, 9, 10, cell => if cell.column == 4 { none } else { 0 }),
    Terrain(9, 9, 10, cell => if cell.column == 4 { 500 } else { 0 }),
    Terrain(9, 9, 10, cell => if cell.column + cell.row == 8 { none } else { 0 }),
  )

  expect search(land, at(0, 0)).count_within(max_limit) == 36
}

test "long steps go on from tile to tile" {
  set_time_limit(120s)
  set_max_claim_steps(1_000_000_000)
  (start, ends) =
    each((at(0, 0), [at(598, 299), at(299, 598)]), (at(599, 599), [at(1, 300), at(300, 1)]))
  times = search(Terrain(600, 600, 10, _ => 0), start)
  for end in ends { expect times.time_to(end) == 4_778_618ms }
}

test "up is slower than down" {
  land = drawn(["01"])
  expect search(land, at(0, 0)).time_to(at(1, 0)) == 10_143ms
  expect search(land, at(1, 0)).time_to(at(0, 0)) == 7147ms
}

test "a walker goes around a crag, a lake or a steep hill" {
  times = search(drawn([each("0^0", "0~0", "090"), "000"]), at(0, 0))
  expect times.time_to(at(2, 0)) == 2 * 10_108ms
}

test "nobody climbs a crag, jumps off one or crosses a diagonal river" {
  expect search(drawn(["0^"]), at(0, 0)).time_to(at(1, 0)) is none
  expect search(drawn(["^0"]), at(0, 0)).time_to(at(1, 0)) is none
  expect search(drawn(["0~", "~0"]), at(0, 0)).time_to(at(1, 1)) is none
}

test "a walker steps over a diagonal gorge that's one cell thick, but not one that's two" {
  (thickness, count, time) =
    each((0, 400, some(192_052ms)), (1, 380, some(192_052ms)), (2, 190, none))
  land = Terrain(20, 20, 10, cell => {
    if 19 <= cell.column + cell.row < 19 + thickness { -1000 } else { 0 }
  })

  times = search(land, at(0, 0))
  expect times.count_within(max_limit) == count and times.time_to(at(19, 19)) == time
}

// A level has 16 bits, so this crag would look like flat ground if its tile kept levels.
test "a crag of any height is a cliff" {
  (columns, height) = (each(3, 2 * pitch), each(32_767, 32_768, 65_535, 65_536))
  land = Terrain(columns, 1, 1000, cell => if cell.column == 2 { Height(height) } else { 0 })
  expect search(land, at(0, 0)).count_within(max_limit) == 2
}

test "a cell that's reached exactly at the limit counts" {
  land = drawn(["00"])
  expect search(land, at(0, 0), 7147ms).time_to(at(1, 0)) == 7147ms
  expect search(land, at(0, 0), 7147ms - 1us).time_to(at(1, 0)) is none
  expect search(land, at(0, 0), 0s).time_to(at(0, 0)) == 0s
}

test "a search that can't be done says why" {
  land = drawn(["00~", "000"])
  expect search(land, at(3, 0)) fails :start_off_map
  expect search(land, at(2, 0)) fails :start_in_water
  expect search(land, at(0, 0), each(-1us, max_limit + 1us)) fails :limit_out_of_range
  expect search(land, at(0, 0), queue_capacity: each(0, 2)) fails :queue_full
  expect Set.of(Problem.all.map(problem => "{problem}")).size == 4
}

test "a search checks its start, then its limit, and then its queue" {
  land = drawn(["0~"])
  expect search(land, at(2, 0), -1ms, queue_capacity: 0) fails :start_off_map
  expect search(land, at(1, 0), -1ms, queue_capacity: 0) fails :start_in_water
  expect search(land, at(0, 0), -1ms, queue_capacity: 0) fails :limit_out_of_range
  expect search(land, at(0, 0), 0s, queue_capacity: 0) fails :queue_full
  expect search(land, at(0, 0), 0s, queue_capacity: 1).count_within(0s) == 1
}

test "a map can have no cells, and then every start and every path is off it" {
  (columns, rows) = each((0, 5), (5, 0))
  var land = Terrain(columns, rows, 10, _ => 0)
  expect search(land, at(0, 0)) fails :start_off_map

  points = [at(-3, 0), at(3, 4)]
  expect land.lay_path(points, 100) == [] and land.breaks_in(points) == []
}

test "a count or contour past the search's limit panics, since it would be too small" {
  sim.allow_panics(2)
  times = search(drawn(["000"]), at(0, 0), 10s)
  time = each(-1us, 10s + 1us, 1h)
  expect tasks.isolated(() => times.count_within(time)) fails tasks.StopReport { .. }
  expect tasks.isolated(() => times.contour(time)) fails tasks.StopReport { .. }
}

// Each step is the slowest that there is, over six hours, so the times would pass 2^32 ms.
test "the longest walk stops at the limit, and its times don't wrap" {
  land = Terrain(300, 1, 1000, cell => Height(10_000 * (cell.column % 2)))
  expect_plain_times(land, at(0, 0), max_limit)
  times = search(land, at(0, 0))
  expect times.time_to(at(200, 0)) is not none and times.time_to(at(299, 0)) is none
}

fn covered(take land: Terrain, slowness_of: fn(Cell) -> Slowness) -> Terrain {
  land.set_cover((cell, _) => slowness_of(cell))
  land
}

test "a short step is slowed by the mean of its ends, and a half is rounded up" {
  times = search(covered(drawn(["000"]), cell => [100, 200, 167][cell.column]), at(0, 0))
  expect times.time_to(at(1, 0)) == 10_721ms and times.time_to(at(2, 0)) == 23_836ms

  slope = covered(drawn(["02"]), cell => [100, 300][cell.column])
  expect search(slope, at(0, 0)).time_to(at(1, 0)) == 28_786ms
  expect search(slope, at(1, 0)).time_to(at(0, 0)) == 20_286ms
}

test "a long step is slowed by the cells that it crosses" {
  crossed = each(at(1, 0), at(1, 1))
  (slowness, time) = each((120, 16_781ms), (131, 17_221ms), (132, 17_255ms))
  land = covered(drawn(["000", "000"]), cell => if cell == crossed { slowness } else { 100 })
  expect search(land, at(0, 0)).time_to(at(2, 1)) == time
}

test "a walker slips through a diagonal hedge, but has to cross a straight one" {
  diagonal =
    covered(drawn(["00", "00"]), cell => if cell.column == cell.row { 100 } else { 10_000 })
  expect search(diagonal, at(0, 0)).time_to(at(1, 1)) == 10_108ms
  expect search(diagonal, at(0, 0)).time_to(at(1, 0)) == 360_924ms

  straight = covered(Terrain(9, 9, 10, _ => 0), cell => if cell.column == 4 { 1000 } else { 100 })
  times = search(straight, at(0, 4))
  expect times.count_within(max_limit) == 81 and times.time_to(at(8, 4)) == 121_500ms
}

// The wider map has two tiles, so its search looks steps up by level.
test "a cell that's too slow to get to is out of reach, even if one step would take over 49 days" {
  heights: [[Height?; 3]; 2] = [[0, 10_000, none], [none, 12_360, 22_360]]
  land = Terrain(each(3, 2 * pitch), 2, 1000, cell => {
    if cell.column < 3 { heights[cell.row][cell.column] } else { none }
  })

  expect search(land, at(0, 0)).time_to(at(2, 1)) == 44_221_008ms

  times = search(covered(land, _ => 10_000), at(0, 0))
  expect times.time_to(at(1, 1)) == 2_153_526_700ms and times.time_to(at(1, 0)) == 2_268_574_100ms
  expect times.time_to(at(2, 1)) is none
}

test "new cover replaces the old, and leaves an earlier search's times as they were" {
  var land = Terrain(5, 3, 10, _ => 0)
  land.set_cover((_, _) => 500)
  earlier = search(land, at(0, 0))
  land.set_cover((_, _) => 100)
  expect earlier.time_to(at(4, 2)) == 159_820ms
  expect search(land, at(0, 0)).time_to(at(4, 2)) == 31_964ms
}

fn slownesses(land: Terrain) -> List<List<Slowness?>> {
  List.filled_by(land.rows, row => {
    List.filled_by(land.columns, column => land.slowness_at(at(column, row)))
  })
}

test "a path is the same from either end, or from off the map, until new cover replaces it" {
  var land = covered(Terrain(5, 3, 10, _ => 0), _ => 500)
  earlier = search(land, at(0, 0))
  points = each([at(0, 0), at(4, 2)], [at(4, 2), at(0, 0)], [at(-2, -1), at(6, 3)])
  expect land.lay_path(points, 100) == []
  expect slownesses(land)
    == [[100, 500, 500, 500, 500], [500, 100, 100, 500, 500], [500, 500, 500, 100, 100]]
  expect earlier.time_to(at(4, 2)) == 159_820ms
  expect search(land, at(0, 0)).time_to(at(4, 2)) == 34_510ms

  expect land.lay_path([at(0, 1), at(4, 1)], 150) == []
  expect slownesses(land)[1] == [150, 100, 100, 150, 150]

  land.set_cover((_, _) => 500)
  expect search(land, at(0, 0)).time_to(at(4, 2)) == 159_820ms
}

test "a path stops at water, and says where a bridge is missing" {
  var land = covered(drawn(["00~~0", "00~~0", "00~~0"]), _ => 500)
  expect land.lay_path([at(9, 1), at(-3, 1), at(3, 1)], 100) == [at(3, 1), at(2, 1)]
  times = search(land, at(0, 1))
  expect times.count_within(max_limit) == 6 and times.time_to(at(1, 1)) == 7147ms

  far = at(1_000_005, 0)
  expect land.lay_path([at(0, 0), at(1, 0), far], 100) fails terrain.PointTooFar { point: far }
  expect land.slowness_at(at(0, 0)) == 500
  expect land.lay_path([at(0, 0), at(1, 0), at(1_000_004, 0)], 100) == [at(2, 0), at(3, 0)]
  expect slownesses(land)[0] == [100, 100, none, none, 100]
}

test "a path gets nobody up a cliff or over a diagonal river" {
  is_river = each(false, true)
  var land = covered(drawn(if is_river { ["0~", "~0"] } else { ["0^", "^^"] }), _ => 500)
  water = land.lay_path([at(0, 0), at(1, 1)], 100)
  expect if is_river { water == [at(1, 0), at(0, 1)] } else { water == [] }
  expect search(land, at(0, 0)).count_within(max_limit) == 1
}

test "a step between two cells of water can be a break too, but a step into water never is" {
  heights: [[Height?; 2]; 2] = [[0, none], [none, 142]]
  var square = Terrain(2, 2, 10, cell => heights[cell.row][cell.column])
  expect square.lay_path([at(0, 0), at(1, 1)], 100) == [at(1, 0), at(0, 1)]
  expect square.breaks_in([at(0, 0), at(1, 1)]) == [Break { from: at(0, 0), to: at(1, 1) }]

  banks: [Height?; 3] = [0, none, 300]
  var strip = Terrain(3, 1, 10, cell => banks[cell.column])
  expect strip.lay_path([at(0, 0), at(2, 0)], 100) == [at(1, 0)]
  expect strip.breaks_in([at(0, 0), at(2, 0)]) == []
}

test "a path breaks at cliffs on the lines between tiles, and the search stops at the first" {
  land = Terrain(600, 1, 10, cell => {
    if cell.column < 250 { 0 } else if cell.column < 252 { 101 } else { 40_000 }
  })

  expect land.breaks_in([at(0, 0), at(599, 0)])
    == [Break { from: at(249, 0), to: at(250, 0) }, Break { from: at(251, 0), to: at(252, 0) }]
  expect search(land, at(0, 0)).count_within(max_limit) == 250
}

fn diagonal_river() -> Terrain { covered(drawn(["000~", "00~0", "0~00", "~000"]), _ => 500) }

test "a path meets the two cells of a river that it passes between, the smaller row first" {
  var land = diagonal_river()
  points = each([at(0, 0), at(3, 3)], [at(3, 3), at(0, 0)])
  expect land.lay_path(points, 100) == [at(2, 1), at(1, 2)]
  times = search(land, at(0, 0))
  expect times.count_within(max_limit) == 6 and times.time_to(at(1, 1)) == 10_108ms
}

test "water that's passed between is returned once, in the order first met" {
  var land = diagonal_river()
  expect land.lay_path([at(3, 0), at(0, 0), at(3, 3), at(0, 0)], 100)
    == [at(3, 0), at(2, 1), at(1, 2)]
  expect land.lay_path([at(1, 2), at(1, 1), at(2, 2)], 100) == [at(1, 2), at(2, 1)]
}

test "water beside a path is only met if it's on both sides of a step from land to land" {
  var ford = drawn(["000~", "00~0", "0000", "~000"])
  expect ford.lay_path([at(0, 0), at(3, 3)], 100) == []
  var lake = drawn(["0~~~", "~~~~", "~~~~", "~~~0"])
  expect lake.lay_path([at(0, 0), at(3, 3)], 100) == [at(1, 1), at(2, 2)]
}

test "a path that goes around a river's end, off the map, doesn't meet it" {
  var land = drawn(["0~", "~0"])
  expect land.lay_path([at(0, 0), at(0, -1), at(2, -1), at(2, 1), at(1, 1)], 100) == []
}

// The river runs from the map's north edge to its south, and the path from its west to its east.
test "every straight path across a straight river that's one cell thick returns some of it" {
  var rng = random.new(1)
  for _ in 0..1000 {
    river = plain_path.places([at(1 + rng.below(10), 0), at(1 + rng.below(10), 11)])
    var land = Terrain(12, 12, 10, cell => if river.has(cell) { none } else { 0 })
    water = land.lay_path([at(0, rng.below(12)), at(11, rng.below(12))], 100)
    expect not water.is_empty() and water.all(cell => river.has(cell))
  }
}

test "a path goes on from tile to tile" {
  set_time_limit(120s)
  set_max_claim_steps(1_000_000_000)
  var land = covered(Terrain(600, 600, 10, _ => 0), _ => 1000)
  expect land.lay_path([at(0, 0), at(599, 599), at(599, 0)], 100) == []
  times = search(land, at(0, 0))
  expect times.time_to(at(599, 599)) == 6_054_692ms and times.time_to(at(599, 0)) == 10_321_451ms
  expect times.count_within(1h) == 23_653
}

type Side = Int where 1 <= it <= 20
type Percent = Int where 0 <= it <= 100

// At a roughness of 100, neighbors differ by up to two cells' widths, so many steps are cliffs.
data Sketch { columns: Side, rows: Side, cell_size: CellSize, roughness: Percent, wet: Percent }

// Returns a terrain, and a cell of land to start from.
fn sketched(sketch: Sketch, seed: u32) -> (Terrain, Cell) {
  var rng = random.new(seed)
  start = at(rng.below(sketch.columns), rng.below(sketch.rows))
  relief = sketch.cell_size * sketch.roughness / 10
  land = Terrain(sketch.columns, sketch.rows, sketch.cell_size, cell => {
    if cell != start and rng.below(200) < sketch.wet { return none }
    Height(rng.between(-relief, relief))
  })

  (land, start)
}

// This share of the cells are up to `slowest`, and the rest have no cover.
data Growth { share: Percent, slowest: Slowness }

fn overgrown(land: Terrain, growth: Growth, seed: u32) -> Terrain {
  var rng = random.new(~seed)
  covered(land, _ => {
    if rng.below(100) < growth.share { 100 + rng.below(growth.slowest - 99) } else { 100 }
  })
}

test "times match a binary heap's" (sketch: Sketch, seed: u32, limit_in_steps: u8?) {
  (land, start) = sketched(sketch, seed)
  expect_plain_times(
    land,
    start,
    limit_in_steps.map(n => n * sketch.cell_size * 600ms) else max_limit,
  )
}

// Each strip lies in three tiles.
fn sketched_strip(sketch: Sketch, seed: u32, is_tall: Bool) -> (Terrain, Cell) {
  var rng = random.new(seed)
  (length, breadth) = (2 * pitch + 2 + sketch.columns, 1 + sketch.rows % 4)
  (columns, rows) = if is_tall { (breadth, length) } else { (length, breadth) }
  start = at(rng.below(columns), rng.below(rows))
  relief = sketch.cell_size * sketch.roughness / 18
  land = Terrain(columns, rows, sketch.cell_size, cell => {
    if cell != start and rng.below(2000) < sketch.wet { return none }
    Height(rng.between(-relief, relief))
  })

  (land, start)
}

test "times match a binary heap's from tile to tile" (sketch: Sketch, seed: u32, is_tall: Bool) {
  (land, start) = sketched_strip(sketch, seed, is_tall)
  expect_plain_times(land, start, sketch.cell_size * 10m)
}

type Shape = patch | wide_strip | tall_strip

fn sketched_as(shape: Shape, sketch: Sketch, seed: u32) -> (Terrain, Cell) {
  if shape == :patch { return sketched(sketch, seed) }
  sketched_strip(sketch, seed, is_tall: shape == :tall_strip)
}

test "times match a binary heap's under cover" (
  shape: Shape,
  sketch: Sketch,
  growth: Growth,
  seed: u32,
  limit_in_steps: u16?,
) {
  (bare, start) = sketched_as(shape, sketch, seed)
  limit = limit_in_steps.map(n => n * sketch.cell_size * 60ms) else max_limit
  expect_plain_times(overgrown(bare, growth, seed), start, limit)
}

// Each cell that `slow` reaches, `quick` reaches no later.
fn is_never_later(quick: TravelTimes, slow: TravelTimes) -> Bool {
  List
    .filled_by(slow.columns * slow.rows, i => at(i % slow.columns, i / slow.columns))
    .all(cell => {
      late = slow.time_to(cell) else return true
      quick.time_to(cell) is some(soon) and soon <= late
    })
}

test "cover makes no time shorter, and reaches no new cell" (
  shape: Shape,
  sketch: Sketch,
  growth: Growth,
  seed: u32,
) {
  (bare, start) = sketched_as(shape, sketch, seed)
  expect is_never_later(search(bare, start), search(overgrown(bare, growth, seed), start))
}

test "laying a path makes no time longer, and gets the walker nowhere new" (
  shape: Shape,
  sketch: Sketch,
  growth: Growth,
  seed: u32,
  slowness: Slowness,
) {
  (bare, start) = sketched_as(shape, sketch, seed)
  var land = overgrown(bare, growth, seed), rng = random.new(seed)
  before = search(land, start)
  points =
    List.filled_by(3, _ => at(rng.between(-2, land.columns + 2), rng.between(-2, land.rows + 2)))
  _ = land.lay_path([start] + points, slowness)
  after = search(land, start)
  expect is_never_later(after, before) and is_never_later(search(bare, start), after)
}

// On the level, only water can stop the walker, and any way around it is slower than a short step.
test "a path returns water just if the walker can't follow it" (
  sketch: Sketch,
  seed: u32,
  turns: [(u8, u8); 2],
) {
  (level, start) = sketched(Sketch { ..sketch, cell_size: 10, roughness: 0 }, seed)
  var land = copy level
  points = [start] + turns.map(((x, y)) => at(Int(x) % land.columns, Int(y) % land.rows))
  water = land.lay_path(points, 100)
  path = plain_path.places(points)
  var is_followed = true
  for i in 1..path.size {
    is_followed = search(land, path[i - 1], limit: 10_108ms).time_to(path[i]) is not none
    if not is_followed { break }
  }

  expect water.is_empty() == is_followed
}

// Every turn is on the map or just off it.
test "a path that meets no water and has no breaks can be followed, and no other can" (
  sketch: Sketch,
  seed: u32,
  turns: [(u8, u8); 3],
) {
  var land = sketched(sketch, seed).0
  points = turns.map(((x, y)) => at(Int(x) % (land.columns + 1), Int(y) % (land.rows + 1)))
  is_whole = land.lay_path(points, 100).is_empty() and land.breaks_in(points).is_empty()
  path = plain_path.places(points)
  first = path.find_where(cell => land.has(cell)) else return
  last = path.find_last_where(cell => land.has(cell)) else return
  var is_followed = land.height_at(path[first]) is not none
  for i in first..last {
    is_followed = is_followed and can_step(land, path[i], path[i + 1])
    is_followed = is_followed and can_step(land, path[i + 1], path[i])
  }

  expect is_whole == is_followed
}

// Searches a copy of the step's cells, where any other land is a crag, so there's no way around.
fn can_step(land: Terrain, from: Cell, to: Cell) -> Bool {
  alone = Terrain(3, 3, land.cell_size, near => {
    cell = at(from.column + near.column - 1, from.row + near.row - 1)
    land.height_at(cell).map(height => if cell == from or cell == to { height } else { 120_000 })
  })

  end = at(to.column - from.column + 1, to.row - from.row + 1)
  search(alone, at(1, 1)).time_to(end) is not none
}

test "long steps make no time longer, and reach no cell that short steps can't" (
  shape: Shape,
  sketch: Sketch,
  growth: Growth?,
  seed: u32,
) {
  (bare, start) = sketched_as(shape, sketch, seed)
  land = growth.map(grown => overgrown(bare, grown, seed)) else bare
  times = search(land, start)
  for index, short_ms in plain_search.travel_ms(land, start, reach: 1) {
    time = times.time_to(at(index % land.columns, index / land.columns))
    match short_ms {
      none => expect time is none
      some(ms) => expect ms > max_limit.ms() or (time is some(found) and found.ms() <= ms)
    }
  }
}

// On rough ground, the quickest ways wind back and forth across the lines, and each crossing has
// to be corrected in a later round.
test "times match a binary heap's where four tiles meet" {
  set_time_limit(120s)
  set_max_claim_steps(100_000_000)
  var rng = random.new(1)
  land = Terrain(pitch + 20, pitch + 20, 10, cell => {
    if min(cell.column, cell.row) < pitch - 20 { return none }
    if cell.column != cell.row and rng.below(10) == 0 { none } else { Height(rng.below(130)) }
  })

  corner = each(pitch - 20, pitch, pitch + 19)
  expect_plain_times(land, at(corner, corner), 90m)
}

test "a diagonal step can be the only way into the next tile" {
  set_max_claim_steps(100_000_000)
  land = Terrain(pitch + 3, pitch + 3, 10, cell => {
    if min(cell.column, cell.row) < pitch - 1 {
      none
    } else if cell.column == cell.row {
      0
    } else {
      500
    }
  })

  times = search(land, at(pitch - 1, pitch - 1))
  expect times.time_to(at(pitch + 2, pitch + 2)) == 3 * 10_108ms
  expect times.count_within(max_limit) == 4
}

test "a front that's too large in all fails the search, though each tile's part would fit" {
  land = Terrain(4 * pitch, 4 * pitch, 10, _ => 0)
  expect search(land, at(2 * pitch, 2 * pitch), queue_capacity: 2500) fails :queue_full
}

test "a narrow strip needs only a small queue, however many tiles it crosses" {
  land = Terrain(4 * pitch, 8, 10, _ => 0)
  expect search(land, at(2 * pitch, 0), queue_capacity: 14) fails :queue_full
  expect search(land, at(2 * pitch, 0), queue_capacity: 48).count_within(max_limit) == 32 * pitch
}

test "a queue that's too small fails the search, and never leaves a place off the map" {
  land = drawn(["01234", "1~^45", "20~16", "31027"])
  expected = Expected(land, at(1, 2))
  var outcomes = List<Bool>()
  for capacity in 0..20 {
    times = search(land, at(1, 2), queue_capacity: capacity) catch :queue_full {
      outcomes.push(false)
      continue
    }

    outcomes.push(true)
    expect expected.difference(times) is none
  }

  expect outcomes.is_sorted() and outcomes.has(false) and outcomes.has(true)
}

fn picture(times: TravelTimes, cells: [Cell]) -> List<Text> {
  List.filled_by(times.rows, row => {
    List
      .filled_by(times.columns, column => if cells.has(at(column, row)) { "#" } else { "." })
      .join("")
  })
}

test "a contour rings the area that's in reach" {
  times = search(Terrain(7, 7, 10, _ => 0), at(3, 3))
  expect times.count_within(0s) == 1 and times.contour(0s) == [at(3, 3)]
  expect times.count_within(2 * 7147ms - 1ms) == 9 and times.count_within(2 * 7147ms) == 13
  expect times.count_within(18s) == 21
  expect picture(times, times.contour(18s))
    == [".......", "..###..", ".#...#.", ".#...#.", ".#...#.", "..###..", "......."]
}

test "a contour follows the shore and the edge of the map" {
  times = search(drawn(["0000000", "0000000", "00~0000", "0000000", "0000000"]), at(0, 0))
  expect times.count_within(max_limit) == 34
  expect picture(times, times.contour(max_limit))
    == ["#######", "#.#...#", "##.#..#", "#.#...#", "#######"]
}

test "a contour goes around a crag" {
  times = search(drawn(["00000", "00000", "00^00", "00000", "00000"]), at(0, 0))
  expect times.count_within(max_limit) == 24 and times.contour(max_limit).size == 20
  expect picture(times, times.contour(max_limit)) == ["#####", "#.#.#", "##.##", "#.#.#", "#####"]
}

// The second tile's earliest time is that of the first line that it shares with the first, and
// owns.
test "a tile that's first reached exactly at a contour's time is inside it" {
  is_tall = each(false, true)
  (columns, rows) = if is_tall { (1, pitch + 5) } else { (pitch + 5, 1) }
  line = if is_tall { at(0, pitch) } else { at(pitch, 0) }
  times = search(Terrain(columns, rows, 10, _ => 0), at(0, 0))
  expect times.contour(pitch * 7147ms) == times.contour(pitch * 7147ms - 1ms) + [line]
  expect times.count_within(pitch * 7147ms) == pitch + 1
  expect times.count_within(pitch * 7147ms - 1ms) == pitch
}

test "the border time is when the walker first gets within a step of leaving the map" {
  land = Terrain(100, 100, 10, _ => 0)
  times = search(land, at(50, 50), limit: each(3h, 343_056ms))
  expect times.border_time() == 343_056ms and times.time_to(at(98, 50)) == 343_056ms
  expect search(land, at(50, 50), limit: 343_055ms).border_time() is none
  expect search(land, at(1, 50), limit: each(3h, 0s)).border_time() == 0s
}

test "a path can bring the border within the limit" {
  var land = covered(Terrain(21, 21, 10, _ => 0), _ => 500)
  expect search(land, at(10, 10)).border_time() == 321_615ms
  expect search(land, at(10, 10), limit: 300s).border_time() is none
  _ = land.lay_path([at(10, 10), at(20, 10)], 100)
  expect search(land, at(10, 10), limit: 300s).border_time() == 64_323ms
}

test "an island has no border time, and a map of one cell is all border" {
  island = Terrain(7, 7, 10, cell => {
    if 2 <= cell.column <= 4 and 2 <= cell.row <= 4 { 0 } else { none }
  })

  times = search(island, at(3, 3))
  expect times.count_within(max_limit) == 9 and times.border_time() is none
  expect search(drawn(["0"]), at(0, 0)).border_time() == 0s
}

// The only land is one line. Where the last tile has three lines, it shares one of the border's.
test "the border is found at the nearer end of a line that crosses tiles" {
  (length, is_tall) = (2 * pitch + each(2, 3, 4), each(false, true))
  (columns, rows) = if is_tall { (5, length) } else { (length, 5) }
  land = Terrain(columns, rows, 10, cell => {
    if (if is_tall { cell.column } else { cell.row }) == 2 { 0 } else { none }
  })

  for place in [2, pitch - 1, pitch, pitch + 1, pitch + 2, length - 3] {
    times = search(land, if is_tall { at(2, place) } else { at(place, 2) })
    expect times.border_time() == min(place - 1, length - 2 - place) * 7147ms
  }
}

// The ground around is level with the small map's middle height, and has no cover. So it's often
// the quickest way from one part of the small map to another.
test "up to the border time, a larger map puts the same cells in reach" (
  sketch: Sketch,
  growth: Growth,
  seed: u32,
  limit_in_steps: u8?,
) {
  (bare, start) = sketched(sketch, seed)
  (small, around) = (overgrown(bare, growth, seed), 3)
  (columns, rows) = (small.columns + 2 * around, small.rows + 2 * around)
  ground = Terrain(columns, rows, small.cell_size, cell => {
    inner = at(cell.column - around, cell.row - around)
    if small.has(inner) { small.height_at(inner) } else { 0 }
  })

  large =
    covered(ground, cell => small.slowness_at(at(cell.column - around, cell.row - around)) else 100)
  limit = limit_in_steps.map(n => n * sketch.cell_size * 600ms) else max_limit
  times = search(small, start, limit)
  wider = search(large, at(start.column + around, start.row + around), limit)
  until = times.border_time() else limit
  for row in 0..rows {
    for column in 0..columns {
      expect within(wider.time_to(at(column, row)), until)
        == within(times.time_to(at(column - around, row - around)), until)
    }
  }
}

fn within(time: Duration?, latest: Duration) -> Duration? {
  if time is some(found) and found <= latest { found } else { none }
}
