// Checks README.md's margins against searches on even slopes whose heights have been rounded.
import math { tau }
import random
import ./contour { Cell, Terrain, TravelTimes }
import ./terrain { CellSize, Height, Slowness }
import ./test/plain/plain_path

fn at(column: Int, row: Int) -> Cell { Cell { column, row } }

type Way = open_ground | path

// README.md's margin. A slope that isn't listed gets the next steeper one's.
fn margin(way: Way, percent_slope: F64, _cell_size: CellSize, _unit_mm: Int) -> F64 {
  listed: List<(F64, F64)> = match way {
    :open_ground => [
      (0.0, 1.03),
      (10.0, 1.11),
      (30.0, 1.31),
      (50.0, 1.54),
      (70.0, 1.81),
      (100.0, 2.3),
    ]
    :path => [(0.0, 1.09), (30.0, 1.61), (70.0, 2.76)]
  }

  listed.first_where(((slope, _)) => slope >= percent_slope)?.1 else F64.infinity()
}

// The milliseconds for a straight walk with no cover, which rises by this many decimeters.
fn straight_ms(land: Terrain, from: Cell, to: Cell, rise: F64) -> F64 {
  (east, south) = (to.column - from.column, to.row - from.row)
  run = F64(10 * land.cell_size) * F64(east * east + south * south).sqrt()
  60.0 * run * (3.5 * (rise / run + 0.05).abs()).exp()
}

fn rounded_rise(land: Terrain, from: Cell, to: Cell) -> F64 {
  (start, end) =
    (land.height_at(from) else panic("it's land"), land.height_at(to) else panic("it's land"))
  F64(end - start)
}

// Expects these times of the search and of a straight walk, and returns their ratio.
fn detour(land: Terrain, from: Cell, to: Cell, time: Duration, straight: Duration) -> F64 {
  expect contour.search(land, from).time_to(to) == time
  expect straight_ms(land, from, to, rounded_rise(land, from, to)).round() == F64(straight.ms())
  time.float_seconds() / straight.float_seconds()
}

test "the margins hold on heights in whole meters" {
  set_time_limit(120s)
  land =
    Terrain(301, 1201, 10, cell => Height(10 * ((900 * cell.column + 436 * cell.row + 500) / 1000)))
  expect detour(land, at(150, 1200), at(70, 0), 8_526_240ms, 7_229_291ms)
    <= margin(:open_ground, 10.0, 10, 1000)
}

test "the margins hold on cells of 1 meter" {
  set_time_limit(120s)
  steeper =
    Terrain(1001, 3001, 1, cell => Height((900 * cell.column + 436 * cell.row + 500) / 1000))
  expect detour(steeper, at(500, 3000), at(300, 0), 2_132_400ms, 1_807_218ms)
    <= margin(:open_ground, 10.0, 1, 100)

  gentler = Terrain(6001, 101, 1, cell => Height(-(cell.column / 2)))
  expect detour(gentler, at(0, 50), at(6000, 50), 4_101_000ms, 3_600_000ms)
    <= margin(:open_ground, 5.0, 1, 100)
}

test "the margins for a path hold on small cells" {
  (cell_size, rows, (a, b), percent_slope, end_row, time, straight) = each(
    (1, 61, (624, -2934), 30.0, 21, 68_475ms, 39_812ms),
    (2, 21, (-2770, 5322), 30.0, 20, 126_720ms, 76_579ms),
    (2, 28, (-6680, 12_303), 70.0, 27, 223_673ms, 79_630ms),
    (10, 28, (-16_558, 25_016), 30.0, 27, 641_120ms, 397_082ms),
  )

  var land = Terrain(61, rows, cell_size, cell => {
    Height((a * cell.column + b * cell.row + 500).floor_div(1000))
  })

  land.set_cover((_, _) => 10_000)
  _ = land.lay_path([at(0, 0), at(60, end_row)], 100)
  expect detour(land, at(0, 0), at(60, end_row), time, straight)
    <= margin(:path, percent_slope, cell_size, 100)
}

// An even slope, which rises by `east` and `south` for each meter. Its heights were measured to the
// nearest `unit_mm`, from a level that's `offset_mm` below the map's middle.
data Hillside { cell_size: CellSize, east: F64, south: F64, unit_mm: Int, offset_mm: Int }

// No walk here goes further than this many cells.
const reach = 30

// Half of the slopes and units are listed ones, where a margin has the least to spare.
fn any_hillside(edit rng: random.Rng) -> Hillside {
  cell_size = 1 + rng.below([2, 10, 100, 1000][rng.below(4)])
  (listed_slope, any_slope) = ([0, 10, 30, 50, 70, 100][rng.below(6)], 100.0 * rng.float())
  percent = if rng.below(2) == 0 { F64(listed_slope) } else { any_slope }

  // On the largest cells, a steeper slope would have heights of over 12 km.
  slope = min(percent / 100.0, 11_800.0 / F64(2 * reach * cell_size))
  facing = tau * rng.float()
  unit_mm = match rng.below(4) {
    0 => 1 + rng.below(100 * cell_size)
    1 => 100 * (1 + rng.below(cell_size))
    else => 100 * max(cell_size * 10 / [1000, 100, 50, 20, 10][rng.below(5)], 1)
  }

  (east, south) = (slope * facing.cos(), slope * facing.sin())
  Hillside { cell_size, east, south, unit_mm, offset_mm: rng.below(unit_mm) }
}

// In decimeters, before any rounding.
fn Hillside.rise_to(self, cell: Cell) -> F64 {
  F64(10 * @cell_size) * (@east * F64(cell.column) + @south * F64(cell.row))
}

fn Hillside.slope(self) -> F64 { (@east * @east + @south * @south).sqrt() }

// Turns the hillside so that a walk this way falls by one in twenty, or as near to that as it can.
// That walk is the quickest, so it loses the most by going in steps.
fn Hillside.turned_for(self, way: Cell, side: F64) -> Hillside {
  facing = F64(way.row).atan2(F64(way.column)) + side * (-0.05 / max(@slope(), 0.05)).acos()
  Hillside { ..self, east: @slope() * facing.cos(), south: @slope() * facing.sin() }
}

fn nearest(x: F64) -> Int { (x + 0.5).floor().to_int() else panic("a height is finite") }

fn Hillside.terrain(self, columns: Size, rows: Size, slowness: Slowness) -> Terrain {
  middle = at(columns / 2, rows / 2)
  var land = Terrain(columns, rows, @cell_size, cell => {
    mm = 100.0 * (@rise_to(cell) - @rise_to(middle)) + F64(@offset_mm)
    Height(nearest(F64(@unit_mm * nearest(mm / F64(@unit_mm))) / 100.0))
  })

  land.set_cover((_, _) => slowness)
  land
}

// A walker who goes straight has to be found within the margin, whether that walk is timed by the
// true heights of its ends or by the rounded ones.
fn Hillside.is_in_reach(
  self,
  land: Terrain,
  times: TravelTimes,
  from: Cell,
  to: Cell,
  way: Way,
) -> Bool {
  (east, south) = (to.column - from.column, to.row - from.row)
  if east * east + south * south < 20 * 20 { return true }

  bare_ms = min(
    straight_ms(land, from, to, @rise_to(to) - @rise_to(from)),
    straight_ms(land, from, to, rounded_rise(land, from, to)),
  )

  // This takes off the error of a sine and a cosine, so that a listed slope keeps its column.
  percent_slope = 100.0 * @slope() - 1e-9
  slowness = F64(land.slowness_at(from) else panic("it's land")) / 100.0
  planned_ms = bare_ms * slowness * margin(way, percent_slope, @cell_size, @unit_mm)
  planned_ms > F64(contour.max_limit.ms())
    or (times.time_to(to) is some(time) and F64(time.ms()) <= planned_ms)
}

// The outer cells are left as room to go around any cliffs that rounding has made.
test "no time is longer than a straight walk's with its margin" (seed: u32, slowness: Slowness?) {
  var rng = random.new(seed)
  hillside = any_hillside(edit rng)
  (land, middle) =
    (hillside.terrain(2 * reach + 1, 2 * reach + 1, slowness else 100), at(reach, reach))
  times = contour.search(land, middle)
  for row in 4..=2 * reach - 4 {
    for column in 4..=2 * reach - 4 {
      expect hillside.is_in_reach(land, times, middle, at(column, row), :open_ground)
    }
  }
}

// The walk is between two of the path's cells, and the ground beside it is no help. Most paths are
// about half diagonal steps, which is the worst.
fn expect_margin_on_path(edit rng: random.Rng, slowness: Slowness) {
  column = 20 + rng.below(reach - 19)
  end = at(
    column,
    if rng.below(4) == 0 { rng.below(column + 1) } else { column / 2 - rng.below(3) },
  )
  var hillside = any_hillside(edit rng)
  if rng.below(4) > 0 {
    hillside = hillside.turned_for(end, [-1.0, 1.0][rng.below(2)])
  }

  var land = hillside.terrain(end.column + 1, end.row + 1, 10_000)
  points = [at(0, 0), end]
  _ = land.lay_path(points, slowness)
  if hillside.slope() > 0.71 and not land.breaks_in(points).is_empty() { return }

  path = plain_path.places(points)
  from = path[rng.below(3)]
  times = contour.search(land, from)
  for to in path { expect hillside.is_in_reach(land, times, from, to, :path) }
}

// A path has just one heading, so it takes many to come near a margin.
test "no time along a path is longer than a straight walk's with its margin" (
  seed: u32,
  slowness: Slowness?,
) {
  var rng = random.new(seed)
  for _ in 0..4 { expect_margin_on_path(edit rng, slowness else 100) }
}
