// Checks README.md's margins against searches on even slopes whose heights have been rounded.
// Its tables are the promise, so every margin here is read from them.
import math { tau }
import random
import ./contour { Cell, Terrain }
import ./terrain { CellSize, Height, Slowness }
import ./test/plain/plain_path

fn at(column: Int, row: Int) -> Cell { Cell { column, row } }

type Way = open_ground | path

const readme: Str = embed "README.md"

// Looks a margin up in README.md's tables, the way that it says to.
fn margin(way: Way, percent_slope: F64, cell_size: CellSize, unit_mm: Int) -> F64 {
  tables = readme.split_text("| Unit / cell size |").list()
  lines = tables[1 + Int(way)].lines()
  slopes = lines[0].split('|').map(title => title.trim().cut('%').0.to_float() else 0.0)
  column = slopes.find_where(slope => slope >= percent_slope) else panic("the slope is listed")
  for line in lines[2..] {
    cells = line.split('|').map(cell => cell.trim())
    units = cells[1].strip_prefix("1/")?.to_int() else panic("the unit is listed")
    if max(unit_mm, 100) * units > 1000 * cell_size { continue }
    listed = cells[2 + column].to_float() else panic("a margin is a number")
    is_rounded_twice = unit_mm % 100 != 0 and 100 % unit_mm != 0
    return if is_rounded_twice { listed * (1.0 + 0.45 / F64(cell_size)) } else { listed }
  }

  panic("the unit is listed")
}

// The milliseconds for a straight walk with no cover, which rises by this many decimeters.
fn straight_ms(land: Terrain, from: Cell, to: Cell, rise: F64) -> F64 {
  (east, south) = (to.column - from.column, to.row - from.row)
  run = F64(10 * land.cell_size) * F64(east * east + south * south).sqrt()
  60.0 * run * (3.5 * (rise / run + 0.05).abs()).exp()
}

fn rounded_rise(land: Terrain, from: Cell, to: Cell) -> F64 {
  (start, end) =
    (land.height_at(from) else panic("it's land"), land.height_at(to) else panic("it's land"))
  F64(end - start)
}

// Expects these times of the search and of a straight walk, and returns their ratio.
fn detour(land: Terrain, from: Cell, to: Cell, time: Duration, straight: Duration) -> F64 {
  expect contour.search(land, from).time_to(to) == time
  expect straight_ms(land, from, to, rounded_rise(land, from, to)).round() == F64(straight.ms())
  time.float_seconds() / straight.float_seconds()
}

test "the margins hold on heights in whole meters" {
  set_time_limit(120s)
  land =
    Terrain(301, 1201, 10, cell => Height(10 * ((900 * cell.column + 436 * cell.row + 500) / 1000)))
  expect detour(land, at(150, 1200), at(70, 0), 8_526_240ms, 7_229_291ms)
    <= margin(:open_ground, 10.0, 10, 1000)
}

test "the margins hold on cells of 1 meter" {
  set_time_limit(120s)
  steeper =
    Terrain(1001, 3001, 1, cell => Height((900 * cell.column + 436 * cell.row + 500) / 1000))
  expect detour(steeper, at(500, 3000), at(300, 0), 2_132_400ms, 1_807_218ms)
    <= margin(:open_ground, 10.0, 1, 100)

  gentler = Terrain(6001, 101, 1, cell => Height(-(cell.column / 2)))
  expect detour(gentler, at(0, 50), at(6000, 50), 4_101_000ms, 3_600_000ms)
    <= margin(:open_ground, 5.0, 1, 100)
}

test "the margins for a path hold on small cells" {
  (cell_size, rows, (a, b), percent_slope, end_row, time, straight) = each(
    (1, 61, (624, -2934), 30.0, 21, 68_475ms, 39_812ms),
    (2, 21, (-2770, 5322), 30.0, 20, 126_720ms, 76_579ms),
    (2, 28, (-6680, 12_303), 70.0, 27, 223_673ms, 79_630ms),
    (10, 28, (-16_558, 25_016), 30.0, 27, 641_120ms, 397_082ms),
  )

  var land = Terrain(61, rows, cell_size, cell => {
    Height((a * cell.column + b * cell.row + 500).floor_div(1000))
  })

  land.set_cover((_, _) => 10_000)
  _ = land.lay_path([at(0, 0), at(60, end_row)], 100)
  expect detour(land, at(0, 0), at(60, end_row), time, straight)
    <= margin(:path, percent_slope, cell_size, 100)
}

// An even slope, which rises by `east` and `south` for each meter. Its heights were measured to the
// nearest `unit_mm`, from a level that's `offset_mm` below the map's middle.
data Hillside { cell_size: CellSize, east: F64, south: F64, unit_mm: Int, offset_mm: Int }

// No walk here goes further than this many cells.
const reach = 30

// Half of the slopes and units are listed ones, where a margin has the least to spare.
fn any_hillside(edit rng: random.Rng) -> Hillside {
  cell_size = 1 + rng.below([2, 10, 100, 1000][rng.below(4)])
  (listed_slope, any_slope) = ([0, 10, 30, 50, 70, 100][rng.below(6)], 100.0 * rng.float())
  percent = if rng.below(2) == 0 { F64(listed_slope) } else { any_slope }

  // On the largest cells, a steeper slope would have heights of over 12 km.
  slope = min(percent / 100.0, 11_800.0 / F64(2 * reach * cell_size))
  facing = tau * rng.float()
  unit_mm = match rng.below(4) {
    0 => 1 + rng.below(100 * cell_size)
    1 => 100 * (1 + rng.below(cell_size))
    else => 100 * max(cell_size * 10 / [1000, 100, 50, 20, 10][rng.below(5)], 1)
  }

  (east, south) = (slope * facing.cos(), slope * facing.sin())
  Hillside { cell_size, east, south, unit_mm, offset_mm: rng.below(unit_mm) }
}

// In decimeters, before any rounding.
fn Hillside.rise_to(self, cell: Cell) -> F64 {
  F64(10 * @cell_size) * (@east * F64(cell.column) + @south * F64(cell.row))
}

fn Hillside.slope(self) -> F64 { (@east * @east + @south * @south).sqrt() }

// Turns the hillside so that a walk this way falls by one in twenty, or as near to that as it can.
// That walk is the quickest, so it loses the most by going in steps.
fn Hillside.turned_for(self, way: Cell, side: F64) -> Hillside {
  facing = F64(way.row).atan2(F64(way.column)) + side * (-0.05 / max(@slope(), 0.05)).acos()
  Hillside { ..self, east: @slope() * facing.cos(), south: @slope() * facing.sin() }
}

fn nearest(x: F64) -> Int { (x + 0.5).floor().to_int() else panic("a height is finite") }

fn Hillside.terrain(self, columns: Size, rows: Size, slowness: Slowness) -> Terrain {
  middle = at(columns / 2, rows / 2)
  var land = Terrain(columns, rows, @cell_size, cell => {
    mm = 100.0 * (@rise_to(cell) - @rise_to(middle)) + F64(@offset_mm)
    Height(nearest(F64(@unit_mm * nearest(mm / F64(@unit_mm))) / 100.0))
  })

  land.set_cover((_, _) => slowness)
  land
}

// This takes off the error of a sine and a cosine, so that a listed slope keeps its column.
fn Hillside.margin(self, way: Way) -> F64 {
  margin(way, 100.0 * @slope() - 1e-9, @cell_size, @unit_mm)
}

// The least margin that would put a straight walk to each of `ends` in reach, if it's of twenty
// cells or more, whether it's timed by the true heights of its ends or by the rounded ones.
fn Hillside.margin_needed(self, land: Terrain, from: Cell, ends: [Cell]) -> F64 {
  times = contour.search(land, from)
  slowness = F64(land.slowness_at(from) else panic("it's land")) / 100.0
  var needed = 0.0
  for to in ends {
    (east, south) = (to.column - from.column, to.row - from.row)
    if east * east + south * south < 20 * 20 { continue }
    bare_ms = min(
      straight_ms(land, from, to, @rise_to(to) - @rise_to(from)),
      straight_ms(land, from, to, rounded_rise(land, from, to)),
    )

    // A cell may only go without a time if the walk with its margin is past the longest limit.
    time = times.time_to(to) else contour.max_limit
    needed = max(needed, F64(time.ms()) / (bare_ms * slowness))
  }

  needed
}

// The outer cells are left as room to go around any cliffs that rounding has made.
test "no time is longer than a straight walk's with its margin" (seed: u32, slowness: Slowness?) {
  var rng = random.new(seed)
  hillside = any_hillside(edit rng)
  land = hillside.terrain(2 * reach + 1, 2 * reach + 1, slowness else 100)
  side = land.columns - 8
  ends = List.filled_by(side * side, i => at(4 + i % side, 4 + i / side))
  expect hillside.margin_needed(land, at(reach, reach), ends) <= hillside.margin(:open_ground)
}

// The walk is between two of the path's cells, and the ground beside it is no help. Most paths are
// about half diagonal steps, which is the worst.
fn expect_margin_on_path(edit rng: random.Rng, slowness: Slowness) {
  column = 20 + rng.below(reach - 19)
  row = if rng.below(4) == 0 { rng.below(column + 1) } else { column / 2 - rng.below(3) }
  points = [at(0, 0), at(column, row)]
  var hillside = any_hillside(edit rng)
  if rng.below(4) > 0 {
    hillside = hillside.turned_for(points[1], [-1.0, 1.0][rng.below(2)])
  }

  var land = hillside.terrain(column + 1, row + 1, 10_000)
  _ = land.lay_path(points, slowness)
  if hillside.slope() > 0.701 and not land.breaks_in(points).is_empty() { return }

  path = plain_path.places(points)
  expect hillside.margin_needed(land, path[rng.below(3)], path) <= hillside.margin(:path)
}

// A path has just one heading, so it takes many to come near a margin.
test "no time along a path is longer than a straight walk's with its margin" (
  seed: u32,
  slowness: Slowness?,
) {
  var rng = random.new(seed)
  for _ in 0..4 { expect_margin_on_path(edit rng, slowness else 100) }
}

// Its cells are 100 meters, and its heights are in decimeters, so it's in the tables' first row.
fn fine_hillside(percent_slope: Int, facing_degrees: Int) -> Hillside {
  (slope, facing) = (F64(percent_slope) / 100.0, F64(facing_degrees).to_radians())
  (east, south) = (slope * facing.cos(), slope * facing.sin())
  Hillside { cell_size: 100, east, south, unit_mm: 100, offset_mm: 0 }
}

// A map that's just large enough for a walk from (0, 0) to `end`. The ground beside a path is no
// help.
fn Hillside.terrain_for(self, way: Way, end: Cell) -> Terrain {
  var land = @terrain(end.column + 1, end.row + 1, if way == :path { 10_000 } else { 100 })
  if way == :path { _ = land.lay_path([at(0, 0), end], 100) }
  land
}

// The walks have the worst headings.
test "on finely measured ground, each margin is within 5% of what some walk needs" {
  (way, percent_slope) = (each(Way.all), each(0, 10, 30, 50, 70, 100))
  facing_east = Hillside { ..fine_hillside(percent_slope, 0), unit_mm: 100_000 / each(1000, 100) }
  var needed = 0.0
  for end in if way == :path { [at(20, 10), at(21, 9)] } else { [at(20, 1), at(21, 5)] } {
    for side in [-1.0, 1.0] {
      hillside = facing_east.turned_for(end, side)
      needed = max(needed, hillside.margin_needed(hillside.terrain_for(way, end), at(0, 0), [end]))
    }
  }

  expect needed <= facing_east.margin(way) <= 1.05 * needed
}

// The most by which a time to one of `ends` exceeds a straight walk's on the true heights, as a
// ratio. Unlike `margin_needed`, it counts walks of under twenty cells too, which README.md
// promises nothing for.
fn Hillside.worst_detour(self, land: Terrain, from: Cell, ends: [Cell]) -> F64 {
  times = contour.search(land, from)
  var worst = 0.0
  for to in ends {
    if to == from { continue }
    time = times.time_to(to) else panic("the hillside has no cliffs")
    worst = max(worst, F64(time.ms()) / straight_ms(land, from, to, @rise_to(to) - @rise_to(from)))
  }

  worst
}

// By symmetry, the facings from east to southeast stand for all.
test "the first row's margins cover short walks too, whichever way a hillside faces, with under 0.02 to spare" {
  percent_slope = each(0, 10, 30, 50, 70, 100)
  side = 2 * reach + 1
  ends = List.filled_by(side * side, i => at(i % side, i / side))
  worst = List.filled_by(46, degrees => {
    hillside = fine_hillside(percent_slope, degrees)
    hillside.worst_detour(hillside.terrain(side, side, 100), at(reach, reach), ends)
  })

  listed = fine_hillside(percent_slope, 0).margin(:open_ground)
  expect worst.all(ratio => ratio <= listed) and worst.any(ratio => ratio > listed - 0.02)
}

// `measured` isn't a margin. It's what this one short path needs, whose heading is near the worst,
// about halfway between a straight step and a diagonal one. README.md's margins cover every
// heading, so they can be larger.
test "one short path needs no more than was measured, whichever way a hillside faces" {
  (percent_slope, measured) = each((0, 1.09), (30, 1.61), (70, 2.76))
  end = at(12, 5)
  worst = List.filled_by(360, degrees => {
    hillside = fine_hillside(percent_slope, degrees)
    hillside.worst_detour(hillside.terrain_for(:path, end), at(0, 0), [end])
  })

  expect worst.all(ratio => ratio <= measured) and worst.any(ratio => ratio > 0.98 * measured)
  expect measured <= fine_hillside(percent_slope, 0).margin(:path)
}

test "on a hillside that's steeper than 45 degrees, a level walk can get no time at all" {
  land = Terrain(201, 201, 10, cell => Height(150 * cell.column + 105 * cell.row))
  (from, to) = (at(50, 150), at(120, 50))
  expect land.height_at(from) == land.height_at(to)
  expect nearest(straight_ms(land, from, to, 0.0) / 1000.0) == 872
  expect contour.search(land, from).time_to(to) is none
  expect readme.contains("No margin holds on a hillside that's steeper than 45 degrees.")
  expect readme.contains("cells can be left out however long the limit")
}

// Rounded to 90 cm, some steps up a slope of 100% rise by 10.8 meters.
test "at 45 degrees, rounding can make a cliff, and the border time or a break warns of it" {
  hillside = Hillside { cell_size: 10, east: 1.0, south: 0.0, unit_mm: 900, offset_mm: 0 }
  (strip, ends) = (hillside.terrain(21, 1, 100), [at(0, 0), at(20, 0)])
  times = contour.search(strip, ends[0])
  expect times.time_to(ends[1]) is none and times.border_time() == 0s
  expect not strip.breaks_in(ends).is_empty()
}
