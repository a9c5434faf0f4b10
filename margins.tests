// Checks README.md's margins against searches on even slopes whose heights have been rounded.
import ./contour { Cell, Terrain }
import ./terrain { CellSize, Height }

fn at(column: Int, row: Int) -> Cell { Cell { column, row } }

type Way = open_ground | path

// README.md's margin. A slope that isn't listed gets the next steeper one's.
fn margin(way: Way, percent_slope: F64, _cell_size: CellSize, _unit_mm: Int) -> F64 {
  listed: List<(F64, F64)> = match way {
    :open_ground => [
      (0.0, 1.03),
      (10.0, 1.11),
      (30.0, 1.31),
      (50.0, 1.54),
      (70.0, 1.81),
      (100.0, 2.3),
    ]
    :path => [(0.0, 1.09), (30.0, 1.61), (70.0, 2.76)]
  }

  listed.first_where(((slope, _)) => slope >= percent_slope)?.1 else F64.infinity()
}

// The milliseconds for a straight walk with no cover, which rises by this many decimeters.
fn straight_ms(land: Terrain, from: Cell, to: Cell, rise: F64) -> F64 {
  (east, south) = (to.column - from.column, to.row - from.row)
  run = F64(10 * land.cell_size) * F64(east * east + south * south).sqrt()
  60.0 * run * (3.5 * (rise / run + 0.05).abs()).exp()
}

fn rounded_rise(land: Terrain, from: Cell, to: Cell) -> F64 {
  (start, end) =
    (land.height_at(from) else panic("it's land"), land.height_at(to) else panic("it's land"))
  F64(end - start)
}

// Expects these times of the search and of a straight walk, and returns their ratio.
fn detour(land: Terrain, from: Cell, to: Cell, time: Duration, straight: Duration) -> F64 {
  expect contour.search(land, from).time_to(to) == time
  expect straight_ms(land, from, to, rounded_rise(land, from, to)).round() == F64(straight.ms())
  time.float_seconds() / straight.float_seconds()
}

test "the margins hold on heights in whole meters" {
  set_time_limit(120s)
  land =
    Terrain(301, 1201, 10, cell => Height(10 * ((900 * cell.column + 436 * cell.row + 500) / 1000)))
  expect detour(land, at(150, 1200), at(70, 0), 8_526_240ms, 7_229_291ms)
    <= margin(:open_ground, 10.0, 10, 1000)
}

test "the margins hold on cells of 1 meter" {
  set_time_limit(120s)
  steeper =
    Terrain(1001, 3001, 1, cell => Height((900 * cell.column + 436 * cell.row + 500) / 1000))
  expect detour(steeper, at(500, 3000), at(300, 0), 2_132_400ms, 1_807_218ms)
    <= margin(:open_ground, 10.0, 1, 100)

  gentler = Terrain(6001, 101, 1, cell => Height(-(cell.column / 2)))
  expect detour(gentler, at(0, 50), at(6000, 50), 4_101_000ms, 3_600_000ms)
    <= margin(:open_ground, 5.0, 1, 100)
}

test "the margins for a path hold on small cells" {
  (cell_size, rows, (a, b), percent_slope, end_row, time, straight) = each(
    (1, 61, (624, -2934), 30.0, 21, 68_475ms, 39_812ms),
    (2, 21, (-2770, 5322), 30.0, 20, 126_720ms, 76_579ms),
    (2, 28, (-6680, 12_303), 70.0, 27, 223_673ms, 79_630ms),
    (10, 28, (-16_558, 25_016), 30.0, 27, 641_120ms, 397_082ms),
  )

  var land = Terrain(61, rows, cell_size, cell => {
    Height((a * cell.column + b * cell.row + 500).floor_div(1000))
  })

  land.set_cover((_, _) => 10_000)
  _ = land.lay_path([at(0, 0), at(60, end_row)], 100)
  expect detour(land, at(0, 0), at(60, end_row), time, straight)
    <= margin(:path, percent_slope, cell_size, 100)
}
