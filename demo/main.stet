// A walker was last seen three hours ago, above a lake in a made-up range that's 45 km square. It
// has forest in its valleys and rough ground above them, and one path. This prints how much ground
// there is to search, and a map of it.
import contour { Cell, Terrain, TravelTimes }
import contour/mountains
import contour/terrain { CellSize }

const hours_missing = 3

// These are in meters.
const range_side = 45_000
const last_seen_east = 25_500
const last_seen_south = 30_000
const map_side = 12_000
const tree_line = 900

// The path's points, in meters east and south of where the walker was last seen.
const path_points = [
  (-9000, -2500),
  (-2500, -1500),
  (0, 0),
  (1500, 1200),
  (700, 2800),
  (1500, 9000),
]

const forest = 250
const rough_ground = 150
const footpath = 100

// A character is about twice as tall as it's wide.
const map_columns = 72
const map_rows = 36

fn main() { print_report(cell_size: 10) }

fn print_report(cell_size: CellSize) {
  var land = mountains.generate(range_side / cell_size, range_side / cell_size, cell_size, seed: 1)
  start = Cell { column: last_seen_east / cell_size, row: last_seen_south / cell_size }
  land.set_cover((_, height) => if height < 10 * tree_line { forest } else { rough_ground })
  points = path_points.map(((east, south)) => Cell {
    column: start.column + east / cell_size,
    row: start.row + south / cell_size,
  })

  water = land.lay_path(points, footpath)
  times = contour.search(land, start, limit: hours_missing * 1h)

  for hours in 1..=hours_missing {
    square_km = F64(times.count_within(hours * 1h) * cell_size * cell_size) / 1e6
    Console.print("Within {hours} h: {square_km.to_fixed(1)} square km")
  }

  if water.first() is some(cell) {
    Console.print("The path needs a bridge at column {cell.column}, row {cell.row}")
  }

  Console.print("\nX last seen, # first hour, + second, . third, o path, ~ water")
  Console.print("Out of reach: t forest, ^ ground above 1,800 m")
  span = map_side / cell_size
  (width, height) = (span.ceil_div(map_columns), span.ceil_div(map_rows))
  for y in 0..map_rows {
    row = start.row + (y - map_rows / 2) * span / map_rows
    var line = ""
    for x in 0..map_columns {
      cell = Cell { column: start.column + (x - map_columns / 2) * span / map_columns, row }
      is_path = cell != start and has_path(land, cell, width, height)
      line.add(if is_path { "o" } else { symbol(land, times, cell) })
    }

    Console.print(line.trim_end())
  }
}

// A path is one cell wide, so it's looked for in all the cells that a character stands for.
fn has_path(land: Terrain, corner: Cell, width: Int, height: Int) -> Bool {
  for row in corner.row..corner.row + height {
    for column in corner.column..corner.column + width {
      if land.slowness_at(Cell { column, row }) == footpath { return true }
    }
  }

  false
}

fn symbol(land: Terrain, times: TravelTimes, cell: Cell) -> Str {
  height = land.height_at(cell) else return "~"
  time = times.time_to(cell) else {
    return if land.slowness_at(cell) == forest { "t" } else if height > 18_000 { "^" } else { " " }
  }

  if time == 0s { "X" } else if time <= 1h { "#" } else if time <= 2h { "+" } else { "." }
}
