// A walker was last seen three hours ago, above a lake in a made-up range that's 45 km square. This
// prints how much ground there is to search, and a map of it.
import contour { Cell, Terrain, TravelTimes }
import contour/mountains
import contour/terrain { CellSize }

const hours_missing = 3

// These are in meters.
const range_side = 45_000
const last_seen_east = 25_500
const last_seen_south = 30_000
const map_side = 16_000

// A character is about twice as tall as it's wide.
const map_columns = 72
const map_rows = 36

fn main() { print_report(cell_size: 10) }

fn print_report(cell_size: CellSize) {
  land = mountains.generate(range_side / cell_size, range_side / cell_size, cell_size, seed: 1)
  start = Cell { column: last_seen_east / cell_size, row: last_seen_south / cell_size }
  times = contour.search(land, start, limit: hours_missing * 1h)

  for hours in 1..=hours_missing {
    square_km = F64(times.count_within(hours * 1h) * cell_size * cell_size) / 1e6
    Console.print("Within {hours} h: {square_km.to_fixed(1)} square km")
  }

  Console.print("\nX last seen, # first hour, + second, . third, ~ water, ^ ground above 1,800 m")
  span = map_side / cell_size
  for y in 0..map_rows {
    row = start.row + (y - map_rows / 2) * span / map_rows
    var line = ""
    for x in 0..map_columns {
      column = start.column + (x - map_columns / 2) * span / map_columns
      line.add(symbol(land, times, Cell { column, row }))
    }

    Console.print(line.trim_end())
  }
}

fn symbol(land: Terrain, times: TravelTimes, cell: Cell) -> Str {
  height = land.height_at(cell) else return "~"
  time = times.time_to(cell) else return if height > 18_000 { "^" } else { " " }
  if time == 0s { "X" } else if time <= 1h { "#" } else if time <= 2h { "+" } else { "." }
}
