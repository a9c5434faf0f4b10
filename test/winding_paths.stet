// Covers twenty million cells where quick paths run through the slowest ground there is, with the
// default queue. A smaller map of each kind is compared with the plain search.
import random
import ../contour { Cell, Terrain }
import ../mountains
import ../terrain { Height }
import ../tiling { pitch }
import ./plain/plain_search

const side = 4500

// This is generous, since other tests may be running on the same machine.
const time_allowed = 20s

// A comb has the largest front, since most of the map is beside a path that's walked at once.
// Zigzags take the most rounds, since they keep crossing the lines between tiles, and their ribs
// leave many cells waiting all the while.
type Layout = comb | serpent | ribbed_zigzags

fn Layout.has(self, cell: Cell) -> Bool {
  match self {
    :comb => cell.column == 0 or cell.row % 5 == 0
    :serpent => cell.row % 6 == 0 or cell.column % 300 == 299 * (cell.row / 6 % 2)
    :ribbed_zigzags => {
      (x, y) = (from_line(cell.column), from_line(cell.row))
      x == wave(cell.row) or y == wave(cell.column) or (cell.row % 6 == 0 and not -12 < x < -3)
    }
  }
}

fn from_line(position: Int) -> Int { (position + pitch / 2) % pitch - pitch / 2 }
fn wave(position: Int) -> Int { (position % 10 - 5).abs() - 2 }

// The paths are level, and every step beside them is at 45 degrees, or is a cliff.
fn laid_out(layout: Layout, length: Size) -> Terrain {
  var land = Terrain(length, length, cell_size: 1, height_of: cell => {
    if layout.has(cell) {
      0
    } else {
      Height([0, 10, -10, 20][cell.column % 2 + 2 * (cell.row % 2)])
    }
  })

  land.set_cover((cell, _) => if layout.has(cell) { 100 } else { 10_000 })
  land
}

fn is_covered_quickly(name: Str, land: Terrain, start: Cell) -> Bool {
  began = Clock.monotonic()
  times = contour.search(land, start)
  elapsed = Clock.monotonic() - began
  reached = times.count_within(contour.max_limit)
  Console.print("{name}: {times.visits} visits to {reached} cells in {elapsed}")
  19_000_000 < reached <= times.visits <= reached + reached / 4 and elapsed < time_allowed
}

// Each path has about 300 cells on the map, and one in ten starts a million columns off it.
fn time_to_lay_paths(edit land: Terrain) -> Duration {
  var rng = random.new(1), began = Clock.monotonic()
  for path in 0..1000 {
    var at = Cell { column: rng.below(side), row: rng.below(side) }, points = List<Cell>()
    if path % 10 == 0 {
      at.column = 0
      points.push(Cell { ..at, column: -1_000_000 })
    }

    for _ in 0..10 {
      points.push(at)
      at = Cell { column: at.column + rng.between(-50, 50), row: at.row + rng.between(-50, 50) }
    }

    _ = land.lay_path(points, 100)
  }

  Clock.monotonic() - began
}

fn main() -> u8 {
  var range = mountains.generate(side, side, cell_size: 10, seed: 1)
  middle = Cell { column: side / 2, row: side / 2 }
  if not is_covered_quickly("bare range", range, middle) {
    Log.line("the range should be covered in {time_allowed} before it has any cover")
    return 1
  }

  range.set_cover((_, _) => 10_000)
  laying = time_to_lay_paths(edit range)
  Console.print("a thousand paths in {laying}")
  if laying >= 1s or not is_covered_quickly("range", range, middle) {
    Log.line("the paths should be laid in a second, and the range covered in {time_allowed}")
    return 1
  }

  start = Cell { column: 1, row: 0 }
  for layout in Layout.all {
    if not is_covered_quickly(layout.name, laid_out(layout, side), start) {
      Log.line("the map should be covered in {time_allowed}, with five visits for every four cells")
      return 1
    }

    small = laid_out(layout, 3 * pitch)
    (found, plain_ms) = (contour.search(small, start), plain_search.travel_ms(small, start))
    if plain_search.first_difference(small, plain_ms, found.limit, cell => found.time_to(cell))
        is some(cell) {
      Log.line("the times differ at column {cell.column}, row {cell.row}")
      return 1
    }
  }

  0
}
