// Covers twenty million cells where quick paths run through the slowest ground there is, with the
// default queue. A smaller map of each kind is compared with the plain search.
import random
import ../contour { Cell, Terrain }
import ../mountains
import ../terrain { Height }
import ../tiling { pitch }
import ./patterns { from_line, is_on_zigzag, steep_height }
import ./plain/comparison { Expected }

const side = 4500

// This is generous, since other tests may be running on the same machine.
const time_allowed = 20s

// A comb has the largest front, since most of the map is beside a path that's walked at once.
// Zigzags take the most rounds, since they keep crossing the lines between tiles, and their ribs
// leave many cells waiting all the while.
type Layout = comb | serpent | ribbed_zigzags

fn Layout.has(self, cell: Cell) -> Bool {
  match self {
    :comb => cell.column == 0 or cell.row % 5 == 0
    :serpent => cell.row % 6 == 0 or cell.column % 300 == 299 * (cell.row / 6 % 2)
    :ribbed_zigzags =>
      is_on_zigzag(cell, swing: 2) or (cell.row % 6 == 0 and not -12 < from_line(cell.column) < -3)
  }
}

// The paths are level, and every step beside them is at 45 degrees, or is a cliff.
fn laid_out(layout: Layout, length: Size) -> Terrain {
  var land = Terrain(length, length, cell_size: 1, height_of: cell => {
    if layout.has(cell) { 0 } else { steep_height(cell) }
  })

  land.set_cover((cell, _) => if layout.has(cell) { 100 } else { 10_000 })
  land
}

fn is_covered_quickly(name: Str, land: Terrain, start: Cell) -> Bool {
  began = Clock.monotonic()
  times = contour.search(land, start)
  elapsed = Clock.monotonic() - began
  reached = times.count_within(contour.max_limit)
  Console.print("{name}: {times.visits} visits to {reached} cells in {elapsed}")
  19_000_000 < reached <= times.visits <= reached + reached / 4 and elapsed < time_allowed
}

// Each path has about 300 cells on the map, and one in ten starts a million columns off it.
fn time_to_lay_paths(edit land: Terrain) -> Duration {
  var rng = random.new(1), began = Clock.monotonic()
  for path in 0..1000 {
    var at = Cell { column: rng.below(side), row: rng.below(side) }, points = List<Cell>()
    if path % 10 == 0 {
      at.column = 0
      points.push(Cell { ..at, column: -1_000_000 })
    }

    for _ in 0..10 {
      points.push(at)
      at = Cell { column: at.column + rng.between(-50, 50), row: at.row + rng.between(-50, 50) }
    }

    _ = land.lay_path(points, 100)
  }

  Clock.monotonic() - began
}

fn main() -> u8 {
  var range = mountains.generate(side, side, cell_size: 10, seed: 1)
  middle = Cell { column: side / 2, row: side / 2 }
  if not is_covered_quickly("bare range", range, middle) {
    Log.line("the range should be covered in {time_allowed} before it has any cover")
    return 1
  }

  range.set_cover((_, _) => 10_000)
  laying = time_to_lay_paths(edit range)
  Console.print("a thousand paths in {laying}")
  if laying >= 1s or not is_covered_quickly("range", range, middle) {
    Log.line("the paths should be laid in a second, and the range covered in {time_allowed}")
    return 1
  }

  start = Cell { column: 1, row: 0 }
  for layout in Layout.all {
    if not is_covered_quickly(layout.name, laid_out(layout, side), start) {
      Log.line("the map should be covered in {time_allowed}, with five visits for every four cells")
      return 1
    }

    small = laid_out(layout, 3 * pitch)
    if Expected(small, start).difference(contour.search(small, start)) is some(difference) {
      Log.line("{difference}")
      return 1
    }
  }

  0
}
