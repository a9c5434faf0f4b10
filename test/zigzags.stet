// Covers twenty million cells where level paths zigzag across every line between tiles, so that
// each crossing corrects a neighbor. The work is counted, since a clock would depend on the
// machine.
import random
import ../contour { Cell, Terrain }
import ../terrain { Height }
import ../tiling { pitch }
import ./plain/plain_search

type Ground = steep | rough | gentle

// A path swings `swing` cells to each side of the two lines that tiles share.
fn zigzags(side: Size, ground: Ground, swing: Int) -> Terrain {
  var rng = random.new(1)
  Terrain(side, side, cell_size: 1, height_of: cell => {
    (x, y) = (from_line(cell.column), from_line(cell.row))
    if x == wave(cell.row, swing) or y == wave(cell.column, swing) { return 0 }

    // Every step on this pattern is at 45 degrees, or is a cliff.
    steep = [0, 10, -10, 20][cell.column % 2 + 2 * (cell.row % 2)]
    Height(match ground {
      :steep => steep
      :rough => rng.below(20) - 10
      :gentle => if [x, y].any(n => -swing - 3 < n < swing + 4) { steep } else { steep / 10 }
    })
  })
}

fn from_line(position: Int) -> Int { (position + pitch / 2) % pitch - pitch / 2 }

fn wave(position: Int, swing: Int) -> Int {
  width = 2 * swing + 1
  (position % (2 * width) - width).abs() - swing
}

fn main() -> u8 {
  start = Cell { column: 1, row: 0 }
  for (ground, swing) in [(Ground.steep, 2), (Ground.rough, 1), (Ground.gentle, 2)] {
    land = zigzags(4500, ground, swing)
    began = Clock.monotonic()
    times = contour.search(land, start)
    reached = times.count_within(contour.max_limit)
    Console.print(
      "{ground}: {times.visits} visits to {reached} cells in {Clock.monotonic() - began}"
    )
    if not 20_000_000 < reached <= times.visits <= reached + reached / 4 {
      Log.line("the map should be covered with at most five visits for every four cells")
      return 1
    }

    small = zigzags(3 * pitch, ground, swing)
    (found, plain_ms) = (contour.search(small, start), plain_search.travel_ms(small, start))
    if plain_search.first_difference(small, plain_ms, found.limit, cell => found.time_to(cell))
        is some(cell) {
      Log.line("the times differ at column {cell.column}, row {cell.row}")
      return 1
    }
  }

  0
}
