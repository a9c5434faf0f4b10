// Covers twenty million cells where level paths zigzag across every line between tiles, so that
// each crossing corrects a neighbor. The work is counted, since a clock would depend on the
// machine.
import random
import ../contour { Cell, Terrain }
import ../terrain { Height }
import ../tiling { pitch }
import ./patterns { from_line, is_on_zigzag, steep_height }
import ./plain/comparison { Expected }

type Ground = steep | rough | gentle

fn zigzags(side: Size, ground: Ground, swing: Int) -> Terrain {
  var rng = random.new(1)
  Terrain(side, side, cell_size: 1, height_of: cell => {
    if is_on_zigzag(cell, swing) { return 0 }
    (x, y, steep) = (from_line(cell.column), from_line(cell.row), Int(steep_height(cell)))
    Height(match ground {
      :steep => steep
      :rough => rng.below(20) - 10
      :gentle => if [x, y].any(n => -swing - 3 < n < swing + 4) { steep } else { steep / 10 }
    })
  })
}

fn main() -> u8 {
  start = Cell { column: 1, row: 0 }
  for (ground, swing) in [(Ground.steep, 2), (Ground.rough, 1), (Ground.gentle, 2)] {
    land = zigzags(4500, ground, swing)
    began = Clock.monotonic()
    times = contour.search(land, start)
    reached = times.count_within(contour.max_limit)
    Console.print(
      "{ground}: {times.visits} visits to {reached} cells in {Clock.monotonic() - began}"
    )
    if not 20_000_000 < reached <= times.visits <= reached + reached / 4 {
      Log.line("the map should be covered with at most five visits for every four cells")
      return 1
    }

    small = zigzags(3 * pitch, ground, swing)
    if Expected(small, start).difference(contour.search(small, start)) is some(difference) {
      Log.line("{difference}")
      return 1
    }
  }

  0
}
