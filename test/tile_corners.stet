// Searches small islands that lie where four tiles meet, so that the tiles often correct each
// other, some by just a millisecond and some before their earliest time. The times, and the count
// and contour at each of them, have to be those of the plain search on the island alone.
import random
import ../contour { Cell, Terrain, TravelTimes }
import ../terrain { Height }
import ../tiling { pitch }
import ./plain/comparison { Expected }

const bare_count = 1000
const covered_count = 500
const side = 9

// This puts an island's middle cell on the tiles' corner.
const offset = pitch - side / 2

fn moved(cell: Cell, distance: Int) -> Cell {
  Cell { column: cell.column + distance, row: cell.row + distance }
}

// A cell that's dropped for lack of room would show in the first search that doesn't fail.
fn search_with_least_queue(land: Terrain, start: Cell) -> TravelTimes {
  for queue_capacity in 0..8 * side * side {
    return contour.search(land, start, contour.max_limit, queue_capacity) catch :queue_full {
      continue
    }
  }

  panic("a queue with room for every step is large enough")
}

fn difference_on_island(seed: Int) -> Text? {
  var rng = random.new(seed)
  (relief, percent_wet) = (1 + rng.below(25), rng.below(40))
  start = Cell { column: rng.below(side), row: rng.below(side) }
  var island = Terrain(side, side, cell_size: 1, height_of: cell => {
    if cell != start and rng.below(100) < percent_wet { none } else { Height(rng.below(relief)) }
  })

  var land =
    Terrain(offset + side, offset + side, 1, cell => island.height_at(moved(cell, -offset)))
  if seed >= bare_count {
    // Where there's little cover, some of the four tiles have none.
    (rarity, spread) = (1 << rng.below(6), [2, 200, 9901][rng.below(3)])
    island.set_cover((_, _) => if rng.below(rarity) == 0 { 100 + rng.below(spread) } else { 100 })
    land.set_cover((cell, _) => island.slowness_at(moved(cell, -offset)) else panic("it's land"))
  }

  times = search_with_least_queue(land, moved(start, offset))
  expected = Expected(island, start, offset: offset)
  expected.difference(times, expected.ms.filter_map(ms => ms.map(n => n * 1ms)))
}

fn main() -> u8 {
  for seed in 0..bare_count + covered_count {
    if difference_on_island(seed) is some(difference) {
      Log.line("on island {seed}, {difference}")
      return 1
    }
  }

  0
}
