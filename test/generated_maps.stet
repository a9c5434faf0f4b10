// Searches generated maps of up to nine tiles, bare or with cover and paths, on real threads, and
// compares every time, count, contour and border time with the plain search's.
import random
import ../contour { Cell, Terrain }
import ../terrain { Height }
import ../tiling { pitch }
import ./plain/comparison { Expected }

const bare_count = 60
const covered_count = 40

fn one_of(choices: [Int], edit rng: random.Rng) -> Int { choices[rng.below(choices.size)] }

// With the largest cells, a tilted map has tiles that are too tall for levels.
fn difference_on_map(seed: Int) -> Text? {
  var rng = random.new(seed)
  (columns, rows) = (any_length(edit rng), any_length(edit rng))
  cell_size = one_of([1, 10, 30, 1000], edit rng)
  relief = cell_size * one_of([0, 1, 5, 9], edit rng)
  tilt = one_of([0, min(cell_size, 140)], edit rng)
  percent_wet = one_of([0, 5, 35], edit rng)
  start = Cell { column: rng.below(columns), row: rng.below(rows) }
  var land = Terrain(columns, rows, cell_size, cell => {
    if cell != start and rng.below(100) < percent_wet { return none }
    Height(tilt * cell.column + rng.between(-relief, relief))
  })

  if seed >= bare_count { overgrow(edit land, start, edit rng) }
  limit = if rng.below(2) == 0 { contour.max_limit } else { rng.below(900) * cell_size * 1s }
  earlier = [limit / 2, cell_size * 1m].filter(time => time <= limit)
  Expected(land, start, limit).difference(contour.search(land, start, limit), earlier)
}

// The cover may stop short of the map's east and south, so that some tiles have none.
fn overgrow(edit land: Terrain, start: Cell, edit rng: random.Rng) {
  (least, spread) = (one_of([100, 9000], edit rng), one_of([1, 30, 1000], edit rng))
  (columns, rows) = (any_length(edit rng), any_length(edit rng))
  land.set_cover((cell, _) => {
    if cell.column < columns and cell.row < rows { least + rng.below(spread + 1) } else { 100 }
  })

  for _ in 0..rng.below(4) {
    points = List.filled_by(rng.below(30), _ => Cell {
      column: rng.between(-20, land.columns + 20),
      row: rng.between(-20, land.rows + 20),
    })

    _ = land.lay_path([start] + points, 100 + rng.below(50))
  }
}

// Half of these end on one of the lines between tiles, or just to either side of those.
fn any_length(edit rng: random.Rng) -> Size {
  if rng.below(2) == 0 {
    1 + rng.below(3 * pitch)
  } else {
    pitch * (1 + rng.below(2)) + rng.below(4)
  }
}

fn main() -> u8 {
  for seed in 0..bare_count + covered_count {
    if difference_on_map(seed) is some(difference) {
      Log.line("on map {seed}, {difference}")
      return 1
    }
  }

  0
}
