// Covers a range of twenty million cells that has forest, bog and paths, and compares every time
// with the plain search's. That takes about a minute, so it's run by hand:
//
//     stet build slow/covered_range.stet -o tmp/covered_range && tmp/covered_range
import random
import ../contour { Cell }
import ../mountains
import ../test/plain/comparison { Expected }

const side = 4500

fn main() -> u8 {
  var land = mountains.generate(side, side, cell_size: 10, seed: 1), rng = random.new(1)
  land.set_cover((_, height) => {
    if height < 5000 { 10_000 } else if height < 9000 { 200 + rng.below(200) } else { 100 }
  })

  for _ in 0..200 {
    points = List.filled_by(3, _ => Cell { column: rng.below(side), row: rng.below(side) })
    _ = land.lay_path(points, 100 + rng.below(30))
  }

  start = Cell { column: side / 2, row: side / 2 }
  times = contour.search(land, start)
  if Expected(land, start).difference(times, [3h, 10h]) is some(difference) {
    Log.line("{difference}")
    return 1
  }

  Console.print("all {times.count_within(contour.max_limit)} times match")
  0
}
