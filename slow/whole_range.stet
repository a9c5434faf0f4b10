// Covers a range of twenty million cells, compares every height and time with the plain versions',
// and prints how long each search took. That takes about a minute, so it's run by hand:
//
//     stet build slow/whole_range.stet -o tmp/whole_range && tmp/whole_range
import ../contour { Cell }
import ../mountains
import ../test/plain/plain_mountains
import ../test/plain/comparison { Expected }

const side = 4500

// This is generous, since other tests may be running on the same machine.
const time_allowed = 20s

fn main() -> u8 {
  land = mountains.generate(side, side, cell_size: 10, seed: 1)
  for row in 0..side {
    for column in 0..side {
      cell = Cell { column, row }
      if land.height_at(cell) != plain_mountains.height_at(cell, cell_size: 10, seed: 1) {
        Log.line("the heights differ at column {column}, row {row}")
        return 1
      }
    }
  }

  start = Cell { column: side / 2, row: side / 2 }

  began = Clock.monotonic()
  times = contour.search(land, start)
  elapsed = Clock.monotonic() - began
  reached = times.count_within(contour.max_limit)
  Console.print("radix heap: {reached} of {side * side} cells in {elapsed}")

  plain_began = Clock.monotonic()
  expected = Expected(land, start)
  Console.print("plain search on a binary heap: {Clock.monotonic() - plain_began}")

  if expected.difference(times, [1h, 3h, 10h]) is some(difference) {
    Log.line("{difference}")
    return 1
  }

  if reached < 19_000_000 or elapsed > time_allowed {
    Log.line("most of the range should be covered within {time_allowed}")
    return 1
  }

  0
}
