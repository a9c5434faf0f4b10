// Asks for the border time on maps of twenty million cells. It has to be the earliest that
// `time_to` gives in the border, and to cost less than the contour at three hours.
import ../contour { Cell, Terrain, TravelTimes }
import ../mountains

const side = 4500
const tries = 50

fn earliest_in_border(times: TravelTimes) -> Duration? {
  var found = List<Duration>()
  for row in 0..times.rows {
    for column in 0..times.columns {
      if 2 <= column < times.columns - 2 and 2 <= row < times.rows - 2 { continue }
      if times.time_to(Cell { column, row }) is some(time) { found.push(time) }
    }
  }

  found.min()
}

// The quickest of many tries is compared, since other tests may be running on the same machine.
fn is_right_and_cheap(name: Str, times: TravelTimes) -> Bool {
  expected = earliest_in_border(times)
  var asking = 1h, drawing = 1h
  for _ in 0..tries {
    began = Clock.monotonic()
    if times.border_time() != expected { return false }
    asked = Clock.monotonic()
    if times.contour(3h).is_empty() { return false }
    drawing = min(drawing, Clock.monotonic() - asked)
    asking = min(asking, asked - began)
  }

  Console.print("{name}: {asking.micros()} us to ask, and {drawing.micros()} us for a contour")
  asking < drawing
}

fn main() -> u8 {
  for (name, land) in [
    ("range", mountains.generate(side, side, cell_size: 10, seed: 1)),
    ("plain", Terrain(side, side, 10, _ => 0)),
    ("strip", Terrain(5, side * side / 5, 1, _ => 0)),
  ] {
    middle = Cell { column: land.columns / 2, row: land.rows / 2 }
    for limit in [3h, contour.max_limit] {
      if not is_right_and_cheap("{name} within {limit}", contour.search(land, middle, limit)) {
        Log.line("the border time should be right, and cost less than a contour")
        return 1
      }
    }
  }

  0
}
