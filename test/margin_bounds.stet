// Works out README.md's tables of margins, prints their rows, and fails if README.md lacks one.
//
// A search is never slower than any one route, so a margin only has to cover a route of two kinds
// of step, one on each side of the straight walk. Each margin is the most that such a route could
// take, however its heights were rounded, over a fine grid of walks and hillsides. All lengths and
// heights here are in cells.
import io
import parallel

const percent_slopes = [0, 10, 30, 50, 70, 100]

// A row is for cells that are at least this many units of height across.
const units_across = [1000, 100, 50, 20, 10]

// A step takes at least 600 ms, and is rounded to a millisecond twice.
const for_rounded_times = 1.002

type Way = open_ground | path

data Move { x: Int, y: Int }

fn Move.length(self) -> F64 { F64(@x * @x + @y * @y).sqrt() }
fn Move.cross(self, other: Move) -> Int { @x * other.y - @y * other.x }

// How much the ground rises for each cell east and south.
data Hillside { east: F64, south: F64 }

fn Hillside.rise(self, move: Move) -> F64 { @east * F64(move.x) + @south * F64(move.y) }

// This is in units of the time for one cell at the walker's best speed.
fn time_for(length: F64, rise: F64) -> F64 { length * (3.5 * (rise / length + 0.05).abs()).exp() }

// Rounding gives each step of one kind one of two rises, which are a unit apart. This has the most
// that such steps could take on average, for each mean rise. It's convex, so a straight line
// between two of its entries is never too low, and it covers every smaller unit too.
data Stairs { step: Move, times: List<F64> }

const max_rise = 3.0
const entries_per_cell = 4000.0

fn Stairs.new(step: Move, unit: F64) -> Stairs {
  times = List.filled_by(whole(2.0 * max_rise * entries_per_cell), entry => {
    mean = F64(entry) / entries_per_cell - max_rise
    var most = 0.0
    for share in 0..=64 {
      higher = F64(share) / 64.0
      low = mean - higher * unit
      (lower_time, higher_time) =
        (time_for(step.length(), low), time_for(step.length(), low + unit))
      most = max(most, (1.0 - higher) * lower_time + higher * higher_time)
    }

    most
  })

  Stairs { step, times }
}

// The most that `count` steps could take, if rounding adds `extra` to their whole rise.
fn Stairs.time(self, hillside: Hillside, count: Int, extra: F64) -> F64 {
  if count == 0 { return 0.0 }
  place = (hillside.rise(@step) + extra / F64(count) + max_rise) * entries_per_cell
  entry = whole(place)
  F64(count) * (@times[entry] + (place - F64(entry)) * (@times[entry + 1] - @times[entry]))
}

fn whole(x: F64) -> Int { x.floor().to_int() else panic("it's finite") }

// By symmetry, walks between east and southeast stand for all. A longer one is less affected by how
// its ends were rounded, so it needs no more than these.
fn walks() -> List<Move> {
  List
    .filled_by(30 * 30, i => Move { x: i % 30, y: i / 30 })
    .filter(walk => walk.y <= walk.x and 20.0 <= walk.length() < 30.0)
}

// The most that a route of these two kinds of step could take, if rounding adds `extra` to the
// whole walk's rise.
fn route_time(
  way: Way,
  walk: Move,
  a: Stairs,
  b: Stairs,
  hillside: Hillside,
  unit: F64,
  extra: F64,
) -> F64 {
  (a_count, b_count) = (walk.cross(b.step), a.step.cross(walk))

  // On open ground the walker can take all of one kind first, and then only the two ends of that
  // run are rounded. A path mixes the kinds, so every step of one could be rounded the same way.
  (a_runs, b_runs) = if way == :path {
    (a_count, b_count)
  } else {
    (min(a_count, 1), min(b_count, 1))
  }

  (a_most, b_most) = (F64(a_runs) * unit, F64(b_runs) * unit)

  // The time is convex in the first kind's share of the rounding, so the worst is at one end.
  var most = 0.0
  for share in [max(-a_most, extra - b_most), min(a_most, extra + b_most)] {
    most = max(most, a.time(hillside, a_count, share) + b.time(hillside, b_count, extra - share))
  }

  most
}

// The time is convex in the slope across the walk, so the steepest hillside is the worst of those
// with the same slope along it. The margin then covers every gentler one.
fn hillsides_along(walk: Move, along: F64, slope: F64) -> [Hillside; 2] {
  (x, y) = (F64(walk.x) / walk.length(), F64(walk.y) / walk.length())
  across = (slope * slope - along * along).sqrt()
  [
    Hillside { east: along * x - across * y, south: along * y + across * x },
    Hillside { east: along * x + across * y, south: along * y - across * x },
  ]
}

fn margin(way: Way, slope: F64, unit: F64) -> F64 {
  (straight, diagonal) = (Stairs(Move { x: 1, y: 0 }, unit), Stairs(Move { x: 1, y: 1 }, unit))
  long = Stairs(Move { x: 2, y: 1 }, unit)
  var most = 0.0
  for walk in walks() {
    a = if way == :path or 2 * walk.y <= walk.x { straight } else { long }
    b = if way == :path or 2 * walk.y > walk.x { diagonal } else { long }
    length = walk.length()

    // The straight walk's slopes include a fall of one in twenty, where the ratio has a sharp peak.
    for four_hundredths in -400..=400 {
      seen = F64(four_hundredths) / 400.0
      straight_time = time_for(length, seen * length)
      for halves in -2..=2 {
        extra = F64(halves) * unit / 2.0

        // The straight walk may be timed by its ends' true heights, or by their rounded ones.
        for along in [seen, seen - extra / length] {
          if along.abs() > slope { continue }
          for hillside in hillsides_along(walk, along, slope) {
            most = max(most, route_time(way, walk, a, b, hillside, unit, extra) / straight_time)
          }
        }
      }
    }
  }

  most * for_rounded_times
}

// Rounding twice, to a tenth of a cell each time, can't make this step a cliff, or either of the
// short ones that a long step relies on.
fn is_sure(step: Move, hillside: Hillside) -> Bool {
  parts = [step, Move { x: step.x.sign(), y: step.y.sign() }, Move { x: step.x / 2, y: step.y / 2 }]
  parts.all(part => part.length() == 0.0 or hillside.rise(part).abs() + 0.2 <= part.length())
}

// Above a slope of 80%, a route's steps may be cliffs. A walk that's near them is steep and slow,
// so other steps do well against it. This is the worst ratio there, with each rise a whole unit
// out.
fn margin_around_cliffs(hillside: Hillside) -> F64 {
  steps = List
    .filled_by(25, i => Move { x: i % 5 - 2, y: i / 5 - 2 })
    .filter(step => step.x.gcd(step.y) == 1 and is_sure(step, hillside))

  var most = 0.0
  for walk in walks() {
    short = if 2 * walk.y <= walk.x { Move { x: 1, y: 0 } } else { Move { x: 1, y: 1 } }
    if steps.has(short) and steps.has(Move { x: 2, y: 1 }) { continue }
    var least = F64.infinity()
    for a in steps {
      for b in steps {
        (a_count, b_count) = (walk.cross(b), a.cross(walk))
        if a.cross(b) != 1 or a_count < 0 or b_count < 0 { continue }
        (a_time, b_time) =
          (time_for(a.length(), hillside.rise(a)), time_for(b.length(), hillside.rise(b)))
        least = min(least, F64(a_count) * a_time + F64(b_count) * b_time)
      }
    }

    most = max(most, least / time_for(walk.length(), hillside.rise(walk)))
  }

  // That was for the true heights, and a time grows by at most exp(3.5 * d) if its slope is out by
  // d. Rounding puts a rise out by up to a unit, which is at most a tenth of a cell. That's spread
  // over one cell or more in each of the route's steps, and over twenty or more in the straight
  // walk, which may be timed by its rounded ends.
  (step_error, walk_error) = (0.1 / 1.0, 0.1 / 20.0)
  most * (3.5 * (step_error + walk_error)).exp() * for_rounded_times
}

fn table_row(way: Way, units: Int) -> Text {
  margins = parallel.map(percent_slopes, percent => {
    // Level ground is rounded to level ground.
    unit = if percent == 0 { 0.0 } else { 1.0 / F64(units) }
    (100.0 * margin(way, F64(percent) / 100.0, unit)).ceil() / 100.0
  })

  "| 1/{units} | {margins.map(ratio => ratio.to_fixed(2)).join(" | ")} |"
}

fn main() -> u8 {
  readme = io.read("README.md").utf8_lossy()
  var is_right = true
  for way in Way.all {
    rows = units_across.map(units => table_row(way, units)).join("\n")
    Console.print("{way.name}:\n{rows}")
    is_right = is_right and readme.contains(rows)
  }

  around_cliffs = parallel.filled_by(5 * 360, i => {
    (slope, facing) = (0.8 + 0.05 * F64(i / 360), F64(i % 360).to_radians())
    margin_around_cliffs(Hillside { east: slope * facing.cos(), south: slope * facing.sin() })
  })

  worst = around_cliffs.max_by(ratio => ratio) else panic("some hillsides were tried")
  Console.print("around cliffs: {worst.to_fixed(2)}")
  if not is_right or worst > margin(:open_ground, 1.0, 0.0) {
    Log.line(
      "README.md should have those rows, and its last column should cover going around cliffs"
    )
    return 1
  }

  0
}
