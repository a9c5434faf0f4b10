// How long a step takes, by Tobler's hiking function. A walker is fastest, at 6 km/h, on a gentle
// slope down, and makes about 5 km/h on the level.

// Returns the milliseconds for a step that goes `run` decimeters across the map and `rise` up, or
// none if it's steeper than 45 degrees, up or down, which is a cliff.
pub fn step_ms(run: F64, rise: Int) -> Int? {
  require run > 0.0

  slope = F64(rise) / run
  if slope.abs() > 1.0 { return none }

  // At 6 km/h, a decimeter takes 60 ms.
  ms = 60.0 * run * (3.5 * (slope + 0.05).abs()).exp()
  ms.round().to_int() else panic("a step is under three cells long")
}

// The sum of four slownesses. A short step has only two cells, so it counts each twice.
pub type SumOfFour = u32 where 400 <= it <= 40_000

// `bare` times the mean slowness over 100, with a half going up.
pub spec fn slowed_ms(bare: u32, sum_of_four: Int) -> Int {
  opaque

  // Cover never hastens a step, so it never opens one that's impassable.
  claim if sum_of_four >= 400 { bare <= result <= impassable }
  claim if sum_of_four == 400 { result == bare }

  min((2 * bare * sum_of_four + 400) / 800, impassable)
}

pub proof fn quicker_ground_is_never_slower(bare: u32, quick: Int, slow: Int) {
  require 400 <= quick <= slow
  claim slowed_ms(bare, quick) <= slowed_ms(bare, slow)
}

// Returns the time of a step that takes `bare` with no cover, to the nearest millisecond. One
// that's too long to keep is past any search's limit, so it may as well be impassable.
pub inline fn slowed(bare: u32, slowness: SumOfFour) -> u32 {
  claim result == slowed_ms(bare, slowness)

  // Dividing first keeps both divisions in 32 bits, where they can be done side by side.
  (whole, rest) = (bare / 400, bare % 400)
  ms = u64(whole) * u64(slowness) + u64((rest * slowness + 200) / 400)
  u32(min(ms, u64(impassable)))
}

// The times of all the steps of one length, so that a search needn't work any out.
pub type StepTable { pub readonly max_rise: Int, ms_by_rise: List<u32> }
  claim @max_rise >= 0
    and @ms_by_rise.size == 2 * @max_rise + 2
    and @ms_by_rise.last() == impassable

pub spec fn StepTable.ms_for(self, rise: Int) -> u32 {
  opaque

  if -@max_rise <= rise <= @max_rise { @ms_by_rise[rise + @max_rise] } else { impassable }
}

// This is later than any search's limit, so a search needs no separate test for a cliff.
pub const impassable = u32.max_value()

pub fn StepTable.new(run: F64) -> StepTable {
  max_rise = run.floor().to_int() else panic("a step is under three cells long")

  var ms_by_rise = List.filled_by(2 * max_rise + 1, i => {
    u32(step_ms(run, i - max_rise) else panic("no rise up to max_rise is a cliff"))
  })

  // The last item is a cliff, and stands for all the others.
  ms_by_rise.push(impassable)
  StepTable { max_rise, ms_by_rise }
}

pub inline fn StepTable.ms(self, rise: Int) -> u32 {
  claim result == @ms_for(rise)

  // A drop that's off the table wraps to a huge index, so one `min` catches both kinds of cliff.
  @ms_by_rise[min(u64.wrap(rise + @max_rise), u64(@ms_by_rise.size - 1))]
}

// A step with this rise is no steeper than 45 degrees.
pub inline fn StepTable.allows(self, rise: Int) -> Bool { -@max_rise <= rise <= @max_rise }

pub fn StepTable.quickest_ms(self) -> u32 { @ms_by_rise.min() else panic("a table is never empty") }
