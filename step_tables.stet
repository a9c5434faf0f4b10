// The times of all the steps that a search can take on one grid.

import ./walking { StepTable, impassable }

// `by_level` has the steps of the three tables again, with room for every difference of two levels,
// so that a lookup needs no test for a cliff. Their bits are inverted, which makes a cliff 0. It's
// only worth making for a map of several tiles, and is otherwise empty.
pub type Steps {
  pub readonly straight: StepTable,
  pub readonly diagonal: StepTable,
  pub readonly long: StepTable,
  pub readonly by_level: List<u32>,
}
  claim @by_level.size == 0
    or (@by_level.size == by_level_size
      and inverts(@by_level[..to_diagonal], @straight)
      and inverts(@by_level[to_diagonal..to_long], @diagonal)
      and inverts(@by_level[to_long..], @long))

pub spec fn inverts(by_level: [u32], steps: StepTable) -> Bool {
  every i, inverted in by_level { inverted == impassable - steps.ms_for(i - no_rise) }
}

const level_count = 1 << 16
pub const no_rise = level_count  // This is where `by_level` has a straight step on the level.
pub const to_diagonal = 2 * level_count
pub const to_long = 2 * to_diagonal
pub const by_level_size = 3 * to_diagonal

pub fn Steps.new(cell_size: Int, is_large_map: Bool) -> Steps {
  side = 10.0 * F64(cell_size)
  (straight, diagonal) = (StepTable(side), StepTable(side * 2.0.sqrt()))
  long = StepTable(side * 5.0.sqrt())
  var by_level = List<u32>()
  if is_large_map {
    by_level = List.filled(by_level_size, ~impassable)
    invert(edit by_level[..to_diagonal], straight)
    invert(edit by_level[to_diagonal..to_long], diagonal)
    invert(edit by_level[to_long..], long)
  }

  Steps { straight, diagonal, long, by_level }
}

fn invert(edit by_level: [u32], steps: StepTable) {
  proved require every inverted in by_level { inverted == 0 }
  claim inverts(by_level, steps)

  for rise in -steps.max_rise..steps.max_rise + 1 { by_level[no_rise + rise] = ~steps.ms(rise) }
}

// A long step is never the quickest.
pub fn Steps.quickest_ms(self) -> u32 { min(@straight.quickest_ms(), @diagonal.quickest_ms()) }
