// Works out the steps from a batch of cells, and keeps those that beat the best time known for the
// cell that they lead to. Each of those is an *offer*.
//
// ground.stet says what a step is. This file chooses between two ways of trying the steps, which
// are in offers_singly.stet and offers_side_by_side.stet.

import ./chunk_slots { Entry }
import ./cover { Packed }
import ./ground { Ground, long_sum, short_sum }
import ./step_tables { Steps, by_level_size, no_rise, to_diagonal, to_long }
import ./tile_heights { TileHeights, are_levels, max_land_level, water, water_level }
import ./tiling { Stride }
import ./vectors { Row, chosen, counts_lanes, has_lane, lanes_before }
import ./walking { impassable, slowed, slowed_ms }

part offers_singly, offers_side_by_side, proofs/offers

pub const max_batch = 128
pub const max_offers = 16 * max_batch
const max_shores = 2 * max_batch

// `shores` collects those of each batch's cells that have water two cells to the north, west, east
// or south. That includes all that are in the two outer lines of their tile.
pub data Offers {
  count: Int where 0 <= it <= max_offers = 0,
  cells: [u32; max_offers] = [0; max_offers],
  times: [u32; max_offers] = [0; max_offers],
  shore_count: Int where 0 <= it <= max_shores = 0,
  shores: [u32; max_shores] = [0; max_shores],
}

pub fn Offers.has_room_for_shores(self) -> Bool { @shore_count + max_batch <= max_shores }

spec fn ground_of(
  heights: TileHeights,
  cover: [Packed],
  ms: [u32],
  stride: Stride,
  steps: Steps,
) -> Ground {
  match heights {
    :levels(_, levels) => level_ground(levels, cover, ms, stride, steps)
    :heights(exact) => Ground {
      heights: exact.map(height => Int(height)),
      wet: water,
      cover,
      ms,
      stride,
      steps,
    }
  }
}

spec fn level_ground(
  levels: [u16],
  cover: [Packed],
  ms: [u32],
  stride: Stride,
  steps: Steps,
) -> Ground {
  Ground { heights: levels.map(level => Int(level)), wet: water_level, cover, ms, stride, steps }
}

// The offers are just those from these cells, and the shores among them have been added.
spec fn has_gathered(before: Offers, offers: Offers, ground: Ground, cells: [u32]) -> Bool {
  lists_offers(offers.times, offers.cells, offers.count, ground, cells)
    and lists_shores(before, offers.shores, offers.shore_count, ground, cells)
}

// Replaces the offers by those from these cells. `heights` and `ms` have rows of `stride` cells,
// and so does `cover` unless the tile has none.
pub simd fn Offers.gather(
  edit self,
  cells: [u32],
  heights: TileHeights,
  cover: [Packed],
  ms: [u32],
  stride: Stride,
  steps: Steps,
) {
  require cells.size <= max_batch, @has_room_for_shores()

  // Trying eight steps side by side and trying them singly both meet this one claim.
  claim if heights.is_sound() and ms.size <= 1 << 32 {
    has_gathered(old self, self, ground_of(heights, cover, ms, stride, steps), cells)
  }

  claim never allocates

  // A tile with no cover has its own copy of each loop, which never looks for any.
  if cover.is_empty() {
    @gather_under([], cells, heights, ms, stride, steps)
  } else {
    @gather_under(cover, cells, heights, ms, stride, steps)
  }
}

inline fn Offers.gather_under(
  edit self,
  cover: [Packed],
  cells: [u32],
  heights: TileHeights,
  ms: [u32],
  stride: Stride,
  steps: Steps,
) {
  require cells.size <= max_batch, @has_room_for_shores()
  claim if heights.is_sound() and ms.size <= 1 << 32 {
    has_gathered(old self, self, ground_of(heights, cover, ms, stride, steps), cells)
  }

  match heights {
    :levels(_, levels) if steps.by_level.is_empty() => {
      @gather_singly(cells, levels, cover, ms, stride, steps, water_level, level => Int(level))
    }
    // Most tiles have this stride, and their copy of the loop is quicker for knowing it.
    :levels(_, levels) if stride == tiling.max_stride => {
      @gather_by_rows(cells, levels, cover, ms, tiling.max_stride, steps)
    }
    :levels(_, levels) => @gather_by_rows(cells, levels, cover, ms, stride, steps)
    :heights(exact) =>
      @gather_singly(cells, exact, cover, ms, stride, steps, water, height => Int(height))
  }
}

// Every step from this index leads to another, with one to spare at the end.
inline fn is_clear_of_ends(here: Int, stride: Stride, size: Size) -> Bool {
  2 * stride < here < size - 2 * stride - 2
}

inline fn is_shore<H: Plain>(
  here: Int,
  heights: [H],
  stride: Stride,
  wet: Int,
  to_int: pure fn(H) -> Int,
) -> Bool {
  require is_clear_of_ends(here, stride, heights.size)

  (to_int(heights[here - 2 * stride]) == wet)
    | (to_int(heights[here - 2]) == wet)
    | (to_int(heights[here + 2]) == wet)
    | (to_int(heights[here + 2 * stride]) == wet)
}
