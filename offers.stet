// Works out the steps from a batch of cells, and keeps those that beat the best time known for the
// cell that they lead to. Each of those is an *offer*.
//
// ground.stet says what a step is. This file chooses between two ways of trying the steps, which
// are in offers_singly.stet and offers_side_by_side.stet.

import ./chunk_slots { Entry }
import ./cover { Packed }
import ./ground { Ground, long_sum, short_sum }
import ./step_tables { Steps, by_level_size, no_rise, to_diagonal, to_long }
import ./tile_heights { TileHeights, are_levels, max_land_level, water, water_level }
import ./tiling { Stride }
import ./vectors { Row, chosen, counts_lanes, has_lane, lanes_before }
import ./walking { impassable, slowed, slowed_ms }

part offers_singly, offers_side_by_side, proofs/offers

pub const max_batch = 128
pub const max_offers = 16 * max_batch
const max_shores = 2 * max_batch

// `shores` collects those of each batch's cells that have water two cells to the north, west, east
// or south. That includes all that are in the two outer lines of their tile.
pub data Offers {
  count: Int where 0 <= it <= max_offers = 0,
  cells: [u32; max_offers] = [0; max_offers],
  times: [u32; max_offers] = [0; max_offers],
  shore_count: Int where 0 <= it <= max_shores = 0,
  shores: [u32; max_shores] = [0; max_shores],
}

pub fn Offers.has_room_for_shores(self) -> Bool { @shore_count + max_batch <= max_shores }

// What the steps in one tile depend on, apart from the times that the search has found. `heights`
// has rows of `stride` cells, and so does `cover` unless the tile has none.
pub data TileLand { heights: read TileHeights, cover: [Packed], stride: Stride, steps: read Steps }

spec fn TileLand.ground(self, ms: [u32]) -> Ground {
  (heights, wet) = match @heights {
    :levels(_, levels) => (levels.map(level => Int(level)), Int(water_level))
    :heights(exact) => (exact.map(height => Int(height)), Int(water))
  }

  Ground { heights, wet, cover: @cover, ms, stride: @stride, steps: @steps }
}

// The same with its times, once it's known which type the tile keeps its heights as. `wet` is the
// height that stands for water. Every function that gets one is inlined, so it costs nothing.
data Grid<H: StoredHeight> {
  heights: [H],
  wet: Int,
  cover: [Packed],
  ms: [u32],
  stride: Stride,
  steps: read Steps,
}

trait StoredHeight: Plain { as_int(self) -> Int uses nothing }

u16 is StoredHeight {
  fn as_int(self) -> Int { self }
}

i32 is StoredHeight {
  fn as_int(self) -> Int { self }
}

inline fn TileLand.grid<H: StoredHeight>(self, heights: [H], wet: Int, ms: [u32]) -> Grid<H> {
  Grid { heights, wet, cover: @cover, ms, stride: @stride, steps: @steps }
}

spec fn Grid.ground(self) -> Ground {
  heights = @heights.map(height => height.as_int())
  Ground { heights, wet: @wet, cover: @cover, ms: @ms, stride: @stride, steps: @steps }
}

inline fn Grid.height(self, index: Int) -> Int { @heights[index].as_int() }
inline fn Grid.is_wet(self, index: Int) -> Bool { @height(index) == @wet }

inline fn Grid.is_shore(self, here: Int) -> Bool {
  require is_clear_of_ends(here, @stride, @heights.size)

  @is_wet(here - 2 * @stride) | @is_wet(here - 2) | @is_wet(here + 2) | @is_wet(here + 2 * @stride)
}

// Every step from this index leads to another, with one to spare at the end.
inline fn is_clear_of_ends(here: Int, stride: Stride, size: Size) -> Bool {
  2 * stride < here < size - 2 * stride - 2
}

// The offers are just those from these cells, and the shores among them have been added.
spec fn has_gathered(before: Offers, offers: Offers, ground: Ground, cells: [u32]) -> Bool {
  lists_offers(offers.times, offers.cells, offers.count, ground, cells)
    and lists_shores(before, offers.shores, offers.shore_count, ground, cells)
}

// Replaces the offers by those from these cells. `ms` has the best time known at each index.
pub simd fn Offers.gather(edit self, cells: [u32], tile: TileLand, ms: [u32]) {
  require cells.size <= max_batch, @has_room_for_shores()

  // Trying eight steps side by side and trying them singly both meet this one claim.
  claim if tile.heights.is_sound() and ms.size <= 1 << 32 {
    has_gathered(old self, self, tile.ground(ms), cells)
  }

  claim never allocates

  // A tile with no cover has its own copy of each loop, which never looks for any.
  if tile.cover.is_empty() {
    @gather_by_heights(cells, TileLand { ..tile, cover: [] }, ms)
  } else {
    @gather_by_heights(cells, tile, ms)
  }
}

// Chooses the loop that suits how the tile keeps its heights.
inline fn Offers.gather_by_heights(edit self, cells: [u32], tile: TileLand, ms: [u32]) {
  require cells.size <= max_batch, @has_room_for_shores()
  claim if tile.heights.is_sound() and ms.size <= 1 << 32 {
    has_gathered(old self, self, tile.ground(ms), cells)
  }

  match tile.heights {
    :levels(_, levels) => {
      grid = tile.grid(levels, water_level, ms)
      if tile.steps.by_level.is_empty() {
        @gather_singly(cells, grid)
      } else if tile.stride == tiling.max_stride {
        // Most tiles have this stride, and their copy of the loop is quicker for knowing it.
        @gather_side_by_side(cells, Grid { ..grid, stride: tiling.max_stride })
      } else {
        @gather_side_by_side(cells, grid)
      }
    }
    :heights(exact) => @gather_singly(cells, tile.grid(exact, water, ms))
  }
}
