// Works out the steps from a batch of cells, and keeps those that beat the best time known for the
// cell that they lead to. Each of those is an *offer*.

import ./tile_heights { TileHeights, max_land_level, water, water_level }
import ./tiling { Stride }
import ./vectors { Row, chosen }
import ./walking { StepTable, impassable }

pub const max_batch = 128
pub const max_offers = 8 * max_batch
const max_shores = 2 * max_batch

// `by_level` has the steps of both tables again, with room for every difference of two levels, so
// that a lookup needs no test for a cliff. Their bits are inverted, which makes a cliff 0. It's
// only worth making for a map of several tiles, and is otherwise empty.
pub data Steps { straight: StepTable, diagonal: StepTable, by_level: List<u32> }

const level_count = 1 << 16
const no_rise = level_count  // This is where `by_level` has a straight step on the level.
const to_diagonal = 2 * level_count

pub fn Steps.new(cell_size: Int, is_large_map: Bool) -> Steps {
  side = 10.0 * F64(cell_size)
  (straight, diagonal) = (StepTable(side), StepTable(side * 2.0.sqrt()))
  var by_level = List<u32>()
  if is_large_map {
    by_level = List.filled(2 * to_diagonal, ~impassable)
    for rise in -diagonal.max_rise..=diagonal.max_rise {
      by_level[no_rise + rise] = ~straight.ms(rise)
      by_level[no_rise + to_diagonal + rise] = ~diagonal.ms(rise)
    }
  }

  Steps { straight, diagonal, by_level }
}

pub fn Steps.quickest_ms(self) -> u32 { min(@straight.quickest_ms(), @diagonal.quickest_ms()) }

// `shores` collects those of each batch's cells that have water on a side. That includes all that
// are on the edge of their tile.
pub data Offers {
  count: Int where 0 <= it <= max_offers = 0,
  cells: [u32; max_offers] = [0; max_offers],
  times: [u32; max_offers] = [0; max_offers],
  shore_count: Int where 0 <= it <= max_shores = 0,
  shores: [u32; max_shores] = [0; max_shores],
}

pub fn Offers.has_room_for_shores(self) -> Bool { @shore_count + max_batch <= max_shores }

// Replaces the offers by those from these cells. `heights` and `ms` have rows of `stride` cells.
pub simd fn Offers.gather(
  edit self,
  cells: [u32],
  heights: TileHeights,
  ms: [u32],
  stride: Stride,
  steps: Steps,
) {
  require cells.size <= max_batch, @has_room_for_shores()
  claim never allocates

  match heights {
    :levels(_, levels) if steps.by_level.is_empty() => {
      @gather_singly(cells, levels, ms, stride, steps, water_level, level => Int(level))
    }
    // Most tiles have this stride, and their copy of the loop is quicker for knowing it.
    :levels(_, levels) if stride == tiling.max_stride => {
      @gather_by_rows(cells, levels, ms, tiling.max_stride, steps.by_level)
    }
    :levels(_, levels) => @gather_by_rows(cells, levels, ms, stride, steps.by_level)
    :heights(exact) => @gather_singly(cells, exact, ms, stride, steps, water, height => Int(height))
  }
}

// Tries one step at a time. `wet` is the height that stands for water.
inline fn Offers.gather_singly<H: Plain + Equal>(
  edit self,
  cells: [u32],
  heights: [H],
  ms: [u32],
  stride: Stride,
  steps: Steps,
  wet: H,
  to_int: fn(H) -> Int,
) {
  require cells.size <= max_batch, heights.size == ms.size

  var count: Size = 0, shore_count: Size = @shore_count
  for cell in cells {
    here = Int(cell)
    if not stride < here < ms.size - stride - 1 { panic("a queued cell is inside the border") }
    (now, height) = (Int(ms[here]), to_int(heights[here]))
    var is_shore = false
    for next in [here - stride, here - 1, here + 1, here + stride] {
      is_shore |= heights[next] == wet
      @add(edit count, next, now + steps.straight.ms(to_int(heights[next]) - height), ms[next])
    }

    @shores[shore_count] = cell
    shore_count += Int(is_shore)
    for beside in [here - stride, here + stride] {
      for across in [-1, 1] {
        // Otherwise a walker could slip through a river that runs diagonally.
        if is_shore and heights[beside] == wet and heights[here + across] == wet { continue }
        next = beside + across
        @add(edit count, next, now + steps.diagonal.ms(to_int(heights[next]) - height), ms[next])
      }
    }
  }

  (@count, @shore_count) = (count, shore_count)
}

// A step that's no better is written too, and then written over, since a branch here would be
// unpredictable.
inline fn Offers.add(edit self, edit count: Size, cell: Int, time: Int, known: u32) {
  @cells[count] = u32(cell)
  @times[count] = u32(min(time, Int(known)))
  count += Int(time < known)
}

// Tries a cell's eight steps side by side. The lanes are the three cells to its north, the one to
// its west, the three to its south and the one to its east.
inline fn Offers.gather_by_rows(
  edit self,
  cells: [u32],
  levels: [u16],
  ms: [u32],
  stride: Stride,
  by_level: [u32],
) {
  require cells.size <= max_batch, levels.size == ms.size, by_level.size == 2 * to_diagonal

  var count: Size = 0, shore_count: Size = @shore_count
  line = u32(stride)
  offsets: Row = [0, 1, 2, line, 2 * line, 2 * line + 1, 2 * line + 2, line + 2]
  for cell in cells {
    // These are the western cells of the three lines.
    top = Int(cell) - stride - 1
    (middle, bottom) = (top + stride, top + 2 * stride)
    if not 0 <= top < ms.size - 2 * stride - 3 { panic("a queued cell is inside the border") }

    // The front is about to reach these lines, which are seldom in the cache.
    for ahead in [middle - 3 * stride, middle + 3 * stride] {
      levels.prefetch(ahead)
      ms.prefetch(ahead)
    }

    straight = by_level[no_rise - Int(levels[middle + 1])..]
    diagonal = straight[to_diagonal..]
    (north, west) = (levels[top + 1], levels[middle])
    (south, east) = (levels[bottom + 1], levels[middle + 2])
    var inverted: Row = [
      diagonal[levels[top]],
      straight[north],
      diagonal[levels[top + 2]],
      straight[west],
      diagonal[levels[bottom]],
      straight[south],
      diagonal[levels[bottom + 2]],
      straight[east],
    ]

    if (north | west | south | east) > max_land_level {
      @shores[shore_count] = cell
      shore_count += 1

      // Otherwise a walker could slip through a river that runs diagonally.
      between: Row = [north & west, 0, north & east, 0, south & west, 0, south & east, 0]
      for k in 0..8 {
        inverted[k] = if between[k] > max_land_level { ~impassable } else { inverted[k] }
      }
    }

    var known = [u32(0); 8], times = [u32(0); 8], is_better: u32 = 0
    (now, known_west, known_east) = (ms[middle + 1], ms[middle], ms[middle + 2])
    for k in 0..4 { known[k] = ms[top + k] }
    for k in 0..4 { known[4 + k] = ms[bottom + k] }
    for k in 0..8 {
      known[k] = if k == 3 { known_west } else { known[k] }
    }

    for k in 0..8 {
      known[k] = if k == 7 { known_east } else { known[k] }
    }

    // This is `now` plus the step, or `impassable` if that's less.
    for k in 0..8 { times[k] = ~(max(inverted[k], now) - now) }
    for k in 0..8 {
      is_better |= if times[k] < known[k] { u32(1) << k } else { 0 }
    }

    mask = u8.wrap(is_better)
    (better_times, better_offsets) = (chosen(times, mask), chosen(offsets, mask))
    for k in 0..8 { @times[count + k] = better_times[k] }
    for k in 0..8 { @cells[count + k] = better_offsets[k] +% u32.wrap(top) }
    count += mask.count_ones()
  }

  (@count, @shore_count) = (count, shore_count)
}
