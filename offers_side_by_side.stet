// Tries eight of a cell's steps at once, each in one lane of a vector. This is where a large search
// spends most of its time.
//
// These are the lanes of the short steps from the cell X, and of the long ones:
//
//     . . . . .        . 0 . 1 .
//     . 0 1 2 .        2 . . . 3
//     . 3 X 7 .        . . X . .
//     . 4 5 6 .        4 . . . 5
//     . . . . .        . 6 . 7 .
//
// A step's time has its bits *inverted* until it's added to the cell's. That makes a cliff 0, and
// lets one `max` keep the sum from overflowing.

part of offers

// The grid's heights are levels.
inline fn Offers.gather_side_by_side(edit self, cells: [u32], grid: Grid<u16>) {
  require cells.size <= max_batch, grid.heights.size == grid.ms.size
  require grid.steps.by_level.size == by_level_size
  require grid.cover.is_empty() or grid.cover.size == grid.ms.size
  proved require grid.wet == water_level
  spec ground = grid.ground()
  spec applies = are_levels(grid.heights) and grid.ms.size <= 1 << 32
  claim if applies { has_gathered(old self, self, ground, cells) }

  var count: Size = 0, shore_count: Size = @shore_count
  (ms, stride, line) = (grid.ms, grid.stride, u32(grid.stride))
  offsets: Row = [0, 1, 2, line, 2 * line, 2 * line + 1, 2 * line + 2, line + 2]
  long_offsets: Row = [0, 2, line - 1, line + 3, 3 * line - 1, 3 * line + 3, 4 * line, 4 * line + 2]
  for cell in cells {
    here = Int(cell)
    if not is_clear_of_ends(here, stride, ms.size) { panic("no queued cell is in the padding") }
    top = here - stride - 1

    // The front is about to reach these lines, which are seldom in the cache.
    for ahead in [top - 3 * stride, top + 5 * stride] {
      grid.heights.prefetch(ahead)
      ms.prefetch(ahead)
      if not grid.cover.is_empty() { grid.cover.prefetch(ahead) }
    }

    if grid.is_shore(here) {
      @shores[shore_count] = cell
      shore_count += 1
    }

    short = slowed_short_steps(grid, here, bare_short_steps(grid, here))
    (times, mask) = better_times(ms[here], short, known_around(ms, stride, here))
    prove if applies {
      every way: Entry {
        is_in_lanes(times, offsets, top, mask, way) == ground.offers_short(cell, way)
      }
    } by {
      lanes_are_short_steps(ground, top, times, offsets, mask)
    }

    @add_lanes(edit count, times, offsets, top, mask)

    long = slowed_long_steps(grid, here, bare_long_steps(grid, here))
    (long_times, long_mask) = better_times(ms[here], long, long_ends(ms, stride, here))
    prove if applies {
      every way: Entry {
        is_in_lanes(long_times, long_offsets, top - stride, long_mask, way)
          == ground.offers_long(cell, way)
      }
    } by {
      lanes_are_long_steps(ground, top - stride, long_times, long_offsets, long_mask)
    }

    @add_lanes(edit count, long_times, long_offsets, top - stride, long_mask)
  }

  (@count, @shore_count) = (count, shore_count)
}

// Returns the inverted times of a cell's short steps with no cover.
inline fn bare_short_steps(grid: Grid<u16>, here: Int) -> Row {
  require is_clear_of_ends(here, grid.stride, grid.heights.size)
  require grid.steps.by_level.size == by_level_size
  proved require grid.wet == water_level
  claim if are_levels(grid.heights) {
    every k in 0..8 {
      impassable - result[k]
        == grid.ground().bare_ms(here, lane_across(k), lane_down(k, grid.stride))
    }
  }

  (levels, top) = (grid.heights, here - grid.stride - 1)
  (middle, bottom) = (top + grid.stride, top + 2 * grid.stride)
  straight = grid.steps.by_level[no_rise - Int(levels[here])..]
  diagonal = straight[to_diagonal..]
  (north, west) = (levels[top + 1], levels[middle])
  (south, east) = (levels[bottom + 1], levels[middle + 2])
  var inverted: Row = [
    diagonal[levels[top]],
    straight[north],
    diagonal[levels[top + 2]],
    straight[west],
    diagonal[levels[bottom]],
    straight[south],
    diagonal[levels[bottom + 2]],
    straight[east],
  ]

  if (north | west | south | east) > max_land_level {
    // Otherwise a walker could slip through a river that runs diagonally.
    between: Row = [north & west, 0, north & east, 0, south & west, 0, south & east, 0]
    for k in 0..8 {
      inverted[k] = if between[k] > max_land_level { ~impassable } else { inverted[k] }
    }
  }

  inverted
}

// Returns the inverted times of a cell's long steps with no cover.
inline fn bare_long_steps(grid: Grid<u16>, here: Int) -> Row {
  require is_clear_of_ends(here, grid.stride, grid.heights.size)
  require grid.steps.by_level.size == by_level_size
  claim every k in 0..8 {
    impassable - result[k]
      == grid.ground().bare_long_ms(here, lane_along(k, grid.stride), lane_aside(k, grid.stride))
  }

  (levels, stride, steps) = (grid.heights, grid.stride, grid.steps)
  (level, ends) = (levels[here], long_ends(levels, stride, here))
  long = steps.by_level[to_long + no_rise - Int(level)..]
  var inverted: Row = [
    long[ends[0]],
    long[ends[1]],
    long[ends[2]],
    long[ends[3]],
    long[ends[4]],
    long[ends[5]],
    long[ends[6]],
    long[ends[7]],
  ]

  (ahead, slant) = crossed_cells(levels, stride, here)
  (max_straight, max_diagonal) = (u16(steps.straight.max_rise), u16(steps.diagonal.max_rise))
  for k in 0..8 {
    can_cross = (max(gap(level, ahead[k]), gap(slant[k], ends[k])) <= max_straight)
      & (max(gap(level, slant[k]), gap(ahead[k], ends[k])) <= max_diagonal)
    inverted[k] = if can_cross { inverted[k] } else { ~impassable }
  }

  inverted
}

inline fn gap(a: u16, b: u16) -> u16 { max(a, b) - min(a, b) }

// Slows the inverted times of a cell's short steps by their cover.
inline fn slowed_short_steps(grid: Grid<u16>, here: Int, bare: Row) -> Row {
  claim every k in 0..8 {
    impassable - result[k] == slowed_ms(
      impassable - bare[k],
      short_sum(grid.cover, here, here + lane_across(k) + lane_down(k, grid.stride)),
    )
  }

  (cover, stride) = (grid.cover, grid.stride)
  if cover.is_empty() { return bare }
  (north, south) = (here - stride, here + stride)
  ends = [
    cover[north - 1],
    cover[north],
    cover[north + 1],
    cover[here - 1],
    cover[south - 1],
    cover[south],
    cover[south + 1],
    cover[here + 1],
  ]

  var inverted = [u32(0); 8]
  own = u32(cover[here])
  for k in 0..8 { inverted[k] = ~slowed(~bare[k], 2 * (own + ends[k])) }
  inverted
}

// Does the same for its long steps.
inline fn slowed_long_steps(grid: Grid<u16>, here: Int, bare: Row) -> Row {
  claim every k in 0..8 {
    impassable - result[k] == slowed_ms(
      impassable - bare[k],
      long_sum(grid.cover, here, lane_along(k, grid.stride), lane_aside(k, grid.stride)),
    )
  }

  (cover, stride) = (grid.cover, grid.stride)
  if cover.is_empty() { return bare }
  (own, ends) = (u32(cover[here]), long_ends(cover, stride, here))
  (ahead, slant) = crossed_cells(cover, stride, here)
  var inverted = [u32(0); 8]
  for k in 0..8 {
    inverted[k] = ~slowed(~bare[k], own + ahead[k] + slant[k] + ends[k])
  }

  inverted
}

// What a tile has in the cells that each long step crosses, straight ahead and on the slant.
inline fn crossed_cells<T: Plain>(items: [T], stride: Stride, here: Int) -> ([T; 8], [T; 8]) {
  require is_clear_of_ends(here, stride, items.size)

  (north, west) = (items[here - stride], items[here - 1])
  (south, east) = (items[here + stride], items[here + 1])
  (northwest, northeast) = (items[here - stride - 1], items[here - stride + 1])
  (southwest, southeast) = (items[here + stride - 1], items[here + stride + 1])
  (
    [north, north, west, east, west, east, south, south],
    [northwest, northeast, northwest, northeast, southwest, southeast, southwest, southeast],
  )
}

// What a tile has at the ends of a cell's long steps, row by row.
inline fn long_ends<T: Plain>(items: [T], stride: Stride, here: Int) -> [T; 8] {
  require is_clear_of_ends(here, stride, items.size)
  claim every k in 0..8 { identical(result[k], items[lane_end(k, here, stride)]) }

  [
    items[here - 2 * stride - 1],
    items[here - 2 * stride + 1],
    items[here - stride - 2],
    items[here - stride + 2],
    items[here + stride - 2],
    items[here + stride + 2],
    items[here + 2 * stride - 1],
    items[here + 2 * stride + 1],
  ]
}

// Returns the times that are known at the ends of a cell's short steps.
//
// Reading a row of four is one load, and eight separate cells would be eight. So this reads the
// three cells to the north and the three to the south with a spare one each, and then puts west and
// east in the two spare lanes. Each of those has its own loop, so that it becomes one blend.
inline fn known_around(ms: [u32], stride: Stride, here: Int) -> Row {
  require is_clear_of_ends(here, stride, ms.size)
  claim every k in 0..8 {
    result[k] == ms[here + lane_across(k) + lane_down(k, stride)]
  }

  var known = [u32(0); 8]
  (top, bottom) = (here - stride - 1, here + stride - 1)
  (known_west, known_east) = (ms[here - 1], ms[here + 1])
  for k in 0..4 { known[k] = ms[top + k] }
  for k in 0..4 { known[4 + k] = ms[bottom + k] }
  for k in 0..8 {
    known[k] = if k == 3 { known_west } else { known[k] }
  }

  for k in 0..8 {
    known[k] = if k == 7 { known_east } else { known[k] }
  }

  known
}

// Returns when each step ends, or `impassable` if that's less, and a mask of those that are better.
inline fn better_times(now: u32, inverted: Row, known: Row) -> (Row, u8) {
  claim every k in 0..8 {
    result.0[k] == min(now + impassable - inverted[k], impassable)
  }

  claim every k in 0..8 { has_lane(result.1, k) == (result.0[k] < known[k]) }

  var times = [u32(0); 8], is_better: u32 = 0
  for k in 0..8 { times[k] = ~(max(inverted[k], now) - now) }
  for k in 0..8 {
    is_better |= if times[k] < known[k] { u32(1) << k } else { 0 }
  }

  (times, u8.wrap(is_better))
}

// Adds an offer for each of the mask's lanes. Its cell is at that lane's offset from `top`.
inline fn Offers.add_lanes(
  edit self,
  edit count: Size,
  times: Row,
  offsets: Row,
  top: Size,
  mask: u8,
) {
  claim every way: Entry {
    lists(@times, @cells, count, way)
      == (lists(old @times, old @cells, old count, way)
        or is_in_lanes(times, offsets, top, mask, way))
  }

  (chosen_times, chosen_offsets) = (chosen(times, mask), chosen(offsets, mask))
  for k in 0..8 { @times[count + k] = chosen_times[k] }
  for k in 0..8 { @cells[count + k] = chosen_offsets[k] +% u32.wrap(top) }
  proof counts_lanes(mask)

  proof lists_lanes(@times, @cells, count, times, offsets, top, mask, 8)
  count += mask.count_ones()
}
