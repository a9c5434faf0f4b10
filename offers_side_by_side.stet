// Tries eight of a cell's steps at once, each in one lane of a vector. This is where a large search
// spends most of its time.

part of offers

// Tries a cell's short steps side by side, and then its long ones. The lanes of the short steps are
// the three cells to its north, the one to its west, the three to its south and the one to its
// east. Those of the long steps go row by row.
inline fn Offers.gather_by_rows(
  edit self,
  cells: [u32],
  levels: [u16],
  cover: [Packed],
  ms: [u32],
  stride: Stride,
  steps: Steps,
) {
  require cells.size <= max_batch, levels.size == ms.size, steps.by_level.size == by_level_size
  require cover.is_empty() or cover.size == ms.size
  spec ground = level_ground(levels, cover, ms, stride, steps)
  spec applies = are_levels(levels) and ms.size <= 1 << 32
  claim if applies { has_gathered(old self, self, ground, cells) }

  var count: Size = 0, shore_count: Size = @shore_count
  (line, by_level) = (u32(stride), steps.by_level[..])
  offsets: Row = [0, 1, 2, line, 2 * line, 2 * line + 1, 2 * line + 2, line + 2]
  long_offsets: Row = [0, 2, line - 1, line + 3, 3 * line - 1, 3 * line + 3, 4 * line, 4 * line + 2]
  for cell in cells {
    here = Int(cell)
    if not is_clear_of_ends(here, stride, ms.size) { panic("a queued cell is inside the border") }
    top = here - stride - 1

    // The front is about to reach these lines, which are seldom in the cache.
    for ahead in [top - 3 * stride, top + 5 * stride] {
      levels.prefetch(ahead)
      ms.prefetch(ahead)
      if not cover.is_empty() { cover.prefetch(ahead) }
    }

    if is_shore(here, levels, stride, water_level, level => Int(level)) {
      @shores[shore_count] = cell
      shore_count += 1
    }

    bare = inverted_steps(top, levels, stride, by_level, ms, steps)
    inverted = slowed_steps(bare, here, cover, stride)
    (times, mask) = better_times(ms[here], inverted, known_around(top, ms, stride))
    prove if applies {
      every way: Entry {
        is_in_lanes(times, offsets, top, mask, way) == ground.offers_short(cell, way)
      }
    } by {
      lanes_are_steps(ground, top, times, offsets, mask)
    }

    @add_lanes(edit count, times, offsets, top, mask)

    bare_long = inverted_long_steps(here, levels, stride, by_level, ms, steps)
    inverted_long = slowed_long_steps(bare_long, here, cover, stride)
    (long_times, long_mask) = better_times(ms[here], inverted_long, long_ends(here, ms, stride))
    prove if applies {
      every way: Entry {
        is_in_lanes(long_times, long_offsets, top - stride, long_mask, way)
          == ground.offers_long(cell, way)
      }
    } by {
      lanes_are_long_steps(ground, top - stride, long_times, long_offsets, long_mask)
    }

    @add_lanes(edit count, long_times, long_offsets, top - stride, long_mask)
  }

  (@count, @shore_count) = (count, shore_count)
}

// Returns the times of a cell's short steps with no cover, with their bits inverted. `top` is the
// cell to its northwest.
inline fn inverted_steps(
  top: Int,
  levels: [u16],
  stride: Stride,
  by_level: [u32],
  _ms: [u32],
  _steps: Steps,
) -> Row {
  require 0 <= top < levels.size - 2 * stride - 3, by_level.size == by_level_size
  proved require by_level == _steps.by_level
  spec ground = level_ground(levels, [], _ms, stride, _steps)
  spec from = top + stride + 1
  claim if are_levels(levels) {
    every k in 0..8 {
      impassable - result[k] == ground.bare_ms(from, lane_across(k), lane_down(k, stride))
    }
  }

  (middle, bottom) = (top + stride, top + 2 * stride)
  straight = by_level[no_rise - Int(levels[middle + 1])..]
  diagonal = straight[to_diagonal..]
  (north, west) = (levels[top + 1], levels[middle])
  (south, east) = (levels[bottom + 1], levels[middle + 2])
  var inverted: Row = [
    diagonal[levels[top]],
    straight[north],
    diagonal[levels[top + 2]],
    straight[west],
    diagonal[levels[bottom]],
    straight[south],
    diagonal[levels[bottom + 2]],
    straight[east],
  ]

  if (north | west | south | east) > max_land_level {
    // Otherwise a walker could slip through a river that runs diagonally.
    between: Row = [north & west, 0, north & east, 0, south & west, 0, south & east, 0]
    for k in 0..8 {
      inverted[k] = if between[k] > max_land_level { ~impassable } else { inverted[k] }
    }
  }

  inverted
}

// Returns the times of a cell's long steps with no cover, with their bits inverted.
inline fn inverted_long_steps(
  here: Int,
  levels: [u16],
  stride: Stride,
  by_level: [u32],
  _ms: [u32],
  steps: Steps,
) -> Row {
  require is_clear_of_ends(here, stride, levels.size), by_level.size == by_level_size
  proved require by_level == steps.by_level
  spec ground = level_ground(levels, [], _ms, stride, steps)
  claim every k in 0..8 {
    impassable - result[k]
      == ground.bare_long_ms(here, lane_along(k, stride), lane_aside(k, stride))
  }

  (level, ends) = (levels[here], long_ends(here, levels, stride))
  long = by_level[to_long + no_rise - Int(level)..]
  var inverted: Row = [
    long[ends[0]],
    long[ends[1]],
    long[ends[2]],
    long[ends[3]],
    long[ends[4]],
    long[ends[5]],
    long[ends[6]],
    long[ends[7]],
  ]

  (ahead, slant) = crossed_cells(here, levels, stride)
  (max_straight, max_diagonal) = (u16(steps.straight.max_rise), u16(steps.diagonal.max_rise))
  for k in 0..8 {
    can_cross = (max(gap(level, ahead[k]), gap(slant[k], ends[k])) <= max_straight)
      & (max(gap(level, slant[k]), gap(ahead[k], ends[k])) <= max_diagonal)
    inverted[k] = if can_cross { inverted[k] } else { ~impassable }
  }

  inverted
}

inline fn gap(a: u16, b: u16) -> u16 { max(a, b) - min(a, b) }

// Slows a cell's short steps by their cover. The times go in and come out with their bits inverted.
inline fn slowed_steps(bare: Row, here: Int, cover: [Packed], stride: Stride) -> Row {
  claim every k in 0..8 {
    impassable - result[k] == slowed_ms(
      impassable - bare[k],
      short_sum(cover, here, here + lane_across(k) + lane_down(k, stride)),
    )
  }

  if cover.is_empty() { return bare }
  (north, south) = (here - stride, here + stride)
  ends = [
    cover[north - 1],
    cover[north],
    cover[north + 1],
    cover[here - 1],
    cover[south - 1],
    cover[south],
    cover[south + 1],
    cover[here + 1],
  ]

  var inverted = [u32(0); 8]
  own = u32(cover[here])
  for k in 0..8 { inverted[k] = ~slowed(~bare[k], 2 * (own + ends[k])) }
  inverted
}

// Does the same for its long steps.
inline fn slowed_long_steps(bare: Row, here: Int, cover: [Packed], stride: Stride) -> Row {
  claim every k in 0..8 {
    impassable - result[k] == slowed_ms(
      impassable - bare[k],
      long_sum(cover, here, lane_along(k, stride), lane_aside(k, stride)),
    )
  }

  if cover.is_empty() { return bare }
  (own, ends) = (u32(cover[here]), long_ends(here, cover, stride))
  (ahead, slant) = crossed_cells(here, cover, stride)
  var inverted = [u32(0); 8]
  for k in 0..8 {
    inverted[k] = ~slowed(~bare[k], own + ahead[k] + slant[k] + ends[k])
  }

  inverted
}

// What a tile has in the cells that each long step crosses, straight ahead and on the slant.
inline fn crossed_cells<T: Plain>(here: Int, items: [T], stride: Stride) -> ([T; 8], [T; 8]) {
  require is_clear_of_ends(here, stride, items.size)

  (north, west) = (items[here - stride], items[here - 1])
  (south, east) = (items[here + stride], items[here + 1])
  (northwest, northeast) = (items[here - stride - 1], items[here - stride + 1])
  (southwest, southeast) = (items[here + stride - 1], items[here + stride + 1])
  (
    [north, north, west, east, west, east, south, south],
    [northwest, northeast, northwest, northeast, southwest, southeast, southwest, southeast],
  )
}

// What a tile has at the ends of a cell's long steps, row by row.
inline fn long_ends<T: Plain>(here: Int, items: [T], stride: Stride) -> [T; 8] {
  require is_clear_of_ends(here, stride, items.size)
  claim every k in 0..8 { identical(result[k], items[lane_end(k, here, stride)]) }

  [
    items[here - 2 * stride - 1],
    items[here - 2 * stride + 1],
    items[here - stride - 2],
    items[here - stride + 2],
    items[here + stride - 2],
    items[here + stride + 2],
    items[here + 2 * stride - 1],
    items[here + 2 * stride + 1],
  ]
}

inline fn known_around(top: Int, ms: [u32], stride: Stride) -> Row {
  require 0 <= top < ms.size - 2 * stride - 3
  claim every k in 0..8 {
    result[k] == ms[top + stride + 1 + lane_across(k) + lane_down(k, stride)]
  }

  var known = [u32(0); 8]
  (bottom, known_west, known_east) = (top + 2 * stride, ms[top + stride], ms[top + stride + 2])
  for k in 0..4 { known[k] = ms[top + k] }
  for k in 0..4 { known[4 + k] = ms[bottom + k] }
  for k in 0..8 {
    known[k] = if k == 3 { known_west } else { known[k] }
  }

  for k in 0..8 {
    known[k] = if k == 7 { known_east } else { known[k] }
  }

  known
}

// Returns when each step ends, or `impassable` if that's less, and a mask of those that are better.
inline fn better_times(now: u32, inverted: Row, known: Row) -> (Row, u8) {
  claim every k in 0..8 {
    result.0[k] == min(now + impassable - inverted[k], impassable)
  }

  claim every k in 0..8 { has_lane(result.1, k) == (result.0[k] < known[k]) }

  var times = [u32(0); 8], is_better: u32 = 0
  for k in 0..8 { times[k] = ~(max(inverted[k], now) - now) }
  for k in 0..8 {
    is_better |= if times[k] < known[k] { u32(1) << k } else { 0 }
  }

  (times, u8.wrap(is_better))
}

inline fn Offers.add_lanes(
  edit self,
  edit count: Size,
  times: Row,
  offsets: Row,
  top: Size,
  mask: u8,
) {
  claim every way: Entry {
    lists(@times, @cells, count, way)
      == (lists(old @times, old @cells, old count, way)
        or is_in_lanes(times, offsets, top, mask, way))
  }

  (chosen_times, chosen_offsets) = (chosen(times, mask), chosen(offsets, mask))
  for k in 0..8 { @times[count + k] = chosen_times[k] }
  for k in 0..8 { @cells[count + k] = chosen_offsets[k] +% u32.wrap(top) }
  proof counts_lanes(mask)

  proof lists_lanes(@times, @cells, count, times, offsets, top, mask, 8)
  count += mask.count_ones()
}
