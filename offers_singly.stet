// Tries one step at a time. This is for a map that's too small to be worth a table by level, and
// for a tile whose land spans too much height for levels.

part of offers

inline fn Offers.gather_singly<H: StoredHeight>(edit self, cells: [u32], grid: Grid<H>) {
  require cells.size <= max_batch, grid.heights.size == grid.ms.size
  claim has_gathered(old self, self, grid.ground(), cells)

  var count: Size = 0, shore_count: Size = @shore_count
  for cell in cells {
    here = Int(cell)
    if not is_clear_of_ends(here, grid.stride, grid.ms.size) {
      panic("no queued cell is in the padding")
    }

    @try_short_steps(edit count, grid, here)
    @try_long_steps(edit count, grid, here)
    @shores[shore_count] = cell
    shore_count += Int(grid.is_shore(here))
  }

  (@count, @shore_count) = (count, shore_count)
}

// Adds the offers of one cell's short steps.
inline fn Offers.try_short_steps<H: StoredHeight>(
  edit self,
  edit count: Size,
  grid: Grid<H>,
  here: Int,
) {
  require is_clear_of_ends(here, grid.stride, grid.ms.size), grid.heights.size == grid.ms.size
  claim every way: Entry {
    lists(@times, @cells, count, way)
      == (lists(old @times, old @cells, old count, way) or grid.ground().offers_short(here, way))
  }

  (now, height) = (Int(grid.ms[here]), grid.height(here))
  (north, south) = (here - grid.stride, here + grid.stride)
  (wet_north, wet_south) = (grid.is_wet(north), grid.is_wet(south))
  (wet_west, wet_east) = (grid.is_wet(here - 1), grid.is_wet(here + 1))
  for next in [north, here - 1, here + 1, south] {
    bare = grid.steps.straight.ms(grid.height(next) - height)
    @add(edit count, next, now + short_step_ms(bare, grid.cover, here, next), grid.ms[next])
  }

  for (beside, is_wet_beside) in [(north, wet_north), (south, wet_south)] {
    for (next, is_wet_across) in [(beside - 1, wet_west), (beside + 1, wet_east)] {
      // Otherwise a walker could slip through a river that runs diagonally.
      if is_wet_beside and is_wet_across { continue }
      bare = grid.steps.diagonal.ms(grid.height(next) - height)
      @add(edit count, next, now + short_step_ms(bare, grid.cover, here, next), grid.ms[next])
    }
  }
}

// Adds the offers of one cell's long steps.
inline fn Offers.try_long_steps<H: StoredHeight>(
  edit self,
  edit count: Size,
  grid: Grid<H>,
  here: Int,
) {
  require is_clear_of_ends(here, grid.stride, grid.ms.size), grid.heights.size == grid.ms.size
  claim every way: Entry {
    lists(@times, @cells, count, way)
      == (lists(old @times, old @cells, old count, way) or grid.ground().offers_long(here, way))
  }

  (stride, steps) = (grid.stride, grid.steps)
  (now, height) = (Int(grid.ms[here]), grid.height(here))
  for (along, sideways) in [(-stride, 1), (-1, stride), (1, stride), (stride, 1)] {
    for aside in [-sideways, sideways] {
      (ahead, slant) = (grid.height(here + along), grid.height(here + along + aside))
      next = here + 2 * along + aside
      end = grid.height(next)

      // Each diagonal step here passes the other crossed cell, so it's never between two of water.
      can_cross = steps.straight.allows(ahead - height)
        and steps.diagonal.allows(end - ahead)
        and steps.diagonal.allows(slant - height)
        and steps.straight.allows(end - slant)
      if can_cross {
        time = now + long_step_ms(steps.long.ms(end - height), grid.cover, here, along, aside)
        @add(edit count, next, time, grid.ms[next])
      }
    }
  }
}

// `bare` is the step's time with no cover.
inline fn short_step_ms(bare: u32, cover: [Packed], from: Int, to: Int) -> u32 {
  claim result == slowed_ms(bare, short_sum(cover, from, to))

  if cover.is_empty() { return bare }
  slowed(bare, 2 * (u32(cover[from]) + cover[to]))
}

inline fn long_step_ms(bare: u32, cover: [Packed], from: Int, along: Int, aside: Int) -> u32 {
  claim result == slowed_ms(bare, long_sum(cover, from, along, aside))

  if cover.is_empty() { return bare }
  (ahead, slant, to) = (from + along, from + along + aside, from + 2 * along + aside)
  slowed(bare, u32(cover[from]) + cover[ahead] + cover[slant] + cover[to])
}

// A step that's no better is written too, and then written over, since a branch here would be
// unpredictable.
inline fn Offers.add(edit self, edit count: Size, cell: Int, time: Int, known: u32) {
  claim every way: Entry {
    lists(@times, @cells, count, way)
      == (lists(old @times, old @cells, old count, way)
        or (way.value == cell and way.key == time and time < known))
  }

  @cells[count] = u32(cell)
  @times[count] = u32(min(time, Int(known)))
  count += Int(time < known)
}
