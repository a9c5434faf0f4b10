// Tries one step at a time. This is for a map that's too small to be worth a table by level, and
// for a tile whose land spans too much height for levels.

part of offers

inline fn Offers.gather_singly<H: Plain>(
  edit self,
  cells: [u32],
  heights: [H],
  cover: [Packed],
  ms: [u32],
  stride: Stride,
  steps: Steps,
  wet: Int,
  to_int: pure fn(H) -> Int,
) {
  require cells.size <= max_batch, heights.size == ms.size
  spec ground = Ground { heights: heights.map(to_int), wet, cover, ms, stride, steps }
  claim has_gathered(old self, self, ground, cells)

  var count: Size = 0, shore_count: Size = @shore_count
  for cell in cells {
    here = Int(cell)
    if not is_clear_of_ends(here, stride, ms.size) { panic("a queued cell is inside the border") }
    @try_short_steps(edit count, here, heights, cover, ms, stride, steps, wet, to_int)
    @try_long_steps(edit count, here, heights, cover, ms, stride, steps, wet, to_int)
    @shores[shore_count] = cell
    shore_count += Int(is_shore(here, heights, stride, wet, to_int))
  }

  (@count, @shore_count) = (count, shore_count)
}

// Adds the offers of one cell's short steps.
inline fn Offers.try_short_steps<H: Plain>(
  edit self,
  edit count: Size,
  here: Int,
  heights: [H],
  cover: [Packed],
  ms: [u32],
  stride: Stride,
  steps: Steps,
  wet: Int,
  to_int: pure fn(H) -> Int,
) {
  require is_clear_of_ends(here, stride, ms.size), heights.size == ms.size
  spec ground = Ground { heights: heights.map(to_int), wet, cover, ms, stride, steps }
  claim every way: Entry {
    lists(@times, @cells, count, way)
      == (lists(old @times, old @cells, old count, way) or ground.offers_short(here, way))
  }

  (now, height, north, south) = (Int(ms[here]), to_int(heights[here]), here - stride, here + stride)
  (wet_north, wet_south) = (to_int(heights[north]) == wet, to_int(heights[south]) == wet)
  (wet_west, wet_east) = (to_int(heights[here - 1]) == wet, to_int(heights[here + 1]) == wet)
  for next in [north, here - 1, here + 1, south] {
    bare = steps.straight.ms(to_int(heights[next]) - height)
    @add(edit count, next, now + short_step_ms(bare, cover, here, next), ms[next])
  }

  for (beside, is_wet_beside) in [(north, wet_north), (south, wet_south)] {
    for (next, is_wet_across) in [(beside - 1, wet_west), (beside + 1, wet_east)] {
      // Otherwise a walker could slip through a river that runs diagonally.
      if is_wet_beside and is_wet_across { continue }
      bare = steps.diagonal.ms(to_int(heights[next]) - height)
      @add(edit count, next, now + short_step_ms(bare, cover, here, next), ms[next])
    }
  }
}

// Adds the offers of one cell's long steps.
inline fn Offers.try_long_steps<H: Plain>(
  edit self,
  edit count: Size,
  here: Int,
  heights: [H],
  cover: [Packed],
  ms: [u32],
  stride: Stride,
  steps: Steps,
  _wet: Int,
  to_int: pure fn(H) -> Int,
) {
  require is_clear_of_ends(here, stride, ms.size), heights.size == ms.size
  spec ground = Ground { heights: heights.map(to_int), wet: _wet, cover, ms, stride, steps }
  claim every way: Entry {
    lists(@times, @cells, count, way)
      == (lists(old @times, old @cells, old count, way) or ground.offers_long(here, way))
  }

  (now, height) = (Int(ms[here]), to_int(heights[here]))
  for (along, sideways) in [(-stride, 1), (-1, stride), (1, stride), (stride, 1)] {
    for aside in [-sideways, sideways] {
      (ahead, slant) = (to_int(heights[here + along]), to_int(heights[here + along + aside]))
      next = here + 2 * along + aside
      end = to_int(heights[next])

      // Each diagonal step here passes the other crossed cell, so it's never between two of water.
      can_cross = steps.straight.allows(ahead - height)
        and steps.diagonal.allows(end - ahead)
        and steps.diagonal.allows(slant - height)
        and steps.straight.allows(end - slant)
      if can_cross {
        bare = steps.long.ms(end - height)
        @add(edit count, next, now + long_step_ms(bare, cover, here, along, aside), ms[next])
      }
    }
  }
}

// `bare` is the step's time with no cover.
inline fn short_step_ms(bare: u32, cover: [Packed], from: Int, to: Int) -> u32 {
  claim result == slowed_ms(bare, short_sum(cover, from, to))

  if cover.is_empty() { return bare }
  slowed(bare, 2 * (u32(cover[from]) + cover[to]))
}

inline fn long_step_ms(bare: u32, cover: [Packed], from: Int, along: Int, aside: Int) -> u32 {
  claim result == slowed_ms(bare, long_sum(cover, from, along, aside))

  if cover.is_empty() { return bare }
  (ahead, slant, to) = (from + along, from + along + aside, from + 2 * along + aside)
  slowed(bare, u32(cover[from]) + cover[ahead] + cover[slant] + cover[to])
}

// A step that's no better is written too, and then written over, since a branch here would be
// unpredictable.
inline fn Offers.add(edit self, edit count: Size, cell: Int, time: Int, known: u32) {
  claim every way: Entry {
    lists(@times, @cells, count, way)
      == (lists(old @times, old @cells, old count, way)
        or (way.value == cell and way.key == time and time < known))
  }

  @cells[count] = u32(cell)
  @times[count] = u32(min(time, Int(known)))
  count += Int(time < known)
}
