// Works out the steps from a batch of cells, and keeps those that beat the best time known for the
// cell that they lead to. Each of those is an *offer*.

import ./chunk_slots { Entry }
import ./cover { Packed }
import ./step_tables { Steps, by_level_size, no_rise, to_diagonal, to_long }
import ./tile_heights { TileHeights, are_levels, max_land_level, water, water_level }
import ./tiling { Stride }
import ./vectors { Row, chosen, counts_lanes, has_lane, lanes_before }
import ./walking { impassable, slowed, slowed_ms }

part proofs/offers

pub const max_batch = 128
pub const max_offers = 16 * max_batch
const max_shores = 2 * max_batch

// `shores` collects those of each batch's cells that have water two cells to the north, west, east
// or south. That includes all that are in the two outer lines of their tile.
pub data Offers {
  count: Int where 0 <= it <= max_offers = 0,
  cells: [u32; max_offers] = [0; max_offers],
  times: [u32; max_offers] = [0; max_offers],
  shore_count: Int where 0 <= it <= max_shores = 0,
  shores: [u32; max_shores] = [0; max_shores],
}

pub fn Offers.has_room_for_shores(self) -> Bool { @shore_count + max_batch <= max_shores }

// A tile as the claims see it. `wet` is the height that stands for water.
spec data Ground {
  heights: List<Int>,
  wet: Int,
  cover: List<Packed>,
  ms: List<u32>,
  stride: Int,
  steps: Steps,
}

spec fn Ground.height(self, index: Int) -> Int { @heights.get(index) else @wet }
spec fn Ground.is_wet(self, index: Int) -> Bool { @height(index) == @wet }
spec fn Ground.known(self, index: Int) -> Int { @ms.get(index) else 0 }

spec fn slowness_in(cover: [Packed], index: Int) -> Int {
  if 0 <= index < cover.size { cover[index] } else { 100 }
}

// When a walker would get to the cell whose index is `across` and `down` from this one.
spec fn Ground.arrival(self, from: Int, across: Int, down: Int) -> Int {
  @known(from)
    + slowed_ms(@bare_ms(from, across, down), short_sum(@cover, from, from + across + down))
}

// How long that step would take with no cover.
spec fn Ground.bare_ms(self, from: Int, across: Int, down: Int) -> u32 {
  rise = @height(from + across + down) - @height(from)
  if across == 0 or down == 0 { return @steps.straight.ms_for(rise) }
  if @is_wet(from + across) and @is_wet(from + down) { return impassable }
  @steps.diagonal.ms_for(rise)
}

spec fn short_sum(cover: [Packed], from: Int, to: Int) -> Int {
  2 * (slowness_in(cover, from) + slowness_in(cover, to))
}

spec fn Ground.step_offers(self, from: Int, across: Int, down: Int, way: Entry) -> Bool {
  way.value == from + across + down
    and way.key == @arrival(from, across, down)
    and way.key < @known(from + across + down)
}

// One of the sixteen steps from this cell gives that time and index, and beats the time known
// there.
spec fn Ground.offers(self, from: Int, way: Entry) -> Bool {
  @offers_short(from, way) or @offers_long(from, way)
}

spec fn Ground.offers_short(self, from: Int, way: Entry) -> Bool {
  opaque

  @step_offers(from, 0, -@stride, way)
    or @step_offers(from, -1, 0, way)
    or @step_offers(from, 1, 0, way)
    or @step_offers(from, 0, @stride, way)
    or @step_offers(from, -1, -@stride, way)
    or @step_offers(from, 1, -@stride, way)
    or @step_offers(from, -1, @stride, way)
    or @step_offers(from, 1, @stride, way)
}

// A long step goes twice `along` and once `aside`. So it crosses the cell that's `along` from its
// start, and the one that's `aside` from that.
spec fn Ground.long_arrival(self, from: Int, along: Int, aside: Int) -> Int {
  @known(from) + slowed_ms(@bare_long_ms(from, along, aside), long_sum(@cover, from, along, aside))
}

spec fn Ground.bare_long_ms(self, from: Int, along: Int, aside: Int) -> u32 {
  if not @can_cross(from, along, aside) { return impassable }
  @steps.long.ms_for(@height(from + 2 * along + aside) - @height(from))
}

spec fn long_sum(cover: [Packed], from: Int, along: Int, aside: Int) -> Int {
  slowness_in(cover, from)
    + slowness_in(cover, from + along)
    + slowness_in(cover, from + along + aside)
    + slowness_in(cover, from + 2 * along + aside)
}

// There's no cliff on the way through either of the crossed cells. Water is a cliff too.
spec fn Ground.can_cross(self, from: Int, along: Int, aside: Int) -> Bool {
  (ahead, slant, to) = (from + along, from + along + aside, from + 2 * along + aside)
  (@height(ahead) - @height(from)).abs() <= @steps.straight.max_rise
    and (@height(to) - @height(ahead)).abs() <= @steps.diagonal.max_rise
    and (@height(slant) - @height(from)).abs() <= @steps.diagonal.max_rise
    and (@height(to) - @height(slant)).abs() <= @steps.straight.max_rise
}

spec fn Ground.has_short_step(self, from: Int, across: Int, down: Int) -> Bool {
  @bare_ms(from, across, down) < impassable
}

// A long step never gets past water or a cliff, since short steps go through both crossed cells to
// the same end. That's if the tables have a time for every rise that they allow, and water is a
// cliff from the start.
pub proof fn short_steps_go_where_long_ones_do(ground: Ground, from: Int, along: Int, aside: Int) {
  (straight, diagonal) = (ground.steps.straight, ground.steps.diagonal)

  require along != 0, aside != 0
  require every rise: Int {
    straight.allows(rise) == (straight.ms_for(rise) != impassable)
  }

  require every rise: Int {
    diagonal.allows(rise) == (diagonal.ms_for(rise) != impassable)
  }

  require (ground.wet - ground.height(from)).abs() > max(straight.max_rise, diagonal.max_rise)

  claim ground.can_cross(from, along, aside)
    == (ground.has_short_step(from, along, 0)
      and ground.has_short_step(from + along, along, aside)
      and ground.has_short_step(from, along, aside)
      and ground.has_short_step(from + along + aside, along, 0))
}

spec fn Ground.long_step_offers(self, from: Int, along: Int, aside: Int, way: Entry) -> Bool {
  way.value == from + 2 * along + aside
    and way.key == @long_arrival(from, along, aside)
    and way.key < @known(from + 2 * along + aside)
}

spec fn Ground.offers_long(self, from: Int, way: Entry) -> Bool {
  opaque

  @long_step_offers(from, -@stride, -1, way)
    or @long_step_offers(from, -@stride, 1, way)
    or @long_step_offers(from, -1, -@stride, way)
    or @long_step_offers(from, 1, -@stride, way)
    or @long_step_offers(from, -1, @stride, way)
    or @long_step_offers(from, 1, @stride, way)
    or @long_step_offers(from, @stride, -1, way)
    or @long_step_offers(from, @stride, 1, way)
}

// No step is slower where the ground is nowhere slower. Having no cover is quickest of all.
pub proof fn less_cover_slows_no_step(slow: Ground, less: [Packed], from: Int, a: Int, b: Int) {
  require less.size == 0
    or every index: Int { slowness_in(less, index) <= slowness_in(slow.cover, index) }

  quick = Ground { ..slow, cover: less }
  claim quick.arrival(from, a, b) <= slow.arrival(from, a, b)
  claim quick.long_arrival(from, a, b) <= slow.long_arrival(from, a, b)

  // Short and long steps are slowed by the same rule.
  walking.quicker_ground_is_never_slower(
    slow.bare_ms(from, a, b),
    short_sum(less, from, from + a + b),
    short_sum(slow.cover, from, from + a + b),
  )
  walking.quicker_ground_is_never_slower(
    slow.bare_long_ms(from, a, b),
    long_sum(less, from, a, b),
    long_sum(slow.cover, from, a, b),
  )
}

// Whatever the cover is, a step that water or a cliff forbids makes no offer.
pub proof fn cover_opens_no_step(ground: Ground, from: Int, a: Int, b: Int, way: Entry) {
  claim if ground.step_offers(from, a, b, way) { ground.has_short_step(from, a, b) }
  claim if ground.long_step_offers(from, a, b, way) { ground.bare_long_ms(from, a, b) < impassable }
}

spec fn Ground.is_shore(self, index: Int) -> Bool {
  @is_wet(index - 2 * @stride)
    or @is_wet(index - 2)
    or @is_wet(index + 2)
    or @is_wet(index + 2 * @stride)
}

spec fn ground_of(
  heights: TileHeights,
  cover: [Packed],
  ms: [u32],
  stride: Stride,
  steps: Steps,
) -> Ground {
  match heights {
    :levels(_, levels) => level_ground(levels, cover, ms, stride, steps)
    :heights(exact) => Ground {
      heights: exact.map(height => Int(height)),
      wet: water,
      cover,
      ms,
      stride,
      steps,
    }
  }
}

spec fn level_ground(
  levels: [u16],
  cover: [Packed],
  ms: [u32],
  stride: Stride,
  steps: Steps,
) -> Ground {
  Ground { heights: levels.map(level => Int(level)), wet: water_level, cover, ms, stride, steps }
}

// The offers are just those from these cells, and the shores among them have been added.
spec fn has_gathered(before: Offers, offers: Offers, ground: Ground, cells: [u32]) -> Bool {
  lists_offers(offers.times, offers.cells, offers.count, ground, cells)
    and lists_shores(before, offers.shores, offers.shore_count, ground, cells)
}

// Replaces the offers by those from these cells. `heights` and `ms` have rows of `stride` cells,
// and so does `cover` unless the tile has none.
pub simd fn Offers.gather(
  edit self,
  cells: [u32],
  heights: TileHeights,
  cover: [Packed],
  ms: [u32],
  stride: Stride,
  steps: Steps,
) {
  require cells.size <= max_batch, @has_room_for_shores()

  // Trying eight steps side by side and trying them singly both meet this one claim.
  claim if heights.is_sound() and ms.size <= 1 << 32 {
    has_gathered(old self, self, ground_of(heights, cover, ms, stride, steps), cells)
  }

  claim never allocates

  // A tile with no cover has its own copy of each loop, which never looks for any.
  if cover.is_empty() {
    @gather_under([], cells, heights, ms, stride, steps)
  } else {
    @gather_under(cover, cells, heights, ms, stride, steps)
  }
}

inline fn Offers.gather_under(
  edit self,
  cover: [Packed],
  cells: [u32],
  heights: TileHeights,
  ms: [u32],
  stride: Stride,
  steps: Steps,
) {
  require cells.size <= max_batch, @has_room_for_shores()
  claim if heights.is_sound() and ms.size <= 1 << 32 {
    has_gathered(old self, self, ground_of(heights, cover, ms, stride, steps), cells)
  }

  match heights {
    :levels(_, levels) if steps.by_level.is_empty() => {
      @gather_singly(cells, levels, cover, ms, stride, steps, water_level, level => Int(level))
    }
    // Most tiles have this stride, and their copy of the loop is quicker for knowing it.
    :levels(_, levels) if stride == tiling.max_stride => {
      @gather_by_rows(cells, levels, cover, ms, tiling.max_stride, steps)
    }
    :levels(_, levels) => @gather_by_rows(cells, levels, cover, ms, stride, steps)
    :heights(exact) =>
      @gather_singly(cells, exact, cover, ms, stride, steps, water, height => Int(height))
  }
}

// Tries one step at a time.
inline fn Offers.gather_singly<H: Plain>(
  edit self,
  cells: [u32],
  heights: [H],
  cover: [Packed],
  ms: [u32],
  stride: Stride,
  steps: Steps,
  wet: Int,
  to_int: pure fn(H) -> Int,
) {
  require cells.size <= max_batch, heights.size == ms.size
  spec ground = Ground { heights: heights.map(to_int), wet, cover, ms, stride, steps }
  claim has_gathered(old self, self, ground, cells)

  var count: Size = 0, shore_count: Size = @shore_count
  for cell in cells {
    here = Int(cell)
    if not is_clear_of_ends(here, stride, ms.size) { panic("a queued cell is inside the border") }
    @try_short_steps(edit count, here, heights, cover, ms, stride, steps, wet, to_int)
    @try_long_steps(edit count, here, heights, cover, ms, stride, steps, wet, to_int)
    @shores[shore_count] = cell
    shore_count += Int(is_shore(here, heights, stride, wet, to_int))
  }

  (@count, @shore_count) = (count, shore_count)
}

// Every step from this index leads to another, with one to spare at the end.
inline fn is_clear_of_ends(here: Int, stride: Stride, size: Size) -> Bool {
  2 * stride < here < size - 2 * stride - 2
}

inline fn is_shore<H: Plain>(
  here: Int,
  heights: [H],
  stride: Stride,
  wet: Int,
  to_int: pure fn(H) -> Int,
) -> Bool {
  require is_clear_of_ends(here, stride, heights.size)

  (to_int(heights[here - 2 * stride]) == wet)
    | (to_int(heights[here - 2]) == wet)
    | (to_int(heights[here + 2]) == wet)
    | (to_int(heights[here + 2 * stride]) == wet)
}

// Adds the offers of one cell's short steps.
inline fn Offers.try_short_steps<H: Plain>(
  edit self,
  edit count: Size,
  here: Int,
  heights: [H],
  cover: [Packed],
  ms: [u32],
  stride: Stride,
  steps: Steps,
  wet: Int,
  to_int: pure fn(H) -> Int,
) {
  require is_clear_of_ends(here, stride, ms.size), heights.size == ms.size
  spec ground = Ground { heights: heights.map(to_int), wet, cover, ms, stride, steps }
  claim every way: Entry {
    lists(@times, @cells, count, way)
      == (lists(old @times, old @cells, old count, way) or ground.offers_short(here, way))
  }

  (now, height, north, south) = (Int(ms[here]), to_int(heights[here]), here - stride, here + stride)
  (wet_north, wet_south) = (to_int(heights[north]) == wet, to_int(heights[south]) == wet)
  (wet_west, wet_east) = (to_int(heights[here - 1]) == wet, to_int(heights[here + 1]) == wet)
  for next in [north, here - 1, here + 1, south] {
    bare = steps.straight.ms(to_int(heights[next]) - height)
    @add(edit count, next, now + short_step_ms(bare, cover, here, next), ms[next])
  }

  for (beside, is_wet_beside) in [(north, wet_north), (south, wet_south)] {
    for (next, is_wet_across) in [(beside - 1, wet_west), (beside + 1, wet_east)] {
      // Otherwise a walker could slip through a river that runs diagonally.
      if is_wet_beside and is_wet_across { continue }
      bare = steps.diagonal.ms(to_int(heights[next]) - height)
      @add(edit count, next, now + short_step_ms(bare, cover, here, next), ms[next])
    }
  }
}

// Adds the offers of one cell's long steps.
inline fn Offers.try_long_steps<H: Plain>(
  edit self,
  edit count: Size,
  here: Int,
  heights: [H],
  cover: [Packed],
  ms: [u32],
  stride: Stride,
  steps: Steps,
  _wet: Int,
  to_int: pure fn(H) -> Int,
) {
  require is_clear_of_ends(here, stride, ms.size), heights.size == ms.size
  spec ground = Ground { heights: heights.map(to_int), wet: _wet, cover, ms, stride, steps }
  claim every way: Entry {
    lists(@times, @cells, count, way)
      == (lists(old @times, old @cells, old count, way) or ground.offers_long(here, way))
  }

  (now, height) = (Int(ms[here]), to_int(heights[here]))
  for (along, sideways) in [(-stride, 1), (-1, stride), (1, stride), (stride, 1)] {
    for aside in [-sideways, sideways] {
      (ahead, slant) = (to_int(heights[here + along]), to_int(heights[here + along + aside]))
      next = here + 2 * along + aside
      end = to_int(heights[next])

      // Each diagonal step here passes the other crossed cell, so it's never between two of water.
      can_cross = steps.straight.allows(ahead - height)
        and steps.diagonal.allows(end - ahead)
        and steps.diagonal.allows(slant - height)
        and steps.straight.allows(end - slant)
      if can_cross {
        bare = steps.long.ms(end - height)
        @add(edit count, next, now + long_step_ms(bare, cover, here, along, aside), ms[next])
      }
    }
  }
}

// `bare` is the step's time with no cover.
inline fn short_step_ms(bare: u32, cover: [Packed], from: Int, to: Int) -> u32 {
  claim result == slowed_ms(bare, short_sum(cover, from, to))

  if cover.is_empty() { return bare }
  slowed(bare, 2 * (u32(cover[from]) + cover[to]))
}

inline fn long_step_ms(bare: u32, cover: [Packed], from: Int, along: Int, aside: Int) -> u32 {
  claim result == slowed_ms(bare, long_sum(cover, from, along, aside))

  if cover.is_empty() { return bare }
  (ahead, slant, to) = (from + along, from + along + aside, from + 2 * along + aside)
  slowed(bare, u32(cover[from]) + cover[ahead] + cover[slant] + cover[to])
}

// A step that's no better is written too, and then written over, since a branch here would be
// unpredictable.
inline fn Offers.add(edit self, edit count: Size, cell: Int, time: Int, known: u32) {
  claim every way: Entry {
    lists(@times, @cells, count, way)
      == (lists(old @times, old @cells, old count, way)
        or (way.value == cell and way.key == time and time < known))
  }

  @cells[count] = u32(cell)
  @times[count] = u32(min(time, Int(known)))
  count += Int(time < known)
}

// Tries a cell's short steps side by side, and then its long ones. The lanes of the short steps are
// the three cells to its north, the one to its west, the three to its south and the one to its
// east. Those of the long steps go row by row.
inline fn Offers.gather_by_rows(
  edit self,
  cells: [u32],
  levels: [u16],
  cover: [Packed],
  ms: [u32],
  stride: Stride,
  steps: Steps,
) {
  require cells.size <= max_batch, levels.size == ms.size, steps.by_level.size == by_level_size
  require cover.is_empty() or cover.size == ms.size
  spec ground = level_ground(levels, cover, ms, stride, steps)
  spec applies = are_levels(levels) and ms.size <= 1 << 32
  claim if applies { has_gathered(old self, self, ground, cells) }

  var count: Size = 0, shore_count: Size = @shore_count
  (line, by_level) = (u32(stride), steps.by_level[..])
  offsets: Row = [0, 1, 2, line, 2 * line, 2 * line + 1, 2 * line + 2, line + 2]
  long_offsets: Row = [0, 2, line - 1, line + 3, 3 * line - 1, 3 * line + 3, 4 * line, 4 * line + 2]
  for cell in cells {
    here = Int(cell)
    if not is_clear_of_ends(here, stride, ms.size) { panic("a queued cell is inside the border") }
    top = here - stride - 1

    // The front is about to reach these lines, which are seldom in the cache.
    for ahead in [top - 3 * stride, top + 5 * stride] {
      levels.prefetch(ahead)
      ms.prefetch(ahead)
      if not cover.is_empty() { cover.prefetch(ahead) }
    }

    if is_shore(here, levels, stride, water_level, level => Int(level)) {
      @shores[shore_count] = cell
      shore_count += 1
    }

    bare = inverted_steps(top, levels, stride, by_level, ms, steps)
    inverted = slowed_steps(bare, here, cover, stride)
    (times, mask) = better_times(ms[here], inverted, known_around(top, ms, stride))
    prove if applies {
      every way: Entry {
        is_in_lanes(times, offsets, top, mask, way) == ground.offers_short(cell, way)
      }
    } by {
      lanes_are_steps(ground, top, times, offsets, mask)
    }

    @add_lanes(edit count, times, offsets, top, mask)

    bare_long = inverted_long_steps(here, levels, stride, by_level, ms, steps)
    inverted_long = slowed_long_steps(bare_long, here, cover, stride)
    (long_times, long_mask) = better_times(ms[here], inverted_long, long_ends(here, ms, stride))
    prove if applies {
      every way: Entry {
        is_in_lanes(long_times, long_offsets, top - stride, long_mask, way)
          == ground.offers_long(cell, way)
      }
    } by {
      lanes_are_long_steps(ground, top - stride, long_times, long_offsets, long_mask)
    }

    @add_lanes(edit count, long_times, long_offsets, top - stride, long_mask)
  }

  (@count, @shore_count) = (count, shore_count)
}

// Returns the times of a cell's short steps with no cover, with their bits inverted. `top` is the
// cell to its northwest.
inline fn inverted_steps(
  top: Int,
  levels: [u16],
  stride: Stride,
  by_level: [u32],
  _ms: [u32],
  _steps: Steps,
) -> Row {
  require 0 <= top < levels.size - 2 * stride - 3, by_level.size == by_level_size
  proved require by_level == _steps.by_level
  spec ground = level_ground(levels, [], _ms, stride, _steps)
  spec from = top + stride + 1
  claim if are_levels(levels) {
    every k in 0..8 {
      impassable - result[k] == ground.bare_ms(from, lane_across(k), lane_down(k, stride))
    }
  }

  (middle, bottom) = (top + stride, top + 2 * stride)
  straight = by_level[no_rise - Int(levels[middle + 1])..]
  diagonal = straight[to_diagonal..]
  (north, west) = (levels[top + 1], levels[middle])
  (south, east) = (levels[bottom + 1], levels[middle + 2])
  var inverted: Row = [
    diagonal[levels[top]],
    straight[north],
    diagonal[levels[top + 2]],
    straight[west],
    diagonal[levels[bottom]],
    straight[south],
    diagonal[levels[bottom + 2]],
    straight[east],
  ]

  if (north | west | south | east) > max_land_level {
    // Otherwise a walker could slip through a river that runs diagonally.
    between: Row = [north & west, 0, north & east, 0, south & west, 0, south & east, 0]
    for k in 0..8 {
      inverted[k] = if between[k] > max_land_level { ~impassable } else { inverted[k] }
    }
  }

  inverted
}

// Returns the times of a cell's long steps with no cover, with their bits inverted.
inline fn inverted_long_steps(
  here: Int,
  levels: [u16],
  stride: Stride,
  by_level: [u32],
  _ms: [u32],
  steps: Steps,
) -> Row {
  require is_clear_of_ends(here, stride, levels.size), by_level.size == by_level_size
  proved require by_level == steps.by_level
  spec ground = level_ground(levels, [], _ms, stride, steps)
  claim every k in 0..8 {
    impassable - result[k]
      == ground.bare_long_ms(here, lane_along(k, stride), lane_aside(k, stride))
  }

  (level, ends) = (levels[here], long_ends(here, levels, stride))
  long = by_level[to_long + no_rise - Int(level)..]
  var inverted: Row = [
    long[ends[0]],
    long[ends[1]],
    long[ends[2]],
    long[ends[3]],
    long[ends[4]],
    long[ends[5]],
    long[ends[6]],
    long[ends[7]],
  ]

  (ahead, slant) = crossed_cells(here, levels, stride)
  (max_straight, max_diagonal) = (u16(steps.straight.max_rise), u16(steps.diagonal.max_rise))
  for k in 0..8 {
    can_cross = (max(gap(level, ahead[k]), gap(slant[k], ends[k])) <= max_straight)
      & (max(gap(level, slant[k]), gap(ahead[k], ends[k])) <= max_diagonal)
    inverted[k] = if can_cross { inverted[k] } else { ~impassable }
  }

  inverted
}

inline fn gap(a: u16, b: u16) -> u16 { max(a, b) - min(a, b) }

// Slows a cell's short steps by their cover. The times go in and come out with their bits inverted.
inline fn slowed_steps(bare: Row, here: Int, cover: [Packed], stride: Stride) -> Row {
  claim every k in 0..8 {
    impassable - result[k] == slowed_ms(
      impassable - bare[k],
      short_sum(cover, here, here + lane_across(k) + lane_down(k, stride)),
    )
  }

  if cover.is_empty() { return bare }
  (north, south) = (here - stride, here + stride)
  ends = [
    cover[north - 1],
    cover[north],
    cover[north + 1],
    cover[here - 1],
    cover[south - 1],
    cover[south],
    cover[south + 1],
    cover[here + 1],
  ]

  var inverted = [u32(0); 8]
  own = u32(cover[here])
  for k in 0..8 { inverted[k] = ~slowed(~bare[k], 2 * (own + ends[k])) }
  inverted
}

// Does the same for its long steps.
inline fn slowed_long_steps(bare: Row, here: Int, cover: [Packed], stride: Stride) -> Row {
  claim every k in 0..8 {
    impassable - result[k] == slowed_ms(
      impassable - bare[k],
      long_sum(cover, here, lane_along(k, stride), lane_aside(k, stride)),
    )
  }

  if cover.is_empty() { return bare }
  (own, ends) = (u32(cover[here]), long_ends(here, cover, stride))
  (ahead, slant) = crossed_cells(here, cover, stride)
  var inverted = [u32(0); 8]
  for k in 0..8 {
    inverted[k] = ~slowed(~bare[k], own + ahead[k] + slant[k] + ends[k])
  }

  inverted
}

// What a tile has in the cells that each long step crosses, straight ahead and on the slant.
inline fn crossed_cells<T: Plain>(here: Int, items: [T], stride: Stride) -> ([T; 8], [T; 8]) {
  require is_clear_of_ends(here, stride, items.size)

  (north, west) = (items[here - stride], items[here - 1])
  (south, east) = (items[here + stride], items[here + 1])
  (northwest, northeast) = (items[here - stride - 1], items[here - stride + 1])
  (southwest, southeast) = (items[here + stride - 1], items[here + stride + 1])
  (
    [north, north, west, east, west, east, south, south],
    [northwest, northeast, northwest, northeast, southwest, southeast, southwest, southeast],
  )
}

// What a tile has at the ends of a cell's long steps, row by row.
inline fn long_ends<T: Plain>(here: Int, items: [T], stride: Stride) -> [T; 8] {
  require is_clear_of_ends(here, stride, items.size)
  claim every k in 0..8 { identical(result[k], items[lane_end(k, here, stride)]) }

  [
    items[here - 2 * stride - 1],
    items[here - 2 * stride + 1],
    items[here - stride - 2],
    items[here - stride + 2],
    items[here + stride - 2],
    items[here + stride + 2],
    items[here + 2 * stride - 1],
    items[here + 2 * stride + 1],
  ]
}

inline fn known_around(top: Int, ms: [u32], stride: Stride) -> Row {
  require 0 <= top < ms.size - 2 * stride - 3
  claim every k in 0..8 {
    result[k] == ms[top + stride + 1 + lane_across(k) + lane_down(k, stride)]
  }

  var known = [u32(0); 8]
  (bottom, known_west, known_east) = (top + 2 * stride, ms[top + stride], ms[top + stride + 2])
  for k in 0..4 { known[k] = ms[top + k] }
  for k in 0..4 { known[4 + k] = ms[bottom + k] }
  for k in 0..8 {
    known[k] = if k == 3 { known_west } else { known[k] }
  }

  for k in 0..8 {
    known[k] = if k == 7 { known_east } else { known[k] }
  }

  known
}

// Returns when each step ends, or `impassable` if that's less, and a mask of those that are better.
inline fn better_times(now: u32, inverted: Row, known: Row) -> (Row, u8) {
  claim every k in 0..8 {
    result.0[k] == min(now + impassable - inverted[k], impassable)
  }

  claim every k in 0..8 { has_lane(result.1, k) == (result.0[k] < known[k]) }

  var times = [u32(0); 8], is_better: u32 = 0
  for k in 0..8 { times[k] = ~(max(inverted[k], now) - now) }
  for k in 0..8 {
    is_better |= if times[k] < known[k] { u32(1) << k } else { 0 }
  }

  (times, u8.wrap(is_better))
}

inline fn Offers.add_lanes(
  edit self,
  edit count: Size,
  times: Row,
  offsets: Row,
  top: Size,
  mask: u8,
) {
  claim every way: Entry {
    lists(@times, @cells, count, way)
      == (lists(old @times, old @cells, old count, way)
        or is_in_lanes(times, offsets, top, mask, way))
  }

  (chosen_times, chosen_offsets) = (chosen(times, mask), chosen(offsets, mask))
  for k in 0..8 { @times[count + k] = chosen_times[k] }
  for k in 0..8 { @cells[count + k] = chosen_offsets[k] +% u32.wrap(top) }
  proof counts_lanes(mask)

  proof lists_lanes(@times, @cells, count, times, offsets, top, mask, 8)
  count += mask.count_ones()
}
