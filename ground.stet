// What a step is: where it leads, how long it takes, and when it's allowed. None of this is built.
// It's what the claims in offers.stet hold the search's steps to, so it shares no code with them.

import ./chunk_slots { Entry }
import ./cover { Packed }
import ./step_tables { Steps }
import ./walking { impassable, slowed_ms }

// A tile as the claims see it. `wet` is the height that stands for water.
pub spec data Ground {
  heights: List<Int>,
  wet: Int,
  cover: List<Packed>,
  ms: List<u32>,
  stride: Int,
  steps: Steps,
}

spec fn Ground.height(self, index: Int) -> Int { @heights.get(index) else @wet }
spec fn Ground.is_wet(self, index: Int) -> Bool { @height(index) == @wet }
pub spec fn Ground.known(self, index: Int) -> Int { @ms.get(index) else 0 }

spec fn slowness_in(cover: [Packed], index: Int) -> Int {
  if 0 <= index < cover.size { cover[index] } else { 100 }
}

// When a walker would get to the cell whose index is `across` and `down` from this one.
pub spec fn Ground.arrival(self, from: Int, across: Int, down: Int) -> Int {
  @known(from)
    + slowed_ms(@bare_ms(from, across, down), short_sum(@cover, from, from + across + down))
}

// How long that step would take with no cover.
pub spec fn Ground.bare_ms(self, from: Int, across: Int, down: Int) -> u32 {
  rise = @height(from + across + down) - @height(from)
  if across == 0 or down == 0 { return @steps.straight.ms_for(rise) }
  if @is_wet(from + across) and @is_wet(from + down) { return impassable }
  @steps.diagonal.ms_for(rise)
}

pub spec fn short_sum(cover: [Packed], from: Int, to: Int) -> Int {
  2 * (slowness_in(cover, from) + slowness_in(cover, to))
}

spec fn Ground.step_offers(self, from: Int, across: Int, down: Int, way: Entry) -> Bool {
  way.value == from + across + down
    and way.key == @arrival(from, across, down)
    and way.key < @known(from + across + down)
}

// One of the sixteen steps from this cell gives that time and index, and beats the time known
// there.
pub spec fn Ground.offers(self, from: Int, way: Entry) -> Bool {
  @offers_short(from, way) or @offers_long(from, way)
}

pub spec fn Ground.offers_short(self, from: Int, way: Entry) -> Bool {
  opaque

  @step_offers(from, 0, -@stride, way)
    or @step_offers(from, -1, 0, way)
    or @step_offers(from, 1, 0, way)
    or @step_offers(from, 0, @stride, way)
    or @step_offers(from, -1, -@stride, way)
    or @step_offers(from, 1, -@stride, way)
    or @step_offers(from, -1, @stride, way)
    or @step_offers(from, 1, @stride, way)
}

// A long step goes twice `along` and once `aside`. So it crosses the cell that's `along` from its
// start, and the one that's `aside` from that.
pub spec fn Ground.long_arrival(self, from: Int, along: Int, aside: Int) -> Int {
  @known(from) + slowed_ms(@bare_long_ms(from, along, aside), long_sum(@cover, from, along, aside))
}

pub spec fn Ground.bare_long_ms(self, from: Int, along: Int, aside: Int) -> u32 {
  if not @can_cross(from, along, aside) { return impassable }
  @steps.long.ms_for(@height(from + 2 * along + aside) - @height(from))
}

pub spec fn long_sum(cover: [Packed], from: Int, along: Int, aside: Int) -> Int {
  slowness_in(cover, from)
    + slowness_in(cover, from + along)
    + slowness_in(cover, from + along + aside)
    + slowness_in(cover, from + 2 * along + aside)
}

// There's no cliff on the way through either of the crossed cells. Water is a cliff too.
spec fn Ground.can_cross(self, from: Int, along: Int, aside: Int) -> Bool {
  (ahead, slant, to) = (from + along, from + along + aside, from + 2 * along + aside)
  (@height(ahead) - @height(from)).abs() <= @steps.straight.max_rise
    and (@height(to) - @height(ahead)).abs() <= @steps.diagonal.max_rise
    and (@height(slant) - @height(from)).abs() <= @steps.diagonal.max_rise
    and (@height(to) - @height(slant)).abs() <= @steps.straight.max_rise
}

spec fn Ground.has_short_step(self, from: Int, across: Int, down: Int) -> Bool {
  @bare_ms(from, across, down) < impassable
}

// A long step never gets past water or a cliff, since short steps go through both crossed cells to
// the same end. That's if the tables have a time for every rise that they allow, and water is a
// cliff from the start.
pub proof fn short_steps_go_where_long_ones_do(ground: Ground, from: Int, along: Int, aside: Int) {
  (straight, diagonal) = (ground.steps.straight, ground.steps.diagonal)

  require along != 0, aside != 0
  require every rise: Int {
    straight.allows(rise) == (straight.ms_for(rise) != impassable)
  }

  require every rise: Int {
    diagonal.allows(rise) == (diagonal.ms_for(rise) != impassable)
  }

  require (ground.wet - ground.height(from)).abs() > max(straight.max_rise, diagonal.max_rise)

  claim ground.can_cross(from, along, aside)
    == (ground.has_short_step(from, along, 0)
      and ground.has_short_step(from + along, along, aside)
      and ground.has_short_step(from, along, aside)
      and ground.has_short_step(from + along + aside, along, 0))
}

spec fn Ground.long_step_offers(self, from: Int, along: Int, aside: Int, way: Entry) -> Bool {
  way.value == from + 2 * along + aside
    and way.key == @long_arrival(from, along, aside)
    and way.key < @known(from + 2 * along + aside)
}

pub spec fn Ground.offers_long(self, from: Int, way: Entry) -> Bool {
  opaque

  @long_step_offers(from, -@stride, -1, way)
    or @long_step_offers(from, -@stride, 1, way)
    or @long_step_offers(from, -1, -@stride, way)
    or @long_step_offers(from, 1, -@stride, way)
    or @long_step_offers(from, -1, @stride, way)
    or @long_step_offers(from, 1, @stride, way)
    or @long_step_offers(from, @stride, -1, way)
    or @long_step_offers(from, @stride, 1, way)
}

// No step is slower where the ground is nowhere slower. Having no cover is quickest of all.
pub proof fn less_cover_slows_no_step(slow: Ground, less: [Packed], from: Int, a: Int, b: Int) {
  require less.size == 0
    or every index: Int { slowness_in(less, index) <= slowness_in(slow.cover, index) }

  quick = Ground { ..slow, cover: less }
  claim quick.arrival(from, a, b) <= slow.arrival(from, a, b)
  claim quick.long_arrival(from, a, b) <= slow.long_arrival(from, a, b)

  // Short and long steps are slowed by the same rule.
  walking.quicker_ground_is_never_slower(
    slow.bare_ms(from, a, b),
    short_sum(less, from, from + a + b),
    short_sum(slow.cover, from, from + a + b),
  )
  walking.quicker_ground_is_never_slower(
    slow.bare_long_ms(from, a, b),
    long_sum(less, from, a, b),
    long_sum(slow.cover, from, a, b),
  )
}

// Whatever the cover is, a step that water or a cliff forbids makes no offer.
pub proof fn cover_opens_no_step(ground: Ground, from: Int, a: Int, b: Int, way: Entry) {
  claim if ground.step_offers(from, a, b, way) { ground.has_short_step(from, a, b) }
  claim if ground.long_step_offers(from, a, b, way) { ground.bare_long_ms(from, a, b) < impassable }
}

pub spec fn Ground.is_shore(self, index: Int) -> Bool {
  @is_wet(index - 2 * @stride)
    or @is_wet(index - 2)
    or @is_wet(index + 2)
    or @is_wet(index + 2 * @stride)
}
