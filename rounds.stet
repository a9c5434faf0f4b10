// Searches a whole terrain, by running Dijkstra's algorithm in all the tiles on the front at once.
//
// In each *round*, every such tile is searched up to the same time, the *horizon*. Then each tells
// its neighbors the times of the cells that they share. One that's better than the neighbor knew
// puts that cell back in its queue, so whatever it got wrong without it is corrected in the next
// round. The search ends when no cell is waiting and no time is on its way, and then every step in
// the terrain has been tried from its cell's final time.

import parallel
import ./dijkstra { Crossing, Front, QueueFull, Rules, Searcher }
import ./pace { Pace }
import ./radix_heap { Entry }
import ./terrain { Cell, Terrain }
import ./tile_times { TileTimes }

// Tiles are dealt out to this many searchers at most, however many cores there are.
const max_searchers = 32

// With fewer entries than this on the front, a round isn't worth sharing among cores.
const min_parallel_entries = 64

// A tile that's `active` keeps its times there, and `places` says where.
type Search { times: List<TileTimes>, places: List<u32?>, active: List<Front> = [] }

// Returns the times for each tile, and how many times it stepped out from a cell.
pub fn search(land: Terrain, start: Cell, rules: Rules) -> (List<TileTimes>, Int) fails QueueFull {
  count = land.tiles.count()
  var state = Search { times: List.filled(count, TileTimes {}), places: List.filled(count, none) }
  first = land.tiles.owner_of(start)
  state.deliver(land, Crossing {
    tile: u32(first.number),
    way: Entry { key: 0, value: u32(first.index_of(start)) },
  })

  var searchers = List<Searcher>(), pace = Pace(rules.tick_bits)
  while state.active.min_by(front => front.soonest)?.soonest is some(soonest) {
    horizon = pace.next_horizon(soonest)
    run_round(edit state.active, edit searchers, land, rules, horizon)
    if is_overfull(state.active, rules.queue_capacity) { fail QueueFull {} }

    for edit searcher in searchers {
      for crossing in searcher.departures { state.deliver(land, crossing) }
      searcher.departures.clear()
    }

    state.line_up()
  }

  (take state.times, searchers.sum(searcher => searcher.visits))
}

// More than `capacity` cells have yet to be stepped from. The first count is quick, and is never
// less than the second.
fn is_overfull(active: [Front], capacity: Size) -> Bool {
  active.sum(front => front.entry_count()) > capacity
    and active.sum(front => front.count_pending_cells()) > capacity
}

fn run_round(
  edit active: [Front],
  edit searchers: List<Searcher>,
  land: Terrain,
  rules: Rules,
  horizon: Int,
) fails QueueFull {
  is_small = active.sum(front => front.entry_count()) < min_parallel_entries
  share = if is_small { active.size } else { active.size.ceil_div(max_searchers) }
  count = active.size.ceil_div(share)
  while searchers.size < count { searchers.push(Searcher(rules)) }
  parallel.each_index(count, k => {
    for edit front in active.chunk_up_to(k, share) {
      if front.soonest < horizon { searchers[k].advance(edit front, land, rules, horizon) }
    }
  })
}

// Gives a tile a time for one of its cells, unless it already has one as good.
inline fn Search.deliver(edit self, land: Terrain, crossing: Crossing) {
  (number, way) = (Int(crossing.tile), crossing.way)
  if @places[number] is none {
    if not @times[number].is_beaten_by(way) { return }
    @places[number] = u32(@active.size)
    @active.push(Front {
      tile: land.tiles.tile(number),
      times: replace(edit @times[number], TileTimes {}),
    })
  }

  edit front = @active[@places[number] else panic("the tile is active")]
  if front.times.is_beaten_by(way) {
    front.arrivals.push(way)
    front.soonest = min(front.soonest, way.key)
  }
}

// Puts the busiest tiles first, so that no core starts on one as the round is ending, and retires
// those with nothing to do.
fn Search.line_up(edit self) {
  @active.sort_by(front => -front.entry_count())
  while @active.last()?.entry_count() == 0 and @active.pop() is some(idle) {
    number = idle.tile.number
    @places[number] = none
    @times[number] = take idle.times
  }

  for place, front in @active { @places[front.tile.number] = u32(place) }
}
