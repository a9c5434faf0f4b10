// Dijkstra's algorithm in one tile, on a radix heap of times and cells' indexes.
//
// Cells are taken from the queue a *tick* at a time, in any order, so that each stage of the work
// is a tight loop over many of them. Whenever a cell gets a better time it's queued again, so the
// final times don't depend on that order. An entry whose key is no longer its cell's time
// is *stale*.

import ./batch_queue { BatchQueue }
import ./buckets { LowBits }
import ./cover { Packed }
import ./offers { Offers, TileLand, max_batch, max_offers }
import ./radix_heap { Entry }
import ./step_tables { Steps }
import ./terrain { Terrain }
import ./tile_heights { TileHeights }
import ./tile_times { TileTimes }
import ./tiling { Direction, Stride, Tile, Tiling }

pub data QueueFull {}

// A tick is 2^tick_bits ms, which is under two of the quickest steps. So a cell is seldom the way
// to another in the same tick, and one that is can't be the way to a third.
// Every cell starts with the time `unreached`, so that no step past the limit is ever better.
pub data Rules { steps: Steps, tick_bits: LowBits, unreached: u32, queue_capacity: Size }

pub fn Rules.new(land: Terrain, limit: Duration, queue_capacity: Size) -> Rules {
  steps = Steps(land.cell_size, is_large_map: land.tiles.count() > 1)
  tick_bits = LowBits(steps.quickest_ms().bit_width())
  Rules { steps, tick_bits, unreached: u32(limit.ms() + 1), queue_capacity }
}

// A time for a cell in another tile, with its index there.
pub data Crossing { tile: u32, way: Entry }

// A tile's part of a search in progress.
pub data Front {
  tile: Tile,
  times: TileTimes,
  waiting: List<Entry> = [],       // Cells that have yet to be stepped from.
  resting: List<Entry> = [],       // More of those, until a horizon passes them. Some may be stale.
  arrivals: List<Entry> = [],      // Times that have yet to be compared with `times`.
  soonest: u32 = u32.max_value(),  // The earliest time in those three lists.
}

// Counts the entries in all three lists, where a cell may have several.
pub fn Front.entry_count(self) -> Int { @waiting.size + @resting.size + @arrivals.size }

// Counts the cells that have yet to be stepped from, whether they're waiting or resting.
pub fn Front.count_pending_cells(self) -> Int {
  @waiting.size + @resting.count(way => @times.ms[way.value] == way.key)
}

// Moves the resting cells that are before `horizon` to `waiting`. Returns the soonest time that's
// left.
fn Front.wake(edit self, horizon: Int) -> u32 {
  claim @waiting == old @waiting + (old @resting).filter(way => way.key < horizon)
  claim @resting == (old @resting).filter(way => way.key >= horizon)
  claim every way in @resting { result <= way.key }

  spec all = @resting
  var kept: Size = 0, soonest = u32.max_value()
  for i in 0..@resting.size {
    invariant kept <= i and @resting.size == all.size and @resting[i..] == all[i..]
    invariant @resting[..kept] == all[..i].filter(way => way.key >= horizon)

    way = @resting[i]
    if way.key < horizon {
      @waiting.push(way)
    } else {
      @resting[kept] = way
      kept += 1
      soonest = min(soonest, way.key)
    }
  }

  @resting.truncate(kept)
  soonest
}

// The next round queues every cell that's waiting. In slow ground, a cell may not be due for
// hundreds of rounds, and it would cost too much to queue it in each. So in a tile with cover, they
// all rest.
fn Front.rest_if_covered(edit self, tile: TileLand) {
  if tile.cover.is_empty() { return }
  @resting.extend(@waiting)
  @waiting.clear()
}

// A queue and other scratch space, which serve one tile after another.
pub type Searcher {
  queue: BatchQueue,
  pub departures: List<Crossing> = [],  // It's for the caller to deliver these.
  pub readonly visits: Int = 0,         // How many times it has stepped out from a cell.
  cells: [u32; max_batch] = [0; max_batch],
  offers: Offers = Offers {},
}

pub fn Searcher.new(rules: Rules) -> Searcher { Searcher { queue: BatchQueue(0, rules.tick_bits) } }

// Steps out from each cell in turn, until it has taken a batch that's past `horizon`.
pub fn Searcher.advance(edit self, edit front: Front, land: Terrain, rules: Rules, horizon: Int)
    fails QueueFull {
  claim @queue.capacity <= max(old @queue.capacity, rules.queue_capacity)
  claim before BatchQueue.new(capacity, _) { capacity <= rules.queue_capacity }

  if front.times.ms.is_empty() {
    front.times.ms = List.filled(front.tile.size(), rules.unreached)
  }

  front.times.earliest = min(front.times.earliest, front.soonest)
  tile = TileLand {
    heights: land.heights[front.tile.number],
    cover: land.cover.by_tile[front.tile.number],
    stride: front.tile.stride(),
    steps: rules.steps,
  }

  soonest_resting = front.wake(horizon)
  @load(edit front, rules)
  loop {
    pause = @step_out(edit front.times.ms, tile, horizon)
    @share_shores(front, land.tiles)
    match pause {
      :many_shores => {}
      :at_horizon => break
      :queue_outgrown => {
        // Reloading a queue that can't grow might make room, but it would reorder the work. Then a
        // search could succeed with one capacity and fail with a larger one.
        if @queue.size + @offers.count > rules.queue_capacity { fail QueueFull {} }

        for i in 0..@offers.count {
          front.arrivals.push(Entry { key: @offers.times[i], value: @offers.cells[i] })
        }

        @unload(edit front)
        @load(edit front, rules)
      }
    }
  }

  @unload(edit front)
  front.soonest = min(front.soonest, soonest_resting)
  front.rest_if_covered(tile)
}

// Why the main loop stopped. If the queue is outgrown, the last offers have yet to be taken up.
type Pause = at_horizon | many_shores | queue_outgrown

// This is the search's main loop.
fn Searcher.step_out(edit self, edit ms: [u32], tile: TileLand, horizon: Int) -> Pause {
  claim never allocates

  while @queue.size > 0 and @queue.floor < horizon {
    if not @offers.has_room_for_shores() { return :many_shores }
    count = @take_batch(ms)
    @visits += count
    @offers.gather(@cells[..count], tile, ms)
    if @queue.size + @offers.count > @queue.capacity { return :queue_outgrown }
    queue_offers(edit @queue, @offers, edit ms)
  }

  :at_horizon
}

// Sends each shore cell's time to any neighbors that have the cell too. One that only touches this
// tile at a corner hears of it through one of those.
simd fn Searcher.share_shores(edit self, front: Front, tiles: Tiling) {
  for index in @offers.shores[..@offers.shore_count] {
    cell = front.tile.cell_at(index)
    for side in [Direction.north, Direction.west, Direction.east, Direction.south] {
      other = tiles.sharing(front.tile, cell, side) else continue
      way = Entry { key: front.times.ms[index], value: u32(other.index_of(cell)) }
      @departures.push(Crossing { tile: u32(other.number), way })
    }
  }

  @offers.shore_count = 0
}

// Queues the cells that are waiting, and the arrivals that are improvements. A queue never grows,
// so one that's too small for them is replaced.
fn Searcher.load(edit self, edit front: Front, rules: Rules) fails QueueFull {
  claim @queue.capacity <= max(old @queue.capacity, rules.queue_capacity)

  // However tight the queue is, no cell is dropped unless it has a better time.
  claim if succeeds {
    every way in old front.waiting {
      front.times.ms.get(way.value) != way.key or @queue.count_of(way) > 0
    }
  }

  for way in front.arrivals {
    if way.key < front.times.ms[way.value] {
      front.times.ms[way.value] = way.key
      front.waiting.push(way)
    }
  }

  front.arrivals.clear()
  front.waiting.retain(way => front.times.ms[way.value] == way.key)
  if front.waiting.size > rules.queue_capacity { fail QueueFull {} }

  wanted = 2 * front.waiting.size + min(max_offers, front.times.ms.size)
  if @queue.capacity < min(wanted, rules.queue_capacity) {
    @queue = BatchQueue(min(wanted + wanted / 2, rules.queue_capacity), rules.tick_bits)
  }

  for at, way in front.waiting {
    invariant every queued in front.waiting[..at] { @queue.count_of(queued) > 0 }

    @queue.push(way)
  }

  front.waiting.clear()
}

// Empties the queue, and leaves its cells waiting.
fn Searcher.unload(edit self, edit front: Front) {
  while @queue.size > 0 {
    batch = @queue.pop_any()
    (times, cells) = @queue.read(batch)
    for i, cell in cells {
      if front.times.ms[cell] == times[i] {
        front.waiting.push(Entry { key: times[i], value: cell })
      }
    }
  }

  @queue.rewind()
  front.soonest = front.waiting.min_by(way => way.key)?.key else u32.max_value()
}

// Moves some of the earliest tick's cells from the queue to `cells`, unless they're stale, and
// counts them.
simd fn Searcher.take_batch(edit self, ms: [u32]) -> Size {
  batch = @queue.pop_near_least(max_batch)
  (times, cells) = @queue.read(batch)
  var count: Size = 0
  for i, cell in cells {
    @cells[count] = cell
    count += Int(ms[cell] == times[i])
  }

  count
}

// An offer may have been beaten by another from the same batch. It's then queued already stale,
// which is quicker than a branch that can't be predicted. Only a tie would look like a live entry.
simd fn queue_offers(edit queue: BatchQueue, offers: Offers, edit ms: [u32]) {
  claim never allocates

  for i in 0..offers.count {
    (cell, time) = (offers.cells[i], offers.times[i])
    known = ms[cell]
    ms[cell] = min(known, time)
    if time != known { queue.push(Entry { key: time, value: cell }) }
  }
}
