import random
import ./terrain { Height, Slowness }
import ./tiling { pitch }

// Returns how many visits a search from the middle makes, or none if its queue is too small.
fn visits_with(land: Terrain, queue_capacity: Size) -> Int? {
  middle = Cell { column: land.columns / 2, row: land.rows / 2 }
  (_, visits) = search(land, middle, Rules(land, 24h, queue_capacity)) catch QueueFull(_) {
    return none
  }

  visits
}

test "a search that fits in one queue fits in every larger one" {
  var rng = random.new(2)
  land = Terrain(50, 50, 10, _ => Height(rng.below(30)))
  fits = List.filled_by(100, i => visits_with(land, queue_capacity: 8 * i) is not none)
  expect fits.is_sorted() and fits.has(false) and fits.has(true)
}

// The strip is in two tiles. A queue that's only just large enough is the likeliest to go wrong.
test "a queue's capacity decides whether a search fails, and nothing else" (
  is_strip: Bool,
  slowest: Slowness?,
  seed: u32,
) {
  set_time_limit(120s)
  var rng = random.new(seed)
  (columns, rows) = if is_strip { (pitch + 20, 12) } else { (50, 50) }
  relief = 1 + rng.below(150)
  var land = Terrain(columns, rows, 10, _ => Height(rng.below(relief)))
  if slowest is some(most) { land.set_cover((_, _) => 100 + rng.below(most - 99)) }

  capacities = List.filled_by(4096, capacity => capacity)
  least = capacities.partition_point(capacity => visits_with(land, capacity) is none)
  unlimited = visits_with(land, 1 << 56)
  expect unlimited is not none
  for margin in [0, 1 + rng.below(10), rng.below(1000)] {
    expect visits_with(land, least + margin) == unlimited
  }

  expect visits_with(land, rng.below(least)) is none
}

// The path is covered in the first round, and leaves the other two rows resting.
test "cells that are resting count toward a queue's capacity" {
  var land = Terrain(101, 3, 10, cell => if cell.row == 1 { 0 } else { 90 })
  land.set_cover((cell, _) => if cell.row == 1 { 100 } else { 10_000 })
  (tile, rules) = (land.tiles.tile(0), Rules(land, 24h, queue_capacity: 1 << 20))
  way = Entry { key: 0, value: u32(tile.index_of(Cell { column: 50, row: 1 })) }
  var front = Front { tile, times: TileTimes {}, arrivals: [way], soonest: 0 }
  var searcher = Searcher(rules)
  searcher.advance(edit front, land, rules, horizon: 1_000_000)
  expect front.waiting.is_empty() and front.soonest > 1_000_000

  left = 303 - searcher.visits
  expect left > 150 and is_overfull([front], left - 1) and not is_overfull([front], left)

  // A cell counts once, though it still has an entry for a time that has since been beaten.
  beaten = front.resting[0]
  front.resting.push(Entry { ..beaten, key: beaten.key + 1 })
  expect not is_overfull([front], left)
}
