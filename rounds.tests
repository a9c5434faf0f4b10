import random
import ./terrain { Height }

// Returns how many visits a search from the middle makes, or none if its queue is too small.
fn visits_with(land: Terrain, queue_capacity: Size) -> Int? {
  middle = Cell { column: land.columns / 2, row: land.rows / 2 }
  (_, visits) = search(land, middle, Rules(land, 24h, queue_capacity)) catch QueueFull(_) {
    return none
  }

  visits
}

test "a search that fits in one queue fits in every larger one" {
  var rng = random.new(2)
  land = Terrain(50, 50, 10, _ => Height(rng.below(30)))
  fits = List.filled_by(100, i => visits_with(land, queue_capacity: 8 * i) is not none)
  expect fits.is_sorted() and fits.has(false) and fits.has(true)
}
