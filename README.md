# contour
How far could a missing walker have gone in three hours? This package spreads walking times across a terrain grid, by Dijkstra's algorithm on a radix heap that lives in a fixed pool of chunks. You can also use the heap by itself.

To add it to a project, run `stet add PATH/TO/THIS/FOLDER rescue/contour`. To see a map of a search in a made-up range of twenty million cells, run this here:

    stet build demo/main.stet -o tmp/demo && tmp/demo

## The search
```stet
import rescue/contour { Cell, Terrain }
import rescue/contour/terrain { Height }

fn main() {
  // A hillside with a lake to its west, in cells of 25 meters. Heights are in decimeters.
  land = Terrain(1000, 1000, cell_size: 25, height_of: cell => {
    if cell.column < 400 { none } else { Height(30 * (cell.column - 400)) }
  })

  times = contour.search(land, Cell { column: 500, row: 500 }, limit: 3h)
  Console.print("{times.count_within(3h)} cells to search")
  Console.print("{times.contour(1h).size} cells on the one-hour contour")
  if times.time_to(Cell { column: 400, row: 500 }) is some(time) {
    Console.print("the shore is {time.seconds() / 60} minutes away")
  }
}
```

| Call | What it does |
|-|-|
| `Terrain(columns, rows, cell_size, height_of)` | Makes a grid with cells of 1 to 1,000 meters. `height_of` returns none for water. It fails above about 2^32 cells. |
| `mountains.generate(columns, rows, cell_size, seed)` | Makes up a range. Import `rescue/contour/mountains` for it. |
| `search(land, start, limit, queue_capacity)` | Finds the time to every cell within `limit`, which is 49 days by default and at most. It fails if the start is off the map or in water, the limit is out of range, or the queue fills up. |
| `times.time_to(cell)` | Returns the quickest time, or none if the cell can't be reached within the limit. |
| `times.count_within(time)` | Counts the cells in reach. It panics if `time` is negative or past the search's limit, and so does `contour`. |
| `times.contour(time)` | Lists the cells at the edge of the area in reach, row by row. |

A terrain takes four bytes a cell, and so do its times. The queue has room for about a million entries by default, and the demo's whole range needs under 131,072.

**The walker** steps to any of the eight cells around, at the speed of Tobler's hiking function: 6 exp(-3.5 |slope + 0.05|) km/h, with each step rounded to a millisecond. A step can't be steeper than 45 degrees, enter water, or pass diagonally between two cells of water. The walker never rests, and paths, snow and darkness aren't modeled. With only eight directions, a time on level ground can be up to 8% longer than a straight line would take, **so add a margin to the time that you plan for.**

## The queue
```stet
import rescue/contour/radix_heap { RadixHeap }

fn main() {
  var queue = RadixHeap(capacity: 1000)
  queue.push(key: 30, value: 1)
  queue.push(key: 10, value: 2)
  while queue.pop() is some(entry) { Console.print("{entry.key}: {entry.value}") }

  // The last key removed was 30.
  queue.push(key: 20, value: 3) catch refusal { Console.print("refused: {refusal}") }
}
```
Keys and values are `u32`s. `push` fails with `:below_last_key`, or with `:full` if the queue already holds `capacity` entries. `pop` returns none only if it's empty. You can read `size`, `capacity` and `last_key`.

A chunk holds 64 entries. The pool has enough for `capacity` entries, and about 32 more are held back, since a removal can leave a partial chunk in every bucket.

## Speed
These are from the programs in test/, on one core of a 2.1 GHz Xeon.

| Job | This package | On std's binary heap |
|-|-:|-:|
| Covering a range of 4,500 by 4,500 cells | 2 s | 11 s |
| 10 million entries, with 1,000,000 queued at a time | 0.8 s | 1.7 s |
| The same, with 10,000 queued | 0.5 s | 0.5 s |
| The same, with 100 queued | 0.4 s | 0.3 s |

The first row's gain isn't all the queue's, since the plain search also works out each step's time as it goes.

## What's proved, and what's tested
**Proved,** for calls that don't panic:
- A push is refused exactly when its key is below `last_key` or the queue is full, and a refused push changes nothing.
- `size` goes up by one for each accepted push and down by one for each removal, and `pop` returns none exactly when it's 0.
- The arithmetic behind the design: a key in a lower bucket is smaller, spreading a bucket moves its keys down and no others, and the pool has enough chunks for any sharing of its entries among the buckets, if each has at most one partial chunk. That the code keeps its entries that way is only tested.

**Checked by the compiler:** `push`, `pop` and the search's main loop never allocate.

**Only tested:**
- Keys come out in order, no entry is lost or duplicated, and a removal always finds the chunks that it needs. The queue is compared with a plain list on generated steps, with its buckets checked along the way, and with a binary heap on ten million entries.
- Travel times equal those of a plain search on a binary heap (test/plain), on generated terrains and at every cell of the twenty-million-cell range, which has to be covered within 20 seconds.
- Walking speeds, contours and the made-up mountains.

**Checked at run time:** the indexes and sums that the compiler couldn't prove safe. A bug there would panic.
