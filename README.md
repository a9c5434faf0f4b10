# contour
How far could a missing walker have gone in three hours? This package answers that for a rescue planner. You give it a grid of heights, with any water, forest and paths, and the place where the walker was last seen. It finds how soon they could have reached each cell, and draws the edge of the area to search. A map of twenty million cells takes seconds at most.

The search is Dijkstra's algorithm on a radix heap that lives in a fixed pool of chunks. You can also use that queue by itself.

## Planning a search
To add the package to a project, run `stet add PATH/TO/THIS/FOLDER rescue/contour`. A planner's job then has three steps:
1. **Choose a margin** from the tables under [Margins](#margins), and multiply the walker's time by it. The model's walker can be slower than a real one, so without it the area could be too small. The margins are for even slopes of up to 45 degrees, so read the warnings there too.
2. **Search** from where the walker was last seen.
3. **Check the border time,** which is when the walker could first be about to leave the map. If there is one, the map is too small, so search a larger one.

Put this in the project's src/main.stet, and run `stet run src/main.stet`:
```stet
import rescue/contour { Cell, Terrain }
import rescue/contour/terrain { Height }

fn main() {
  // The walker has been gone three hours. The slope is 5%, with no paths, and its heights are in
  // whole meters on cells of 30 meters. For that, the first table under Margins gives 1.15.
  limit = 3h * 115 / 100

  for side in [1000, 1500] {
    // The hillside rises to the east. Heights are given in decimeters.
    land = Terrain(side, side, cell_size: 30, height_of: cell => Height(10 * (3 * cell.column / 2)))
    times = contour.search(land, Cell { column: side / 2, row: side / 2 }, limit)

    if times.border_time() is some(time) {
      Console.print("{side} by {side} cells is too small after {time.seconds() / 60} minutes")
    } else {
      Console.print("{side} by {side} cells is large enough")
      Console.print("{times.count_within(limit)} cells to search")
      Console.print("{times.contour(limit).size} cells on the edge of that area")
    }
  }
}
```
It prints:
```text
1000 by 1000 cells is too small after 158 minutes
1500 by 1500 cells is large enough
1042516 cells to search
3302 cells on the edge of that area
```
To see a map of a search in a made-up mountain range, with forest and a path, run this in the package's folder:

    stet build demo/main.stet -o tmp/demo && tmp/demo

## How far you can trust it
The queue is proved: keys come out in order, no entry is lost or duplicated, a refused push changes nothing, and a removal always succeeds.

**The search's travel times are only tested, and so are the margins.** The times equal those of a plain search on a binary heap, on over a thousand generated maps and on two of twenty million cells. Counts, contours and the border time are proved to follow from those times, if the search stored them consistently, which is tested. Laying a path is proved to change only the cells on it, and to return just the water that it meets. The last section, [What's proved, and what's tested](#whats-proved-and-whats-tested), has the details.

## The calls
| Call | What it does |
|-|-|
| `Terrain(columns, rows, cell_size, height_of)` | Makes a grid with cells of 1 to 1,000 meters. `height_of` returns none for water. It fails above about 2^32 cells. |
| `mountains.generate(columns, rows, cell_size, seed)` | Makes up a range. Import `rescue/contour/mountains` for it. |
| `land.set_cover(slowness_of)` | Gives each land cell a slowness, as explained under Cover and paths, and replaces all earlier cover and paths. `slowness_of` gets the cell and its height, once for each, row by row. |
| `land.lay_path(points, slowness)` | Lays a path, and returns the water that it meets. It fails, and changes nothing, if a point is over a million columns or rows off the map. |
| `land.breaks_in(points)` | Lists the places where a cliff or the map's edge cuts a path. It fails for the same points as `lay_path`. |
| `land.slowness_at(cell)` | Returns a cell's slowness, or none for water or off the map. |
| `search(land, start, limit, queue_capacity)` | Finds the time to every cell within `limit`, which is 49 days by default and at most. It fails if the start is off the map or in water, the limit is out of range, or the queue fills up. |
| `times.time_to(cell)` | Returns the quickest time, or none if the cell can't be reached within the limit. |
| `times.count_within(time)` | Counts the cells in reach. It panics if `time` is negative or past the search's limit, and so does `contour`. |
| `times.contour(time)` | Lists the cells at the edge of the area in reach, row by row. |
| `times.border_time()` | Returns the earliest time of any cell in the map's border, or none if none is reached within the limit. |

**A map can be too small, so ask for its border time.** The *border* is the map's first two and last two columns and rows, since one step from there could leave the map. Up to the border time, or the limit if there's none, a larger map around the same ground would put exactly the same cells in reach. After it, the walker may be off the map, or may have come back onto it sooner than the times say. Asking costs less than the contour at the search's limit.

`queue_capacity` limits how many cells can be waiting to be searched at once, and the entries in each of the search's queues, where a cell can have several. It's 2^25 by default, or about 33 million, but memory is only taken as it's needed. With no cover the demo's whole range needs about 40,000, but quick paths through slow ground can leave millions of cells waiting.

## The walker
The walker has sixteen directions. A *short* step goes to any of the eight cells around, and a *long* one goes two columns and one row, or one column and two rows. Each is timed by its length and the heights of its two ends, at the speed of Tobler's hiking function, 6 exp(-3.5 |slope + 0.05|) km/h, and rounded to a millisecond. Cover, such as forest, then slows it. A step can't be steeper than 45 degrees or enter water, and a short one can't pass diagonally between two cells of water. The walker never rests, and snow and darkness aren't modeled.

A long step crosses two cells: from (0, 0) to (2, 1), those are (1, 0) and (1, 1). It's allowed only if the walker could also take two short steps through each of them, so it never gets past water or a cliff. The crossed cells' heights don't change its time, and they get no time from it. So a cell can be in reach while one that was crossed on the way to it isn't.

## Cover and paths
*Cover* is anything that slows the walker, such as forest or bog, and a *path* is a line of quicker cells through it.
```stet
import rescue/contour { Cell }
import rescue/contour/mountains

fn main() {
  var land = mountains.generate(2000, 2000, cell_size: 10, seed: 1)

  // Below 900 meters there's forest, which takes two and a half times as long to cross.
  land.set_cover((_, height) => if height < 9000 { 250 } else { 100 })

  // Paths come after cover, which would replace them. This one runs off the map.
  start = Cell { column: 1000, row: 1000 }
  points = [start, Cell { column: 1400, row: 700 }, Cell { column: 2500, row: 900 }]
  water = land.lay_path(points, 100)
  if water.first() is some(cell) {
    Console.print("a bridge is missing at column {cell.column}, row {cell.row}")
  }

  if land.breaks_in(points).first() is some(gap) {
    Console.print("the path is first cut after column {gap.from.column}, row {gap.from.row}")
  }

  times = contour.search(land, start, limit: 3h)
  Console.print("{times.count_within(3h)} cells to search")
}
```
It prints:
```text
the path is first cut after column 1023, row 983
1334323 cells to search
```
A cell's *slowness* is a whole percentage of the time with no cover, from 100 to 10,000, and is 100 until it's changed. Its type is `terrain.Slowness`, so any other number is a compile error or a panic, and `Slowness.of(n)` tests one that you've read. Times from an earlier search stay as they were.

A step takes its time with no cover, times the mean slowness of its cells, over 100. That's rounded to a millisecond, with halves going up. A short step's cells are its two ends, and a long step's are those and the two that it crosses. Slowness never allows or forbids a step, though a cell can be too slow to get to within the limit.

**A diagonal hedge that's one cell thick can be slipped through,** since a diagonal step only counts its two ends. That's also what makes a diagonal path quick to follow. To slow the walker, draw a hedge so that its cells share sides. **A diagonal gorge that's one cell thick can be stepped over too,** however deep it is, since that step only counts the heights of its ends. To stop the walker, draw a gorge in the same way.

A path goes straight from each point to the next. Where those are n columns or n rows apart, whichever is more, it has the n + 1 evenly spaced places between them, each rounded to the nearest cell, with halves going to the larger column or row. A single point gives that cell, and cells off the map are skipped. Each land cell on it gets the lower of its own slowness and the path's, so neither the order of paths nor their direction matters.

A path changes no height, and water stays water. The water that it meets is returned, each cell once, in the order first met. That's the water cells on it, and any two that it passes between on a diagonal step from land to land, as it can at a river that's one cell thick. Of those two, the one with the smaller row comes first. So if water stops the walker from following a path, some is returned.

**A path that meets no water can still be cut, so ask for its breaks too.** A *break* is a `terrain.Break`, with two of the path's cells, `from` and `to`, in the order that it comes to them. It's one of these:
- Two successive cells that are both land, where the short step between them is steeper than 45 degrees.
- The last cell on the map before the path leaves it, and the cell where it comes back, even if those are water or the same cell. Starting or ending off the map isn't a break.

Breaks come in order along the path, each time that they're met. Asking changes nothing, and doesn't depend on cover or on whether the path was laid. If a path meets no water and has no breaks, the walker can follow it between any two of its cells on the map.

## Margins
**Times can be too long, so multiply the time that you plan for by a margin.** A real walker can cross a hillside on the level, where one with only sixteen directions may have to zigzag up and down it. And rounding the heights turns an even slope into stairs, which take longer to walk.

A margin is the most that a time can be, as a multiple of a straight walk's at the same speeds. It covers walks in any direction on an even slope with no water, whose ends are at least twenty cells' widths apart, for every cell size. The straight walk may be timed by its ends' true heights or by their rounded ones. To choose a margin:
- **The column is the hillside's slope,** measured straight up it and not along the walk. For a slope that isn't listed, take the next steeper column. A column covers every gentler slope, and *Level* is only for ground that's exactly level.
- **The row is the unit that the heights were rounded to, over the cell size.** For one that isn't listed, take the next row down. Heights are kept in decimeters, so count any finer unit as a decimeter. With cells of 10 meters, decimeters are 1/100 and whole meters are 1/10. With cells of 1 meter, the row is always 1/10. No margin is given for a unit of more than a tenth of a cell.
- **Some units are rounded twice,** since they're neither a whole number of decimeters nor an exact division of one. Feet and inches are, and centimeters aren't. For those, also multiply by 1 + 0.45 / the cell size in meters.

This table is for the same cover everywhere, and no path:

| Unit / cell size | Level | 10% | 30% | 50% | 70% | 100% (45 degrees) |
|-|-:|-:|-:|-:|-:|-:|
| 1/1000 | 1.03 | 1.11 | 1.31 | 1.54 | 1.81 | 2.30 |
| 1/100 | 1.03 | 1.11 | 1.32 | 1.55 | 1.82 | 2.31 |
| 1/50 | 1.03 | 1.12 | 1.32 | 1.55 | 1.82 | 2.32 |
| 1/20 | 1.03 | 1.15 | 1.34 | 1.57 | 1.84 | 2.35 |
| 1/10 | 1.03 | 1.23 | 1.37 | 1.61 | 1.89 | 2.40 |

A path is a chain of short steps, and in slow ground the walker can't leave it to cut a corner or to zigzag. So these are for a walk at the path's slowness between two cells of a straight path, however slow the ground beside it is. On a path with bends, they cover each straight stretch of twenty cells or more.

| Unit / cell size | Level | 10% | 30% | 50% | 70% | 100% (45 degrees) |
|-|-:|-:|-:|-:|-:|-:|
| 1/1000 | 1.09 | 1.23 | 1.62 | 2.12 | 2.78 | 4.15 |
| 1/100 | 1.09 | 1.26 | 1.66 | 2.18 | 2.84 | 4.25 |
| 1/50 | 1.09 | 1.30 | 1.71 | 2.24 | 2.93 | 4.38 |
| 1/20 | 1.09 | 1.42 | 1.87 | 2.45 | 3.20 | 4.80 |
| 1/10 | 1.09 | 1.66 | 2.19 | 2.87 | 3.76 | 5.64 |

For example, on a slope of 20%, with cells of 30 meters and heights in whole meters, take the column for 30% and the row for 1/20. For a walker who's been gone three hours, search 1.34 times that, or 1.87 times if they may have followed a path.

**On slopes of over 70%, rounding can turn a step into a cliff.** So the last column only holds along a path if that has no breaks. With no path the walker needs room to go around, so it only holds if the time with its margin isn't past the border time. The other columns hold right up to the map's edge.

**No margin holds on a hillside that's steeper than 45 degrees.** A real walker may cross one on the level, where the steps that the model would zigzag by are cliffs. So times there can be far too long, and cells can be left out however long the limit. On a slope of 183%, a cell that's a level walk of 872 seconds away gets no time at all. Neither the border time nor anything else in a search warns of this.

The margins don't cover uneven ground, the edges of forest or bog, which are only known to the nearest cell, or any error in the slownesses that you give, or in the heights apart from their rounding.

## The queue
```stet
import rescue/contour/radix_heap { RadixHeap }

fn main() {
  var queue = RadixHeap(capacity: 1000)
  queue.push(key: 30, value: 1)
  queue.push(key: 10, value: 2)
  queue.push(key: 20, value: 3)

  // This takes just the entries that are due by 20.
  while queue.peek_key() is some(key) and key <= 20 and queue.pop() is some(entry) {
    Console.print("{entry.key}: {entry.value}")
  }

  queue.push(key: 15, value: 4) catch refusal { Console.print("refused: {refusal}") }
}
```
It prints:
```text
10: 2
20: 3
refused: the key is below the last one that was removed
```
Keys and values are `u32`s. `push` fails with `:below_last_key`, or with `:full` if the queue already holds `capacity` entries. `pop` returns none only if it's empty. You can read `size`, `capacity` and `last_key`.

`peek_key` *looks* at the queue. It returns the smallest key and leaves its entry there, or returns none if the queue is empty. A look doesn't change `last_key`, so you can still push a key below the one that you saw. The queue remembers what a look found, so a function that looks has to take it as `edit queue: RadixHeap`.

A chunk holds 248 entries. The pool has enough for `capacity` entries, and up to 36 more chunks are held back so that a removal always has room.

## Speed and memory
The map is kept in *tiles* of 252 by 252 cells. Each tile that the search has got to runs Dijkstra's algorithm on a core of its own, and tiles correct each other along the two lines of cells that they share (rounds.stet). The answers are the same on any number of cores, and `STET_CORES` limits how many are used.

A terrain takes about two bytes a cell, or four where a tile's land spans more than 3,276 meters of height. Cover takes two more, in just the tiles that have some. Times take four bytes a cell, in just the tiles that the search reaches, and each entry in a queue takes eight.

These are medians from bench/main.stet, on a shared Intel Xeon with AVX-512, where runs differ by a quarter or so. The whole program peaks at 188 MB, or 141 MB without the part that has cover.

| Job | Four cores | One core |
|-|-:|-:|
| Making a range of 4,500 by 4,500 cells | 110 ms | 440 ms |
| Covering it twice, with counts and contours | 860 ms | 2,300 ms |
| Twenty searches of three hours, likewise | 710 ms | 1,800 ms |
| Giving the range forest and rough ground, which uses one core | 380 ms | 310 ms |
| Laying 1,000 paths of about 300 cells, likewise | 25 ms | 17 ms |
| Covering it twice with that cover and those paths | 1,200 ms | 3,700 ms |
| Twenty searches of three hours with them, which reach fewer cells | 460 ms | 1,000 ms |
| 10 million entries, with 100 queued at a time | 140 ms | 150 ms |
| The same, with 10,000 queued | 120 ms | 160 ms |
| The same, with 1,000,000 queued | 200 ms | 220 ms |

For comparison, the plain search on std's binary heap takes 38 to 75 s to cover the range once, and that heap takes 0.4 to 2.3 s for each of the last three rows. Without AVX-512, making the range takes twice as long and little else changes.

The slowest large maps known have paths that zigzag across the lines between tiles. With no cover (test/zigzags.stet), twenty million cells of those take up to 0.8 s on four cores, and 2.3 s on one. With quick paths through ground of slowness 10,000 (test/winding_paths.stet), they take up to 2.0 s on four cores, and 7.4 s on one. bench/unusual.stet times tiny and odd inputs.

On twenty million cells, the border time takes 0.2 ms at most, and a contour at three hours takes 0.5 to 3 ms. Finding a path's breaks takes about 35 ns a cell.

A look at the queue takes one or two nanoseconds. Looking before every push and removal makes a program that does nothing else take 1.0 to 1.4 times as long, with up to a million entries queued (bench/looks.stet). Now and then a look has to read a whole bucket, which takes about a millisecond for a million entries, but it never reads one again until a removal has spread it.

## What's proved, and what's tested
Outside the queue, a proof only covers calls that don't panic.

**Proved of the queue,** down to its chunks, vector code and sorting network:
- Keys come out in order. `pop` returns an entry with the smallest key, and returns none exactly when the queue is empty.
- No entry is lost or duplicated. A new queue holds nothing, an accepted push adds just its entry, and `pop` removes just the one that it returns.
- A push is refused exactly when its key is below `last_key` or the queue is full, and a refused push changes nothing.
- A look gives the key that a removal would give at that moment, and gives none exactly when the queue is empty. It keeps every entry, and leaves `size` and `last_key` as they were.
- A removal always succeeds, even from a full queue. The pool always has the chunks that it needs, and `push`, `pop` and `peek_key` always end and never panic.

**Proved of cover and paths.** Land and water here are what `height_at` reports. That it reports the map that you gave is only tested.
- `slowness_at` gives a land cell's slowness, and every tile that has the cell agrees on it. Water and cells off the map give none.
- A path is refused exactly when a point is too far off the map, and then nothing changes. Asking for its breaks is refused for just the same points.
- Otherwise each land cell on it gets the lower of its own slowness and the path's, and no other cell changes.
- A path returns just the water cells on it, and those that it passes between on a diagonal step from land to land.
- Each short step of a path from land to land that's steeper than 45 degrees is among its breaks. The rest of what `breaks_in` returns is only tested.
- A line has the same cells from either end.
- Neither cover nor a path changes a height, or what's water.

**Proved of counts, contours and the border time,** if the search left its tiles consistent with each other and with the map's edges. That's only tested, at each search in contour.tests. A cell is in reach if `time_to` says so.
- `count_within` counts each cell in reach once.
- `contour` has just the cells in reach that share a side with one that isn't.
- `border_time` is the time of some cell in the border, and no cell there is reached sooner. It's none exactly when no cell there is in reach.

**Proved of the walker's steps.** The search looks up each step's time in tables. Their values are only tested, and it's those that set the walker's speed and keep a step off a cliff and out of water.
- From each cell that it's given, the search finds just those of the sixteen steps that beat the times known so far. Each is slowed by cover and rounded as above.
- Cover makes no step quicker, and allows none that was forbidden. Lowering a slowness makes no step slower.
- A long step may cross its two cells exactly when short steps could go through each of them.

**Proved of how the search divides its work** among tiles:
- The tiles cover the map, and each keeps exactly the heights that it was handed, with water as its padding. Each cell is counted as part of just one.
- Every step fits inside some tile, and one that leaves a tile never lands on a wrong cell in it.
- A tile knows exactly which of the four beside it share a cell, and all such cells lie along its edge, where the search looks for them.
- The search's own queue (batch_queue.stet) loses and duplicates nothing, and gives out the earliest times first, treating those that are close together as equal. It's never made larger than `queue_capacity`.
- When work on a tile resumes, each of its waiting cells that's due is queued, unless its time has changed or the search fails, and the rest are kept. That times from other tiles get queued is only tested.
- Each round of work is told to search past the soonest time that's waiting. In all, that lead is at most six times the time covered, plus a fixed amount. That the tiles stop where they're told is only tested.

**The compiler checks** that `push`, `pop`, `peek_key`, `count_within` and the search's main loop in a tile never allocate.

**These are only tested:**
- Times, counts, contours and the border time equal those of a plain search on a binary heap (test/plain), with and without cover. The maps are generated terrains of up to nine tiles, 1,500 islands where four tiles meet, six maps of winding paths, and two ranges of twenty million cells. Those two are in slow/, and are run by hand.
- Walking speeds are Tobler's, and the margins hold. test/margin_bounds.stet works those out from the worst that rounding could do to a route, and margins.tests compares them with searches. The first two rows are within 5% of what some walk needs, and the others may have more to spare.
- Up to the border time, a larger map puts the same cells in reach.
- Over a whole search, cover makes no time shorter, and paths and long steps make none longer. Given time enough, none of them gets the walker to a new cell.
- A terrain keeps the heights, water and cover that you gave it, and asks for each once. The made-up mountains have a plain version's heights.
- A contour's cells and a path's water come in order, once each, and a path's breaks are a plain version's.
- A path has neither water nor breaks exactly when the search can take each of its steps, both ways. On level ground, one that stays on the map returns water exactly when the search can't follow it.
- A search ends, and fails if its queue is too small, and a larger queue never does worse.
- Twenty million cells, bare or with quick paths through the slowest ground, fit the default queue and are covered within 20 seconds, with at most a quarter more work than searching from each cell once. Their border time costs less than the contour at three hours, and a thousand paths are laid within a second.
- A million looks at a million entries take under a second, or under 20 with pushes and removals between them. How much looks add to a program's time is only measured by hand.
- The examples on this page print what it shows.

**These are checked at run time,** where a bug would panic:
- The search never pushes into a full queue, or below the keys that it has passed.
- Merging the tiles' parts of a contour leaves no cell behind.
- Each index and sum that the compiler couldn't prove safe is in range. Those in `push`, `pop` and `peek_key` are all proved.
