# Notes

## Open questions
None.

## Rules that must always hold
1. Keys come out in order, smallest first.
2. Every entry that was accepted comes out exactly once, however often the chunks are recycled.
3. A push is refused only if its key is below the last one removed or the queue is full, and a refused push changes nothing.
4. I can always remove an entry from a queue that has one, even a full queue.
5. The queue never allocates after it's made.
6. Travel times are exactly those that an ordinary binary heap gives, on any number of cores, so no place that the model's walker could have reached in time is left off the map.
7. A mountain range of twenty million cells is covered in seconds with the default `queue_capacity`, also where quick paths wind through the slowest ground.
8. No cell's time is longer than it would be with the eight short steps alone.
9. A long step never gets the walker past water or a cliff: given time enough, the same cells can be reached with long steps as without them.
10. Cover never makes a time shorter than with no cover, and laying a path never makes a time longer.
11. Neither cover nor a path gets the walker past water or a cliff.
12. A look gives the key that a removal would give at that moment, and gives none only if the queue is empty.
13. If water stops the walker from following a path, laying that path returns some water.
14. Up to the border time, or the limit if there's none, a larger map around the same ground would put exactly the same cells in reach.
15. If a path meets no water and has no breaks, the walker can follow it between any two of its cells on the map.
16. On the even slopes that README.md's margins cover, no time is longer than a straight walk's with its margin. They cover every cell size, with heights rounded to any unit up to a tenth of it, and finely measured ground doesn't pay for coarse.

## Other rules
- The walker has eight short steps and eight long ones, in every search. A long step goes two columns and one row, or one column and two rows, and is timed by its own length, the heights of its two ends, and the slowness of those and of the two cells that it crosses. It's allowed only if the walker could also get there by two short steps through each of the two cells that it crosses, whatever the search's limit.
- A crossed cell gets no time from being crossed, so a cell can be in reach while one that was crossed on the way to it isn't.
- Each land cell has a slowness, a whole percentage from 100 to 10,000, which is 100 until it's changed. A step takes its rounded time with no cover, times the mean slowness of its cells, over 100, rounded again with halves going up. Slowness never allows or forbids a step.
- Giving a terrain its cover asks for each land cell's slowness once, row by row, and replaces all earlier cover and paths. Times from an earlier search stay as they were.
- A path gives each land cell on it the lower of the two slownesses, and returns the water that it meets once each, in the order first met. Cells off the map are skipped, but a point more than a million columns or rows outside it refuses the whole path, which changes nothing.
- A path meets the water cells on it. Where two successive cells of it are land and touch only at a corner, and the two cells that share a side with both are water, it meets those on the way, the smaller row first. Cells aren't successive if the path leaves the map between them.
- A point that repeats the one before it adds no cell to a path.
- A path breaks between two successive cells of land whose short step is steeper than 45 degrees, and between the last cell before it leaves the map and the cell where it comes back, even if those are water or the same cell. Breaks come in order, each time that they're met. Asking for them is refused for the same points as laying, and doesn't depend on cover or on what's been laid.
- The map's border is its first two and last two columns and rows. A search's border time is the earliest time of any cell there, or none if none is reached within the limit. Asking for it costs less than a contour, and a search that's never asked pays nothing for it.
- Keys are `u32`, and each carries a `u32` value, so that an entry is eight bytes. In milliseconds, that's a walk of 49 days.
- A queue is made for a number of entries, and is full exactly when it holds that many. The pool is sized for the worst way that they could lie in the buckets, so a refusal never depends on the keys.
- The owner accepts two liberties with SPEC.md, for speed, which change no key's order and no time. `RadixHeap` keeps the lowest buckets as one sorted run when they hold at most 128 entries. And the search runs Dijkstra's algorithm in each tile of the map, on a queue with the same buckets that gives out cells under two steps apart in time together, so it steps from a few cells twice.
- Entries with equal keys come out in no particular order.
- A key may equal the last one removed. That floor starts at 0, and stays when the queue empties.
- A look isn't a removal, so it doesn't raise that floor: a key below the one that was seen can still be pushed.
- Looking before every push and removal at most about doubles a program's time, whatever its keys, also with a million entries queued. Looks cost a program that never makes one less than a tenth of its time.
- A push that's both too low and into a full queue is refused as too low.
- A cell that's reached exactly at the limit, or at a contour's time, is inside it.
- A contour also runs along shores, around unreachable crags and along the edge of the map.
- A search fails if more than `queue_capacity` cells are waiting on its whole front, or one tile's queue needs room for more entries than that, and gives no partial map. A cell can have several entries there, one for each way to it that's been found.
- A search that succeeds with one `queue_capacity` succeeds with every larger one. The smallest that will do depends on the order of the search's work, so it can differ between versions, though not between machines.
- The default `queue_capacity` is 2^25, with or without cover. That's more than the cells of a map of twenty million, since quick paths through slow ground can leave most of a map waiting at once.
