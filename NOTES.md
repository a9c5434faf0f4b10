# Notes

## Open questions
- **Are eight directions enough for rescue work?** SPEC.md leaves the walking model to the builder. They can make a time about 8% too long on the level, twice too long across a slope of 50%, and four times at 45 degrees, which draws a contour too small. The search adds no margin of its own, and README.md gives the planner a table of them. The alternative is sixteen or more directions, which would narrow the gap, but change most times and slow the search.
- SPEC.md doesn't say how wide a key is. Keys are `u32`, and each carries a `u32` value, so that an entry is eight bytes. In milliseconds, that's a walk of 49 days.
- SPEC.md doesn't say when a push "would exhaust the pool". Here a queue is made for a number of entries, and a push is refused exactly when it holds that many. The pool is sized for the worst way that they could lie in the buckets, so a refusal never depends on the keys.
- SPEC.md calls for Dijkstra's algorithm, and for buckets that are chains of chunks and are spread by the highest bit that differs. Both are kept, with two liberties for speed that change no key's order and no time. `RadixHeap` keeps the lowest buckets as one sorted run when they hold at most 128 entries. And the search runs the algorithm in each tile of the map, on a queue with the same buckets that gives out cells under two steps apart in time together, so it steps from a few cells twice.

## Rules that must always hold
1. Keys come out in order, smallest first.
2. Every entry that was accepted comes out exactly once, however often the chunks are recycled.
3. A push is refused only if its key is below the last one removed or the queue is full, and a refused push changes nothing.
4. I can always remove an entry from a queue that has one, even a full queue.
5. The queue never allocates after it's made.
6. Travel times are exactly those that an ordinary binary heap gives, so no place that the model's walker could have reached in time is left off the map.
7. A mountain range of twenty million cells is covered in seconds.

## Other rules
- Entries with equal keys come out in no particular order.
- A key may equal the last one removed. That floor starts at 0, and stays when the queue empties.
- A push that's both too low and into a full queue is refused as too low.
- A cell that's reached exactly at the limit, or at a contour's time, is inside it.
- A contour also runs along shores, around unreachable crags and along the edge of the map.
- A search fails if more than `queue_capacity` cells are waiting on its whole front, or one tile's queue needs room for more entries than that, and gives no partial map. A cell can have several entries there, one for each way to it that's been found.
- A search that succeeds with one `queue_capacity` succeeds with every larger one. The smallest that will do depends on the order of the search's work, so it can differ between versions, though not between machines.
