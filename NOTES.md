# Notes

## Open questions
None.

## Rules that must always hold
1. Every entry that the queue accepts comes out exactly once, smallest key first, however often the chunks are recycled.
2. A push is refused only if its key is below the last one removed or the queue holds its capacity, however the keys lie in the buckets. A refused push changes nothing.
3. An entry can always be removed from a queue that has one, even a full queue, and the queue never allocates after it's made.
4. A look gives the key that a removal would give at that moment, and gives none only if the queue is empty.
5. Travel times are exactly those that an ordinary binary heap gives, on any number of cores, so no place that the model's walker could have reached in time is left off the map.
6. A mountain range of twenty million cells is covered in seconds with the default `queue_capacity`, also where quick paths wind through the slowest ground.
7. Cover never makes a time shorter than with no cover. Laying a path never makes one longer, and no time is longer than with the eight short steps alone.
8. No long step, cover or path gets the walker past water or a cliff: given time enough, the same cells can be reached with them as without them.
9. If water stops the walker from following a path, laying it returns some water. If it meets no water and has no breaks, the walker can follow it between any two of its cells on the map.
10. Up to the border time, or the limit if there's none, a larger map around the same ground would put exactly the same cells in reach.
11. On the even slopes that README.md's margins cover, no time is longer than a straight walk's with its margin. They cover every cell size, with heights rounded to any unit up to a tenth of it, and finely measured ground doesn't pay for coarse.

## Other rules
These are the ones that neither SPEC.md nor README.md gives.
- Entries with equal keys come out in no particular order.
- A key may equal the last one removed. That floor starts at 0, and stays when the queue empties.
- A push that's both too low and into a full queue is refused as too low.
- Looking before every push and removal at most about doubles a program's time, whatever its keys, also with a million entries queued. Looks cost a program that never makes one less than a tenth of its time.
- The owner accepts two liberties with SPEC.md, for speed, which change no key's order and no time. `RadixHeap` keeps the lowest buckets as one sorted run when they hold at most 128 entries. And the search runs Dijkstra's algorithm in each tile of the map, on a queue with the same buckets that gives out cells under two steps apart in time together, so it steps from a few cells twice.
- A cell that's reached exactly at the limit, or at a contour's time, is inside it.
- A contour also runs along shores, around unreachable crags and along the edge of the map.
- Whether a long step is allowed doesn't depend on the search's limit, even if the cells that it crosses are past it.
- A search that never has its border time asked for pays nothing for it.
- A search fails if more than `queue_capacity` cells are waiting on its whole front, or one tile's queue needs more entries than that, and gives no partial map. The smallest capacity that will do can differ between versions, though not between machines. A search that succeeds with one capacity succeeds with every larger one.
- A point that repeats the one before it adds no cell to a path.
- Two of a path's cells aren't successive if it leaves the map between them, so it doesn't meet the water that lies between them.
