# Reviews

## 2027-01-07, at 7c0654b
I found one bug, in the margins for 1 m cells. I found no wrong key, lost entry, panic or slow input.

### Bug: with 1 m cells, times are longer than README.md's margins allow
README.md says that its table holds on an even slope "however small the cells are", and tells a planner to add that margin. One who does so on a 1 m grid can still leave out ground that the walker could have reached. Cells are (column, row), and a straight walk is timed by README.md's formula.

| Input, with `cell_size: 1` | Straight walk | The most allowed | `time_to` gave |
|-|-:|-:|-:|
| A slope of 10%: 1001 by 3001 cells, of height `(900 * column + 436 * row + 500) / 1000`. From (500, 3000) to (300, 0). | 1,807 s | 1.11 times | 2,132.4 s, or 1.18 times |
| A slope of 5%: 6001 by 101 cells, of height `-(column / 2)`. From (0, 50) to (6000, 50). | 3,600 s | 1.11 times, even by the column for 10% | 4,101 s, or 1.14 times |
| A slope of 30%: 61 by 61 cells, of height `(624 * column - 2934 * row + 500).floor_div(1000)` and slowness 10,000. Along a path of 100 from (0, 0) to (60, 21). | 39.8 s | 1.61 times | 68.5 s, or 1.72 times |

With cells of 2, 5, 10 and 30 m the table held on every slope that I tried, and so did the margins for a path at 10 m.

### Gaps for the owner to decide
Each follows the rules in README.md or NOTES.md, so none counts as a bug. All have cells of 10 m.
- **A path can be cut with no warning.** On a map of 100 by 100, a path up a cliff of 30 m returns an empty list, and the search leaves out the half beyond it. So does a path that leaves the map to go around a river's end.
- **A map that's too small gives no warning.** Three hours from the middle of a level map 1 km square gives the map's edge as the contour, though the walker could be 15 km away.
- **A thin diagonal barrier does nothing.** On a level map of 20 by 20, a hedge of slowness 10,000 where column + row is 19 leaves the time from corner to corner at 192,052 ms. So does a gorge 100 m deep in those cells, which README.md doesn't warn of. Both make the area to search too large, not too small.

### What I tried
All from a separate program that added the package with `stet add`, apart from the demo.
- **The search,** on 1,800 generated maps and one to four cores, against a binary-heap search written in C from README.md. They had sides and starts at the lines between tiles, strips, slopes at 45 degrees, mazes, cover, and paths from a million cells off the map. Every time, count, contour and list of water matched. On the smaller maps, 18 values of `queue_capacity` never changed a time, or failed after a smaller one had succeeded.
- **The queue,** for 131 million pushes and removals with looks between them, against a binary heap. That had capacities from 0 to 50,000, many ties, the greatest key, and both refusals. Looks took 1.12 to 1.27 times as long, on nine patterns of a million keys.
- **Speed,** on 25 maps of twenty million cells: ranges, combs, zigzags, mazes and strips, bare and with random cover. Each search took under a second on four cores.
- Maps with no cells, the greatest and least coordinates, the demo, and README.md's four examples.
