# Reviews

## 2027-01-07, at 7c0654b
I found one bug, in the margins for 1 m cells. I found no wrong key, lost entry, panic or slow input.

### Bug: with 1 m cells, times are longer than README.md's margins allow
README.md says that its table holds on an even slope "however small the cells are", and tells a planner to add that margin. One who does so on a 1 m grid can still leave out ground that the walker could have reached. Cells are (column, row), and a straight walk is timed by README.md's formula.

| Input, with `cell_size: 1` | Straight walk | The most allowed | `time_to` gave |
|-|-:|-:|-:|
| A slope of 10%: 1001 by 3001 cells, of height `(900 * column + 436 * row + 500) / 1000`. From (500, 3000) to (300, 0). | 1,807 s | 1.11 times | 2,132.4 s, or 1.18 times |
| A slope of 5%: 6001 by 101 cells, of height `-(column / 2)`. From (0, 50) to (6000, 50). | 3,600 s | 1.11 times, even by the column for 10% | 4,101 s, or 1.14 times |
| A slope of 30%: 61 by 61 cells, of height `(624 * column - 2934 * row + 500).floor_div(1000)` and slowness 10,000. Along a path of 100 from (0, 0) to (60, 21). | 39.8 s | 1.61 times | 68.5 s, or 1.72 times |

With cells of 2, 5, 10 and 30 m the table held on every slope that I tried, and so did the margins for a path at 10 m.

### Gaps for the owner to decide
Each follows the rules in README.md or NOTES.md, so none counts as a bug. All have cells of 10 m.
- **A path can be cut with no warning.** On a map of 100 by 100, a path up a cliff of 30 m returns an empty list, and the search leaves out the half beyond it. So does a path that leaves the map to go around a river's end.
- **A map that's too small gives no warning.** Three hours from the middle of a level map 1 km square gives the map's edge as the contour, though the walker could be 15 km away.
- **A thin diagonal barrier does nothing.** On a level map of 20 by 20, a hedge of slowness 10,000 where column + row is 19 leaves the time from corner to corner at 192,052 ms. So does a gorge 100 m deep in those cells, which README.md doesn't warn of. Both make the area to search too large, not too small.

### What I tried
All from a separate program that added the package with `stet add`, apart from the demo.
- **The search,** on 1,800 generated maps and one to four cores, against a binary-heap search written in C from README.md. They had sides and starts at the lines between tiles, strips, slopes at 45 degrees, mazes, cover, and paths from a million cells off the map. Every time, count, contour and list of water matched. On the smaller maps, 18 values of `queue_capacity` never changed a time, or failed after a smaller one had succeeded.
- **The queue,** for 131 million pushes and removals with looks between them, against a binary heap. That had capacities from 0 to 50,000, many ties, the greatest key, and both refusals. Looks took 1.12 to 1.27 times as long, on nine patterns of a million keys.
- **Speed,** on 25 maps of twenty million cells: ranges, combs, zigzags, mazes and strips, bare and with random cover. Each search took under a second on four cores.
- Maps with no cells, the greatest and least coordinates, the demo, and README.md's four examples.

## 2027-01-07, a second review, at c7782e9
I found no new kind of bug. The one above is still there, and reaches larger cells than it says.

### Bug: a path's margins are exceeded with cells of 2 to 10 m too
README.md gives 1.61 and 2.76 as the most that a path adds on slopes of 30% and 70%, and only warns of 1 m cells. The excess is under 3%, so this matters mostly to whoever fixes the bug above, who shouldn't stop at 1 m. Each map has slowness 10,000, and a path of 100 from (0, 0), where the search starts, to the far corner. Its heights are `(a * column + b * row + 500).floor_div(1000)`.

| `cell_size` | Map | a, b | Slope | Straight walk | The most allowed | `time_to` the far corner gave |
|-:|-|-|-:|-:|-:|-:|
| 2 | 61 by 21 | -2770, 5322 | 30% | 76.6 s | 1.61 times | 126.7 s, or 1.654 times |
| 2 | 61 by 28 | -6680, 12303 | 70% | 79.5 s | 2.76 times | 223.7 s, or 2.812 times |
| 10 | 61 by 28 | -16558, 25016 | 30% | 397.1 s | 1.61 times | 641.1 s, or 1.615 times |

With no path, the table held for walks of 40 to 50 cells, with cells of 2 to 30 m. Shorter walks went over it by up to 3% with cells of 2 to 5 m.

### Gaps for the owner to decide
Both follow README.md's rules, and both make the area to search too small, with no warning. Cells are 10 m.
- **Heights that are only known to the meter break the margins.** Many elevation files have those, and README.md's list of what the table leaves out doesn't name them. Take a slope of 10%: 301 by 1201 cells, of height `10 * ((900 * column + 436 * row + 500) / 1000)`. From (150, 1200) to (70, 0), a straight walk takes 7,229 s and `time_to` gave 8,526 s. That's 1.18 times, where the table has 1.11, and eight minutes more than the margin allows.
- **The table stops at 45 degrees, but the walker can cross steeper hillsides.** Times were up to 2.69 times a straight walk's at 120%, 3.17 at 140%, and 5.9 at 150%, where some cells weren't reached at all. On 201 by 201 cells of height `150 * column + 105 * row`, (120, 50) is a level walk of 872 s from (50, 150), and `time_to` gave none.

### What I tried
All from separate programs that added the package with `stet add`, apart from the benchmarks.
- **Extreme heights,** on 1,500 generated maps: cells of up to 1,000 m, heights of 12 km either way, tiles that span more than 3,276 m, cover in some tiles and not their neighbors, and limits with part of a millisecond. Every cell's time was the least over the sixteen steps into it, by README.md's rules, and the counts and contours agreed.
- **Other builds and callers.** Those maps gave the same answers with `--no-avx512`, and were searched four at once from a parallel loop. Forty also agreed when searched in turn, with `--dev`, and with `--js` under node.
- **The largest maps.** On level ground, every time that I read matched a closed formula: from the far corner of 65,534 by 65,534, over all of 32,000 by 32,000 (16 s), and on strips of 1 by 200 million and 20 million by 1. A range of 196 million cells took 4 s, or 12 s with paths through the slowest ground. Four programs at once took about four times as long.
- **The smallest `queue_capacity` that works,** on 120 maps. It was the same on one, three and four cores, and every larger one that I tried worked, up to 2^56.
- **Speed.** Fourteen more zigzag maps of twenty million cells with cover took at most 1.9 s on four cores, and 6.9 s on one. Looks took at most 1.52 times as long, on eleven more patterns of keys. A queue that's never looked at was within 3% of its speed at 730d10e, before there were looks.
