import random
import ./tiling { Cell, Tiling }
import ./terrain { CellSize, Slowness }

type Percent = Int where 0 <= it <= 100

fn Offers.sorted(self) -> List<(u32, u32)> {
  List.filled_by(@count, i => (@cells[i], @times[i])).sorted()
}

// Some of the times are so late that a step from them would pass 2^32 ms.
test "trying eight steps at once finds what trying them singly does" (
  cell_size: CellSize,
  wet: Percent,
  is_full_width: Bool,
  is_late: Bool,
  slowest: Slowness?,
  seed: u32,
) {
  var rng = random.new(seed)
  tile = Tiling(if is_full_width { tiling.max_side } else { 1 + rng.below(9) }, 3).tile(0)
  grid = List.filled_by(tile.columns * tile.rows, _ => {
    if rng.below(100) < wet { return water }
    i32(if rng.below(20) == 0 { max_land_level } else { rng.below(20 * cell_size) })
  })

  cover: List<Packed> = match slowest {
    none => []
    some(most) => List.filled_by(tile.size(), _ => Packed(100 + rng.below(most - 99)))
  }

  spread = 300 * cell_size * (slowest else 100)
  earliest = if is_late { Int(u32.max_value()) - spread } else { 0 }
  ms = List.filled_by(tile.size(), _ => u32(earliest + rng.below(spread)))
  heights = TileHeights(tile, grid, tile.columns)
  cells = List
    .filled_by(max_batch, _ => Cell { column: rng.below(tile.columns), row: rng.below(tile.rows) })
    .map(cell => u32(tile.index_of(cell)))
    .filter(index => heights.at(index) != water)

  exact = TileHeights.heights(List.filled_by(tile.size(), index => heights.at(index)))
  (stride, plain_steps) = (tile.stride(), Steps(cell_size, is_large_map: false))
  var expected = Offers {}
  expected.gather(cells, TileLand { heights: exact, cover, stride, steps: plain_steps }, ms)
  for is_large_map in [true, false] {
    steps = Steps(cell_size, is_large_map)
    var actual = Offers {}
    actual.gather(cells, TileLand { heights, cover, stride, steps }, ms)
    expect actual.sorted() == expected.sorted()
    expect actual.shores[..actual.shore_count] == expected.shores[..expected.shore_count]
  }
}
