import ./terrain { Cell }
import ./test/plain/plain_mountains
import ./tile_heights { TileHeights }

fn heights(land: Terrain) -> List<Height?> {
  List.filled_by(land.columns * land.rows, i => {
    land.height_at(Cell { column: i % land.columns, row: i / land.columns })
  })
}

test "the seed decides the range" (seed: u32) {
  first = heights(generate(12, 8, 1000, seed))
  expect heights(generate(12, 8, 1000, seed)) == first
  expect heights(generate(12, 8, 1000, seed ^ 1)) != first
}

test "a finer grid shows the same mountains" {
  coarse = generate(4, 4, 300, 7)
  fine = generate(12, 12, 100, 7)
  (column, row) = (each(0..4), each(0..4))
  expect coarse.height_at(Cell { column, row })
    == fine.height_at(Cell { column: 3 * column, row: 3 * row })
}

test "a range has high tops and a few lakes" {
  cells = heights(generate(45, 45, 1000, 1))
  expect cells.any(height => height is some(h) and h > 20_000)
  expect 0 < cells.count(height => height is none) < cells.size / 10
}

type Side = Int where 0 <= it <= 40

test "a range has the plain version's heights" (
  columns: Side,
  rows: Side,
  size: CellSize,
  seed: u32,
) {
  plain = Terrain(columns, rows, size, cell => plain_mountains.height_at(cell, size, seed))
  expect heights(generate(columns, rows, size, seed)) == heights(plain)
}

test "so does the far edge of the largest range" {
  (first, size) =
    (each(Cell { column: 1 << 31, row: 0 }, Cell { column: 0, row: 1 << 31 }), each(1, 1000))
  tile = Tile { number: 0, first, columns: 50, rows: 2 }
  (grid, stride) = grid_of(tile, size, u32.max_value())
  found = TileHeights(tile, grid, stride)
  for i in 0..100 {
    cell = Cell { column: first.column + i % 50, row: first.row + i / 50 }
    expect Height.of(found.at(tile.index_of(cell)))
      == plain_mountains.height_at(cell, size, u32.max_value())
  }
}

test "a range that's too large is refused" {
  expect generate(65_535, 65_534, 10, 1) fails TooLarge {}
}
