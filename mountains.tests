fn heights(land: Terrain) -> List<Height?> {
  List.filled_by(land.columns * land.rows, i => {
    land.height_at(Cell { column: i % land.columns, row: i / land.columns })
  })
}

test "the seed decides the range" (seed: u32) {
  first = heights(generate(12, 8, 1000, seed))
  expect heights(generate(12, 8, 1000, seed)) == first
  expect heights(generate(12, 8, 1000, seed ^ 1)) != first
}

test "a finer grid shows the same mountains" {
  coarse = generate(4, 4, 300, 7)
  fine = generate(12, 12, 100, 7)
  (column, row) = (each(0..4), each(0..4))
  expect coarse.height_at(Cell { column, row })
    == fine.height_at(Cell { column: 3 * column, row: 3 * row })
}

test "a range has high tops and a few lakes" {
  cells = heights(generate(45, 45, 1000, 1))
  expect cells.any(height => height is some(h) and h > 20_000)
  expect 0 < cells.count(height => height is none) < cells.size / 10
}
