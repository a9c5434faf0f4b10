// Many tests rely on this one comparison, so it mustn't pass everything.
test "a search of some other map is found to differ" {
  (land, start) = (Terrain(5, 5, 10, _ => 0), Cell { column: 2, row: 2 })
  expected = Expected(land, start, limit: 1h)
  expect expected.difference(contour.search(land, start, 1h)) is none

  (columns, rise, difference) =
    each((5, 1, "the times differ at column 4, row 4"), (6, 0, "the counts differ at {1h}"))

  other = Terrain(columns, 5, 10, cell => if cell.column + cell.row == 8 { i32(rise) } else { 0 })
  expect expected.difference(contour.search(other, start, 1h)) == difference
}
