test "a cell's slowness changes in every tile that has the cell, and nowhere else" {
  tiles = Tiling(pitch + 4, pitch + each(2, 4))
  cell = Cell { column: pitch + each(-1..3), row: pitch + each(-1..2) }
  var ground = Cover(tiles)
  ground.set(cell, 250)
  expect ground.at(cell) == 250
  for number, packed in ground.by_tile {
    tile = tiles.tile(number)
    has_cell = 0 <= cell.column - tile.first.column < tile.columns
      and 0 <= cell.row - tile.first.row < tile.rows
    expect packed.count(slowness => slowness != no_cover) == Int(has_cell)
    if has_cell { expect packed[tile.index_of(cell)] == 250 }
  }
}
