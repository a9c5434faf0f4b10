test "each cell has one owner, and is shared with the tiles on the other side of two lines" {
  length = each(1, 2, 3, pitch, pitch + 1, pitch + 2, pitch + 3, 2 * pitch + 2, 2 * pitch + 3)
  (columns, rows) = each((length, 2), (2, length))
  tiles = Tiling(columns, rows)
  all = List.filled_by(tiles.count(), number => tiles.tile(number))
  for row in 0..rows {
    for column in 0..columns {
      cell = Cell { column, row }
      owner = tiles.owner_of(cell)
      expect all.filter(tile => has(tile, cell, tiles.owned_by(tile))) == [owner]

      holders = all.filter(tile => has(tile, cell, (tile.columns, tile.rows)))
      ahead = Cell { column: min(column + 2, columns - 1), row: min(row + 2, rows - 1) }
      expect has(owner, ahead, (owner.columns, owner.rows))

      for tile in holders {
        expect tile.cell_at(tile.index_of(cell)) == cell
        expect Direction.all.filter_map(side => tiles.sharing(tile, cell, side))
          == holders.filter(other => other != tile)
      }
    }
  }
}

test "a step of up to two cells that leaves a tile ends in its padding" {
  tile = Tiling(each(1, 2, 5), each(1, 2, 5)).tile(0)
  cells = List.filled_by(tile.columns * tile.rows, i => {
    Cell { column: i % tile.columns, row: i / tile.columns }
  })

  (east, south) = (each(-2..=2), each(-2..=2))
  if east.abs() + south.abs() == 4 { return }
  for from in cells {
    index = tile.index_of(from) + south * tile.stride() + east
    to = Cell { column: from.column + east, row: from.row + south }
    expect 0 <= index < tile.size()
    expect cells.filter(cell => tile.index_of(cell) == index) == cells.filter(cell => cell == to)
  }
}

fn has(tile: Tile, cell: Cell, size: (Side, Side)) -> Bool {
  0 <= cell.column - tile.first.column < size.0 and 0 <= cell.row - tile.first.row < size.1
}

expect Tiling(0, 1000).count() == 0
