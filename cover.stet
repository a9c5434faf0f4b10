// How much the ground slows a walker in each cell of a map.

import ./layout { index_at }
import ./tiling { Cell, Tile, Tiling, overlap, pitch }

// A percentage of the time that a walk takes with no cover.
pub type Slowness = Int where 100 <= it <= 10_000
pub const no_cover = 100

// A slowness as it's kept, in two bytes.
pub type Packed = u16 where 100 <= it <= 10_000

// Each tile has a slowness at each of its indexes, or an empty list if it has no cover.
pub type Cover { pub readonly tiles: Tiling, pub readonly by_tile: List<List<Packed>> }
  claim fits(@by_tile, @tiles)
  // Whichever tile a search finds a cell in, it has the same slowness.
  claim every number, packed in @by_tile {
    tile = @tiles.tile(number)
    every row in tile.first.row..tile.first.row + tile.rows {
      every column in tile.first.column..tile.first.column + tile.columns {
        in_tile(packed, tile, Cell { column, row })
          == in_owner(@by_tile, @tiles, Cell { column, row })
      }
    }
  }

spec fn fits(by_tile: [List<Packed>], tiles: Tiling) -> Bool {
  by_tile.size == tiles.across * tiles.down and every number, packed in by_tile {
    packed.size == 0 or packed.size == tiles.tile(number).size()
  }
}

spec fn in_tile(packed: [Packed], tile: Tile, cell: Cell) -> Int {
  index = index_at(tile.stride(), cell.column - tile.first.column, cell.row - tile.first.row)
  if 0 <= index < packed.size { packed[index] } else { no_cover }
}

spec fn in_owner(by_tile: [List<Packed>], tiles: Tiling, cell: Cell) -> Int {
  if not tiles.has(cell) { return no_cover }
  owner = tiles.owner_of(cell)
  if owner.number < by_tile.size { in_tile(by_tile[owner.number], owner, cell) } else { no_cover }
}

pub spec fn Cover.of(self, cell: Cell) -> Int { in_owner(@by_tile, @tiles, cell) }

pub fn Cover.new(tiles: Tiling) -> Cover {
  claim result.tiles == tiles and every cell: Cell { result.of(cell) == no_cover }

  Cover { tiles, by_tile: List.filled(tiles.count(), List<Packed>()) }
}

pub fn Cover.at(self, cell: Cell) -> Slowness {
  claim result == @of(cell)

  tile = @tiles.owner_of(cell)
  packed = @by_tile[tile.number]
  if packed.is_empty() { no_cover } else { Int(packed[tile.index_of(cell)]) }
}

// Changes the cell in each of the tiles that share it.
pub inline fn Cover.set(edit self, cell: Cell, slowness: Slowness) {
  require 0 <= cell.column < @tiles.columns, 0 <= cell.row < @tiles.rows
  claim every other: Cell {
    @of(other) == if other == cell { slowness } else { (old self).of(other) }
  }

  spec before = @by_tile
  for y in first_along(cell.row)..last_along(cell.row, @tiles.down) + 1 {
    invariant is_set_before(y * @tiles.across, before, @by_tile, @tiles, cell, slowness)

    for x in first_along(cell.column)..last_along(cell.column, @tiles.across) + 1 {
      invariant is_set_before(y * @tiles.across + x, before, @by_tile, @tiles, cell, slowness)

      tile = @tiles.tile_at(x, y)
      set_in_tile(edit @by_tile[tile.number], tile, cell, slowness)
    }
  }
}

// The cell has its new slowness in the tiles before `end`, and nothing else has changed.
spec fn is_set_before(
  end: Int,
  before: [List<Packed>],
  by_tile: [List<Packed>],
  tiles: Tiling,
  cell: Cell,
  slowness: Int,
) -> Bool {
  before.size == by_tile.size and fits(by_tile, tiles) and every number, packed in by_tile {
    every other: Cell {
      if tiles.tile(number).has(other) {
        in_tile(packed, tiles.tile(number), other)
          == if other == cell and number < end {
            slowness
          } else {
            in_tile(before[number], tiles.tile(number), other)
          }
      }
    }
  }
}

// The positions of the first and last tiles that have a column or row.
inline fn first_along(line: Int) -> Int { max(line - overlap, 0) / pitch }
inline fn last_along(line: Int, tile_count: Size) -> Int { min(line / pitch, tile_count - 1) }

inline fn set_in_tile(edit packed: List<Packed>, tile: Tile, cell: Cell, slowness: Slowness) {
  proved require tile.has(cell), packed.size == 0 or packed.size == tile.size()
  claim packed.size == 0 or packed.size == tile.size()
  claim every other: Cell {
    if tile.has(other) {
      in_tile(packed, tile, other)
        == if other == cell { slowness } else { in_tile(old packed, tile, other) }
    }
  }

  if packed.is_empty() {
    if slowness == no_cover { return }
    packed = List.filled(tile.size(), Packed(no_cover))
  }

  packed[tile.index_of(cell)] = Packed(slowness)
}
