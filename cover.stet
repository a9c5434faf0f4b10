// How much the ground slows a walker in each cell of a map.

import ./tiling { Cell, Tile, Tiling, overlap, pitch }

// A percentage of the time that a walk takes with no cover.
pub type Slowness = Int where 100 <= it <= 10_000
pub const no_cover = 100

// A slowness as it's kept, in two bytes.
pub type Packed = u16 where 100 <= it <= 10_000

// Each tile has a slowness at each of its indexes, or an empty list if it has no cover.
pub type Cover { pub readonly tiles: Tiling, pub readonly by_tile: List<List<Packed>> }

pub fn Cover.new(tiles: Tiling) -> Cover {
  Cover { tiles, by_tile: List.filled(tiles.count(), List<Packed>()) }
}

pub fn Cover.at(self, cell: Cell) -> Slowness {
  tile = @tiles.owner_of(cell)
  packed = @by_tile[tile.number]
  if packed.is_empty() { no_cover } else { Int(packed[tile.index_of(cell)]) }
}

// Changes the cell in each of the tiles that share it.
pub inline fn Cover.set(edit self, cell: Cell, slowness: Slowness) {
  for y in first_along(cell.row)..last_along(cell.row, @tiles.down) + 1 {
    for x in first_along(cell.column)..last_along(cell.column, @tiles.across) + 1 {
      tile = @tiles.tile_at(x, y)
      set_in_tile(edit @by_tile[tile.number], tile, cell, slowness)
    }
  }
}

// The positions of the first and last tiles that have a column or row.
inline fn first_along(line: Int) -> Int { max(line - overlap, 0) / pitch }
inline fn last_along(line: Int, tile_count: Size) -> Int { min(line / pitch, tile_count - 1) }

inline fn set_in_tile(edit packed: List<Packed>, tile: Tile, cell: Cell, slowness: Slowness) {
  if packed.is_empty() {
    if slowness == no_cover { return }
    packed = List.filled(tile.size(), Packed(no_cover))
  }

  packed[tile.index_of(cell)] = Packed(slowness)
}
