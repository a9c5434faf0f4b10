// The travel times of one tile's cells.

import ./radix_heap { Entry }
import ./tiling { Side, Tile, lies_in_row }

part proofs/tile_times

// `ms` is empty until the search reaches the tile. After that, a cell that hasn't been reached has
// a time past the search's limit, and so does the border.
pub data TileTimes { ms: List<u32> = [], earliest: u32 = u32.max_value() }

// No time within the limit is on the border, or before `earliest`.
pub spec fn TileTimes.is_sound(self, tile: Tile, limit: Int) -> Bool {
  (@ms.size == 0 or @ms.size == tile.size())
    and every index, ms in @ms { ms > limit or (ms >= @earliest and tile.is_inside(index)) }
}

// The time in one of the tile's columns and rows.
pub spec fn TileTimes.ms_at(self, stride: Int, x: Int, y: Int) -> u32 {
  @ms.get((y + 1) * stride + 1 + x) else u32.max_value()
}

pub spec fn TileTimes.count_in_row(self, stride: Int, columns: Int, y: Int, latest: Int) -> Int {
  range_list(0, columns).count(x => @ms_at(stride, x, y) <= latest)
}

pub spec fn TileTimes.count_in(self, stride: Int, columns: Int, rows: Int, latest: Int) -> Int {
  range_list(0, rows).sum(y => @count_in_row(stride, columns, y, latest))
}

pub inline fn TileTimes.at(self, index: Int) -> u32 {
  if @ms.is_empty() { u32.max_value() } else { @ms[index] }
}

// `way` is a time and an index.
pub inline fn TileTimes.is_beaten_by(self, way: Entry) -> Bool { way.key < @at(way.value) }

// Counts the cells in the tile's first columns and rows that are reached by `latest`.
pub simd fn TileTimes.count_within(
  self,
  tile: Tile,
  columns: Side,
  rows: Side,
  latest: u32,
) -> Int {
  claim if @is_sound(tile, latest) and columns <= tile.columns and rows <= tile.rows {
    result == @count_in(tile.stride(), columns, rows, latest)
  }

  // Whole rows are one run, which is quicker. The border in it never counts.
  var count = count_reached(@ms[..tile.row_start(rows)], latest)
  for y in 0..rows {
    invariant count
      == reached_in(@ms, 0, tile.row_start(rows), latest)
        - past_column(@ms, tile, columns, y, latest)

    count -= count_reached(
      @ms[tile.row_start(y) + columns..tile.row_start(y) + tile.columns],
      latest,
    )
  }

  proof counts_rows(self, tile, columns, rows, latest)
  count
}

inline fn count_reached(times: [u32], latest: u32) -> Int {
  claim result == times.count(ms => ms <= latest)

  var count: u32 = 0
  for ms in times {
    count += if ms <= latest { 1 } else { 0 }
  }

  count
}

const block = 32

// Returns, in order, the index of each cell that's reached by `latest` and shares a side with one
// that isn't, or with the border.
pub simd fn TileTimes.edge(self, tile: Tile, latest: u32) -> List<u32> {
  var edge = List<u32>()
  (stride, end) = (tile.stride(), tile.row_start(tile.rows - 1) + tile.columns)
  for at in tile.row_start(0)..end by block {
    var found: u32 = 0
    if at + block <= end {
      (above, row, below) =
        (@ms[at - stride..][..block], @ms[at - 1..][..block + 2], @ms[at + stride..][..block])
      for k in 0..block {
        found |= if is_on_edge(above, row, below, k, latest) { u32(1) << k } else { 0 }
      }
    } else {
      (above, row, below) = (@ms[at - stride..], @ms[at - 1..], @ms[at + stride..])
      for k in 0..end - at {
        found |= u32(Int(is_on_edge(above, row, below, k, latest))) << k
      }
    }

    while found != 0 {
      edge.push(u32(at + found.trailing_zeros()))
      found &= found - 1
    }
  }

  edge
}

// `row` starts one cell further west than the other two.
inline fn is_on_edge(above: [u32], row: [u32], below: [u32], k: Int, latest: u32) -> Bool {
  (row[k + 1] <= latest) & (max(max(above[k], below[k]), max(row[k], row[k + 2])) > latest)
}
