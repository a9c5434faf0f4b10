// The travel times of one tile's cells.

import ./layout { index_at }
import ./radix_heap { Entry }
import ./tiling { Side, Stride, Tile }

part proofs/tile_times

// `ms` is empty until the search reaches the tile. After that, a cell that hasn't been reached has
// a time past the search's limit, and so does the padding.
pub data TileTimes { ms: List<u32> = [], earliest: u32 = u32.max_value() }

// No time within the limit is in the padding, or before `earliest`.
pub spec fn TileTimes.is_sound(self, tile: Tile, limit: Int) -> Bool {
  (@ms.size == 0 or @ms.size == tile.size())
    and every index, ms in @ms { ms > limit or (ms >= @earliest and tile.is_inside(index)) }
}

// The time in one of the tile's columns and rows.
pub spec fn TileTimes.ms_at(self, stride: Int, x: Int, y: Int) -> u32 {
  @ms.get(index_at(stride, x, y)) else u32.max_value()
}

pub spec fn TileTimes.count_in_row(self, stride: Int, columns: Int, y: Int, latest: Int) -> Int {
  range_list(0, columns).count(x => @ms_at(stride, x, y) <= latest)
}

pub spec fn TileTimes.count_in(self, stride: Int, columns: Int, rows: Int, latest: Int) -> Int {
  range_list(0, rows).sum(y => @count_in_row(stride, columns, y, latest))
}

pub inline fn TileTimes.at(self, index: Int) -> u32 {
  if @ms.is_empty() { u32.max_value() } else { @ms[index] }
}

// `way` is a time and an index.
pub inline fn TileTimes.is_beaten_by(self, way: Entry) -> Bool { way.key < @at(way.value) }

// Counts the cells in the tile's first columns and rows that are reached by `latest`.
pub simd fn TileTimes.count_within(
  self,
  tile: Tile,
  columns: Side,
  rows: Side,
  latest: u32,
) -> Int {
  claim if @is_sound(tile, latest) and columns <= tile.columns and rows <= tile.rows {
    result == @count_in(tile.stride(), columns, rows, latest)
  }

  // Whole rows are one run, which is quicker. The padding in it never counts.
  var count = count_reached(@ms[..tile.row_start(rows)], latest)
  for y in 0..rows {
    invariant count
      == reached_in(@ms, 0, tile.row_start(rows), latest)
        - past_column(@ms, tile, columns, y, latest)

    count -= count_reached(
      @ms[tile.row_start(y) + columns..tile.row_start(y) + tile.columns],
      latest,
    )
  }

  proof counts_rows(self, tile, columns, rows, latest)
  count
}

inline fn count_reached(times: [u32], latest: u32) -> Int {
  claim result == times.count(ms => ms <= latest)

  var count: u32 = 0
  for ms in times {
    count += if ms <= latest { 1 } else { 0 }
  }

  count
}

// The earliest time of those of the tile's cells that are in `left..right` and `top..bottom`.
pub fn TileTimes.soonest_in(self, tile: Tile, left: Int, right: Int, top: Int, bottom: Int) -> u32 {
  claim every x in max(left, 0)..min(right, tile.columns) {
    every y in max(top, 0)..min(bottom, tile.rows) { result <= @ms_at(tile.stride(), x, y) }
  }

  claim result == u32.max_value() or any x in max(left, 0)..min(right, tile.columns) {
    any y in max(top, 0)..min(bottom, tile.rows) { result == @ms_at(tile.stride(), x, y) }
  }

  var soonest = u32.max_value()
  for x in max(left, 0)..min(right, tile.columns) {
    for y in max(top, 0)..min(bottom, tile.rows) {
      soonest = min(soonest, @at(tile.row_start(y) + x))
    }
  }

  soonest
}

const block = 32

// The cell is reached by `latest`, and shares a side with one that isn't, or with the padding.
pub spec fn is_edge(ms: [u32], stride: Stride, index: Int, latest: u32) -> Bool {
  stride <= index < ms.size - stride
    and ms[index] <= latest
    and (ms[index - stride] > latest
      or ms[index - 1] > latest
      or ms[index + 1] > latest
      or ms[index + stride] > latest)
}

// Returns the indexes of those cells, in order.
pub simd fn TileTimes.edge(self, tile: Tile, latest: u32) -> List<u32> {
  claim lists_edge(result, @ms, tile.stride(), tile.row_start(tile.rows - 1) + tile.columns, latest)

  var edge = List<u32>(), at = tile.row_start(0)
  (stride, end) = (tile.stride(), tile.row_start(tile.rows - 1) + tile.columns)
  while at < end {
    // The list is complete up to this block.
    invariant at >= index_at(stride, 0, 0) and lists_edge(edge, @ms, stride, min(at, end), latest)

    found = if at + block <= end {
      edge_bits(@ms, stride, at, block, latest)
    } else {
      edge_bits(@ms, stride, at, end - at, latest)
    }

    push_bits(edit edge, at, found)

    at += block
  }

  edge
}

// The list has only cells on the edge, and all of those from the tile's first cell up to `end`.
pub spec fn lists_edge(edge: [u32], ms: [u32], stride: Stride, end: Int, latest: u32) -> Bool {
  every index: u32 {
    edge.has(index)
      == (index_at(stride, 0, 0) <= index < end and is_edge(ms, stride, index, latest))
  }
}

// Returns a bit for each of `count` cells, which is set if it's on the edge.
inline fn edge_bits(ms: [u32], stride: Stride, at: Int, count: Size, latest: u32) -> u32 {
  proved require count <= block
  claim every k in 0..block {
    has_bit(result, k) == (k < count and is_edge(ms, stride, at + k, latest))
  }

  (above, row, below) =
    (ms[at - stride..][..count], ms[at - 1..][..count + 2], ms[at + stride..][..count])
  var found: u32 = 0
  for k in 0..count {
    found = with_bit(found, k, is_on_edge(above, row, below, k, latest))
  }

  found
}

inline fn with_bit(bits: u32, k: Size, is_set: Bool) -> u32 {
  proved require k < 32
  claim every i in 0..32 {
    has_bit(result, i) == (has_bit(bits, i) or (i == k and is_set))
  } by bits

  bits | if is_set { u32(1) << k } else { 0 }
}

inline fn push_bits(edit indexes: List<u32>, at: Int, bits: u32) {
  claim every index: u32 {
    indexes.has(index) == ((old indexes).has(index) or has_bit(bits, index - at))
  }

  var left = bits
  while left != 0 {
    invariant every index: u32 {
      (indexes.has(index) or has_bit(left, index - at))
        == ((old indexes).has(index) or has_bit(bits, index - at))
    }

    indexes.push(u32(at + left.trailing_zeros()))
    left &= left - 1
  }
}

// `row` starts one cell further west than the other two.
inline fn is_on_edge(above: [u32], row: [u32], below: [u32], k: Int, latest: u32) -> Bool {
  (row[k + 1] <= latest) & (max(max(above[k], below[k]), max(row[k], row[k + 2])) > latest)
}
