// Reads and writes the entries in a pool's chunks.
//
// A chunk is two runs of slots, the first for keys and the second for their values, so that they
// can be handled a vector at a time. Each run starts with a vector of spare slots. A vector that's
// stored near the end of a run spills into those of the next, and harms no entry.

import ./chunk_links { run, slots_per_chunk }
import ./vectors { Row, chosen, counts_lanes, has_lane, lanes, lanes_before }

pub data Entry { key: u32, value: u32 }

// One of the entries has this key, and none has a smaller one.
pub spec fn is_least(key: u32, entries: [Entry]) -> Bool {
  (any entry in entries { entry.key == key }) and every entry in entries { key <= entry.key }
}

// The first `count` entries that have these keys and values.
pub spec fn zipped(keys: [u32], values: [u32], count: Int) -> [Entry] {
  range_list(0, count).map(i => Entry { key: keys.get(i) else 0, value: values.get(i) else 0 })
}

pub spec fn entry_at(slots: [u32], at: Int) -> Entry {
  if 0 <= at < slots.size - run {
    Entry { key: slots[at], value: slots[at + run] }
  } else {
    Entry { key: 0, value: 0 }
  }
}

// The entries whose keys are in these slots.
pub spec fn span(slots: [u32], from: Int, to: Int) -> [Entry] {
  opaque

  claim result.size == max(to - from, 0)
  claim every i in 0..result.size { result[i] == entry_at(slots, from + i) }

  range_list(from, to).map(at => entry_at(slots, at))
}

// Those of the entries whose keys have `bit` set, or else those that have it clear.
pub spec fn side(entries: [Entry], bit: u32, is_set: Bool) -> [Entry] {
  entries.filter(entry => (entry.key & bit != 0) == is_set)
}

// The chunk that a slot belongs to. Its last ones are those that its values can spill into.
pub spec fn chunk_of(slot: Int) -> Int { (slot + slots_per_chunk - lanes) / slots_per_chunk - 1 }

pub spec fn differ_only_in(a: [u32], b: [u32], chunk: Int, other: Int) -> Bool {
  a.size == b.size
    and every i in 0..a.size { chunk_of(i) == chunk or chunk_of(i) == other or a[i] == b[i] }
}

// The first slot of the chunk that a slot belongs to.
pub spec fn start_of(slot: Int) -> Int { chunk_of(slot) * slots_per_chunk + lanes }

// A key can be added here.
pub spec fn is_open(slots: [u32], end: Int) -> Bool {
  end >= lanes
    and end < start_of(end) + run - lanes
    and start_of(end) + slots_per_chunk <= slots.size
}

// Moves entries from one chunk to the ends of two others, until it gets to `end` or one of those is
// full. The last few may have spilled past its end.
pub inline fn split_span(
  edit slots: [u32],
  edit at: Size,
  end: Size,
  bit: u32,
  edit low: Size,
  edit high: Size,
) {
  proved require is_open(slots, at), is_open(slots, low), is_open(slots, high)
  proved require at < end <= start_of(at) + run - lanes
  proved require chunk_of(at) != chunk_of(low),
    chunk_of(at) != chunk_of(high),
    chunk_of(low) != chunk_of(high)
  claim old at < at <= end
  claim differ_only_in(old slots, slots, chunk_of(old low), chunk_of(old high))
  claim has_gained(old slots, old low, slots, low, side(span(old slots, old at, at), bit, false))
  claim has_gained(old slots, old high, slots, high, side(span(old slots, old at, at), bit, true))

  (rows_end, low_last, high_last) = (end - lanes + 1, low | (run - 1), high | (run - 1))
  prove low_last == start_of(low) + run - lanes - 1
  prove high_last == start_of(high) + run - lanes - 1

  // Testing this here leaves the inner loop with no guards.
  if max(end, max(low_last, high_last)) + run + lanes > slots.size {
    panic("every chunk is inside the pool")
  }

  while at < rows_end and low <= low_last and high <= high_last {
    invariant old at <= at <= end
    invariant differ_only_in(old slots, slots, chunk_of(old low), chunk_of(old high))
    invariant has_gained(
      old slots,
      old low,
      slots,
      low,
      side(span(old slots, old at, at), bit, false),
    )
    invariant has_gained(
      old slots,
      old high,
      slots,
      high,
      side(span(old slots, old at, at), bit, true),
    )

    proof reads_on(old slots, slots, old at, at, at + lanes, bit)
    split_row(edit slots, at, lanes, bit, edit low, edit high)
    at += lanes
  }

  if at < end and low <= low_last and high <= high_last {
    proof reads_on(old slots, slots, old at, at, end, bit)
    split_row(edit slots, at, end - at, bit, edit low, edit high)
    at = end
  }
}

// A chunk's entries are those that it had, and then `more`.
pub spec fn has_gained(before: [u32], old_end: Int, slots: [u32], end: Int, more: [Entry]) -> Bool {
  start = start_of(old_end)
  end == old_end + more.size
    and end < start + run
    and span(slots, start, end) == span(before, start, old_end) + more
}

proof fn reads_on(before: [u32], slots: [u32], from: Int, at: Int, to: Int, bit: u32) {
  require from <= at <= to, every i in at..to { entry_at(slots, i) == entry_at(before, i) }
  claim side(span(before, from, to), bit, false)
    == side(span(before, from, at), bit, false) + side(span(slots, at, to), bit, false)
  claim side(span(before, from, to), bit, true)
    == side(span(before, from, at), bit, true) + side(span(slots, at, to), bit, true)

  prove span(before, from, to) == span(before, from, at) + span(slots, at, to)
}

// Moves `count` entries to the ends of the two chunks.
inline fn split_row(
  edit slots: [u32],
  at: Size,
  count: Int,
  bit: u32,
  edit low: Size,
  edit high: Size,
) {
  proved require is_open(slots, at), is_open(slots, low), is_open(slots, high)
  proved require 0 < count <= lanes, chunk_of(low) != chunk_of(high)
  claim differ_only_in(old slots, slots, chunk_of(old low), chunk_of(old high))
  claim has_gained(
    old slots,
    old low,
    slots,
    low,
    side(span(old slots, at, at + count), bit, false),
  )
  claim has_gained(
    old slots,
    old high,
    slots,
    high,
    side(span(old slots, at, at + count), bit, true),
  )

  (keys, values) = load(slots, at)
  (to_low, to_high) = lanes_by_side(keys, count, bit)
  spec row = span(slots, at, at + count)
  proof picks_side(keys, values, to_low, lanes, row, bit, false)
  proof picks_side(keys, values, to_high, lanes, row, bit, true)
  append(edit slots, edit low, keys, values, to_low)
  spec between = slots
  prove span(slots, start_of(high), high) == span(old slots, start_of(high), high)
  append(edit slots, edit high, keys, values, to_high)
  prove span(slots, start_of(old low), low) == span(between, start_of(old low), low)
}

// Of the first `count` lanes, returns those whose keys have `bit` clear, and those that have it
// set.
inline fn lanes_by_side(keys: Row, count: Int, bit: u32) -> (u8, u8) {
  proved require 0 < count <= lanes
  claim every k in 0..8 { has_lane(result.0, k) == (k < count and keys[k] & bit == 0) }
  claim every k in 0..8 { has_lane(result.1, k) == (k < count and keys[k] & bit != 0) }

  var is_low: u32 = 0
  for k in 0..lanes {
    is_low |= if keys[k] & bit == 0 { u32(1) << k } else { 0 }
  }

  used = u8((1 << count) - 1)
  (used & u8.wrap(is_low), used & ~u8.wrap(is_low))
}

// The entries in those of the first `count` lanes that are in the mask.
spec fn picked(keys: Row, values: Row, mask: u8, count: Int) -> [Entry] {
  require count <= lanes
  claim result.size == lanes_before(mask, count)

  if count <= 0 { return [] }
  earlier = picked(keys, values, mask, count - 1)
  if has_lane(mask, count - 1) {
    earlier + [Entry { key: keys[count - 1], value: values[count - 1] }]
  } else {
    earlier
  }
}

proof fn picks_side(
  keys: Row,
  values: Row,
  mask: u8,
  count: Int,
  row: [Entry],
  bit: u32,
  is_set: Bool,
) {
  require row.size <= count <= lanes
  require every k, entry in row { entry.key == keys[k] and entry.value == values[k] }
  require every k in 0..count {
    has_lane(mask, k) == (k < row.size and (keys[k] & bit != 0) == is_set)
  }

  decreases count
  claim picked(keys, values, mask, count) == side(row, bit, is_set)

  if count > row.size {
    picks_side(keys, values, mask, count - 1, row, bit, is_set)
  } else {
    if count > 0 {
      picks_side(keys, values, mask, count - 1, row[..count - 1], bit, is_set)
    }
  }
}

inline fn append(edit slots: [u32], edit end: Size, keys: Row, values: Row, mask: u8) {
  proved require is_open(slots, end)
  claim differ_only_in(old slots, slots, chunk_of(old end), chunk_of(old end))
  claim has_gained(old slots, old end, slots, end, picked(keys, values, mask, lanes))

  store(edit slots, end, chosen(keys, mask), chosen(values, mask))
  proof holds_picked(slots, end, keys, values, mask, lanes)
  end += mask.count_ones()
}

proof fn holds_picked(slots: [u32], at: Int, keys: Row, values: Row, mask: u8, count: Int) {
  require 0 <= count <= lanes
  require every k in 0..lanes {
    if has_lane(mask, k) {
      entry_at(slots, at + lanes_before(mask, k)) == Entry { key: keys[k], value: values[k] }
    }
  }

  decreases count
  claim span(slots, at, at + lanes_before(mask, count)) == picked(keys, values, mask, count)

  if count > 0 { holds_picked(slots, at, keys, values, mask, count - 1) }
}

pub inline fn load(slots: [u32], at: Size) -> (Row, Row) {
  require at + run + lanes <= slots.size
  claim every k in 0..lanes {
    result.0[k] == slots[at + k] and result.1[k] == slots[at + run + k]
  }

  var keys = [u32(0); lanes], values = [u32(0); lanes]
  for k in 0..lanes { keys[k] = slots[at + k] }
  for k in 0..lanes { values[k] = slots[at + run + k] }
  (keys, values)
}

pub inline fn store(edit slots: [u32], at: Size, keys: Row, values: Row) {
  require at + run + lanes <= slots.size
  claim every i in 0..slots.size {
    slots[i]
      == if at <= i < at + lanes {
        keys[i - at]
      } else if at + run <= i < at + run + lanes {
        values[i - at - run]
      } else {
        (old slots)[i]
      }
  }

  for k in 0..lanes { slots[at + k] = keys[k] }
  for k in 0..lanes { slots[at + run + k] = values[k] }
}
