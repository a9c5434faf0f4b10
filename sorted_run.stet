// A few entries in order of their keys, which may differ only in their low `max_width` bits.
//
// Each entry stays in one slot, and only its *tag* is moved. That's the low bits of its key and
// then its slot's number, so that tags are in the same order as keys and a vector holds sixteen.

import ./chunk_slots { Entry }

const slot_bits = 7
const lanes = 16

pub const max_count = 1 << slot_bits
pub const max_width = 32 - slot_bits

pub type Count = Int where 0 <= it <= max_count

pub type SortedRun {
  pub readonly count: Count = 0,
  slots_used: Count = 0,                    // A slot isn't used again until the next `fill`.
  tags: [u32; max_count] = [0; max_count],  // The largest is first.
  keys: [u32; max_count] = [0; max_count],
  values: [u32; max_count] = [0; max_count],
}

pub fn SortedRun.new() -> SortedRun { SortedRun {} }

inline fn tag_for(key: u32, slot: Int) -> u32 { (key <<% slot_bits) | u32(slot) }

// Removes an entry with the smallest key.
pub inline fn SortedRun.pop(edit self) -> Entry {
  require @count > 0

  @count -= 1
  slot = @tags[@count] % max_count
  Entry { key: @keys[slot], value: @values[slot] }
}

pub fn SortedRun.has_room(self) -> Bool { @slots_used < max_count }

pub simd fn SortedRun.insert(edit self, entry: Entry) {
  require @has_room()

  @keys[@slots_used] = entry.key
  @values[@slots_used] = entry.value
  tag = tag_for(entry.key, @slots_used)
  if @count < short { @insert_in_short_run(tag) } else { @insert_in_long_run(tag) }
  @count += 1
  @slots_used += 1
}

const short = 2 * lanes

// Each place gets the middle one of its own tag, the one before it and the new one.
inline fn SortedRun.insert_in_short_run(edit self, tag: u32) {
  var own = [u32(0); short], before = [u32(0); short]
  count = u32(@count)
  for k in 0..short { own[k] = @tags[k] }
  for k in 0..short {
    own[k] = if u32(k) < count { own[k] } else { 0 }
  }

  for k in 0..short {
    before[k] = if k == 0 { u32.max_value() } else { own[(k + short - 1) % short] }
  }

  for k in 0..short { @tags[k] = max(own[k], min(before[k], tag)) }
}

inline fn SortedRun.insert_in_long_run(edit self, tag: u32) {
  var at = @count
  while at > 0 and @tags[at - 1] < tag {
    @tags[at] = @tags[at - 1]
    at -= 1
  }

  @tags[at] = tag
}

// Replaces the entries by the first `count` of these.
pub simd fn SortedRun.fill(edit self, keys: [u32], values: [u32], count: Count) {
  require keys.size == max_count, values.size == max_count

  (@count, @slots_used) = (count, count)
  match count {
    0..=16 => @sort<1>(keys, values)
    17..=32 => @sort<2>(keys, values)
    33..=64 => @sort<4>(keys, values)
    else => @sort<8>(keys, values)
  }
}

// This is Batcher's bitonic network, which takes no branches. Unused slots get a tag of 0, and so
// end up last.
inline fn SortedRun.sort<rows>(edit self, keys: [u32], values: [u32]) {
  require keys.size == max_count, values.size == max_count

  var tags = [[u32(0); lanes]; rows]
  count = u32(@count)
  for j in 0..rows {
    for k in 0..lanes { @keys[lanes * j + k] = keys[lanes * j + k] }
    for k in 0..lanes { @values[lanes * j + k] = values[lanes * j + k] }
    for k in 0..lanes { tags[j][k] = tag_for(keys[lanes * j + k], lanes * j + k) }
    for k in 0..lanes {
      tags[j][k] = if tags[j][k] % max_count < count { tags[j][k] } else { 0 }
    }
  }

  // These are written out so that every shuffle is a constant.
  merge<rows>(edit tags, 2)
  merge<rows>(edit tags, 4)
  merge<rows>(edit tags, 8)
  merge<rows>(edit tags, 16)
  if rows >= 2 { merge<rows>(edit tags, 32) }
  if rows >= 4 { merge<rows>(edit tags, 64) }
  if rows >= 8 { merge<rows>(edit tags, 128) }
  for j in 0..rows {
    for k in 0..lanes { @tags[lanes * j + k] = tags[j][k] }
  }
}

// Sorts each group of `size` tags, given that its two halves are sorted.
inline fn merge<rows>(edit tags: [[u32; lanes]; rows], size: Int) {
  exchange<rows>(edit tags, size - 1, size / 2)
  if size > 64 { exchange<rows>(edit tags, 32, 32) }
  if size > 32 { exchange<rows>(edit tags, 16, 16) }
  if size > 16 { exchange<rows>(edit tags, 8, 8) }
  if size > 8 { exchange<rows>(edit tags, 4, 4) }
  if size > 4 { exchange<rows>(edit tags, 2, 2) }
  if size > 2 { exchange<rows>(edit tags, 1, 1) }
}

// Pairs each position i with i ^ `flip`, and puts the larger tag first. `top` is flip's top bit.
inline fn exchange<rows>(edit tags: [[u32; lanes]; rows], flip: Int, top: Int) {
  var others = [[u32(0); lanes]; rows]
  for j in 0..rows {
    for k in 0..lanes { others[j][k] = tags[j ^ (flip / lanes)][k ^ (flip % lanes)] }
  }

  for j in 0..rows {
    for k in 0..lanes {
      (own, other) = (tags[j][k], others[j][k])
      tags[j][k] = if (lanes * j + k) & top == 0 { max(own, other) } else { min(own, other) }
    }
  }
}

// The entries, in the order that they'd be removed.
pub spec fn SortedRun.entries(self) -> [Entry] {
  List.filled_by(@count, i => {
    slot = @tags[@count - 1 - i] % max_count
    Entry { key: @keys[slot], value: @values[slot] }
  })
}

// The tags are in order, and each belongs to the key in a slot that's been used.
pub spec fn SortedRun.is_sound(self) -> Bool {
  @count <= @slots_used and every i in 0..@count {
    slot = Int(@tags[i] % max_count)
    slot < @slots_used
      and @tags[i] == tag_for(@keys[slot], slot)
      and (i == 0 or @tags[i - 1] > @tags[i])
  }
}
