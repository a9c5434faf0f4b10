// A few entries in order of their keys, which may differ only in their low `max_width` bits.
//
// Each entry stays in one slot, and only its *tag* is moved. That's the low bits of its key and
// then its slot's number, so that tags are in the same order as keys and a vector holds sixteen.

import ./chunk_slots { Entry, zipped }
import ./sorting_network { descends, flat, lanes }

part proofs/sorted_run

const slot_bits = 7

pub const max_count = 1 << slot_bits
pub const max_width = 32 - slot_bits

pub type Count = Int where 0 <= it <= max_count

pub type SortedRun {
  pub readonly count: Count = 0,
  slots_used: Count = 0,                    // A slot isn't used again until the next `fill`.
  tags: [u32; max_count] = [0; max_count],  // The largest is first.
  keys: [u32; max_count] = [0; max_count],
  values: [u32; max_count] = [0; max_count],
}
  claim @count <= @slots_used and descends(@tags[..@count])
  claim every tag in @tags[..@count] { is_tag(tag, @keys[..@slots_used]) }

type Column = [u32; max_count]

pub spec fn low_bits(key: u32) -> Int { key % (1 << max_width) }

spec fn is_tag(tag: u32, keys: [u32]) -> Bool {
  tag % max_count < keys.size and tag / max_count == low_bits(keys[tag % max_count])
}

spec fn tagged(tags: [u32], keys: Column, values: Column) -> [Entry] {
  tags.map(tag => Entry { key: keys[tag % max_count], value: values[tag % max_count] })
}

// The last of these is the next to be removed.
pub spec fn SortedRun.entries(self) -> [Entry] {
  opaque

  claim result.size == @count

  tagged(@tags[..@count], @keys, @values)
}

pub fn SortedRun.new() -> SortedRun { SortedRun {} }

inline fn tag_for(key: u32, slot: Int) -> u32 {
  claim if slot < max_count { result == low_bits(key) * max_count + slot }

  (key <<% slot_bits) | u32(slot)
}

// Removes an entry with the smallest key.
pub inline fn SortedRun.pop(edit self) -> Entry {
  require @count > 0
  claim (old self).entries() == @entries() + [result]
  claim every entry in @entries() { low_bits(result.key) <= low_bits(entry.key) }

  @count -= 1
  slot = @tags[@count] % max_count
  Entry { key: @keys[slot], value: @values[slot] }
}

// Returns the key that `pop` would.
pub inline fn SortedRun.least_key(self) -> u32 {
  require @count > 0
  claim result == @entries()[@count - 1].key
  claim every entry in @entries() { low_bits(result) <= low_bits(entry.key) }

  @keys[@tags[@count - 1] % max_count]
}

pub fn SortedRun.has_room(self) -> Bool { @slots_used < max_count }

pub simd fn SortedRun.insert(edit self, entry: Entry) {
  require @has_room()
  claim is_permutation(@entries(), (old self).entries() + [entry])

  @keys[@slots_used] = entry.key
  @values[@slots_used] = entry.value
  tag = tag_for(entry.key, @slots_used)
  spec unsorted = @tags[..@count] + [tag]
  prove tagged(unsorted, @keys, @values) == (old self).entries() + [entry]
  if @count < short {
    insert_in_short_run(edit @tags, @count, tag)
  } else {
    insert_in_long_run(edit @tags, @count, tag)
  }

  @count += 1
  @slots_used += 1

  // The same tags in another order stand for the same entries.
  proof tags_can_be_reordered(@tags[..@count], unsorted, @keys, @values, @slots_used)
}

const short = 2 * lanes

// Each place gets the middle one of its own tag, the one before it and the new one.
inline fn insert_in_short_run(edit tags: Column, count: Count, tag: u32) {
  proved require count < short, descends(tags[..count])
  claim is_sorting(tags[..count + 1], (old tags)[..count] + [tag])

  var own = [u32(0); short], before = [u32(0); short]
  for k in 0..short { own[k] = tags[k] }
  for k in 0..short {
    own[k] = if u32(k) < u32(count) { own[k] } else { 0 }
  }

  for k in 0..short {
    before[k] = if k == 0 { u32.max_value() } else { own[(k + short - 1) % short] }
  }

  spec at = tags[..count].find_where(other => other < tag) else count
  for k in 0..short { tags[k] = max(own[k], min(before[k], tag)) }
  proof inserts_in_order((old tags)[..count], tags[..count + 1], tag, at)
}

inline fn insert_in_long_run(edit tags: Column, count: Count, tag: u32) {
  proved require count < max_count, descends(tags[..count])
  claim is_sorting(tags[..count + 1], (old tags)[..count] + [tag])

  var at = count
  while at > 0 and tags[at - 1] < tag {
    invariant at <= count and every i in 0..at { tags[i] == (old tags)[i] }
    invariant every i in at + 1..count + 1 { tags[i] == (old tags)[i - 1] and tags[i] < tag }

    tags[at] = tags[at - 1]
    at -= 1
  }

  tags[at] = tag
  proof inserts_in_order((old tags)[..count], tags[..count + 1], tag, at)
}

// Replaces the entries by the first `count` of these.
pub simd fn SortedRun.fill(edit self, keys: [u32], values: [u32], count: Count) {
  require keys.size == max_count, values.size == max_count
  claim is_permutation(@entries(), zipped(keys, values, count))

  match count {
    0..=16 => @fill_rows<1>(keys, values, count)
    17..=32 => @fill_rows<2>(keys, values, count)
    33..=64 => @fill_rows<4>(keys, values, count)
    else => @fill_rows<8>(keys, values, count)
  }
}

inline fn SortedRun.fill_rows<rows>(edit self, keys: [u32], values: [u32], count: Count) {
  require keys.size == max_count, values.size == max_count
  proved require rows is 1 | 2 | 4 | 8, count <= lanes * rows
  claim is_permutation(@entries(), zipped(keys, values, count))

  (@count, @slots_used) = (count, count)
  copy_rows<rows>(edit @keys, keys)
  copy_rows<rows>(edit @values, values)
  var tags = tags_for<rows>(keys, count)
  spec unsorted = flat(tags)
  prove tagged(unsorted[..count], @keys, @values) == zipped(keys, values, count)
  sorting_network.sort<rows>(edit tags)
  for j in 0..rows {
    invariant every i in 0..lanes * j { @tags[i] == flat(tags)[i] }

    for k in 0..lanes { @tags[lanes * j + k] = tags[j][k] }
  }

  proof zeros_end_up_last(flat(tags), unsorted, count)
  prove @tags[..count] == flat(tags)[..count]
  proof tags_can_be_reordered(@tags[..count], unsorted[..count], @keys, @values, count)
}

inline fn copy_rows<rows>(edit to: Column, from: [u32]) {
  require from.size == max_count, lanes * rows <= max_count
  claim every i in 0..lanes * rows { to[i] == from[i] }

  for j in 0..rows {
    for k in 0..lanes { to[lanes * j + k] = from[lanes * j + k] }
  }
}

// Unused slots get a tag of 0, and so end up last.
inline fn tags_for<rows>(keys: [u32], count: Count) -> [[u32; lanes]; rows] {
  require keys.size == max_count, lanes * rows <= max_count
  claim every i, tag in flat(result) { tag == first_tag(keys, count, i) }

  var tags = [[u32(0); lanes]; rows]
  for j in 0..rows {
    invariant every i in 0..j {
      every k in 0..lanes { tags[i][k] == first_tag(keys, count, lanes * i + k) }
    }

    var row = [u32(0); lanes]
    for k in 0..lanes { row[k] = tag_for(keys[lanes * j + k], lanes * j + k) }

    for k in 0..lanes {
      row[k] = if row[k] % max_count < u32(count) { row[k] } else { 0 }
    }

    tags[j] = row
  }

  tags
}
