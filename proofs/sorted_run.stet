// Why sorting a run's tags keeps its entries.

part of sorted_run

spec fn is_sorting(sorted: [u32], tags: [u32]) -> Bool {
  descends(sorted) and is_permutation(sorted, tags)
}

// A slot's tag before a run is sorted.
spec fn first_tag(keys: [u32], count: Int, slot: Int) -> Int {
  if 0 <= slot < min(count, keys.size) { low_bits(keys[slot]) * max_count + slot } else { 0 }
}

proof fn tags_can_be_reordered(
  sorted: [u32],
  tags: [u32],
  keys: Column,
  values: Column,
  used: Count,
) {
  require is_permutation(sorted, tags), every tag in tags { is_tag(tag, keys[..used]) }
  claim every tag in sorted { is_tag(tag, keys[..used]) }
  claim is_permutation(tagged(sorted, keys, values), tagged(tags, keys, values))
}

proof fn inserts_in_order(before: [u32], after: [u32], tag: u32, at: Int) {
  require descends(before), 0 <= at < after.size == before.size + 1, after[at] == tag
  require every i in 0..at { after[i] == before[i] and after[i] >= tag }
  require every i in at + 1..after.size { after[i] == before[i - 1] and after[i] <= tag }
  claim is_sorting(after, before + [tag])

  prove after == before[..at] + [tag] + before[at..]
}

proof fn zeros_end_up_last(sorted: [u32], tags: [u32], count: Int) {
  require is_sorting(sorted, tags), 0 <= count <= tags.size == sorted.size
  require every i in count..tags.size { tags[i] == 0 }
  decreases tags.size
  claim is_permutation(sorted[..count], tags[..count])

  if count < tags.size {
    last = tags.size - 1
    zeros_end_up_last(sorted[..last], tags[..last], count)
  }
}
