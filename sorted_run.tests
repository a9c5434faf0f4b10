import random

type Width = Int where 0 <= it <= max_width

test "entries come out in order, whether they were filled in or inserted" (
  filled: Count,
  inserted: Count,
  width: Width,
  seed: u32,
) {
  var rng = random.new(seed), run = SortedRun()
  shared_bits = u32(rng.below(1 << (32 - width)) << width)
  keys = List.filled_by(max_count, _ => shared_bits | u32(rng.below(1 << width)))
  values = List.filled_by(max_count, i => u32(i))
  count = min(filled + inserted, max_count)
  run.fill(keys, values, filled)
  for i in filled..count { run.insert(Entry { key: keys[i], value: values[i] }) }
  expect run.count == count and run.has_room() == (count < max_count)

  expected = List.filled_by(count, i => Entry { key: keys[i], value: values[i] })
  expect List.filled_by(count, _ => run.pop()) == expected.sorted_by(entry => entry.key)
}

test "every count of entries is sorted" {
  keys = List.filled_by(max_count, i => u32(i * 37 % 101))
  for count in 0..=max_count {
    var run = SortedRun()
    run.fill(keys, keys, count)
    expect List.filled_by(count, _ => run.pop().value) == keys[..count].sorted()
  }
}
