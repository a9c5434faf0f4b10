// The arithmetic that makes a radix heap work.

part of buckets

spec fn has_bit(bits: u64, i: Int) -> Bool { 0 <= i < 64 and (bits >> i) & 1 == 1 }

spec fn marks(occupied: u64, chains: [List<Entry>]) -> Bool {
  every i in 0..64 {
    has_bit(occupied, i) == (i < chains.size and chains[i].size > 0)
  }
}

proof fn finds_lowest_bit(bits: u64) {
  claim bits == 0 or has_bit(bits, bits.trailing_zeros()) by bits
  claim every i in 0..64 {
    if has_bit(bits, i) { bits != 0 and i >= bits.trailing_zeros() }
  } by bits
}

// The smallest key is in the lowest bucket that's occupied.
pub proof fn lower_buckets_have_smaller_keys(last_key: u32, a: u32, b: u32) {
  require last_key <= a, last_key <= b
  claim if bucket_for(a, last_key) < bucket_for(b, last_key) { a < b } by bits
}

// When `other` becomes the base, the keys in its bucket move down, and those in higher buckets
// stay.
proof fn changes_base(key: u32, base: u32, other: u32) {
  (bucket, gap) = (bucket_for(key, base), bucket_for(other, base))
  claim bucket_for(key, other) <= max(bucket, gap) by bits
  claim if bucket > gap {
    bucket_for(key, other) == bucket and (key > other) == (key > base)
  } by bits

  claim if bucket == gap and gap > 0 { bucket_for(key, other) < bucket } by bits
}

// Any key that's near the base will do in its place.
pub proof fn stay_near(entries: [Entry], base: u32, other: u32, width: Int) {
  require are_near(entries, base, width), bucket_for(other, base) <= width
  claim are_near(entries, other, width)

  prove every entry in entries { bucket_for(entry.key, other) <= width } by {
    changes_base(entry.key, base, other)
  }
}

pub proof fn stay_placed(chains: [List<Entry>], base: u32, other: u32, width: Int) {
  require are_placed(chains, base, width), bucket_for(other, base) <= width
  claim are_placed(chains, other, width)

  prove every bucket in 1..chains.size {
    every entry in chains[bucket] { entry.key > other and bucket_for(entry.key, other) == bucket }
  } by {
    changes_base(entry.key, base, other)
  }
}

proof fn lowest_bucket_is_near(chains: [List<Entry>], base: u32, lowest: ChainId) {
  require chains.size == chain_count, are_near(chains[0], base, 0), are_placed(chains, base, 0)
  require chains[lowest].size > 0, every bucket in 0..lowest { chains[bucket].size == 0 }
  claim is_spread(chains.swapped(0, lowest), max(0, lowest - 1))

  newest = chains[lowest][chains[lowest].size - 1].key
  stay_placed(chains.swapped(0, lowest), base, newest, lowest)
  prove every entry in chains[lowest] { bucket_for(entry.key, newest) <= max(0, lowest - 1) } by {
    changes_base(entry.key, base, newest)
  }
}

proof fn top_bit_decides(key: u32, other: u32, width: LowBits) {
  require width > 0, bucket_for(key, other) <= width

  bit = u32(1 << (width - 1))
  claim (bucket_for(key, other) < width) == ((key & bit == 0) == (other & bit == 0)) by bits
  claim if key & bit != 0 and other & bit == 0 { key > other } by bits
}

// Each side of a split is a bit narrower, and the high one is a bucket above the low one.
proof fn split_narrows(chains: [List<Entry>], width: LowBits, low: [Entry], high: [Entry]) {
  require width > 0,
    is_spread(chains, width),
    is_split(chains[0], u32(1 << (width - 1)), low, high, [])
  claim if low.last() is some(newest) {
    are_near(low, newest.key, width - 1)
      and are_placed(chains, newest.key, width)
      and every entry in high {
        entry.key > newest.key and bucket_for(entry.key, newest.key) == width
      }
  }

  claim if high.last() is some(newest) {
    are_near(high, newest.key, width - 1) and are_placed(chains, newest.key, width)
  }

  base = chains[0][chains[0].size - 1].key
  prove every entry in low { chains[0].has(entry) } by { prove low.count_of(entry) > 0 }
  prove every entry in high { chains[0].has(entry) } by { prove high.count_of(entry) > 0 }
  if low.last() is some(newest) {
    stay_placed(chains, base, newest.key, width)
    stay_near(low, base, newest.key, width)
    stay_near(high, base, newest.key, width)
    prove every entry in low { bucket_for(entry.key, newest.key) < width } by {
      top_bit_decides(entry.key, newest.key, width)
    }

    prove every entry in high {
      entry.key > newest.key and bucket_for(entry.key, newest.key) == width
    } by {
      top_bit_decides(entry.key, newest.key, width)
    }
  }

  if high.last() is some(newest) {
    stay_near(high, base, newest.key, width)
    prove every entry in high { bucket_for(entry.key, newest.key) < width } by {
      top_bit_decides(entry.key, newest.key, width)
    }
  }
}

proof fn skips_shared_bits(chains: [List<Entry>], width: Int, varying: u32) {
  require is_spread(chains, width)

  newest = chains[0][chains[0].size - 1].key

  require every entry in chains[0] { entry.key ^ newest <= varying }

  claim is_spread(chains, min(varying.bit_width(), width))
}

pub proof fn none_is_below(pool: ChunkPool, base: u32) {
  require are_placed(pool.entries, base, 0), every entry in pool.entries[0] { entry.key >= base }
  claim every entry: Entry {
    if entry.key < base { pool.count_of(entry) == 0 }
  }
}
