// Why the network sorts. Tags are *bitonic* if, read around a circle, they rise once and fall once.
// An exchange turns a bitonic block into two of half the size, with the larger tags in the first.

part of sorting_network

spec fn is_power(size: Int) -> Bool { size is 1 | 2 | 4 | 8 | 16 | 32 | 64 | 128 }

spec fn kept(own: u32, other: u32, is_first: Bool) -> u32 {
  if is_first { max(own, other) } else { min(own, other) }
}

// The first `done` tags' partners have been found.
spec fn are_partners(tags: [[u32; lanes]], others: [[u32; lanes]], flip: Int, done: Int) -> Bool {
  0 <= flip < 128
    and done <= min(lanes * others.size, 128)
    and every i in 0..done { flat(tags).get(i ^ flip) == others[i / lanes][i % lanes] }
}

// The first `done` tags have been compared with their partners.
spec fn has_kept(
  before: [[u32; lanes]],
  tags: [[u32; lanes]],
  others: [[u32; lanes]],
  top: Int,
  done: Int,
) -> Bool {
  before.size == tags.size == others.size
    and tags.size <= 8
    and 0 <= top < 128
    and every j in 0..tags.size {
      every k in 0..lanes {
        i = lanes * j + k
        tags[j][k]
          == if i < done { kept(before[j][k], others[j][k], i & top == 0) } else { before[j][k] }
      }
    }
}

spec fn zigzag(a: u32, b: u32, c: u32, d: u32) -> Bool {
  opaque
  (a > b and a > d and c > b and c > d) or (a < b and a < d and c < b and c < d)
}

spec fn is_bitonic(tags: [u32]) -> Bool {
  opaque
  every l in 0..tags.size {
    every k in 0..l {
      every j in 0..k {
        every i in 0..j { not zigzag(tags[i], tags[j], tags[k], tags[l]) }
      }
    }
  }
}

spec fn are_above(first: [u32], second: [u32]) -> Bool {
  every a in first {
    every b in second { a >= b }
  }
}

// In each group of `size` tags, the blocks of `block` are in order, and each is bitonic.
spec fn is_at_stage(tags: [u32], size: Int, block: Int) -> Bool {
  decreases tags.size

  if tags.size <= max(block, 1) { return is_bitonic(tags) }
  (first, second) = (tags[..tags.size / 2], tags[tags.size / 2..])
  is_at_stage(first, size, block)
    and is_at_stage(second, size, block)
    and (tags.size > size or are_above(first, second))
}

// A merge's first exchange pairs each tag with its mirror image, and the rest halve the blocks.
spec fn is_ready_for(tags: [u32], flip: Int, top: Int, size: Int) -> Bool {
  is_power(size)
    and is_power(top)
    and if 2 * top == size {
      flip == size - 1 and is_at_stage(tags, top, 1)
    } else {
      flip == top and is_at_stage(tags, size, 2 * top)
    }
}

spec fn is_exchanged(before: [u32], after: [u32], flip: Int, top: Int) -> Bool {
  after.size == before.size <= 128
    and 0 <= flip < 128
    and 0 <= top < 128
    and every i in 0..after.size {
      0 <= i ^ flip < before.size and after[i] == kept(before[i], before[i ^ flip], i & top == 0)
    }
}

spec fn are_paired(a: [u32], b: [u32], larger: [u32], smaller: [u32]) -> Bool {
  a.size == b.size == larger.size == smaller.size and every i in 0..a.size {
    larger[i] == max(a[i], b[i]) and smaller[i] == min(a[i], b[i])
  }
}

proof fn flips_row_and_lane(i: Int, flip: Int, rows: Int) {
  require rows is 1 | 2 | 4 | 8, 0 <= i < lanes * rows, 0 <= flip < lanes * rows
  claim 0 <= i ^ flip < lanes * rows by bits
  claim (i ^ flip) / lanes == (i / lanes) ^ (flip / lanes) by bits
  claim (i ^ flip) % lanes == (i % lanes) ^ (flip % lanes) by bits
}

proof fn flips_within_half(i: Int, flip: Int, top: Int, half: Int) {
  require is_power(half), 0 <= i < half, 0 <= flip < half, 0 <= top < half
  claim 0 <= i ^ flip < half
    and (half + i) ^ flip == half + (i ^ flip)
    and (half + i) & top == i & top by bits
}

proof fn flips_across_halves(i: Int, half: Int) {
  require is_power(half), 0 <= i < 2 * half
  claim (i & half == 0) == (i < half) and i ^ (2 * half - 1) == 2 * half - 1 - i by bits
  claim i ^ half == if i < half { i + half } else { i - half } by bits
}

proof fn starts_in_ones(tags: [u32]) {
  decreases tags.size
  claim is_at_stage(tags, 1, 1)

  if tags.size > 1 {
    starts_in_ones(tags[..tags.size / 2])
    starts_in_ones(tags[tags.size / 2..])
  }
}

proof fn ends_sorted(tags: [u32], size: Int) {
  require tags.size <= size, is_at_stage(tags, size, 1)
  decreases tags.size
  claim descends(tags)

  if tags.size > 1 {
    (first, second) = (tags[..tags.size / 2], tags[tags.size / 2..])
    ends_sorted(first, size)
    ends_sorted(second, size)
  }
}

proof fn pairing_keeps_tags(a: [u32], b: [u32], larger: [u32], smaller: [u32]) {
  require are_paired(a, b, larger, smaller)
  decreases a.size
  claim every tag: u32 {
    larger.count_of(tag) + smaller.count_of(tag) == a.count_of(tag) + b.count_of(tag)
  }

  if a.size > 0 {
    last = a.size - 1
    pairing_keeps_tags(a[..last], b[..last], larger[..last], smaller[..last])
  }
}

proof fn halves_block(tags: [u32], larger: [u32], smaller: [u32]) {
  half = larger.size

  require tags.size == 2 * half,
    is_bitonic(tags),
    are_paired(tags[..half], tags[half..], larger, smaller)

  claim is_bitonic(larger) and is_bitonic(smaller) and are_above(larger, smaller)
}

proof fn folds_group(a: [u32], b: [u32], larger: [u32], smaller: [u32]) {
  require descends(a), descends(b), are_paired(a, b.reversed(), larger, smaller.reversed())
  claim is_bitonic(larger) and is_bitonic(smaller) and are_above(larger, smaller)
}

proof fn exchanges_block(before: [u32], after: [u32], flip: Int, half: Int, size: Int) {
  require before.size == 2 * half <= size,
    is_ready_for(before, flip, half, size),
    is_exchanged(before, after, flip, half)
  claim is_at_stage(after, size, half) and is_permutation(after, before)

  (a, b, larger, smaller) = (before[..half], before[half..], after[..half], after[half..])
  prove before == a + b and after == larger + smaller
  if 2 * half == size {
    prove every i in 0..size { after[i] == kept(before[i], before[size - 1 - i], i < half) } by {
      flips_across_halves(i, half)
    }

    ends_sorted(a, half)
    ends_sorted(b, half)
    folds_group(a, b, larger, smaller)
    pairing_keeps_tags(a, b.reversed(), larger, smaller.reversed())
  } else {
    prove every i in 0..half {
      larger[i] == max(a[i], b[i]) and smaller[i] == min(a[i], b[i])
    } by {
      flips_across_halves(i, half)
      flips_across_halves(half + i, half)
    }

    halves_block(before, larger, smaller)
    pairing_keeps_tags(a, b, larger, smaller)
  }
}

proof fn exchanges_each_half(before: [u32], after: [u32], flip: Int, top: Int, half: Int) {
  require is_power(half),
    before.size == 2 * half,
    flip < half,
    top < half,
    is_exchanged(before, after, flip, top)
  claim is_exchanged(before[..half], after[..half], flip, top)
  claim is_exchanged(before[half..], after[half..], flip, top)

  prove every i in 0..half {
    0 <= i ^ flip < half
      and after[half + i] == kept(before[half + i], before[half + (i ^ flip)], i & top == 0)
  } by {
    flips_within_half(i, flip, top, half)
  }
}

proof fn reaches_next_stage(before: [u32], after: [u32], flip: Int, top: Int, size: Int) {
  require is_power(before.size), top < min(size, before.size), is_ready_for(before, flip, top, size)
  require is_exchanged(before, after, flip, top)
  decreases before.size
  claim is_at_stage(after, size, top) and is_permutation(after, before)

  half = before.size / 2
  if half == top {
    exchanges_block(before, after, flip, top, size)
  } else {
    exchanges_each_half(before, after, flip, top, half)
    reaches_next_stage(before[..half], after[..half], flip, top, size)
    reaches_next_stage(before[half..], after[half..], flip, top, size)
  }
}
