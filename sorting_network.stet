// Batcher's bitonic network, which sorts up to 128 tags and takes no branches.

part proofs/sorting_network

pub const lanes = 16

// The tags, row after row.
pub spec fn flat(tags: [[u32; lanes]]) -> [u32] {
  opaque

  claim result.size == lanes * tags.size
  claim every i in 0..result.size { result[i] == tags[i / lanes][i % lanes] }

  range_list(0, lanes * tags.size).map(i => tags[i / lanes][i % lanes])
}

pub spec fn descends(tags: [u32]) -> Bool {
  every j in 0..tags.size {
    every i in 0..j { tags[i] >= tags[j] }
  }
}

// Puts the largest tag first.
pub inline fn sort<rows>(edit tags: [[u32; lanes]; rows]) {
  proved require rows is 1 | 2 | 4 | 8
  claim descends(flat(tags)) and is_permutation(flat(tags), flat(old tags))

  proof starts_in_ones(flat(tags))

  // These are written out so that every shuffle is a constant.
  merge<rows>(edit tags, 2)
  merge<rows>(edit tags, 4)
  merge<rows>(edit tags, 8)
  merge<rows>(edit tags, 16)
  if rows >= 2 { merge<rows>(edit tags, 32) }
  if rows >= 4 { merge<rows>(edit tags, 64) }
  if rows >= 8 { merge<rows>(edit tags, 128) }
  proof ends_sorted(flat(tags), lanes * rows)
}

// Sorts each group of `size` tags, given that its two halves are sorted.
inline fn merge<rows>(edit tags: [[u32; lanes]; rows], size: Int) {
  proved require rows is 1 | 2 | 4 | 8, is_power(size), 2 <= size <= lanes * rows
  proved require is_at_stage(flat(tags), size / 2, 1)
  claim is_at_stage(flat(tags), size, 1) and is_permutation(flat(tags), flat(old tags))

  exchange<rows>(edit tags, size - 1, size / 2, size)
  if size > 64 { exchange<rows>(edit tags, 32, 32, size) }
  if size > 32 { exchange<rows>(edit tags, 16, 16, size) }
  if size > 16 { exchange<rows>(edit tags, 8, 8, size) }
  if size > 8 { exchange<rows>(edit tags, 4, 4, size) }
  if size > 4 { exchange<rows>(edit tags, 2, 2, size) }
  if size > 2 { exchange<rows>(edit tags, 1, 1, size) }
}

// Pairs each position i with i ^ `flip`, and puts the larger tag first. `top` is flip's top bit.
inline fn exchange<rows>(edit tags: [[u32; lanes]; rows], flip: Int, top: Int, _size: Int) {
  proved require rows is 1 | 2 | 4 | 8, top < _size <= lanes * rows
  proved require is_ready_for(flat(tags), flip, top, _size)
  claim is_at_stage(flat(tags), _size, top) and is_permutation(flat(tags), flat(old tags))

  others = partners<rows>(tags, flip)
  keep_one<rows>(edit tags, others, top)
  prove every i in 0..lanes * rows {
    flat(tags)[i] == kept(flat(old tags)[i], flat(others)[i], i & top == 0)
  }

  proof reaches_next_stage(flat(old tags), flat(tags), flip, top, _size)
}

inline fn partners<rows>(tags: [[u32; lanes]; rows], flip: Int) -> [[u32; lanes]; rows] {
  proved require rows is 1 | 2 | 4 | 8, 0 <= flip < lanes * rows
  claim every i in 0..lanes * rows { flat(tags).get(i ^ flip) == flat(result)[i] }

  var others = [[u32(0); lanes]; rows]
  for j in 0..rows {
    invariant are_partners(tags, others, flip, lanes * j)

    for k in 0..lanes {
      invariant are_partners(tags, others, flip, lanes * j + k)

      proof flips_row_and_lane(lanes * j + k, flip, rows)
      others[j][k] = tags[j ^ (flip / lanes)][k ^ (flip % lanes)]
    }
  }

  others
}

inline fn keep_one<rows>(edit tags: [[u32; lanes]; rows], others: [[u32; lanes]; rows], top: Int) {
  proved require rows <= 8, 0 <= top < 128
  claim has_kept(old tags, tags, others, top, lanes * rows)

  for j in 0..rows {
    for k in 0..lanes {
      // Each tag before this one is the larger or the smaller of its pair.
      invariant has_kept(old tags, tags, others, top, lanes * j + k)

      (own, other) = (tags[j][k], others[j][k])
      tags[j][k] = if (lanes * j + k) & top == 0 { max(own, other) } else { min(own, other) }
    }
  }
}
