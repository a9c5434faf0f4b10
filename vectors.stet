// Eight numbers that are handled side by side.

pub const lanes = 8

pub type Row = [u32; lanes]

// Returns a row that starts with the lanes whose bits are set in `mask`, in order.
pub inline fn chosen(row: Row, mask: u8) -> Row {
  var order = [u32(0); lanes], packed = [u32(0); lanes]
  for k in 0..lanes { order[k] = chosen_lanes[mask][k] }
  for k in 0..lanes { packed[k] = row[order[k] % lanes] }
  packed
}

expect chosen([10, 11, 12, 13, 14, 15, 16, 17], 0b1010_0100)[..3] == [12, 15, 17]

// For each mask, the lanes whose bits are set in it, in order.
const chosen_lanes: [[u8; lanes]; 256] = list_chosen_lanes()

fn list_chosen_lanes() -> [[u8; lanes]; 256] {
  var table = [[u8(0); lanes]; 256]
  for mask in 0..256 {
    for k in 0..lanes {
      if (mask >> k) & 1 == 1 { table[mask][(mask & ((1 << k) - 1)).count_ones()] = u8(k) }
    }
  }

  table
}
