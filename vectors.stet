// Eight numbers that are handled side by side.

pub const lanes = 8

pub type Row = [u32; lanes]

pub spec fn has_lane(mask: u8, lane: Int) -> Bool { 0 <= lane < lanes and (mask >> lane) & 1 == 1 }

// Counts the mask's lanes that come before this one.
pub spec fn lanes_before(mask: u8, lane: Int) -> Int {
  claim 0 <= result <= max(lane, 0)

  if lane <= 0 { 0 } else { lanes_before(mask, lane - 1) + Int(has_lane(mask, lane - 1)) }
}

pub proof fn counts_lanes(mask: u8) { claim mask.count_ones() == lanes_before(mask, lanes) }

// Returns a row that starts with the lanes whose bits are set in `mask`, in order.
pub inline fn chosen(row: Row, mask: u8) -> Row {
  claim every k in 0..lanes {
    if has_lane(mask, k) { result.get(lanes_before(mask, k)) == row[k] }
  }

  var order = [u32(0); lanes], packed = [u32(0); lanes]
  for k in 0..lanes { order[k] = chosen_lanes[mask][k] }
  for k in 0..lanes { packed[k] = row[order[k] % lanes] }
  packed
}

expect chosen([10, 11, 12, 13, 14, 15, 16, 17], 0b1010_0100)[..3] == [12, 15, 17]

// For each mask, the lanes whose bits are set in it, in order.
const chosen_lanes: [[u8; lanes]; 256] = list_chosen_lanes()

fn list_chosen_lanes() -> [[u8; lanes]; 256] {
  var table = [[u8(0); lanes]; 256]
  for mask in 0..256 {
    for k in 0..lanes {
      if (mask >> k) & 1 == 1 { table[mask][(mask & ((1 << k) - 1)).count_ones()] = u8(k) }
    }
  }

  table
}
