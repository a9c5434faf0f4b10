// What a list of offers holds, and why a vector's lanes are a cell's short or long steps.

part of offers

spec fn lists(times: [u32], cells: [u32], count: Int, way: Entry) -> Bool {
  opaque

  any i in 0..count { times.get(i) == way.key and cells.get(i) == way.value }
}

spec fn lists_offers(times: [u32], cells: [u32], count: Int, ground: Ground, batch: [u32]) -> Bool {
  every way: Entry {
    lists(times, cells, count, way) == any from in batch { ground.offers(from, way) }
  }
}

spec fn lists_shores(
  before: Offers,
  shores: [u32],
  count: Int,
  ground: Ground,
  batch: [u32],
) -> Bool {
  0 <= count <= shores.size
    and shores[..count]
      == before.shores[..before.shore_count] + batch.filter(cell => ground.is_shore(cell))
}

spec fn lane_across(lane: Int) -> Int {
  if lane is 0 | 3 | 4 { -1 } else if lane is 1 | 5 { 0 } else { 1 }
}

spec fn lane_down(lane: Int, stride: Int) -> Int {
  if lane < 3 { -stride } else if lane is 3 | 7 { 0 } else { stride }
}

spec fn lane_along(lane: Int, stride: Int) -> Int {
  if lane < 2 { -stride } else if lane is 2 | 4 { -1 } else if lane is 3 | 5 { 1 } else { stride }
}

spec fn lane_aside(lane: Int, stride: Int) -> Int {
  if lane is 0 | 6 { -1 } else if lane is 1 | 7 { 1 } else if lane < 4 { -stride } else { stride }
}

spec fn lane_end(lane: Int, from: Int, stride: Int) -> Int {
  from + 2 * lane_along(lane, stride) + lane_aside(lane, stride)
}

spec fn is_in_lanes(times: Row, offsets: Row, top: Size, mask: u8, way: Entry) -> Bool {
  any k in 0..8 { is_in_lane(times, offsets, top, mask, way, k) }
}

spec fn is_in_lane(times: Row, offsets: Row, top: Size, mask: u8, way: Entry, k: Int) -> Bool {
  has_lane(mask, k) and way.key == times[k] and way.value == offsets[k] +% u32.wrap(top)
}

proof fn lists_lanes(
  listed: [u32],
  cells: [u32],
  at: Size,
  times: Row,
  offsets: Row,
  top: Size,
  mask: u8,
  count: Size,
) {
  require count <= 8
  require every k in 0..8 {
    if has_lane(mask, k) {
      listed.get(at + lanes_before(mask, k)) == times[k]
        and cells.get(at + lanes_before(mask, k)) == offsets[k] +% u32.wrap(top)
    }
  }

  decreases count
  claim every way: Entry {
    lists(listed, cells, at + lanes_before(mask, count), way)
      == (lists(listed, cells, at, way)
        or any k in 0..count { is_in_lane(times, offsets, top, mask, way, k) })
  }

  if count > 0 {
    lists_lanes(listed, cells, at, times, offsets, top, mask, count - 1)
  }
}

proof fn lanes_are_short_steps(ground: Ground, top: Size, times: Row, offsets: Row, mask: u8) {
  (stride, from) = (ground.stride, top + ground.stride + 1)

  require every k in 0..8 {
    top + offsets[k] == from + lane_across(k) + lane_down(k, stride) and top + offsets[k] < 1 << 32
  }

  require every k in 0..8 {
    times[k] == min(ground.arrival(from, lane_across(k), lane_down(k, stride)), impassable)
  }

  require every k in 0..8 {
    has_lane(mask, k) == (times[k] < ground.known(from + lane_across(k) + lane_down(k, stride)))
  }

  claim every way: Entry {
    is_in_lanes(times, offsets, top, mask, way) == ground.offers_short(from, way)
  }
}

proof fn lanes_are_long_steps(ground: Ground, top: Size, times: Row, offsets: Row, mask: u8) {
  (stride, from) = (ground.stride, top + 2 * ground.stride + 1)

  require every k in 0..8 {
    top + offsets[k] == lane_end(k, from, stride) and top + offsets[k] < 1 << 32
  }

  require every k in 0..8 {
    times[k]
      == min(ground.long_arrival(from, lane_along(k, stride), lane_aside(k, stride)), impassable)
  }

  require every k in 0..8 {
    has_lane(mask, k) == (times[k] < ground.known(lane_end(k, from, stride)))
  }

  claim every way: Entry {
    is_in_lanes(times, offsets, top, mask, way) == ground.offers_long(from, way)
  }
}
