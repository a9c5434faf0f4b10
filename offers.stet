// Works out the steps from a batch of cells, and keeps those that beat the best time known for the
// cell that they lead to. Each of those is an *offer*.

import ./tile_heights { water }
import ./walking { StepTable }

pub const max_batch = 128
pub const max_offers = 8 * max_batch

pub data Steps { straight: StepTable, diagonal: StepTable }

pub fn Steps.new(cell_size: Int) -> Steps {
  side = 10.0 * F64(cell_size)
  Steps { straight: StepTable(side), diagonal: StepTable(side * 2.0.sqrt()) }
}

pub fn Steps.quickest_ms(self) -> u32 { min(@straight.quickest_ms(), @diagonal.quickest_ms()) }

// `shores` has those of the batch's cells that have water on a side. That includes all that are on
// the edge of their tile.
pub data Offers {
  count: Int where 0 <= it <= max_offers = 0,
  cells: [u32; max_offers] = [0; max_offers],
  times: [u32; max_offers] = [0; max_offers],
  shore_count: Int where 0 <= it <= max_batch = 0,
  shores: [u32; max_batch] = [0; max_batch],
}

// Replaces the offers by those from these cells. `heights` and `ms` have rows of `stride` cells.
pub simd fn Offers.gather(
  edit self,
  cells: [u32],
  heights: [i32],
  ms: [u32],
  stride: Int,
  steps: Steps,
) {
  require cells.size <= max_batch, heights.size == ms.size
  claim never allocates

  var count: Size = 0, shore_count: Size = 0
  for cell in cells {
    here = Int(cell)
    (now, height) = (Int(ms[here]), Int(heights[here]))
    sides = [here - stride, here - 1, here + 1, here + stride]
    @shores[shore_count] = cell
    shore_count += Int(
      min(min(heights[sides[0]], heights[sides[1]]), min(heights[sides[2]], heights[sides[3]]))
        == water
    )
    for next in sides {
      @add(edit count, next, now + steps.straight.ms(heights[next] - height), ms[next])
    }

    for beside in [here - stride, here + stride] {
      for across in [-1, 1] {
        // Otherwise a walker could slip through a river that runs diagonally.
        if heights[beside] == water and heights[here + across] == water { continue }
        next = beside + across
        @add(edit count, next, now + steps.diagonal.ms(heights[next] - height), ms[next])
      }
    }
  }

  (@count, @shore_count) = (count, shore_count)
}

// A step that's no better is written too, and then written over, since a branch here would be
// unpredictable.
inline fn Offers.add(edit self, edit count: Size, cell: Int, time: Int, known: u32) {
  @cells[count] = u32(cell)
  @times[count] = u32(min(time, Int(known)))
  count += Int(time < known)
}
