// Decides how far each round of a search may look past the soonest cell that's still waiting.
//
// Whatever a round finds beyond that cell may have to be corrected, and a path that zigzags between
// two tiles corrects it again at each crossing. So looking ahead is paid for from a *credit*, which
// is only earned as the soonest time moves on. That keeps a search that has to inch along from
// covering the same ground in every round.

import ./buckets { LowBits }

// The horizon moves this far in a round at most. More makes for fewer rounds, and more to correct.
const ticks_per_round = 128

// Each millisecond that the soonest time moves on earns this much credit.
const earning = 6

// A round may spend one part in this many of the credit.
const parts = 8

// With full credit, a round may look this many rounds ahead.
const max_lag = 4

spec data Total { ms: Int }

pub type Pace {
  round_ms: Int where 0 < it <= ticks_per_round << 31,
  soonest: u32 = 0,
  horizon: Int = 0,
  credit: Int,
  looked_ahead: ProofOnly<Total> = proof_only(Total { ms: 0 }),
}
  // All the rounds together look ahead by at most six times the time that the search has covered,
  // plus 32 rounds' worth.
  claim @credit >= 0 and @looked_ahead.ms + @credit <= 6 * @soonest + 32 * @round_ms

pub fn Pace.new(tick_bits: LowBits) -> Pace {
  round_ms = ticks_per_round << tick_bits
  Pace { round_ms, credit: parts * max_lag * round_ms }
}

// Returns the next round's horizon, given the soonest time that's waiting.
pub fn Pace.next_horizon(edit self, soonest: u32) -> Int {
  // A round always includes the soonest cell, so the search can't stall.
  claim result > soonest
  claim @looked_ahead.ms == old @looked_ahead.ms + (result - soonest - 1)
  claim @soonest == max(old @soonest, soonest)

  if soonest > @soonest {
    @credit = min(@credit + earning * Int(soonest - @soonest), parts * max_lag * @round_ms)
    @soonest = soonest
  }

  lead = min(max(@horizon - Int(soonest), 0) + @round_ms - 1, @credit / parts)
  @credit -= lead
  @looked_ahead = proof_only(Total { ms: @looked_ahead.ms + lead })
  @horizon = Int(soonest) + lead + 1
  @horizon
}
