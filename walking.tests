// These were worked out from Tobler's formula, 6 exp(-3.5 |slope + 0.05|) km/h, for 10 meters.
test step_ms {
  100.0, -5   => 6000
  100.0, 0    => 7147
  100.0, -10  => 7147
  100.0, 10   => 10143
  100.0, 100  => 236692
  100.0, -100 => 166794
  100.0, 101  => none
  100.0, -101 => none
}

test "a table gives the formula's time for every rise" {
  run = each(10.0, 14.142, 22.361, 300.0)
  steps = StepTable(run)
  for rise in -400..=400 {
    expect steps.ms(rise) == (step_ms(run, rise) else impassable)
    expect steps.allows(rise) == (step_ms(run, rise) is not none)
  }

  for rise in [-(1 << 32), 1 << 32] { expect steps.ms(rise) == impassable }
}

test "the quickest step is at 6 km/h, if the table has a slope of one in twenty" {
  expect StepTable(100.0).quickest_ms() == 6000
  expect StepTable(10.0).quickest_ms() == 715
}

test slowed {
  7147, 400          => 7147
  7147, 600          => 10_721
  1, 599             => 1
  1, 600             => 2
  42_949_672, 40_000 => 4_294_967_200
  42_949_673, 40_000 => impassable
  impassable, 400    => impassable
  impassable, 40_000 => impassable
}
