test "a search that needs no corrections moves a whole round at a time" {
  var pace = Pace(tick_bits: 10)
  for round in 0..100 {
    expect pace.next_horizon(u32(round << 17)) == (round + 1) << 17
  }
}

test "a search that inches along soon looks only a little ahead, and then recovers" {
  var pace = Pace(tick_bits: 10), horizon = 0
  for round in 0..=100 { horizon = pace.next_horizon(u32(1000 * round)) }
  expect 105_000 < horizon < 107_000

  for _ in 0..10 { horizon = pace.next_horizon(u32(horizon)) }
  expect pace.next_horizon(u32(horizon)) == horizon + (1 << 17)
}
