import system { FakeStdout }

// A coarse grid keeps this quick.
test "the report gives an area for each hour, and a map with the walker in the middle" {
  var stdout = FakeStdout.new()
  with Console = edit stdout { print_report(cell_size: 250) }
  report = stdout.out.utf8_lossy()
  lines = report.lines()
  expect lines.size == 7 + map_rows
  for hours in 1..=3 { expect lines[hours - 1].starts_with("Within {hours} h: ") }
  expect lines[3].starts_with("The path needs a bridge at column ")

  map = lines[7..]
  expect map[map_rows / 2][map_columns / 2] == 'X'
  for mark in ["#", "+", ".", "o", "~", "t", "^"] { expect map.any(line => line.contains(mark)) }
}
