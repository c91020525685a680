import system { FakeLog, FakeStdout }

test "the example prints what README.md shows" {
  set_time_limit(120s)
  var stdout = FakeStdout.new()
  code = with Console = edit stdout, Log = FakeLog.new() { main() }
  expect code == 0
  printed = stdout.out.utf8_lossy()
  expect printed.lines()[..2] == [
    `Recipe { opener: "&", opener_number_at: 1, digits: "0123456789" }`,
    "  work grows like length^1.9",
  ]

  expect printed.ends_with("1,041        4,095      546,457            0  largest within budget\n")
}

test "the example's recipe makes a regression test fail, since the routine isn't mended" {
  input = costly.Recipe<u8> { opener: "&", opener_number_at: 1, digits: "0123456789" }.expand(1000)
  cap = Cap { work: 10 * input.size }
  expect measure(input, cap).hits(cap)
}
