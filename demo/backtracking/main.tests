import system { FakeLog, FakeStdout }

test "the first example prints what README.md shows" {
  var stdout = FakeStdout.new()
  code = with Console = edit stdout, Log = FakeLog.new() { main() }
  expect code == 0
  expect stdout.out.utf8_lossy().lines() == [
    `Recipe { opener: "a", ending: "!" }`,
    "  work grows at least like length^9.9",
    "      repeats       length         work        depth",
    "            7            8          127            0",
    "           15           16       32,767            0",
    "           19           20      524,287            0  largest within budget",
    "           20           21 >= 1,000,000         >= 0",
    "           21           22 >= 1,000,000         >= 0",
    "           23           24 >= 1,000,000         >= 0",
    "           31           32 >= 1,000,000         >= 0",
  ]
}

test "the first example's recipe makes a regression test fail, since the routine isn't mended" {
  input = costly.Recipe<u8> { opener: "a", ending: "!" }.expand(1000)
  cap = Cap { work: 10 * input.size }
  expect measure(input, cap).hits(cap)
}
