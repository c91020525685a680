import system { FakeLog, FakeStdout }

test "the demo finds both of its parser's faults" {
  set_time_limit(120s)
  var stdout = FakeStdout.new()
  code = with Console = edit stdout, Log = FakeLog.new() { main() }
  expect code == 0
  printed = stdout.out.utf8_lossy()
  expect printed.starts_with("Recipe \{ opener: \"(\" }\n  work grows at least like length^8.6\n")
  expect printed.contains("Recipe \{ opener: \"f(\" }\n  depth grows like length^1.0\n")
}
