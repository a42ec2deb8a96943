import system { FakeLog, FakeStdout }

test "the report covers every worker's requests" {
  var stdout = FakeStdout.new()
  code = with Console = edit stdout, Log = FakeLog.new() { main() }
  lines = stdout.out.utf8_lossy()
  expect code == 0 and lines.starts_with("120,000 requests in ")
  expect lines.contains("fastest                 0.5 ms\n")
  expect lines.contains("99% within 80 ms: met\n")
  expect lines.ends_with("97.01% took under 50 ms\n")
}
