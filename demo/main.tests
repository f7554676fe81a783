import system { FakeLog, FakeStdout }

test "the demo trims the first request, reports the surge, and recovers" {
  var stdout = FakeStdout.new()
  code = with Console = edit stdout, Log = FakeLog.new() { main() }
  expect code == 0

  text = stdout.out.utf8_lossy()
  rows = text.lines()
  expect rows[1].ends_with("trimmed for relief valve")
  expect rows.first_where(row => row.contains("unsafe")) is some(surge)
    and surge.trim().starts_with("36.00")
  expect text.ends_with("passed\n")
}
