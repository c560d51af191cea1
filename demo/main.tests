import system { FakeLog, FakeStdout }

test "the demo is blocked once, and then ends with the wanted rules" {
  var stdout = FakeStdout.new()
  code = with Console = edit stdout, Log = FakeLog.new() { main() }
  printed = stdout.out.utf8_lossy()
  expect code == 0
  expect printed.starts_with(
    "With 3 slots, there's no safe plan with just the current and wanted rules; office in slot 1 is still needed"
  )
  expect printed.ends_with("The table is now guests, inspected office, web.\n")
}
