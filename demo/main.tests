import system { FakeLog, FakeStdout }

test "the demo finds the cycle, blames the odd name, and passes the mended comparator" {
  var stdout = FakeStdout.new()
  with Console = edit stdout, Log = FakeLog.new() { main() }
  printed = stdout.out.utf8_lossy()
  expect printed.contains(
    "compare(2, 09) is less\n    compare(09, 1a) is less\n    compare(1a, 2) is less"
  )
  expect printed.contains("In the most violations:\n  #5 1a is in 7\n")
  expect printed.ends_with(
    "0 broken laws. The order is weak, since #1 9 and #2 09 tie without being equal.\n"
  )
}
