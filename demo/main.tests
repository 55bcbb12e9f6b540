import system { FakeLog, FakeStdout }

test "the battery is safe for weeks, but not for a year" {
  var stdout = FakeStdout.new()
  code = with Console = edit stdout, Log = FakeLog.new() { main() }
  expect code == 0
  expect stdout.out.utf8_lossy() == """
    Safe starts for a week: 4700 to 6700 Wh.
    Safe starts for four weeks: 5300 to 6700 Wh.
    Safe starts for a year: none.
    From 5000 Wh, a year ends at 4500 Wh, spills 0 and runs 9900 short.
    With a generator, a decade ends at 10000 Wh, spills 339900 and runs 500 short.
    If the battery then wears, it ends at 6000 Wh, spills 343900 and runs 500 short.

    """
}
