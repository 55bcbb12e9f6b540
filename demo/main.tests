import system { FakeLog, FakeStdout }

test "the battery is safe for weeks, but not for a year" {
  var stdout = FakeStdout.new()
  code = with Console = edit stdout, Log = FakeLog.new() { main() }
  expect code == 0
  expect stdout.out.utf8_lossy() == """
    Safe starts for a week: 4700 to 6700 Wh.
    Charger settings for a week: 47 to 67 percent.
    Safe starts for four weeks: 5300 to 6700 Wh.
    Safe starts for a year: none.
    From 5000 Wh, a year ends at 4500 Wh, spills 0 and runs 9900 short.
    With a generator, a decade ends at 10000 Wh, spills 339900 and runs 500 short.
    If the battery then wears, it ends at 6000 Wh, spills 343900 and runs 500 short.
    From 5000 Wh, with no generator:
      The first week dips to 300 Wh, and comes within 1700 of full.
      It holds for 2 weeks.
      First breach: week 3, step 13, at 0 of 10000 Wh, with 0 spilled and 100 short.
    With a reserve of 200 Wh and a headroom of 500:
      Starts that hold for a week: 4900 to 6200 Wh.
      Charger settings for a week: 49 to 62 percent.
      From 5000 Wh, it holds for 1 week.
      First breach: week 2, step 13, at 100 of 10000 Wh, with 0 spilled and 0 short.

    """
}
