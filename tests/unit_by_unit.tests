// Compares the package with a tank that moves one unit at a time, and so shares no formula with it.
import level { Amount, Margins, Outcome, Step, Summary, summarize, summarize_repeated }
import ./helpers { Depth, ShortRun, SmallStep, as_steps, expect_just, is_among, pairs_of_steps }
import ./unit_tank { unit_by_unit, watched_margins }

test "a summary matches the tank from every start" (capacity: Depth, small: List<SmallStep>) {
  steps = as_steps(small)
  summary = summarize(capacity, steps)
  for start in 0..=capacity {
    expect summary.apply(start) == unit_by_unit(capacity, start, steps)
  }
}

test "every run of four steps in a tiny tank matches, when it's joined from its halves" {
  halves = pairs_of_steps()
  for first in halves {
    for second in halves {
      summary = summarize(4, first).then_steps(second)
      for start in 0..=4 {
        expect summary.apply(start) == unit_by_unit(4, start, first + second)
      }
    }
  }
}

test "repeating matches the steps written out" (capacity: Depth, small: List<SmallStep>) {
  steps = as_steps(small)
  once = summarize(capacity, steps)
  var written_out = List<Step>()
  for times in 0..=8 {
    summary = summarize_repeated(capacity, steps, times)
    for start in 0..=capacity {
      expect summary.apply(start) == unit_by_unit(capacity, start, written_out)
    }

    if once.end_capacity() == capacity { expect once.repeat(times) == summary }
    written_out.extend(steps)
  }
}

test "working backward matches trying every start" (capacity: Depth, small: List<SmallStep>) {
  steps = as_steps(small)
  summary = summarize(capacity, steps)
  for start in 0..=capacity {
    tank = unit_by_unit(capacity, start, steps)
    expect is_among(summary.starts_without_spill(), start) == (tank.spilled == 0)
    expect is_among(summary.starts_without_shortfall(), start) == (tank.shortfall == 0)
    expect summary.is_safe(start) == (tank.spilled == 0 and tank.shortfall == 0)
  }
}

// Tries the tank from every start, and expects the summary to name just those that went well.
fn expect_same_safe_starts(summary: Summary, capacity: Amount, steps: [Step]) {
  var without_spill = List<Int>(), without_shortfall = List<Int>(), safe = List<Int>()
  for start in 0..=capacity {
    tank = unit_by_unit(capacity, start, steps)
    if tank.spilled == 0 { without_spill.push(start) }
    if tank.shortfall == 0 { without_shortfall.push(start) }
    if tank.spilled == 0 and tank.shortfall == 0 { safe.push(start) }
  }

  expect_just(summary.starts_without_spill(), capacity, without_spill)
  expect_just(summary.starts_without_shortfall(), capacity, without_shortfall)
  expect_just(summary.safe_starts(), capacity, safe)
  for start in -1..=capacity + 1 { expect summary.is_safe(start) == safe.has(start) }
}

test "a joined summary has the tank's safe starts" (capacity: Depth, a: ShortRun, b: ShortRun) {
  first = summarize(capacity, as_steps(a))
  second = summarize(first.end_capacity(), as_steps(b))
  expect_same_safe_starts(first.then(second), capacity, as_steps(a + b))
  expect_same_safe_starts(first.then_steps(as_steps(b)), capacity, as_steps(a + b))
}

test "every joined run of four steps in a tiny tank has the tank's safe starts" {
  halves = pairs_of_steps()
  for first in halves {
    summary = summarize(4, first)
    for second in halves {
      joined = summary.then(summarize(summary.end_capacity(), second))
      expect_same_safe_starts(joined, 4, first + second)
    }
  }
}

fn expect_same_safe_starts_when_repeated(capacity: Amount, steps: [Step], most_times: Amount) {
  once = summarize(capacity, steps)
  var written_out = List<Step>()
  for times in 0..=most_times {
    expect_same_safe_starts(summarize_repeated(capacity, steps, times), capacity, written_out)
    if once.end_capacity() == capacity {
      expect_same_safe_starts(once.repeat(times), capacity, written_out)
    }

    written_out.extend(steps)
  }
}

test "a repeated summary has the tank's safe starts" (capacity: Depth, small: ShortRun) {
  expect_same_safe_starts_when_repeated(capacity, as_steps(small), 8)
}

// Nine passes are enough for a drift of one unit to use up every safe start.
test "every repeated pair of steps has the tank's safe starts" {
  for capacity in 0..=7 {
    for steps in pairs_of_steps() { expect_same_safe_starts_when_repeated(capacity, steps, 9) }
  }
}

fn expect_same_margins(summary: Summary, capacity: Amount, steps: [Step]) {
  for start in 0..=capacity {
    expect summary.margins(start) == watched_margins(capacity, start, steps)
  }
}

test "plain and joined summaries have the tank's margins" (
  capacity: Depth,
  a: ShortRun,
  b: ShortRun,
) {
  whole = as_steps(a + b)
  expect_same_margins(summarize(capacity, whole), capacity, whole)
  expect_same_margins(summarize(capacity, as_steps(a)).then_steps(as_steps(b)), capacity, whole)
}

test "every joined run of four steps in a tiny tank has the tank's margins" {
  halves = pairs_of_steps()
  for first in halves {
    for second in halves {
      expect_same_margins(summarize(4, first).then_steps(second), 4, first + second)
    }
  }
}

fn expect_same_margins_when_repeated(capacity: Amount, steps: [Step]) {
  once = summarize(capacity, steps)
  var written_out = List<Step>()
  for times in 0..=9 {
    summary = summarize_repeated(capacity, steps, times)
    expect_same_margins(summary, capacity, written_out)
    if once.end_capacity() == capacity { expect once.repeat(times) == summary }
    written_out.extend(steps)
  }
}

test "a repeated summary has the tank's margins" (capacity: Depth, small: ShortRun) {
  expect_same_margins_when_repeated(capacity, as_steps(small))
}

test "every repeated pair of steps has the tank's margins" {
  for capacity in 0..=7 {
    for steps in pairs_of_steps() { expect_same_margins_when_repeated(capacity, steps) }
  }
}

fn from_every_start(capacity: Amount, steps: [Step]) -> List<(Outcome, Margins)> {
  List.filled_by(capacity + 1, start => {
    (unit_by_unit(capacity, start, steps), watched_margins(capacity, start, steps))
  })
}

test "summaries are equal just when the tank can't tell their runs apart" {
  runs = pairs_of_steps().map(steps => (summarize(4, steps), from_every_start(4, steps)))
  for (summary, seen) in runs {
    for (other, other_seen) in runs { expect (summary == other) == (seen == other_seen) }
  }
}
