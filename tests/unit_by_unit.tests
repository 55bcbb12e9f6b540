// Compares plain, joined and repeated summaries with the tank that moves one unit at a time.
import level { Amount, Margins, Outcome, Step, Summary, summarize, summarize_repeated }
import ./helpers { Depth, ShortRun, SmallStep, as_steps, expect_just, pairs_of_steps, written_out }
import ./unit_tank { unit_by_unit, watched_margins }

// Tries the tank from every start. Expects the summary to give the same outcomes and margins, and
// to name just the starts that went well.
fn expect_matches_tank(summary: Summary, capacity: Amount, steps: [Step]) {
  var without_spill = List<Int>(), without_shortfall = List<Int>(), safe = List<Int>()
  for start in 0..=capacity {
    tank = unit_by_unit(capacity, start, steps)
    expect summary.apply(start) == tank
    expect summary.margins(start) == watched_margins(capacity, start, steps)
    if tank.spilled == 0 { without_spill.push(start) }
    if tank.shortfall == 0 { without_shortfall.push(start) }
    if tank.spilled == 0 and tank.shortfall == 0 { safe.push(start) }
  }

  expect_just(summary.starts_without_spill(), capacity, without_spill)
  expect_just(summary.starts_without_shortfall(), capacity, without_shortfall)
  expect_just(summary.safe_starts(), capacity, safe)
  for start in -1..=capacity + 1 { expect summary.is_safe(start) == safe.has(start) }
}

fn expect_joins_match(capacity: Amount, a: [Step], b: [Step]) {
  first = summarize(capacity, a)
  whole = summarize(capacity, a + b)
  expect_matches_tank(whole, capacity, a + b)
  expect first.then(summarize(first.end_capacity(), b)) == whole
  expect first.then_steps(b) == whole
}

// Nine passes are enough for a drift of one unit to cross a tank of 7.
fn expect_repeats_match(capacity: Amount, steps: [Step]) {
  once = summarize(capacity, steps)
  for times in 0..=9 {
    summary = summarize_repeated(capacity, steps, times)
    expect_matches_tank(summary, capacity, written_out(steps, times))
    if once.end_capacity() == capacity { expect once.repeat(times) == summary }
  }
}

test "a summary matches the tank from every start" (capacity: Depth, small: List<SmallStep>) {
  steps = as_steps(small)
  expect_matches_tank(summarize(capacity, steps), capacity, steps)
}

test "joined runs match the tank" (capacity: Depth, a: ShortRun, b: ShortRun) {
  expect_joins_match(capacity, as_steps(a), as_steps(b))
}

test "every run of four steps in a tiny tank matches, when it's joined from its halves" {
  halves = pairs_of_steps()
  for first in halves {
    for second in halves { expect_joins_match(4, first, second) }
  }
}

test "repeating matches the steps written out" (capacity: Depth, small: List<SmallStep>) {
  expect_repeats_match(capacity, as_steps(small))
}

test "a repeated short run matches the tank" (capacity: Depth, small: ShortRun) {
  expect_repeats_match(capacity, as_steps(small))
}

test "every repeated pair of steps matches the tank" {
  for capacity in 0..=7 {
    for steps in pairs_of_steps() { expect_repeats_match(capacity, steps) }
  }
}

fn from_every_start(capacity: Amount, steps: [Step]) -> List<(Outcome, Margins)> {
  List.filled_by(capacity + 1, start => {
    (unit_by_unit(capacity, start, steps), watched_margins(capacity, start, steps))
  })
}

test "summaries are equal just when the tank can't tell their runs apart" {
  runs = pairs_of_steps().map(steps => (summarize(4, steps), from_every_start(4, steps)))
  for (summary, seen) in runs {
    for (other, other_seen) in runs { expect (summary == other) == (seen == other_seen) }
  }
}
