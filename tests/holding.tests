// Worked examples of what holds, and then a comparison with a replay of every step in the tank that
// moves a unit at a time.
import level { Amount, Breach, CapacityMismatch, Count, Levels, Outcome, StartOutOfRange, Step }
import level { TotalTooLarge, first_breach, summarize, summarize_repeated }
import ./helpers { Depth, ShortRun, as_steps, day_steps, expect_just, largest }
import ./helpers { pairs_of_steps, written_out }
import ./unit_tank { unit_by_unit }

test "a reserve and a headroom narrow the starts that hold" {
  week = summarize(100, day_steps).repeat(7)
  expect week.starts_that_hold(reserve: 0, headroom: 0) == Levels { lowest: 60, highest: 80 }
  expect week.starts_that_hold(reserve: 10, headroom: 5) == Levels { lowest: 70, highest: 75 }
  expect week.starts_that_hold(reserve: 15, headroom: 5) == Levels { lowest: 75, highest: 75 }
  expect week.starts_that_hold(reserve: 16, headroom: 5) is none
}

test "a reserve and a headroom that are too large for the capacity leave no start" {
  idle = summarize(largest, [])
  expect idle.starts_that_hold(1, largest - 1) == Levels { lowest: 1, highest: 1 }
  expect idle.starts_that_hold(each(2, largest), each(largest - 1, largest)) is none
  expect summarize(100, day_steps).starts_that_hold(largest, each(0, largest)) is none
}

test "a day that loses 5 holds for some days" {
  day = summarize(100, day_steps)
  expect day.endurance(70, reserve: 0, headroom: 0) == :passes(9)
  expect day.endurance(70, reserve: 10, headroom: 5) == :passes(7)
  expect day.endurance(78, reserve: 10, headroom: 5) == :passes(0)
}

test "a run that always ends at one level holds for no pass, for one or forever" {
  refill = summarize(100, [:withdraw(30), :top_up])
  expect refill.endurance(40, reserve: 10, headroom: 0) == :forever
  expect refill.endurance(40, reserve: 10, headroom: 1) == :passes(0)
  expect summarize(100, [:withdraw(30), :reset(20)]).endurance(50, 0, 0) == :passes(1)
}

test "endurance refuses a start outside the limits, and then a change of capacity" {
  shrinking = summarize(100, [:add(20), :set_capacity(50), :withdraw(10)])
  expect shrinking.endurance(101, 0, 0) fails StartOutOfRange { start: 101, capacity: 100 }
  expect shrinking.endurance(-1, 0, 0) fails StartOutOfRange { start: -1, capacity: 100 }
  expect shrinking.endurance(each(25, 100), 0, 0) fails CapacityMismatch {
    ends_with: 50,
    next_starts_with: 100,
  }
}

const quintillion = 1_000_000_000_000_000_000

test "a long endurance is exact, and isn't forever" {
  expect summarize(quintillion, [:add(2), :withdraw(5)]).endurance(quintillion - 2, 0, 0)
    == :passes(333_333_333_333_333_332)
  expect summarize(largest, [:withdraw(1)]).endurance(largest, 0, 0) == :passes(largest)
  expect summarize(largest, [:add(1)]).endurance(0, 0, 0) == :passes(largest)
}

test "a run whose totals are too large to repeat still has an endurance" {
  busy = summarize(largest, [:add(largest), :withdraw(largest)]).repeat(largest).repeat(2)
  expect busy.repeat(2) fails TotalTooLarge {}
  expect busy.endurance(0, 0, 0) == :forever
}

test "the first breach is in the pass after those that hold" {
  expect first_breach(100, day_steps, times: 9, start: 70, reserve: 0, headroom: 0) is none
  expect first_breach(100, day_steps, times: 10, start: 70, reserve: 0, headroom: 0)
    == Breach { pass: 10, step: 1, level: 0, capacity: 100, shortfall: 5 }
  expect first_breach(100, day_steps, times: 10, start: 70, reserve: 10, headroom: 5)
    == Breach { pass: 8, step: 1, level: 5, capacity: 100 }
}

test "a start that doesn't hold is a breach, even with no steps or passes" {
  start = each(5, 96)
  expect first_breach(100, day_steps[..each(0, 3)], each(0, 1), start, reserve: 10, headroom: 5)
    == Breach { pass: 0, step: 0, level: start, capacity: 100 }
}

test "a start outside the limits is refused, and isn't a breach" {
  expect first_breach(100, [], 0, 101, 10, 5) fails StartOutOfRange { start: 101, capacity: 100 }
  expect first_breach(100, [], 0, -1, 10, 5) fails StartOutOfRange { start: -1, capacity: 100 }
}

test "a later pass can breach the capacity that the first one left" {
  expect first_breach(100, [:add(20), :set_capacity(50), :withdraw(10)], 5, 25, 0, 0)
    == Breach { pass: 2, step: 1, level: 50, capacity: 50, spilled: 5 }

  // The first pass ends at 10, and each later one at 20.
  expect first_breach(10, [:add(1), :top_up, :set_capacity(20)], 5, 0, 0, 0)
    == Breach { pass: 3, step: 1, level: 20, capacity: 20, spilled: 1 }
}

test "a change of limit or a reset can be the breach" {
  shrinking: List<Step> = [:withdraw(10), :set_capacity(40)]
  expect first_breach(100, shrinking, times: 1, start: 60, reserve: 0, headroom: 0)
    == Breach { pass: 1, step: 2, level: 40, capacity: 40, spilled: 10 }
  expect first_breach(100, shrinking, times: 1, start: 48, reserve: 0, headroom: 5)
    == Breach { pass: 1, step: 2, level: 38, capacity: 40 }
  expect first_breach(100, [:reset(130)], times: 1, start: 60, reserve: 0, headroom: 0)
    == Breach { pass: 1, step: 1, level: 100, capacity: 100, spilled: 30 }
}

test "a top-up never holds with any headroom" {
  steps: List<Step> = [:withdraw(10), :top_up]
  refill = summarize(100, steps)
  expect refill.starts_that_hold(reserve: 0, headroom: 0) == Levels { lowest: 10, highest: 100 }
  expect refill.starts_that_hold(reserve: 0, headroom: 1) is none
  expect refill.percents_that_hold(reserve: 0, headroom: 1) is none
  expect first_breach(100, steps, times: 5, start: 50, reserve: 0, headroom: 1)
    == Breach { pass: 1, step: 2, level: 100, capacity: 100 }
}

test "a limit that's only lower within a pass ends the endurance" {
  steps: List<Step> = [:set_capacity(60), :add(4), :set_capacity(100)]
  pass = summarize(100, steps)
  expect pass.endurance(40, reserve: 0, headroom: 0) == :passes(5)
  expect first_breach(100, steps, times: 10, start: 40, reserve: 0, headroom: 0)
    == Breach { pass: 6, step: 2, level: 60, capacity: 60, spilled: 4 }
  expect pass.endurance(40, reserve: 0, headroom: 5) == :passes(3)
  expect first_breach(100, steps, times: 10, start: 40, reserve: 0, headroom: 5)
    == Breach { pass: 4, step: 2, level: 56, capacity: 60 }
}

test "a distant breach is found at once" {
  expect first_breach(quintillion, [:add(2), :withdraw(5)], quintillion, quintillion - 2, 0, 0)
    == Breach {
      pass: 333_333_333_333_333_333,
      step: 2,
      level: 0,
      capacity: quintillion,
      shortfall: 1,
    }

  expect first_breach(largest, [:add(1)], largest, 0, 0, 0) is none
  expect first_breach(largest, [:add(1)], largest, 1, 0, 0)
    == Breach { pass: largest, step: 1, level: largest, capacity: largest, spilled: 1 }
  expect first_breach(10, [], largest, 5, 5, 5) is none
}

test "a breach is found after the totals have grown too large" {
  var steps = List<Step>()
  for _ in 0..32 { steps.extend([:add(1 << 61), :withdraw(1 << 61)]) }
  steps.push(:withdraw(1))

  start = 1 << 62
  expect summarize_repeated(largest, steps, start) fails TotalTooLarge {}
  expect first_breach(largest, steps, start, start, 0, 0) is none
  expect first_breach(largest, steps, largest, start, 0, 0)
    == Breach { pass: start + 1, step: 65, level: 0, capacity: largest, shortfall: 1 }
}

// A larger reserve or headroom would seldom hold in a tank this small.
type Slack = Int where 0 <= it <= 4

fn is_breached(tank: Outcome, reserve: Amount, headroom: Amount) -> Bool {
  tank.spilled > 0
    or tank.shortfall > 0
    or tank.level < reserve
    or tank.level + headroom > tank.capacity
}

fn holds(
  capacity: Amount,
  steps: [Step],
  start: Amount,
  reserve: Amount,
  headroom: Amount,
) -> Bool {
  for done in 0..=steps.size {
    if is_breached(unit_by_unit(capacity, start, steps[..done]), reserve, headroom) { return false }
  }

  true
}

fn replay(
  capacity: Amount,
  steps: [Step],
  times: Count,
  start: Amount,
  reserve: Amount,
  headroom: Amount,
) -> Breach? {
  var tank = Outcome { capacity, level: start }
  if is_breached(tank, reserve, headroom) {
    return Breach { pass: 0, step: 0, level: start, capacity }
  }

  for pass in 1..=times {
    for at, step in steps {
      tank = unit_by_unit(tank.capacity, tank.level, [step])
      if is_breached(tank, reserve, headroom) {
        return Breach {
          pass,
          step: at + 1,
          level: tank.level,
          capacity: tank.capacity,
          spilled: Int(tank.spilled),
          shortfall: Int(tank.shortfall),
        }
      }
    }
  }

  none
}

// Nine passes are enough for a drift of one unit to cross a tank of 7.
fn expect_passes_match(
  capacity: Amount,
  steps: [Step],
  start: Amount,
  reserve: Amount,
  headroom: Amount,
) {
  once = summarize(capacity, steps)
  for times in 0..=9 {
    expect first_breach(capacity, steps, times, start, reserve, headroom)
      == replay(capacity, steps, times, start, reserve, headroom)

    if times >= 1 and once.end_capacity() == capacity {
      lasts = match once.endurance(start, reserve, headroom) {
        :passes(count) => count >= times
        :forever => true
      }

      expect lasts == holds(capacity, written_out(steps, times), start, reserve, headroom)
    }
  }
}

fn expect_matches_replay(capacity: Amount, steps: [Step], reserve: Amount, headroom: Amount) {
  var holding = List<Int>()
  for start in 0..=capacity {
    if holds(capacity, steps, start, reserve, headroom) { holding.push(start) }
  }

  expect_just(summarize(capacity, steps).starts_that_hold(reserve, headroom), capacity, holding)
  for start in 0..=capacity {
    expect_passes_match(capacity, steps, start, reserve, headroom)
  }
}

test "what holds matches a replay" (
  capacity: Depth,
  small: ShortRun,
  reserve: Slack,
  headroom: Slack,
) {
  expect_matches_replay(capacity, as_steps(small), reserve, headroom)
}

test "what holds matches a replay, for every pair of steps" {
  reserve = each(0, 1, 3)
  headroom = each(0, 1, 3)
  for capacity in 0..=7 {
    for steps in pairs_of_steps() { expect_matches_replay(capacity, steps, reserve, headroom) }
  }
}
