// Compares what's said to hold with a replay of every step, in the tank that moves a unit at a
// time.
import level { Amount, Breach, Count, Outcome, Step, first_breach, summarize }
import ./helpers { Depth, ShortRun, as_steps, expect_just, pairs_of_steps, written_out }
import ./unit_tank { unit_by_unit }

// A larger reserve or headroom would seldom hold in a tank this small.
type Slack = Int where 0 <= it <= 4

fn is_breached(tank: Outcome, reserve: Amount, headroom: Amount) -> Bool {
  tank.spilled > 0
    or tank.shortfall > 0
    or tank.level < reserve
    or tank.level + headroom > tank.capacity
}

fn holds(
  capacity: Amount,
  steps: [Step],
  start: Amount,
  reserve: Amount,
  headroom: Amount,
) -> Bool {
  for done in 0..=steps.size {
    if is_breached(unit_by_unit(capacity, start, steps[..done]), reserve, headroom) { return false }
  }

  true
}

fn replay(
  capacity: Amount,
  steps: [Step],
  times: Count,
  start: Amount,
  reserve: Amount,
  headroom: Amount,
) -> Breach? {
  var tank = Outcome { capacity, level: start }
  if is_breached(tank, reserve, headroom) {
    return Breach { pass: 0, step: 0, level: start, capacity }
  }

  for pass in 1..=times {
    for at, step in steps {
      tank = unit_by_unit(tank.capacity, tank.level, [step])
      if is_breached(tank, reserve, headroom) {
        return Breach {
          pass,
          step: at + 1,
          level: tank.level,
          capacity: tank.capacity,
          spilled: Int(tank.spilled),
          shortfall: Int(tank.shortfall),
        }
      }
    }
  }

  none
}

// Nine passes are enough for a drift of one unit to cross a tank of 7.
fn expect_passes_match(
  capacity: Amount,
  steps: [Step],
  start: Amount,
  reserve: Amount,
  headroom: Amount,
) {
  once = summarize(capacity, steps)
  for times in 0..=9 {
    expect first_breach(capacity, steps, times, start, reserve, headroom)
      == replay(capacity, steps, times, start, reserve, headroom)

    if times >= 1 and once.end_capacity() == capacity {
      lasts = match once.endurance(start, reserve, headroom) {
        :passes(count) => count >= times
        :forever => true
      }

      expect lasts == holds(capacity, written_out(steps, times), start, reserve, headroom)
    }
  }
}

fn expect_matches_replay(capacity: Amount, steps: [Step], reserve: Amount, headroom: Amount) {
  var holding = List<Int>()
  for start in 0..=capacity {
    if holds(capacity, steps, start, reserve, headroom) { holding.push(start) }
  }

  expect_just(summarize(capacity, steps).starts_that_hold(reserve, headroom), capacity, holding)
  for start in 0..=capacity {
    expect_passes_match(capacity, steps, start, reserve, headroom)
  }
}

test "what holds matches a replay" (
  capacity: Depth,
  small: ShortRun,
  reserve: Slack,
  headroom: Slack,
) {
  expect_matches_replay(capacity, as_steps(small), reserve, headroom)
}

test "what holds matches a replay, for every pair of steps" {
  reserve = each(0, 1, 3)
  headroom = each(0, 1, 3)
  for capacity in 0..=7 {
    for steps in pairs_of_steps() { expect_matches_replay(capacity, steps, reserve, headroom) }
  }
}
