// Compares the package with a tank that moves one unit at a time, and so shares no formula with it.
import level { Amount, Levels, Margins, Outcome, Step, Summary, summarize, summarize_repeated }

fn pour_one(edit tank: Outcome) {
  tank.offered += 1
  if tank.level == tank.capacity { tank.spilled += 1 } else { tank.level += 1 }
}

fn draw_one(edit tank: Outcome) {
  if tank.level == 0 {
    tank.shortfall += 1
  } else {
    tank.level -= 1
    tank.removed += 1
  }
}

pub fn unit_by_unit(capacity: Amount, start: Amount, steps: [Step]) -> Outcome {
  var tank = Outcome { capacity, level: start }
  for step in steps {
    match step {
      :add(amount) => for _ in 0..amount { pour_one(edit tank) }
      :withdraw(amount) => for _ in 0..amount { draw_one(edit tank) }
      :top_up => while tank.level < tank.capacity { pour_one(edit tank) }
      :reset(target) => {
        while tank.level > target { draw_one(edit tank) }
        missing = target - tank.level
        for _ in 0..missing { pour_one(edit tank) }
      }
      :set_capacity(changed) => {
        tank.capacity = changed
        while tank.level > changed {
          tank.level -= 1
          tank.spilled += 1
        }
      }
    }
  }

  tank
}

// Flows are smaller than the tank, so that different starts stay apart for several steps.
pub type Flow = Int where 0 <= it <= 7
pub type Depth = Int where 0 <= it <= 20
pub type SmallStep = add(Flow) | withdraw(Flow) | top_up | reset(Depth) | set_capacity(Depth)

pub fn as_steps(small: [SmallStep]) -> List<Step> {
  small.map(step => match step {
    :add(amount) => Step.add(amount)
    :withdraw(amount) => Step.withdraw(amount)
    :top_up => Step.top_up
    :reset(target) => Step.reset(target)
    :set_capacity(capacity) => Step.set_capacity(capacity)
  })
}

test "a summary matches the tank from every start" (capacity: Depth, small: List<SmallStep>) {
  steps = as_steps(small)
  summary = summarize(capacity, steps)
  for start in 0..=capacity {
    expect summary.apply(start) == unit_by_unit(capacity, start, steps)
  }
}

// Every run of two steps, with amounts from nothing to more than a tank of 4 holds.
pub fn pairs_of_steps() -> List<List<Step>> {
  var choices: List<Step> = [:top_up]
  for n in [0, 1, 2, 5] {
    choices.extend([:add(n), :withdraw(n), :reset(n), :set_capacity(n)])
  }

  var pairs = List<List<Step>>()
  for a in choices {
    for b in choices { pairs.push([a, b]) }
  }

  pairs
}

test "every run of four steps in a tiny tank matches, when it's joined from its halves" {
  halves = pairs_of_steps()
  for first in halves {
    for second in halves {
      summary = summarize(4, first).then_steps(second)
      for start in 0..=4 {
        expect summary.apply(start) == unit_by_unit(4, start, first + second)
      }
    }
  }
}

test "repeating matches the steps written out" (capacity: Depth, small: List<SmallStep>) {
  steps = as_steps(small)
  once = summarize(capacity, steps)
  var written_out = List<Step>()
  for times in 0..=8 {
    summary = summarize_repeated(capacity, steps, times)
    for start in 0..=capacity {
      expect summary.apply(start) == unit_by_unit(capacity, start, written_out)
    }

    if once.end_capacity() == capacity { expect once.repeat(times) == summary }
    written_out.extend(steps)
  }
}

test "working backward matches trying every start" (capacity: Depth, small: List<SmallStep>) {
  steps = as_steps(small)
  summary = summarize(capacity, steps)
  for start in 0..=capacity {
    tank = unit_by_unit(capacity, start, steps)
    expect (summary.starts_without_spill()?.has(start) else false) == (tank.spilled == 0)
    expect (summary.starts_without_shortfall()?.has(start) else false) == (tank.shortfall == 0)
    expect summary.is_safe(start) == (tank.spilled == 0 and tank.shortfall == 0)
  }
}

pub fn listed(levels: Levels?) -> List<Int> {
  var starts = List<Int>()
  if levels is some(range) {
    for start in range.lowest..=range.highest { starts.push(start) }
  }

  starts
}

// Tries the tank from every start, and expects the summary to name just those that went well.
fn expect_same_safe_starts(summary: Summary, capacity: Amount, steps: [Step]) {
  var without_spill = List<Int>(), without_shortfall = List<Int>(), safe = List<Int>()
  for start in 0..=capacity {
    tank = unit_by_unit(capacity, start, steps)
    if tank.spilled == 0 { without_spill.push(start) }
    if tank.shortfall == 0 { without_shortfall.push(start) }
    if tank.spilled == 0 and tank.shortfall == 0 { safe.push(start) }
  }

  expect listed(summary.starts_without_spill()) == without_spill
  expect listed(summary.starts_without_shortfall()) == without_shortfall
  expect listed(summary.safe_starts()) == safe
  for start in -1..=capacity + 1 { expect summary.is_safe(start) == safe.has(start) }
}

// A long random run almost never has a safe start, so these are short.
pub type ShortRun = List<SmallStep> where it.size <= 4

test "a joined summary has the tank's safe starts" (capacity: Depth, a: ShortRun, b: ShortRun) {
  first = summarize(capacity, as_steps(a))
  second = summarize(first.end_capacity(), as_steps(b))
  expect_same_safe_starts(first.then(second), capacity, as_steps(a + b))
  expect_same_safe_starts(first.then_steps(as_steps(b)), capacity, as_steps(a + b))
}

test "every joined run of four steps in a tiny tank has the tank's safe starts" {
  halves = pairs_of_steps()
  for first in halves {
    summary = summarize(4, first)
    for second in halves {
      joined = summary.then(summarize(summary.end_capacity(), second))
      expect_same_safe_starts(joined, 4, first + second)
    }
  }
}

fn expect_same_safe_starts_when_repeated(capacity: Amount, steps: [Step], most_times: Amount) {
  once = summarize(capacity, steps)
  var written_out = List<Step>()
  for times in 0..=most_times {
    expect_same_safe_starts(summarize_repeated(capacity, steps, times), capacity, written_out)
    if once.end_capacity() == capacity {
      expect_same_safe_starts(once.repeat(times), capacity, written_out)
    }

    written_out.extend(steps)
  }
}

test "a repeated summary has the tank's safe starts" (capacity: Depth, small: ShortRun) {
  expect_same_safe_starts_when_repeated(capacity, as_steps(small), 8)
}

// Nine passes are enough for a drift of one unit to use up every safe start.
test "every repeated pair of steps has the tank's safe starts" {
  for capacity in 0..=7 {
    for steps in pairs_of_steps() { expect_same_safe_starts_when_repeated(capacity, steps, 9) }
  }
}

// Looks at the tank at the start, and after each step.
fn watched_margins(capacity: Amount, start: Amount, steps: [Step]) -> Margins {
  var tank = Outcome { capacity, level: start }
  var margins = Margins { lowest_level: start, least_room: capacity - start }
  for step in steps {
    tank = unit_by_unit(tank.capacity, tank.level, [step])
    margins.lowest_level = min(margins.lowest_level, tank.level)
    margins.least_room = min(margins.least_room, tank.capacity - tank.level)
  }

  margins
}

fn expect_same_margins(summary: Summary, capacity: Amount, steps: [Step]) {
  for start in 0..=capacity {
    expect summary.margins(start) == watched_margins(capacity, start, steps)
  }
}

test "plain and joined summaries have the tank's margins" (
  capacity: Depth,
  a: ShortRun,
  b: ShortRun,
) {
  whole = as_steps(a + b)
  expect_same_margins(summarize(capacity, whole), capacity, whole)
  expect_same_margins(summarize(capacity, as_steps(a)).then_steps(as_steps(b)), capacity, whole)
}

test "every joined run of four steps in a tiny tank has the tank's margins" {
  halves = pairs_of_steps()
  for first in halves {
    for second in halves {
      expect_same_margins(summarize(4, first).then_steps(second), 4, first + second)
    }
  }
}

fn expect_same_margins_when_repeated(capacity: Amount, steps: [Step]) {
  once = summarize(capacity, steps)
  var written_out = List<Step>()
  for times in 0..=9 {
    summary = summarize_repeated(capacity, steps, times)
    expect_same_margins(summary, capacity, written_out)
    if once.end_capacity() == capacity { expect once.repeat(times) == summary }
    written_out.extend(steps)
  }
}

test "a repeated summary has the tank's margins" (capacity: Depth, small: ShortRun) {
  expect_same_margins_when_repeated(capacity, as_steps(small))
}

test "every repeated pair of steps has the tank's margins" {
  for capacity in 0..=7 {
    for steps in pairs_of_steps() { expect_same_margins_when_repeated(capacity, steps) }
  }
}

fn from_every_start(capacity: Amount, steps: [Step]) -> List<(Outcome, Margins)> {
  List.filled_by(capacity + 1, start => {
    (unit_by_unit(capacity, start, steps), watched_margins(capacity, start, steps))
  })
}

test "summaries are equal just when the tank can't tell their runs apart" {
  runs = pairs_of_steps().map(steps => (summarize(4, steps), from_every_start(4, steps)))
  for (summary, seen) in runs {
    for (other, other_seen) in runs { expect (summary == other) == (seen == other_seen) }
  }
}
