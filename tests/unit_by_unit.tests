// Compares the package with a tank that moves one unit at a time, and so shares no formula with it.
import level { Amount, Outcome, Step, summarize, summarize_repeated }

fn pour_one(edit tank: Outcome) {
  tank.offered += 1
  if tank.level == tank.capacity { tank.spilled += 1 } else { tank.level += 1 }
}

fn draw_one(edit tank: Outcome) {
  if tank.level == 0 {
    tank.shortfall += 1
  } else {
    tank.level -= 1
    tank.removed += 1
  }
}

fn unit_by_unit(capacity: Amount, start: Amount, steps: [Step]) -> Outcome {
  var tank = Outcome { capacity, level: start }
  for step in steps {
    match step {
      :add(amount) => for _ in 0..amount { pour_one(edit tank) }
      :withdraw(amount) => for _ in 0..amount { draw_one(edit tank) }
      :top_up => while tank.level < tank.capacity { pour_one(edit tank) }
      :reset(target) => {
        while tank.level > target { draw_one(edit tank) }
        missing = target - tank.level
        for _ in 0..missing { pour_one(edit tank) }
      }
      :set_capacity(changed) => {
        tank.capacity = changed
        while tank.level > changed {
          tank.level -= 1
          tank.spilled += 1
        }
      }
    }
  }

  tank
}

// Flows are smaller than the tank, so that different starts stay apart for several steps.
type Flow = Int where 0 <= it <= 7
type Depth = Int where 0 <= it <= 20
type SmallStep = add(Flow) | withdraw(Flow) | top_up | reset(Depth) | set_capacity(Depth)

fn as_steps(small: [SmallStep]) -> List<Step> {
  small.map(step => match step {
    :add(amount) => Step.add(amount)
    :withdraw(amount) => Step.withdraw(amount)
    :top_up => Step.top_up
    :reset(target) => Step.reset(target)
    :set_capacity(capacity) => Step.set_capacity(capacity)
  })
}

test "a summary matches the tank from every start" (capacity: Depth, small: List<SmallStep>) {
  steps = as_steps(small)
  summary = summarize(capacity, steps)
  for start in 0..=capacity {
    expect summary.apply(start) == unit_by_unit(capacity, start, steps)
  }
}

test "every run of four steps in a tiny tank matches, when it's joined from its halves" {
  var choices: List<Step> = [:top_up]
  for n in [0, 1, 2, 5] {
    choices.extend([:add(n), :withdraw(n), :reset(n), :set_capacity(n)])
  }

  var halves = List<List<Step>>()
  for a in choices {
    for b in choices { halves.push([a, b]) }
  }

  for first in halves {
    for second in halves {
      summary = summarize(4, first).then_steps(second)
      for start in 0..=4 {
        expect summary.apply(start) == unit_by_unit(4, start, first + second)
      }
    }
  }
}

test "repeating matches the steps written out" (capacity: Depth, small: List<SmallStep>) {
  steps = as_steps(small)
  once = summarize(capacity, steps)
  var written_out = List<Step>()
  for times in 0..=8 {
    summary = summarize_repeated(capacity, steps, times)
    for start in 0..=capacity {
      expect summary.apply(start) == unit_by_unit(capacity, start, written_out)
    }

    if once.end_capacity() == capacity { expect once.repeat(times) == summary }
    written_out.extend(steps)
  }
}

test "working backward matches trying every start" (capacity: Depth, small: List<SmallStep>) {
  steps = as_steps(small)
  summary = summarize(capacity, steps)
  for start in 0..=capacity {
    tank = unit_by_unit(capacity, start, steps)
    expect (summary.starts_without_spill()?.has(start) else false) == (tank.spilled == 0)
    expect (summary.starts_without_shortfall()?.has(start) else false) == (tank.shortfall == 0)
    expect summary.is_safe(start) == (tank.spilled == 0 and tank.shortfall == 0)
  }
}
