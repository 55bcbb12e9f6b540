// Laws about several calls, made as a user would make them. This file is only here for its proofs,
// and the package's users can't import it.
//
// A step that says "Kept from pruning" is one half of an argument, which the prover can do without
// but a reader can't. Its comment is what stops `stet prove --prune` from removing it.
import ./level {
  Amount, CapacityMismatch, Count, Ledger, Percent, Step, Summary, TotalTooLarge, capacity_settles,
  closest, holds, is_safe_start, one_by_one, overflows, repeated, repeats_split, summaries_join,
  summarize,
}

part proofs/tank

// Joining the summaries of a list's two parts never fails, and gives the summary of the whole. Each
// part can be split again, so this covers every grouping.
pub fn any_split_gives_the_same_summary(capacity: Amount, steps: [Step], at: Int) -> Bool {
  require 0 <= at <= steps.size

  claim succeeds and result

  whole = summarize(capacity, steps)
  first = summarize(capacity, steps[..at])
  second = summarize(first.end_capacity(), steps[at..])
  first.then(second) == whole
}

// README.md's recipe for repeating a run that changes the capacity gives the run written out, for
// every count. test/recipe.sh checks that the last line is the one that's written there.
pub fn repeat_by_recipe(first: Summary, later: Summary, times: Count, steps: [Step]) -> Summary
    fails CapacityMismatch | TotalTooLarge {
  proved require first.describes(steps), later.describes(steps)
  proved require later.start_capacity == first.from_empty.capacity

  spec capacity = first.start_capacity
  spec later_steps = repeated(steps, times - 1)

  claim never panics
  claim succeeds or fails TotalTooLarge
  claim if succeeds {
    result.start_capacity == capacity and result.describes(repeated(steps, times))
  } else {
    overflows(capacity, repeated(steps, times)) or overflows(later.start_capacity, later_steps)
  }

  proof capacity_settles(capacity, later.start_capacity, steps)
  proof if times >= 1 and later.repeat(times - 1) returns rest {
    repeats_split(steps, 1, times - 1)
    summaries_join(first, rest, steps, later_steps)
  }

  if times == 0 { first.repeat(0) } else { first.then(later.repeat(times - 1)) }
}

// `==` compares what two runs do, whatever steps they take to do it.
pub fn are_equal(a: Summary, b: Summary, a_steps: [Step], b_steps: [Step]) -> Bool {
  proved require a.describes(a_steps), b.describes(b_steps)

  spec capacity = a.start_capacity

  claim result
    == (b.start_capacity == capacity and every start in 0..=capacity {
      one_by_one(capacity, start, a_steps) == one_by_one(capacity, start, b_steps)
        and closest(capacity, start, a_steps) == closest(capacity, start, b_steps)
    })

  prove every start in 0..=capacity {
    if a == b {
      one_by_one(capacity, start, a_steps) == one_by_one(capacity, start, b_steps)
    }
  } by {
    // Equal summaries give equal outcomes, and each of those is its own run's.
    prove if a.apply(start) returns outcome {
      outcome.ledger() == one_by_one(capacity, start, a_steps)
    }

    // Kept from pruning, to show that b's outcome is its own run's too.
    prove if b.apply(start) returns outcome {
      outcome.ledger() == one_by_one(capacity, start, b_steps)
    }
  }

  prove every start in 0..=capacity {
    if a == b {
      closest(capacity, start, a_steps) == closest(capacity, start, b_steps)
    }
  } by {
    // Equal summaries give equal margins, and each of those is its own run's.
    prove if a.margins(start) returns margins {
      margins.gaps() == closest(capacity, start, a_steps)
    }

    // Kept from pruning, to show that b's margins are its own run's too.
    prove if b.margins(start) returns margins {
      margins.gaps() == closest(capacity, start, b_steps)
    }
  }

  a == b
}

// From a start that's called safe, each step finds the units or the room that it needs. This looks
// only at the level before the step, so it doesn't depend on how spills and shortfalls are counted.
pub fn is_called_safe(summary: Summary, start: Int, steps: [Step], at: Int) -> Bool {
  proved require summary.describes(steps), 0 <= at < steps.size

  claim if result {
    can_take(one_by_one(summary.start_capacity, start, steps[..at]), steps[at])
  }

  if not summary.is_safe(start) { return false }
  proof no_loss_means_every_step_fits(summary.start_capacity, start, steps, at)
  true
}

// And no such start is left out, even if it takes the level to exactly empty or exactly full.
pub fn is_called_unsafe(summary: Summary, start: Int, steps: [Step]) -> Bool {
  proved require summary.describes(steps), 0 <= start <= summary.start_capacity

  claim if result { not every_step_fits(summary.start_capacity, start, steps) }

  proof fitting_steps_lose_nothing(summary.start_capacity, start, steps)
  not summary.is_safe(start)
}

// A planner who's told that a start holds never loses the reserve or the headroom, and each step
// fits. One who's told that it doesn't would have lost something. This looks at the tank after each
// step, so it doesn't depend on how margins are worked out.
pub fn is_said_to_hold(
  summary: Summary,
  start: Int,
  steps: [Step],
  reserve: Amount,
  headroom: Amount,
) -> Bool {
  proved require summary.describes(steps), 0 <= start <= summary.start_capacity

  spec capacity = summary.start_capacity

  claim result
    == (every_step_fits(capacity, start, steps)
      and stays_clear(capacity, start, steps, reserve, headroom))

  proof margins_miss_no_step(capacity, start, steps, reserve, headroom)
  proof fitting_steps_lose_nothing(capacity, start, steps)
  prove every at in 0..steps.size {
    if is_safe_start(capacity, start, steps) {
      can_take(one_by_one(capacity, start, steps[..at]), steps[at])
    }
  } by {
    no_loss_means_every_step_fits(capacity, start, steps, at)
  }

  summary.starts_that_hold(reserve, headroom) is some(starts) and starts.has(start)
}

// Turning the charger up never leaves less in the battery.
pub fn higher_percent_is_no_lower(summary: Summary, lower: Percent, higher: Percent) -> Bool {
  require lower <= higher

  claim succeeds and result

  summary.level_of_percent(lower) <= summary.level_of_percent(higher)
}

// Someone who sets the charger anywhere in the range, and starts at the level that they're given
// for it, finds that each step fits and never loses the reserve or the headroom.
pub fn start_at_percent(
  summary: Summary,
  percent: Int,
  steps: [Step],
  reserve: Amount,
  headroom: Amount,
) -> Amount? {
  proved require summary.describes(steps)

  spec capacity = summary.start_capacity

  claim succeeds
  claim if succeeds and result is some(start) {
    every_step_fits(capacity, start, steps)
      and stays_clear(capacity, start, steps, reserve, headroom)
  }

  percents = try summary.percents_that_hold(reserve, headroom)
  if not (percents.lowest <= percent <= percents.highest) { return none }
  start = summary.level_of_percent(percent)
  prove is_said_to_hold(summary, start, steps, reserve, headroom)
  start
}

spec fn stays_clear(capacity: Int, start: Int, steps: [Step], reserve: Int, headroom: Int) -> Bool {
  every done in 0..=steps.size {
    is_clear(one_by_one(capacity, start, steps[..done]), reserve, headroom)
  }
}

spec fn is_clear(tank: Ledger, reserve: Int, headroom: Int) -> Bool {
  reserve <= tank.level and tank.level + headroom <= tank.capacity
}

// The margins are the largest reserve and headroom that the tank stays clear of.
proof fn margins_miss_no_step(
  capacity: Int,
  start: Int,
  steps: [Step],
  reserve: Int,
  headroom: Int,
) {
  spec gaps = closest(capacity, start, steps)

  claim stays_clear(capacity, start, steps, reserve, headroom)
    == (reserve <= gaps.lowest_level and headroom <= gaps.least_room)

  if steps.size > 0 {
    margins_miss_no_step(capacity, start, steps[..steps.size - 1], reserve, headroom)
  }
}

spec fn every_step_fits(capacity: Int, start: Int, steps: [Step]) -> Bool {
  every at in 0..steps.size {
    can_take(one_by_one(capacity, start, steps[..at]), steps[at])
  }
}

spec fn can_take(before: Ledger, step: Step) -> Bool {
  match step {
    :add(amount) => before.level + amount <= before.capacity
    :withdraw(amount) => amount <= before.level
    :top_up => true
    :reset(target) => target <= before.capacity
    :set_capacity(capacity) => before.level <= capacity
  }
}

proof fn no_loss_means_every_step_fits(capacity: Int, start: Int, steps: [Step], at: Int) {
  require is_safe_start(capacity, start, steps), 0 <= at < steps.size

  claim can_take(one_by_one(capacity, start, steps[..at]), steps[at])

  if at < steps.size - 1 {
    no_loss_means_every_step_fits(capacity, start, steps[..steps.size - 1], at)
  }
}

proof fn fitting_steps_lose_nothing(capacity: Int, start: Int, steps: [Step]) {
  require 0 <= start <= capacity

  claim if every_step_fits(capacity, start, steps) { is_safe_start(capacity, start, steps) }

  if steps.size > 0 {
    earlier = steps[..steps.size - 1]
    fitting_steps_lose_nothing(capacity, start, earlier)
  }
}
