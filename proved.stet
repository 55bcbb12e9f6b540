// Laws about several calls, made as a user would make them. This file is only here for its proofs,
// and the package's users can't import it.
import ./level { Amount, Step, Summary, one_by_one, summarize }

// Joining the summaries of a list's two parts never fails, and gives the summary of the whole. Each
// part can be split again, so this covers every grouping.
pub fn any_split_gives_the_same_summary(capacity: Amount, steps: [Step], at: Int) -> Bool {
  require 0 <= at <= steps.size

  claim succeeds and result

  whole = summarize(capacity, steps)
  first = summarize(capacity, steps[..at])
  second = summarize(first.end_capacity(), steps[at..])
  prove steps[..at] + steps[at..] == steps
  first.then(second) == whole
}

// From a start that's called safe, each step finds the units or the room that it needs. This looks
// only at the level before the step, so it doesn't depend on how spills and shortfalls are counted.
pub proof fn a_safe_start_meets_every_step(summary: Summary, start: Int, steps: [Step], at: Int) {
  require summary.describes(steps), summary.is_safe(start), 0 <= at < steps.size

  spec before = one_by_one(summary.start_capacity, start, steps[..at])

  claim match steps[at] {
    :add(amount) => before.level + amount <= before.capacity
    :withdraw(amount) => amount <= before.level
    :top_up => true
    :reset(target) => target <= before.capacity
    :set_capacity(capacity) => before.level <= capacity
  }

  losses_only_grow(summary.start_capacity, start, steps, at + 1)
}

proof fn losses_only_grow(capacity: Int, start: Int, steps: [Step], done: Int) {
  require 0 <= done <= steps.size

  spec partway = one_by_one(capacity, start, steps[..done])
  spec whole = one_by_one(capacity, start, steps)

  claim partway.spilled <= whole.spilled and partway.shortfall <= whole.shortfall

  if done < steps.size {
    losses_only_grow(capacity, start, steps[..steps.size - 1], done)
  }
}
