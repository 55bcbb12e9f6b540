// Why two outcomes are enough to describe a run.
part of level

// What holds between a run's outcomes from empty and from full. A higher start never ends lower,
// runs shorter, is offered more or spills less.
spec fn are_extremes(capacity: Int, empty: Ledger, full: Ledger) -> Bool {
  covering = empty.shortfall - full.shortfall
  replacing = empty.offered - full.offered
  lasting = full.level - empty.level
  drained = full.removed - empty.removed - covering
  spilling = full.spilled - empty.spilled

  // Only a top-up or a reset replaces or drains units, and after one every start is at one level.
  is_coherent = lasting == 0 or (replacing == 0 and drained == 0)

  empty.accounts_for(0)
    and full.accounts_for(capacity)
    and empty.capacity == full.capacity
    and covering >= 0
    and replacing >= 0
    and lasting >= 0
    and drained >= 0
    and spilling >= 0
    and is_coherent
}

// The outcome from any start, given those from empty and from full.
spec fn between(capacity: Int, empty: Ledger, full: Ledger, start: Int) -> Ledger {
  covering = min(start, empty.shortfall - full.shortfall)
  replacing = min(start - covering, empty.offered - full.offered)
  lasting = min(start - covering - replacing, full.level - empty.level)
  spilling = max(0, full.spilled - empty.spilled - (capacity - start))
  Ledger {
    capacity: empty.capacity,
    level: empty.level + lasting,
    offered: empty.offered - replacing,
    removed: empty.removed + start - replacing - lasting - spilling,
    spilled: empty.spilled + spilling,
    shortfall: empty.shortfall - covering,
  }
}

spec fn Summary.ledger_from(self, start: Int) -> Ledger {
  between(@start_capacity, @from_empty.ledger(), @from_full.ledger(), start)
}

proof fn step_keeps_extremes(capacity: Int, empty: Ledger, full: Ledger, step: Step) {
  require are_extremes(capacity, empty, full)

  claim are_extremes(capacity, empty.after(step), full.after(step))
}

proof fn step_keeps_between(capacity: Int, empty: Ledger, full: Ledger, start: Int, step: Step) {
  require are_extremes(capacity, empty, full), 0 <= start <= capacity

  claim between(capacity, empty, full, start).after(step)
    == between(capacity, empty.after(step), full.after(step), start)
}

proof fn extremes_settle_every_start(capacity: Int, start: Int, steps: [Step]) {
  require 0 <= start <= capacity

  claim are_extremes(
    capacity,
    one_by_one(capacity, 0, steps),
    one_by_one(capacity, capacity, steps),
  )
  claim one_by_one(capacity, start, steps) == between(
    capacity,
    one_by_one(capacity, 0, steps),
    one_by_one(capacity, capacity, steps),
    start,
  )

  if steps.last() is some(last) {
    earlier = steps[..steps.size - 1]
    empty = one_by_one(capacity, 0, earlier)
    full = one_by_one(capacity, capacity, earlier)
    extremes_settle_every_start(capacity, start, earlier)
    step_keeps_extremes(capacity, empty, full, last)
    step_keeps_between(capacity, empty, full, start, last)
  }
}

spec fn Ledger.followed_by(self, later: Ledger) -> Ledger {
  Ledger {
    ..later,
    offered: @offered + later.offered,
    removed: @removed + later.removed,
    spilled: @spilled + later.spilled,
    shortfall: @shortfall + later.shortfall,
  }
}

proof fn runs_join(capacity: Int, start: Int, first: [Step], second: [Step]) {
  spec middle = one_by_one(capacity, start, first)

  claim one_by_one(capacity, start, first + second)
    == middle.followed_by(one_by_one(middle.capacity, middle.level, second))

  if second.size > 0 { runs_join(capacity, start, first, second[..second.size - 1]) }
}

spec fn Ledger.through(self, next: Summary) -> Ledger { @followed_by(next.ledger_from(@level)) }

proof fn summaries_join(summary: Summary, next: Summary, first: [Step], second: [Step]) {
  require summary.describes(first), next.describes(second)
  require summary.end_capacity() == next.start_capacity

  spec capacity = summary.start_capacity

  claim one_by_one(capacity, 0, first + second) == summary.from_empty.ledger().through(next)
  claim one_by_one(capacity, capacity, first + second) == summary.from_full.ledger().through(next)

  runs_join(capacity, 0, first, second)
  runs_join(capacity, capacity, first, second)
  extremes_settle_every_start(next.start_capacity, summary.from_empty.level, second)
  extremes_settle_every_start(next.start_capacity, summary.from_full.level, second)
}

proof fn join_keeps_extremes(summary: Summary, next: Summary) {
  require summary.end_capacity() == next.start_capacity

  claim are_extremes(
    summary.start_capacity,
    summary.from_empty.ledger().through(next),
    summary.from_full.ledger().through(next),
  )
}
