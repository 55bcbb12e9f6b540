// Why two outcomes are enough to describe a run, to join it to another and to repeat it.
//
// The lemmas that are `internal` are also used by proved.stet, to prove README.md's recipe.
//
// A step that says "Kept from pruning" is one half of an argument, which the prover can do without
// but a reader can't. Its comment is what stops `stet prove --prune` from removing it.
part of level

// The outcome from any start, given those from empty and from full.
spec fn between(capacity: Int, empty: Ledger, full: Ledger, start: Int) -> Ledger {
  covering = min(start, empty.shortfall - full.shortfall)
  replacing = min(start - covering, empty.offered - full.offered)
  lasting = min(start - covering - replacing, full.level - empty.level)
  spilling = max(0, full.spilled - empty.spilled - (capacity - start))
  Ledger {
    capacity: empty.capacity,
    level: empty.level + lasting,
    offered: empty.offered - replacing,
    removed: empty.removed + start - replacing - lasting - spilling,
    spilled: empty.spilled + spilling,
    shortfall: empty.shortfall - covering,
  }
}

spec fn Summary.ledger_from(self, start: Int) -> Ledger {
  between(@start_capacity, @from_empty.ledger(), @from_full.ledger(), start)
}

proof fn step_keeps_between(capacity: Int, empty: Ledger, full: Ledger, start: Int, step: Step) {
  require are_extremes(capacity, empty, full), 0 <= start <= capacity

  claim between(capacity, empty, full, start).after(step)
    == between(capacity, empty.after(step), full.after(step), start)
}

proof fn extremes_settle_every_start(capacity: Int, start: Int, steps: [Step]) {
  require 0 <= start <= capacity

  claim are_extremes(
    capacity,
    one_by_one(capacity, 0, steps),
    one_by_one(capacity, capacity, steps),
  )
  claim one_by_one(capacity, start, steps) == between(
    capacity,
    one_by_one(capacity, 0, steps),
    one_by_one(capacity, capacity, steps),
    start,
  )

  if steps.last() is some(last) {
    earlier = steps[..steps.size - 1]
    empty = one_by_one(capacity, 0, earlier)
    full = one_by_one(capacity, capacity, earlier)
    extremes_settle_every_start(capacity, start, earlier)
    step_keeps_between(capacity, empty, full, start, last)
  }
}

proof fn summary_matches_steps(summary: Summary, start: Int, steps: [Step]) {
  spec capacity = summary.start_capacity

  claim if summary.describes(steps) and 0 <= start <= capacity {
    summary.ledger_from(start) == one_by_one(capacity, start, steps)
  }

  if 0 <= start <= capacity { extremes_settle_every_start(capacity, start, steps) }
}

spec fn Ledger.followed_by(self, later: Ledger) -> Ledger {
  Ledger {
    ..later,
    offered: @offered + later.offered,
    removed: @removed + later.removed,
    spilled: @spilled + later.spilled,
    shortfall: @shortfall + later.shortfall,
  }
}

proof fn runs_join(capacity: Int, start: Int, first: [Step], second: [Step]) {
  spec middle = one_by_one(capacity, start, first)

  claim one_by_one(capacity, start, first + second)
    == middle.followed_by(one_by_one(middle.capacity, middle.level, second))

  if second.size > 0 { runs_join(capacity, start, first, second[..second.size - 1]) }
}

spec fn Ledger.through(self, next: Summary) -> Ledger { @followed_by(next.ledger_from(@level)) }

internal proof fn summaries_join(summary: Summary, next: Summary, first: [Step], second: [Step]) {
  require summary.describes(first), next.describes(second)
  require summary.leads_into(next)

  spec capacity = summary.start_capacity

  claim one_by_one(capacity, 0, first + second) == summary.from_empty.ledger().through(next)
  claim one_by_one(capacity, capacity, first + second) == summary.from_full.ledger().through(next)
  claim closest_from_best_starts(capacity, first + second)
    == summary.gaps_from_best_starts().least(Gaps {
      lowest_level: next.gaps_from(summary.from_full.level).lowest_level,
      least_room: next.gaps_from(summary.from_empty.level).least_room,
    })

  // From each limit, the next run starts at the level where this one ends.
  runs_join(capacity, 0, first, second)
  runs_join(capacity, capacity, first, second)  // Kept from pruning, to show the case from full.
  extremes_settle_every_start(next.start_capacity, summary.from_empty.level, second)
  extremes_settle_every_start(next.start_capacity, summary.from_full.level, second)

  // Each margin of the whole is the lesser of the two runs' own.
  margins_join(capacity, 0, first, second)
  margins_join(capacity, capacity, first, second)
  margins_match_steps(next, summary.from_empty.level, second)

  // Kept from pruning, to show the case from full.
  margins_match_steps(next, summary.from_full.level, second)
}

internal proof fn repeats_split(steps: [Step], a: Int, b: Int) {
  require a >= 0, b >= 0

  claim repeated(steps, a) + repeated(steps, b) == repeated(steps, a + b)

  if b > 0 { repeats_split(steps, a, b - 1) }
}

// A run either leaves the capacity alone, or always ends with the same one.
internal proof fn capacity_settles(a: Int, b: Int, steps: [Step]) {
  spec after_a = one_by_one(a, 0, steps).capacity
  spec after_b = one_by_one(b, 0, steps).capacity

  claim after_a == after_b or (after_a == a and after_b == b)
}

// Totals only grow, so a run overflows if its first part does.
proof fn overflow_spreads(capacity: Int, first: [Step], second: [Step]) {
  require capacity >= 0

  claim if overflows(capacity, first) { overflows(capacity, first + second) }
}

// A start from which a pass loses none of its drift to the limits. This and drift_per_pass check
// the code's steady_start and drift, so they mustn't call those.
spec fn Summary.start_of_steady_pass(self) -> Int {
  if @from_empty.level == @from_full.level { return @from_empty.level }
  @from_empty.ledger().shortfall - @from_full.ledger().shortfall
}

// How far a pass moves the level from that start.
spec fn Summary.drift_per_pass(self) -> Int {
  @ledger_from(@start_of_steady_pass()).level - @start_of_steady_pass()
}

// The closed form of `count` passes.
spec fn Summary.cycled(self, start: Int, count: Int) -> Ledger {
  steady = @ledger_from(@start_of_steady_pass())
  aim = start + @drift_per_pass() * count
  level = min(max(aim, @from_empty.level), @from_full.level)
  offered = steady.offered * count
  spilled = steady.spilled * count + max(aim - level, 0)
  shortfall = steady.shortfall * count + max(level - aim, 0)
  removed = start + offered - spilled - level
  Ledger { capacity: @start_capacity, level, offered, removed, spilled, shortfall }
}

proof fn one_more_pass(pass: Summary, start: Int, count: Int) {
  require pass.can_cycle_from(start), count >= 0

  claim pass.cycled(start, count).through(pass) == pass.cycled(start, count + 1)
}

proof fn cycles_account(pass: Summary, start: Int, count: Int) {
  require pass.can_cycle_from(start), count >= 0

  claim pass.cycled(start, count).accounts_for(start)

  if count > 0 { cycles_account(pass, start, count - 1) }
}

proof fn cycles_match_steps(pass: Summary, start: Int, count: Int, steps: [Step]) {
  require pass.can_cycle_from(start), count >= 0, pass.describes(steps)

  claim pass.cycled(start, count) == one_by_one(pass.start_capacity, start, repeated(steps, count))

  if count > 0 {
    cycles_match_steps(pass, start, count - 1, steps)
    one_more_pass(pass, start, count - 1)
    runs_join(pass.start_capacity, start, repeated(steps, count - 1), steps)
    extremes_settle_every_start(pass.start_capacity, pass.cycled(start, count - 1).level, steps)
  }
}

// From any start, the first pass ends at a level where the closed form takes over.
proof fn cycles_follow_first_pass(pass: Summary, start: Int, count: Int, steps: [Step]) {
  require pass.leads_into(pass), pass.describes(steps), 0 <= start <= pass.start_capacity
  require count >= 0

  spec after_first = pass.ledger_from(start).level

  claim pass.cycled(after_first, count).level
    == one_by_one(pass.start_capacity, start, repeated(steps, count + 1)).level

  summary_matches_steps(pass, start, steps)
  repeats_split(steps, 1, count)
  runs_join(pass.start_capacity, start, steps, repeated(steps, count))
  cycles_match_steps(pass, after_first, count, steps)
}

spec fn Ledger.through_passes(self, pass: Summary, count: Int) -> Ledger {
  @followed_by(pass.cycled(@level, count))
}

proof fn passes_join(summary: Summary, pass: Summary, count: Int, first: [Step], steps: [Step]) {
  require summary.leads_into_cycle(pass), count >= 0
  require summary.describes(first), pass.describes(steps)

  spec capacity = summary.start_capacity
  spec whole = first + repeated(steps, count)

  claim one_by_one(capacity, 0, whole) == summary.from_empty.ledger().through_passes(pass, count)
  claim one_by_one(capacity, capacity, whole)
    == summary.from_full.ledger().through_passes(pass, count)
  claim closest_from_best_starts(capacity, whole) == summary.gaps_through_passes(pass, count) by {
    margins_of_passes_join(summary, pass, count, first, steps)
  }

  // From each limit, the passes start at the level where the first run ends.
  runs_join(capacity, 0, first, repeated(steps, count))
  cycles_match_steps(pass, summary.from_empty.level, count, steps)
  runs_join(capacity, capacity, first, repeated(steps, count))

  // Kept from pruning, to show the case from full.
  cycles_match_steps(pass, summary.from_full.level, count, steps)
}

proof fn passes_repeat(pass: Summary, times: Int) {
  require pass.leads_into(pass), times >= 1

  spec capacity = pass.start_capacity
  spec empty = pass.from_empty.ledger().through_passes(pass, times - 1)
  spec full = pass.from_full.ledger().through_passes(pass, times - 1)

  claim every steps: [Step] {
    if pass.describes(steps) {
      one_by_one(capacity, 0, repeated(steps, times)) == empty
        and one_by_one(capacity, capacity, repeated(steps, times)) == full
        and closest_from_best_starts(capacity, repeated(steps, times))
          == pass.gaps_through_passes(pass, times - 1)
    }
  } by {
    repeats_split(steps, 1, times - 1)
    if pass.describes(steps) { passes_join(pass, pass, times - 1, steps, steps) }
  }
}
