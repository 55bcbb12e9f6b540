// Why two more numbers are enough to give a run's margins from every start, however it was joined
// or repeated.
//
// A step that says "Kept from pruning" is one half of an argument, which the prover can do without
// but a reader can't. Its comment is what stops `stet prove --prune` from removing it.
part of level

// The margins from any start, given the widest that any start has: the least room from empty and
// the lowest level from full.
spec fn gaps_between(capacity: Int, empty: Ledger, full: Ledger, widest: Gaps, start: Int) -> Gaps {
  widest.least(Gaps {
    lowest_level: max(start - (empty.shortfall - full.shortfall), 0),
    least_room: max(capacity - start - (full.spilled - empty.spilled), 0),
  })
}

// Each margin from the start that's best for it. That's full for the lowest level, and empty for
// the least room.
spec fn closest_from_best_starts(capacity: Int, steps: [Step]) -> Gaps {
  Gaps {
    lowest_level: closest(capacity, capacity, steps).lowest_level,
    least_room: closest(capacity, 0, steps).least_room,
  }
}

// The same two margins, as a summary stores them.
spec fn Summary.gaps_from_best_starts(self) -> Gaps {
  Gaps { lowest_level: @lowest_level_from_full, least_room: @least_room_from_empty }
}

spec fn Summary.gaps_from(self, start: Int) -> Gaps {
  gaps_between(
    @start_capacity,
    @from_empty.ledger(),
    @from_full.ledger(),
    @gaps_from_best_starts(),
    start,
  )
}

proof fn step_keeps_gaps_between(
  capacity: Int,
  empty: Ledger,
  full: Ledger,
  widest: Gaps,
  start: Int,
  step: Step,
) {
  require are_extremes(capacity, empty, full), 0 <= start <= capacity

  spec now = between(capacity, empty, full, start).after(step).gaps()
  spec widest_now = Gaps {
    lowest_level: full.after(step).level,
    least_room: empty.after(step).gaps().least_room,
  }

  claim gaps_between(capacity, empty, full, widest, start).least(now)
    == gaps_between(capacity, empty.after(step), full.after(step), widest.least(widest_now), start)
}

proof fn extremes_settle_every_margin(capacity: Int, start: Int, steps: [Step]) {
  require 0 <= start <= capacity

  claim closest(capacity, start, steps) == gaps_between(
    capacity,
    one_by_one(capacity, 0, steps),
    one_by_one(capacity, capacity, steps),
    closest_from_best_starts(capacity, steps),
    start,
  )

  if steps.last() is some(last) {
    earlier = steps[..steps.size - 1]
    empty = one_by_one(capacity, 0, earlier)
    full = one_by_one(capacity, capacity, earlier)
    extremes_settle_every_start(capacity, start, earlier)
    extremes_settle_every_margin(capacity, start, earlier)
    step_keeps_gaps_between(
      capacity,
      empty,
      full,
      closest_from_best_starts(capacity, earlier),
      start,
      last,
    )
  }
}

proof fn margins_match_steps(summary: Summary, start: Int, steps: [Step]) {
  spec capacity = summary.start_capacity

  claim if summary.describes(steps) and 0 <= start <= capacity {
    summary.gaps_from(start) == closest(capacity, start, steps)
  }

  if 0 <= start <= capacity { extremes_settle_every_margin(capacity, start, steps) }
}

proof fn margins_join(capacity: Int, start: Int, first: [Step], second: [Step]) {
  spec middle = one_by_one(capacity, start, first)

  claim closest(capacity, start, first + second)
    == closest(capacity, start, first).least(closest(middle.capacity, middle.level, second))

  runs_join(capacity, start, first, second)
  if second.size > 0 {
    margins_join(capacity, start, first, second[..second.size - 1])
  }
}

// The margins of the first and the last of `count` passes.
spec fn Summary.cycled_gaps(self, start: Int, count: Int) -> Gaps {
  @gaps_from(start).least(@gaps_from(@cycled(start, count - 1).level))
}

proof fn passes_drift_one_way(pass: Summary, start: Int, count: Int) {
  require pass.can_cycle_from(start), count >= 0

  spec now = pass.cycled(start, count).level
  spec next = pass.cycled(start, count + 1).level

  claim start <= now <= next or next <= now <= start
}

proof fn cycled_gaps_match_steps(pass: Summary, start: Int, count: Int, steps: [Step]) {
  require pass.can_cycle_from(start), count >= 1, pass.describes(steps)

  claim pass.cycled_gaps(start, count)
    == closest(pass.start_capacity, start, repeated(steps, count))

  margins_join(pass.start_capacity, start, repeated(steps, count - 1), steps)
  cycles_match_steps(pass, start, count - 1, steps)
  margins_match_steps(pass, pass.cycled(start, count - 1).level, steps)
  if count > 1 {
    cycled_gaps_match_steps(pass, start, count - 1, steps)
    passes_drift_one_way(pass, start, count - 2)
  }
}

// The least room from empty and the lowest level from full, after `count` more passes.
spec fn Summary.gaps_through_passes(self, pass: Summary, count: Int) -> Gaps {
  if count == 0 { return @gaps_from_best_starts() }
  @gaps_from_best_starts().least(Gaps {
    lowest_level: pass.cycled_gaps(@from_full.level, count).lowest_level,
    least_room: pass.cycled_gaps(@from_empty.level, count).least_room,
  })
}

proof fn margins_of_passes_join(
  summary: Summary,
  pass: Summary,
  count: Int,
  first: [Step],
  steps: [Step],
) {
  require summary.leads_into_cycle(pass), count >= 0
  require summary.describes(first), pass.describes(steps)

  spec capacity = summary.start_capacity

  claim closest_from_best_starts(capacity, first + repeated(steps, count))
    == summary.gaps_through_passes(pass, count)

  if count > 0 {
    margins_join(capacity, 0, first, repeated(steps, count))
    cycled_gaps_match_steps(pass, summary.from_empty.level, count, steps)
    margins_join(capacity, capacity, first, repeated(steps, count))

    // Kept from pruning, to show the case from full.
    cycled_gaps_match_steps(pass, summary.from_full.level, count, steps)
  }
}
