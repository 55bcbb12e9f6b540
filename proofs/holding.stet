// Why a summary can say whether a run holds, and for how many passes.
part of level

spec fn Summary.holds_from(self, start: Int, reserve: Int, headroom: Int) -> Bool {
  @from_full.shortfall == 0
    and @from_empty.spilled == 0
    and reserve <= @lowest_level_from_full
    and headroom <= @least_room_from_empty
    and @from_empty.ledger().shortfall + reserve <= start
    and start <= @start_capacity - @from_full.ledger().spilled - headroom
}

proof fn holding_matches_steps(
  summary: Summary,
  start: Int,
  steps: [Step],
  reserve: Amount,
  headroom: Amount,
) {
  claim if summary.describes(steps) {
    summary.holds_from(start, reserve, headroom)
      == holds(summary.start_capacity, start, steps, reserve, headroom)
  }

  summary_matches_steps(summary, start, steps)
  margins_match_steps(summary, start, steps)
}

// A run holds if both of its parts do.
proof fn holding_joins(
  capacity: Int,
  start: Int,
  first: [Step],
  second: [Step],
  reserve: Int,
  headroom: Int,
) {
  spec middle = one_by_one(capacity, start, first)

  claim holds(capacity, start, first + second, reserve, headroom)
    == (holds(capacity, start, first, reserve, headroom)
      and holds(middle.capacity, middle.level, second, reserve, headroom))

  runs_join(capacity, start, first, second)
  margins_join(capacity, start, first, second)
}

// The level after `count` passes, if they all hold.
spec fn Summary.carried(self, start: Int, count: Int) -> Int {
  if count == 0 { return start }
  if @drift_per_pass() == 0 { @ledger_from(start).level } else { start + @drift_per_pass() * count }
}

// Whether the first and the last of `count` passes hold.
spec fn Summary.lasts(self, start: Int, count: Int, reserve: Int, headroom: Int) -> Bool {
  @holds_from(start, reserve, headroom)
    and @holds_from(@carried(start, count - 1), reserve, headroom)
}

proof fn one_more_pass_holds(
  pass: Summary,
  start: Int,
  count: Int,
  reserve: Amount,
  headroom: Amount,
) {
  require pass.leads_into(pass), count >= 1

  claim if pass.lasts(start, count + 1, reserve, headroom) {
    pass.lasts(start, count, reserve, headroom)
  }

  claim if pass.lasts(start, count, reserve, headroom) {
    pass.ledger_from(pass.carried(start, count - 1)).level == pass.carried(start, count)
  }
}

proof fn lasting_matches_steps(
  pass: Summary,
  start: Int,
  count: Int,
  steps: [Step],
  reserve: Amount,
  headroom: Amount,
) {
  require pass.leads_into(pass), pass.describes(steps), count >= 1

  spec capacity = pass.start_capacity
  spec end = one_by_one(capacity, start, repeated(steps, count))
  spec lasts = pass.lasts(start, count, reserve, headroom)

  claim lasts == holds(capacity, start, repeated(steps, count), reserve, headroom)
  claim if lasts {
    end.capacity == capacity and end.level == pass.carried(start, count)
  }

  if count > 1 {
    lasting_matches_steps(pass, start, count - 1, steps, reserve, headroom)
    one_more_pass_holds(pass, start, count - 1, reserve, headroom)
    holding_joins(capacity, start, repeated(steps, count - 1), steps, reserve, headroom)
    runs_join(capacity, start, repeated(steps, count - 1), steps)
  } else {
    prove repeated(steps, count) == steps
  }

  holding_matches_steps(pass, pass.carried(start, count - 1), steps, reserve, headroom)
  summary_matches_steps(pass, pass.carried(start, count - 1), steps)
}

// A run stops holding if its start or its first pass does.
proof fn holding_begins(
  capacity: Int,
  start: Int,
  steps: [Step],
  times: Int,
  reserve: Int,
  headroom: Int,
) {
  claim if holds(capacity, start, repeated(steps, times), reserve, headroom) {
    holds(capacity, start, [], reserve, headroom)
      and (times <= 0 or holds(capacity, start, steps, reserve, headroom))
  }

  holding_joins(capacity, start, [], repeated(steps, times), reserve, headroom)
  if times > 0 {
    repeats_split(steps, 1, times - 1)
    holding_joins(capacity, start, steps, repeated(steps, times - 1), reserve, headroom)
  }
}

// What `count` more passes do, after a first one that holds.
proof fn later_passes_last(
  capacity: Int,
  start: Int,
  steps: [Step],
  later: Summary,
  count: Int,
  reserve: Amount,
  headroom: Amount,
) {
  spec first = one_by_one(capacity, start, steps)

  require holds(capacity, start, steps, reserve, headroom), count >= 0
  require later.start_capacity == first.capacity, later.leads_into(later), later.describes(steps)

  spec end = one_by_one(capacity, start, repeated(steps, count + 1))
  spec lasts = count == 0 or later.lasts(first.level, count, reserve, headroom)

  claim lasts == holds(capacity, start, repeated(steps, count + 1), reserve, headroom)
  claim if lasts {
    end.capacity == first.capacity
      and end.level == later.carried(first.level, count)
      and end.level == one_by_one(first.capacity, first.level, repeated(steps, count)).level
  }

  repeats_split(steps, 1, count)
  if count > 0 {
    lasting_matches_steps(later, first.level, count, steps, reserve, headroom)
    holding_joins(capacity, start, steps, repeated(steps, count), reserve, headroom)
    runs_join(capacity, start, steps, repeated(steps, count))
  }
}

// The first breach in a pass is the first in the whole run, if the earlier passes hold.
proof fn breach_follows(
  found: Breach?,
  capacity: Int,
  start: Int,
  steps: [Step],
  reserve: Int,
  headroom: Int,
) {
  claim if found is some(breach) {
    earlier = repeated(steps, breach.pass - 1)
    middle = one_by_one(capacity, start, earlier)
    if holds(capacity, start, earlier, reserve, headroom)
        and breach.is_first_after(middle.capacity, middle.level, [], steps, reserve, headroom) {
      breach.is_first_after(capacity, start, earlier, steps, reserve, headroom)
    }
  }

  if found is some(breach) and 1 <= breach.step <= steps.size {
    earlier = repeated(steps, breach.pass - 1)
    holding_joins(capacity, start, earlier, steps[..breach.step - 1], reserve, headroom)
    runs_join(capacity, start, earlier, steps[..breach.step])
  }
}
