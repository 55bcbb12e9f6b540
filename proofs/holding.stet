// Why a summary can say whether a run holds, and for how many passes.
part of level

spec fn Summary.holds_from(self, start: Int, reserve: Int, headroom: Int) -> Bool {
  @from_full.shortfall == 0
    and @from_empty.spilled == 0
    and reserve <= @lowest_level_from_full
    and headroom <= @least_room_from_empty
    and @from_empty.ledger().shortfall + reserve <= start
    and start <= @start_capacity - @from_full.ledger().spilled - headroom
}

proof fn holding_matches_steps(
  summary: Summary,
  start: Int,
  steps: [Step],
  reserve: Amount,
  headroom: Amount,
) {
  claim if summary.describes(steps) {
    summary.holds_from(start, reserve, headroom)
      == holds(summary.start_capacity, start, steps, reserve, headroom)
  }

  summary_matches_steps(summary, start, steps)
  margins_match_steps(summary, start, steps)
}

// A run holds if both of its parts do.
proof fn holding_joins(
  capacity: Int,
  start: Int,
  first: [Step],
  second: [Step],
  reserve: Int,
  headroom: Int,
) {
  spec middle = one_by_one(capacity, start, first)

  claim holds(capacity, start, first + second, reserve, headroom)
    == (holds(capacity, start, first, reserve, headroom)
      and holds(middle.capacity, middle.level, second, reserve, headroom))

  runs_join(capacity, start, first, second)
  margins_join(capacity, start, first, second)
}

spec fn Summary.drift_per_pass(self) -> Int {
  if @from_empty.level == @from_full.level { return 0 }
  @from_empty.level - (@from_empty.ledger().shortfall - @from_full.ledger().shortfall)
}

// The level after `count` passes, if they all hold.
spec fn Summary.carried(self, start: Int, count: Int) -> Int {
  if count == 0 { return start }
  if @drift_per_pass() == 0 { @ledger_from(start).level } else { start + @drift_per_pass() * count }
}

// Whether the first and the last of `count` passes hold.
spec fn Summary.lasts(self, start: Int, count: Int, reserve: Int, headroom: Int) -> Bool {
  @holds_from(start, reserve, headroom)
    and @holds_from(@carried(start, count - 1), reserve, headroom)
}

proof fn one_more_pass_holds(
  pass: Summary,
  start: Int,
  count: Int,
  reserve: Amount,
  headroom: Amount,
) {
  require pass.leads_into(pass), count >= 1

  claim if pass.lasts(start, count + 1, reserve, headroom) {
    pass.lasts(start, count, reserve, headroom)
  }

  claim if pass.lasts(start, count, reserve, headroom) {
    pass.ledger_from(pass.carried(start, count - 1)).level == pass.carried(start, count)
  }
}

proof fn lasting_matches_steps(
  pass: Summary,
  start: Int,
  count: Int,
  steps: [Step],
  reserve: Amount,
  headroom: Amount,
) {
  require pass.leads_into(pass), pass.describes(steps), count >= 1

  spec capacity = pass.start_capacity
  spec end = one_by_one(capacity, start, repeated(steps, count))
  spec lasts = pass.lasts(start, count, reserve, headroom)

  claim lasts == holds(capacity, start, repeated(steps, count), reserve, headroom)
  claim if lasts {
    end.capacity == capacity and end.level == pass.carried(start, count)
  }

  if count > 1 {
    lasting_matches_steps(pass, start, count - 1, steps, reserve, headroom)
    one_more_pass_holds(pass, start, count - 1, reserve, headroom)
    holding_joins(capacity, start, repeated(steps, count - 1), steps, reserve, headroom)
    runs_join(capacity, start, repeated(steps, count - 1), steps)
  } else {
    prove repeated(steps, count) == steps
  }

  one_more_pass_holds(pass, start, count, reserve, headroom)
  holding_matches_steps(pass, pass.carried(start, count - 1), steps, reserve, headroom)
  summary_matches_steps(pass, pass.carried(start, count - 1), steps)
}
