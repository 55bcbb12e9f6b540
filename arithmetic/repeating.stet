// Works out any number of passes of a run, in constant time.
part of level

// Whether the run can follow itself, and can end at this level.
spec fn Summary.can_cycle_from(self, start: Int) -> Bool {
  @leads_into(self) and @from_empty.level <= start <= @from_full.level
}

// Whether the pass can follow this run, and could itself have ended wherever this run does.
spec fn Summary.leads_into_cycle(self, pass: Summary) -> Bool {
  @leads_into(pass)
    and pass.can_cycle_from(@from_empty.level)
    and pass.can_cycle_from(@from_full.level)
}

// Follows this run with `count` passes of another. This one has to end at levels where a pass could
// have, as it does if it ends with a pass.
fn Summary.then_passes(self, pass: Summary, count: Count) -> Summary fails TotalTooLarge {
  proved require @leads_into_cycle(pass)

  spec empty = @from_empty.ledger().through_passes(pass, count)
  spec full = @from_full.ledger().through_passes(pass, count)

  claim fails == (max(empty.largest_total(), full.largest_total()) > i128.max_value())
  claim if succeeds { result.start_capacity == @start_capacity }
  claim if succeeds {
    result.from_empty.ledger() == empty and result.from_full.ledger() == full
  }

  claim if succeeds {
    result.gaps_from_best_starts() == @gaps_through_passes(pass, count)
  }

  if count == 0 { return self }
  @extended(
    pass.cycle_margins(@from_empty.level, count).least_room,
    pass.cycle_margins(@from_full.level, count).lowest_level,
    @from_empty.followed_by(pass.cycle_from(@from_empty.level, count)),
    @from_full.followed_by(pass.cycle_from(@from_full.level, count)),
  )
}

// The level that `count` passes end at, from any start. It adds up no totals, so it never fails.
fn Summary.level_after(self, start: Amount, count: Count) -> Amount {
  proved require @leads_into(self), start <= @start_capacity

  claim every steps: [Step] {
    if @describes(steps) {
      result == one_by_one(@start_capacity, start, repeated(steps, count)).level
    }
  } by {
    if count > 0 { cycles_follow_first_pass(self, start, count - 1, steps) }
  }

  if count == 0 { return start }
  @cycle_level(@outcome_from(start).level, count - 1)
}

// The outcome of `count` more passes, from a level where one has ended. Each moves the level by the
// same drift, until it reaches the lowest or highest that a pass can end at. The rest of the drift
// is a shortfall or a spill.
fn Summary.cycle_from(self, start: Amount, count: Count) -> Outcome fails TotalTooLarge {
  proved require @can_cycle_from(start)

  spec exact = @cycled(start, count)

  claim if succeeds { result.ledger() == exact } else { exact.largest_total() > i128.max_value() }

  proof cycles_account(self, start, count)

  steady = @outcome_from(@steady_start())
  aim = @aim(start, count)
  level = @cycle_level(start, count)
  offered = multiply_total(steady.offered, count)
  spilled = add_totals(multiply_total(steady.spilled, count), max(aim - level, 0))
  shortfall = add_totals(multiply_total(steady.shortfall, count), max(level - aim, 0))

  // steady.removed * count could overflow even when what's actually removed fits.
  removed = (offered - spilled).checked_add(start - level) else fail TotalTooLarge {}
  Outcome { capacity: @start_capacity, level, offered, removed, spilled, shortfall }
}

// The margins of those passes. The level only drifts one way, so it's the first pass or the last
// that comes nearest to each limit.
fn Summary.cycle_margins(self, start: Amount, count: Count) -> Margins {
  proved require @can_cycle_from(start), count >= 1

  claim result.gaps() == @cycled_gaps(start, count)

  first = @margins_from(start)
  last = @margins_from(@cycle_level(start, count - 1))
  Margins {
    lowest_level: min(first.lowest_level, last.lowest_level),
    least_room: min(first.least_room, last.least_room),
  }
}

// The level that those passes end at.
fn Summary.cycle_level(self, start: Amount, count: Count) -> Amount {
  Int(@aim(start, count).clamp(@from_empty.level, @from_full.level))
}

// Where their drift would take the level, if nothing stopped it.
fn Summary.aim(self, start: Amount, count: Count) -> i128 { start + i128(@drift()) * count }

// A start from which a pass loses none of its drift to the limits.
fn Summary.steady_start(self) -> Amount {
  if @from_empty.level == @from_full.level { @from_empty.level } else { @avoidable_shortfall() }
}

// How far each further pass moves the level. It's 0 if every start ends at the same one.
fn Summary.drift(self) -> Int { @from_empty.level - @steady_start() }

fn multiply_total(total: Total, count: Count) -> Total fails TotalTooLarge {
  total.checked_mul(count) else fail TotalTooLarge {}
}
