// Works out any number of passes of a run, in constant time.
part of level

// Follows this run with `count` passes of another. This one has to end at levels where a pass could
// have, as it does if it ends with a pass.
fn Summary.then_passes(self, pass: Summary, count: Count) -> Summary fails TotalTooLarge {
  proved require @leads_into_cycle(pass)

  spec empty = @from_empty.ledger().through_passes(pass, count)
  spec full = @from_full.ledger().through_passes(pass, count)

  claim fails == (max(empty.largest_total(), full.largest_total()) > i128.max_value())
  claim if succeeds { result.start_capacity == @start_capacity }
  claim if succeeds {
    result.from_empty.ledger() == empty and result.from_full.ledger() == full
  }

  claim if succeeds { result.best() == @best_through_passes(pass, count) }

  if count == 0 { return self }
  @extended(
    pass.cycle_from(@from_empty.level, count),
    pass.cycle_from(@from_full.level, count),
    pass.cycle_margins(@from_empty.level, count).least_room,
    pass.cycle_margins(@from_full.level, count).lowest_level,
  )
}

// The outcome of `count` more passes, from a level where one has ended. Each moves the level by the
// same drift, until it reaches the lowest or highest that a pass can end at. The rest of the drift
// is a shortfall or a spill.
fn Summary.cycle_from(self, start: Amount, count: Count) -> Outcome fails TotalTooLarge {
  proved require @can_cycle_from(start)

  spec exact = @cycled(start, count)

  claim if succeeds { result.ledger() == exact } else { exact.largest_total() > i128.max_value() }

  proof cycles_account(self, start, count)

  steady = @outcome_from(@steady_start())
  aim = start + i128(@drift()) * count
  level = @nearest_end(aim)
  offered = multiply_total(steady.offered, count)
  spilled = add_totals(multiply_total(steady.spilled, count), max(aim - level, 0))
  shortfall = add_totals(multiply_total(steady.shortfall, count), max(level - aim, 0))

  // steady.removed * count could overflow even when what's actually removed fits.
  removed = (offered - spilled).checked_add(start - level) else fail TotalTooLarge {}
  Outcome { capacity: @start_capacity, level, offered, removed, spilled, shortfall }
}

// The margins of those passes. The level only drifts one way, so it's the first pass or the last
// that comes nearest to each limit.
fn Summary.cycle_margins(self, start: Amount, count: Count) -> Margins {
  proved require @can_cycle_from(start), count >= 1

  claim result.gaps() == @cycled_gaps(start, count)

  first = @margins_from(start)
  last = @margins_from(@nearest_end(start + i128(@drift()) * (count - 1)))
  Margins {
    lowest_level: min(first.lowest_level, last.lowest_level),
    least_room: min(first.least_room, last.least_room),
  }
}

// The level that `count` passes end at.
fn Summary.level_after(self, start: Amount, count: Count) -> Amount {
  proved require start <= @start_capacity

  claim if count == 0
      or (@holds_from(start, 0, 0)
        and @from_empty.level <= @carried(start, count) <= @from_full.level) {
    result == @carried(start, count)
  }

  if count == 0 { return start }
  @nearest_end(@outcome_from(start).level + i128(@drift()) * (count - 1))
}

// A start from which a pass loses none of its drift to the limits.
fn Summary.steady_start(self) -> Amount {
  if @from_empty.level == @from_full.level { @from_empty.level } else { @avoidable_shortfall() }
}

// How far each further pass moves the level. It's 0 if every start ends at the same one.
fn Summary.drift(self) -> Int { @from_empty.level - @steady_start() }

// Of the levels that the run can end at, the nearest to this one.
fn Summary.nearest_end(self, aim: i128) -> Amount {
  Int(aim.clamp(@from_empty.level, @from_full.level))
}

fn multiply_total(total: Total, count: Count) -> Total fails TotalTooLarge {
  total.checked_mul(count) else fail TotalTooLarge {}
}
