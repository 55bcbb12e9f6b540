// Judges a run by a reserve and a headroom, which never change what it does.
//
// A run holds from a start if nothing spills or runs short, its lowest level is at least the
// reserve, and its least room is at least the headroom.
part of level

// How many whole passes in a row hold.
pub type Endurance = passes(Count) | forever

// The step at which a run first stops holding. A start that doesn't hold is pass 0, step 0.
pub data Breach {
  pass: Count,       // Counted from 1.
  step: Count,       // Counted from 1, within the pass.
  level: Amount,     // After that step.
  capacity: Amount,  // After that step.
  spilled: Amount = 0,
  shortfall: Amount = 0,
}

// The starts from which the run holds, or none if there aren't any.
pub fn Summary.starts_that_hold(self, reserve: Amount, headroom: Amount) -> Levels? {
  claim terminates
  claim never allocates
  claim if reserve == 0 and headroom == 0 { result == @safe_starts() }
  claim every steps: [Step] {
    every start: Int {
      if @describes(steps) {
        includes(result, start) == holds(@start_capacity, start, steps, reserve, headroom)
      }
    }
  } by {
    holding_matches_steps(self, start, steps, reserve, headroom)
  }

  safe = try @safe_starts()
  if reserve > @lowest_level_from_full or headroom > @least_room_from_empty { return none }
  if reserve > safe.highest - safe.lowest - headroom { return none }
  Levels { lowest: safe.lowest + reserve, highest: safe.highest - headroom }
}

// Returns how many passes of this run hold, one after another. Like one that's repeated, the run
// has to end with the capacity that it starts with.
pub fn Summary.endurance(self, start: Int, reserve: Amount, headroom: Amount) -> Endurance
    fails StartOutOfRange | CapacityMismatch {
  claim terminates
  claim never allocates
  claim if not (0 <= start <= @start_capacity) {
    fails StartOutOfRange(refusal)
      and refusal == StartOutOfRange { start, capacity: @start_capacity }
  } else if @end_capacity() != @start_capacity {
    fails CapacityMismatch { ends_with, next_starts_with }
      and ends_with == @end_capacity()
      and next_starts_with == @start_capacity
  } else {
    succeeds
  }

  claim every steps: [Step] {
    every count: Int {
      if succeeds and @describes(steps) and count >= 1 {
        result.is_at_least(count)
          == holds(@start_capacity, start, repeated(steps, count), reserve, headroom)
      }
    }
  } by {
    lasting_matches_steps(self, start, count, steps, reserve, headroom)
  }

  check_start(start, @start_capacity)
  @check_leads_into(self)
  @endurance_from(start, reserve, headroom)
}

// Returns where `times` passes of the steps first stop holding, or none if they hold throughout.
// Each pass starts with the capacity that the one before it left.
pub fn first_breach(
  capacity: Amount,
  steps: [Step],
  times: Count,
  start: Int,
  reserve: Amount,
  headroom: Amount,
) -> Breach? fails StartOutOfRange {
  claim terminates
  claim never allocates
  claim if 0 <= start <= capacity {
    succeeds
  } else {
    fails StartOutOfRange(refusal) and refusal == StartOutOfRange { start, capacity }
  }

  claim if succeeds {
    (result is none) == holds(capacity, start, repeated(steps, times), reserve, headroom)
  } by {
    holding_begins(capacity, start, steps, times, reserve, headroom)
  }

  claim if succeeds and result is some(breach) {
    breach.is_first(capacity, start, steps, times, reserve, headroom)
  } by {
    breach_follows(result, capacity, start, steps, reserve, headroom)
  }

  // Judge the start.
  check_start(start, capacity)
  if not Outcome { capacity, level: start }.keeps(reserve, headroom) {
    return Breach { pass: 0, step: 0, level: start, capacity }
  }

  // Walk the first pass.
  if times == 0 { return none }
  if breach_in_pass(capacity, start, steps, 1, reserve, headroom) is some(breach) { return breach }

  // Skip the passes that hold, and walk the one that doesn't.
  next = try skip_passes_that_hold(capacity, start, steps, times, reserve, headroom)
  breach_in_pass(next.capacity, next.level, steps, next.pass, reserve, headroom)
}

fn Summary.endurance_from(self, start: Amount, reserve: Amount, headroom: Amount) -> Endurance {
  claim every count: Int {
    if count >= 1 {
      result.is_at_least(count) == @lasts(start, count, reserve, headroom)
    }
  }

  starts = @starts_that_hold(reserve, headroom) else return :passes(0)
  if not starts.has(start) { return :passes(0) }

  // With no drift, every later pass starts where the first one ends.
  drift = @drift()
  if drift == 0 {
    return if starts.has(@outcome_from(start).level) { :forever } else { :passes(1) }
  }

  // Otherwise each starts a little nearer to one end of the starts that hold.
  more = if drift > 0 { (starts.highest - start) / drift } else { (start - starts.lowest) / -drift }
  :passes(1 + more)
}

// A pass, counted from 1, with the capacity and the level that it starts with.
data PassStart { pass: Count, capacity: Amount, level: Amount }

// Given that the first pass holds, finds the first of `times` that doesn't, or none if they all do.
// It doesn't add up the totals of those that it skips, which might not fit.
fn skip_passes_that_hold(
  capacity: Amount,
  start: Amount,
  steps: [Step],
  times: Count,
  reserve: Amount,
  headroom: Amount,
) -> PassStart? {
  proved require times >= 1, holds(capacity, start, steps, reserve, headroom)

  claim (result is none) == holds(capacity, start, repeated(steps, times), reserve, headroom)
  claim if result is some(next) {
    earlier = repeated(steps, next.pass - 1)
    reached = one_by_one(capacity, start, earlier)
    2 <= next.pass <= times
      and holds(capacity, start, earlier, reserve, headroom)
      and next.capacity == reached.capacity
      and next.level == reached.level
      and holds(next.capacity, next.level, [], reserve, headroom)
      and not holds(next.capacity, next.level, steps, reserve, headroom)
  }

  // Every pass after the first starts and ends with the same capacity.
  after_first = summarize(capacity, steps).outcome_from(start)
  later_pass = summarize(after_first.capacity, steps)
  proof extremes_settle_every_start(capacity, start, steps)
  proof capacity_settles(capacity, after_first.capacity, steps)
  proof later_passes_last(capacity, start, steps, later_pass, times - 1, reserve, headroom)

  :passes(skipped) =
    later_pass.endurance_from(after_first.level, reserve, headroom) else return none
  if skipped >= times - 1 { return none }

  level = later_pass.level_after(after_first.level, skipped)
  proof later_passes_last(capacity, start, steps, later_pass, skipped, reserve, headroom)
  proof holding_matches_steps(later_pass, level, steps, reserve, headroom)
  PassStart { pass: skipped + 2, capacity: after_first.capacity, level }
}

// Applies the steps of one pass, from a start that holds, until one of them doesn't. `pass` only
// labels the breach.
fn breach_in_pass(
  capacity: Amount,
  start: Amount,
  steps: [Step],
  pass: Count,
  reserve: Amount,
  headroom: Amount,
) -> Breach? {
  proved require holds(capacity, start, [], reserve, headroom)

  claim (result is none) == holds(capacity, start, steps, reserve, headroom)
  claim if result is some(breach) {
    breach.pass == pass and breach.is_first_after(capacity, start, [], steps, reserve, headroom)
  }

  var outcome = Outcome { capacity, level: start }
  for at, step in steps {
    invariant outcome.ledger() == one_by_one(capacity, start, steps[..at])
    invariant outcome.ledger().largest_total() <= at * Int.max_value()
    invariant holds(capacity, start, steps[..at], reserve, headroom)

    outcome.advance(step)
    if not outcome.keeps(reserve, headroom) {
      proof holding_joins(capacity, start, steps[..at + 1], steps[at + 1..], reserve, headroom)

      // No earlier step spilled or ran short, so both totals are this step's.
      return Breach {
        pass,
        step: at + 1,
        level: outcome.level,
        capacity: outcome.capacity,
        spilled: Int(outcome.spilled),
        shortfall: Int(outcome.shortfall),
      }
    }
  }

  none
}

fn Outcome.keeps(self, reserve: Amount, headroom: Amount) -> Bool {
  @spilled == 0 and @shortfall == 0 and @level >= reserve and @room() >= headroom
}
