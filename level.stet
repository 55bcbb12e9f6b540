// Collapses a run of changes to a battery, a tank or a buffer into one small value.
//
// The level stops at empty and at full, so the changes can't simply be summed. But what a run does
// from empty and what it does from full settle what it does from every start in between, so a
// Summary keeps just those two outcomes, and how near each comes to the opposite limit.
//
// The public calls are here, in holding.stet and in percent.stet. Their claims are written in the
// terms of model.stet. The sums behind them are in arithmetic/, and the lemmas are in proofs/.
//
// A release can only hand on its proofs if no public claim, type's claim or `proved require` names
// anything in proofs/. So a definition that one of those needs stays outside that folder.

pub module

part holding, model, percent
part arithmetic/joining, arithmetic/repeating, arithmetic/starts, arithmetic/steps
part proofs/holding, proofs/level, proofs/margins

must not panic

// A level, a capacity or the size of a change, in whole units.
pub type Amount = Int where it >= 0

pub type Count = Int where it >= 0

// A sum of amounts. It's wide enough for the largest Amount times the largest Count.
pub type Total = i128 where it >= 0

pub type Step =
  | add(Amount)  // What doesn't fit is spilled.
  | withdraw(Amount)  // What isn't there is a shortfall, and isn't owed later.
  | top_up  // Offers just enough to reach full.
  | reset(Amount)  // Offers or removes the difference from this level. What doesn't fit is spilled.
  | set_capacity(Amount)  // What no longer fits is spilled.

// How a run ends from one starting level, and what it moved on the way.
pub data Outcome {
  capacity: Amount,
  level: Amount,
  offered: Total = 0,  // Everything that was put in, whether or not it fitted.
  removed: Total = 0,  // What withdrawals and resets actually took out.
  spilled: Total = 0,
  shortfall: Total = 0,  // What withdrawals asked for and didn't get.
}

// How near a run comes to each limit, at its start or after any of its steps.
pub data Margins {
  lowest_level: Amount,
  least_room: Amount,  // Room is the capacity then in force, less the level.
}

// A run of steps, for every starting level from 0 to start_capacity.
pub type Summary {
  pub readonly start_capacity: Amount,
  pub readonly from_empty: Outcome,
  pub readonly from_full: Outcome,
  pub readonly least_room_from_empty: Amount,
  pub readonly lowest_level_from_full: Amount,
}
  claim are_extremes(@start_capacity, @from_empty.ledger(), @from_full.ledger())

// The whole design rests on this, which holds between any run's outcomes from empty and from full.
// A higher start never ends lower, runs shorter, is offered more or spills less.
spec fn are_extremes(capacity: Int, empty: Ledger, full: Ledger) -> Bool {
  covering = empty.shortfall - full.shortfall
  replacing = empty.offered - full.offered
  lasting = full.level - empty.level
  drained = full.removed - empty.removed - covering
  spilling = full.spilled - empty.spilled

  // Only a top-up or a reset replaces or drains units, and after one every start is at one level.
  is_coherent = lasting == 0 or (replacing == 0 and drained == 0)

  empty.accounts_for(0)
    and full.accounts_for(capacity)
    and empty.capacity == full.capacity
    and covering >= 0
    and replacing >= 0
    and lasting >= 0
    and drained >= 0
    and spilling >= 0
    and is_coherent
}

// Every level from lowest to highest, including both.
pub data Levels { lowest: Amount, highest: Amount } where lowest <= highest

pub fn Levels.has(self, level: Int) -> Bool {
  claim result == includes(self, level)

  @lowest <= level <= @highest
}

pub data StartOutOfRange { start: Int, capacity: Amount }

pub StartOutOfRange is Shown {
  fn text(self) -> LogLine {
    "a start of {@start} isn't between 0 and the capacity of {@capacity}"
  }
}

// One run ends with a capacity that the next wasn't summarized for.
pub data CapacityMismatch { ends_with: Amount, next_starts_with: Amount }

pub CapacityMismatch is Shown {
  fn text(self) -> LogLine {
    "a run ends with a capacity of {@ends_with}, but the next starts with {@next_starts_with}"
  }
}

// From some start, a total wouldn't fit in a Total.
pub data TotalTooLarge {}

pub TotalTooLarge is Shown {
  fn text(self) -> LogLine { "a total would be more than 2^127 - 1 units" }
}

// Summarizes the steps, for something that holds `capacity` units before the first of them.
pub fn summarize(capacity: Amount, steps: [Step]) -> Summary {
  claim terminates
  claim never allocates
  claim result.start_capacity == capacity and result.describes(steps)

  var from_empty = Outcome { capacity, level: 0 }
  var from_full = Outcome { capacity, level: capacity }
  var least_room_from_empty = capacity, lowest_level_from_full = capacity
  for at, step in steps {
    // Both outcomes are those of the steps so far.
    invariant from_empty.ledger() == one_by_one(capacity, 0, steps[..at])
    invariant from_full.ledger() == one_by_one(capacity, capacity, steps[..at])

    // So are both margins.
    invariant least_room_from_empty == closest(capacity, 0, steps[..at]).least_room
    invariant lowest_level_from_full == closest(capacity, capacity, steps[..at]).lowest_level

    // No list is long enough to overflow a Total.
    invariant from_empty.ledger().largest_total() <= at * Int.max_value()
    invariant from_full.ledger().largest_total() <= at * Int.max_value()

    from_empty.advance(step)
    from_full.advance(step)
    least_room_from_empty = min(least_room_from_empty, from_empty.room())
    lowest_level_from_full = min(lowest_level_from_full, from_full.level)
  }

  proof extremes_settle_every_start(capacity, 0, steps)
  Summary {
    start_capacity: capacity,
    from_empty,
    from_full,
    least_room_from_empty,
    lowest_level_from_full,
  }
}

pub fn Summary.end_capacity(self) -> Amount {
  claim every steps: [Step] {
    every start in 0..=@start_capacity {
      if @describes(steps) { result == one_by_one(@start_capacity, start, steps).capacity }
    }
  } by {
    summary_matches_steps(self, start, steps)
  }

  @from_empty.capacity
}

// Returns what the run does from this starting level.
pub fn Summary.apply(self, start: Int) -> Outcome fails StartOutOfRange {
  claim terminates
  claim never allocates
  claim if 0 <= start <= @start_capacity {
    succeeds
  } else {
    fails StartOutOfRange(refusal)
      and refusal == StartOutOfRange { start, capacity: @start_capacity }
  }

  claim if succeeds { result.ledger().accounts_for(start) }
  claim every steps: [Step] {
    if succeeds and @describes(steps) {
      result.ledger() == one_by_one(@start_capacity, start, steps)
    }
  } by {
    summary_matches_steps(self, start, steps)
  }

  check_start(start, @start_capacity)
  @outcome_from(start)
}

// Returns how near the run comes to each limit from this starting level.
pub fn Summary.margins(self, start: Int) -> Margins fails StartOutOfRange {
  claim terminates
  claim never allocates
  claim if 0 <= start <= @start_capacity {
    succeeds
  } else {
    fails StartOutOfRange(refusal)
      and refusal == StartOutOfRange { start, capacity: @start_capacity }
  }

  claim every steps: [Step] {
    if succeeds and @describes(steps) { result.gaps() == closest(@start_capacity, start, steps) }
  } by {
    margins_match_steps(self, start, steps)
  }

  check_start(start, @start_capacity)
  @margins_from(start)
}

// Summarizes this run followed by the next, which has to start with this one's end_capacity().
pub fn Summary.then(self, next: Summary) -> Summary fails CapacityMismatch | TotalTooLarge {
  claim terminates
  claim never allocates
  claim if @end_capacity() != next.start_capacity {
    fails CapacityMismatch { ends_with, next_starts_with }
      and ends_with == @end_capacity()
      and next_starts_with == next.start_capacity
  } else {
    succeeds or fails TotalTooLarge
  }

  claim if succeeds {
    result.start_capacity == @start_capacity and result.end_capacity() == next.end_capacity()
  }

  claim every first: [Step] {
    every second: [Step] {
      if @describes(first) and next.describes(second) and @end_capacity() == next.start_capacity {
        if succeeds {
          result.describes(first + second)
        } else {
          overflows(@start_capacity, first + second)
        }
      }
    }
  }

  @check_leads_into(next)
  @join(next)
}

// Summarizes this run followed by more steps, which start with whatever capacity it ends with.
pub fn Summary.then_steps(self, steps: [Step]) -> Summary fails TotalTooLarge {
  claim terminates
  claim never allocates
  claim if succeeds { result.start_capacity == @start_capacity }
  claim every first: [Step] {
    if @describes(first) {
      if succeeds {
        result.describes(first + steps)
      } else {
        overflows(@start_capacity, first + steps)
      }
    }
  }

  @join(summarize(@end_capacity(), steps))
}

// Summarizes this run made `times` times over, in constant time. To run twice, it has to
// end with the capacity that it starts with. For one that doesn't, use summarize_repeated.
pub fn Summary.repeat(self, times: Count) -> Summary fails CapacityMismatch | TotalTooLarge {
  claim terminates
  claim never allocates
  spec can_repeat = times <= 1 or @end_capacity() == @start_capacity

  claim if can_repeat {
    succeeds or fails TotalTooLarge
  } else {
    fails CapacityMismatch { ends_with, next_starts_with }
      and ends_with == @end_capacity()
      and next_starts_with == @start_capacity
  }

  claim if succeeds { result.start_capacity == @start_capacity }
  claim every steps: [Step] {
    if @describes(steps) and can_repeat {
      if succeeds {
        result.describes(repeated(steps, times))
      } else {
        overflows(@start_capacity, repeated(steps, times))
      }
    }
  }

  if times == 0 { return summarize(@start_capacity, []) }
  if times == 1 { return self }
  @check_leads_into(self)
  proof passes_repeat(self, times)
  @then_passes(self, times - 1)
}

// Summarizes the steps made `times` times over. Each pass starts with the capacity that the one
// before it left.
pub fn summarize_repeated(capacity: Amount, steps: [Step], times: Count) -> Summary
    fails TotalTooLarge {
  claim terminates
  claim never allocates
  claim if succeeds {
    result.start_capacity == capacity and result.describes(repeated(steps, times))
  } else {
    overflows(capacity, repeated(steps, times))
  }

  if times == 0 { return summarize(capacity, []) }
  first_pass = summarize(capacity, steps)
  if times == 1 { return first_pass }

  // Every pass after the first starts and ends with the same capacity.
  later_pass = summarize(first_pass.end_capacity(), steps)
  proof capacity_settles(capacity, first_pass.end_capacity(), steps)
  prove repeated(steps, 2) == steps + steps
  proof repeats_split(steps, 2, times - 2)
  proof overflow_spreads(capacity, steps + steps, repeated(steps, times - 2))
  two_passes = first_pass.join(later_pass)
  proof passes_join(two_passes, later_pass, times - 2, steps + steps, steps)
  two_passes.then_passes(later_pass, times - 2)
}

// The starts from which nothing spills, or none if it spills even from empty.
pub fn Summary.starts_without_spill(self) -> Levels? {
  claim terminates
  claim never allocates
  claim every steps: [Step] {
    every start: Int {
      if @describes(steps) {
        includes(result, start) == never_spills(@start_capacity, start, steps)
      }
    }
  } by {
    summary_matches_steps(self, start, steps)
  }

  if @from_empty.spilled > 0 { return none }
  Levels { lowest: 0, highest: @start_capacity - @avoidable_spill() }
}

// The starts from which nothing runs short, or none if it runs short even from full.
pub fn Summary.starts_without_shortfall(self) -> Levels? {
  claim terminates
  claim never allocates
  claim every steps: [Step] {
    every start: Int {
      if @describes(steps) {
        includes(result, start) == never_runs_short(@start_capacity, start, steps)
      }
    }
  } by {
    summary_matches_steps(self, start, steps)
  }

  if @from_full.shortfall > 0 { return none }
  Levels { lowest: @avoidable_shortfall(), highest: @start_capacity }
}

// The starts from which nothing spills or runs short, or none if there aren't any.
pub fn Summary.safe_starts(self) -> Levels? {
  claim terminates
  claim never allocates
  claim every steps: [Step] {
    every start: Int {
      if @describes(steps) {
        includes(result, start) == is_safe_start(@start_capacity, start, steps)
      }
    }
  }

  // The two ranges always overlap, since no unit of the start both covers a shortfall and spills.
  enough = try @starts_without_shortfall()
  not_too_much = try @starts_without_spill()
  Levels { lowest: enough.lowest, highest: not_too_much.highest }
}

// Whether nothing spills or runs short from this start. One outside the limits is never safe.
pub fn Summary.is_safe(self, start: Int) -> Bool {
  claim terminates
  claim never allocates
  claim every steps: [Step] {
    if @describes(steps) { result == is_safe_start(@start_capacity, start, steps) }
  }

  @safe_starts() is some(starts) and starts.has(start)
}

fn check_start(start: Int, capacity: Amount) fails StartOutOfRange {
  if not (0 <= start <= capacity) { fail StartOutOfRange { start, capacity } }
}

fn Summary.check_leads_into(self, next: Summary) fails CapacityMismatch {
  if @end_capacity() != next.start_capacity {
    fail CapacityMismatch { ends_with: @end_capacity(), next_starts_with: next.start_capacity }
  }
}
