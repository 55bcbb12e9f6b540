// Collapses a run of changes to a battery, a tank or a buffer into one small value.
//
// The level stops at empty and at full, so the changes can't simply be summed. But what a run does
// from empty and what it does from full settle what it does from every start in between, so a
// Summary keeps just those two outcomes.

pub module

part model, proofs/level

must not panic

// A level, a capacity or the size of a change, in whole units.
pub type Amount = Int where it >= 0

// A sum of amounts. It's wide enough for the largest Amount times the largest Int.
pub type Total = i128 where it >= 0

pub type Step =
  | add(Amount)  // What doesn't fit is spilled.
  | withdraw(Amount)  // What isn't there is a shortfall, and isn't owed later.
  | top_up  // Offers just enough to reach full.
  | reset(Amount)  // Offers or removes the difference from this level. What doesn't fit is spilled.
  | set_capacity(Amount)  // What no longer fits is spilled.

// How a run ends from one starting level, and what it moved on the way.
pub data Outcome {
  capacity: Amount,
  level: Amount,
  offered: Total = 0,  // Everything that was put in, whether or not it fitted.
  removed: Total = 0,  // What withdrawals and resets actually took out.
  spilled: Total = 0,
  shortfall: Total = 0,  // What withdrawals asked for and didn't get.
}

// A run of steps, for every starting level from 0 to start_capacity.
pub type Summary {
  pub readonly start_capacity: Amount,
  pub readonly from_empty: Outcome,
  pub readonly from_full: Outcome,
}
  claim are_extremes(@start_capacity, @from_empty.ledger(), @from_full.ledger())

pub data StartOutOfRange { start: Int, capacity: Amount }

pub StartOutOfRange is Shown {
  fn text(self) -> LogLine {
    "a start of {@start} isn't between 0 and the capacity of {@capacity}"
  }
}

// One run ends with a capacity that the next wasn't summarized for.
pub data CapacityMismatch { ends_with: Amount, next_starts_with: Amount }

pub CapacityMismatch is Shown {
  fn text(self) -> LogLine {
    "a run ends with a capacity of {@ends_with}, but the next starts with {@next_starts_with}"
  }
}

// From some start, a total wouldn't fit in a Total.
pub data TotalTooLarge {}

pub TotalTooLarge is Shown {
  fn text(self) -> LogLine { "a total would be more than 2^127 - 1 units" }
}

// Summarizes the steps, for something that holds `capacity` units before the first of them.
pub fn summarize(capacity: Amount, steps: [Step]) -> Summary {
  claim result.start_capacity == capacity and result.describes(steps)

  var from_empty = Outcome { capacity, level: 0 }
  var from_full = Outcome { capacity, level: capacity }
  for at, step in steps {
    invariant from_empty.ledger() == one_by_one(capacity, 0, steps[..at])
    invariant from_full.ledger() == one_by_one(capacity, capacity, steps[..at])

    // No list is long enough to overflow a Total.
    invariant from_empty.ledger().largest_total() <= at * Int.max_value()
    invariant from_full.ledger().largest_total() <= at * Int.max_value()

    from_empty.advance(step)
    from_full.advance(step)
  }

  proof extremes_settle_every_start(capacity, 0, steps)
  Summary { start_capacity: capacity, from_empty, from_full }
}

pub fn Summary.end_capacity(self) -> Amount { @from_empty.capacity }

// Returns what the run does from this starting level.
pub fn Summary.apply(self, start: Int) -> Outcome fails StartOutOfRange {
  claim succeeds == (0 <= start <= @start_capacity)
  claim if succeeds { result.ledger().accounts_for(start) }
  claim if succeeds {
    every steps: [Step] {
      if @describes(steps) { result.ledger() == one_by_one(@start_capacity, start, steps) }
    }
  }

  if not (0 <= start <= @start_capacity) {
    fail StartOutOfRange { start, capacity: @start_capacity }
  }

  prove every steps: [Step] {
    if @describes(steps) {
      @ledger_from(start) == one_by_one(@start_capacity, start, steps)
    }
  } by {
    extremes_settle_every_start(@start_capacity, start, steps)
  }

  @outcome_from(start)
}

// Summarizes this run followed by the next, which has to start with this one's end_capacity().
pub fn Summary.then(self, next: Summary) -> Summary fails CapacityMismatch | TotalTooLarge {
  claim if @end_capacity() != next.start_capacity {
    fails CapacityMismatch
  } else {
    succeeds or fails TotalTooLarge
  }

  claim if succeeds {
    result.start_capacity == @start_capacity and result.end_capacity() == next.end_capacity()
  }

  claim every first: [Step] {
    every second: [Step] {
      if @describes(first) and next.describes(second) and @end_capacity() == next.start_capacity {
        if succeeds {
          result.describes(first + second)
        } else {
          overflows(@start_capacity, first + second)
        }
      }
    }
  }

  if @end_capacity() != next.start_capacity {
    fail CapacityMismatch { ends_with: @end_capacity(), next_starts_with: next.start_capacity }
  }

  @join(next)
}

// Summarizes this run followed by more steps, which start with whatever capacity it ends with.
pub fn Summary.then_steps(self, steps: [Step]) -> Summary fails TotalTooLarge {
  claim if succeeds { result.start_capacity == @start_capacity }
  claim every first: [Step] {
    if @describes(first) {
      if succeeds {
        result.describes(first + steps)
      } else {
        overflows(@start_capacity, first + steps)
      }
    }
  }

  @join(summarize(@end_capacity(), steps))
}

fn Summary.join(self, next: Summary) -> Summary fails TotalTooLarge {
  proved require @end_capacity() == next.start_capacity

  claim if succeeds {
    result.start_capacity == @start_capacity and result.end_capacity() == next.end_capacity()
  }

  claim every first: [Step] {
    every second: [Step] {
      if @describes(first) and next.describes(second) {
        if succeeds {
          result.describes(first + second)
        } else {
          overflows(@start_capacity, first + second)
        }
      }
    }
  } by {
    summaries_join(self, next, first, second)
  }

  proof join_keeps_extremes(self, next)
  Summary {
    start_capacity: @start_capacity,
    from_empty: @from_empty.then(next),
    from_full: @from_full.then(next),
  }
}

// Carries this outcome on through another run.
fn Outcome.then(self, next: Summary) -> Outcome fails TotalTooLarge {
  proved require @level <= next.start_capacity

  spec exact = @ledger().through(next)

  claim if succeeds { result.ledger() == exact } else { exact.largest_total() > i128.max_value() }

  later = next.outcome_from(@level)
  Outcome {
    ..later,
    offered: add_totals(@offered, later.offered),
    removed: add_totals(@removed, later.removed),
    spilled: add_totals(@spilled, later.spilled),
    shortfall: add_totals(@shortfall, later.shortfall),
  }
}

fn add_totals(a: Total, b: Total) -> Total fails TotalTooLarge {
  a.checked_add(b) else fail TotalTooLarge {}
}

// Compared with starting empty, each unit of the start has one fate. From the bottom up, the units
// cover a shortfall, replace part of an offer, last to the end, are removed by a reset, or spill.
// The differences between the two stored outcomes say how many units have each fate.
fn Summary.outcome_from(self, start: Amount) -> Outcome {
  proved require start <= @start_capacity

  claim result.ledger() == @ledger_from(start)

  covering = min(start, Int(@from_empty.shortfall - @from_full.shortfall))
  replacing = min(start - covering, Int(@from_empty.offered - @from_full.offered))
  lasting = min(start - covering - replacing, @from_full.level - @from_empty.level)
  spilling = max(0, Int(@from_full.spilled - @from_empty.spilled) - (@start_capacity - start))
  drained = start - covering - replacing - lasting - spilling
  Outcome {
    capacity: @from_empty.capacity,
    level: @from_empty.level + lasting,
    offered: @from_empty.offered - replacing,
    removed: @from_empty.removed + covering + drained,
    spilled: @from_empty.spilled + spilling,
    shortfall: @from_empty.shortfall - covering,
  }
}

fn Outcome.advance(edit self, step: Step) {
  proved require @level <= @capacity
  proved require @ledger().largest_total() <= i128.max_value() - Int.max_value()

  claim @ledger() == (old self).ledger().after(step)

  match step {
    :add(amount) => @offer(amount)
    :withdraw(amount) => @request(amount)
    :top_up => @offer(@capacity - @level)
    :reset(target) => if target >= @level {
      @offer(target - @level)
    } else {
      @request(@level - target)
    }
    :set_capacity(capacity) => {
      kept = min(@level, capacity)
      @spilled += @level - kept
      @level = kept
      @capacity = capacity
    }
  }
}

inline fn Outcome.offer(edit self, amount: Amount) {
  accepted = min(amount, @capacity - @level)
  @level += accepted
  @offered += amount
  @spilled += amount - accepted
}

inline fn Outcome.request(edit self, amount: Amount) {
  delivered = min(amount, @level)
  @level -= delivered
  @removed += delivered
  @shortfall += amount - delivered
}
