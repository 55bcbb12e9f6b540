// Collapses a run of changes to a battery, a tank or a buffer into one small value.
//
// The level stops at empty and at full, so the changes can't simply be summed. But what a run does
// from empty and what it does from full settle what it does from every start in between, so a
// Summary keeps just those two outcomes.

pub module

part model, proofs/level

must not panic

// A level, a capacity or the size of a change, in whole units.
pub type Amount = Int where it >= 0

// A sum of amounts. It's wide enough for the largest Amount times the largest Int.
pub type Total = i128 where it >= 0

pub type Step =
  | add(Amount)  // What doesn't fit is spilled.
  | withdraw(Amount)  // What isn't there is a shortfall, and isn't owed later.
  | top_up  // Offers just enough to reach full.
  | reset(Amount)  // Offers or removes the difference from this level. What doesn't fit is spilled.
  | set_capacity(Amount)  // What no longer fits is spilled.

// How a run ends from one starting level, and what it moved on the way.
pub data Outcome {
  capacity: Amount,
  level: Amount,
  offered: Total = 0,  // Everything that was put in, whether or not it fitted.
  removed: Total = 0,  // What withdrawals and resets actually took out.
  spilled: Total = 0,
  shortfall: Total = 0,  // What withdrawals asked for and didn't get.
}

// A run of steps, for every starting level from 0 to start_capacity.
pub type Summary {
  pub readonly start_capacity: Amount,
  pub readonly from_empty: Outcome,
  pub readonly from_full: Outcome,
}
  claim are_extremes(@start_capacity, @from_empty.ledger(), @from_full.ledger())

pub data StartOutOfRange { start: Int, capacity: Amount }

pub StartOutOfRange is Shown {
  fn text(self) -> LogLine {
    "a start of {@start} isn't between 0 and the capacity of {@capacity}"
  }
}

// Summarizes the steps, for something that holds `capacity` units before the first of them.
pub fn summarize(capacity: Amount, steps: [Step]) -> Summary {
  claim result.start_capacity == capacity and result.describes(steps)

  var from_empty = Outcome { capacity, level: 0 }
  var from_full = Outcome { capacity, level: capacity }
  for at, step in steps {
    invariant from_empty.ledger() == one_by_one(capacity, 0, steps[..at])
    invariant from_full.ledger() == one_by_one(capacity, capacity, steps[..at])

    // No list is long enough to overflow a Total.
    invariant from_empty.ledger().largest_total() <= at * Int.max_value()
    invariant from_full.ledger().largest_total() <= at * Int.max_value()

    from_empty.advance(step)
    from_full.advance(step)
  }

  proof extremes_settle_every_start(capacity, 0, steps)
  Summary { start_capacity: capacity, from_empty, from_full }
}

// Returns what the run does from this starting level.
pub fn Summary.apply(self, start: Int) -> Outcome fails StartOutOfRange {
  claim succeeds == (0 <= start <= @start_capacity)
  claim if succeeds { result.ledger().accounts_for(start) }
  claim if succeeds {
    every steps: [Step] {
      if @describes(steps) { result.ledger() == one_by_one(@start_capacity, start, steps) }
    }
  }

  if not (0 <= start <= @start_capacity) {
    fail StartOutOfRange { start, capacity: @start_capacity }
  }

  prove every steps: [Step] {
    if @describes(steps) {
      @ledger_from(start) == one_by_one(@start_capacity, start, steps)
    }
  } by {
    extremes_settle_every_start(@start_capacity, start, steps)
  }

  @outcome_from(start)
}

// Compared with starting empty, each unit of the start has one fate. From the bottom up, the units
// cover a shortfall, replace part of an offer, last to the end, are removed by a reset, or spill.
// The differences between the two stored outcomes say how many units have each fate.
fn Summary.outcome_from(self, start: Amount) -> Outcome {
  proved require start <= @start_capacity

  claim result.ledger() == @ledger_from(start)

  covering = min(start, Int(@from_empty.shortfall - @from_full.shortfall))
  replacing = min(start - covering, Int(@from_empty.offered - @from_full.offered))
  lasting = min(start - covering - replacing, @from_full.level - @from_empty.level)
  spilling = max(0, Int(@from_full.spilled - @from_empty.spilled) - (@start_capacity - start))
  drained = start - covering - replacing - lasting - spilling
  Outcome {
    capacity: @from_empty.capacity,
    level: @from_empty.level + lasting,
    offered: @from_empty.offered - replacing,
    removed: @from_empty.removed + covering + drained,
    spilled: @from_empty.spilled + spilling,
    shortfall: @from_empty.shortfall - covering,
  }
}

fn Outcome.advance(edit self, step: Step) {
  proved require @level <= @capacity
  proved require @ledger().largest_total() <= i128.max_value() - Int.max_value()

  claim @ledger() == (old self).ledger().after(step)

  match step {
    :add(amount) => @offer(amount)
    :withdraw(amount) => @request(amount)
    :top_up => @offer(@capacity - @level)
    :reset(target) => if target >= @level {
      @offer(target - @level)
    } else {
      @request(@level - target)
    }
    :set_capacity(capacity) => {
      kept = min(@level, capacity)
      @spilled += @level - kept
      @level = kept
      @capacity = capacity
    }
  }
}

inline fn Outcome.offer(edit self, amount: Amount) {
  accepted = min(amount, @capacity - @level)
  @level += accepted
  @offered += amount
  @spilled += amount - accepted
}

inline fn Outcome.request(edit self, amount: Amount) {
  delivered = min(amount, @level)
  @level -= delivered
  @removed += delivered
  @shortfall += amount - delivered
}
