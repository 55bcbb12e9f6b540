// What the steps mean when they're applied one by one. The package's claims are written in these
// terms. Nothing here is compiled, and its numbers have no limit.
part of level

// An Outcome whose totals can be any size.
pub spec data Ledger {
  capacity: Int,
  level: Int,
  offered: Int,
  removed: Int,
  spilled: Int,
  shortfall: Int,
}

pub spec fn one_by_one(capacity: Int, start: Int, steps: [Step]) -> Ledger {
  claim if 0 <= start <= capacity { result.accounts_for(start) }

  last = steps.last()
    else return Ledger { capacity, level: start, offered: 0, removed: 0, spilled: 0, shortfall: 0 }

  one_by_one(capacity, start, steps[..steps.size - 1]).after(last)
}

// A step aims for some level, and the limits cut off what lies beyond them.
pub spec fn Ledger.after(self, step: Step) -> Ledger {
  capacity = if step is :set_capacity(changed) { changed } else { @capacity }
  aim = match step {
    :add(amount) => @level + amount
    :withdraw(amount) => @level - amount
    :top_up => capacity
    :reset(target) => target
    :set_capacity(_) => @level
  }

  Ledger {
    capacity,
    level: min(max(aim, 0), capacity),
    offered: @offered + max(aim - @level, 0),
    removed: @removed + max(@level - max(aim, 0), 0),
    spilled: @spilled + max(aim - capacity, 0),
    shortfall: @shortfall + max(-aim, 0),
  }
}

// The level is within its limits, no total is negative, and no unit has appeared or vanished.
pub spec fn Ledger.accounts_for(self, start: Int) -> Bool {
  0 <= @level <= @capacity
    and @offered >= 0
    and @removed >= 0
    and @spilled >= 0
    and @shortfall >= 0
    and start + @offered - @removed - @spilled == @level
}

pub spec fn Ledger.largest_total(self) -> Int {
  max(max(@offered, @removed), max(@spilled, @shortfall))
}

pub spec fn Outcome.ledger(self) -> Ledger {
  Ledger {
    capacity: @capacity,
    level: @level,
    offered: @offered,
    removed: @removed,
    spilled: @spilled,
    shortfall: @shortfall,
  }
}

// Margins whose numbers can be any size.
pub spec data Gaps { lowest_level: Int, least_room: Int }

// The margins that applying the steps one by one shows, at the start and after each of them.
pub spec fn closest(capacity: Int, start: Int, steps: [Step]) -> Gaps {
  now = one_by_one(capacity, start, steps).gaps()
  if steps.is_empty() { now } else { closest(capacity, start, steps[..steps.size - 1]).least(now) }
}

pub spec fn Ledger.gaps(self) -> Gaps {
  Gaps { lowest_level: @level, least_room: @capacity - @level }
}

pub spec fn Margins.gaps(self) -> Gaps {
  Gaps { lowest_level: @lowest_level, least_room: @least_room }
}

pub spec fn Gaps.least(self, other: Gaps) -> Gaps {
  Gaps {
    lowest_level: min(@lowest_level, other.lowest_level),
    least_room: min(@least_room, other.least_room),
  }
}

// Whether this is a summary of those steps.
pub spec fn Summary.describes(self, steps: [Step]) -> Bool {
  @from_empty.ledger() == one_by_one(@start_capacity, 0, steps)
    and @from_full.ledger() == one_by_one(@start_capacity, @start_capacity, steps)
    and @least_room_from_empty == closest(@start_capacity, 0, steps).least_room
    and @lowest_level_from_full == closest(@start_capacity, @start_capacity, steps).lowest_level
}

// Whether the steps take some total past what a Total holds. Each total is largest either from
// empty or from full.
pub spec fn overflows(capacity: Int, steps: [Step]) -> Bool {
  one_by_one(capacity, 0, steps).largest_total() > i128.max_value()
    or one_by_one(capacity, capacity, steps).largest_total() > i128.max_value()
}

// So `overflows` leaves out no start.
pub proof fn limits_have_the_largest_totals(capacity: Int, start: Int, steps: [Step]) {
  require 0 <= start <= capacity

  claim if one_by_one(capacity, start, steps).largest_total() > i128.max_value() {
    overflows(capacity, steps)
  }

  extremes_settle_every_start(capacity, start, steps)
}

// Nor does it excuse refusing a run that a Summary could hold.
pub proof fn summarized_runs_never_overflow(summary: Summary, steps: [Step]) {
  require summary.describes(steps)

  claim not overflows(summary.start_capacity, steps)
}

// The steps, written out that many times.
pub spec fn repeated(steps: [Step], times: Int) -> [Step] {
  if times <= 0 { [] } else { repeated(steps, times - 1) + steps }
}

pub spec fn never_spills(capacity: Int, start: Int, steps: [Step]) -> Bool {
  0 <= start <= capacity and one_by_one(capacity, start, steps).spilled == 0
}

pub spec fn never_runs_short(capacity: Int, start: Int, steps: [Step]) -> Bool {
  0 <= start <= capacity and one_by_one(capacity, start, steps).shortfall == 0
}

pub spec fn is_safe_start(capacity: Int, start: Int, steps: [Step]) -> Bool {
  never_spills(capacity, start, steps) and never_runs_short(capacity, start, steps)
}

pub spec fn includes(levels: Levels?, level: Int) -> Bool {
  levels is some(range) and range.lowest <= level <= range.highest
}

pub spec fn holds(capacity: Int, start: Int, steps: [Step], reserve: Int, headroom: Int) -> Bool {
  is_safe_start(capacity, start, steps)
    and closest(capacity, start, steps).lowest_level >= reserve
    and closest(capacity, start, steps).least_room >= headroom
}

pub spec fn Endurance.is_at_least(self, count: Int) -> Bool {
  match self {
    :passes(passes) => passes >= count
    :forever => true
  }
}

// Whether `times` passes of the steps hold up to this breach, and no further.
pub spec fn Breach.is_first(
  self,
  capacity: Int,
  start: Int,
  steps: [Step],
  times: Int,
  reserve: Int,
  headroom: Int,
) -> Bool {
  if @pass == 0 {
    @step == 0
      and not holds(capacity, start, [], reserve, headroom)
      and @reports(one_by_one(capacity, start, []))
  } else {
    @pass <= times
      and @is_first_after(capacity, start, repeated(steps, @pass - 1), steps, reserve, headroom)
  }
}

// The same, for a breach in the pass that follows the earlier steps.
pub spec fn Breach.is_first_after(
  self,
  capacity: Int,
  start: Int,
  earlier: [Step],
  steps: [Step],
  reserve: Int,
  headroom: Int,
) -> Bool {
  1 <= @step <= steps.size
    and holds(capacity, start, earlier + steps[..@step - 1], reserve, headroom)
    and not holds(capacity, start, earlier + steps[..@step], reserve, headroom)
    and @reports(one_by_one(capacity, start, earlier + steps[..@step]))
}

// Nothing spills or runs short while a run holds, so those two totals are the last step's own.
pub spec fn Breach.reports(self, ledger: Ledger) -> Bool {
  @level == ledger.level
    and @capacity == ledger.capacity
    and @spilled == ledger.spilled
    and @shortfall == ledger.shortfall
}

// The level that a percent stands for. It's less than half a unit below the exact share, or at most
// half a unit above.
pub spec fn share(capacity: Int, percent: Int) -> Int {
  claim -50 < result * 100 - capacity * percent <= 50

  (capacity * percent + 50).floor_div(100)
}

// Whether this percent is less than a half below the level's exact one, or at most a half above.
pub spec fn is_nearest_percent(capacity: Int, level: Int, percent: Int) -> Bool {
  -capacity < 2 * (capacity * percent - level * 100) <= capacity
}

pub spec fn includes_percent(percents: Percents?, percent: Int) -> Bool {
  percents is some(range) and range.lowest <= percent <= range.highest
}

// Whether this percent is in the range, or stands for the same start as one of its ends.
pub spec fn Percents.covers(self, capacity: Int, percent: Int) -> Bool {
  includes_percent(self, percent)
    or share(capacity, percent) == share(capacity, @lowest)
    or share(capacity, percent) == share(capacity, @highest)
}

// Whether each end is the nearest percent to that end of the starts, or else the next one in from a
// nearest percent that stands for none of them.
pub spec fn Percents.rounds(self, capacity: Int, starts: Levels) -> Bool {
  every nearest in 0..=100 {
    inward = if includes(starts, share(capacity, nearest)) { 0 } else { 1 }
    (if is_nearest_percent(capacity, starts.lowest, nearest) { @lowest == nearest + inward })
      and (if is_nearest_percent(capacity, starts.highest, nearest) {
        @highest == nearest - inward
      })
  }
}
