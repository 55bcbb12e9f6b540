import ./tests/helpers { day_steps, is_among, largest, written_out }

test "no steps change nothing" {
  summary = summarize(10, [])
  expect summary.from_empty == Outcome { capacity: 10, level: 0 }
  expect summary.from_full == Outcome { capacity: 10, level: 10 }
}

test "the order of steps matters" {
  expect summarize(10, [:add(12), :withdraw(4)]).from_empty
    == Outcome { capacity: 10, level: 6, offered: 12, removed: 4, spilled: 2 }
  expect summarize(10, [:withdraw(4), :add(12)]).from_empty
    == Outcome { capacity: 10, level: 10, offered: 12, spilled: 2, shortfall: 4 }
}

test "a top-up offers only what's missing" {
  summary = summarize(10, [:withdraw(3), :top_up])
  expect summary.from_empty == Outcome { capacity: 10, level: 10, offered: 10, shortfall: 3 }
  expect summary.from_full == Outcome { capacity: 10, level: 10, offered: 3, removed: 3 }
}

test "a reset offers or removes the difference" {
  summary = summarize(10, [:reset(4)])
  expect summary.from_empty == Outcome { capacity: 10, level: 4, offered: 4 }
  expect summary.from_full == Outcome { capacity: 10, level: 4, removed: 6 }
}

test "a reset above the capacity spills the excess" {
  expect summarize(10, [:reset(13)]).from_full
    == Outcome { capacity: 10, level: 10, offered: 3, spilled: 3 }
}

test "a smaller capacity spills, and a larger one doesn't bring that back" {
  expect summarize(10, [:set_capacity(4), :set_capacity(20)]).from_full
    == Outcome { capacity: 20, level: 4, spilled: 6 }
}

test "totals may be larger than an Int" {
  expect summarize(0, [:add(largest), :add(largest)]).from_empty.spilled == i128(largest) * 2
}

test "a start between the limits can both run short and spill" {
  expect summarize(10, [:withdraw(6), :add(13)]).apply(4)
    == Outcome { capacity: 10, level: 10, offered: 13, removed: 4, spilled: 3, shortfall: 2 }
}

test "a start outside the limits is refused" {
  summary = summarize(10, [:set_capacity(20)])
  expect summary.apply(11) fails StartOutOfRange { start: 11, capacity: 10 }
  expect summary.apply(-1) fails StartOutOfRange { start: -1, capacity: 10 }
  expect "{StartOutOfRange { start: 11, capacity: 10 }}"
    == "a start of 11 isn't between 0 and the capacity of 10"
}

test "runs join across a change of capacity" {
  whole = summarize(10, [:add(3), :set_capacity(6), :top_up])
  first = summarize(10, [:add(3), :set_capacity(6)])
  expect first.then(summarize(6, [:top_up])) == whole
  expect first.then_steps([:top_up]) == whole
}

test "a run that was summarized for another capacity is refused" {
  mismatch = CapacityMismatch { ends_with: 6, next_starts_with: 10 }
  expect summarize(10, [:set_capacity(6)]).then(summarize(10, [:top_up])) fails CapacityMismatch {
    ends_with: 6,
    next_starts_with: 10,
  }

  expect "{mismatch}" == "a run ends with a capacity of 6, but the next starts with 10"
}

test "a larger capacity is refused too, even by a run of no steps" {
  growing = summarize(10, [:set_capacity(20)])
  expect growing.then(summarize(10, [])) fails CapacityMismatch {
    ends_with: 20,
    next_starts_with: 10,
  }

  expect growing.repeat(2) fails CapacityMismatch { ends_with: 20, next_starts_with: 10 }
}

test "grouping makes no difference" (
  capacity: Amount,
  a: List<Step>,
  b: List<Step>,
  c: List<Step>,
) {
  first = summarize(capacity, a)
  second = summarize(first.end_capacity(), b)
  third = summarize(second.end_capacity(), c)
  whole = summarize(capacity, a + b + c)
  expect first.then(second).then(third) == whole
  expect first.then(second.then(third)) == whole
}

test "runs are equal if they do the same, and totals count as well as levels" {
  expect summarize(10, [:add(3), :add(4)]) == summarize(10, [:add(7)])
  expect summarize(10, [:top_up]) == summarize(10, [:reset(10)])
  expect summarize(10, [:add(10)]) != summarize(10, [:top_up])
  expect summarize(10, [:withdraw(10)]) != summarize(10, [:reset(0)])
  expect summarize(10, [:set_capacity(0)]) != summarize(9, [:set_capacity(0)])
}

test "repeating no times is an empty run, and once is the run itself" {
  summary = summarize(10, [:add(3), :set_capacity(6)])
  expect summary.repeat(0) == summarize(10, [])
  expect summary.repeat(1) == summary
}

test "a slow gain fills the tank and then spills" {
  expect summarize(1000, [:add(3), :withdraw(2)]).repeat(1_000_000_000_000).apply(0) == Outcome {
    capacity: 1000,
    level: 998,
    offered: 3_000_000_000_000,
    removed: 2_000_000_000_000,
    spilled: 1_000_000_000_000 - 998,
  }
}

test "a slow loss empties the tank and then runs short" {
  expect summarize(1000, [:withdraw(3), :add(2)]).repeat(1_000_000_000_000).apply(500) == Outcome {
    capacity: 1000,
    level: 2,
    offered: 2_000_000_000_000,
    removed: 2_000_000_000_000 + 498,
    shortfall: 1_000_000_000_000 - 498,
  }
}

test "a run that ends with another capacity is repeated from its steps" {
  steps: List<Step> = [:top_up, :set_capacity(6), :withdraw(1)]
  expect summarize(10, steps).repeat(2) fails CapacityMismatch {
    ends_with: 6,
    next_starts_with: 10,
  }

  expect summarize_repeated(10, steps, 3).apply(0)
    == Outcome { capacity: 6, level: 5, offered: 12, removed: 3, spilled: 4 }
}

test "a summary that ends with another capacity doesn't settle what a second pass does" {
  to_full: List<Step> = [:top_up, :set_capacity(6)]
  to_ten: List<Step> = [:reset(10), :set_capacity(6)]
  expect summarize(10, to_full) == summarize(10, to_ten)
  expect summarize_repeated(10, to_full, 2).apply(0).spilled == 4
  expect summarize_repeated(10, to_ten, 2).apply(0).spilled == 8
}

test "a second summary, for the capacity that a run ends with, can repeat it" (
  capacity: Amount,
  steps: List<Step>,
  more_passes: u32,
) {
  first = summarize(capacity, steps)
  later = summarize(first.end_capacity(), steps)
  expect first.then(later.repeat(more_passes))
    == summarize_repeated(capacity, steps, Int(more_passes) + 1)
}

test "the largest total is exact, and one unit more is refused" {
  (huge, four, one) = each(
    (Step.add(largest), Step.add(4), Step.add(1)),
    (Step.withdraw(largest), Step.withdraw(4), Step.withdraw(1)),
  )

  // 2 * largest^2 + 4 * largest + 1 is 2^127 - 1.
  most = summarize(0, [huge]).repeat(largest).repeat(2)
  brim = most.then(summarize(0, [four]).repeat(largest)).then_steps([one])
  outcome = brim.apply(0)
  expect max(outcome.spilled, outcome.shortfall) == i128.max_value()
  expect brim.then_steps([one]) fails TotalTooLarge {}
  expect brim.then(summarize(0, [one])) fails TotalTooLarge {}
  expect most.repeat(2) fails TotalTooLarge {}
  expect summarize_repeated(0, [huge, huge, huge], largest) fails TotalTooLarge {}
  expect "{TotalTooLarge {}}" == "a total would be more than 2^127 - 1 units"
}

test "a grouping is refused if a part of it is too large from one of its own starts" {
  most = summarize(largest, [:withdraw(largest)]).repeat(largest).repeat(2)
  more = summarize(largest, [:withdraw(largest)]).repeat(4)
  last = summarize(largest, [:withdraw(2)])
  expect most.then(more).then(last) fails TotalTooLarge {}
  expect summarize(largest, [:top_up]).then(most).then(more).then(last).apply(0) == Outcome {
    capacity: largest,
    level: 0,
    offered: largest,
    removed: largest,
    shortfall: 170_141_183_460_469_231_722_463_931_679_029_329_921,
  }
}

// This calls the helper, since a repeat would first be refused for what's offered.
test "what further passes remove is exact up to the largest total, and then refused" {
  // A pass withdraws 2^65 units and puts back all but one, so these passes ask for 2^127.
  swing = 1 << 61
  count = 1 << 62
  swings = summarize(largest, [:withdraw(swing), :add(swing)]).repeat(15)
  pass = swings.then_steps([:withdraw(swing), :add(swing - 1)])

  enough = pass.from_empty.level + count
  one_short = pass.cycle_from(enough - 1, count)
  expect one_short.removed == i128.max_value() and one_short.shortfall == 1
  expect pass.cycle_from(enough, count) fails TotalTooLarge {}
}

test "repeats add up" (capacity: Amount, steps: List<Step>, a: u32, b: u32) {
  pass = summarize(capacity, steps).then_steps([:set_capacity(capacity)])
  expect pass.repeat(a).then(pass.repeat(b)) == pass.repeat(Int(a) + b)
}

test "a range has both of its ends, and nothing beyond them" {
  for lowest in 0..=20 {
    for highest in lowest..=20 {
      range = Levels { lowest, highest }
      for level in -1..=21 { expect range.has(level) == is_among(range, level) }
    }
  }
}

test "the safe starts leave both enough and enough room" {
  summary = summarize(10, [:withdraw(3), :add(7)])
  expect summary.starts_without_shortfall() == Levels { lowest: 3, highest: 10 }
  expect summary.starts_without_spill() == Levels { lowest: 0, highest: 6 }
  expect summary.safe_starts() == Levels { lowest: 3, highest: 6 }
}

test "touching empty and full is safe" {
  expect summarize(10, [:withdraw(3), :add(10)]).safe_starts() == Levels { lowest: 3, highest: 3 }
}

test "a swing that's wider than the tank has no safe start" {
  summary = summarize(10, [:withdraw(3), :add(11)])
  expect summary.starts_without_shortfall() == Levels { lowest: 3, highest: 10 }
  expect summary.starts_without_spill() is none
  expect summary.safe_starts() is none
}

test "the safe starts narrow as a loss is repeated" {
  day = summarize(1000, [:add(2), :withdraw(3)])
  expect day.repeat(998).safe_starts() == Levels { lowest: 998, highest: 998 }
  expect day.repeat(999).safe_starts() is none
}

test "a start outside the limits isn't safe" {
  expect not summarize(10, []).is_safe(each(-1, 11, largest, Int.min_value()))
}

test "the margins of a day" {
  expect summarize(100, day_steps).margins(60) == Margins { lowest_level: 30, least_room: 20 }
}

test "a week has the same margins whether it's written out, repeated or joined" {
  day = summarize(100, day_steps)
  week = each(
    summarize(100, written_out(day_steps, 7)),
    summarize_repeated(100, day_steps, 7),
    day.repeat(7),
    day.repeat(3).then(day.repeat(4)),
  )

  expect week.margins(70) == Margins { lowest_level: 10, least_room: 10 }
  expect week.margins(40) == Margins { lowest_level: 0, least_room: 40 }
  expect week.margins(101) fails StartOutOfRange { start: 101, capacity: 100 }
  expect week.margins(-1) fails StartOutOfRange { start: -1, capacity: 100 }
}

test "the margins count the start, and the level after every kind of step" {
  expect summarize(10, []).margins(3) == Margins { lowest_level: 3, least_room: 7 }
  expect summarize(10, [:top_up, :reset(1), :add(4)]).margins(3)
    == Margins { lowest_level: 1, least_room: 0 }
  expect summarize(10, [:add(8), :withdraw(11), :add(4)]).margins(3)
    == Margins { lowest_level: 0, least_room: 0 }
}

test "room is measured from the capacity then in force" {
  expect summarize(100, [:add(20), :set_capacity(50), :withdraw(10)]).margins(25)
    == Margins { lowest_level: 25, least_room: 5 }
}

test "runs with the same outcomes and different margins aren't equal" {
  deep = summarize(100, [:reset(50), :withdraw(20), :add(20)])
  shallow = summarize(100, [:reset(50), :withdraw(10), :add(10), :withdraw(10), :add(10)])
  for start in 0..=100 { expect deep.apply(start) == shallow.apply(start) }
  expect deep.margins(60).lowest_level == 30 and shallow.margins(60).lowest_level == 40
  expect deep != shallow
}

test "a run can pass through a capacity of 0" {
  run = summarize(10, [:set_capacity(0), :add(3), :top_up, :set_capacity(5), :reset(7)])
  expect run.apply(6) == Outcome { capacity: 5, level: 5, offered: 10, spilled: 11 }
  expect run.margins(6) == Margins { lowest_level: 0, least_room: 0 }
  expect run.starts_without_spill() is none
  expect run.starts_without_shortfall() == Levels { lowest: 0, highest: 10 }
}

test "a long repeat can be followed by a step, and repeated again" {
  filling = summarize(1000, [:add(3), :withdraw(2)]).repeat(1_000_000_000_000_000_000)
  run = filling.then_steps([:withdraw(500)]).repeat(3)
  expect run.apply(100) == Outcome {
    capacity: 1000,
    level: 498,
    offered: 9_000_000_000_000_000_000,
    removed: 6_000_000_000_000_001_500,
    spilled: 2_999_999_999_999_998_102,
  }

  expect run.margins(100) == Margins { lowest_level: 100, least_room: 0 }
  expect run.margins(900) == Margins { lowest_level: 498, least_room: 0 }
}
