const largest = Int.max_value()

test "no steps change nothing" {
  summary = summarize(10, [])
  expect summary.from_empty == Outcome { capacity: 10, level: 0 }
  expect summary.from_full == Outcome { capacity: 10, level: 10 }
}

test "the order of steps matters" {
  expect summarize(10, [:add(12), :withdraw(4)]).from_empty
    == Outcome { capacity: 10, level: 6, offered: 12, removed: 4, spilled: 2 }
  expect summarize(10, [:withdraw(4), :add(12)]).from_empty
    == Outcome { capacity: 10, level: 10, offered: 12, spilled: 2, shortfall: 4 }
}

test "a top-up offers only what's missing" {
  summary = summarize(10, [:withdraw(3), :top_up])
  expect summary.from_empty == Outcome { capacity: 10, level: 10, offered: 10, shortfall: 3 }
  expect summary.from_full == Outcome { capacity: 10, level: 10, offered: 3, removed: 3 }
}

test "a reset offers or removes the difference" {
  summary = summarize(10, [:reset(4)])
  expect summary.from_empty == Outcome { capacity: 10, level: 4, offered: 4 }
  expect summary.from_full == Outcome { capacity: 10, level: 4, removed: 6 }
}

test "a reset above the capacity spills the excess" {
  expect summarize(10, [:reset(13)]).from_full
    == Outcome { capacity: 10, level: 10, offered: 3, spilled: 3 }
}

test "a smaller capacity spills, and a larger one doesn't bring that back" {
  expect summarize(10, [:set_capacity(4), :set_capacity(20)]).from_full
    == Outcome { capacity: 20, level: 4, spilled: 6 }
}

test "totals may be larger than an Int" {
  expect summarize(0, [:add(largest), :add(largest)]).from_empty.spilled == i128(largest) * 2
}

test "a start between the limits can both run short and spill" {
  expect summarize(10, [:withdraw(6), :add(13)]).apply(4)
    == Outcome { capacity: 10, level: 10, offered: 13, removed: 4, spilled: 3, shortfall: 2 }
}

test "a start outside the limits is refused" {
  summary = summarize(10, [:set_capacity(20)])
  expect summary.apply(11) fails StartOutOfRange { start: 11, capacity: 10 }
  expect summary.apply(-1) fails StartOutOfRange { start: -1, capacity: 10 }
  expect "{StartOutOfRange { start: 11, capacity: 10 }}"
    == "a start of 11 isn't between 0 and the capacity of 10"
}

test "runs join across a change of capacity" {
  whole = summarize(10, [:add(3), :set_capacity(6), :top_up])
  first = summarize(10, [:add(3), :set_capacity(6)])
  expect first.then(summarize(6, [:top_up])) == whole
  expect first.then_steps([:top_up]) == whole
}

test "a run that was summarized for another capacity is refused" {
  mismatch = CapacityMismatch { ends_with: 6, next_starts_with: 10 }
  expect summarize(10, [:set_capacity(6)]).then(summarize(10, [:top_up])) fails CapacityMismatch {
    ends_with: 6,
    next_starts_with: 10,
  }

  expect "{mismatch}" == "a run ends with a capacity of 6, but the next starts with 10"
}

test "grouping makes no difference" (
  capacity: Amount,
  a: List<Step>,
  b: List<Step>,
  c: List<Step>,
) {
  first = summarize(capacity, a)
  second = summarize(first.end_capacity(), b)
  third = summarize(second.end_capacity(), c)
  whole = summarize(capacity, a + b + c)
  expect first.then(second).then(third) == whole
  expect first.then(second.then(third)) == whole
}
