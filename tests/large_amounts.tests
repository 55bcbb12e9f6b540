// Compares the package with a tank that moves whole amounts, and so can take amounts and counts of
// any size. It follows one start at a time, and its totals have no limit.
import big { Integer }
import level { Amount, Count, Margins, Outcome, Step, Summary, TotalTooLarge }
import level { first_breach, summarize, summarize_repeated }
import ./helpers { Depth, ShortRun, as_steps, is_among, largest, written_out }
import ./unit_tank { unit_by_unit }

fn pour(edit tank: Outcome, amount: Amount) {
  room = tank.capacity - tank.level
  tank.offered += amount
  if amount <= room {
    tank.level += amount
  } else {
    tank.spilled += amount - room
    tank.level = tank.capacity
  }
}

fn draw(edit tank: Outcome, amount: Amount) {
  if amount <= tank.level {
    tank.removed += amount
    tank.level -= amount
  } else {
    tank.removed += tank.level
    tank.shortfall += amount - tank.level
    tank.level = 0
  }
}

fn one_pass(capacity: Amount, start: Amount, steps: [Step]) -> Outcome {
  var tank = Outcome { capacity, level: start }
  for step in steps {
    match step {
      :add(amount) => pour(edit tank, amount)
      :withdraw(amount) => draw(edit tank, amount)
      :top_up => pour(edit tank, tank.capacity - tank.level)
      :reset(target) if target < tank.level => draw(edit tank, tank.level - target)
      :reset(target) => pour(edit tank, target - tank.level)
      :set_capacity(changed) => {
        tank.capacity = changed
        if tank.level > changed {
          tank.spilled += tank.level - changed
          tank.level = changed
        }
      }
    }
  }

  tank
}

fn totals(tank: Outcome) -> [i128; 4] { [tank.offered, tank.removed, tank.spilled, tank.shortfall] }

// Whether `count` passes in a row all move the same totals. Each total only rises or only falls
// with the start, so it's enough to try the first pass and the last.
fn are_alike(capacity: Amount, start: Amount, steps: [Step], count: Count) -> Bool {
  first = one_pass(capacity, start, steps)
  last_start = start + i128(first.level - start) * (count - 1)
  first.capacity == capacity
    and 0 <= last_start <= capacity
    and totals(one_pass(capacity, Int(last_start), steps)) == totals(first)
}

// Some number of passes, from 1 to `most`, that are all alike.
fn count_alike(capacity: Amount, start: Amount, steps: [Step], most: Count) -> Count {
  var count = most
  while count > 1 and not are_alike(capacity, start, steps, count) { count /= 2 }
  count
}

// Makes the steps `times` times, and returns none if a total ends up too large for an Outcome.
fn many_passes(start_capacity: Amount, start: Amount, steps: [Step], times: Count) -> Outcome? {
  var capacity = start_capacity, level = start, left = times
  var sums = List.filled(4, Integer.from_int(0))
  while left > 0 {
    count = count_alike(capacity, level, steps, left)
    pass = one_pass(capacity, level, steps)
    for at, total in totals(pass) {
      sums[at] = sums[at].add(Integer.from_i128(total).mul_int(count))
    }

    level += (pass.level - level) * count
    capacity = pass.capacity
    left -= count
  }

  Outcome {
    capacity,
    level,
    offered: try sums[0].to_i128(),
    removed: try sums[1].to_i128(),
    spilled: try sums[2].to_i128(),
    shortfall: try sums[3].to_i128(),
  }
}

// Narrows the margins to take in the tank after each step of a pass.
fn watch_pass(edit margins: Margins, capacity: Amount, start: Amount, steps: [Step]) {
  var tank = Outcome { capacity, level: start }
  for step in steps {
    tank = one_pass(tank.capacity, tank.level, [step])
    margins.lowest_level = min(margins.lowest_level, tank.level)
    margins.least_room = min(margins.least_room, tank.capacity - tank.level)
  }
}

// A higher start is never lower later on, so of passes that are alike, this watches just the first
// and the last.
fn many_margins(start_capacity: Amount, start: Amount, steps: [Step], times: Count) -> Margins {
  var capacity = start_capacity, level = start, left = times
  var margins = Margins { lowest_level: start, least_room: capacity - start }
  while left > 0 {
    count = count_alike(capacity, level, steps, left)
    pass = one_pass(capacity, level, steps)
    watch_pass(edit margins, capacity, level, steps)
    watch_pass(edit margins, capacity, level + (pass.level - level) * (count - 1), steps)
    level += (pass.level - level) * count
    capacity = pass.capacity
    left -= count
  }

  margins
}

test "this tank agrees with the one that moves a unit at a time" (
  capacity: Depth,
  small: ShortRun,
) {
  steps = as_steps(small)
  for times in 0..=12 {
    for start in 0..=capacity {
      expect many_passes(capacity, start, steps, times)
        == unit_by_unit(capacity, start, written_out(steps, times))
    }
  }
}

// Both limits, some starts between them, and each side of every edge that the summary names.
fn starts_to_try(summary: Summary) -> List<Int> {
  capacity = summary.start_capacity
  var marks: List<Int> = [0, capacity / 7, capacity / 2, capacity - capacity / 3, capacity]
  for levels in [summary.starts_without_spill(), summary.starts_without_shortfall()] {
    if levels is some(range) { marks.extend([range.lowest, range.highest]) }
  }

  var starts = List<Int>()
  for mark in marks {
    if mark > 0 { starts.push_unique(mark - 1) }
    starts.push_unique(mark)
    if mark < capacity { starts.push_unique(mark + 1) }
  }

  starts
}

// A summary of none stands for one that was refused as too large.
fn expect_matches_tank(made: Summary?, capacity: Amount, steps: [Step], times: Count) {
  summary = made else {
    expect [0, capacity].any(start => many_passes(capacity, start, steps, times) is none)
    return
  }

  expect summary.start_capacity == capacity
  for start in starts_to_try(summary) {
    tank = many_passes(capacity, start, steps, times) else panic("a total should be refused")
    is_safe = tank.spilled == 0 and tank.shortfall == 0
    expect summary.apply(start) == tank
    expect summary.margins(start) == many_margins(capacity, start, steps, times)
    expect summary.end_capacity() == tank.capacity
    expect is_among(summary.starts_without_spill(), start) == (tank.spilled == 0)
    expect is_among(summary.starts_without_shortfall(), start) == (tank.shortfall == 0)
    expect is_among(summary.safe_starts(), start) == is_safe
    expect summary.is_safe(start) == is_safe
  }
}

fn expect_joins_match(capacity: Amount, a: [Step], b: [Step]) {
  first = summarize(capacity, a)
  expect_matches_tank(first, capacity, a, 1)
  expect_matches_tank(first.then(summarize(first.end_capacity(), b)), capacity, a + b, 1)
  expect_matches_tank(first.then_steps(b), capacity, a + b, 1)
}

fn expect_repeats_match(capacity: Amount, steps: [Step], times: Count) {
  from_steps: Summary? = summarize_repeated(capacity, steps, times) catch TotalTooLarge(_) { none }
  expect_matches_tank(from_steps, capacity, steps, times)

  once = summarize(capacity, steps)
  if once.end_capacity() == capacity {
    from_summary: Summary? = once.repeat(times) catch TotalTooLarge(_) { none }
    expect from_summary == from_steps
  }
}

test "summaries of any amounts match the tank" (capacity: Amount, a: List<Step>, b: List<Step>) {
  expect_joins_match(capacity, a, b)
}

type FewSteps = List<Step> where it.size <= 6

test "any count of any amounts matches the tank" (capacity: Amount, steps: FewSteps, times: Count) {
  expect_repeats_match(capacity, steps, times)
}

// Amounts that are drawn one by one are seldom of a size, so the first step fills or empties the
// tank. This makes a small run large and keeps its proportions, give or take a unit or two.
fn enlarged(small: ShortRun, scale: Amount) -> List<Step> {
  var steps = List<Step>()
  for at, step in as_steps(small) {
    extra = at % 3
    steps.push(match step {
      :add(amount) => :add(amount * scale + extra)
      :withdraw(amount) => :withdraw(amount * scale + extra)
      :top_up => :top_up
      :reset(target) => :reset(target * scale + extra)
      :set_capacity(capacity) => :set_capacity(capacity * scale + extra)
    })
  }

  steps
}

// The last is the largest that leaves room for a Depth.
const scales = [1000, (1 << 32) + 1, (1 << 53) + 1, largest / 20]

test "large runs in proportion to the tank match it" (depth: Depth, a: ShortRun, b: ShortRun) {
  for scale in scales {
    expect_joins_match(depth * scale, enlarged(a, scale), enlarged(b, scale))
  }
}

test "large runs in proportion to the tank match it when they're repeated" (
  depth: Depth,
  small: ShortRun,
  times: Count,
) {
  for scale in scales {
    expect_repeats_match(depth * scale, enlarged(small, scale), times)
  }
}

// Expects the tank to hold up to the first breach, and then to do just what's reported.
fn expect_breach_matches(
  capacity: Amount,
  steps: [Step],
  times: Count,
  start: Amount,
  reserve: Amount,
  headroom: Amount,
) {
  found = first_breach(capacity, steps, times, start, reserve, headroom)
  held = if found is some(breach) { breach.pass - 1 } else { times }
  tank = many_passes(capacity, start, steps, held) else panic("these totals fit while a run holds")
  var margins = many_margins(capacity, start, steps, held)
  expect tank.spilled == 0 and tank.shortfall == 0

  if found is some(breach) {
    watch_pass(edit margins, tank.capacity, tank.level, steps[..breach.step - 1])
    before = one_pass(tank.capacity, tank.level, steps[..breach.step - 1])
    expect before.spilled == 0 and before.shortfall == 0

    after = one_pass(tank.capacity, tank.level, steps[..breach.step])
    expect after.level == breach.level and after.capacity == breach.capacity
    expect after.spilled == breach.spilled and after.shortfall == breach.shortfall
    expect after.spilled + after.shortfall > 0
      or not (reserve <= after.level <= after.capacity - headroom)
  }

  expect margins.lowest_level >= reserve and margins.least_room >= headroom
}

test "a small run in a large tank first breaches where the tank does" (
  small: ShortRun,
  times: Count,
) {
  for scale in scales {
    expect_breach_matches(20 * scale, as_steps(small), times, 9 * scale, 0, 0)
    expect_breach_matches(20 * scale, as_steps(small), largest, 9 * scale, scale, 2 * scale)
    expect_breach_matches(20 * scale, enlarged(small, scale), times, 9 * scale, scale, 2 * scale)
  }
}

test "a drift of one unit crosses the largest tank" {
  swing = each(1, 1 << 40)
  times = each(largest - swing - 1, largest - swing, largest - swing + 1)
  expect_repeats_match(largest, [:add(swing + 1), :withdraw(swing)], times)
  expect_repeats_match(largest, [:withdraw(swing + 1), :add(swing)], times)
}

// Two of the largest amounts, the largest number of times, come to 2^127 - 2^65 + 2. That leaves
// room for four more units a pass.
test "each total is refused just when it's too large" {
  extra = each(3, 4, 5)
  gain: List<Step> = [:add(largest), :add(largest), :add(extra)]
  loss: List<Step> = [:withdraw(largest), :withdraw(largest), :withdraw(extra)]
  swings: List<Step> = [:top_up, :reset(0), :top_up, :reset(0), :add(extra), :withdraw(extra)]
  expect_repeats_match(each(0, 1, 2, largest), each(gain, loss, swings), largest)
}

// Withdraws 2^65 units, and puts back all but `loss` of them.
fn busy_pass(loss: Amount) -> List<Step> {
  var steps = List<Step>()
  for _ in 0..15 { steps.extend([:withdraw(1 << 61), :add(1 << 61)]) }
  steps.extend([:withdraw(1 << 61), :add((1 << 61) - loss)])
  steps
}

test "what's removed can be the only total that's too large" {
  expect summarize_repeated(largest, busy_pass(1), (1 << 62) - 1) succeeds
  expect summarize_repeated(largest, busy_pass(1), 1 << 62) fails TotalTooLarge {}
  expect_repeats_match(largest, busy_pass(each(1, 2, 16)), (1 << 62) + each(-1, 0, 1, 2))
}

test "more can be asked for than a total holds, if enough of it is a shortfall" {
  times = (1 << 62) + 1
  expect summarize_repeated(1 << 62, busy_pass(1 << 40), times) succeeds
  expect_repeats_match(1 << 62, busy_pass(1 << 40), times)
}
