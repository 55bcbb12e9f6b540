// The inputs and the small checks that the test files share.
import level { Amount, Count, Levels, Step }

pub const largest = Int.max_value()

// A day that loses 5 units.
pub const day_steps: List<Step> = [:withdraw(30), :add(50), :withdraw(25)]

// Flows are smaller than the tank, so that different starts stay apart for several steps.
pub type Flow = Int where 0 <= it <= 7
pub type Depth = Int where 0 <= it <= 20
pub type SmallStep = add(Flow) | withdraw(Flow) | top_up | reset(Depth) | set_capacity(Depth)

// A long random run almost never has a safe start, so these are short.
pub type ShortRun = List<SmallStep> where it.size <= 4

pub fn as_steps(small: [SmallStep]) -> List<Step> {
  small.map(step => match step {
    :add(amount) => Step.add(amount)
    :withdraw(amount) => Step.withdraw(amount)
    :top_up => Step.top_up
    :reset(target) => Step.reset(target)
    :set_capacity(capacity) => Step.set_capacity(capacity)
  })
}

// Every run of two steps, with amounts from nothing to more than a tank of 4 holds.
pub fn pairs_of_steps() -> List<List<Step>> {
  var choices: List<Step> = [:top_up]
  for n in [0, 1, 2, 5] {
    choices.extend([:add(n), :withdraw(n), :reset(n), :set_capacity(n)])
  }

  var pairs = List<List<Step>>()
  for a in choices {
    for b in choices { pairs.push([a, b]) }
  }

  pairs
}

pub fn written_out(steps: [Step], times: Count) -> List<Step> {
  var all = List<Step>()
  for _ in 0..times { all.extend(steps) }
  all
}

// This doesn't call Levels.has, since the package's own answers rely on that.
pub fn is_among(levels: Levels?, start: Int) -> Bool {
  levels is some(range) and range.lowest <= start <= range.highest
}

// Expects the range to have just these starts, and none above the capacity.
pub fn expect_just(levels: Levels?, capacity: Amount, starts: [Int]) {
  if levels is some(range) { expect range.highest <= capacity }
  for start in 0..=capacity { expect is_among(levels, start) == starts.has(start) }
}
