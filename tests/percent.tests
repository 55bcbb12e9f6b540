import level { Amount, Levels, PercentOutOfRange, Percents, Summary, summarize }
import ./helpers { largest }

test "a percent stands for its share of the capacity" {
  idle = summarize(10_000, [])
  expect idle.level_of_percent(0) == 0
  expect idle.level_of_percent(47) == 4700
  expect idle.level_of_percent(100) == 10_000
}

test "a percent below 0 or above 100 is refused" {
  percent = each(-1, 101, Int.min_value(), largest)
  expect summarize(each(0, 10_000), []).level_of_percent(percent) fails PercentOutOfRange(refusal)
    and refusal.percent == percent
}

test "the refusal's message gives the percent" {
  expect "{PercentOutOfRange { percent: 101 }}" == "a percent of 101 isn't between 0 and 100"
}

test "a share goes to the nearest unit, with a half going up" {
  expect summarize(250, []).level_of_percent(1) == 3
  expect summarize(250, []).level_of_percent(33) == 83
  expect summarize(7, []).level_of_percent(20) == 1
  expect summarize(7, []).level_of_percent(50) == 4
}

test "a change of limit doesn't change what a percent stands for" {
  expect summarize(200, [:set_capacity(100), :withdraw(40)]).level_of_percent(50) == 100
}

test "with no capacity, every percent stands for 0" {
  expect summarize(0, []).level_of_percent(each(0..=100)) == 0
}

test "a share of the largest capacity is exact" {
  idle = summarize(largest, [])
  expect idle.level_of_percent(100) == largest
  expect idle.level_of_percent(50) == 4_611_686_018_427_387_904
}

test "every percent is within half a unit of its share" (capacity: Amount) {
  idle = summarize(capacity, [])
  for percent in 0..=100 {
    hundredths_over = i128(idle.level_of_percent(percent)) * 100 - i128(capacity) * percent
    expect -50 < hundredths_over <= 50
  }
}

test "a week of the demo has percents to start from, and a year has none" {
  sunny = summarize(10_000, [:withdraw(1500), :add(6000), :withdraw(3500)])
  cloudy = summarize(10_000, [:withdraw(1500), :add(4200), :withdraw(3500)])
  week = cloudy.repeat(4).then(sunny.repeat(3))
  expect week.percents_that_hold(0, 0) == Percents { lowest: 47, highest: 67 }
  expect week.percents_that_hold(200, 500) == Percents { lowest: 49, highest: 62 }
  expect week.repeat(52).percents_that_hold(0, 0) is none
}

test "each end goes to the nearest percent" {
  day = summarize(13_500, [:withdraw(4000), :add(6000)])
  expect day.starts_that_hold(0, 0) == Levels { lowest: 4000, highest: 11_500 }
  expect day.percents_that_hold(0, 0) == Percents { lowest: 30, highest: 85 }
  expect day.starts_that_hold(1350, 700) == Levels { lowest: 5350, highest: 10_800 }
  expect day.percents_that_hold(1350, 700) == Percents { lowest: 40, highest: 80 }
}

test "half a percent goes up" {
  day = summarize(1000, [:withdraw(125), :add(325)])
  expect day.starts_that_hold(0, 0) == Levels { lowest: 125, highest: 800 }
  expect day.percents_that_hold(0, 0) == Percents { lowest: 13, highest: 80 }

  // This holds from 1 to 5, which is 12.5 to 62.5 percent, and 63 percent stands for 5.
  expect summarize(8, []).percents_that_hold(1, 3) == Percents { lowest: 13, highest: 63 }
}

test "the percents are of the starting capacity, whatever the limit becomes" {
  shrinking = summarize(200, [:set_capacity(100), :withdraw(40)])
  expect shrinking.starts_that_hold(0, 0) == Levels { lowest: 40, highest: 100 }
  expect shrinking.percents_that_hold(0, 0) == Percents { lowest: 20, highest: 50 }
}

test "with no capacity, every percent holds or none does" {
  expect summarize(0, []).percents_that_hold(0, 0) == Percents { lowest: 0, highest: 100 }
  expect summarize(0, [:add(1)]).percents_that_hold(0, 0) is none
  expect summarize(0, []).percents_that_hold(1, 0) is none
}

test "the percents of the largest capacity are exact" {
  expect summarize(largest, []).percents_that_hold(0, 0) == Percents { lowest: 0, highest: 100 }
  expect summarize(largest, [:withdraw(900_000_000_000_000_000)]).percents_that_hold(0, 0)
    == Percents { lowest: 10, highest: 100 }
  expect summarize(largest, []).percents_that_hold(1, 1) == Percents { lowest: 1, highest: 99 }
}

test "an end moves inward if the nearest percent would run short or spill" {
  day = summarize(1000, [:withdraw(124), :add(319)])
  expect day.starts_that_hold(0, 0) == Levels { lowest: 124, highest: 805 }
  expect day.apply(day.level_of_percent(12)).shortfall == 4
  expect day.apply(day.level_of_percent(81)).spilled == 5
  expect day.percents_that_hold(0, 0) == Percents { lowest: 13, highest: 80 }
}

test "starts that hold only between two percents give none" {
  idle = summarize(10_000, [])
  expect idle.starts_that_hold(4710, 5210) == Levels { lowest: 4710, highest: 4790 }
  expect idle.percents_that_hold(4710, 5210) is none
  expect idle.percents_that_hold(4710, 5200) == Percents { lowest: 48, highest: 48 }
}

test "a small tank's range leaves out percents that stand for the same start as an end" {
  day = summarize(10, [:withdraw(3), :add(8)])
  expect day.starts_that_hold(0, 0) == Levels { lowest: 3, highest: 5 }
  expect day.percents_that_hold(0, 0) == Percents { lowest: 30, highest: 50 }
  expect day.level_of_percent(25) == 3 and day.level_of_percent(54) == 5
}

// Tries every percent. The last of those that are nearest is the one that a half goes up to.
fn search_for_nearest(capacity: Amount, level: Amount) -> Int {
  var nearest = 0, least_distance = i128.max_value()
  for percent in 0..=100 {
    over = i128(capacity) * percent - i128(level) * 100
    distance = max(over, -over)
    if distance <= least_distance {
      nearest = percent
      least_distance = distance
    }
  }

  nearest
}

// Takes each end to the nearest percent, and then drops every percent that doesn't hold.
fn search_for_percents(summary: Summary, reserve: Amount, headroom: Amount) -> Percents? {
  starts = try summary.starts_that_hold(reserve, headroom)
  if summary.start_capacity == 0 { return Percents { lowest: 0, highest: 100 } }

  low = search_for_nearest(summary.start_capacity, starts.lowest)
  high = search_for_nearest(summary.start_capacity, starts.highest)
  var holding = List<Int>()
  for percent in low..=high {
    if starts.has(summary.level_of_percent(percent)) { holding.push(percent) }
  }

  Percents { lowest: try holding.first(), highest: try holding.last() }
}

test "the percents match a search, for every range of starts" {
  capacity = each(0, 1, 2, 7, 8, 40, 99, 100, 101, 150, 200, 250)
  idle = summarize(capacity, [])
  for reserve in 0..=capacity {
    for headroom in 0..=capacity - reserve {
      expect idle.percents_that_hold(reserve, headroom)
        == search_for_percents(idle, reserve, headroom)
    }
  }
}

test "the percents match a search, for any capacity" (amounts: [Amount; 3]) {
  [lowest, highest, capacity] = amounts.sorted() else never
  summary = summarize(capacity, [:withdraw(lowest), :add(lowest), :add(capacity - highest)])
  expect summary.starts_that_hold(0, 0) == Levels { lowest, highest }
  expect summary.percents_that_hold(0, 0) == search_for_percents(summary, 0, 0)
}
