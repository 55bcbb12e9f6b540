import level { Amount, PercentOutOfRange, summarize }

const largest = Int.max_value()

test "a percent stands for its share of the capacity" {
  idle = summarize(10_000, [])
  expect idle.level_of_percent(0) == 0
  expect idle.level_of_percent(47) == 4700
  expect idle.level_of_percent(100) == 10_000
}

test "a percent below 0 or above 100 is refused" {
  percent = each(-1, 101, Int.min_value(), largest)
  expect summarize(each(0, 10_000), []).level_of_percent(percent) fails PercentOutOfRange(refusal)
    and refusal.percent == percent
}

test "the refusal's message gives the percent" {
  expect "{PercentOutOfRange { percent: 101 }}" == "a percent of 101 isn't between 0 and 100"
}

test "a share goes to the nearest unit, with a half going up" {
  expect summarize(250, []).level_of_percent(1) == 3
  expect summarize(250, []).level_of_percent(33) == 83
  expect summarize(7, []).level_of_percent(20) == 1
  expect summarize(7, []).level_of_percent(50) == 4
}

test "a change of limit doesn't change what a percent stands for" {
  expect summarize(200, [:set_capacity(100), :withdraw(40)]).level_of_percent(50) == 100
}

test "with no capacity, every percent stands for 0" {
  expect summarize(0, []).level_of_percent(each(0..=100)) == 0
}

test "a share of the largest capacity is exact" {
  idle = summarize(largest, [])
  expect idle.level_of_percent(100) == largest
  expect idle.level_of_percent(50) == 4_611_686_018_427_387_904
}

test "every percent is within half a unit of its share" (capacity: Amount) {
  idle = summarize(capacity, [])
  for percent in 0..=100 {
    hundredths_over = i128(idle.level_of_percent(percent)) * 100 - i128(capacity) * percent
    expect -50 < hundredths_over <= 50
  }
}
