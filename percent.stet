// Gives starts in whole percents of the starting capacity, as chargers and fill valves are set.
part of level

pub type Percent = Int where 0 <= it <= 100

// Every whole percent from lowest to highest, including both.
pub data Percents { lowest: Percent, highest: Percent } where lowest <= highest

pub data PercentOutOfRange { percent: Int }

pub PercentOutOfRange is Shown {
  fn text(self) -> LogLine { "a percent of {@percent} isn't between 0 and 100" }
}

// Returns the start that this percent stands for. That's its share of the starting capacity, to the
// nearest unit, with a half going up.
pub fn Summary.level_of_percent(self, percent: Int) -> Amount fails PercentOutOfRange {
  claim terminates
  claim never allocates
  claim if 0 <= percent <= 100 {
    succeeds and result == share(@start_capacity, percent)
  } else {
    fails PercentOutOfRange(refusal) and refusal.percent == percent
  }

  claim if succeeds and percent == 0 { result == 0 }
  claim if succeeds and percent == 100 { result == @start_capacity }

  @level_of(Percent.of(percent) else fail PercentOutOfRange { percent })
}

// The percents that a charger can be set to, or none if no whole percent holds. Each end is the
// nearest percent to that end of the starts that hold, or the next one in if that doesn't hold.
pub fn Summary.percents_that_hold(self, reserve: Amount, headroom: Amount) -> Percents? {
  claim terminates
  claim never allocates

  // The charger can be set anywhere in the range.
  claim every steps: [Step] {
    every percent in 0..=100 {
      if @describes(steps) and includes_percent(result, percent) {
        holds(@start_capacity, share(@start_capacity, percent), steps, reserve, headroom)
      }
    }
  }

  // A percent that holds is only left out if an end of the range stands for the same start.
  claim every steps: [Step] {
    every percent in 0..=100 {
      if @describes(steps)
          and holds(@start_capacity, share(@start_capacity, percent), steps, reserve, headroom) {
        result is some(range) and range.covers(@start_capacity, percent)
      }
    }
  }

  // Each end is the nearest percent, or the next one in if the nearest doesn't hold.
  claim if result is some(range) and @starts_that_hold(reserve, headroom) is some(levels) {
    if @start_capacity == 0 {
      range.lowest == 0 and range.highest == 100
    } else {
      range.rounds(@start_capacity, levels)
    }
  }

  starts = try @starts_that_hold(reserve, headroom)
  if @start_capacity == 0 { return Percents { lowest: 0, highest: 100 } }

  // The nearest percent can stand for a start just outside those that hold, which could spill or
  // run short.
  low = @nearest_percent(starts.lowest)
  high = @nearest_percent(starts.highest)
  lowest = if @level_of(low) < starts.lowest { low + 1 } else { low }
  highest = if @level_of(high) > starts.highest { high - 1 } else { high }
  if lowest > highest { return none }
  Percents { lowest, highest }
}

// This and nearest_percent multiply in an i128 themselves. Using `mul_div` kept a program that
// imports the package from proving `must not panic`, which test/every_call.sh checks.
fn Summary.level_of(self, percent: Percent) -> Amount {
  claim result == share(@start_capacity, percent)

  Int((i128(@start_capacity) * percent + 50) / 100)
}

// A half goes up.
fn Summary.nearest_percent(self, level: Amount) -> Percent {
  proved require @start_capacity > 0, level <= @start_capacity

  claim is_nearest_percent(@start_capacity, level, result)

  Int((i128(level) * 200 + @start_capacity) / (i128(@start_capacity) * 2))
}
