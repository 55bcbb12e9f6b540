// Gives starts in whole percents of the starting capacity, as chargers and fill valves are set.
part of level

pub type Percent = Int where 0 <= it <= 100

pub data PercentOutOfRange { percent: Int }

pub PercentOutOfRange is Shown {
  fn text(self) -> LogLine { "a percent of {@percent} isn't between 0 and 100" }
}

// Returns the start that this percent stands for. That's its share of the starting capacity, to the
// nearest unit, with a half going up.
pub fn Summary.level_of_percent(self, percent: Int) -> Amount fails PercentOutOfRange {
  claim terminates
  claim never allocates

  @level_of(Percent.of(percent) else fail PercentOutOfRange { percent })
}

fn Summary.level_of(self, percent: Percent) -> Amount {
  Int((i128(@start_capacity) * percent + 50) / 100)
}
