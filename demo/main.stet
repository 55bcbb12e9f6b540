// Plans a cabin's solar battery, in watt-hours.
import level { Levels, Outcome, summarize }

const new_capacity = 10_000
const worn_capacity = 6_000

fn describe_starts(starts: Levels?) -> Text {
  if starts is some(range) { "{range.lowest} to {range.highest} Wh" } else { "none" }
}

fn describe_outcome(outcome: Outcome) -> Text {
  "ends at {outcome.level} Wh, spills {outcome.spilled} and runs {outcome.shortfall} short"
}

fn main() {
  // Breakfast, then the sun, then the evening.
  sunny = summarize(new_capacity, [:withdraw(1500), :add(6000), :withdraw(3500)])
  cloudy = summarize(new_capacity, [:withdraw(1500), :add(4200), :withdraw(3500)])
  week = cloudy.repeat(4).then(sunny.repeat(3))
  Console.print("Safe starts for a week: {describe_starts(week.safe_starts())}.")
  Console.print("Safe starts for four weeks: {describe_starts(week.repeat(4).safe_starts())}.")

  year = week.repeat(52)
  Console.print("Safe starts for a year: {describe_starts(year.safe_starts())}.")
  Console.print("From 5000 Wh, a year {describe_outcome(year.apply(5000))}.")

  // A generator fills the battery every five weeks.
  assisted = week.repeat(5).then_steps([:top_up]).repeat(104)
  Console.print("With a generator, a decade {describe_outcome(assisted.apply(5000))}.")

  worn = assisted.then_steps([:set_capacity(worn_capacity)])
  Console.print("If the battery then wears, it {describe_outcome(worn.apply(5000))}.")
}
