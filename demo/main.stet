// Plans a cabin's solar battery, in watt-hours.
import level { Breach, Endurance, Levels, Margins, Outcome, Percents, Step }
import level { first_breach, summarize }

const new_capacity = 10_000
const worn_capacity = 6_000
const reserve = 200
const headroom = 500

// Breakfast, then the sun, then the evening.
const sunny_day: List<Step> = [:withdraw(1500), :add(6000), :withdraw(3500)]
const cloudy_day: List<Step> = [:withdraw(1500), :add(4200), :withdraw(3500)]

fn describe_starts(starts: Levels?) -> Text {
  if starts is some(range) { "{range.lowest} to {range.highest} Wh" } else { "none" }
}

fn describe_percents(percents: Percents?) -> Text {
  if percents is some(range) { "{range.lowest} to {range.highest} percent" } else { "none" }
}

fn describe_outcome(outcome: Outcome) -> Text {
  "ends at {outcome.level} Wh, spills {outcome.spilled} and runs {outcome.shortfall} short"
}

fn describe_margins(margins: Margins) -> Text {
  "dips to {margins.lowest_level} Wh, and comes within {margins.least_room} of full"
}

fn describe_endurance(endurance: Endurance) -> Text {
  match endurance {
    :passes(count) => "for {count.with_noun("week", "weeks")}"
    :forever => "forever"
  }
}

fn describe_breach(found: Breach?) -> Text {
  breach = found else return "none"
  "week {breach.pass}, step {breach.step}, at {breach.level} of {breach.capacity} Wh, "
    + "with {breach.spilled} spilled and {breach.shortfall} short"
}

fn main() {
  sunny = summarize(new_capacity, sunny_day)
  cloudy = summarize(new_capacity, cloudy_day)
  week = cloudy.repeat(4).then(sunny.repeat(3))
  Console.print("Safe starts for a week: {describe_starts(week.safe_starts())}.")
  Console.print("Charger settings for a week: {describe_percents(week.percents_that_hold(0, 0))}.")
  Console.print("Safe starts for four weeks: {describe_starts(week.repeat(4).safe_starts())}.")

  year = week.repeat(52)
  Console.print("Safe starts for a year: {describe_starts(year.safe_starts())}.")
  Console.print("From 5000 Wh, a year {describe_outcome(year.apply(5000))}.")

  // A generator fills the battery every five weeks.
  assisted = week.repeat(5).then_steps([:top_up]).repeat(104)
  Console.print("With a generator, a decade {describe_outcome(assisted.apply(5000))}.")

  worn = assisted.then_steps([:set_capacity(worn_capacity)])
  Console.print("If the battery then wears, it {describe_outcome(worn.apply(5000))}.")

  // A summary doesn't keep its steps, so first_breach is given them.
  week_steps = cloudy_day + cloudy_day + cloudy_day + cloudy_day + sunny_day + sunny_day + sunny_day
  blackout = first_breach(new_capacity, week_steps, times: 52, start: 5000, reserve: 0, headroom: 0)
  Console.print("From 5000 Wh, with no generator:")
  Console.print("  The first week {describe_margins(week.margins(5000))}.")
  Console.print("  It holds {describe_endurance(week.endurance(5000, reserve: 0, headroom: 0))}.")
  Console.print("  First breach: {describe_breach(blackout)}.")

  starts = week.starts_that_hold(reserve, headroom)
  percents = week.percents_that_hold(reserve, headroom)
  endurance = week.endurance(5000, reserve, headroom)
  breach = first_breach(new_capacity, week_steps, 52, 5000, reserve, headroom)
  Console.print("With a reserve of {reserve} Wh and a headroom of {headroom}:")
  Console.print("  Starts that hold for a week: {describe_starts(starts)}.")
  Console.print("  Charger settings for a week: {describe_percents(percents)}.")
  Console.print("  From 5000 Wh, it holds {describe_endurance(endurance)}.")
  Console.print("  First breach: {describe_breach(breach)}.")
}
