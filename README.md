# level
A battery, a tank or a buffer stops at full and at empty, so the order of its changes matters, and
they can't simply be summed. This Stet package collapses any run of changes into one small value, a
`Summary`. That gives the final level, the spill and the shortfall from any start, and the starts
that avoid both. It also says how close the run comes to its limits, and how long it keeps a
reserve. Summaries can be joined, and repeated any number of times, in constant time.

## An example
Add the package to your project with `stet add PATH_TO_THIS_FOLDER local/level`. Then list your
steps, summarize them for a capacity, and ask the summary your questions. This program prints what
the comments at the ends of its lines show.

```stet
import local/level { Step, first_breach, summarize }

fn main() {
  // A tank of 100 liters is drawn on in the morning, fed at noon and drawn on at night.
  steps: List<Step> = [:withdraw(30), :add(50), :withdraw(25)]
  day = summarize(100, steps)
  week = day.repeat(7)

  outcome = week.apply(40)
  Console.print("{outcome.level} left, {outcome.shortfall} short")  // 25 left, 20 short

  if week.safe_starts() is some(starts) {
    Console.print("start with {starts.lowest} to {starts.highest}")  // start with 60 to 80
  }

  // Fill it up at the end of every week, for a billion weeks.
  ages = week.then_steps([:top_up]).repeat(1_000_000_000)
  Console.print("{ages.apply(100).spilled} spilled")  // 20000000000 spilled

  // From 70, keep 10 liters in reserve and room for 5 more.
  Console.print("dips to {week.margins(70).lowest_level}")  // dips to 10
  if day.endurance(70, reserve: 10, headroom: 5) is :passes(days) {
    Console.print("holds for {days} days")  // holds for 7 days
  }

  if first_breach(100, steps, times: 365, start: 70, reserve: 10, headroom: 5) is some(breach) {
    Console.print("down to {breach.level} on day {breach.pass}")  // down to 5 on day 8
  }
}
```

demo/main.stet is a longer example, which plans a solar battery. To build it, run
`stet build demo/main.stet -o tmp/demo`.

## Steps
A level runs from 0 to the capacity, in whole units. To plan for a reserve, use the true capacity
and levels, and ask whether the run [holds](#margins-and-holding).

| Step | What it does |
|-|-|
| `:add(n)` | Offers `n`. What doesn't fit is spilled. |
| `:withdraw(n)` | Removes up to `n`. What isn't there is a shortfall, and isn't owed later. |
| `:top_up` | Offers just enough to reach full. |
| `:reset(n)` | Offers or removes the difference from the level `n`, so `:reset(0)` drains it. If `n` is above the capacity, the excess is spilled. |
| `:set_capacity(n)` | Changes the limit. What no longer fits is spilled. |

## Calls
| Call | What it returns |
|-|-|
| `summarize(capacity, steps)` | The summary of a run that starts with that capacity. |
| `summarize_repeated(capacity, steps, times)` | The summary of those steps, made that many times. |
| `summary.then(next)` | The summary of one run followed by another. |
| `summary.then_steps(steps)` | The summary of a run followed by more steps. Use it to take in a stream. |
| `summary.repeat(times)` | The summary of a run made that many times. |
| `summary.apply(start)` | An `Outcome`, with the final `level` and `capacity`, and the totals `offered`, `removed`, `spilled` and `shortfall`. |
| `summary.safe_starts()` | The `lowest` and `highest` start from which nothing spills or runs short, or none. |
| `summary.starts_without_spill()`, `summary.starts_without_shortfall()` | The same, for just one of the two. |
| `summary.is_safe(start)` | Whether that start is among the safe ones. |
| `summary.margins(start)` | `Margins`, with the run's `lowest_level` and `least_room`. |
| `summary.starts_that_hold(reserve, headroom)` | The `lowest` and `highest` start from which the run holds, or none. |
| `summary.endurance(start, reserve, headroom)` | How many whole passes in a row hold: `:passes(n)` or `:forever`. |
| `first_breach(capacity, steps, times, start, reserve, headroom)` | The `Breach` at which that many passes first stop holding, or none. |
| `summary.level_of_percent(percent)` | The start that a whole [percent](#percents) stands for. |
| `summary.percents_that_hold(reserve, headroom)` | `Percents`, with the `lowest` and `highest` whole percent to start from, or none. |
| `summary.start_capacity`, `summary.end_capacity()` | The capacity before and after the run. |

A summary keeps only its starting capacity, the outcomes `from_empty` and `from_full`, and the
margins `least_room_from_empty` and `lowest_level_from_full`. Two summaries are `==` exactly when
their runs start with the same capacity, and have the same outcome and margins from every start. In
bench/main.stet, summarizing took at best about 15 ns a step, `apply` 5 ns, `then` 30 ns and
`repeat` 70 ns.

A summary may gain fields, so a pattern that takes one apart must allow for more than it names. End
it with `..`, as in `Summary { start_capacity, from_empty, from_full, .. } = summary`.

## Repeating a run that changes the capacity
A summary is made for one starting capacity. So if a run ends with another capacity, `repeat`
refuses to make it more than once. If you can list the run's steps, use `summarize_repeated`.

If the run is too long to list, build its summary twice: once as `first`, and again as `later` for
the capacity `first.end_capacity()`. This recipe then repeats it, for any count from 0 up:

```stet
if times == 0 { first.repeat(0) } else { first.then(later.repeat(times - 1)) }
```

## Margins and holding
Room is the capacity then in force, less the level. The lowest level and the least room are taken at
the start and after every step. So a shortfall makes the lowest level 0, and a spill or a top-up
makes the least room 0.

A run *holds* from a start if nothing spills or runs short, its lowest level is at least the
reserve, and its least room is at least the headroom. Those two only judge the run, so a withdrawal
still takes from the reserve. If both are 0, the starts that hold are the safe starts.

A `Breach` has the `pass` and the `step` within it, both counted from 1, the `level` and `capacity`
after that step, and that step's `spilled` and `shortfall`. Each pass starts with the capacity that
the last one left. A start that's already below the reserve or short of headroom is pass 0, step 0,
even if there are no steps or passes.

None of these four calls is refused for large totals, or takes time for each pass. `first_breach`
goes through its list of steps at most four times.

## Percents
A whole percent from 0 to 100 stands for its share of the starting capacity, to the nearest unit,
with a half going up. A change of limit during the run doesn't alter that.

`percents_that_hold` gives a range in which a charger or a fill valve can be set anywhere. Its
reserve and headroom are in units. Each end of the starts that hold goes to the nearest percent,
with a half going up. If that percent stands for a start that doesn't hold, the end is the next one
inward. If no whole percent holds, the answer is none, and `starts_that_hold` says whether any start
in units does. With a capacity of 0, the range is 0 to 100 if its one start holds.

| Capacity | Starts that hold | Percents | Why |
|-|-|-|-|
| 13,500 | 4000 to 11,500 | 30 to 85 | Those are the nearest, and they hold. |
| 1000 | 124 to 805 | 13 to 80 | The nearest are 12 and 81, but 120 and 810 don't hold. |
| 10,000 | 4710 to 4790 | none | Neither 4700 nor 4800 holds. |

Both calls take constant time, and neither is refused for a large capacity.

## Failures
- `apply`, `margins`, `endurance` and `first_breach` fail with `StartOutOfRange` if the start is
  below 0 or above the starting capacity. This comes before any other failure.
- `level_of_percent` fails with `PercentOutOfRange` if the percent is below 0 or above 100.
- `then` and `repeat` fail with `CapacityMismatch` if they would start a run with a capacity that it
  wasn't summarized for. So does `endurance`, for any run that ends with another capacity.
  `then_steps`, `summarize_repeated` and `first_breach` take the steps themselves, so they never
  fail this way.
- Joining and repeating fail with `TotalTooLarge` if, from some start, a total would pass 2^127 - 1.
  Totals are `i128`s. Each summary is judged by all of its own starts, even those that an earlier
  run would never leave it at. So near that limit, one grouping can be refused where another isn't.

Amounts, capacities, reserves, headrooms and counts can be any Int from 0 up. A negative one panics
at your call, so read outside input with `Amount.of(n)` or `Count.of(n)`, which return none for it.

## What's proved
The package makes three main promises, and each of them is proved.

1. **A summary gives exactly the result of applying its steps one by one,** however they were
   grouped. Repeating a run gives exactly the result of writing it out that many times.
2. **No unit appears or vanishes.** The start plus everything offered, less everything actually
   removed or spilled, equals the end. The end is between empty and full, and no total is negative.
3. **A start is called safe exactly when nothing spills or runs short.** That's also exactly when
   every step finds the units or the room that it needs.

These and the finer points below hold for all steps, starts and counts, apart from the failures
above and the [longest runs](#whats-only-tested). model.stet says what applying steps one by one
means, and it's proved to agree with a tank that moves one unit at a time (proofs/tank.stet).

### The finer points
**Summaries.** Two summaries are `==` exactly when they start with the same capacity, and have the
same outcome and margins from every start. `end_capacity()` is the capacity that the run ends with
from every start. The starts without a spill and the starts without a shortfall are each exact too.

**A change of capacity.** [The recipe](#repeating-a-run-that-changes-the-capacity) gives exactly the
result of writing the run out, and never panics. It's only refused if the whole run, or its passes
after the first, has a total that's too large.

**Margins and holding.** Margins are exactly what applying the steps one by one shows, however the
run was grouped or repeated. A start is said to hold exactly when it does: every step fits, and the
reserve and the headroom are there at the start and after each step. With neither, those are the
safe starts.

**Endurance and the first breach.** For every count from 1 to the largest Int, that many passes hold
exactly when the endurance is at least that count, or forever. `first_breach` gives none exactly
when all the passes hold. Otherwise it names the first step that doesn't hold, or the start if that
doesn't, and its numbers are those that the steps give one by one.

**The level of a percent.** For every capacity, a percent stands for its share to the nearest unit,
with a half going up. 0 percent is empty, 100 percent is full, and a higher percent never stands for
a lower level.

**The percents that hold.** Every percent that `percents_that_hold` gives stands for a start that
holds. This assumes that the charger rounds as `level_of_percent` does, and one that rounds another
way can miss by a unit. The answer is none exactly when no whole percent holds. Otherwise its ends
are exactly as [Percents](#percents) says, and it only leaves out a percent that holds if that
stands for the same start as one of the ends. In a tank of 10 that holds from 3 to 5, the range is
30 to 50, though 25 percent also stands for 3.

**Failures and panics.** Each failure happens exactly in the case that's listed above, with the
start, the percent or the capacities at fault in its fields. Nothing inside the package panics, and
every call comes to an end. test/every_call.sh proves both again in a program that adds the package,
and says `must not panic` and `must terminate`.

### How far the proofs reach
A release from `stet publish` comes with these proofs. A program that marks the package `trusted` in
its package.stet assumes its claims, and any other proves those that it relies on. test/release.sh
publishes the package and tries both.

The compiler also checks that making a summary, asking it anything or finding a first breach
allocates no memory. It does that for this folder's build, and not for your program or for
JavaScript.

The proofs can't show that the model and the tank both mean what the table of steps says, and they
don't say how long a call takes.

## What's checked at run time
A negative amount, capacity, reserve, headroom or count panics in your code, before it gets into the
package. That's checked on every call where the compiler can't rule it out, and
tests/negative_input.tests tries each way of passing one.

## What's only tested
- It's only tested that the steps have the meanings in the table above. There are worked examples,
  and two more tanks are compared with the outcomes, margins and safe starts of plain, joined and
  repeated summaries. tests/unit_by_unit.tests tries every start of small tanks.
  tests/large_amounts.tests tries chosen starts, with amounts and counts up to the largest Int and
  totals on both sides of the limit. tests/holding.tests replays each step to see what holds.
- Calls on a summary whose run already has more than 2^48 steps, as after a large repeat, are only
  tested. Claims about a summary that's passed in, such as the recipe's `first` and `later`, cover
  the runs that a list could hold. Repeating one of those is proved for every count.
- It's only tested that repeating, endurance and the first breach don't take time for each pass. The
  tests use counts up to the largest Int.
- The messages of failures and the demo are only tested.

The times above were measured by hand, and no test checks them.

## Working on the package
Check a change with `stet prove --thorough`, and then `stet test --thorough --scripts`. NOTES.md has
the rules that must always hold.

| Where | What's there |
|-|-|
| level.stet, holding.stet, percent.stet | The public types and calls, with their claims. `are_extremes`, on which the design rests, follows `Summary`. |
| arithmetic/ | The sums behind single steps, other starts, joining and repeating. |
| model.stet | What the steps mean, in the terms that the claims use. |
| proved.stet, proofs/ | Laws about several calls, such as the recipe, and the lemmas. |
| level.tests, tests/ | Worked examples and comparisons with the tanks. tests/helpers.tests has what they share. |
| test/ | Scripts that use the package from outside. example.sh and recipe.sh check the example and the recipe as they're written here. |
| importers/ | The programs that those scripts prove and test. |
