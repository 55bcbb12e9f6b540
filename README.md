# level
A battery, a tank or a buffer stops at full and at empty, so the order of its changes matters, and
they can't simply be summed. This Stet package collapses any run of changes into one small value, a
`Summary`. That gives the final level, the spill and the shortfall from any start, and the starts
that avoid both. Summaries can be joined, and repeated any number of times, in constant time.

Add it to your project with `stet add PATH_TO_THIS_FOLDER local/level`, and then:

```stet
import local/level { summarize }

fn main() {
  // A tank of 100 liters is drawn on in the morning, fed at noon and drawn on at night.
  day = summarize(100, [:withdraw(30), :add(50), :withdraw(25)])
  week = day.repeat(7)

  outcome = week.apply(40)
  Console.print("{outcome.level} left, {outcome.shortfall} short")  // 25 left, 20 short

  if week.safe_starts() is some(starts) {
    Console.print("start with {starts.lowest} to {starts.highest}")  // start with 60 to 80
  }

  // Fill it up at the end of every week, for a billion weeks.
  ages = week.then_steps([:top_up]).repeat(1_000_000_000)
  Console.print("{ages.apply(100).spilled} spilled")  // 20000000000 spilled
}
```

demo/main.stet is a longer example, which plans a solar battery. To build it, run
`stet build demo/main.stet -o tmp/demo`.

## Steps
A level runs from 0 to the capacity, in whole units. To keep a reserve, count from the top of it.

| Step | What it does |
|-|-|
| `:add(n)` | Offers `n`. What doesn't fit is spilled. |
| `:withdraw(n)` | Removes up to `n`. What isn't there is a shortfall, and isn't owed later. |
| `:top_up` | Offers just enough to reach full. |
| `:reset(n)` | Offers or removes the difference from the level `n`, so `:reset(0)` drains it. If `n` is above the capacity, the excess is spilled. |
| `:set_capacity(n)` | Changes the limit. What no longer fits is spilled. |

## Calls
| Call | What it returns |
|-|-|
| `summarize(capacity, steps)` | The summary of a run that starts with that capacity. |
| `summarize_repeated(capacity, steps, times)` | The summary of those steps, made that many times. |
| `summary.then(next)` | The summary of one run followed by another. |
| `summary.then_steps(steps)` | The summary of a run followed by more steps. Use it to take in a stream. |
| `summary.repeat(times)` | The summary of a run made that many times. |
| `summary.apply(start)` | An `Outcome`, with the final `level` and `capacity`, and the totals `offered`, `removed`, `spilled` and `shortfall`. |
| `summary.safe_starts()` | The `lowest` and `highest` start from which nothing spills or runs short, or none. |
| `summary.starts_without_spill()`, `summary.starts_without_shortfall()` | The same, for just one of the two. |
| `summary.is_safe(start)` | Whether that start is among the safe ones. |
| `summary.start_capacity`, `summary.end_capacity()` | The capacity before and after the run. |

A summary holds only its starting capacity and two outcomes, `from_empty` and `from_full`. Two
summaries are `==` exactly when their runs start with the same capacity and have the same outcome
from every start. In bench/main.stet, summarizing took about 17 ns a step, `apply` 5 ns, `then`
20 ns and `repeat` 60 ns.

## Failures
- `StartOutOfRange`: `apply` was given a start below 0 or above the starting capacity.
- `CapacityMismatch`: `then` or `repeat` would start a run with a capacity that it wasn't summarized
  for. `then_steps` and `summarize_repeated` take the steps themselves, so they never fail this way.
  To repeat a run that changes the capacity and is too long to list, build it as `first`, and again
  as `later` for `first.end_capacity()`. Then write `first.then(later.repeat(times - 1))`.
- `TotalTooLarge`: from some start, a total would pass 2^127 - 1. Totals are `i128`s. Each summary
  is judged by all of its own starts, even those that an earlier run would never leave it at.

Amounts, capacities and counts can be any Int from 0 up. A negative one panics at your call, so read
outside input with `Amount.of(n)` or `Count.of(n)`, which return none for it.

## What's proved
These hold for all steps, starts and counts, apart from the failures above. model.stet says what
applying steps one by one means, and it's proved to agree with a tank that moves one unit at a time
(proofs/tank.stet).
- A summary gives exactly the result of applying its steps one by one, however they were grouped.
- Repeating a run gives exactly the result of writing it out that many times.
- The start plus everything offered, less everything actually removed or spilled, equals the end.
  The end is between empty and full, and no total is negative.
- A start is called safe exactly when nothing spills or runs short, and likewise for each of the two
  alone. It's also called safe exactly when every step finds the units or the room that it needs.
- Two summaries are `==` exactly as described above, and `end_capacity()` is the capacity that the
  run ends with from every start.
- Each failure happens exactly in the case that's listed above, with the start and the capacities at
  fault in its fields.
- Nothing inside the package panics, and every call comes to an end. test/importer.sh proves both
  again in a program that adds the package, and says `must not panic` and `must terminate`.

The compiler also checks that making, applying or working backward from a summary allocates no
memory. It does that for this folder's build, and not for your program or for JavaScript.

The proofs can't show that the model and the tank both mean what the table of steps says, and they
don't say how long a call takes.

## What's checked at run time
A negative amount, capacity or count panics in your code, before it gets into the package. That's
checked on every call where the compiler can't rule it out, and tests/negative_input.tests tries
each way of passing one.

## What's only tested
- That the steps have the meanings in the table above. level.tests has worked examples, and two
  more tanks are compared with the outcomes and safe starts of plain, joined and repeated summaries.
  tests/unit_by_unit.tests tries every start of small tanks. tests/large_amounts.tests tries chosen
  starts, with amounts and counts up to the largest Int and totals on both sides of the limit.
- That repeating doesn't take time for each pass. The tests use counts up to the largest Int.
- The messages of failures, and the demo.

The times above were measured by hand, and no test checks them.
