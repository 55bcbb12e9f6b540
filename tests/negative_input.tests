// A negative number has to stop the caller at its own line, before it gets into the package.
import level { Amount, Count, summarize, summarize_repeated }
import runtime
import sim
import tasks

type Entry =
  | capacity
  | capacity_to_repeat
  | add
  | withdraw
  | reset
  | set_capacity
  | count_of_passes
  | count_of_repeats

fn pass_as(entry: Entry, n: Int) {
  _ = match entry {
    :capacity => summarize(n, [])
    :capacity_to_repeat => summarize_repeated(n, [], 0)
    :add => summarize(10, [:add(n)])
    :withdraw => summarize(10, [:withdraw(n)])
    :reset => summarize(10, [:reset(n)])
    :set_capacity => summarize(10, [:set_capacity(n)])
    :count_of_passes => summarize_repeated(10, [], n)
    :count_of_repeats => summarize(10, []).repeat(n)
  }
}

test "a negative amount, capacity or count panics in the caller's code" {
  entry = each(Entry.all)
  n = each(-1, Int.min_value())
  sim.allow_panics(1)
  expect tasks.isolated(() => pass_as(entry, n)) fails tasks.StopReport { reason: :panic, .. }
  stop = try runtime.last_stop()
  expect stop.kind == "Where" and stop.file.ends_with("negative_input.tests")
}

test "any amount, capacity or count from 0 up is accepted" {
  expect pass_as(each(Entry.all), each(0, 1, Int.max_value())) succeeds
}

test "outside input can be checked first" (n: Int) {
  expected: Int? = if n >= 0 { n } else { none }
  expect Amount.of(n) == expected
  expect Count.of(n) == expected
}
