// A negative number has to stop the caller at its own line, before it gets into the package.
import level { Amount, Count, first_breach, summarize, summarize_repeated }
import runtime
import sim
import tasks

type Entry =
  | capacity
  | capacity_to_repeat
  | add
  | withdraw
  | reset
  | set_capacity
  | count_of_passes
  | count_of_repeats
  | reserve_of_starts
  | headroom_of_starts
  | reserve_of_percents
  | headroom_of_percents
  | reserve_of_endurance
  | headroom_of_endurance
  | capacity_to_breach
  | count_to_breach
  | reserve_to_breach
  | headroom_to_breach

fn pass_as(entry: Entry, n: Int) {
  match entry {
    :capacity => _ = summarize(n, [])
    :capacity_to_repeat => _ = summarize_repeated(n, [], 0)
    :add => _ = summarize(10, [:add(n)])
    :withdraw => _ = summarize(10, [:withdraw(n)])
    :reset => _ = summarize(10, [:reset(n)])
    :set_capacity => _ = summarize(10, [:set_capacity(n)])
    :count_of_passes => _ = summarize_repeated(10, [], n)
    :count_of_repeats => _ = summarize(10, []).repeat(n)
    :reserve_of_starts => _ = summarize(10, []).starts_that_hold(n, 0)
    :headroom_of_starts => _ = summarize(10, []).starts_that_hold(0, n)
    :reserve_of_percents => _ = summarize(10, []).percents_that_hold(n, 0)
    :headroom_of_percents => _ = summarize(10, []).percents_that_hold(0, n)
    :reserve_of_endurance => _ = summarize(10, []).endurance(5, n, 0)
    :headroom_of_endurance => _ = summarize(10, []).endurance(5, 0, n)
    :capacity_to_breach => _ = first_breach(n, [], 0, 0, 0, 0)
    :count_to_breach => _ = first_breach(10, [], n, 5, 0, 0)
    :reserve_to_breach => _ = first_breach(10, [], 0, 5, n, 0)
    :headroom_to_breach => _ = first_breach(10, [], 0, 5, 0, n)
  }
}

test "a negative amount, capacity or count panics in the caller's code" {
  entry = each(Entry.all)
  n = each(-1, Int.min_value())
  sim.allow_panics(1)
  expect tasks.isolated(() => pass_as(entry, n)) fails tasks.StopReport { reason: :panic, .. }
  stop = try runtime.last_stop()
  expect stop.kind == "Where" and stop.file.ends_with("negative_input.tests")
}

test "any amount, capacity or count from 0 up is accepted" {
  expect pass_as(each(Entry.all), each(0, 1, Int.max_value())) succeeds
}

test "outside input can be checked first" (n: Int) {
  expected: Int? = if n >= 0 { n } else { none }
  expect Amount.of(n) == expected
  expect Count.of(n) == expected
}
