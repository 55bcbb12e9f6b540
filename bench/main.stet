// Times each operation. The checksums keep the compiler from dropping the work.
import level { Step, summarize }
import random

const rounds = 10_000_000

fn random_step(edit rng: random.Rng) -> Step {
  match rng.below(1000) {
    0 => :top_up
    1 => :reset(rng.below(10_000))
    2 => :set_capacity(rng.below(10_000))
    3..=500 => :add(rng.below(1000))
    else => :withdraw(rng.below(1000))
  }
}

fn report(name: Str, work: fn() -> i128) {
  began = Clock.monotonic()
  checksum = work()
  nanoseconds = (Clock.monotonic() - began).float_seconds() * 1e9 / F64(rounds)
  Console.print("{name}: {nanoseconds.to_fixed(1)} ns (checksum {checksum})")
}

fn sum_rounds<E>(round: fn(Int) -> i128 fails E) -> i128 {
  var sum: i128 = 0
  for index in 0..rounds {
    sum += round(index) catch _ { panic("every round's input is valid") }
  }

  sum
}

fn main() {
  var rng = random.new(1)
  steps = List.filled_by(rounds, _ => random_step(edit rng))
  report("summarize, per step", () => summarize(10_000, steps).from_full.spilled)

  day = summarize(rounds, [:withdraw(rng.below(1000)), :add(rng.below(1000))])
  report("apply", () => sum_rounds(start => day.apply(start).removed))
  report("repeat", () => sum_rounds(times => day.repeat(times << 32).from_full.removed))

  var days = day
  report("then", () => sum_rounds(_ => {
    days = days.then(day)
    days.from_full.removed
  }))
}
