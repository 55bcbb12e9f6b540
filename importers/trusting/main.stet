// Proves a claim of its own from the package's. test/release.sh proves it again in a program that
// trusts a release.
import level { Amount, Step, summarize }

must not panic

pub fn safe_start_loses_nothing(capacity: Amount, steps: [Step], start: Int) -> Bool {
  claim succeeds and result

  run = summarize(capacity, steps)
  if not run.is_safe(start) { return true }
  outcome = run.apply(start)
  outcome.spilled == 0 and outcome.shortfall == 0
}

fn main() { _ = safe_start_loses_nothing(10, [:add(3)], 5) }
