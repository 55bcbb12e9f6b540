// Follows README.md's recipe for repeating a run that changes the capacity. test/recipe.sh checks
// that it's the same line, and proves and tests this again in a program that adds the package.
import level { Amount, Count, Step, Summary, summarize }

must not panic

pub fn follow_recipe(capacity: Amount, steps: [Step], times: Count) -> Summary {
  first = summarize(capacity, steps)
  later = summarize(first.end_capacity(), steps)
  if times == 0 { first.repeat(0) } else { first.then(later.repeat(times - 1)) }
}

fn main() { _ = follow_recipe(100, [:set_capacity(80)], 3) }
