#!/bin/sh
# Copies README.md's recipe for repeating a run that changes the capacity just as it's written
# there. It's proved for every count, and then run in a new program that adds the package.
set -eu

package=$PWD
work=$(mktemp -d)
trap 'rm -rf "$work"' EXIT

recipe=$(grep -o '`[^`]*later\.repeat([^`]*`' README.md | tr -d '`')
[ "$(printf '%s\n' "$recipe" | grep -c .)" = 1 ] || {
  echo "README.md has to give the recipe once, on one line"
  exit 1
}

# The proof goes in a copy of the package, since it needs lemmas that an importer can't use.
mkdir "$work/level"
cp -R ./*.stet proofs "$work/level"
cd "$work/level"

cat >> level.stet <<END

pub fn recipe(first: Summary, later: Summary, times: Count, steps: [Step]) -> Summary
    fails CapacityMismatch | TotalTooLarge {
  proved require first.describes(steps), later.describes(steps), first.leads_into(later)

  spec capacity = first.start_capacity
  spec later_steps = repeated(steps, times - 1)

  claim never panics
  claim succeeds or fails TotalTooLarge
  claim if succeeds {
    result.start_capacity == capacity and result.describes(repeated(steps, times))
  } else {
    overflows(capacity, repeated(steps, times)) or overflows(later.start_capacity, later_steps)
  }

  proof capacity_settles(capacity, later.start_capacity, steps)
  proof if times >= 1 and later.repeat(times - 1) returns rest {
    first_pass_splits_off(steps, times - 1)
    summaries_join(first, rest, steps, later_steps)
  }

  $recipe
}
END

stet prove --thorough level.stet recipe

stet new "$work/planner" tool empty
cd "$work/planner"
stet add "$package" local/level

cat > src/main.stet <<END
import local/level { Amount, Count, Step, Summary, summarize }

must not panic

pub fn follow_recipe(capacity: Amount, steps: [Step], times: Count) -> Summary {
  first = summarize(capacity, steps)
  later = summarize(first.end_capacity(), steps)
  $recipe
}

fn main() { _ = follow_recipe(100, [:set_capacity(80)], 3) }
END

cat > src/main.tests <<'END'
import local/level { Levels, Outcome }

const shrinking: List<Step> = [:set_capacity(80), :withdraw(5)]

test "no passes are the run of no steps at the starting capacity" {
  run = follow_recipe(100, shrinking, 0)
  expect run == summarize(100, [])
  expect run.apply(50) == Outcome { capacity: 100, level: 50 }
  expect run.safe_starts() == Levels { lowest: 0, highest: 100 }
}

test "one pass spills what no longer fits" {
  run = follow_recipe(100, shrinking, 1)
  expect run.apply(50) == Outcome { capacity: 80, level: 45, removed: 5 }
  expect run.apply(100) == Outcome { capacity: 80, level: 75, removed: 5, spilled: 20 }
}

test "more passes drain the tank and then run short" {
  expect follow_recipe(100, shrinking, 3).apply(50)
    == Outcome { capacity: 80, level: 35, removed: 15 }
  expect follow_recipe(100, shrinking, 11).apply(50)
    == Outcome { capacity: 80, level: 0, removed: 50, shortfall: 5 }
}

test "the largest count is exact" {
  expect follow_recipe(100, shrinking, 9_223_372_036_854_775_807).apply(50)
    == Outcome { capacity: 80, level: 0, removed: 50, shortfall: 46_116_860_184_273_878_985 }
}

test "later passes top up to the larger capacity" {
  growing: List<Step> = [:add(1), :top_up, :set_capacity(20)]
  expect follow_recipe(10, growing, 0).apply(0) == Outcome { capacity: 10, level: 0 }
  expect follow_recipe(10, growing, 3).apply(0)
    == Outcome { capacity: 20, level: 20, offered: 21, spilled: 1 }
}
END

stet prove
stet test
