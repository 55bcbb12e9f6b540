import level { Levels, Outcome }

const shrinking: List<Step> = [:set_capacity(80), :withdraw(5)]

test "no passes are the run of no steps at the starting capacity" {
  run = follow_recipe(100, shrinking, 0)
  expect run == summarize(100, [])
  expect run.apply(50) == Outcome { capacity: 100, level: 50 }
  expect run.safe_starts() == Levels { lowest: 0, highest: 100 }
}

test "one pass spills what no longer fits" {
  run = follow_recipe(100, shrinking, 1)
  expect run.apply(50) == Outcome { capacity: 80, level: 45, removed: 5 }
  expect run.apply(100) == Outcome { capacity: 80, level: 75, removed: 5, spilled: 20 }
}

test "more passes drain the tank and then run short" {
  expect follow_recipe(100, shrinking, 3).apply(50)
    == Outcome { capacity: 80, level: 35, removed: 15 }
  expect follow_recipe(100, shrinking, 11).apply(50)
    == Outcome { capacity: 80, level: 0, removed: 50, shortfall: 5 }
}

test "the largest count is exact" {
  expect follow_recipe(100, shrinking, 9_223_372_036_854_775_807).apply(50)
    == Outcome { capacity: 80, level: 0, removed: 50, shortfall: 46_116_860_184_273_878_985 }
}

test "later passes top up to the larger capacity" {
  growing: List<Step> = [:add(1), :top_up, :set_capacity(20)]
  expect follow_recipe(10, growing, 0).apply(0) == Outcome { capacity: 10, level: 0 }
  expect follow_recipe(10, growing, 3).apply(0)
    == Outcome { capacity: 20, level: 20, offered: 21, spilled: 1 }
}
