// A second account of what the steps mean, with a proof that model.stet agrees with it for amounts
// of any size. This tank moves one unit at a time, so it shares no formula with the model or the
// code. Keep it that way, or one slip could change both.
part of proved

// Each unit fits or spills.
spec fn pour(tank: Ledger, units: Int) -> Ledger {
  if units <= 0 { return tank }
  before = pour(tank, units - 1)
  if before.level == before.capacity {
    Ledger { ..before, offered: before.offered + 1, spilled: before.spilled + 1 }
  } else {
    Ledger { ..before, offered: before.offered + 1, level: before.level + 1 }
  }
}

// Each unit is there or is missed.
spec fn draw(tank: Ledger, units: Int) -> Ledger {
  if units <= 0 { return tank }
  before = draw(tank, units - 1)
  if before.level == 0 {
    Ledger { ..before, shortfall: before.shortfall + 1 }
  } else {
    Ledger { ..before, removed: before.removed + 1, level: before.level - 1 }
  }
}

// Units run over the edge until the rest fit.
spec fn run_over(tank: Ledger) -> Ledger {
  decreases max(tank.level - tank.capacity, 0)

  if tank.level <= tank.capacity { return tank }
  run_over(Ledger { ..tank, level: tank.level - 1, spilled: tank.spilled + 1 })
}

spec fn take_step(tank: Ledger, step: Step) -> Ledger {
  match step {
    :add(amount) => pour(tank, amount)
    :withdraw(amount) => draw(tank, amount)
    :top_up => pour(tank, tank.capacity - tank.level)
    :reset(target) if target < tank.level => draw(tank, tank.level - target)
    :reset(target) => pour(tank, target - tank.level)
    :set_capacity(capacity) => run_over(Ledger { ..tank, capacity })
  }
}

spec fn unit_by_unit(capacity: Int, start: Int, steps: [Step]) -> Ledger {
  last = steps.last()
    else return Ledger { capacity, level: start, offered: 0, removed: 0, spilled: 0, shortfall: 0 }

  take_step(unit_by_unit(capacity, start, steps[..steps.size - 1]), last)
}

pub proof fn model_matches_tank(capacity: Int, start: Int, steps: [Step]) {
  require 0 <= start <= capacity

  claim one_by_one(capacity, start, steps) == unit_by_unit(capacity, start, steps)

  if steps.last() is some(last) {
    earlier = steps[..steps.size - 1]
    model_matches_tank(capacity, start, earlier)
    step_matches_tank(one_by_one(capacity, start, earlier), last)
  }
}

proof fn step_matches_tank(tank: Ledger, step: Step) {
  require 0 <= tank.level <= tank.capacity

  claim take_step(tank, step) == tank.after(step)

  match step {
    :add(amount) => pouring_adds_up(tank, amount)
    :withdraw(amount) => drawing_adds_up(tank, amount)
    :top_up => pouring_adds_up(tank, tank.capacity - tank.level)
    :reset(target) if target < tank.level => drawing_adds_up(tank, tank.level - target)
    :reset(target) => pouring_adds_up(tank, target - tank.level)
    :set_capacity(capacity) => running_over_adds_up(Ledger { ..tank, capacity })
  }
}

proof fn pouring_adds_up(tank: Ledger, units: Int) {
  require tank.level <= tank.capacity, units >= 0

  spec fitted = min(units, tank.capacity - tank.level)

  claim pour(tank, units) == Ledger {
    ..tank,
    level: tank.level + fitted,
    offered: tank.offered + units,
    spilled: tank.spilled + units - fitted,
  }
}

proof fn drawing_adds_up(tank: Ledger, units: Int) {
  require tank.level >= 0, units >= 0

  spec found = min(units, tank.level)

  claim draw(tank, units) == Ledger {
    ..tank,
    level: tank.level - found,
    removed: tank.removed + found,
    shortfall: tank.shortfall + units - found,
  }
}

proof fn running_over_adds_up(tank: Ledger) {
  spec excess = max(tank.level - tank.capacity, 0)

  claim run_over(tank)
    == Ledger { ..tank, level: tank.level - excess, spilled: tank.spilled + excess }
}
