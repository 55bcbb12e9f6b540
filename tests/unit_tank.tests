// A tank that moves one unit at a time, and so shares no formula with the package. Keep it apart
// from the model and the other tanks too, or one slip could change both.
import level { Amount, Margins, Outcome, Step }

fn pour_one(edit tank: Outcome) {
  tank.offered += 1
  if tank.level == tank.capacity { tank.spilled += 1 } else { tank.level += 1 }
}

fn draw_one(edit tank: Outcome) {
  if tank.level == 0 {
    tank.shortfall += 1
  } else {
    tank.level -= 1
    tank.removed += 1
  }
}

pub fn unit_by_unit(capacity: Amount, start: Amount, steps: [Step]) -> Outcome {
  var tank = Outcome { capacity, level: start }
  for step in steps {
    match step {
      :add(amount) => for _ in 0..amount { pour_one(edit tank) }
      :withdraw(amount) => for _ in 0..amount { draw_one(edit tank) }
      :top_up => while tank.level < tank.capacity { pour_one(edit tank) }
      :reset(target) => {
        while tank.level > target { draw_one(edit tank) }
        missing = target - tank.level
        for _ in 0..missing { pour_one(edit tank) }
      }
      :set_capacity(changed) => {
        tank.capacity = changed
        while tank.level > changed {
          tank.level -= 1
          tank.spilled += 1
        }
      }
    }
  }

  tank
}

// Looks at the tank at the start, and after each step.
pub fn watched_margins(capacity: Amount, start: Amount, steps: [Step]) -> Margins {
  var tank = Outcome { capacity, level: start }
  var margins = Margins { lowest_level: start, least_room: capacity - start }
  for step in steps {
    tank = unit_by_unit(tank.capacity, tank.level, [step])
    margins.lowest_level = min(margins.lowest_level, tank.level)
    margins.least_room = min(margins.least_room, tank.capacity - tank.level)
  }

  margins
}
