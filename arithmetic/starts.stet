// Works out a run's outcome and margins from any start, given those from empty and from full.
part of level

// Compared with starting empty, each unit of the start has one fate. From the bottom up, the units
// cover a shortfall, replace part of an offer, last to the end, are removed by a reset, or spill.
// The differences between the two stored outcomes say how many units have each fate.
fn Summary.outcome_from(self, start: Amount) -> Outcome {
  proved require start <= @start_capacity

  claim result.ledger() == @ledger_from(start)

  covering = min(start, @avoidable_shortfall())
  replacing = min(start - covering, Int(@from_empty.offered - @from_full.offered))
  lasting = min(start - covering - replacing, @from_full.level - @from_empty.level)
  spilling = max(0, @avoidable_spill() - (@start_capacity - start))
  drained = start - covering - replacing - lasting - spilling
  Outcome {
    capacity: @from_empty.capacity,
    level: @from_empty.level + lasting,
    offered: @from_empty.offered - replacing,
    removed: @from_empty.removed + covering + drained,
    spilled: @from_empty.spilled + spilling,
    shortfall: @from_empty.shortfall - covering,
  }
}

// Each unit of the start that isn't needed to cover a shortfall raises the lowest level by one, up
// to what it is from full. Room that isn't needed to avoid a spill does the same for the least
// room.
fn Summary.margins_from(self, start: Amount) -> Margins {
  proved require start <= @start_capacity

  claim result.gaps() == @gaps_from(start)

  spare_units = start - @avoidable_shortfall()
  spare_room = @start_capacity - start - @avoidable_spill()
  Margins {
    lowest_level: spare_units.clamp(0, @lowest_level_from_full),
    least_room: spare_room.clamp(0, @least_room_from_empty),
  }
}

// How much less the run falls short from full than from empty.
fn Summary.avoidable_shortfall(self) -> Amount { Int(@from_empty.shortfall - @from_full.shortfall) }

// How much less the run spills from empty than from full.
fn Summary.avoidable_spill(self) -> Amount { Int(@from_full.spilled - @from_empty.spilled) }
