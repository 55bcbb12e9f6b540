// Follows one run with another.
part of level

// Whether the next run starts with the capacity that this one ends with. A `proved require` uses
// this and not end_capacity(), since one that calls running code keeps an importer from proving
// `must not panic`.
spec fn Summary.leads_into(self, next: Summary) -> Bool {
  @from_empty.capacity == next.start_capacity
}

fn Summary.join(self, next: Summary) -> Summary fails TotalTooLarge {
  proved require @leads_into(next)

  claim if succeeds {
    result.start_capacity == @start_capacity and result.end_capacity() == next.end_capacity()
  }

  claim every first: [Step] {
    every second: [Step] {
      if @describes(first) and next.describes(second) {
        if succeeds {
          result.describes(first + second)
        } else {
          overflows(@start_capacity, first + second)
        }
      }
    }
  } by {
    summaries_join(self, next, first, second)
  }

  @extended(
    next.margins_from(@from_empty.level).least_room,
    next.margins_from(@from_full.level).lowest_level,
    @from_empty.followed_by(next.outcome_from(@from_empty.level)),
    @from_full.followed_by(next.outcome_from(@from_full.level)),
  )
}

// The summary of this run followed by more. It's given the margins of the rest, and the outcomes of
// the whole. The margins come first because working them out first takes fewer instructions.
inline fn Summary.extended(
  self,
  later_room: Amount,
  later_level: Amount,
  from_empty: Outcome,
  from_full: Outcome,
) -> Summary {
  proved require are_extremes(@start_capacity, from_empty.ledger(), from_full.ledger())

  Summary {
    start_capacity: @start_capacity,
    from_empty,
    from_full,
    least_room_from_empty: min(@least_room_from_empty, later_room),
    lowest_level_from_full: min(@lowest_level_from_full, later_level),
  }
}

fn Outcome.followed_by(self, later: Outcome) -> Outcome fails TotalTooLarge {
  spec exact = @ledger().followed_by(later.ledger())

  claim if succeeds { result.ledger() == exact } else { exact.largest_total() > i128.max_value() }

  Outcome {
    ..later,
    offered: add_totals(@offered, later.offered),
    removed: add_totals(@removed, later.removed),
    spilled: add_totals(@spilled, later.spilled),
    shortfall: add_totals(@shortfall, later.shortfall),
  }
}

fn add_totals(a: Total, b: Total) -> Total fails TotalTooLarge {
  a.checked_add(b) else fail TotalTooLarge {}
}
