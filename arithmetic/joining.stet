// Follows one run with another.
part of level

fn Summary.join(self, next: Summary) -> Summary fails TotalTooLarge {
  proved require @leads_into(next)

  claim if succeeds {
    result.start_capacity == @start_capacity and result.end_capacity() == next.end_capacity()
  }

  claim every first: [Step] {
    every second: [Step] {
      if @describes(first) and next.describes(second) {
        if succeeds {
          result.describes(first + second)
        } else {
          overflows(@start_capacity, first + second)
        }
      }
    }
  } by {
    summaries_join(self, next, first, second)
  }

  after_empty = next.margins_from(@from_empty.level)
  after_full = next.margins_from(@from_full.level)
  Summary {
    start_capacity: @start_capacity,
    from_empty: @from_empty.followed_by(next.outcome_from(@from_empty.level)),
    from_full: @from_full.followed_by(next.outcome_from(@from_full.level)),
    least_room_from_empty: min(@least_room_from_empty, after_empty.least_room),
    lowest_level_from_full: min(@lowest_level_from_full, after_full.lowest_level),
  }
}

fn Outcome.followed_by(self, later: Outcome) -> Outcome fails TotalTooLarge {
  spec exact = @ledger().followed_by(later.ledger())

  claim if succeeds { result.ledger() == exact } else { exact.largest_total() > i128.max_value() }

  Outcome {
    ..later,
    offered: add_totals(@offered, later.offered),
    removed: add_totals(@removed, later.removed),
    spilled: add_totals(@spilled, later.spilled),
    shortfall: add_totals(@shortfall, later.shortfall),
  }
}

fn add_totals(a: Total, b: Total) -> Total fails TotalTooLarge {
  a.checked_add(b) else fail TotalTooLarge {}
}
