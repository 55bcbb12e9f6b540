// Judges a run by a reserve and a headroom, which never change what it does.
//
// A run holds from a start if nothing spills or runs short, its lowest level is at least the
// reserve, and its least room is at least the headroom.
part of level

// How many whole passes in a row hold.
pub type Endurance = passes(Count) | forever

// The starts from which the run holds, or none if there aren't any.
pub fn Summary.starts_that_hold(self, reserve: Amount, headroom: Amount) -> Levels? {
  claim terminates
  claim never allocates

  safe = try @safe_starts()
  if reserve > @lowest_level_from_full or headroom > @least_room_from_empty { return none }

  lowest = safe.lowest + reserve
  highest = safe.highest - headroom
  if lowest > highest { return none }
  Levels { lowest, highest }
}

// Returns how many passes of this run hold, one after another. Like one that's repeated, the run
// has to end with the capacity that it starts with.
pub fn Summary.endurance(self, start: Int, reserve: Amount, headroom: Amount) -> Endurance
    fails StartOutOfRange | CapacityMismatch {
  claim terminates
  claim never allocates

  check_start(start, @start_capacity)
  @check_leads_into(self)
  @endurance_from(start, reserve, headroom)
}

fn Summary.endurance_from(self, start: Amount, reserve: Amount, headroom: Amount) -> Endurance {
  starts = @starts_that_hold(reserve, headroom) else return :passes(0)
  if not starts.has(start) { return :passes(0) }

  // With no drift, every later pass starts where the first one ends.
  drift = @drift()
  if drift == 0 {
    return if starts.has(@outcome_from(start).level) { :forever } else { :passes(1) }
  }

  // Otherwise each starts a little nearer to one end of the starts that hold.
  more = if drift > 0 { (starts.highest - start) / drift } else { (start - starts.lowest) / -drift }
  :passes(1 + more)
}
