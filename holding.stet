// Judges a run by a reserve and a headroom, which never change what it does.
//
// A run holds from a start if nothing spills or runs short, its lowest level is at least the
// reserve, and its least room is at least the headroom.
part of level

// The starts from which the run holds, or none if there aren't any.
pub fn Summary.starts_that_hold(self, reserve: Amount, headroom: Amount) -> Levels? {
  claim terminates
  claim never allocates

  safe = try @safe_starts()
  if reserve > @lowest_level_from_full or headroom > @least_room_from_empty { return none }

  lowest = safe.lowest + reserve
  highest = safe.highest - headroom
  if lowest > highest { return none }
  Levels { lowest, highest }
}
