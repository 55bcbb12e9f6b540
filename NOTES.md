# Notes

## Open questions about the spec
Each of these was settled in favor of a summary that is both exact and of a fixed size.

- **Does a change of limit include the lower limit?** Here empty is always 0, and only the capacity
  changes. A floor that rose past the level would have to bring units in. Which starts get those,
  and which run short instead, can alternate without end, so no fixed size could hold both totals.
- **Does a top-up go all the way to full?** Here it does, and a reset goes to any exact level, up or
  down. "Raise it to at least 40" isn't a step, since it alternates with shortfalls in the same way.
- **Does "any start" include any starting capacity?** Here a summary is for one starting capacity,
  and for every level within it. One that suited every capacity would have to remember each swing of
  a run such as +90, -70, +60, -20.

## Rules that must always hold
1. A summary gives exactly the result of applying its steps one by one, however they were grouped.
2. Repeating a run gives exactly the result of writing it out that many times.
3. The start plus everything offered, less everything actually removed or spilled, equals the end.
4. The level is never below empty or above the capacity, and no total is negative.
5. A start is called safe only if nothing spills or runs short, and no such start is left out.
6. A total that is too large to hold is refused, and never wrapped or rounded.

## Other rules
- Reaching exactly empty or exactly full is safe.
- What a top-up or a reset offers isn't a shortfall, and what a reset removes isn't a spill.
- `is_safe` returns false for a start outside the limits, and doesn't fail.
- Repeating a run 0 times gives the empty run, and once gives the run itself, even if it changes the
  capacity.
