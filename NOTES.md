# Notes

## Open questions about the spec
The first three were settled in favor of a summary that is both exact and of a fixed size.

- **Does a change of limit include the lower limit?** Here empty is always 0, and only the capacity
  changes. A floor that rose past the level would have to bring units in. Which starts get those,
  and which run short instead, can alternate without end, so no fixed size could hold both totals.
  The alternative is a moving floor with one total for the two.
- **Does a top-up go all the way to full?** Here it does, and a reset goes to any exact level, up or
  down. "Raise it to at least 40" isn't a step, since it alternates with shortfalls in the same way.
  The alternative is to count what it brings in as a shortfall, as `:withdraw(40), :add(40)` does.
- **Does "any start" include any starting capacity?** Here a summary is for one starting capacity,
  and for every level within it. One that suited every capacity would have to remember each swing of
  a run such as +90, -70, +60, -20. So `repeat` refuses a second pass of a run that ends with
  another capacity, and a piece of a run can't be summarized until its starting capacity is known.
  The alternative is a summary that grows with its run.
- **Should a program be able to save a summary, or send it to another?** Here it can't. Steps and
  outcomes can be written as JSON, but a summary can only be made from steps, so a program that
  takes in a stream has to replay it after a restart. The alternative is a saved form that's checked
  as it's read, which would tie later versions to its layout.

## Rules that must always hold
1. A summary gives exactly the result of applying its steps one by one, however they were grouped.
2. Repeating a run gives exactly the result of writing it out that many times.
3. The start plus everything offered, less everything actually removed or spilled, equals the end.
4. The level is never below empty or above the capacity, and no total is negative.
5. A start is called safe only if nothing spills or runs short, and no such start is left out.
6. A total that is too large to hold is refused, and never wrapped or rounded.

## Other rules
- Reaching exactly empty or exactly full is safe.
- What a top-up or a reset offers isn't a shortfall, and what a reset removes isn't a spill.
- `is_safe` returns false for a start outside the limits, and doesn't fail.
- Repeating a run 0 times gives the empty run, and once gives the run itself, even if it changes the
  capacity.
