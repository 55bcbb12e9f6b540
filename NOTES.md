# Notes

## Open questions about the spec
None.

## Rules that must always hold
1. Outcomes, margins and the first breach are exactly what applying the steps one by one gives,
   however the run was grouped or repeated. That goes for README.md's recipe too, for every count
   from 0 up, unless a total is refused as too large.
2. The start plus everything offered, less everything actually removed or spilled, equals the end.
   The level is never below empty or above the capacity, and no total is negative.
3. A start is said to hold exactly when it does, and every percent in the range to start from stands
   for such a start. With no reserve or headroom, those are the safe starts: all of those from which
   nothing spills or runs short, and no others.
4. For every count from 1 up, that many passes hold exactly when the endurance is at least that
   count, or forever.
5. Two summaries are equal exactly when they start with the same capacity, and have the same outcome
   and margins from every start.
6. 0 percent is empty, 100 percent is full, and a higher percent never stands for a lower level.
7. A total that is too large to hold is refused, and never wrapped or rounded. Margins, the starts
   that hold, endurance and the first breach are never refused for large totals, and percents are
   worked out exactly for every capacity up to the largest.
8. A summary is fixed in size. Joining, repeating and both calls on percents take constant time, and
   no call takes time for each pass.
9. Publishing prints no error, and programs that trust the release assume its claims. A program that
   says `must not panic` can use the package, whether or not it trusts it.

## Other rules
- A summary has no saved form. It can only be made from steps.
- Reaching exactly empty or exactly full is safe.
- What a top-up or a reset offers isn't a shortfall, and what a reset removes isn't a spill.
- `is_safe` returns false for a start outside the limits, and doesn't fail.
- Repeating a run 0 times gives the empty run, and once gives the run itself, even if it changes the
  capacity.
- A negative reserve or headroom panics before the call begins, so it does that even if the start
  would have been refused.
