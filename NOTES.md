# Notes

## Open questions about the spec
None.

## Rules that must always hold
1. A summary gives exactly the result of applying its steps one by one, however they were grouped.
2. Repeating a run gives exactly the result of writing it out that many times. So does README.md's
   recipe for a run that changes the capacity, for every count from 0 up, unless a total is refused
   as too large.
3. The start plus everything offered, less everything actually removed or spilled, equals the end.
4. The level is never below empty or above the capacity, and no total is negative.
5. A start is called safe only if nothing spills or runs short, and no such start is left out.
6. A total that is too large to hold is refused, and never wrapped or rounded.
7. Margins and the first breach are exactly what applying the steps one by one shows, however the
   run was grouped or repeated.
8. A start is said to hold exactly when it does. With no reserve or headroom, those are the safe
   starts.
9. For every count from 1 up, that many passes hold exactly when the endurance is at least that
   count, or forever.
10. Two summaries are equal exactly when they start with the same capacity, and have the same
    outcome and margins from every start.
11. A summary is fixed in size, and joining and repeating take constant time. Margins, the starts
    that hold, endurance and the first breach take no time for each pass, and are never refused for
    large totals.
12. 0 percent is empty, 100 percent is full, and a higher percent never stands for a lower level.
13. Every percent in the range to start from stands for a start that holds (rules 5 and 8).
14. The level of a percent and the percents to start from are worked out exactly and in constant
    time, for every capacity up to the largest.
15. Publishing prints no error, and programs that trust the release assume its claims. A program
    that says `must not panic` can use the package, whether or not it trusts it.

## Other rules
- Empty is always 0. A change of limit only moves the capacity.
- A top-up goes all the way to full. No step raises the level to "at least" some amount.
- A summary is for one starting capacity, and for every level within it.
- A summary has no saved form for now. It can only be made from steps.
- Reaching exactly empty or exactly full is safe.
- What a top-up or a reset offers isn't a shortfall, and what a reset removes isn't a spill.
- `is_safe` returns false for a start outside the limits, and doesn't fail.
- Repeating a run 0 times gives the empty run, and once gives the run itself, even if it changes the
  capacity.
- The endurance of a run that ends with another capacity is refused even if its first pass doesn't
  hold.
- A negative reserve or headroom panics before the call begins, so it does that even if the start
  would have been refused.
- A pattern that takes a summary apart must allow for more fields than it names.
- A whole percent from 0 to 100 stands for its share of the starting capacity, to the nearest unit,
  with a half going up. Any other percent is refused, and the refusal gives it.
- Each end of the percents to start from is the nearest percent to that end of the starts that hold,
  with a half going up, or the next one inward if that one doesn't hold. There are none if no whole
  percent holds. With a capacity of 0, they're 0 to 100 if its one start holds.
