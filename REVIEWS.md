# Reviews

## 2027-01-08, at ac8126b: no bug found

### What was tried
- A separate program that adds the package matched an independent Python model on 150,000 random
  cases. They had nested joins and repeats, changes of limit, and amounts and counts up to the
  largest Int. Outcomes, margins, every range of starts, endurance, first breaches, percents and
  refusals were all compared. About 64,000 cases had a range of percents, and 12,000 of those had an
  end that moved inward.
- The eight cases of the ticket on percents come out as written.
- These edges came out right: a total of exactly 2^127 - 1 and one more, an endurance of exactly the
  largest Int, and a first breach in the last of that many passes.
- Ten million steps, repeated the largest Int times, were read, summarized and searched for a breach
  in 1.4 s. A million took 0.1 s.
- An importer that says `must not panic` and `must terminate` proves with each of 14 calls or pairs
  of calls by itself, and one such importer was released. It can't forge or edit a summary. A
  negative amount stops it at its own line.

### For the owner to decide
Each of these was seen, and README.md or NOTES.md already gives it. None counts as a bug.
1. **An end of the percents isn't always the nearest percent, as the ticket words it.** With capacity
   1000, withdraw 124 and add 319 holds from 124 to 805. The nearest percents are 12 and 81, and the
   program gives 13 to 80. From 12 percent the run is 4 short, and from 81 it spills 5, so SPEC.md's
   rule on safe starts is on the program's side. This is the open question in NOTES.md.
2. **No range of percents doesn't mean that no start holds.** With capacity 10,000, no steps, reserve
   4710 and headroom 5210, the starts 4710 to 4790 hold, and the percents are none. A caller who
   reads that as "this plan can't work" is wrong, and has to ask `starts_that_hold` to find out.
3. **A percent is only safe on a device that rounds as the package does.** With capacity 250,
   withdraw 3 gives 1 to 100 percent, since 1 percent is 2.5 and stands for 3. A valve that rounds
   down fills to 2, and the run is 1 short. The ticket asks for this rounding, and the difference is
   never more than one unit.
4. **In a small tank, the range leaves out some percents that hold.** With capacity 10, withdraw 3
   and add 8 gives 30 to 50, though 25 to 54 all stand for starts that hold. That errs on the safe
   side, and follows the ticket.
5. **Near 2^127, one grouping can be refused where another succeeds.** Let M be the largest Int, and
   the capacity. Take a top-up, then 2M + 4 withdrawals of M, then one of 2. Joined from the left,
   that succeeds. Summarizing the withdrawals first is `TotalTooLarge`, since they'd overflow from
   empty. It's a refusal and not a wrong answer, and no real tank comes near it.
