# Reviews

## 2027-01-08, at ac8126b: no bug found

### What was tried
- A separate program that adds the package matched an independent Python model on 150,000 random
  cases. They had nested joins and repeats, changes of limit, and amounts and counts up to the
  largest Int. Outcomes, margins, every range of starts, endurance, first breaches, percents and
  refusals were all compared. About 64,000 cases had a range of percents, and 12,000 of those had an
  end that moved inward.
- The eight cases of the ticket on percents come out as written.
- These edges came out right: a total of exactly 2^127 - 1 and one more, an endurance of exactly the
  largest Int, and a first breach in the last of that many passes.
- Ten million steps, repeated the largest Int times, were read, summarized and searched for a breach
  in 1.4 s. A million took 0.1 s.
- An importer that says `must not panic` and `must terminate` proves with each of 14 calls or pairs
  of calls by itself, and one such importer was released. It can't forge or edit a summary. A
  negative amount stops it at its own line.

### For the owner to decide
Each of these was seen, and README.md or NOTES.md already gives it. None counts as a bug.
1. **An end of the percents isn't always the nearest percent, as the ticket words it.** With capacity
   1000, withdraw 124 and add 319 holds from 124 to 805. The nearest percents are 12 and 81, and the
   program gives 13 to 80. From 12 percent the run is 4 short, and from 81 it spills 5, so SPEC.md's
   rule on safe starts is on the program's side. This is the open question in NOTES.md.
2. **No range of percents doesn't mean that no start holds.** With capacity 10,000, no steps, reserve
   4710 and headroom 5210, the starts 4710 to 4790 hold, and the percents are none. A caller who
   reads that as "this plan can't work" is wrong, and has to ask `starts_that_hold` to find out.
3. **A percent is only safe on a device that rounds as the package does.** With capacity 250,
   withdraw 3 gives 1 to 100 percent, since 1 percent is 2.5 and stands for 3. A valve that rounds
   down fills to 2, and the run is 1 short. The ticket asks for this rounding, and the difference is
   never more than one unit.
4. **In a small tank, the range leaves out some percents that hold.** With capacity 10, withdraw 3
   and add 8 gives 30 to 50, though 25 to 54 all stand for starts that hold. That errs on the safe
   side, and follows the ticket.
5. **Near 2^127, one grouping can be refused where another succeeds.** Let M be the largest Int, and
   the capacity. Take a top-up, then 2M + 4 withdrawals of M, then one of 2. Joined from the left,
   that succeeds. Summarizing the withdrawals first is `TotalTooLarge`, since they'd overflow from
   empty. It's a refusal and not a wrong answer, and no real tank comes near it.

## 2027-01-08, at 34972c6: no bug found

### What was tried
This review looked where the one above didn't. Everything ran from separate programs that add the
package.
- **Other targets.** Native, JavaScript and Wasm, in two builds each, gave identical answers and
  failure messages on 365,640 cases. Of those, 120,000 had numbers near 2^31, 2^53 and the largest
  Int, and near where a percent's product passes the last two.
- **Every tiny case.** A new Python model replayed the 325,640 of those cases that had few passes,
  and all matched. They included every run of up to three steps, with capacities and amounts from 0
  to 3, from every start, with a reserve and a headroom of 0 or 1. Each was repeated by `repeat`, by
  `summarize_repeated` and by README.md's recipe for a change of capacity.
- **Indirect ways in.** Steps that are read from JSON are refused if an amount is negative,
  fractional or too large. Editing a step below 0 stops the caller. A summary can't be changed by a
  nested field, `swap`, `..` or an `edit` pattern, or made by JSON or a test's generator. It works
  as a constant and in a Set.
- **Streams and times.** Five million steps, fed to `then_steps` 1, 7 or 4096 at a time, equaled the
  summary of the whole list. One at a time took 0.3 s. With capacities and counts up to the largest
  Int, `repeat`, the percents and the first breach of a two-step run each took under 80 ns.
- **Shipping.** The package was published to a local folder and added from there. README.md's
  example printed what it says. An importer with `must not panic` proved its own claims, that a safe
  start loses nothing and that the lowest percent keeps the reserve, and was released. The demo and
  the benchmark run as README.md says.

### For the owner to decide
Each of these was seen, and none counts as a bug. The five above still stand.
1. **`stet publish` passes, but prints `malformed-claim` errors.** They name level.stet's lines 52,
   370, 399, 422 and 448, whose claims use definitions in proofs/. It says that importers will have
   to prove the claims that they rely on themselves. That worked, and took about 4 s the first time.
   It also says that there's no LICENSE file, so users get no license.
2. **A run with a top-up never holds with any headroom.** With capacity 100, withdraw 10 and top up
   is safe from 10 to 100. With a headroom of 1, no start holds. So a plan with a generator, like the
   demo's, can't ask for headroom on its other steps. README.md says that a top-up leaves no room.
3. **A run that ends with another capacity has no endurance.** With capacity 100, change the limit to
   80 and withdraw 5. From 50, `endurance` is refused, though ten passes hold. README.md says so, and
   `first_breach` does answer, with pass 11.
4. **README.md's recipe for repeating such a run panics for no passes.** With `times` of 0,
   `first.then(later.repeat(times - 1))` passes -1 and stops the caller at its own line. The recipe
   doesn't say that it needs at least one pass. `repeat` and `summarize_repeated` both accept 0.
5. **A stream can't be resumed after a restart without its steps.** A summary has no saved form, as
   NOTES.md says, and a record that holds one can't be JSON. So a program that takes in a stream has
   to keep every step.
