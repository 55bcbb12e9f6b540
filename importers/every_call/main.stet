// Makes every public call, with any arguments that their types allow. test/every_call.sh checks
// that none is missing, and proves this again in a program that adds the package.
import level { Amount, Count, Step, Summary, first_breach, summarize, summarize_repeated }

must not panic
must terminate

pub fn call_everything(
  capacity: Amount,
  steps: [Step],
  times: Count,
  start: Int,
  reserve: Amount,
  headroom: Amount,
  percent: Int,
) {
  first = summarize(capacity, steps).repeat(times).then_steps(steps)
  whole = first.then(summarize_repeated(first.end_capacity(), steps, times))
  Console.print("{whole.apply(start)} {whole.is_safe(start)} {whole == first}")
  Console.print("{whole.margins(start)} {whole.endurance(start, reserve, headroom)}")
  Console.print("{whole.level_of_percent(percent)}")

  Summary { start_capacity, from_empty, from_full, .. } = whole
  Console.print("{start_capacity} {from_empty} {from_full}")

  if whole.safe_starts() is some(starts) { Console.print("{starts.has(start)}") }
  if whole.starts_without_spill() is some(starts) { Console.print("{starts}") }
  if whole.starts_without_shortfall() is some(starts) { Console.print("{starts}") }
  if whole.starts_that_hold(reserve, headroom) is some(starts) { Console.print("{starts}") }
  if whole.percents_that_hold(reserve, headroom) is some(percents) { Console.print("{percents}") }
  if first_breach(capacity, steps, times, start, reserve, headroom) is some(breach) {
    Console.print("{breach}")
  }
}

fn main() {
  call_everything(10, [:add(3)], 2, 0, 1, 1, 50) catch failure { Console.print("{failure}") }
}
