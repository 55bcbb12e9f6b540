#!/bin/sh
# Adds the package to a new program, as a user would. A program that says `must not panic` has to
# prove the package's guards again, and that can fail even though they're proved in this folder.
# It adds this folder, or else the release in the folder that it's given.
set -eu

package=$PWD
work=$(mktemp -d)
trap 'rm -rf "$work"' EXIT

stet new "$work/importer" tool empty
cd "$work/importer"
if [ $# = 0 ]; then
  stet add "$package" local/level
else
  echo "source local $1" >> package.stet
  stet add local/level
fi

# The README's example, with that line added.
awk '
  /^```/ { is_example = ($0 == "```stet"); next }
  is_example { print; if (/^import /) print "\nmust not panic" }
' "$package/README.md" > src/main.stet

stet prove
stet run > "$work/printed"
diff - "$work/printed" <<'END'
25 left, 20 short
start with 60 to 80
20000000000 spilled
dips to 10
holds for 7 days
down to 5 on day 8
END

# Every public function, with any arguments that their types allow.
cat > src/main.stet <<'END'
import local/level { Amount, Count, Step, Summary, first_breach, summarize, summarize_repeated }

must not panic
must terminate

pub fn call_everything(
  capacity: Amount,
  steps: [Step],
  times: Count,
  start: Int,
  reserve: Amount,
  headroom: Amount,
  percent: Int,
) {
  first = summarize(capacity, steps).repeat(times).then_steps(steps)
  whole = first.then(summarize_repeated(first.end_capacity(), steps, times))
  Console.print("{whole.apply(start)} {whole.is_safe(start)} {whole == first}")
  Console.print("{whole.margins(start)} {whole.endurance(start, reserve, headroom)}")
  Console.print("{whole.level_of_percent(percent)}")

  Summary { start_capacity, from_empty, from_full, .. } = whole
  Console.print("{start_capacity} {from_empty} {from_full}")

  if whole.safe_starts() is some(starts) { Console.print("{starts.has(start)}") }
  if whole.starts_without_spill() is some(starts) { Console.print("{starts}") }
  if whole.starts_without_shortfall() is some(starts) { Console.print("{starts}") }
  if whole.starts_that_hold(reserve, headroom) is some(starts) { Console.print("{starts}") }
  if whole.percents_that_hold(reserve, headroom) is some(percents) { Console.print("{percents}") }
  if first_breach(capacity, steps, times, start, reserve, headroom) is some(breach) {
    Console.print("{breach}")
  }
}

fn main() {
  call_everything(10, [:add(3)], 2, 0, 1, 1, 50) catch failure { Console.print("{failure}") }
}
END

public_name='s/^pub fn ([A-Za-z]+\.)?([a-z0-9_]+).*/\2/p'
for name in $(sed -En "$public_name" "$package/level.stet" "$package/holding.stet" \
    "$package/percent.stet"); do
  grep -q "[^a-z_]$name(" src/main.stet || { echo "call_everything has to call $name"; exit 1; }
done

stet prove
