#!/bin/sh
# Publishes the package to an empty folder, and uses that release. `stet publish` passes even if it
# can't hand on the proofs, so this reads what it prints.
set -eu

package=$PWD
work=$(mktemp -d)
trap 'rm -rf "$work"' EXIT

# Publishing writes a file in the package's folder, so this works on a copy.
mkdir "$work/level" "$work/releases"
for entry in *; do
  case $entry in tmp | out | dist) ;; *) cp -R "$entry" "$work/level" ;; esac
done

cd "$work/level"
status=0
stet publish "$work/releases" level 1.0.0 > "$work/published" 2>&1 || status=$?
cat "$work/published"
[ $status = 0 ]
if grep -q 'error:' "$work/published"; then echo "publishing printed an error"; exit 1; fi
grep -q 'Programs that trust level will assume its claims\.' "$work/published" || {
  echo "publishing has to say that programs will assume the package's claims"
  exit 1
}

# A program that doesn't trust the release can still prove that it never panics.
cd "$package"
test/importer.sh "$work/releases"

# One that does is given the package's claims, and can prove its own from them.
stet new "$work/trusting" tool empty
cd "$work/trusting"
echo "source local $work/releases" >> package.stet
stet add local/level
sed 's|^package local/level .*|& trusted|' package.stet > "$work/package.stet"
mv "$work/package.stet" package.stet

cat > src/main.stet <<'END'
import local/level { Amount, Step, summarize }

must not panic

pub fn safe_start_loses_nothing(capacity: Amount, steps: [Step], start: Int) -> Bool {
  claim succeeds and result

  run = summarize(capacity, steps)
  if not run.is_safe(start) { return true }
  outcome = run.apply(start)
  outcome.spilled == 0 and outcome.shortfall == 0
}

fn main() { _ = safe_start_loses_nothing(10, [:add(3)], 5) }
END

stet prove -v > "$work/proved" 2>&1 || status=$?
cat "$work/proved"
[ $status = 0 ]
grep -q '^Assumed .*local/level' "$work/proved" || {
  echo "a program that trusts the package has to assume its claims"
  exit 1
}
