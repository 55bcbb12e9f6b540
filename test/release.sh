#!/bin/sh
# Publishes the package to an empty folder, and uses that release, both with and without trusting
# it. `stet publish` passes even if it can't hand on the proofs, so this reads what it prints.
. test/common.sh

# Publishing writes a file in the package's folder, so this works on a copy.
mkdir "$work/level" "$work/releases"
for entry in *; do
  case $entry in tmp | out | dist) ;; *) cp -R "$entry" "$work/level" ;; esac
done

cd "$work/level"
status=0
stet publish "$work/releases" level 1.0.0 > "$work/published" 2>&1 || status=$?
cat "$work/published"
[ $status = 0 ]
if grep -q 'error:' "$work/published"; then fail "publishing printed an error"; fi
grep -q 'Programs that trust level will assume its claims\.' "$work/published" ||
  fail "publishing has to say that programs will assume the package's claims"

# A program that doesn't trust the release can run README.md's example, and can prove that no public
# call panics or runs forever.
cd "$package"
test/example.sh "$work/releases"
test/every_call.sh "$work/releases"

# One that does is given the package's claims, and can prove its own from them.
enter_new_importer "$work/releases"
sed 's|^package local/level .*|& trusted|' package.stet > "$work/package.stet"
mv "$work/package.stet" package.stet
use_source trusting

stet prove -v > "$work/proved" 2>&1 || status=$?
cat "$work/proved"
[ $status = 0 ]
grep -q '^Assumed .*local/level' "$work/proved" ||
  fail "a program that trusts the package has to assume its claims"
