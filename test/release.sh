#!/bin/sh
# Publishes the package to an empty folder. `stet publish` passes even if it can't hand on the
# proofs, so this reads what it prints.
set -eu

work=$(mktemp -d)
trap 'rm -rf "$work"' EXIT

# Publishing writes a file in the package's folder, so this works on a copy.
mkdir "$work/level" "$work/releases"
for entry in *; do
  case $entry in tmp | out | dist) ;; *) cp -R "$entry" "$work/level" ;; esac
done

cd "$work/level"
status=0
stet publish "$work/releases" level 1.0.0 > "$work/published" 2>&1 || status=$?
cat "$work/published"
[ $status = 0 ]
if grep -q 'error:' "$work/published"; then echo "publishing printed an error"; exit 1; fi
grep -q 'Programs that trust level will assume its claims\.' "$work/published" || {
  echo "publishing has to say that programs will assume the package's claims"
  exit 1
}
