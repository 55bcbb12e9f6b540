#!/bin/sh
# Proves importers/every_call in a new program that adds the package. A program that says `must not
# panic` has to prove the package's guards again, and that can fail even though they're proved in
# this folder. It adds this folder, or else the release in the folder that it's given.
. test/common.sh

# The compiler lists the public calls, so it doesn't matter which of the module's files they're in.
stet doc level.stet --quiet > "$work/interface"
names=$(sed -En 's/^(pub|export) (inline )?fn ([A-Za-z]+\.)?([a-z0-9_]+).*/\4/p' "$work/interface")
[ -n "$names" ] || fail "found no public calls in what stet doc printed"
for name in $names; do
  grep -q "[^a-z_]$name(" importers/every_call/main.stet ||
    fail "importers/every_call has to call $name"
done

enter_new_importer "$@"
use_source every_call
stet prove
