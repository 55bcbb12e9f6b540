#!/bin/sh
# Adds the package to a new program, as a user would. A program that says `must not panic` has to
# prove the package's guards again, and that can fail even though they're proved in this folder.
set -eu

package=$PWD
work=$(mktemp -d)
trap 'rm -rf "$work"' EXIT

stet new "$work/importer" tool empty
cd "$work/importer"
stet add "$package" local/level

# The README's example, with that line added.
awk '
  /^```/ { is_example = ($0 == "```stet"); next }
  is_example { print; if (/^import /) print "\nmust not panic" }
' "$package/README.md" > src/main.stet

stet prove
stet run > "$work/printed"
diff - "$work/printed" <<'END'
25 left, 20 short
start with 60 to 80
20000000000 spilled
END
