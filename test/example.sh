#!/bin/sh
# Runs README.md's example as it's written there, in a new program that adds the package. It adds
# this folder, or else the release in the folder that it's given.
. test/common.sh

enter_new_importer "$@"

# The example is the block of Stet that begins with an import. It gains one line, so that it's also
# proved not to panic.
sed -n '/^import /,/^```/p' "$package/README.md" |
  awk '!/^```/ { print } /^import / { print "\nmust not panic" }' > src/main.stet

# Each line that prints ends with a comment that shows what it prints.
sed -n 's|.*Console\.print(.*)  // ||p' src/main.stet > "$work/shown"
[ -s "$work/shown" ] || fail "README.md's example has to show what it prints"

stet prove
stet run > "$work/printed"
diff "$work/shown" "$work/printed"
