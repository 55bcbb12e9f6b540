#!/bin/sh
# Checks that README.md's recipe for repeating a run that changes the capacity is, word for word,
# the line that proved.stet proves and importers/recipe tests. Then it runs those tests in a new
# program that adds the package.
. test/common.sh

recipe=$(sed -n '/^```stet/,/^```$/p' README.md | grep 'later\.repeat(' || true)
[ "$(printf '%s\n' "$recipe" | grep -c .)" = 1 ] ||
  fail "README.md has to give the recipe once, on one line of a block of Stet"

expect_recipe_ends() {
  last_line=$(awk -v head="pub fn $2(" '
    index($0, head) == 1 { is_inside = 1 }
    is_inside && $0 == "}" { print previous; exit }
    { previous = $0 }
  ' "$1")
  [ "$last_line" = "  $recipe" ] || fail "$2 in $1 has to end with README.md's recipe"
}

expect_recipe_ends proved.stet repeat_by_recipe
expect_recipe_ends importers/recipe/main.stet follow_recipe

enter_new_importer
use_source recipe
stet prove
stet test
