# What the scripts in this folder share. It has no #! line, so it isn't run as one of them.
set -eu

package=$PWD
work=$(mktemp -d)
trap 'rm -rf "$work"' EXIT

fail() {
  echo "$1"
  exit 1
}

# Creates a program that adds the package as a user would, and changes to its folder. It adds the
# release in the folder $1, or without that, the package's own folder.
enter_new_importer() {
  stet new "$work/importer" tool empty
  cd "$work/importer"
  if [ $# = 0 ]; then
    stet add "$package" local/level
  else
    echo "source local $1" >> package.stet
    stet add local/level
  fi
}

# Makes importers/$1 that program's source. Only the name that it imports the package by changes.
use_source() {
  for file in "$package/importers/$1"/*; do
    sed 's|^import level |import local/level |' "$file" > "src/${file##*/}"
  done
}
