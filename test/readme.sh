#!/bin/sh
# Follows README.md from an empty folder. Each of its programs has to draw no warning, and print
# what the console block after it shows.

set -eu
package=$PWD
folder=$(mktemp -d)
trap 'rm -rf "$folder"' EXIT
mkdir "$folder/example"
cd "$folder/example"

# Takes a language and a number, from 1, and prints that block of the README.
block() {
  awk -v fence="\`\`\`$1" -v wanted="$2" '
    /^```/ { is_inside = ($0 == fence && ++seen == wanted); next }
    is_inside
  ' "$package/README.md"
}

eval "$(block sh 1 | sed 's|PATH/TO/halfsort|"$package"|')"

count=$(grep -c '^```stet$' "$package/README.md")
for number in $(seq "$count"); do
  block stet "$number" >src/main.stet
  if stet check 2>&1 | grep warning; then exit 1; fi

  block console "$number" | sed 1d >../expected
  eval "$(block console "$number" | sed -n '1s/^\$ //p')" >../printed
  test -s ../printed
  diff ../expected ../printed
done
