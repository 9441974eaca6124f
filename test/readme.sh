#!/bin/sh
# Checks that README.md's first example runs from a new program, and prints what README.md shows.
set -eu

package=$PWD
folder=$(mktemp -d)
trap 'rm -rf "$folder"' EXIT

# Prints README.md's first block of code in the given language.
first_block() {
  awk -v start="\`\`\`$1" 'inside && /^```/ { exit } inside; $0 == start { inside = 1 }' "$package/README.md"
}

cd "$folder"
eval "$(first_block sh | sed 's/PATH_TO_THIS_FOLDER/"$package"/')"
first_block stet > src/main.stet
stet run > "$folder/printed"
first_block text > "$folder/shown"
sed -E 's|[A-Za-z0-9+/]{22}==|…|' "$folder/printed" | diff "$folder/shown" -
