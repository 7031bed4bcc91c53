#!/bin/sh
# Runs README.md's example in a new program, as a user would. It has to print what README.md shows.
set -e
package=$PWD
folder=$(mktemp -d)
trap 'rm -rf "$folder"' EXIT
block() { sed -n "/^\`\`\`$1\$/,/^\`\`\`\$/p" "$package/README.md" | sed '1d;$d'; }
stet new "$folder/example" tool empty > /dev/null
cd "$folder/example"
stet add "$package" plant/turbine > /dev/null
block stet > src/main.stet
stet run src/main.stet > "$folder/printed"
block text | diff - "$folder/printed"
