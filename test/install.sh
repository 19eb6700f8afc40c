#!/bin/sh
# Adds the package to an empty project, as a user would, and runs README.md's example there.
set -eu

package=$PWD
project=$(mktemp -d)
trap 'rm -rf "$project"' EXIT
cd "$project"

stet new . tool empty >/dev/null
stet add "$package" lab/coolbox >added.txt 2>&1 || { cat added.txt; exit 1; }

# `stet add` uses only the simplest claims, so it can doubt what `stet prove` has proved.
if grep -e 'may not terminate' -e 'could panic' added.txt; then exit 1; fi

block() { sed -n "/^\`\`\`$1\$/,/^\`\`\`\$/p" "$package/README.md" | sed '1d;$d'; }
block stet >src/main.stet
block text >expected.txt
stet build src/main.stet --dev -o example
./example | diff expected.txt -
