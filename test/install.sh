#!/bin/sh
# Adds the package to an empty project, as a user would, and runs README.md's examples there.
set -eu

package=$PWD
project=$(mktemp -d)
trap 'rm -rf "$project"' EXIT

stet new "$project/tool" tool empty >/dev/null
cd "$project/tool"
stet add "$package" lab/coolbox >added.txt 2>&1 || { cat added.txt; exit 1; }

# `stet add` uses only the simplest claims, so it can doubt what `stet prove` has proved.
if grep -e 'may not terminate' -e 'could panic' added.txt; then exit 1; fi

# Prints README.md's block in the language $1 that has the number $2.
block() {
  awk -v fence="\`\`\`$1" -v number="$2" '
    $0 == "```" { inside = 0 }
    inside { print }
    $0 == fence { inside = ++seen == number }' "$package/README.md"
}

for number in 1 2 3; do
  block stet $number >src/main.stet
  block text $number >expected.txt
  stet build src/main.stet --dev -o example
  ./example | diff expected.txt -
done
