#!/bin/sh
# Runs README.md's examples in a user's project, and expects the output that it shows.
set -eu

package=$PWD
project=$(mktemp -d)
trap 'rm -rf "$project"' EXIT

stet new "$project/tool" tool empty >/dev/null
cd "$project/tool"
stet add "$package" lab/coolbox >/dev/null

# Prints README.md's block in the language $1 that has the number $2.
block() {
  awk -v fence="\`\`\`$1" -v number="$2" '
    $0 == "```" { inside = 0 }
    inside { print }
    $0 == fence { inside = ++seen == number }' "$package/README.md"
}

# Runs src/main.stet, which has to print just what's in expected.txt.
expect_output() {
  stet build src/main.stet --dev -o example
  ./example | diff expected.txt -
}

for number in 1 2 3; do
  block stet $number >src/main.stet
  block text $number >expected.txt
  expect_output
done

# On a bad day, the first example reports a second reading in one minute, and lists the time that
# it slept through and the time before its start.
block stet 1 | sed 's/start + 1m),/start + 10s),/; s/= (start, /= (start - 5m, /' >src/main.stet
cat >expected.txt <<'END'
refused as too early at 2027-01-15T08:00:10.000Z: 4.6 °C
19 more hours are guaranteed
unrecorded from 2027-01-15T07:55:00.000Z to 2027-01-15T08:00:00.000Z
missed from 2027-01-15T08:01:00.000Z to 2027-01-15T08:02:00.000Z
too_warm from 2027-01-15T08:02:00.000Z to 2027-01-15T08:03:00.000Z
END
expect_output

# The saving logger prints the same on any EEPROM that's large enough. Its store has 4,140 bytes.
block text 3 >expected.txt
for size in 4140 4141 8192; do
  block stet 3 | sed "s/List.filled(.*, u8(255))/List.filled($size, u8(255))/" >src/main.stet
  grep -q "List.filled($size, " src/main.stet
  expect_output
done

# It's the logger that examples/saving_logger.tests tests.
block stet 3 | sed 's|^import lab/coolbox|import coolbox|' >shown.stet
sed -n '/^import/,$p' "$package/examples/saving_logger.stet" | diff shown.stet -
