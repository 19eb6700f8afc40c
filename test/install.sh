#!/bin/sh
# Adds the package to an empty project, as a user would, and expects no warning about it.
set -eu

package=$PWD
project=$(mktemp -d)
trap 'rm -rf "$project"' EXIT

stet new "$project/tool" tool empty >/dev/null
cd "$project/tool"
stet add "$package" lab/coolbox >added.txt 2>&1 || { cat added.txt; exit 1; }

# `stet add` uses only the simplest claims, so it can doubt what `stet prove` has proved.
if grep -e 'may not terminate' -e 'could panic' added.txt; then exit 1; fi
