#!/bin/sh
# Runs README.md's example as a newcomer would, and expects the output that's shown there.
set -eu

package=$PWD
scratch=$(mktemp -d)
trap 'rm -rf "$scratch"' EXIT

# Prints README.md's fenced block in this language.
block() { sed -n '/^```'"$1"'$/,/^```$/p' "$package/README.md" | grep -v '^```'; }

cd "$scratch"
stet new mender tool empty
cd mender
stet add "$package" local/wronglayout
block stet > src/main.stet
stet run src/main.stet > printed.txt
block text | diff - printed.txt
