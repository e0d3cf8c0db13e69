#!/bin/sh
# Builds the last commit as a new member would: by README.md's command, in a new clone, and with an
# empty cache. A cache can hold a proof that the command wouldn't find by itself, so run this after
# any change to proved code. Run it from the project's top.
set -eu

folder=$(mktemp -d)
trap 'rm -rf "$folder"' EXIT
git clone --quiet . "$folder/clone"
cd "$folder/clone"

build=$(sed -n 's/^Build it with `\([^`]*\)`.*/\1/p' README.md)
STET_CACHE="$folder/cache" sh -c "$build"

echo "P2 2 1 255 65 65" | out/fractal encode - photo.frac --budget 6k
test "$(out/fractal decode photo.frac - | tail -n 1)" = AA
echo "README.md's command built a working program."
