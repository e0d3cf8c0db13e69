#!/bin/sh
# Builds the last commit as a new member would: by README.md's command, in a new clone, and with an
# empty cache. Then it runs README.md's examples. A cache can hold a proof that the command wouldn't
# find by itself, so run this after any change to proved code. Run it from the project's top.
set -eu

folder=$(mktemp -d)
trap 'rm -rf "$folder"' EXIT
git clone --quiet . "$folder/clone"
cd "$folder/clone"

build=$(sed -n 's/^Build it with `\([^`]*\)`.*/\1/p' README.md)
export STET_CACHE="$folder/cache"
sh -c "$build"

echo "P2 2 1 255 65 65" | out/fractal encode - flat.frac --budget 6k
test "$(out/fractal decode flat.frac - | tail -n 1)" = AA

# The examples are README.md's indented lines.
sh -ec "$(sed -n 's/^    //p' README.md)"
test "$(head -n 2 poster.ppm | tail -n 1)" = "2560 1920"
echo "README.md's command built a working program, and its examples ran."
