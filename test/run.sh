#!/bin/sh
# Sends a small picture through the built program, $PROGRAM, by files and by pipes.
set -eu

awk 'BEGIN {
  print "P2 100 70 255"
  for (y = 0; y < 70; y++) for (x = 0; x < 100; x++) print ((x - 40)^2 + (y - 30)^2 < 600 ? 230 : x + y)
}' > photo.pgm

"$PROGRAM" encode photo.pgm photo.frac --budget 400
test "$(wc -c < photo.frac)" -le 400
"$PROGRAM" decode photo.frac large.pgm --scale 4
test "$(head -n 2 large.pgm | tail -n 1)" = "400 280"

cat photo.pgm | "$PROGRAM" encode - - --budget 400 | "$PROGRAM" decode - - --scale 4 | cmp - large.pgm

code=0
head -c 300 photo.frac | "$PROGRAM" decode - cut.pgm 2> err || code=$?
test "$code" = 1
grep -q 'damaged or incomplete' err
test ! -e cut.pgm
