#!/usr/bin/env python3
# Sends repeated gradients through $PROGRAM. The jump from white to black has the same pattern as
# the slope, but is far too bold to copy from. Effort 9 takes many minutes in a build that isn't
# optimized, so it gets few rows unless you pass a number, as slow/gradients.sh does.
import math
import sys

from helpers import checked_samples, header, mean_squared_error, run

rows_at_9 = int(sys.argv[1]) if len(sys.argv) > 1 else 16
for slope in [4, 2]:
    for effort, height in [(1, 480), (5, 480), (9, rows_at_9)]:
        pixels = bytes(x * slope % 256 for x in range(640)) * height
        file = run(f"encode - - --budget 1M --effort {effort}", header(640, height) + pixels)
        decoded = checked_samples(run("decode - -", file), 640, height)
        error = mean_squared_error(pixels, decoded)
        decibels = 10 * math.log10(255**2 / error) if error else math.inf
        assert decibels >= 50, (slope, effort, decibels)
