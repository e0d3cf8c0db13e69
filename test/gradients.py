#!/usr/bin/env python3
# Sends repeated gradients through $PROGRAM. The jump from white to black has the same pattern as
# the slope, but is far too bold to copy from. Effort 9 takes many minutes in a build that isn't
# optimized, so it gets few rows unless you pass a number, as slow/gradients.sh does.
import math
import os
import subprocess
import sys


def run(arguments, data):
    command = [os.environ["PROGRAM"], *arguments.split()]
    return subprocess.run(command, input=data, stdout=subprocess.PIPE, check=True).stdout


rows_at_9 = int(sys.argv[1]) if len(sys.argv) > 1 else 16
for slope in [4, 2]:
    for effort, height in [(1, 480), (5, 480), (9, rows_at_9)]:
        header = b"P5\n640 %d\n255\n" % height
        pixels = bytes(x * slope % 256 for x in range(640)) * height
        file = run(f"encode - - --budget 1M --effort {effort}", header + pixels)
        decoded = run("decode - -", file)
        assert decoded.startswith(header) and len(decoded) == len(header) + len(pixels)
        error = sum((a - b) ** 2 for a, b in zip(pixels, decoded[len(header) :])) / len(pixels)
        decibels = 10 * math.log10(255**2 / error) if error else math.inf
        assert decibels >= 50, (slope, effort, decibels)
