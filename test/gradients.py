#!/usr/bin/env python3
# Sends repeated gradients through $PROGRAM. The jump from white to black has the same pattern as
# the slope, but is far too bold to copy from.
import math
import os
import subprocess


def run(arguments, data):
    command = [os.environ["PROGRAM"], *arguments.split()]
    return subprocess.run(command, input=data, stdout=subprocess.PIPE, check=True).stdout


header = b"P5\n640 480\n255\n"
for slope in [4, 2]:
    pixels = bytes(x * slope % 256 for x in range(640)) * 480
    for effort in [1, 5, 9]:
        file = run(f"encode - - --budget 1M --effort {effort}", header + pixels)
        decoded = run("decode - -", file)
        assert decoded.startswith(header) and len(decoded) == len(header) + len(pixels)
        error = sum((a - b) ** 2 for a, b in zip(pixels, decoded[len(header) :])) / len(pixels)
        decibels = 10 * math.log10(255**2 / error) if error else math.inf
        assert decibels >= 50, (slope, effort, decibels)
