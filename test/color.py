#!/usr/bin/env python3
# Sends a camera-sized color picture, and the longest that a file can record, through $PROGRAM.
import math
import os
import subprocess


def run(arguments, data):
    command = [os.environ["PROGRAM"], *arguments.split()]
    return subprocess.run(command, input=data, stdout=subprocess.PIPE, check=True).stdout


def color_at(x):
    """Red, green and blue each have their own waves and sharp edges."""
    waves = [(47, 331), (61, 257), (83, 419)]
    return [int(90 + 70 * math.sin(x / wave) + 60 * (x % band < 120)) for wave, band in waves]


def winding(row, channels, width, height):
    shifts = (int(300 + 290 * math.sin(y / 173)) for y in range(height))
    return b"".join(row[channels * shift : channels * (shift + width)] for shift in shifts)


def check(width, height, budget, most_error):
    ppm, pgm = (b"P%d\n%d %d\n255\n" % (kind, width, height) for kind in (6, 5))
    colors = [color_at(x) for x in range(width + 600)]
    samples = winding(b"".join(map(bytes, colors)), 3, width, height)
    encode = f"encode - - --budget {budget}"
    file = run(encode, ppm + samples)
    assert budget - 32 <= len(file) <= budget, len(file)

    # The program from before there was color only calls a file damaged if its version is 1.
    assert file.startswith(b"FC\x02")

    decoded = run("decode - -", file)
    assert decoded.startswith(ppm) and len(decoded) == len(ppm) + len(samples)
    pairs = list(zip(samples[::37], decoded[len(ppm) :: 37]))
    error = math.sqrt(sum((a - b) ** 2 for a, b in pairs) / len(pairs))
    print(f"{width} by {height} in {len(file)} bytes is off by {error:.2f} levels")
    assert error <= most_error

    grays = bytes((299 * r + 587 * g + 114 * b + 500) // 1000 for r, g, b in colors)
    brightness = winding(grays, 1, width, height)
    assert run(f"{encode} --gray", ppm + samples) == run(encode, pgm + brightness)


check(4000, 3000, 180_000, 5)
check(65_535, 17, 120_000, 5)
check(17, 65_535, 120_000, 5)
