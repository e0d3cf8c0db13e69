#!/usr/bin/env python3
# Checks that the files and pictures are the same on any number of cores. Their digests are fixed, so
# they also have to be the same on every machine that runs this.
import hashlib
import math
import os
import random

from helpers import header, run

rng = random.Random(1)


def pgm(width, height, pixels):
    return header(width, height) + bytes(pixels)


def landscape(width, height):
    """A smooth sky, over winding bands that have sharp edges and grain."""

    def gray(x, y):
        if y < height * (0.4 + 0.05 * math.sin(x / 61)):
            return 240 - 150 * y // height
        wave = math.sin(x / 23 + 4 * math.sin(y / 37))
        return int(80 + 50 * wave + 70 * (wave > 0.6)) + rng.randrange(4 + 40 * x // width)

    return pgm(width, height, (gray(x, y) for y in range(height) for x in range(width)))


def drawing(width, height):
    """A design that nearly repeats, so that a great many sources tie."""
    design = [[85 * rng.randrange(4) for _ in range(7)] for _ in range(10)]
    pixels = bytearray(design[y % 10][x % 7] for y in range(height) for x in range(width))
    for _ in range(len(pixels) // 50):
        pixels[rng.randrange(len(pixels))] = 128
    return pgm(width, height, pixels)


def in_color(width, height):
    """Its red and green are landscapes, and its blue is a drawing."""
    planes = [make(width, height)[-width * height :] for make in (landscape, landscape, drawing)]
    return header(width, height, is_color=True) + b"".join(map(bytes, zip(*planes)))


def check(picture, options, digest):
    for cores in sorted({1, 2, 3, os.cpu_count()}):
        file = run(f"encode - - {options}", picture, cores)
        ways = ["", "--smooth", "--scale 3 --smooth"]
        decoded = b"".join(run(f"decode - - {way}", file, cores) for way in ways)
        found = hashlib.sha256(file + decoded).hexdigest()[:16]
        assert found == digest, (options, cores, found)


# This has squares that are large enough to be shared among the cores.
check(landscape(1101, 803), "--budget 12k --effort 9", "be99c01c16328aeb")

# This has many of the smallest squares.
check(landscape(333, 251), "--budget 30k", "206bcbe8e5527f17")
check(drawing(301, 215), "--budget 6k --effort 7", "d324208ec7902a2d")

check(in_color(333, 251), "--budget 12k", "8b532573c40993f7")
