#!/usr/bin/env python3
# Sends a camera-sized picture, and the longest that a file can record, through $PROGRAM.
import hashlib
import math
import os
import subprocess


def run(arguments, data):
    command = [os.environ["PROGRAM"], *arguments.split()]
    return subprocess.run(command, input=data, stdout=subprocess.PIPE, check=True).stdout


def hills(width, height):
    """Bands of light and dark, with sharp edges, that wind down the picture."""
    row = bytes(int(90 + 70 * math.sin(x / 47) + 60 * (x % 331 < 120)) for x in range(width + 600))
    shifts = (int(300 + 290 * math.sin(y / 173)) for y in range(height))
    return b"".join(row[shift : shift + width] for shift in shifts)


def check(width, height, budget, most_error, digest):
    header = b"P5\n%d %d\n255\n" % (width, height)
    pixels = hills(width, height)
    file = run(f"encode - - --budget {budget}", header + pixels)
    assert budget - 32 <= len(file) <= budget, len(file)

    decoded = run("decode - -", file)
    assert decoded.startswith(header) and len(decoded) == len(header) + len(pixels)
    pairs = list(zip(pixels[::37], decoded[len(header) :: 37]))
    error = math.sqrt(sum((a - b) ** 2 for a, b in pairs) / len(pairs))
    print(f"{width} by {height} in {len(file)} bytes is off by {error:.2f} gray levels")
    assert error <= most_error

    enlarged = run("decode - - --scale 2 --smooth", file)
    assert enlarged.startswith(b"P5\n%d %d\n255\n" % (2 * width, 2 * height))

    # The digests are fixed, so all three have to be the same on every machine.
    found = hashlib.sha256(file + decoded + enlarged).hexdigest()[:16]
    assert found == digest, found


check(4000, 3000, 60_000, 5, "c4e0d7c22dec0aa4")

# No square over 8 pixels has a source in these, so they need more bytes for each pixel.
check(65_535, 17, 40_000, 5, "5c144a55cf556a5b")
check(17, 65_535, 40_000, 5, "93d022ae64a94bfb")
