#!/usr/bin/env python3
# Sends a camera-sized color picture, and the longest that a file can record, through $PROGRAM.
from helpers import bands, header, round_trip, run, winding


def color_at(x):
    """Red, green and blue each have their own waves and sharp edges."""
    return [bands(x, wave, band) for wave, band in [(47, 331), (61, 257), (83, 419)]]


def brightness_at(x):
    red, green, blue = color_at(x)
    return [(299 * red + 587 * green + 114 * blue + 500) // 1000]


def check(width, height, budget, most_error):
    samples = winding(color_at, width, height)
    file, _ = round_trip(samples, width, height, budget, most_error, is_color=True)

    # The program from before there was color only calls a file damaged if its version is 1.
    assert file.startswith(b"FC\x02")

    ppm = header(width, height, is_color=True) + samples
    pgm = header(width, height) + winding(brightness_at, width, height)
    encode = f"encode - - --budget {budget}"
    assert run(f"{encode} --gray", ppm) == run(encode, pgm)


check(4000, 3000, 180_000, 5)
check(65_535, 17, 120_000, 5)
check(17, 65_535, 120_000, 5)
