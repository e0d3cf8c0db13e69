#!/usr/bin/env python3
# Sends a camera-sized picture, and the longest that a file can record, through $PROGRAM.
import hashlib

from helpers import bands, header, round_trip, run, winding


def check(width, height, budget, most_error, digest):
    pixels = winding(lambda x: [bands(x)], width, height)
    file, decoded = round_trip(pixels, width, height, budget, most_error)

    enlarged = run("decode - - --scale 2 --smooth", file)
    assert enlarged.startswith(header(2 * width, 2 * height))

    # The digests are fixed, so all three have to be the same on every machine.
    found = hashlib.sha256(file + decoded + enlarged).hexdigest()[:16]
    assert found == digest, found


check(4000, 3000, 60_000, 5, "c4e0d7c22dec0aa4")

# No square over 8 pixels has a source in these, so they need more bytes for each pixel.
check(65_535, 17, 40_000, 5, "5c144a55cf556a5b")
check(17, 65_535, 40_000, 5, "93d022ae64a94bfb")
