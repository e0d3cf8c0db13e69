#!/usr/bin/env python3
# Tries $PROGRAM's limit on pixels at its real size, and counts the pixels that come out.
import os
import struct
import subprocess
import zlib
from pathlib import Path

from helpers import header

program = os.environ["PROGRAM"]


def black(width, height, is_color=False):
    """A file whose layers are each one flat square, at level 0."""
    signature, layers = (b"FC\x02", bytes(5)) if is_color else (b"FC\x01", bytes(2))
    body = signature + struct.pack(">HH", width, height) + layers
    return body + struct.pack(">I", zlib.crc32(body))


def expect_decoded(file, options, width, height, is_color=False):
    Path("sent.frac").write_bytes(file)
    command = [program, "decode", "sent.frac", "-", *options.split()]
    with subprocess.Popen(command, stdout=subprocess.PIPE) as decoder:
        start = header(width, height, is_color)
        assert decoder.stdout.read(len(start)) == start, options
        samples = sum(len(piece) for piece in iter(lambda: decoder.stdout.read(1 << 20), b""))
    assert (decoder.returncode, samples) == (0, width * height * (3 if is_color else 1)), options


def expect_refused(file, options, width, height):
    command = [program, "decode", "-", "out.pgm", *options.split()]
    ended = subprocess.run(command, input=file, capture_output=True)
    message = (
        f"fractal: -: the picture would be {width} by {height}, which is over the limit; "
        f"to allow it, pass --max-pixels {width * height}\n"
    )
    assert (ended.returncode, ended.stdout, ended.stderr.decode()) == (1, b"", message), ended
    assert not Path("out.pgm").exists()


expect_refused(bytes.fromhex("464301ffffffffe800927e8721"), "", 65_535, 65_535)

# No machine has the memory for this one, so it has to be refused before any is taken.
expect_refused(black(65_535, 65_535), "--scale 128", 8_388_480, 8_388_480)

# The default is 250,000,000 exactly.
expect_decoded(black(20_000, 12_500), "", 20_000, 12_500)
expect_decoded(black(4000, 2500), "--scale 5 --smooth", 20_000, 12_500)
expect_refused(black(20_000, 12_501), "", 20_000, 12_501)

# The limit that a refusal suggests is enough.
expect_decoded(black(20_000, 12_501), "--max-pixels 250020000", 20_000, 12_501)

# A color pixel counts as one, for the default and for 2^46.
expect_decoded(black(20_000, 12_500, is_color=True), "", 20_000, 12_500, is_color=True)
expect_refused(black(20_000, 12_501, is_color=True), "", 20_000, 12_501)
expect_refused(black(65_535, 65_535, is_color=True), "--scale 128", 8_388_480, 8_388_480)
