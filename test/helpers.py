# What the scripts share. This has no #! line, so it isn't run as a test.
import math
import os
import subprocess


def run(arguments, data, cores=None):
    """Returns what $PROGRAM prints for this standard input. It has to succeed."""
    command = [os.environ["PROGRAM"], *arguments.split()]
    env = {**os.environ, "STET_CORES": str(cores)} if cores else None
    return subprocess.run(command, input=data, stdout=subprocess.PIPE, env=env, check=True).stdout


def header(width, height, is_color=False):
    """What comes before the samples of a binary PGM or PPM."""
    return b"P%d\n%d %d\n255\n" % (6 if is_color else 5, width, height)


def checked_samples(picture, width, height, is_color=False):
    """The samples of a decoded picture, which has to be of this size and kind."""
    start = header(width, height, is_color)
    assert picture.startswith(start), picture[: len(start)]
    assert len(picture) == len(start) + width * height * (3 if is_color else 1), len(picture)
    return picture[len(start) :]


def mean_squared_error(samples, others):
    return sum((a - b) ** 2 for a, b in zip(samples, others)) / len(samples)


def bands(x, wave=47, band=331):
    """Waves of light and dark, with sharp edges."""
    return int(90 + 70 * math.sin(x / wave) + 60 * (x % band < 120))


def winding(pixel_at, width, height):
    """The samples of a picture whose rows are all one design, shifted so that it winds downward.
    `pixel_at` gives the design's one or three samples at a column."""
    row = b"".join(bytes(pixel_at(x)) for x in range(width + 600))
    channels = len(pixel_at(0))
    shifts = (int(300 + 290 * math.sin(y / 173)) for y in range(height))
    return b"".join(row[channels * shift : channels * (shift + width)] for shift in shifts)


def round_trip(samples, width, height, budget, most_error, is_color=False):
    """Checks that a picture spends its budget and comes back much as it was. Returns the file, and
    what that decodes to."""
    file = run(f"encode - - --budget {budget}", header(width, height, is_color) + samples)
    assert budget - 32 <= len(file) <= budget, len(file)

    decoded = run("decode - -", file)
    found = checked_samples(decoded, width, height, is_color)
    error = math.sqrt(mean_squared_error(samples[::37], found[::37]))
    print(f"{width} by {height} in {len(file)} bytes is off by {error:.2f} levels")
    assert error <= most_error
    return file, decoded
