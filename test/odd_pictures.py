#!/usr/bin/env python3
# Sends pictures of odd shapes and extreme grays through $PROGRAM. The search's indexes and sums
# aren't proved, so this looks for a picture that trips one of their checks. To try more, pass a
# number of gray pictures. A third as many color ones follow them.
import random
import sys

from helpers import checked_samples, header, run


def any_side(rng):
    """Mostly at the edge of a square, of a source, or of a vector of sources."""
    if rng.random() < 0.3:
        return rng.randint(1, 600)
    return max(rng.choice([1, 3]) * 2 ** rng.randint(1, 8) + rng.randint(-2, 3), 1)


def any_design(rng, width, height):
    """Returns the gray at (x, y). Most designs give many sources one key, or exact ties."""
    dark, light = rng.choice([(0, 255), (254, 255), (0, 1), (100, 140)])
    across, down = 2 ** rng.randint(0, 6), rng.randint(1, 9)
    spot = rng.randrange(width), rng.randrange(height)
    return rng.choice(
        [
            lambda x, y: rng.randrange(256),
            lambda x, y: rng.choice([dark, light]),
            lambda x, y: light if (x // across + y // across) % 2 else dark,
            lambda x, y: light if x // across % 2 else dark,
            lambda x, y: light if y // down % 2 else dark,
            lambda x, y: dark if (x, y) == spot else light,
            lambda x, y: dark if x == width - 1 or y == height - 1 else light,
            lambda x, y: light if x * down > y * across else dark,
            lambda x, y: (x + y * down) % 256,
            lambda x, y: 255 * (x + y) // (width + height),
            lambda x, y: (x * y >> down) % 256,
            lambda x, y: rng.randrange(256) if x < across else light,
        ]
    )


gray_count = int(sys.argv[1]) if len(sys.argv) > 1 else 600
for seed in range(gray_count * 4 // 3):
    rng = random.Random(seed)
    width, height = any_side(rng), any_side(rng)
    gray = any_design(rng, width, height)
    pixels = bytes(gray(x, y) for y in range(height) for x in range(width))
    budget, effort = rng.choice([13, 14, 40, 500, 9000, 2**56]), rng.randint(1, 9)
    if width * height > 40_000:
        budget = min(budget, 9000)

    is_color = seed >= gray_count
    if is_color:
        designs = [gray, *(rng.choice([gray, any_design(rng, width, height)]) for _ in range(2))]
        pixels = bytes(each(x, y) for y in range(height) for x in range(width) for each in designs)

        # The first pixel isn't gray, so the picture has to come back in color.
        pixels = bytes([pixels[1] ^ 1]) + pixels[1:]
        budget = max(budget, 16)

    picture = header(width, height, is_color) + pixels
    try:
        file = run(f"encode - - --budget {budget} --effort {effort}", picture)
        assert len(file) <= budget
        checked_samples(run("decode - - --smooth", file), width, height, is_color)
    except Exception:
        print(f"seed {seed}: {width} by {height}, with budget {budget} and effort {effort}")
        raise
