#!/usr/bin/env python3
# Checks that files from earlier versions decode to the same bytes as they did then. No change to the
# encoder affects these digests, so they must never change.
import hashlib
from pathlib import Path

from helpers import run


def check(name, digest):
    file = (Path(__file__).parent / "old" / name).read_bytes()
    found = hashlib.sha256(file)
    for way in ["", "--smooth", "--scale 3 --smooth"]:
        found.update(run(f"decode - - {way}", file))
    assert found.hexdigest()[:16] == digest, name


check("landscape.frac", "7b7b195b2715b152")
check("fine_landscape.frac", "fae2ad8aa2c5be44")
check("drawing.frac", "d324208ec7902a2d")
check("color.frac", "8b532573c40993f7")
